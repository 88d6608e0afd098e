// Plays generated sessions through the public interface, and compares what's shown with a plain
// reading of the caller's own samples.

import chartbrush {
  Axes, Axis, Brush, BrushId, Event, Inspector, Key, MissingAxis, Options, Pixel, PointId, Range,
  Reading, Readout, Sample, Scale, Series,
}
import random
import /core/fixtures { between }

// Values are few, so that points often share an x, a height or a pixel.
type Advance = Int where 0 <= it <= 3
type Small = Int where 0 <= it <= 8
type Piece = point(Advance, Small) | gap
type Spot = Int where -2 <= it <= 42
type AxisNumber = Int where 0 <= it <= 1
data Line { pieces: List<Piece>, y_axis: AxisNumber }

// A second y axis may share the first one's pixels, or be in a pane below it.
type Panes = single | overlaid | stacked

data View {
  low: Small,
  extra: Small,
  is_reversed: Bool,
  is_log: Bool,
  is_narrow: Bool,
  panes: Panes,
}

// Which brush, counting back from the newest that there has been, even if it's gone.
type Age = Int where 0 <= it <= 2

type Action =
  | move(Spot, Spot)
  | press(Spot)
  | release(Spot)
  | leave
  | cancel
  | key(Key)
  | zoom(View)
  | replace_data(List<Line>)
  | stream(dropped: Advance, y: Small)
  | add_brush(Small, Small)
  | set_brush(Age, Small, Small)
  | remove_brush(Age)

const options = Options { row_height: 15 }

fn samples_of(pieces: [Piece]) -> List<Sample> {
  var samples = List<Sample>(), x = 0
  for piece in pieces {
    match piece {
      :gap => samples.push(:gap)
      :point(advance, y) => {
        x += advance
        samples.push(:point(F64(x), F64(y)))
      }
    }
  }

  samples
}

fn axes_of(view: View) -> Axes {
  scale: Scale = if view.is_log { :log } else { :linear }
  values = (F64(view.low) + 0.5, F64(view.low + 2 * view.extra + 1))
  width = if view.is_narrow { 2.0 } else { 40.0 }
  pixels = if view.is_reversed { (width, 0.0) } else { (0.0, width) }
  y: List<Axis> = match view.panes {
    :single => [Axis((1.0, 7.0), (40.0, 0.0), scale)]
    :overlaid => [Axis((1.0, 7.0), (40.0, 0.0), scale), Axis((0.0, 5.0), (0.0, 40.0))]
    :stacked => [Axis((1.0, 7.0), (18.0, 0.0), scale), Axis((3.0, 8.0), (40.0, 22.0))]
  }

  Axes { x: Axis(values, pixels, scale), y }
}

// A series as its caller knows it.
data Source { samples: List<Sample>, y_axis: Size }

fn source_of(line: Line) -> Source {
  Source { samples: samples_of(line.pieces), y_axis: line.y_axis }
}

fn series_of(sources: [Source]) -> List<Series> {
  sources.map(source => Series(source.samples, source.y_axis))
}

// Loses its oldest samples and gains a point, as live data does.
fn streamed(source: Source, dropped: Advance, y: Small) -> Source {
  kept = source.samples[min(dropped, source.samples.size)..]
  x = if kept.last_where(sample => sample is not :gap) is some(:point(last, _)) {
    last + 1.0
  } else {
    1.0
  }

  Source { ..source, samples: kept + [Sample.point(x, F64(y))] }
}

// An Inspector, and what its caller knows from its own calls and from the outcomes of events.
data Session {
  inspector: Inspector,
  sources: List<Source>,
  axes: Axes,
  brushes: List<Brush> = [],
  seen_ids: List<BrushId> = [],
  pointer: Pixel? = none,
  run_start: Reading? = none,  // The crosshair before the first of a run of Up and Down.
}

fn Session.new(lines: [Line], view: View) -> Session {
  axes = axes_of(view)
  sources = lines.map(line => source_of(Line {
    ..line,
    y_axis: if view.panes == :single { 0 } else { line.y_axis },
  }))

  Session { inspector: Inspector(series_of(sources), axes, options), sources, axes }
}

fn Session.perform(edit self, action: Action) {
  match action {
    :move(x, y) => @handle(:pointer_move(Pixel { x: F64(x), y: F64(y) }))
    :press(x) => @handle(:pointer_down(Pixel { x: F64(x), y: 20.0 }))
    :release(x) => @handle(:pointer_up(Pixel { x: F64(x), y: 20.0 }))
    :leave => @handle(:pointer_leave)
    :cancel => @handle(:pointer_cancel)
    :key(key) => @handle(:key(key))
    :zoom(view) => @set_axes(axes_of(view))
    :replace_data(lines) => @set_sources(lines.map(line => source_of(line)))
    :stream(dropped, y) => @set_sources(@sources.map(source => streamed(source, dropped, y)))
    :add_brush(a, b) =>
      @remember(@inspector.add_brush(between(F64(a), F64(b))), between(F64(a), F64(b)))
    :set_brush(age, a, b) => if @seen_ids.reversed().get(age) is some(id) {
      exists = @inspector.brushes().any(brush => brush.id == id)
      expect @inspector.set_brush(id, between(F64(a), F64(b))) == exists
      if exists { @remember(id, between(F64(a), F64(b))) }
    }
    :remove_brush(age) => if @seen_ids.reversed().get(age) is some(id) {
      exists = @inspector.brushes().any(brush => brush.id == id)
      expect @inspector.remove_brush(id) == exists
      @brushes.retain(brush => brush.id != id)
    }
  }

  for brush in @inspector.brushes() { @seen_ids.push_unique(brush.id) }
}

fn Session.remember(edit self, id: BrushId, range: Range) {
  if @brushes.find_where(brush => brush.id == id) is some(at) {
    @brushes[at].range = range
  } else {
    @brushes.push(Brush { id, range })
  }
}

fn Session.handle(edit self, event: Event) {
  before = @inspector.readout()?.crosshair
  was_dragging = @inspector.is_dragging()
  was_key_drag = @inspector.key_drag() is not none
  outcome = @inspector.handle(event)

  is_placed = match event {
    :key(:up | :down) => false
    :key(:left | :right | :home | :end | :page_up | :page_down) => true
    :key(_) => not was_key_drag and @inspector.key_drag() is not none
    :pointer_down(at) => @sees_move(at)
    :pointer_move(at) => @sees_move(at) and not was_key_drag
    :pointer_up(at) => was_dragging and not was_key_drag and @sees_move(at)
    :pointer_leave | :pointer_cancel => @sees_move(none)
  }

  if is_placed or @inspector.focus is none { @run_start = none }
  if event is :key(key) and key is :up | :down and before is some(from) { @check_run(key, from) }

  match outcome {
    :brush_changed(id) => @remember(id, @inspector.brush_range(id) else panic("it's missing"))
    :brush_removed(id) => @brushes.retain(brush => brush.id != id)
    :ignored | :handled => {}
  }
}

// Notes where the pointer is, and returns whether it has really moved over the plot.
fn Session.sees_move(edit self, pointer: Pixel?) -> Bool {
  replace(edit @pointer, pointer) != pointer
    and pointer is some(at)
    and @axes.x.pixels.has(at.x)
    and 0.0 <= at.y <= 40.0
}

fn Session.set_axes(edit self, axes: Axes) {
  if @sources.any(source => source.y_axis >= axes.y.size) {
    expect @inspector.set_axes(axes) fails MissingAxis { y_axis: 1 }
    return
  }

  @inspector.set_axes(axes)
  @axes = axes
}

fn Session.set_sources(edit self, sources: List<Source>) {
  if sources.any(source => source.y_axis >= @axes.y.size) {
    expect @inspector.set_series(series_of(sources)) fails MissingAxis { y_axis: 1 }
    return
  }

  before = @inspector.readout()?.crosshair
  key_drag = @inspector.key_drag()
  @inspector.set_series(series_of(sources))
  @sources = sources
  @run_start = none
  after = @inspector.readout()?.crosshair
  expect after.map(reading => (Int(reading.series), Int(reading.point.record)))
    == successor(before, sources)
  expect @inspector.key_drag() == if after is none { none } else { key_drag }
}

// The series and record that a crosshair goes to in new data: the closest with the same values, or
// else the last at its x.
fn successor(crosshair: Reading?, sources: [Source]) -> (Int, Int)? {
  Reading { series, point, .. } = try crosshair
  samples = (try sources.get(series)).samples
  at_x = places_of(samples).filter(place => place.0 == point.x).map(place => place.1)
  twins = at_x.filter(record => samples[record] == :point(point.x, point.y))
  (series, twins.min_by(record => (record - point.record).abs()) else try at_x.last())
}

// The records that could stand for a series at x: those at x, or else the nearer end of the
// segment.
fn records_at(samples: [Sample], x: F64) -> List<Int> {
  var records = List<Int>()
  for record, sample in samples {
    :point(here, _) = sample else continue
    if here == x { records.push(record) }
    if samples.get(record + 1) is some(:point(next, _)) and here < x < next {
      records.push(if x - here <= next - x { record } else { record + 1 })
    }
  }

  records
}

fn records_in(samples: [Sample], range: Range) -> List<Int> {
  var records = List<Int>()
  for record, sample in samples {
    if sample is :point(x, _) and range.low <= x <= range.high { records.push(record) }
  }

  records
}

// The x of each point, with its record.
fn places_of(samples: [Sample]) -> List<(F64, Int)> {
  List
    .filled_by(samples.size, record => record)
    .filter_map(record => if samples[record] is :point(x, _) { (x, record) } else { none })
}

// Where a value comes from top to bottom: by its row's height, and then by where it would be drawn
// if the plot went on. The only value here that has no place is 0 on a log axis, infinitely far
// out.
fn Session.level(self, series: Int, y: F64) -> (F64, F64) {
  axis = @axes.y[@sources[series].y_axis]
  (axis.nearest_pixel(y), axis.project(y))
}

// A line that a run can get to, the record that it takes there, and that one's height.
data Stop { series: Int, record: Int, level: (F64, F64) }

fn Session.stop(self, series: Int, record: Int) -> Stop {
  :point(_, y) = @sources[series].samples[record] else panic("it's a gap")
  Stop { series, record, level: @level(series, y) }
}

// From top to bottom.
fn Session.stops(self, start: Reading) -> List<Stop> {
  x = start.point.x
  var rows = [@stop(start.series, start.point.record)].list(), strays = List<Stop>()
  for series, source in @sources {
    if series == start.series { continue }
    if records_at(source.samples, x).first() is some(record) {
      rows.push(@stop(series, record))
    } else {
      // Of points that share an x, it's the one that the line gets to first, going away from x.
      (_, record) = places_of(source.samples)
          .min_by(((at, record)) => ((at - x).abs(), at, if at < x { -record } else { record }))
        else continue
      strays.push(@stop(series, record))
    }
  }

  rows.sort_by(stop => (stop.level, stop.series))
  strays.sort_by(stop => (stop.level, stop.series))
  top = rows[0].level
  strays.filter(stop => stop.level < top) + rows + strays.filter(stop => stop.level >= top)
}

// Checks where Up or Down has just taken the crosshair.
fn Session.check_run(edit self, key: Key, from: Reading) {
  start = @run_start else from
  @run_start = start
  stops = @stops(start)
  own = stops.find_where(stop => stop.series == from.series) else panic("it's off its run")
  expected = stops.get(if key == :up { own - 1 } else { own + 1 }) else stops[own]
  to = @inspector.readout()?.crosshair else panic("the crosshair is missing")
  expect @stop(to.series, to.point.record) == expected
}

fn Session.check_readout(self, shown: Readout) {
  readings = shown.rows.map(row => row.reading) + shown.crowded_out
  expect readings.all(reading => reading.series < @sources.size)
  for series, source in @sources {
    allowed = records_at(source.samples, shown.crosshair.point.x)
    found = readings.filter(reading => reading.series == series)
    expect found.size == min(allowed.size, 1)
    for reading in found {
      expect allowed.has(reading.point.record)
      expect source.samples[reading.point.record] == :point(reading.point.x, reading.point.y)
      expect reading.pixel_x == @axes.x.to_pixel(reading.point.x)
      expect reading.pixel_y == @axes.y[source.y_axis].to_pixel(reading.point.y)
    }
  }

  expect shown.rows.size == min(readings.size, 2)
  expect shown.rows.any(row => row.reading == shown.crosshair)
  expect shown.rows.all(row => 0 <= row.top and row.top + 15 <= 40)

  // The rows are in the order of their lines on the screen, whichever axes those are on.
  levels =
    shown.rows.map(row => (@level(row.reading.series, row.reading.point.y), row.reading.series))
  expect levels.is_sorted()
}

fn Session.check(self) {
  if @inspector.readout() is some(shown) { @check_readout(shown) }

  brushes = @inspector.brushes()
  for brush in brushes {
    selected = @inspector.selection(brush.id) else panic("a listed brush has a selection")
    records = selected.map(points => points.map(point => Int(point.record)))
    expect records == @sources.map(source => records_in(source.samples, brush.range))
  }

  // Only the brush that's being dragged can be other than the caller was told.
  if @inspector.is_dragging() {
    expect brushes.count(brush => not @brushes.has(brush)) <= 1
    expect brushes.first_items(@brushes.size).map(brush => brush.id)
      == @brushes.map(brush => brush.id)
  } else {
    expect brushes == @brushes
  }

  if @inspector.active_brush() is some(id) { expect @inspector.brush_range(id) is not none }
}

test "a session shows what the samples say" (
  a: Line,
  b: Line,
  c: Line,
  view: View,
  actions: List<Action>,
) {
  var session = Session([a, b, c], view)
  for action in actions {
    session.perform(action)
    session.check()
  }
}

// A list of actions seldom has much going on during a drag, so here each one interrupts a drag.
test "a session shows what the samples say, whatever happens during its drags" (
  a: Line,
  b: Line,
  view: View,
  drags: List<(Spot, Action, Spot)>,
) {
  var session = Session([a, b], view)
  for (from, interruption, to) in drags {
    for action in [Action.press(from), :move(to, 20), interruption, :release(to)] {
      session.perform(action)
      session.check()
    }
  }
}

test "a session shows what the samples say, whatever happens during its key drags" (
  a: Line,
  b: Line,
  view: View,
  drags: List<(Advance, Key, Action)>,
) {
  var session = Session([a, b], view)
  for (which, step, interruption) in drags {
    take_hold = [Key.enter, Key.left_bracket, Key.right_bracket, Key.m][which]
    keys = [Key.right, Key.b, take_hold, Key.right, step].map(key => Action.key(key))
    for action in keys + [interruption, :key(:enter)] {
      session.perform(action)
      session.check()
    }
  }
}

test "up and down go by the readout where their run began, whatever comes between them" (
  lines: [Line; 5],
  view: View,
  rounds: List<(Action, [Bool; 4])>,
) {
  var session = Session(lines, view)
  for (interruption, ways) in rounds {
    session.perform(interruption)
    for is_up in ways {
      session.perform(:key(if is_up { :up } else { :down }))
    }

    session.check()
  }
}

test "pointing straight at a point in view puts the crosshair on a line there" (
  a: Line,
  b: Line,
  view: View,
) {
  fresh = Session([a, b], view).inspector
  for line in fresh.series() {
    for point in line.points {
      x = fresh.axes().x.to_pixel(point.x) else continue
      y = fresh.axes().y[line.y_axis].to_pixel(point.y) else continue

      var inspector = copy fresh
      _ = inspector.handle(:pointer_move(Pixel { x, y }))
      crosshair = inspector.readout()?.crosshair else panic("nothing was picked")
      expect crosshair.point.x == point.x

      // On the other y axis, a point that's drawn at the same spot has another value.
      if fresh.series()[crosshair.series].y_axis == line.y_axis {
        expect crosshair.point.y == point.y
      }

      expect crosshair.pixel_y == y
    }
  }
}

// Whether a point is in view, with no whole gap drawn between it and a pixel's x.
fn can_stay_on(inspector: Inspector, id: PointId, x: F64) -> Bool {
  axes = inspector.axes()
  line = inspector.series()[id.series]
  points = line.points
  point = points[id.index]
  if not axes.x.values.has(point.x) or not axes.y[line.y_axis].values.has(point.y) { return false }

  value = points.first_where(other => axes.x.to_pixel(other.x) == x)?.x else axes.x.to_value(x)
  if points.any(other => other.run == point.run and other.x == value) { return true }
  points.all(other => {
    other.run == point.run or if other.run < point.run { other.x < value } else { other.x > value }
  })
}

// Shakes between two spots, and expects each change of line but the first to be a forced one.
fn check_shake(take inspector: Inspector, spots: [Pixel; 2]) {
  var has_changed = false
  for turn in 0..6 {
    at = spots[turn % 2]
    before = inspector.focus
    _ = inspector.handle(:pointer_move(at))
    if before is some(from) and inspector.focus is some(to) and to.series != from.series {
      expect not (has_changed and can_stay_on(inspector, from, at.x))
      has_changed = true
    }
  }
}

test "after any session, a shake changes line once at most" (
  a: Line,
  b: Line,
  c: Line,
  view: View,
  actions: List<Action>,
  y: Spot,
) {
  var session = Session([a, b, c], view)
  for action in actions { session.perform(action) }
  edit inspector = session.inspector

  // The pointer sweeps across, so that shakes begin at every distance from a change of line.
  for x in 0..=40 {
    at = Pixel { x: F64(x), y: F64(y) }
    for (dx, dy) in [(1.0, 0.0), (-1.0, 0.0), (0.0, 1.0), (0.6, -0.8)] {
      check_shake(inspector, [at, Pixel { x: at.x + dx, y: at.y + dy }])
    }

    _ = inspector.handle(:pointer_move(at))
  }
}

test "on noisy lines, a shake changes line once at most" (seed: u64) {
  var rng = random.new(seed)
  lines = List.filled_by(2, _ => {
    size = 150 + rng.below(100)
    Series(List.filled_by(size + 1, i => Sample.point(F64(i) / F64(size), rng.float())))
  })

  axes = Axes { x: Axis((0.0, 1.0), (0.0, 1000.0)), y: [Axis((0.0, 1.0), (400.0, 0.0))] }
  inspector = Inspector(lines, axes)
  for _ in 0..200 {
    at = Pixel { x: F64(rng.below(1000)), y: F64(rng.below(400)) }
    check_shake(inspector, [at, Pixel { ..at, x: at.x + 1.0 }])
  }
}

test "extreme values and pixels give finite answers" (
  values: List<(F64, F64)>,
  ends: (F64, F64),
  is_log: Bool,
  events: List<Event>,
) {
  pairs = values.filter(((x, y)) => x.is_finite() and y.is_finite()).sorted_by(pair => pair.0)
  line = Series(pairs.map(((x, y)) => Sample.point(x, y)))
  axis = Axis(ends, (-2e9, 2e9), if is_log { :log } else { :linear }) catch _ { return }
  var inspector = Inspector([line, line], Axes { x: axis, y: [axis] })
  for event in events {
    _ = inspector.handle(event) catch _ { continue }
    crosshair = inspector.readout()?.crosshair else continue
    for pixel in [crosshair.pixel_x, crosshair.pixel_y] { expect pixel?.is_finite() != false }
  }
}
