// Plays generated sessions through the public interface, and compares what's shown with a plain
// reading of the caller's own samples.

import chartbrush {
  Axes, Axis, Event, Inspector, Key, Options, Pixel, PointId, Range, Readout, Sample, Scale, Series,
}
import random

// Values are few, so that points often share an x, a height or a pixel.
type Advance = Int where 0 <= it <= 3
type Small = Int where 0 <= it <= 8
type Piece = point(Advance, Small) | gap
type Spot = Int where -2 <= it <= 42
data View { low: Small, extra: Small, is_reversed: Bool, is_log: Bool, is_narrow: Bool }

type Action =
  | move(Spot, Spot)
  | press(Spot)
  | release(Spot)
  | leave
  | cancel
  | key(Key)
  | zoom(View)

const options = Options { row_height: 15 }

fn samples_of(pieces: [Piece]) -> List<Sample> {
  var samples = List<Sample>(), x = 0
  for piece in pieces {
    match piece {
      :gap => samples.push(:gap)
      :point(advance, y) => {
        x += advance
        samples.push(:point(F64(x), F64(y)))
      }
    }
  }

  samples
}

fn axes_of(view: View) -> Axes {
  scale: Scale = if view.is_log { :log } else { :linear }
  values = (F64(view.low) + 0.5, F64(view.low + 2 * view.extra + 1))
  width = if view.is_narrow { 2.0 } else { 40.0 }
  pixels = if view.is_reversed { (width, 0.0) } else { (0.0, width) }
  Axes { x: Axis(values, pixels, scale), y: [Axis((1.0, 7.0), (40.0, 0.0), scale)] }
}

fn inspect(lines: [List<Sample>], view: View) -> Inspector {
  Inspector(lines.map(samples => Series(samples)), axes_of(view), options)
}

fn perform(edit inspector: Inspector, action: Action) {
  event: Event = match action {
    :move(x, y) => :pointer_move(Pixel { x: F64(x), y: F64(y) })
    :press(x) => :pointer_down(Pixel { x: F64(x), y: 20.0 })
    :release(x) => :pointer_up(Pixel { x: F64(x), y: 20.0 })
    :leave => :pointer_leave
    :cancel => :pointer_cancel
    :key(key) => :key(key)
    :zoom(view) => return inspector.set_axes(axes_of(view))
  }

  _ = inspector.handle(event)
}

// The records that could stand for a series at x: those at x, or else the nearer end of the
// segment.
fn records_at(samples: [Sample], x: F64) -> List<Int> {
  var records = List<Int>()
  for record, sample in samples {
    :point(here, _) = sample else continue
    if here == x { records.push(record) }
    if samples.get(record + 1) is some(:point(next, _)) and here < x < next {
      records.push(if x - here <= next - x { record } else { record + 1 })
    }
  }

  records
}

fn records_in(samples: [Sample], range: Range) -> List<Int> {
  var records = List<Int>()
  for record, sample in samples {
    if sample is :point(x, _) and range.low <= x <= range.high { records.push(record) }
  }

  records
}

fn check_readout(shown: Readout, lines: [List<Sample>]) {
  readings = shown.rows.map(row => row.reading) + shown.crowded_out
  for series, samples in lines {
    allowed = records_at(samples, shown.crosshair.point.x)
    found = readings.filter(reading => reading.series == series)
    expect found.size == min(allowed.size, 1)
    for reading in found {
      expect allowed.has(reading.point.record)
      expect samples[reading.point.record] == :point(reading.point.x, reading.point.y)
    }
  }

  expect shown.rows.size == min(readings.size, 2)
  expect shown.rows.any(row => row.reading == shown.crosshair)
  expect shown.rows.all(row => 0 <= row.top and row.top + 15 <= 40)
}

test "a session shows what the samples say" (
  a: List<Piece>,
  b: List<Piece>,
  c: List<Piece>,
  view: View,
  actions: List<Action>,
) {
  lines = [a, b, c].map(pieces => samples_of(pieces))
  var inspector = inspect(lines, view)
  for action in actions {
    perform(edit inspector, action)
    if inspector.readout() is some(shown) { check_readout(shown, lines) }

    for brush in inspector.brushes() {
      selected = inspector.selection(brush.id) else panic("a listed brush has a selection")
      records = selected.map(points => points.map(point => Int(point.record)))
      expect records == lines.map(samples => records_in(samples, brush.range))
    }

    if inspector.active_brush() is some(id) { expect inspector.brush_range(id) is not none }
  }
}

test "pointing straight at a point in view puts the crosshair on a line there" (
  a: List<Piece>,
  b: List<Piece>,
  view: View,
) {
  fresh = inspect([a, b].map(pieces => samples_of(pieces)), view)
  for line in fresh.series() {
    for point in line.points {
      x = fresh.axes().x.to_pixel(point.x) else continue
      y = fresh.axes().y[0].to_pixel(point.y) else continue

      var inspector = copy fresh
      _ = inspector.handle(:pointer_move(Pixel { x, y }))
      crosshair = inspector.readout()?.crosshair else panic("nothing was picked")
      expect crosshair.point.x == point.x and crosshair.point.y == point.y
    }
  }
}

// Whether a point is in view, with no whole gap drawn between it and a pixel's x.
fn can_stay_on(inspector: Inspector, id: PointId, x: F64) -> Bool {
  axes = inspector.axes()
  points = inspector.series()[id.series].points
  point = points[id.index]
  if not axes.x.values.has(point.x) or not axes.y[0].values.has(point.y) { return false }

  value = points.first_where(other => axes.x.to_pixel(other.x) == x)?.x else axes.x.to_value(x)
  if points.any(other => other.run == point.run and other.x == value) { return true }
  points.all(other => {
    other.run == point.run or if other.run < point.run { other.x < value } else { other.x > value }
  })
}

// Shakes between two spots, and expects each change of line but the first to be a forced one.
fn check_shake(take inspector: Inspector, spots: [Pixel; 2]) {
  var has_changed = false
  for turn in 0..6 {
    at = spots[turn % 2]
    before = inspector.focus
    _ = inspector.handle(:pointer_move(at))
    if before is some(from) and inspector.focus is some(to) and to.series != from.series {
      expect not (has_changed and can_stay_on(inspector, from, at.x))
      has_changed = true
    }
  }
}

test "after any session, a shake changes line once at most" (
  a: List<Piece>,
  b: List<Piece>,
  c: List<Piece>,
  view: View,
  actions: List<Action>,
  y: Spot,
) {
  var inspector = inspect([a, b, c].map(pieces => samples_of(pieces)), view)
  for action in actions { perform(edit inspector, action) }

  // The pointer sweeps across, so that shakes begin at every distance from a change of line.
  for x in 0..=40 {
    at = Pixel { x: F64(x), y: F64(y) }
    for (dx, dy) in [(1.0, 0.0), (-1.0, 0.0), (0.0, 1.0), (0.6, -0.8)] {
      check_shake(inspector, [at, Pixel { x: at.x + dx, y: at.y + dy }])
    }

    _ = inspector.handle(:pointer_move(at))
  }
}

test "on noisy lines, a shake changes line once at most" (seed: u64) {
  var rng = random.new(seed)
  lines = List.filled_by(2, _ => {
    size = 150 + rng.below(100)
    Series(List.filled_by(size + 1, i => Sample.point(F64(i) / F64(size), rng.float())))
  })

  axes = Axes { x: Axis((0.0, 1.0), (0.0, 1000.0)), y: [Axis((0.0, 1.0), (400.0, 0.0))] }
  inspector = Inspector(lines, axes)
  for _ in 0..200 {
    at = Pixel { x: F64(rng.below(1000)), y: F64(rng.below(400)) }
    check_shake(inspector, [at, Pixel { ..at, x: at.x + 1.0 }])
  }
}

test "extreme values and pixels give finite answers" (
  values: List<(F64, F64)>,
  ends: (F64, F64),
  is_log: Bool,
  events: List<Event>,
) {
  pairs = values.filter(((x, y)) => x.is_finite() and y.is_finite()).sorted_by(pair => pair.0)
  line = Series(pairs.map(((x, y)) => Sample.point(x, y)))
  axis = Axis(ends, (-2e9, 2e9), if is_log { :log } else { :linear }) catch _ { return }
  var inspector = Inspector([line, line], Axes { x: axis, y: [axis] })
  for event in events {
    _ = inspector.handle(event) catch _ { continue }
    crosshair = inspector.readout()?.crosshair else continue
    for pixel in [crosshair.pixel_x, crosshair.pixel_y] { expect pixel?.is_finite() != false }
  }
}
