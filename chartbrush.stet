// A crosshair, keyboard navigation and range brushes for a chart that the caller draws.
//
// Give an Inspector the series and the axes, pass it each event, and draw what it returns. It holds
// its state in data values, and works out pixels when asked.

pub module

must only panic explicitly

import ./core/axis
import ./core/brushes { Brushes }
import ./core/chart { Chart, has_y_axes }
import ./core/grabbing { grab_at, press_at }
import ./core/key_drag
import ./core/navigation { Step, entry_point, next_stop, outermost_point, take_step }
import ./core/picking { is_fair, pick, pick_on_line }
import ./core/placement { Placement }
import ./core/range
import ./core/readout { fits_plot, is_complete, is_faithful, is_spaced, readout_at }
import ./core/series
import ./core/spacing

part inspector/event_rules

pub type Sample = series.Sample
pub type Point = series.Point
pub type Series = series.Series
pub type SeriesError = series.SeriesError
pub type Range = range.Range
pub type Edge = range.Edge

pub type Scale = axis.Scale
pub type Axis = axis.Axis
pub type AxisError = axis.AxisError

pub type Axes = chart.Axes
pub type Distance = chart.Distance
pub type MissingAxis = chart.MissingAxis
pub type Pixel = chart.Pixel
pub type PointId = chart.PointId

pub type Reading = readout.Reading
pub type Row = readout.Row
pub type Readout = readout.Readout
pub type RowHeight = spacing.RowHeight

pub type Brush = brushes.Brush
pub type BrushId = brushes.BrushId
pub type BrushPart = grabbing.BrushPart
pub type Grab = grabbing.Grab
pub type KeyAction = key_drag.KeyAction
pub type KeyDrag = brushes.KeyDrag

// These are all in pixels.
pub data Options {
  row_height: RowHeight = 18,  // Including the space between rows.
  snap: Distance = 4.0,        // How far to each side of the pointer a point counts as under it.

  // How much closer another line has to be to take the crosshair. That line then keeps it while the
  // pointer is within this distance of where it did so.
  stickiness: Distance = 4.0,

  edge_reach: Distance = 5.0,      // How far from a brush's edge a press grabs it.
  drag_threshold: Distance = 3.0,  // How far sideways a press has to go to be more than a click.
}

// Positions are in the same pixels as the axes, with y growing downward.
pub type Event =
  | pointer_move(Pixel)
  | pointer_down(Pixel)
  | pointer_up(Pixel)
  | pointer_leave
  | pointer_cancel
  | key(Key)

pub type Key =
  | left
  | right
  | up
  | down
  | home
  | end
  | page_up
  | page_down
  | escape
  | delete
  | enter
  | b
  | left_bracket
  | right_bracket
  | m

// Converts the `key` of a browser's keyboard event.
pub fn Key.from_browser(name: Str) -> Key? {
  match name {
    "ArrowLeft" => :left
    "ArrowRight" => :right
    "ArrowUp" => :up
    "ArrowDown" => :down
    "Home" => :home
    "End" => :end
    "PageUp" => :page_up
    "PageDown" => :page_down
    "Escape" => :escape
    "Delete" | "Backspace" => :delete
    "Enter" => :enter
    "b" | "B" => :b
    "[" => :left_bracket
    "]" => :right_bracket
    "m" | "M" => :m
    else => none
  }
}

// An event that's ignored can be left to the rest of the application. A drag is reported as a
// change once, when it's let go.
pub type Outcome = ignored | handled | brush_changed(BrushId) | brush_removed(BrushId)

pub data BadPointer {}

BadPointer is Shown {
  fn text(self) -> Text { "the pointer's position isn't finite" }
}

pub type Inspector {
  internal readonly chart: Chart,
  internal readonly options: Options,
  pub readonly focus: PointId? = none,  // The point that the crosshair is on.
  internal readonly placement: Placement = :hidden,
  internal readonly pointer: Pixel? = none,  // Where it was last seen.
  internal readonly brush_set: Brushes = Brushes(),
}
  claim (@focus is none) == (@placement is :hidden | :dismissed)
  claim if @focus is some(id) { @chart.has(id) }
  claim if @placement.run_start() is some(start) { @chart.has(start) }
  claim if @brush_set.is_key_drag() { @placement.is_by_keys() }
  claim if @focus is some(id) { @brush_set.has_followed(@chart.point(id).x) }
  claim if @placement.is_dismissed() { not @brush_set.is_dragging() }
  claim every pub method except [handle] {
    if @placement.is_by_keys() { (old @placement).is_by_keys() }
  }
  claim every pub method except [handle] {
    @placement.is_dismissed() == (old @placement).is_dismissed()
      and identical(@pointer, old @pointer)
  }
  claim every pub method except [handle, set_series] {
    @placement.run_start() == (old @placement).run_start()
  }
  claim every pub method { identical(@options, old @options) }
  claim every pub method {
    every used: BrushId {
      if (old @brush_set).has_used(used) { @brush_set.has_used(used) }
    }
  }

pub fn Inspector.new(
  take all_series: List<Series>,
  take axes: Axes,
  options: Options = Options {},
) -> Inspector fails MissingAxis {
  claim succeeds == has_y_axes(old axes, old all_series)
  claim if succeeds {
    identical(result.series(), old all_series)
      and identical(result.axes(), old axes)
      and identical(result.options, options)
  }

  claim if succeeds {
    result.focus is none and every id: BrushId { result.brush_range(id) is none }
  }

  Inspector { chart: Chart(all_series, axes), options }
}

pub fn Inspector.series(self) -> [Series] { @chart.series }

pub fn Inspector.axes(self) -> read Axes { @chart.axes }

// Call this after a resize, a zoom or a pan.
pub fn Inspector.set_axes(edit self, take axes: Axes) fails MissingAxis {
  claim succeeds == has_y_axes(old axes, @series())
  claim @focus == old @focus and identical(@series(), (old self).series())
  claim identical(@brushes(), (old self).brushes())
  claim every id: BrushId { identical(@selection(id), (old self).selection(id)) }
  claim if succeeds { identical(@axes(), old axes) } else { identical(self, old self) }

  @chart.set_axes(axes)
}

// Swaps in new data, such as a longer series. Brushes keep their ranges, and the crosshair stays if
// the series at the same position still has a point at the same x. If it doesn't stay, a key
// drag is canceled.
pub fn Inspector.set_series(edit self, take all_series: List<Series>) fails MissingAxis {
  claim succeeds == has_y_axes(@axes(), old all_series)
  claim identical(@axes(), (old self).axes())
  claim if (old @brush_set).is_key_drag() and @focus is none {
    not @is_dragging() and identical(@brush_set.settled, (old @brush_set).settled)
  } else {
    identical(@brushes(), (old self).brushes()) and identical(@brush_set, old @brush_set)
  }

  claim if succeeds { identical(@series(), old all_series) } else { identical(self, old self) }
  claim if succeeds { @placement.run_start() is none }

  // The crosshair stays exactly if its series still has a point at its x. It keeps its y if it can,
  // and otherwise takes the last point there.
  claim if old @focus is some(from) {
    point = (old self).chart.point(from)
    if @focus is some(to) {
      to.series == from.series and @chart.stands_for(to, point)
    } else {
      not @chart.has_point_at(from.series, point.x)
    }
  } else {
    @focus is none
  }

  focused = @focus.map(id => (id.series, @chart.point(id)))
  @chart.set_series(all_series)
  (position, point) = focused else return
  @focus = @chart.find(position, point)
  if @focus is not none { return @placement.end_run() }

  @placement = :hidden
  if @brush_set.is_key_drag() { @brush_set.cancel() }
}

// The rules that its claims name are in inspector/event_rules.stet.
pub fn Inspector.handle(edit self, event: Event) -> Outcome fails BadPointer {
  spec was = old self

  // What an event leaves alone. There's nothing to redraw after one that's ignored.
  claim fails == (position_of(event) is some(at) and not (at.x.is_finite() and at.y.is_finite()))
  claim if fails { identical(self, was) }
  claim identical(@chart, was.chart) and identical(@options, was.options)
  claim if succeeds and result == :ignored {
    @focus == was.focus and identical(@brush_set, was.brush_set)
  }

  // The crosshair.
  claim if succeeds { points_fairly(was, event, self) }
  claim if succeeds { remembers_pointer(was, event, self) }
  claim if succeeds { remembers_keys(was, event, result, self) }
  claim if succeeds { remembers_escape(was, event, self) }

  // Up and Down go by the point where their run began.
  claim if event is :key(:up | :down) and was.focus is some(from) {
    start = was.placement.run_start() else from
    succeeds
      and @placement.run_start() == start
      and @focus == next_stop(was.chart, start, from, if event == :key(:up) { -1 } else { 1 })
  } else if succeeds {
    ends_run_if_placed(was, event, result, self)
  }

  // The brushes, and their drags.
  claim if only_inspects(was, event) { identical(@brush_set, was.brush_set) }
  claim if event is :key(:b) { changes_only_active_brush(was, self) }
  claim if succeeds and is_shut_out(was, event) { result == :ignored }
  claim if succeeds { begins_key_drag_if_able(was, event, result, self) }
  claim if succeeds { reports_lasting_changes(was, event, result, self) }

  if event is :pointer_move(at) | :pointer_down(at) | :pointer_up(at) {
    if not at.x.is_finite() or not at.y.is_finite() { fail BadPointer {} }
  }

  match event {
    :pointer_move(at) => @move_pointer(at)
    :pointer_down(at) => @press_pointer(at)
    :pointer_up(at) => @release_pointer(at)
    :pointer_leave => @hover(none)
    :pointer_cancel => {
      outcome = @hover(none)
      if @is_pointer_drag() { @cancel_drag() } else { outcome }
    }
    :key(key) => @press_key(key)
  }
}

fn Inspector.move_pointer(edit self, at: Pixel) -> Outcome {
  // Hiding the readout changes the page, so a browser may report a move where there's been none.
  if @placement.is_dismissed() and @pointer == at { return :ignored }

  outcome = @hover(at)
  @brush_set.drag_to(@chart, at.x, @options.drag_threshold)
  if @is_pointer_drag() { :handled } else { outcome }
}

fn Inspector.press_pointer(edit self, at: Pixel) -> Outcome {
  // A pointer's drag that's still under way has lost its release, and a key drag gives way.
  was_dragging = @is_dragging()
  @brush_set.cancel()

  // A finger arrives with no move before it.
  outcome = @hover(at)
  if not @chart.is_in_plot(at) {
    return if was_dragging { :handled } else { outcome }
  }

  press = press_at(@brushes(), @chart.axes.x, at.x, @options.edge_reach)
  @brush_set.press(@chart, at.x, press)
  :handled
}

fn Inspector.release_pointer(edit self, at: Pixel) -> Outcome {
  if not @is_pointer_drag() { return :ignored }
  _ = @move_pointer(at)
  @let_go()
}

fn Inspector.is_pointer_drag(self) -> Bool { @is_dragging() and not @brush_set.is_key_drag() }

fn Inspector.let_go(edit self) -> Outcome {
  if @brush_set.release() is some(id) { :brush_changed(id) } else { :handled }
}

fn Inspector.cancel_drag(edit self) -> Outcome {
  @brush_set.cancel()
  :handled
}

// Takes the crosshair to the pointer, or hides it if that's off the plot, unless the keys keep it.
fn Inspector.hover(edit self, pointer: Pixel?) -> Outcome {
  over_plot = if pointer is some(at) and @chart.is_in_plot(at) { pointer } else { none }
  is_real_move = over_plot is not none and pointer != @pointer
  @track_pointer(pointer)
  if @keys_keep_crosshair(is_real_move) { return :ignored }

  at = over_plot else return @hide_crosshair()
  @point_at(at)
  :handled
}

// A line that the crosshair has changed to is only kept while the pointer is near where it did.
fn Inspector.track_pointer(edit self, pointer: Pixel?) {
  @pointer = pointer
  spot = @placement.switched_at() else return
  is_near = pointer is some(at) and spot.distance_to(at) <= @options.stickiness
  if not is_near { @placement.forget_switch() }
}

// A browser reports a move when the page changes under a resting pointer, which mustn't undo what
// the keys did. In a key drag, a real move mustn't either.
fn Inspector.keys_keep_crosshair(self, is_real_move: Bool) -> Bool {
  @brush_set.is_key_drag() or (@placement.is_by_keys() and not is_real_move)
}

// One pixel can change which line is closest by any amount, as at a gap or a steep step. So near a
// change of line, the other lines aren't considered unless the crosshair can't stay on its own.
fn Inspector.point_at(edit self, at: Pixel) {
  proved require not @brush_set.is_key_drag()

  if @placement.switched_at() is some(spot)
      and @focus is some(id)
      and pick_on_line(@chart, at, id, @options.snap) is some(kept) {
    @focus = kept
    @placement = :by_pointer(spot)
    return
  }

  held = @focus?.series
  @focus = pick(@chart, at, held, @options.snap, @options.stickiness)
  @placement = match @focus {
    none => :hidden
    some(picked) if held is not none and picked.series != held => :by_pointer(at)
    some(_) => :by_pointer(none)
  }
}

fn Inspector.hide_crosshair(edit self) -> Outcome {
  proved require not @brush_set.is_key_drag()

  @placement = :hidden
  if @focus.take() is none { :ignored } else { :handled }
}

fn Inspector.press_key(edit self, key: Key) -> Outcome {
  is_reversed = @chart.axes.x.is_reversed()
  match key {
    :left => @navigate(if is_reversed { :next_point } else { :previous_point })
    :right => @navigate(if is_reversed { :previous_point } else { :next_point })
    :up => @navigate(:line_above)
    :down => @navigate(:line_below)
    :home => @navigate(:first_point)
    :end => @navigate(:last_point)
    :page_up => @navigate(:previous_page)
    :page_down => @navigate(:next_page)
    :escape => if @is_dragging() { @cancel_drag() } else { @dismiss() }
    :delete => @remove_active_brush()
    :enter => if @brush_set.is_key_drag() { @let_go() } else { @begin_brush() }
    :b => if not @is_dragging() and @brush_set.activate_next() { :handled } else { :ignored }
    :left_bracket => @take_hold(:resizing(if is_reversed { :high } else { :low }))
    :right_bracket => @take_hold(:resizing(if is_reversed { :low } else { :high }))
    :m => @take_hold(:moving)
  }
}

fn Inspector.begin_brush(edit self) -> Outcome {
  if @is_dragging() { return :ignored }
  id = @focus else return :ignored
  @place_by_key(id)
  @brush_set.begin_at(@chart, @chart.point(id).x)
  :handled
}

fn Inspector.take_hold(edit self, action: KeyAction) -> Outcome {
  proved require action != :drawing

  if @is_dragging() { return :ignored }
  id = @active_brush() else return :ignored
  range = @brush_range(id) else panic("the active brush exists")
  edge = if action is :resizing(held) { held } else { :low }
  to = outermost_point(@chart, range, edge, @focus?.series) else return :ignored
  @place_by_key(to)
  @brush_set.take_hold(Brush { id, range }, action, @chart.point(to).x)
  :handled
}

fn Inspector.remove_active_brush(edit self) -> Outcome {
  // During a drag, the active brush may not be the one that the person is holding.
  if @is_dragging() { return :ignored }
  id = @active_brush() else return :ignored
  if not @remove_brush(id) { panic("the active brush exists") }
  :brush_removed(id)
}

fn Inspector.navigate(edit self, step: Step) -> Outcome {
  from = @focus else entry_point(@chart) else return :ignored

  // The first arrow key only brings the crosshair in, so that the entry point isn't skipped.
  is_entering = @focus is none and step is not (:first_point | :last_point)
  start = @placement.run_start() else from
  to = if is_entering { from } else { take_step(@chart, from, step, start) }
  is_in_run = step is :line_above | :line_below and not is_entering
  @place_by_key(to, run_start: if is_in_run { start } else { none })
  :handled
}

fn Inspector.place_by_key(edit self, to: PointId, run_start: PointId? = none) {
  proved require @chart.has(to) and if run_start is some(start) { @chart.has(start) }

  // A key that moves nothing doesn't let go of a line that the pointer has changed to.
  @placement = :by_keys(if @focus == to { @placement.switched_at() } else { none }, run_start)
  @focus = to
  @brush_set.follow(@chart, @chart.point(to).x)
}

fn Inspector.dismiss(edit self) -> Outcome {
  proved require not @is_dragging()

  if @focus.take() is none { return :ignored }
  @placement = :dismissed
  :handled
}

// Returns the crosshair and its rows, or none if it isn't on a point.
pub fn Inspector.readout(self) -> Readout? {
  claim (result is none) == (@focus is none)
  claim if result is some(shown) and @focus is some(id) {
    is_faithful(shown, @chart, id)
      and is_complete(shown, @chart)
      and is_spaced(shown.rows, @options.row_height)
      and fits_plot(shown, @chart.vertical_pixels(), @options.row_height)
  }

  readout_at(@chart, try @focus, @options.row_height)
}

// Oldest first, and as they stand partway through a drag. `Axis.pixels_of` says where to draw one.
pub fn Inspector.brushes(self) -> List<Brush> {
  claim every brush in result { identical(@brush_range(brush.id), brush.range) }
  claim every id: BrushId {
    @brush_range(id) is none or any brush in result { brush.id == id }
  }

  claim result.all_distinct(brush => brush.id)

  @brush_set.all()
}

pub fn Inspector.brush_range(self, id: BrushId) -> Range? { @brush_set.range(id) }

// Returns the points inside a brush, with a slice for each series, or none if there's no such
// brush.
pub fn Inspector.selection(self, id: BrushId) -> List<[Point]>? {
  claim (result is none) == (@brush_range(id) is none)
  claim if result is some(selected) and @brush_range(id) is some(range) {
    selected.size == @series().size
      and every i, line in @series() { series.is_exactly_inside(selected[i], line.points, range) }
  }

  range = try @brush_range(id)
  var selected = List<[Point]>()
  for line in @chart.series { selected.push(line.points_in(range)) }
  selected
}

// The brush that was last clicked, dragged or chosen with B, which the delete key removes.
pub fn Inspector.active_brush(self) -> BrushId? { @brush_set.active }

// What a press would take hold of, for choosing a cursor. During a drag it goes by the brushes as
// they're shown, though a press would cancel that drag first. A brush that covers the view has no
// body to take, though a click on it makes it active.
pub fn Inspector.grab_at(self, at: Pixel) -> Grab? {
  claim if result is some(grab) { identical(@brush_range(grab.brush.id), grab.brush.range) }

  if not @chart.is_in_plot(at) { return none }
  grab_at(@brushes(), @chart.axes.x, at.x, @options.edge_reach)
}

// True from a press in the plot, or a key that takes hold, until it's let go or canceled.
pub fn Inspector.is_dragging(self) -> Bool { @brush_set.is_dragging() }

// The brush that the keys hold and what they're doing to it, for showing or announcing that. Once
// a resized edge has crossed the other, it's named for the side that it's now on.
pub fn Inspector.key_drag(self) -> KeyDrag? { @brush_set.key_drag() }

pub fn Inspector.add_brush(edit self, range: Range) -> BrushId {
  claim not (old @brush_set).has_used(result) and identical(@brush_range(result), range)
  claim changes_only(old self, self, result)

  @brush_set.add(range)
}

// This and remove_brush return false if there's no such brush. They cancel a drag of it.
pub fn Inspector.set_brush(edit self, id: BrushId, range: Range) -> Bool {
  claim result == ((old self).brush_range(id) is not none)
  claim if result {
    identical(@brush_range(id), range) and changes_only(old self, self, id)
  } else {
    identical(self, old self)
  }

  @brush_set.set(id, range)
}

pub fn Inspector.remove_brush(edit self, id: BrushId) -> Bool {
  claim result == ((old self).brush_range(id) is not none)
  claim if result {
    @brush_range(id) is none and changes_only(old self, self, id)
  } else {
    identical(self, old self)
  }

  @brush_set.remove(id)
}

// The chart, the other brushes and the crosshair are as they were, and a drag goes on unless it was
// of this one.
spec fn changes_only(was: Inspector, now: Inspector, id: BrushId) -> Bool {
  held = was.brush_set.held()
  identical(now.chart, was.chart)
    and now.focus == was.focus
    and (if held == id { not now.is_dragging() } else { now.brush_set.held() == held })
    and every other: BrushId {
      other == id or identical(now.brush_range(other), was.brush_range(other))
    }
}
