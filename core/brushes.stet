// The brushes, and the drag that's under way. Every range here is in data values.

import ./axis { Axis }
import ./chart { Chart, Distance }
import ./grabbing { Grab }
import ./range { Edge, Range }

// Pixels that are this close are taken to be the same.
const same_spot = 0.001

const half_pixel = 0.5

// An id is never used again after its brush is removed.
pub type BrushId = distinct Int

pub data Brush { id: BrushId, range: Range }

// Drawing and resizing both stretch a brush from the edge that stays put. A resize keeps the held
// edge's old value, and how many pixels past the pointer it was at the press. A move carries the
// original range by the value that was under the pointer, so that rounding doesn't build up.
type Grip =
  | drawing(anchor: Range)
  | resizing(anchor: F64, edge: F64, offset: F64)
  | carrying(range: Range, grabbed: F64)

type PointerHold {
  grip: Grip,
  pressed_x: F64,
  last_x: F64,
  clicked: BrushId?,  // The brush that becomes active if the press turns out to be a click.
}

pub type KeyAction = drawing | moving | resizing(Edge)

pub data KeyDrag { id: BrushId, action: KeyAction }

// The keys follow the crosshair's x, which is a value and not a pixel. The range and the first x
// are from when they took hold.
type KeyHold { action: KeyAction, range: Range, first_x: F64, last_x: F64 }

type Hold = pointer(PointerHold) | keys(KeyHold)

// A drag only writes to its draft, so canceling it leaves nothing to undo.
type Drag {
  id: BrushId,
  hold: Hold,
  draft: Range? = none,  // None while a press could still be a click, or until the keys move it.
}

pub type Brushes {
  pub readonly settled: Map<BrushId, Range> = Map(),  // Without the drag that's under way.
  next_id: Int = 0,
  drag: Drag? = none,
  pub readonly active: BrushId? = none,
}
  claim every id, _ in @settled { Int(id) <= @next_id }
  claim if @drag is some(drag) { Int(drag.id) <= @next_id }
  claim if @active is some(id) { @settled.has(id) }
  claim if @drag is some(drag) and drag.hold is :keys(hold) {
    if hold.action == :drawing {
      drag.draft is not none
    } else {
      identical(@settled.get(drag.id), hold.range)
        and if hold.last_x == hold.first_x and drag.draft is some(draft) {
          identical(draft, hold.range)
        }
    }
  }
  claim every method { @next_id >= old @next_id }

// The brush that's being dragged, or the id that one which is being drawn will have.
pub spec fn Brushes.held(self) -> BrushId? { @drag?.id }

// Whether the drag holds an edge of a range, as a press at x on this axis took it.
pub spec fn Brushes.holds_edge(self, range: Range, axis: Axis, x: F64) -> Bool {
  @drag is some(drag)
    and drag.hold is :pointer(hold)
    and hold.grip is :resizing(anchor, edge, offset)
    and ((edge == range.low and anchor == range.high)
      or (edge == range.high and anchor == range.low))
    and is_offset(axis, edge, offset, x)
}

// Whether an edge is in view, and is drawn just this many pixels past x.
spec fn is_offset(axis: Axis, edge: F64, offset: F64, x: F64) -> Bool {
  axis.to_pixel(edge) is some(home) and identical(offset, home - x)
}

// What the keys hold, apart from where the crosshair has gone since.
pub spec fn Brushes.key_grip(self) -> (BrushId, KeyAction, F64)? {
  if @drag is some(drag) and drag.hold is :keys(hold) {
    (drag.id, hold.action, hold.first_x)
  } else {
    none
  }
}

// Whether a key drag, if there is one, has followed the crosshair to x.
pub spec fn Brushes.has_followed(self, x: F64) -> Bool {
  if @drag is some(drag) and drag.hold is :keys(hold) { hold.last_x == x }
}

// Whether the keys are drawing a brush, which runs from where they began to where they last were.
pub spec fn Brushes.is_drawing(self, axis: Axis) -> Bool {
  @drag is some(drag)
    and drag.hold is :keys(hold)
    and hold.action == :drawing
    and spans(axis, hold.range, hold.first_x, hold.first_x)
    and drag.draft is some(draft)
    and spans(axis, draft, hold.first_x, hold.last_x)
}

// Whether a range has both values, and goes beyond them by no more than rounding.
pub spec fn spans(axis: Axis, range: Range, a: F64, b: F64) -> Bool {
  opaque

  range.has(a)
    and range.has(b)
    and (is_close(axis, range.low, a) or is_close(axis, range.low, b))
    and (is_close(axis, range.high, a) or is_close(axis, range.high, b))
}

// Four floats at the size of x, or the axis's allowance for rounding as a share of its view.
spec fn is_close(axis: Axis, end: F64, x: F64) -> Bool {
  per_pixel = (axis.values.high - axis.values.low) / (axis.pixels.high - axis.pixels.low)
  end == x
    or (end - x).abs() <= 4.0 * F64.epsilon() * x.abs()
    or (end - x).abs() <= axis.rounding * per_pixel
}

// The crosshair's x may be a zero of the other sign from the one that the brush last followed.
pub proof fn drawn_to(brushes: Brushes, axis: Axis, x: F64) {
  require brushes.is_drawing(axis) and brushes.has_followed(x)

  claim brushes.key_grip() is some((id, _, first_x))
    and brushes.range(id) is some(range)
    and spans(axis, range, first_x, x)

  if brushes.drag is some(drag) and drag.hold is :keys(hold) {
    prove identical(hold.last_x, x) or (hold.last_x == 0.0 and x == 0.0)
    prove every end: F64 { is_close(axis, end, hold.last_x) == is_close(axis, end, x) }
  }
}

// Whether an id has ever been given out.
pub spec fn Brushes.has_used(self, id: BrushId) -> Bool { Int(id) <= @next_id }

pub fn Brushes.new() -> Brushes { Brushes {} }

// A brush that's being dragged has the range that it would get if it were let go now.
pub fn Brushes.range(self, id: BrushId) -> Range? {
  claim @held() == id or identical(result, @settled.get(id))

  if @drag is some(drag) and drag.id == id and drag.draft is some(draft) { return draft }
  try @settled.get(id)
}

// Oldest first.
pub fn Brushes.all(self) -> List<Brush> {
  claim every brush in result { identical(@range(brush.id), brush.range) }
  claim every id: BrushId {
    @range(id) is none or any brush in result { brush.id == id }
  }

  claim result.all_distinct(brush => brush.id)

  var ranges = copy @settled
  if @drag is some(drag) and drag.draft is some(draft) { ranges[drag.id] = draft }
  ranges.map((id, range) => Brush { id, range })
}

pub fn Brushes.is_dragging(self) -> Bool { @drag is not none }

pub fn Brushes.is_key_drag(self) -> Bool { @drag is some(drag) and drag.hold is :keys(_) }

pub fn Brushes.key_drag(self) -> KeyDrag? {
  drag = try @drag
  :keys(hold) = drag.hold else return none

  // An edge that has crossed the other has changed sides.
  action: KeyAction = match hold.action {
    :resizing(:low) if hold.last_x > hold.range.high => :resizing(:high)
    :resizing(:high) if hold.last_x < hold.range.low => :resizing(:low)
    else => hold.action
  }

  KeyDrag { id: drag.id, action }
}

pub fn Brushes.add(edit self, range: Range) -> BrushId {
  id = @new_id()
  @settled[id] = range
  id
}

// This and `remove` return false if there's no such brush. They cancel a drag of it.
pub fn Brushes.set(edit self, id: BrushId, range: Range) -> Bool {
  if @range(id) is none { return false }
  if @drag?.id == id { @cancel() }
  @settled[id] = range
  true
}

pub fn Brushes.remove(edit self, id: BrushId) -> Bool {
  if @range(id) is none { return false }
  if @drag?.id == id { @cancel() }
  if @active == id { @active = none }
  @settled.retain((other, _) => other != id)
  true
}

// Makes the next brush active, oldest first and wrapping around. Returns false if there's none.
pub fn Brushes.activate_next(edit self) -> Bool {
  ids = @settled.keys()
  if ids.is_empty() { return false }
  next = if @active is some(id) and ids.find(id) is some(at) { at + 1 } else { 0 }
  @active = ids[next % ids.size]
  true
}

fn Brushes.new_id(edit self) -> BrushId {
  @next_id += 1
  BrushId(@next_id)
}

// A press that grabs nothing begins a new brush.
pub fn Brushes.press(edit self, chart: Chart, x: F64, grab: Grab?) {
  proved require if grab is some(taken) { @settled.has(taken.brush.id) }

  id = grab?.brush.id else @new_id()
  axis = chart.axes.x
  grip: Grip = match grab {
    none => :drawing(edge_at(chart, x))
    some(Grab { brush, part: :body }) => :carrying(brush.range, axis.to_value(x))
    some(Grab { brush, part }) => {
      Range { low, high } = brush.range
      (anchor, edge) = if part == :low_edge { (high, low) } else { (low, high) }
      :resizing(anchor, edge, axis.nearest_pixel(edge) - x)
    }
  }

  clicked = grab?.brush.id else @newest_covering(axis)
  @drag = Drag { id, hold: :pointer(PointerHold { grip, pressed_x: x, last_x: x, clicked }) }
}

// A brush that covers the view has no body to grab, but can still be clicked.
fn Brushes.newest_covering(self, axis: Axis) -> BrushId? {
  var newest: BrushId? = none
  for id, range in @settled {
    if axis.is_covered_by(range) { newest = id }
  }

  newest
}

pub fn Brushes.drag_to(edit self, chart: Chart, x: F64, threshold: Distance) {
  edit drag = @drag else return
  :pointer(hold) = edit drag.hold else return

  // After a zoom, a pointer that hasn't moved is over another value, and the brush mustn't follow.
  if replace(edit hold.last_x, x) == x { return }
  if drag.draft is none and (x - hold.pressed_x).abs() < threshold { return }

  drag.draft = match hold.grip {
    :drawing(anchor) => anchor.covering(edge_at(chart, x))
    :resizing(anchor, edge, offset) => only(anchor).covering(resized_edge(chart, edge, offset, x))
    :carrying(range, grabbed) => carry(chart, range, grabbed, x) else drag.draft else range
  }
}

// Begins a new brush with the keys, at the crosshair's x.
pub fn Brushes.begin_at(edit self, chart: Chart, x: F64) {
  range = key_edge(chart, x)
  id = @new_id()
  hold = KeyHold { action: :drawing, range, first_x: x, last_x: x }
  @drag = Drag { id, hold: :keys(hold), draft: range }
}

// Takes hold of a brush with the keys, which have put the crosshair at x.
pub fn Brushes.take_hold(edit self, brush: Brush, action: KeyAction, x: F64) {
  proved require action != :drawing and identical(@settled.get(brush.id), brush.range)

  hold = KeyHold { action, range: brush.range, first_x: x, last_x: x }
  @drag = Drag { id: brush.id, hold: :keys(hold) }
}

// Has a brush that the keys hold follow the crosshair to an x.
pub fn Brushes.follow(edit self, chart: Chart, x: F64) {
  claim if (old self).is_drawing(chart.axes.x) { @is_drawing(chart.axes.x) }

  edit drag = @drag else return
  :keys(hold) = edit drag.hold else return

  // After a zoom or new data, the same x could give another range.
  if x == hold.last_x { return }

  hold.last_x = x
  range = hold.range
  drag.draft = match hold.action {
    :drawing => range.covering(key_edge(chart, x))
    _ if x == hold.first_x => range
    :moving => slide(chart, range, hold.first_x, x) else drag.draft else range
    :resizing(:low) => only(range.high).covering(key_edge(chart, x))
    :resizing(:high) => only(range.low).covering(key_edge(chart, x))
  }
}

// Ends the drag, and returns the brush that it drew or changed, if any.
pub fn Brushes.release(edit self) -> BrushId? {
  drag = try @drag.take()
  @active = if drag.draft is none and drag.hold is :pointer(hold) {
    if hold.clicked is some(id) and @settled.has(id) { id } else { none }
  } else {
    drag.id
  }

  range = try drag.draft
  if @settled.get(drag.id) == range { return none }
  @settled[drag.id] = range
  drag.id
}

pub fn Brushes.cancel(edit self) { @drag = none }

// The values that an edge at a pixel has to cover. Within half a pixel of a point, it lands there,
// so that rounding can't leave out a point that the edge was on.
fn edge_at(chart: Chart, x: F64) -> Range {
  axis = chart.axes.x
  value = axis.to_value(x)
  if x <= axis.pixels.low or x >= axis.pixels.high { return only(value) }

  // The nearer of a series' two neighbors may be out of view or out of reach when the other isn't.
  neighbors = chart.series.flat_map(line => line.around(value).map(point => point.x))
  in_reach =
    neighbors.filter(other => axis.values.has(other) and axis.is_within(other, x, half_pixel))
  nearest = in_reach.min_by(other => (other - value).abs()) else return only(value)
  land_on(chart, nearest)
}

// The values that a resized edge has to cover, when the pointer is at x.
fn resized_edge(chart: Chart, edge: F64, offset: F64, x: F64) -> Range {
  claim if chart.axes.x.pixels.has(x) and is_offset(chart.axes.x, edge, offset, x) {
    identical(result.low, edge) and identical(result.high, edge)
  }

  axis = chart.axes.x

  // The offset is finite, so taking it from itself leaves 0.
  prove if axis.to_pixel(edge) is some(home) and axis.pixels.has(x) { (home - x).abs() <= 1e10 }

  // Back where its old value is drawn, it has that value, whatever points or ends are near.
  if axis.to_pixel(edge) is some(home) and (home - x - offset).abs() <= same_spot + axis.rounding {
    return only(edge)
  }

  // A pointer that's at an end takes the edge there, since it may have no room to go further.
  Range { low, high } = axis.pixels
  if x <= low or x >= high { return edge_at(chart, x) }

  // The offset is rounded, which mustn't keep the edge short of an end.
  pixel = x + offset
  if pixel <= low + axis.rounding { return edge_at(chart, low) }
  if pixel >= high - axis.rounding { return edge_at(chart, high) }
  edge_at(chart, pixel)
}

// The range of a brush that's carried to a pixel, or none if the scale has no place for an end.
fn carry(chart: Chart, range: Range, grabbed: F64, x: F64) -> Range? {
  axis = chart.axes.x
  to = axis.to_value(x)

  // Back where it was grabbed, a brush has its old range, whatever points are near its edges.
  if axis.is_within(to, axis.project(grabbed), same_spot) { return range }
  slide(chart, range, grabbed, to)
}

// Slides a range as far as it is from one value to another, and lands its edges.
fn slide(chart: Chart, range: Range, from: F64, to: F64) -> Range? {
  slid = try chart.axes.x.slide(range, from, to)
  land_edge(chart, slid.low).covering(land_edge(chart, slid.high))
}

// A moved edge lands on the nearest point in view that's within half a pixel. It may be off the
// plot, where it only lands on a point that rounding made it miss.
fn land_edge(chart: Chart, edge: F64) -> Range {
  axis = chart.axes.x
  pixel = axis.project(edge)

  // The neighbors of an edge that's off the plot may not include the nearest point in view.
  neighbors =
    chart.series.flat_map(line => line.around(edge) + line.around(axis.values.nearest(edge)))

  in_reach = neighbors.filter(point => {
    reach = if axis.values.has(point.x) { half_pixel } else { same_spot }
    axis.is_within(point.x, pixel, reach)
  })

  nearest = in_reach.min_by(point => (axis.project(point.x) - pixel).abs()) else return only(edge)
  land_on(chart, nearest.x)
}

// An edge on a point is also on those whose x differs only by rounding, as 3 * 0.1 does from 0.3.
fn land_on(chart: Chart, x: F64) -> Range {
  axis = chart.axes.x
  pixel = axis.project(x)
  take_in(chart, x, other => axis.is_within(other, pixel, 0.0))
}

// The values that an edge at the crosshair's x has to cover. Unlike a pointer, it can be anywhere.
fn key_edge(chart: Chart, x: F64) -> Range {
  claim spans(chart.axes.x, result, x, x)

  take_in(chart, x, other => chart.axes.x.is_rounding_of(other, x))
}

// The range of x and the points around it that count as the same.
fn take_in(chart: Chart, x: F64, is_same: pure fn(F64) -> Bool) -> Range {
  claim result.has(x)
  claim (result.low == x or is_same(result.low)) and (result.high == x or is_same(result.high))

  var landed = only(x)
  for line in chart.series {
    invariant landed.has(x)
    invariant landed.low == x or is_same(landed.low)
    invariant landed.high == x or is_same(landed.high)

    points = line.points
    start = points.partition_point(point => point.x < x and not is_same(point.x))
    end = points.partition_point(point => point.x <= x or is_same(point.x))
    if start < end {
      prove points[start].x >= x or is_same(points[start].x)
      prove points[end - 1].x <= x or is_same(points[end - 1].x)
      (low, high) = (min(landed.low, points[start].x), max(landed.high, points[end - 1].x))
      landed = Range.of(low, high) else panic("every point is finite")
    }
  }

  landed
}

fn only(value: F64) -> Range {
  Range.of(value, value) else panic("every edge and point is finite")
}
