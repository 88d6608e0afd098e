// Stores the brushes, and the draft of the one that's being dragged. Every range here is in data
// values. pointer_drag.stet and key_drag.stet work out the drafts.

import ./axis { Axis }
import ./chart { Chart, Distance }
import ./grabbing { Press }
import ./key_drag { KeyAction, KeyHold }
import ./landing { is_close, land_key_edge, spans }
import ./pointer_drag { PointerHold }
import ./range { Range }

// An id is never used again after its brush is removed.
pub type BrushId = distinct Int

pub data Brush { id: BrushId, range: Range }

pub data KeyDrag { id: BrushId, action: KeyAction }

type Hold = pointer(PointerHold) | keys(KeyHold)

// A drag only writes to its draft, so canceling it leaves nothing to undo.
type Drag {
  id: BrushId,
  hold: Hold,
  draft: Range? = none,  // None while a press could still be a click, or until the keys move it.
}

pub type Brushes {
  pub readonly settled: Map<BrushId, Range> = Map(),  // Without the drag that's under way.
  next_id: Int = 0,
  drag: Drag? = none,
  pub readonly active: BrushId? = none,
}
  claim every id, _ in @settled { Int(id) <= @next_id }
  claim if @drag is some(drag) { Int(drag.id) <= @next_id }
  claim if @active is some(id) { @settled.has(id) }
  claim if @drag is some(drag) and drag.hold is :keys(hold) {
    if hold.action == :drawing {
      drag.draft is not none
    } else {
      identical(@settled.get(drag.id), hold.range)
        and if hold.last_x == hold.first_x and drag.draft is some(draft) {
          identical(draft, hold.range)
        }
    }
  }
  claim every method { @next_id >= old @next_id }

pub fn Brushes.new() -> Brushes { Brushes {} }

// A brush that's being dragged has the range that it would get if it were let go now.
pub fn Brushes.range(self, id: BrushId) -> Range? {
  claim @held() == id or identical(result, @settled.get(id))

  if @drag is some(drag) and drag.id == id and drag.draft is some(draft) { return draft }
  try @settled.get(id)
}

// Oldest first.
pub fn Brushes.all(self) -> List<Brush> {
  claim every brush in result { identical(@range(brush.id), brush.range) }
  claim every id: BrushId {
    @range(id) is none or any brush in result { brush.id == id }
  }

  claim result.all_distinct(brush => brush.id)

  var ranges = copy @settled
  if @drag is some(drag) and drag.draft is some(draft) { ranges[drag.id] = draft }
  ranges.map((id, range) => Brush { id, range })
}

pub fn Brushes.is_dragging(self) -> Bool { @drag is not none }

pub fn Brushes.is_key_drag(self) -> Bool { @drag is some(drag) and drag.hold is :keys(_) }

pub fn Brushes.key_drag(self) -> KeyDrag? {
  drag = try @drag
  :keys(hold) = drag.hold else return none
  KeyDrag { id: drag.id, action: hold.current_action() }
}

pub fn Brushes.add(edit self, range: Range) -> BrushId {
  id = @new_id()
  @settled[id] = range
  id
}

// This and `remove` return false if there's no such brush. They cancel a drag of it.
pub fn Brushes.set(edit self, id: BrushId, range: Range) -> Bool {
  if @range(id) is none { return false }
  if @drag?.id == id { @cancel() }
  @settled[id] = range
  true
}

pub fn Brushes.remove(edit self, id: BrushId) -> Bool {
  if @range(id) is none { return false }
  if @drag?.id == id { @cancel() }
  if @active == id { @active = none }
  @settled.retain((other, _) => other != id)
  true
}

// Makes the next brush active, oldest first and wrapping around. Returns false if there's none.
pub fn Brushes.activate_next(edit self) -> Bool {
  ids = @settled.keys()
  if ids.is_empty() { return false }
  next = if @active is some(id) and ids.find(id) is some(at) { at + 1 } else { 0 }
  @active = ids[next % ids.size]
  true
}

fn Brushes.new_id(edit self) -> BrushId {
  @next_id += 1
  BrushId(@next_id)
}

// A press that grabs nothing begins a new brush.
pub fn Brushes.press(edit self, chart: Chart, x: F64, press: Press) {
  proved require if press.grab is some(taken) { @settled.has(taken.brush.id) }

  id = press.grab?.brush.id else @new_id()
  @drag = Drag { id, hold: :pointer(PointerHold(chart, x, press)) }
}

pub fn Brushes.drag_to(edit self, chart: Chart, x: F64, threshold: Distance) {
  edit drag = @drag else return
  :pointer(hold) = edit drag.hold else return
  drag.draft = hold.drag_to(chart, x, threshold, drag.draft)
}

// Begins a new brush with the keys, at the crosshair's x.
pub fn Brushes.begin_at(edit self, chart: Chart, x: F64) {
  range = land_key_edge(chart, x)
  id = @new_id()
  @drag = Drag { id, hold: :keys(KeyHold(:drawing, range, x)), draft: range }
}

// Takes hold of a brush with the keys, which have put the crosshair at x.
pub fn Brushes.take_hold(edit self, brush: Brush, action: KeyAction, x: F64) {
  proved require action != :drawing and identical(@settled.get(brush.id), brush.range)

  @drag = Drag { id: brush.id, hold: :keys(KeyHold(action, brush.range, x)) }
}

// Has a brush that the keys hold follow the crosshair to an x.
pub fn Brushes.follow(edit self, chart: Chart, x: F64) {
  claim if (old self).is_drawing(chart.axes.x) { @is_drawing(chart.axes.x) }

  edit drag = @drag else return
  :keys(hold) = edit drag.hold else return
  drag.draft = hold.follow(chart, x, drag.draft)
}

// Ends the drag, and returns the brush that it drew or changed, if any.
pub fn Brushes.release(edit self) -> BrushId? {
  drag = try @drag.take()
  @active = @active_after(drag)
  range = try drag.draft
  if @settled.get(drag.id) == range { return none }
  @settled[drag.id] = range
  drag.id
}

// A drag makes its own brush active. A click makes active the one that was clicked, unless that has
// been removed since the press.
fn Brushes.active_after(self, drag: Drag) -> BrushId? {
  if drag.draft is none and drag.hold is :pointer(hold) {
    if hold.clicked is some(id) and @settled.has(id) { id } else { none }
  } else {
    drag.id
  }
}

pub fn Brushes.cancel(edit self) { @drag = none }

// Whether an id has ever been given out.
pub spec fn Brushes.has_used(self, id: BrushId) -> Bool { Int(id) <= @next_id }

// The brush that's being dragged, or the id that one which is being drawn will have.
pub spec fn Brushes.held(self) -> BrushId? { @drag?.id }

// Whether the drag holds an edge of a range, as a press at x on this axis took it.
pub spec fn Brushes.holds_edge(self, range: Range, axis: Axis, x: F64) -> Bool {
  @drag is some(drag) and drag.hold is :pointer(hold) and hold.holds_edge(range, axis, x)
}

// What the keys hold, apart from where the crosshair has gone since.
pub spec fn Brushes.key_grip(self) -> (BrushId, KeyAction, F64)? {
  if @drag is some(drag) and drag.hold is :keys(hold) {
    (drag.id, hold.action, hold.first_x)
  } else {
    none
  }
}

// Whether a key drag, if there is one, has followed the crosshair to x.
pub spec fn Brushes.has_followed(self, x: F64) -> Bool {
  if @drag is some(drag) and drag.hold is :keys(hold) { hold.last_x == x }
}

// Whether the keys are drawing a brush, which runs from where they began to where they last were.
pub spec fn Brushes.is_drawing(self, axis: Axis) -> Bool {
  @drag is some(drag)
    and drag.hold is :keys(hold)
    and hold.action == :drawing
    and spans(axis, hold.range, hold.first_x, hold.first_x)
    and drag.draft is some(draft)
    and spans(axis, draft, hold.first_x, hold.last_x)
}

// The crosshair's x may be a zero of the other sign from the one that the brush last followed.
pub proof fn drawn_to(brushes: Brushes, axis: Axis, x: F64) {
  require brushes.is_drawing(axis) and brushes.has_followed(x)

  claim brushes.key_grip() is some((id, _, first_x))
    and brushes.range(id) is some(range)
    and spans(axis, range, first_x, x)

  if brushes.drag is some(drag) and drag.hold is :keys(hold) {
    prove identical(hold.last_x, x) or (hold.last_x == 0.0 and x == 0.0)
    prove every end: F64 { is_close(axis, end, hold.last_x) == is_close(axis, end, x) }
  }
}
