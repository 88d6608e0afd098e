// What the pointer holds during a drag, and the range that each move gives it.

import ./axis { Axis }
import ./brushes { BrushId }
import ./chart { Chart, Distance }
import ./grabbing { Grab, Press }
import ./landing { is_offset, land_carried_brush, land_drawn_edge, land_resized_edge, only }
import ./range { Range }

// Drawing and resizing both stretch a brush from the edge that stays put. A resize keeps the held
// edge's old value, and how many pixels past the pointer it was at the press. A move carries the
// original range by the value that was under the pointer, so that rounding doesn't build up.
type Grip =
  | drawing(anchor: Range)
  | resizing(anchor: F64, edge: F64, offset: F64)
  | carrying(range: Range, grabbed: F64)

pub type PointerHold {
  grip: Grip,
  pressed_x: F64,
  last_x: F64,
  // The brush that becomes active if the press turns out to be a click.
  pub readonly clicked: BrushId?,
}

// A press that grabs nothing begins a new brush.
pub fn PointerHold.new(chart: Chart, x: F64, press: Press) -> PointerHold {
  axis = chart.axes.x
  grip: Grip = match press.grab {
    none => :drawing(land_drawn_edge(chart, x))
    some(Grab { brush, part }) => match part.edge() {
      none => :carrying(brush.range, axis.to_value(x))
      some(held) => {
        edge = brush.range.value_at(held)
        :resizing(brush.range.value_at(held.opposite()), edge, axis.nearest_pixel(edge) - x)
      }
    }
  }

  PointerHold { grip, pressed_x: x, last_x: x, clicked: press.clicked }
}

// Follows the pointer to x. `draft` is the range that the drag has given so far, and this returns
// the next. Each is none while the press could still be a click.
pub fn PointerHold.drag_to(
  edit self,
  chart: Chart,
  x: F64,
  threshold: Distance,
  draft: Range?,
) -> Range? {
  // After a zoom, a pointer that hasn't moved is over another value, and the brush mustn't follow.
  if replace(edit @last_x, x) == x { return draft }
  if draft is none and (x - @pressed_x).abs() < threshold { return none }

  match @grip {
    :drawing(anchor) => anchor.covering(land_drawn_edge(chart, x))
    :resizing(anchor, edge, offset) =>
      only(anchor).covering(land_resized_edge(chart, edge, offset, x))
    :carrying(range, grabbed) => land_carried_brush(chart, range, grabbed, x) else draft else range
  }
}

// Whether it holds an edge of a range, as a press at x on this axis took it.
pub spec fn PointerHold.holds_edge(self, range: Range, axis: Axis, x: F64) -> Bool {
  @grip is :resizing(anchor, edge, offset)
    and ((edge == range.low and anchor == range.high)
      or (edge == range.high and anchor == range.low))
    and is_offset(axis, edge, offset, x)
}
