// What the keys hold during a key drag, and the range that each move of the crosshair gives it.

import ./chart { Chart }
import ./landing { land_key_edge, land_moved_brush, only }
import ./range { Edge, Range }

pub type KeyAction = drawing | moving | resizing(Edge)

// The keys follow the crosshair's x, which is a value and not a pixel. The action, the range and
// the first x are from when they took hold.
pub type KeyHold {
  pub readonly action: KeyAction,
  pub readonly range: Range,
  pub readonly first_x: F64,
  pub readonly last_x: F64,
}

pub fn KeyHold.new(action: KeyAction, range: Range, x: F64) -> KeyHold {
  KeyHold { action, range, first_x: x, last_x: x }
}

// Follows the crosshair to x. `draft` is the range that the drag has given so far, if any, and this
// returns the next.
pub fn KeyHold.follow(edit self, chart: Chart, x: F64, draft: Range?) -> Range? {
  // After a zoom or new data, the same x could give another range.
  if x == @last_x { return draft }

  @last_x = x
  match @action {
    :drawing => @range.covering(land_key_edge(chart, x))
    _ if x == @first_x => @range
    :moving => land_moved_brush(chart, @range, @first_x, x) else draft else @range
    :resizing(held) => only(@range.value_at(held.opposite())).covering(land_key_edge(chart, x))
  }
}

// An edge that has crossed the other has changed sides.
pub fn KeyHold.current_action(self) -> KeyAction {
  match @action {
    :resizing(:low) if @last_x > @range.high => :resizing(:high)
    :resizing(:high) if @last_x < @range.low => :resizing(:low)
    else => @action
  }
}
