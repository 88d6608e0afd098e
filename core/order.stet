// The order of points from top to bottom, which the readout and the keys share.

import ./axis { Axis }

// On one y axis, values give the same order as pixels would. Its view is left out, so that no
// scroll or zoom can change the order, as it would if two values rounded to one pixel.
pub type Order = by_value(is_reversed: Bool) | by_pixel(y_axes: List<Axis>)

pub fn Order.of(y_axes: [Axis]) -> Order {
  if y_axes is [only] { :by_value(only.is_reversed()) } else { :by_pixel(y_axes) }
}

// Where a point comes from top to bottom. The fields are compared in turn, and each grows down the
// screen. `place` is all that's needed on one y axis, and the others break its ties on several.
pub data Rank {
  place: F64,                 // The value's depth on one y axis, and on several its row's pixel.
  unclipped: F64 = 0.0,       // Rows at one edge go by where their points would be drawn.
  unplaced_depth: F64 = 0.0,  // Points that would be drawn nowhere go by value.
}

Rank is Ordered

pub fn Order.rank(self, y_axis: Size, y: F64) -> Rank {
  match self {
    :by_value(is_reversed) => Rank { place: depth(y, is_reversed) }
    :by_pixel(y_axes) => {
      axis = y_axes.get(y_axis) else panic("every series has its y axis")
      pixel = axis.unclipped_pixel(y)
      Rank {
        place: axis.pixels.nearest(pixel),
        unclipped: pixel,
        unplaced_depth: if pixel.is_finite() { 0.0 } else { depth(y, axis.is_reversed()) },
      }
    }
  }
}

// A value, with its sign chosen so that it grows down the screen.
fn depth(y: F64, is_reversed: Bool) -> F64 {
  if is_reversed { -y } else { y }
}
