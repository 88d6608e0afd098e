// The order of points from top to bottom, which the readout and the keys share.

import ./axis { Axis }

// On one y axis, values give the same order as pixels would. Its view is left out, so that no
// scroll or zoom can change the order, as it would if two values rounded to one pixel.
pub type Order = by_value(is_reversed: Bool) | by_pixel(y_axes: List<Axis>)

pub fn Order.of(y_axes: [Axis]) -> Order {
  if y_axes is [only] { :by_value(only.is_reversed()) } else { :by_pixel(y_axes) }
}

// The lowest rank is at the top.
pub type Rank = (F64, F64, F64)

pub fn Order.rank(self, y_axis: Size, y: F64) -> Rank {
  match self {
    :by_value(is_reversed) => (depth(y, is_reversed), 0.0, 0.0)
    :by_pixel(y_axes) => {
      axis = y_axes.get(y_axis) else panic("every series has its y axis")
      pixel = axis.unclipped_pixel(y)

      // Rows at one edge go by where their points would be drawn, and by value if that's nowhere.
      tie = if pixel.is_finite() { 0.0 } else { depth(y, axis.is_reversed()) }
      (axis.pixels.nearest(pixel), pixel, tie)
    }
  }
}

// Grows down the screen.
fn depth(y: F64, is_reversed: Bool) -> F64 {
  if is_reversed { -y } else { y }
}
