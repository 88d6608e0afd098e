// Examples of calls that are refused.

import chartbrush { Axes, Axis, BadPointer, MissingAxis, Series }
import /core/fixtures { level, plain_axes, tens }
import ./helpers { inspect, inspect_wide, move_to, shown }

test "bad input is refused, and changes nothing" {
  var inspector = inspect([level(50.0, tens)])
  move_to(edit inspector, 30.0)
  expect move_to(edit inspector, each(F64.nan(), F64.infinity())) fails BadPointer {}
  expect inspector.set_axes(Axes { ..plain_axes(), y: [] }) fails MissingAxis { y_axis: 0 }
  expect shown(inspector) == (0, 3)
}

test "a refused series says which sample is at fault" {
  expect Series([:point(0.0, 1.0), :point(1.0, F64.nan())]) fails for_nan
    and "{for_nan}" == "sample 1 isn't finite (mark a missing value with a gap)"
  expect Series([:point(2.0, 1.0), :gap, :point(1.0, 1.0)]) fails for_order
    and "{for_order}" == "sample 2 has a lower x than the point before it"
}

test "a refused axis says what it needs" {
  expect Axis((5.0, 5.0), (0.0, 1000.0)) fails for_values
    and "{for_values}" == "an axis needs two different, finite values that its scale can place"
  expect Axis((0.0, 1.0), (5.0, 5.0)) fails for_pixels
    and "{for_pixels}" == "an axis needs two different pixels, each within 2^31 of 0"
}

test "refused data and a refused event say what's wrong" {
  var inspector = inspect_wide([level(50.0)])
  expect inspector.set_series([Series(level(50.0), y_axis: 1)]) fails missing
    and "{missing}" == "the chart needs a y axis at position 1"
  expect move_to(edit inspector, F64.nan(), y: 200.0) fails bad_pointer
    and "{bad_pointer}" == "the pointer's position isn't finite"
}
