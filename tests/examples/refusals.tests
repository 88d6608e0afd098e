// Examples of calls that are refused.

import chartbrush { Axes, BadPointer, MissingAxis }
import /core/fixtures { level, plain_axes, tens }
import ./helpers { inspect, move_to, shown }

test "bad input is refused, and changes nothing" {
  var inspector = inspect([level(50.0, tens)])
  move_to(edit inspector, 30.0)
  expect move_to(edit inspector, each(F64.nan(), F64.infinity())) fails BadPointer {}
  expect inspector.set_axes(Axes { ..plain_axes(), y: [] }) fails MissingAxis { y_axis: 0 }
  expect shown(inspector) == (0, 3)
}
