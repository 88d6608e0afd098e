// Examples of moving a brush with the pointer.

import chartbrush { Axes, Axis }
import /core/fixtures {
  between, from_top, level, plain_axes, reciprocal, root, square, tens, to_ceiling,
}
import ./helpers {
  drag, inspect, inspect_days, move_to, press_at, ranges, records, release_at, zoom,
}

test "a moved brush keeps its width, and can't be lost off the plot" {
  var inspector = inspect([level(50.0, tens)])
  drag(edit inspector, 10.0, 40.0)
  drag(edit inspector, 25.0, 50.0)
  expect ranges(inspector) == [(35.0, 65.0)]
  drag(edit inspector, 50.0, 900.0)
  expect ranges(inspector) == [(85.0, 115.0)]
}

test "on a log axis, a moved brush keeps its width on the screen" {
  var inspector = inspect([level(50.0, tens)])
  inspector.set_axes(Axes { ..plain_axes(), x: Axis((1.0, 1e4), (0.0, 100.0), :log) })
  id = inspector.add_brush(between(10.0, 100.0))

  // Bringing it back restores its exact ends.
  press_at(edit inspector, 35.0)
  move_to(edit inspector, 77.7)
  expect release_at(edit inspector, 35.0) == :handled and ranges(inspector) == [(10.0, 100.0)]

  press_at(edit inspector, 35.0)
  expect release_at(edit inspector, 60.0) == :brush_changed(id)
  (low, high) = ranges(inspector)[0]
  expect low.is_near(100.0, 1e-9) and high.is_near(1000.0, 1e-9)

  // The scale has no place for this one's low end, so it can't slide.
  expect inspector.set_brush(id, between(each(0.0, -5.0), 100.0))
  press_at(edit inspector, 25.0)
  expect release_at(edit inspector, 60.0) == :handled
}

test "a brush that's brought back keeps its old range, though its edges are near points" {
  var inspector = inspect_days()
  id = inspector.add_brush(between(10.02, 16.02))
  press_at(edit inspector, 130.0)
  move_to(edit inspector, 200.0)
  expect release_at(edit inspector, 130.0) == :handled and ranges(inspector) == [(10.02, 16.02)]
  expect records(inspector, id) == [[11, 12, 13, 14, 15, 16]]
}

test "a brush can be brought back to the value that it was grabbed by, after a pan" {
  var inspector = inspect_days()
  _ = inspector.add_brush(between(10.02, 16.02))
  press_at(edit inspector, 130.0)
  move_to(edit inspector, 200.0)
  first_day = F64(each(1..12))
  zoom(edit inspector, (first_day, first_day + 90.0), (0.0, 900.0))
  expect release_at(edit inspector, 130.0 - 10.0 * first_day) == :handled
  expect ranges(inspector) == [(10.02, 16.02)]
}

test "a brush that's moved past the end of a square root scale doesn't fold back" {
  var inspector = inspect([])
  x = Axis((0.0, 64.0), (0.0, 800.0), :custom(root, square))
  inspector.set_axes(Axes { ..plain_axes(), x })
  _ = inspector.add_brush(between(1.0, 49.0))
  press_at(edit inspector, 400.0)
  move_to(edit inspector, 300.0)
  expect ranges(inspector) == [(0.0, 36.0)]
  _ = release_at(edit inspector, 100.0)
  expect ranges(inspector) == [(0.0, 36.0)]
}

test "a brush that's moved past the end of a reciprocal scale doesn't turn inside out" {
  var inspector = inspect([])
  x = Axis((1.0, 10.0), (0.0, 900.0), :custom(reciprocal, reciprocal))
  inspector.set_axes(Axes { ..plain_axes(), x })
  _ = inspector.add_brush(between(2.0, 10.0))
  drag(edit inspector, 600.0, 800.0)
  expect ranges(inspector) == [(2.0, 10.0)]
}

test "a brush that's moved past the high end of its scale doesn't fold back" {
  var inspector = inspect([level(50.0)])
  x = Axis((0.0, 100.0), (0.0, 1000.0), :custom(to_ceiling(_, 100.0), from_top(_, 100.0)))
  inspector.set_axes(Axes { ..plain_axes(), x })
  _ = inspector.add_brush(between(51.0, 99.0))
  press_at(edit inspector, 600.0)
  expect release_at(edit inspector, 750.0) == :handled and ranges(inspector) == [(51.0, 99.0)]
}

fn same(value: F64) -> F64 { value }
fn plus(position: F64, error: F64) -> F64 { position + error }

test "a brush can be moved on a scale whose inverse is a twentieth or a tenth of a pixel out" {
  var inspector = inspect_days()
  x = Axis((0.0, 90.0), (0.0, 900.0), :custom(same, plus(_, each(0.005, 0.01))))
  inspector.set_axes(Axes { ..plain_axes(), x })
  _ = inspector.add_brush(between(10.0, 16.0))
  drag(edit inspector, 130.0, 140.0)
  expect ranges(inspector) == [(11.0, 17.0)]
}
