// Examples of resizing a brush with the pointer.

import chartbrush { Axes, Axis, Outcome }
import /core/fixtures { between, level, tens }
import ./helpers {
  drag, inspect, inspect_days, inspect_wide, move_to, press_at, ranges, records, release_at, shown,
  wide_axes, zoom,
}

test "an edge is resized, and can cross the other one" {
  var inspector = inspect([level(50.0, tens)])
  drag(edit inspector, 20.0, 60.0)
  drag(edit inspector, 62.0, 72.0)
  expect ranges(inspector) == [(20.0, 70.0)]
  drag(edit inspector, 20.0, 90.0)
  expect ranges(inspector) == [(70.0, 90.0)]
}

test "resizing leaves alone an edge that's out of view" {
  var inspector = inspect([level(50.0, tens)])
  _ = inspector.add_brush(between(-0.1, 60.0))
  drag(edit inspector, 60.0, 30.0)
  expect ranges(inspector) == [(-0.1, 30.0)]
}

test "a resized edge keeps its distance from the pointer, and the crosshair doesn't" {
  var inspector = inspect_days()
  _ = inspector.add_brush(between(10.0, 16.0))
  press_at(edit inspector, 158.0)
  (x, edge) = each((200.0, 20.2), (204.0, 20.6))
  move_to(edit inspector, x)
  (low, high) = ranges(inspector)[0]
  expect low == 10.0 and high.is_near(edge, 1e-9) and shown(inspector) == (0, 20)
}

test "a resized edge lands and crosses by its own pixel, and ends by that or the pointer's" {
  var inspector = inspect_days()
  _ = inspector.add_brush(between(10.0, 16.0))
  (from, to, range) = each(
    (158.0, 168.0, (10.0, 17.0)),
    (163.0, 173.0, (10.0, 17.0)),
    (158.0, 48.0, (5.0, 10.0)),
    (158.0, 898.0, (10.0, 90.0)),
    (163.0, 900.0, (10.0, 90.0)),
  )

  drag(edit inspector, from, to)
  expect ranges(inspector) == [range]
}

test "an edge that's grabbed from beside it and put back leaves the week as it was" {
  var inspector = inspect_days()
  id = inspector.add_brush(between(10.0, 16.0))
  (from, to) = each((158.0, 200.0), (102.0, 60.0))
  press_at(edit inspector, from)
  move_to(edit inspector, to)
  expect release_at(edit inspector, from) == :handled and ranges(inspector) == [(10.0, 16.0)]
  expect records(inspector, id) == [[10, 11, 12, 13, 14, 15, 16]]
}

test "an edge that's put back has its old value, though it's near a point" {
  var inspector = inspect_days()
  id = inspector.add_brush(between(10.02, 16.02))
  press_at(edit inspector, 100.0)
  move_to(edit inspector, 60.0)
  expect ranges(inspector) == [(6.0, 16.02)]
  expect release_at(edit inspector, 100.0) == :handled and ranges(inspector) == [(10.02, 16.02)]
  expect records(inspector, id) == [[11, 12, 13, 14, 15, 16]]
}

test "a resized edge keeps its distance in pixels through a zoom, and can be put back after it" {
  var inspector = inspect_days()
  id = inspector.add_brush(between(10.0, 16.0))
  press_at(edit inspector, 158.0)
  move_to(edit inspector, 200.0)
  zoom(edit inspector, (0.0, 45.0), (0.0, 900.0))
  (to, high, outcome) = each((338.0, 17.0, Outcome.brush_changed(id)), (318.0, 16.0, :handled))
  expect release_at(edit inspector, to) == outcome and ranges(inspector) == [(10.0, high)]
}

test "an edge that's put back has its old value, though the pointer is at the axis's end" {
  var inspector = inspect_days()
  _ = inspector.add_brush(between(10.0, 89.8))
  press_at(edit inspector, 900.0)
  move_to(edit inspector, 903.0)
  expect ranges(inspector) == [(10.0, 90.0)]
  expect release_at(edit inspector, 900.0) == :handled and ranges(inspector) == [(10.0, 89.8)]
}

test "an edge can't be put back to a value that a zoom has taken out of view" {
  var inspector = inspect_days()
  _ = inspector.add_brush(between(10.0, 16.0))
  press_at(edit inspector, 158.0)
  zoom(edit inspector, (0.0, 15.0), (0.0, 900.0))
  _ = release_at(edit inspector, each(898.0, 958.0))
  expect ranges(inspector) == [(10.0, 15.0)]
}

test "the pointer decides where it's beyond one end of the axis, and the edge is beyond the other" {
  var inspector = inspect_wide([level(50.0)])
  id = inspector.add_brush(between(20.0, 60.0))
  press_at(edit inspector, 605.0, y: 200.0)
  inspector.set_axes(Axes { ..wide_axes(), x: Axis((0.0, 100.0), (0.0, 4.0)) })
  expect release_at(edit inspector, 4.5, y: 200.0) == :brush_changed(id)
  expect ranges(inspector) == [(20.0, 100.0)]
}
