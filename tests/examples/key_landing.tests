// Examples of where an edge lands in a key drag.

import chartbrush { Axes, Axis, Inspector }
import /core/fixtures { between, level, plain_axes, reciprocal }
import ./helpers { drag, inspect, press, ranges, records, zoom }

const crowded = [0.0, 0.00001, 0.00002, 0.00003, 90.0]

// Two series of tenths, which are rounded differently at 0.3, 0.6 and 0.7.
fn inspect_tenths() -> Inspector {
  var inspector = inspect([
    level(50.0, List.filled_by(11, i => F64(i) / 10.0)),
    level(50.0, List.filled_by(11, i => F64(i) * 0.1)),
  ])
  zoom(edit inspector, (0.0, 1.0), (0.0, 900.0))
  inspector
}

test "the keys put an edge between points that share a pixel, in view or not" {
  var inspector = inspect([level(50.0, crowded)])
  zoom(edit inspector, (each(0.0, 50.0), 90.0), (0.0, 900.0))
  press(edit inspector, [:home, :right, :enter, :right, :enter])
  expect records(inspector, inspector.brushes()[0].id) == [[1, 2]]
}

test "both edges that the keys draw take in points whose x differs only by rounding" {
  var inspector = inspect_tenths()
  press(
    edit inspector,
    each(
      [:home, :right, :enter, :right, :right, :enter],
      [:home, :right, :right, :right, :enter, :left, :left, :enter],
    ),
  )
  expect records(inspector, inspector.brushes()[0].id) == [[1, 2, 3], [1, 2, 3]]
}

test "far from the view, a key edge still takes in a point that differs only by rounding" {
  var inspector = inspect([level(50.0, [-0.3, 0.3]), level(50.0, [-3.0 * 0.1, 3.0 * 0.1])])
  x = each(Axis((0.0, 1e-6), (0.0, 900.0)), Axis((1.0, 10.0), (0.0, 900.0), :log))
  inspector.set_axes(Axes { ..plain_axes(), x })
  press(edit inspector, [:home, :enter, :end, :enter])
  expect records(inspector, inspector.brushes()[0].id) == [[0, 1], [0, 1]]
}

test "a key edge doesn't take in far values that a scale squeezes onto one spot" {
  var inspector = inspect([level(50.0, [2.0, 1e13, 2e13, 3e13])])
  x = Axis((1.0, 10.0), (0.0, 900.0), :custom(reciprocal, reciprocal))
  inspector.set_axes(Axes { ..plain_axes(), x })
  press(edit inspector, [:home, :enter, :right, :right, :enter])
  expect ranges(inspector) == [(2.0, 2e13)]
}

test "a key edge tells apart timestamps that are drawn apart, though they differ by a float" {
  times = List.filled_by(20, i => 1.8e18 + 256.0 * F64(i))
  var inspector = inspect([level(50.0, times)])
  zoom(edit inspector, (times[each(0, 10)], times[19]))
  press(edit inspector, [:home, :right, :enter, :right, :enter])
  expect ranges(inspector) == [(times[1], times[2])]
}

test "the edge that stays put isn't adjusted when the other crosses it, by pointer or keys" {
  var inspector = inspect_tenths()
  id = inspector.add_brush(between(0.3, 0.5))
  if each(true, false) {
    drag(edit inspector, 450.0, 90.0)
  } else {
    press(edit inspector, [:b, :right_bracket, :home, :right, :enter])
  }

  expect ranges(inspector) == [(0.1, 0.3)] and records(inspector, id) == [[1, 2, 3], [1, 2]]
}

test "M moves a brush by a tiny part of a pixel, in view or not" {
  var inspector = inspect([level(50.0, crowded)])
  zoom(edit inspector, (each(0.0, 50.0), 90.0), (0.0, 900.0))
  press(edit inspector, [:home, :right, :enter, :right, :enter, :m, :right, :enter])
  expect records(inspector, inspector.brushes()[0].id) == [[2, 3]]
}

test "the edges of a tiny brush that M takes just out of view land separately, and may swap" {
  var inspector = inspect([level(50.0, [-0.125, 0.0, 50.0])])
  _ = inspector.add_brush(between(49.875, 50.0))
  press(edit inspector, [:b, :m, :home])

  // The low edge is in reach of the point in view, and the high one is exactly on the other.
  expect ranges(inspector) == [(-0.125, 0.0)]
}
