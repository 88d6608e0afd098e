// Examples of how an edge that the pointer draws or moves lands on a point that's near it.

import chartbrush { Axes, Axis, Series }
import /core/fixtures { between, level, plain_axes, tens, wholes }
import ./helpers { drag, inspect, inspect_days, move_to, press, press_at, ranges, records, zoom }

test "a drag from one point's pixel to another's includes both" {
  var inspector = inspect([level(50.0, tens)])
  zoom(edit inspector, (7.0, 130.0), (0.0, 333.0))
  from = each(1..5)
  pixels = [from, from + 5].map(i => inspector.axes().x.nearest_pixel(F64(i) * 10.0).round())
  drag(edit inspector, pixels[0], pixels[1])
  expect ranges(inspector) == [(F64(from) * 10.0, F64(from + 5) * 10.0)]
}

test "a drag from end to end takes the whole view, though there are points just inside it" {
  var inspector = inspect([level(50.0, [0.25, 99.75])])
  drag(edit inspector, 0.0, 100.0)
  expect ranges(inspector) == [(0.0, 100.0)]
}

test "a drawn edge lands on a point that's exactly half a pixel away, and no further" {
  (offset, lands) = each((0.5, true), (-0.5, true), (0.501, false), (-0.501, false))
  var inspector = inspect_days()
  for day in 1..80 {
    drag(edit inspector, F64(day * 10) + offset, 850.0)
    expect (ranges(inspector)[0].0 == F64(day)) == lands
    press(edit inspector, [:delete])
  }
}

test "a drawn edge lands on a point in view, past a nearer one that's out of it" {
  var inspector = inspect([level(50.0, [-0.125, 0.5])])
  drag(edit inspector, 50.0, 0.125)
  expect ranges(inspector) == [(0.5, 50.0)]
}

test "on a log axis, a drawn edge lands on a point in reach, past a nearer value that isn't" {
  // These are 0.505 and 0.492 pixels from 100, which is at pixel 20.
  var inspector = inspect([level(50.0, [89.02, 112.0])])
  inspector.set_axes(Axes { ..plain_axes(), x: Axis((1.0, 1e10), (0.0, 100.0), :log) })
  drag(edit inspector, 0.0, 20.0)
  expect ranges(inspector) == [(1.0, 112.0)]
}

test "a week that's moved by a day is still a week" {
  var inspector = inspect_days()
  drag(edit inspector, 100.0, 160.0)
  drag(edit inspector, 130.0, each(140.0, 140.4))
  expect records(inspector, inspector.brushes()[0].id) == [[11, 12, 13, 14, 15, 16, 17]]
  expect ranges(inspector) == [(11.0, 17.0)]
}

test "a moved edge that's near no point stays where it's put" {
  var inspector = inspect_days()
  drag(edit inspector, 100.0, 160.0)
  drag(edit inspector, 130.0, 145.0)
  expect records(inspector, inspector.brushes()[0].id) == [[12, 13, 14, 15, 16, 17]]
  (low, high) = ranges(inspector)[0]
  expect low.is_near(11.5, 1e-9) and high.is_near(17.5, 1e-9)
}

test "on a log axis, a moved brush keeps the records on its edges" {
  var inspector = inspect([level(50.0, [1.0, 10.0, 100.0, 1e3, 1e4])])
  inspector.set_axes(Axes { ..plain_axes(), x: Axis((1.0, 1e4), (0.0, 400.0), :log) })
  drag(edit inspector, 100.0, 200.0)
  (to, range, first) = each((250.0, (100.0, 1e3), 2), (350.0, (1e3, 1e4), 3))
  drag(edit inspector, 150.0, to)
  expect records(inspector, inspector.brushes()[0].id) == [[first, first + 1]]
  expect ranges(inspector) == [range]
}

test "a week that's moved by any number of days has its days, even those out of view" {
  var inspector = inspect_days()
  inspector.set_series([Series(level(50.0, wholes(-10, 110)))])
  for day in 0..=90 {
    id = inspector.add_brush(between(10.0, 16.0))
    drag(edit inspector, 130.0, F64(day * 10))
    expect ranges(inspector) == [(F64(day - 3), F64(day + 3))] and inspector.remove_brush(id)
  }
}

test "a moved edge lands on a point that's exactly half a pixel away, and no further" {
  var inspector = inspect_days()
  (offset, lands) = each((0.5, true), (-0.5, true), (0.501, false), (-0.501, false))
  for day in 20..80 {
    id = inspector.add_brush(between(10.0, 16.0))
    drag(edit inspector, 130.0, F64(day * 10) + offset)
    (low, high) = ranges(inspector)[0]
    expect (low == F64(day - 3)) == lands and (high == F64(day + 3)) == lands
    expect inspector.remove_brush(id)
  }
}

test "a moved edge lands on a point out of view within a thousandth of a pixel, and no further" {
  var inspector = inspect([level(50.0, [-5.0, 105.0])])
  _ = inspector.add_brush(between(40.0, 60.0))
  (offset, lands) = each((0.001, true), (-0.001, true), (0.0011, false), (-0.0011, false))
  drag(edit inspector, 50.0, each(5.0, 95.0) + offset)
  (low, high) = ranges(inspector)[0]
  expect (low == -5.0 or high == 105.0) == lands
}

test "a moved edge lands on the nearest point in view, past nearer ones that are out of it" {
  var inspector = inspect([level(50.0, [-0.3, -0.2, 0.125, 20.125]), level(50.0, [0.25, 19.5])])
  _ = inspector.add_brush(between(40.0, 60.0))
  drag(edit inspector, 50.0, 9.75)
  expect ranges(inspector) == [(0.125, 19.5)]
}

test "on an axis of timestamps, a moved brush keeps the records on its edges" {
  // A reading each millisecond. The first case hangs off the plot, and the second is half a pixel
  // out.
  (start, step, to, first) = each((1.8e9, 0.001, 0.0, 2), (1.8e12, 1.0, 200.5, 22))
  times = List.filled_by(121, i => start + F64(i - 10) * step)
  var inspector = inspect([level(50.0, times)])
  zoom(edit inspector, (times[10], times[100]), (0.0, 900.0))
  id = inspector.add_brush(between(times[20], times[36]))
  press_at(edit inspector, 180.0)
  for ahead in 0..8 {
    move_to(edit inspector, to + F64(10 * ahead))
    expect records(inspector, id) == [List.filled_by(17, i => first + ahead + i)]
  }
}

test "an edge on two points whose x differs only by rounding selects both" {
  var inspector = inspect([level(50.0, [0.3]), level(50.0, [0.30000000000000004])])
  zoom(edit inspector, (0.0, 1.0))
  for (from, to) in each([(0.0, 30.0)], [(20.0, 60.0), (30.0, 40.0)]) {
    drag(edit inspector, from, to)
  }

  expect records(inspector, inspector.brushes()[0].id) == [[0], [0]]
}

test "a brush that's drawn in either direction takes both series' points at an edge" {
  var inspector = inspect([
    level(50.0, List.filled_by(11, i => F64(i) / 10.0)),
    level(50.0, List.filled_by(11, i => F64(i) * 0.1)),
  ])
  zoom(edit inspector, (0.0, 1.0), (0.0, 1000.0))
  (from, to) = each((300.0, 100.0), (100.0, 300.0))
  drag(edit inspector, from, to)
  expect records(inspector, inspector.brushes()[0].id) == [[1, 2, 3], [1, 2, 3]]
}
