// Examples of what `set_series` does to the brushes, the crosshair and a key drag.

import chartbrush { MissingAxis, Sample, Series }
import /core/fixtures { between, level, tens, wholes }
import ./helpers {
  inspect, inspect_days, inspect_wide, move_to, press, ranges, records, shown, without_x,
}

test "new data keeps the brushes, and the crosshair if its point is still there" {
  var inspector = inspect([level(50.0, tens)])
  id = inspector.add_brush(between(90.0, 200.0))
  move_to(edit inspector, 30.0)

  inspector.set_series([Series(level(50.0, tens)[2..] + [Sample.point(110.0, 1.0)])])
  expect shown(inspector) == (0, 1) and records(inspector, id) == [[7, 8, 9]]
  expect inspector.set_series([Series([], y_axis: 1)]) fails MissingAxis { y_axis: 1 }

  inspector.set_series(each([Series(without_x(level(50.0, tens), 30.0))], [Series([])], []))
  expect shown(inspector) is none and ranges(inspector) == [(90.0, 200.0)]
}

test "new data doesn't send the keys back to the first of several equal points" {
  twins = List.filled(3, Sample.point(5.0, 5.0))
  var inspector = inspect([twins])
  press(edit inspector, [:right, :right])
  inspector.set_series([Series(twins + twins)])
  expect shown(inspector) == (0, 1)
}

test "of several new points at its x, the crosshair takes one with its y, or else the last" {
  var inspector = inspect_wide([[:point(0.0, 80.0), :point(50.0, 60.0)]])
  press(edit inspector, [:end])
  (y, record) = each((60.0, 2), (61.0, 3))
  inspector.set_series([
    Series([:point(0.0, 80.0), :point(50.0, 70.0), :point(50.0, y), :point(50.0, 40.0)]),
  ])
  expect shown(inspector) == (0, record)
}

test "new data cancels a key drag only if it hides the crosshair" {
  var inspector = inspect_days()
  press(edit inspector, [:home, :enter, :right])
  inspector.set_series([Series(level(50.0, wholes(0, 91)))])
  expect inspector.is_dragging() and ranges(inspector) == [(0.0, 1.0)]

  inspector.set_series([Series(without_x(level(50.0, wholes(0, 90)), 1.0))])
  expect shown(inspector) is none and ranges(inspector) == [] and not inspector.is_dragging()
  expect inspector.handle(:key(:enter)) == :ignored
}

test "a key drag carries on when the crosshair's point gets a new y, but not if its x goes" {
  days = level(50.0, wholes(0, 99))
  var inspector = inspect_wide([days + [Sample.point(100.0, 50.0)]])
  press(edit inspector, [:home, :enter, :end])
  if each(true, false) {
    inspector.set_series([Series(days + [Sample.point(100.0, 51.0)])])
    expect inspector.readout()?.crosshair.point.y == 51.0 and shown(inspector) == (0, 100)
    expect ranges(inspector) == [(0.0, 100.0)]
    press(edit inspector, [:left])
    expect inspector.handle(:key(:enter)) is :brush_changed(_)
    expect ranges(inspector) == [(0.0, 99.0)]
  } else {
    inspector.set_series([Series(days)])
    expect shown(inspector) is none and ranges(inspector) == [] and not inspector.is_dragging()
  }
}

test "after new data, a key drag's range stays until the crosshair's x changes" {
  var inspector = inspect([level(50.0, [0.1, 0.3])])
  press(edit inspector, [:home, :enter, :right])
  inspector.set_series([Series(level(50.0, [0.1, 0.3])), Series(level(50.0, [3.0 * 0.1]))])
  press(edit inspector, [:end])
  expect ranges(inspector) == [(0.1, 0.3)]
  press(edit inspector, [:left, :right])
  expect ranges(inspector) == [(0.1, 3.0 * 0.1)]
}

test "the crosshair and a key drag go by the series' place in the list, whatever line is there" {
  var inspector = inspect_wide([level(50.0)])
  press(edit inspector, [:home, :enter, :right])
  inspector.set_series([Series(level(90.0)), Series(level(50.0))])
  crosshair = inspector.readout()?.crosshair else panic("there's no crosshair")
  expect crosshair.series == 0 and crosshair.point.x == 1.0 and crosshair.point.y == 90.0

  press(edit inspector, [:right])
  :brush_changed(id) = inspector.handle(:key(:enter)) else panic("a brush was drawn")
  expect inspector.brush_range(id) == between(0.0, 2.0)
}
