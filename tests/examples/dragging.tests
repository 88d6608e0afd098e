// Examples of drawing a brush with the pointer, and of what can happen during any of its drags.

import chartbrush { Event, Options, Pixel }
import /core/fixtures { level, tens }
import ./helpers {
  drag, inspect, inspect_wide, move_to, press, press_at, ranges, records, release_at, shown, zoom,
}

test "a drag draws a brush, which selects each series' records" {
  var inspector = inspect([level(50.0, tens), [:point(20.0, 999.0), :gap, :point(25.0, 1.0)], []])
  press_at(edit inspector, 40.0)
  move_to(edit inspector, 30.0)
  expect ranges(inspector) == [(30.0, 40.0)]
  :brush_changed(id) = release_at(edit inspector, 20.0) else panic("a brush was drawn")
  expect records(inspector, id) == [[2, 3, 4], [0, 2], []]

  zoom(edit inspector, each((25.0, 26.0), (1e9, -1e9), (70.0, 80.0)), (0.0, 7.0))
  expect records(inspector, id) == [[2, 3, 4], [0, 2], []]
}

test "a click, or a press outside the plot, draws nothing" {
  var inspector = inspect([level(50.0, tens)])
  drag(edit inspector, 40.0, 42.0)
  drag(edit inspector, -1.0, 42.0)
  expect ranges(inspector) == [] and not inspector.is_dragging()
}

test "the caller says how far a click may go" {
  var inspector = inspect_wide([], Options { drag_threshold: 10.0 })
  drag(edit inspector, 500.0, 509.0)
  expect ranges(inspector) == []
  drag(edit inspector, 500.0, 510.0)
  expect ranges(inspector) == [(50.0, 51.0)]
}

test "a drag carries on outside the plot, and stops at the axis's end" {
  var inspector = inspect([level(50.0, tens)])
  press_at(edit inspector, 50.0)
  _ = inspector.handle(:pointer_leave)
  move_to(edit inspector, 500.0, -500.0)
  expect ranges(inspector) == [(50.0, 100.0)]
}

test "keys move the crosshair during a drag, and Escape then cancels only the drag" {
  var inspector = inspect([level(50.0, tens)])
  press_at(edit inspector, 20.0)
  move_to(edit inspector, 50.0)
  press(edit inspector, [:end, :left])
  expect shown(inspector) == (0, 9) and ranges(inspector) == [(20.0, 50.0)]
  press(edit inspector, [:escape])
  expect shown(inspector) == (0, 9) and ranges(inspector) == []
}

test "a zoom during a drag moves neither edge" {
  var inspector = inspect([level(50.0, tens)])
  press_at(edit inspector, 20.0)
  move_to(edit inspector, 50.0)
  zoom(edit inspector, (0.0, 10.0))
  _ = release_at(edit inspector, 50.0)
  expect ranges(inspector) == [(20.0, 50.0)]
}

test "a drag is dropped by Escape, a cancel, or another press" {
  var inspector = inspect([level(50.0, tens)])
  press_at(edit inspector, 20.0)
  move_to(edit inspector, 50.0)
  _ = inspector.handle(each(:key(:escape), :pointer_cancel, :pointer_down(Pixel {
    x: 60.0,
    y: 0.0,
  })))

  _ = release_at(edit inspector, 60.0)
  expect ranges(inspector) == []
}

test "a press outside the plot isn't ignored if it drops a drag" {
  var inspector = inspect([])
  press_at(edit inspector, 20.0)
  move_to(edit inspector, 50.0)
  outside = Event.pointer_down(Pixel { x: -5.0, y: 50.0 })
  expect inspector.handle(outside) == :handled and ranges(inspector) == []
  expect inspector.handle(outside) == :ignored
}

test "a click on a brush, or a canceled drag, leaves it as it was" {
  var inspector = inspect([level(50.0, tens)])
  drag(edit inspector, 20.0, 60.0)
  x = each(22.0, 40.0, 63.0)
  drag(edit inspector, x, x + 1.0)
  press_at(edit inspector, x)
  move_to(edit inspector, 90.0)
  press(edit inspector, [:escape])
  expect release_at(edit inspector, 90.0) == :ignored and ranges(inspector) == [(20.0, 60.0)]
}
