// Examples of changing brushes from code, and of choosing and removing the active one.

import /core/fixtures { between, level, tens }
import ./helpers {
  drag, inspect, inspect_days, move_to, press, press_at, ranges, records, release_at, shown,
}

test "the caller can add, set and remove brushes, and an id isn't reused" {
  var inspector = inspect([level(50.0, tens)])
  first = inspector.add_brush(between(0.0, 10.0))
  second = inspector.add_brush(between(20.0, 30.0))
  expect inspector.set_brush(first, between(1.0, 2.0))
  expect ranges(inspector) == [(1.0, 2.0), (20.0, 30.0)]
  expect inspector.remove_brush(second) and inspector.add_brush(between(5.0, 6.0)) != second
  expect not inspector.remove_brush(second) and not inspector.set_brush(second, between(1.0, 2.0))
  expect records(inspector, second) is none
}

test "a brush that's removed during its drag doesn't come back" {
  var inspector = inspect([level(50.0, tens)])
  id = inspector.add_brush(between(20.0, 60.0))
  press_at(edit inspector, 40.0)
  move_to(edit inspector, 50.0)
  expect inspector.remove_brush(id)
  expect release_at(edit inspector, 55.0) == :ignored and ranges(inspector) == []
}

test "a range that's set during its brush's drag isn't overwritten" {
  var inspector = inspect([level(50.0, tens)])
  id = inspector.add_brush(between(20.0, 60.0))
  press_at(edit inspector, 40.0)
  move_to(edit inspector, 50.0)
  expect inspector.set_brush(id, between(1.0, 2.0))
  expect release_at(edit inspector, 55.0) == :ignored and ranges(inspector) == [(1.0, 2.0)]
}

test "setting or removing the brush that the keys hold cancels their drag" {
  var inspector = inspect_days()
  press(edit inspector, [:home, :enter, :right])
  id = inspector.brushes()[0].id
  is_set = each(true, false)
  expect if is_set {
    inspector.set_brush(id, between(5.0, 6.0))
  } else {
    inspector.remove_brush(id)
  }

  press(edit inspector, [:right])
  expect not inspector.is_dragging() and ranges(inspector) == if is_set { [(5.0, 6.0)] } else { [] }
}

test "Delete removes the brush that was last clicked or dragged" {
  var inspector = inspect([level(50.0, tens)])
  drag(edit inspector, 10.0, 30.0)
  drag(edit inspector, 60.0, 80.0)
  [first, second] = inspector.brushes().map(brush => brush.id) else panic("two were drawn")
  expect inspector.active_brush() == second

  drag(edit inspector, 45.0, 45.0)
  expect inspector.handle(:key(:delete)) == :ignored

  drag(edit inspector, 20.0, 20.0)
  press_at(edit inspector, 70.0)
  expect inspector.handle(:key(:delete)) == :ignored
  press(edit inspector, [:escape])
  expect inspector.handle(:key(:delete)) == :brush_removed(first)
  expect inspector.handle(:key(:delete)) == :ignored and ranges(inspector) == [(60.0, 80.0)]
}

test "B makes each brush active in turn, oldest first" {
  var inspector = inspect_days()
  expect inspector.handle(:key(:b)) == :ignored
  first = inspector.add_brush(between(10.5, 16.8))
  second = inspector.add_brush(between(40.0, 50.0))
  for id in [first, second, first] {
    expect inspector.handle(:key(:b)) == :handled and inspector.active_brush() == id
  }

  third = inspector.add_brush(between(1.0, 2.0))
  expect inspector.remove_brush(first)
  for id in [second, third, second] {
    expect inspector.handle(:key(:b)) == :handled and inspector.active_brush() == id
  }
}

test "B leaves the crosshair to the pointer, or hidden" {
  var inspector = inspect_days()
  _ = inspector.add_brush(between(10.0, 16.0))
  move_to(edit inspector, 300.0)
  press(edit inspector, [:b])
  expect shown(inspector) == (0, 30)
  expect inspector.handle(:pointer_leave) == :handled and shown(inspector) is none

  move_to(edit inspector, 300.0)
  press(edit inspector, [:escape, :b])
  move_to(edit inspector, 300.0)
  expect shown(inspector) is none
}

test "B is ignored during a pointer's drag" {
  var inspector = inspect_days()
  _ = inspector.add_brush(between(10.0, 16.0))
  press_at(edit inspector, 600.0)
  expect inspector.handle(:key(:b)) == :ignored and inspector.active_brush() is none
}
