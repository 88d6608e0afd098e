// Examples of drawing, resizing and moving a brush with the keys.

import chartbrush { Axes, Axis, Edge, Event, Key, KeyDrag, Pixel, Series }
import /core/fixtures { between, level, plain_axes }
import ./helpers {
  drag, inspect, inspect_days, move_to, press, press_at, ranges, records, release_at, shown, zoom,
}

test "Enter draws a brush as the crosshair moves, and reports it once it's let go" {
  var inspector = inspect_days()
  press(edit inspector, [:home, :page_down, :enter])
  expect ranges(inspector) == [(9.0, 9.0)] and inspector.is_dragging()
  for key in [Key.page_down, Key.right] { expect inspector.handle(:key(key)) == :handled }
  expect ranges(inspector) == [(9.0, 19.0)] and inspector.active_brush() is none

  :brush_changed(id) = inspector.handle(:key(:enter)) else panic("a brush was drawn")
  expect inspector.active_brush() == id and not inspector.is_dragging()
  expect records(inspector, id) == [List.filled_by(11, i => 9 + i)] and shown(inspector) == (0, 19)
}

test "Escape cancels a key drag, and leaves the crosshair" {
  var inspector = inspect_days()
  press(edit inspector, [:home, :page_down, :enter, :page_down, :right, :escape])
  expect ranges(inspector) == [] and shown(inspector) == (0, 19)
}

test "a brush that's begun at the pointer's crosshair takes it from the pointer" {
  var inspector = inspect_days()
  move_to(edit inspector, 300.0)
  press(edit inspector, [:enter, :enter])
  expect inspector.handle(:pointer_leave) == :ignored and shown(inspector) == (0, 30)
  expect ranges(inspector) == [(30.0, 30.0)]
}

test "a bracket takes an edge, which follows the crosshair, can be put back and can cross" {
  var inspector = inspect_days()
  id = inspector.add_brush(between(10.5, 16.8))
  _ = inspector.add_brush(between(40.0, 50.0))
  press(edit inspector, [:b, :b, :b, :right_bracket])
  expect shown(inspector) == (0, 16) and ranges(inspector) == [(10.5, 16.8), (40.0, 50.0)]
  press(edit inspector, [:right])
  expect ranges(inspector)[0] == (10.5, 17.0)
  press(edit inspector, [:left])
  expect ranges(inspector)[0] == (10.5, 16.8) and inspector.handle(:key(:enter)) == :handled

  press(edit inspector, [:right_bracket, :home])
  expect inspector.handle(:key(:enter)) == :brush_changed(id)
  expect ranges(inspector) == [(0.0, 10.5), (40.0, 50.0)]
}

test "the brackets follow the screen" {
  var inspector = inspect_days()
  zoom(edit inspector, (0.0, 90.0), (900.0, 0.0))
  _ = inspector.add_brush(between(10.5, 16.8))
  (key, record, range) =
    each((Key.right_bracket, 11, (10.0, 16.8)), (Key.left_bracket, 16, (10.5, 15.0)))
  press(edit inspector, [:b, key])
  expect shown(inspector) == (0, record)
  press(edit inspector, [:right])
  expect ranges(inspector) == [range]
}

test "a bracket is ignored unless the active brush selects a point" {
  var inspector = inspect_days()
  _ = inspector.add_brush(between(10.2, 10.8))
  press(edit inspector, [:b])
  expect inspector.handle(:key(:left_bracket)) == :ignored and shown(inspector) is none
  inspector.set_series(inspector.series() + [Series(level(50.0, [10.5]))])
  expect inspector.handle(:key(:left_bracket)) == :handled and shown(inspector) == (1, 0)

  drag(edit inspector, 600.0, 600.0)
  expect inspector.handle(:key(:left_bracket)) == :ignored
}

test "a bracket keeps the crosshair's series if it can, and takes the outermost of equal points" {
  var inspector =
    inspect([level(50.0, [5.0]), level(50.0, [12.0, 18.0]), level(50.0, [14.0, 14.0, 14.0])])
  _ = inspector.add_brush(between(10.0, 20.0))
  press(edit inspector, [:b, :home, :right_bracket])
  expect shown(inspector) == (1, 1)
  press(edit inspector, [:escape, :down, :down, :right_bracket])
  expect shown(inspector) == (2, 2)
  press(edit inspector, [:escape, :left_bracket])
  expect shown(inspector) == (2, 0)
  press(edit inspector, [:right])
  expect ranges(inspector) == [(10.0, 20.0)]
}

test "an edge that the keys take across the other is named for its new side" {
  var inspector = inspect_days()
  id = inspector.add_brush(between(10.0, 11.0))
  (key, inward, edge, other) = each(
    (Key.left_bracket, Key.right, Edge.low, Edge.high),
    (Key.right_bracket, Key.left, Edge.high, Edge.low),
  )
  press(edit inspector, [:b, key])
  for held in [edge, edge, other] {
    expect inspector.key_drag() == KeyDrag { id, action: :resizing(held) }
    press(edit inspector, [inward])
  }
}

test "M moves a brush as far as the crosshair goes from its first point" {
  var inspector = inspect_days()
  zoom(edit inspector, (0.0, 90.0), each((0.0, 900.0), (900.0, 0.0)))
  id = inspector.add_brush(between(10.0, 16.0))
  press(edit inspector, [:b, :m])
  expect shown(inspector) == (0, 10)
  press(edit inspector, [:page_down])
  expect inspector.handle(:key(:enter)) == :brush_changed(id)
  expect ranges(inspector) == [(19.0, 25.0)]
}

test "on a log axis, a brush that M moves keeps its width on the screen" {
  var inspector = inspect([level(50.0, [1.0, 10.0, 100.0, 1e3, 1e4])])
  inspector.set_axes(Axes { ..plain_axes(), x: Axis((1.0, 1e4), (0.0, 900.0), :log) })
  _ = inspector.add_brush(between(10.0, 100.0))
  press(edit inspector, [:b, :m, :right, :enter])
  expect ranges(inspector) == [(100.0, 1e3)]
}

test "a brush that M brings back has its old range, though its edges are near points" {
  var inspector = inspect_days()
  _ = inspector.add_brush(between(10.02, 16.02))
  press(edit inspector, [:b, :m, :right])
  expect ranges(inspector) == [(11.0, 17.0)]
  zoom(edit inspector, (0.0, 5.0))
  expect ranges(inspector) == [(11.0, 17.0)]
  press(edit inspector, [:left])
  expect inspector.handle(:key(:enter)) == :handled and ranges(inspector) == [(10.02, 16.02)]
}

test "a brush stays where it was last shown when M would take it beyond its scale" {
  var inspector = inspect([level(50.0, [-1.0, 0.0, 1.0, 10.0, 100.0])])
  inspector.set_axes(Axes { ..plain_axes(), x: Axis((1.0, 1e4), (0.0, 900.0), :log) })
  _ = inspector.add_brush(between(10.0, 100.0))
  press(edit inspector, [:b, :m])
  for record in [2, 1, 0] {
    press(edit inspector, [:left])
    expect shown(inspector) == (0, record) and ranges(inspector) == [(1.0, 10.0)]
  }
}

test "M can't move a brush with an end that has no place, even by a step too small for the scale" {
  var inspector = inspect([level(50.0, [100.0, 1e3]), level(50.0, [100.00000000000001])])
  inspector.set_axes(Axes { ..plain_axes(), x: Axis((1.0, 1e4), (0.0, 900.0), :log) })
  _ = inspector.add_brush(between(0.0, 1001.0))
  press(edit inspector, [:b, :m, each(Key.right, Key.down)])
  expect ranges(inspector) == [(0.0, 1001.0)]
}

test "the caller can ask what the keys hold" {
  var inspector = inspect_days()
  id = inspector.add_brush(between(10.0, 16.0))
  press(edit inspector, [:b, :m])
  expect inspector.key_drag() == KeyDrag { id, action: :moving }
  press(edit inspector, [:escape, :enter])
  expect inspector.key_drag() == KeyDrag { id: inspector.brushes()[1].id, action: :drawing }
  press_at(edit inspector, 130.0)
  expect inspector.is_dragging() and inspector.key_drag() is none
}

test "the pointer is ignored during a key drag, and has to really move after it" {
  var inspector = inspect_days()
  press(edit inspector, [:home, :enter, :right])
  at = Pixel { x: 700.0, y: 50.0 }
  for event in [Event.pointer_leave, :pointer_cancel, :pointer_move(at), :pointer_up(at)] {
    expect inspector.handle(event) == :ignored
    expect ranges(inspector) == [(0.0, 1.0)] and shown(inspector) == (0, 1)
  }

  expect inspector.handle(:key(:enter)) is :brush_changed(_)
  expect inspector.handle(:pointer_move(at)) == :ignored and shown(inspector) == (0, 1)
  move_to(edit inspector, 701.0)
  expect shown(inspector) == (0, 70)
}

test "a press cancels a key drag, and Enter and B are then ignored until the release" {
  var inspector = inspect_days()
  press(edit inspector, [:home, :enter, :right])
  press_at(edit inspector, 600.0)
  expect ranges(inspector) == [] and shown(inspector) == (0, 60)
  for key in [Key.enter, Key.b] { expect inspector.handle(:key(key)) == :ignored }
  expect release_at(edit inspector, 600.0) == :handled
    and inspector.handle(:key(:enter)) == :handled
}

test "during any drag, the keys that choose, take or remove a brush are ignored" {
  var inspector = inspect_days()
  id = inspector.add_brush(between(10.0, 16.0))
  _ = inspector.add_brush(between(40.0, 50.0))
  press(edit inspector, [:b, :home])
  _ = inspector.handle(
    each(:key(:enter), :key(:right_bracket), :pointer_down(Pixel { x: 600.0, y: 50.0 }))
  )
  before = (ranges(inspector), shown(inspector))
  for key in [Key.b, Key.left_bracket, Key.right_bracket, Key.m, Key.delete] {
    expect inspector.handle(:key(key)) == :ignored
  }

  expect (ranges(inspector), shown(inspector)) == before and inspector.active_brush() == id
}
