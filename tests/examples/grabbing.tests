// Examples of which brush a press takes, and by which part.

import chartbrush { Grab, Inspector, Pixel }
import /core/fixtures { between, level, wholes }
import ./helpers {
  drag, inspect, inspect_wide, move_to, press, press_at, ranges, release_at, wide_axes, zoom,
}

test "a press that's exactly within reach of an edge resizes its brush" {
  var inspector = inspect([])
  _ = inspector.add_brush(between(7.0, 60.0))
  drag(edit inspector, 2.0, 20.0)
  expect ranges(inspector) == [(25.0, 60.0)]
}

test "of two overlapping brushes of one width, a press takes the newer" {
  var inspector = inspect([])
  _ = inspector.add_brush(between(7.0, 57.0))
  newer = inspector.add_brush(between(25.0, 75.0))
  expect inspector.grab_at(Pixel { x: 40.0, y: 50.0 })?.brush.id == newer
}

// Each value is drawn at the pixel with the same number.
fn zoomed_out(ends: [(F64, F64)]) -> Inspector {
  var inspector = inspect_wide([level(50.0, wholes(0, 1000))])
  zoom(edit inspector, (0.0, 1000.0), (0.0, 1000.0))
  for (low, high) in ends { _ = inspector.add_brush(between(low, high)) }
  inspector
}

test "a press in the middle of a narrow brush doesn't take its neighbor" {
  var inspector = zoomed_out([])
  zoom(edit inspector, (0.0, 100.0), (0.0, 1000.0))
  drag(edit inspector, 100.0, 400.0)
  drag(edit inspector, 410.0, 470.0)
  zoom(edit inspector, (0.0, 1000.0), (0.0, 1000.0))
  if each(true, false) {
    drag(edit inspector, 44.0, 44.0)
    press(edit inspector, [:delete])
    expect ranges(inspector) == [(10.0, 40.0)]
  } else {
    drag(edit inspector, 44.0, 144.0)
    expect ranges(inspector) == [(10.0, 40.0), (141.0, 147.0)]
  }
}

test "brushes that only touch don't overlap, even if rounding takes one into the other" {
  edge = each(40.0, 40.00000000000001)
  var inspector = zoomed_out([(10.0, edge), (40.0, 46.0)])
  drag(edit inspector, 43.0, 143.0)
  expect ranges(inspector) == [(10.0, edge), (140.0, 146.0)]
}

test "brushes only touch if rounding takes the later one's low edge into the one that's pressed" {
  var inspector = inspect_wide([level(50.0, wholes(0, 1000))])
  inspector.set_axes(wide_axes(x: (0.0, 1000.0)))
  _ = inspector.add_brush(between(40.0, 46.0))
  _ = inspector.add_brush(between(45.99999999999999, 80.0))
  drag(edit inspector, 43.0, 143.0, y: 200.0)
  expect ranges(inspector) == [(140.0, 146.0), (45.99999999999999, 80.0)]
}

test "an edge can be grabbed from inside a brush that overlaps its own" {
  var inspector = zoomed_out([(10.0, 40.0), (0.0, 500.0)])
  drag(edit inspector, 44.0, 144.0)
  expect ranges(inspector) == [(10.0, 140.0), (0.0, 500.0)]
}

test "a brush that's around two others doesn't let a press in one take the other" {
  var inspector = zoomed_out([(10.0, 40.0), (41.0, 47.0), (0.0, 500.0)])
  drag(edit inspector, 44.0, 144.0)
  expect ranges(inspector) == [(10.0, 40.0), (141.0, 147.0), (0.0, 500.0)]
}

// A brush of 20 to 60, and then a zoom.
fn zoomed_in(view: (F64, F64)) -> Inspector {
  var inspector = inspect_wide([level(50.0)])
  drag(edit inspector, 200.0, 600.0)
  zoom(edit inspector, view, (0.0, 1000.0))
  inspector
}

test "a drag in a brush that covers the view draws a new one, and a click still makes it active" {
  (view, drawn) = each(
    ((30.0, 50.0), (32.0, 38.0)),
    ((20.0, 60.0), (24.0, 36.0)),
    ((20.0, 60.00000000000001), (24.0, 36.0)),
  )

  var inspector = zoomed_in(view)
  covering = inspector.active_brush()
  drag(edit inspector, 100.0, 400.0)
  expect ranges(inspector) == [(20.0, 60.0), drawn] and inspector.active_brush() != covering

  expect inspector.grab_at(Pixel { x: 800.0, y: 50.0 }) is none
  press_at(edit inspector, 800.0)
  expect release_at(edit inspector, 802.0) == :handled and inspector.active_brush() == covering
}

test "a brush covers the view though rounding leaves it short at its low end" {
  var inspector = inspect_wide([level(50.0)])
  _ = inspector.add_brush(between(20.0, 60.0))
  inspector.set_axes(wide_axes(x: (19.999999999999996, 50.0)))
  expect inspector.grab_at(Pixel { x: 500.0, y: 200.0 }) is none
  drag(edit inspector, 500.0, 800.0, y: 200.0)
  expect ranges(inspector) == [(20.0, 60.0), (35.0, 44.0)]
}

test "a brush that covers the view can still be resized by an edge in view, or moved by the keys" {
  var inspector = zoomed_in((20.0, 60.0))
  by_keys = each(false, true)
  if by_keys {
    press(edit inspector, [:m, :right, :enter])
  } else {
    drag(edit inspector, 0.0, 250.0)
  }

  expect ranges(inspector) == [if by_keys { (21.0, 61.0) } else { (30.0, 60.0) }]
}

test "a brush that's short of covering the view can be moved" {
  var inspector = zoomed_in(each((19.999, 50.0), (30.0, 60.001)))
  expect inspector.grab_at(Pixel { x: 500.0, y: 50.0 })?.part == :body
}

test "removing a brush that covers the view doesn't cancel a press in it" {
  var inspector = zoomed_in((30.0, 50.0))
  press_at(edit inspector, 100.0)
  expect inspector.remove_brush(inspector.brushes()[0].id) and inspector.is_dragging()
  expect release_at(edit inspector, 100.0) == :handled and inspector.active_brush() is none
}

test "a click leaves no brush active if the newest that covered the view has been removed" {
  var inspector = inspect_wide([level(50.0)])
  first = inspector.add_brush(between(-10.0, 110.0))
  second = inspector.add_brush(between(-20.0, 120.0))
  drag(edit inspector, 500.0, 500.0, y: 200.0)
  expect inspector.active_brush() == second
  press(edit inspector, [:b])
  expect inspector.active_brush() == first

  press_at(edit inspector, 500.0, y: 200.0)
  expect inspector.remove_brush(second)
  expect release_at(edit inspector, 500.0, y: 200.0) == :handled
  expect inspector.active_brush() is none
}

test "during a drag, grab_at goes by the brushes as they're shown, though a press doesn't" {
  var inspector = inspect_wide([level(50.0)])
  press_at(edit inspector, 200.0, y: 200.0)
  move_to(edit inspector, 600.0, y: 200.0)
  [brush] = inspector.brushes() else panic("one brush is being drawn")
  expect inspector.grab_at(Pixel { x: 400.0, y: 200.0 }) == Grab { brush, part: :body }
  expect inspector.grab_at(Pixel { x: 600.0, y: 200.0 }) == Grab { brush, part: :high_edge }

  drag(edit inspector, 400.0, 500.0, y: 200.0)
  expect ranges(inspector) == [(40.0, 50.0)]
}
