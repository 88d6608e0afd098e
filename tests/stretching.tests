// Draws and resizes brushes on generated charts, and compares their edges with the points' pixels.

import chartbrush { BrushPart, Inspector, Range }
import ./scenes { Percent, Scene, inspect, spot, value_of }

fn xs_in_view(inspector: Inspector) -> List<F64> {
  xs = inspector.series().flat_map(line => line.points.map(point => point.x))
  xs.filter(x => inspector.axes().x.values.has(x))
}

// Whether this is the value that an edge should have when it's put at a pixel.
fn is_edge_for(inspector: Inspector, edge: F64, pixel: F64) -> Bool {
  axis = inspector.axes().x
  is_under_pointer = (axis.project(edge) - axis.pixels.nearest(pixel)).abs() <= 1e-6
  if pixel <= axis.pixels.low or pixel >= axis.pixels.high {
    return is_under_pointer and (edge == axis.values.low or edge == axis.values.high)
  }

  value = axis.to_value(pixel)
  in_reach = xs_in_view(inspector).filter(x => (axis.project(x) - pixel).abs() <= 0.5 + 1e-9)
  if in_reach.is_empty() { return is_under_pointer }
  in_reach.has(edge) and in_reach.all(x => (edge - value).abs() <= (x - value).abs())
}

// The generated stops, and then pixels on each point and on both sides of the limit of its reach.
fn pixels_to_try(inspector: Inspector, stops: [Percent]) -> List<F64> {
  axis = inspector.axes().x
  offsets = [-0.51, -0.5, -0.49, 0.0, 0.49, 0.5, 0.51]
  stops.map(stop => F64(stop) * axis.pixels.high / 100.0)
    + xs_in_view(inspector).flat_map(x => offsets.map(offset => axis.project(x) + offset))
}

test "a drawn brush runs from the press to the release, unless that's a click" (
  scene: Scene,
  stop: Percent,
  others: List<Percent>,
) {
  fresh = inspect(scene) else return
  fixed = F64(stop * scene.width) / 100.0
  for other in pixels_to_try(fresh, others) + [fixed - 3.0, fixed + 2.9] {
    for (from, to) in [(fixed, other), (other, fixed)] {
      var inspector = copy fresh
      _ = inspector.handle(:pointer_down(spot(from)))
      outcome = inspector.handle(:pointer_up(spot(to)))
      is_in_plot = 0.0 <= from <= F64(scene.width)
      if not is_in_plot or (to - from).abs() < 3.0 {
        expect outcome == if is_in_plot { :handled } else { :ignored }
        expect inspector.brushes().is_empty()
        continue
      }

      [brush] = inspector.brushes() else panic("one brush was drawn")
      expect outcome == :brush_changed(brush.id) and inspector.active_brush() == brush.id
      (low, high) = if (from < to) == (scene.view.0 < scene.view.1) {
        (from, to)
      } else {
        (to, from)
      }

      expect is_edge_for(inspector, brush.range.low, low)
      expect is_edge_for(inspector, brush.range.high, high)
    }
  }
}

test "a resized edge follows the pointer and the other stays put, all through a drag" (
  scene: Scene,
  is_low: Bool,
  stops: List<Percent>,
) {
  var inspector = inspect(scene) else return
  original =
    Range.of(value_of(scene.brush.0), value_of(scene.brush.1)) else panic("both are finite")
  id = inspector.add_brush(original)
  (part, edge, anchor) = if is_low {
    (BrushPart.low_edge, original.low, original.high)
  } else {
    (BrushPart.high_edge, original.high, original.low)
  }

  grabbed = (inspector.axes().x.to_pixel(edge) else return).round()
  if inspector.grab_at(spot(grabbed))?.part != part { return }
  _ = inspector.handle(:pointer_down(spot(grabbed)))
  _ = inspector.handle(:pointer_move(spot(grabbed + 2.0)))
  expect inspector.brush_range(id) == original

  for x in [grabbed + 3.0] + pixels_to_try(inspector, stops) {
    _ = inspector.handle(:pointer_move(spot(x)))
    shown = inspector.brush_range(id) else panic("the brush is missing")
    expect shown.low == anchor or shown.high == anchor
    expect is_edge_for(inspector, if shown.low == anchor { shown.high } else { shown.low }, x)

    var released = copy inspector
    outcome = released.handle(:pointer_up(spot(x)))
    expect released.brush_range(id) == shown
    expect outcome == if shown == original { :handled } else { :brush_changed(id) }
  }
}
