// Draws and resizes brushes on generated charts, and compares their edges with the points' pixels.

import chartbrush { BrushId, Inspector, Range }
import ./scenes { Percent, Scene, Tenths, Width, inspect_scene, spot, value_of }

fn xs_in_view(inspector: Inspector) -> List<F64> {
  xs = inspector.series().flat_map(line => line.points.map(point => point.x))
  xs.filter(x => inspector.axes().x.values.has(x))
}

// Whether this is the value that an edge should have when it's put at a pixel.
fn is_edge_for(inspector: Inspector, edge: F64, pixel: F64) -> Bool {
  axis = inspector.axes().x
  is_under_pointer = (axis.project(edge) - axis.pixels.nearest(pixel)).abs() <= 1e-6
  if pixel <= axis.pixels.low or pixel >= axis.pixels.high {
    return is_under_pointer and (edge == axis.values.low or edge == axis.values.high)
  }

  value = axis.to_value(pixel)
  in_reach = xs_in_view(inspector).filter(x => (axis.project(x) - pixel).abs() <= 0.5 + 1e-9)
  if in_reach.is_empty() { return is_under_pointer }
  in_reach.has(edge) and in_reach.all(x => (edge - value).abs() <= (x - value).abs())
}

// The generated stops, and then pixels on each point and on both sides of the limit of its reach.
fn pixels_to_try(inspector: Inspector, stops: [Percent]) -> List<F64> {
  axis = inspector.axes().x
  offsets = [-0.51, -0.5, -0.49, 0.0, 0.49, 0.5, 0.51]
  stops.map(stop => F64(stop) * axis.pixels.high / 100.0)
    + xs_in_view(inspector).flat_map(x => offsets.map(offset => axis.project(x) + offset))
}

test "a drawn brush runs from the press to the release, unless that's a click" (
  scene: Scene,
  stop: Percent,
  others: List<Percent>,
) {
  fresh = inspect_scene(scene) else return
  fixed = F64(stop * scene.width) / 100.0
  for other in pixels_to_try(fresh, others) + [fixed - 3.0, fixed + 2.9] {
    for (from, to) in [(fixed, other), (other, fixed)] {
      var inspector = copy fresh
      _ = inspector.handle(:pointer_down(spot(from)))
      outcome = inspector.handle(:pointer_up(spot(to)))
      is_in_plot = 0.0 <= from <= F64(scene.width)
      if not is_in_plot or (to - from).abs() < 3.0 {
        expect outcome == if is_in_plot { :handled } else { :ignored }
        expect inspector.brushes().is_empty()
        continue
      }

      [brush] = inspector.brushes() else panic("one brush was drawn")
      expect outcome == :brush_changed(brush.id) and inspector.active_brush() == brush.id
      (low, high) = if (from < to) == (scene.view.0 < scene.view.1) {
        (from, to)
      } else {
        (to, from)
      }

      expect is_edge_for(inspector, brush.range.low, low)
      expect is_edge_for(inspector, brush.range.high, high)
    }
  }
}

// How many whole pixels from an edge a press is.
type Beside = Int where -5 <= it <= 5

// An edge that's being resized. `edge` is its old value, and `anchor` is the other edge's.
data Resize {
  inspector: Inspector,
  id: BrushId,
  original: Range,
  edge: F64,
  anchor: F64,
  grabbed: F64,
  distance: F64,  // From the pointer to the edge, at the press.
}

// Returns none if a press there doesn't grab that edge of the scene's brush.
fn start_resize(scene: Scene, is_low: Bool, beside: Beside) -> Resize? {
  var inspector = try inspect_scene(scene)
  original = try Range.of(value_of(scene.brush.0), value_of(scene.brush.1))
  id = inspector.add_brush(original)
  (edge, anchor) = if is_low {
    (original.low, original.high)
  } else {
    (original.high, original.low)
  }

  pixel = try inspector.axes().x.to_pixel(edge)
  grabbed = pixel.round() + F64(beside)
  if inspector.grab_at(spot(grabbed))?.part != if is_low { :low_edge } else { :high_edge } {
    return none
  }

  _ = inspector.handle(:pointer_down(spot(grabbed)))
  Resize { inspector, id, original, edge, anchor, grabbed, distance: pixel - grabbed }
}

// Moves the pointer sideways to x, and checks what's shown and what letting go would give.
fn Resize.check_move(edit self, x: F64) {
  _ = @inspector.handle(:pointer_move(spot(x)))
  shown = @inspector.brush_range(@id) else panic("the brush is missing")
  axis = @inspector.axes().x
  pixel = x + @distance
  if axis.to_pixel(@edge) is some(home) and (home - pixel).abs() <= 1e-3 {
    expect shown == @original
  } else {
    ends = [axis.pixels.low, axis.pixels.high]
    target = if ends[0] < x < ends[1] {
      ends.first_where(end => (end - pixel).abs() <= 1e-9) else pixel
    } else {
      x
    }

    expect shown.low == @anchor or shown.high == @anchor
    expect is_edge_for(
      @inspector,
      if shown.low == @anchor { shown.high } else { shown.low },
      target,
    )
  }

  var released = copy @inspector
  outcome = released.handle(:pointer_up(spot(x)))
  expect released.brush_range(@id) == shown
  expect outcome == if shown == @original { :handled } else { :brush_changed(@id) }
}

// Takes the edge to the points and to its old value, and both it and the pointer to the axis's
// ends.
fn Resize.check_moves(edit self, stops: [Percent]) {
  axis = @inspector.axes().x
  home = [-0.002, -0.0009, 0.0, 0.0009, 0.002].map(offset => axis.project(@edge) + offset)
  ends = [axis.pixels.low, axis.pixels.high].flat_map(end => [end - 0.01, end, end + 0.01])
  edge_pixels = pixels_to_try(@inspector, stops) + home + ends
  for x in edge_pixels.map(pixel => pixel - @distance) + ends { @check_move(x) }
}

test "a resized edge keeps its distance from the pointer and the other stays put, through a zoom" (
  scene: Scene,
  is_low: Bool,
  beside: Beside,
  stops: List<Percent>,
  next_view: (Tenths, Tenths),
  next_width: Width,
) {
  var resize = start_resize(scene, is_low, beside) else start_resize(scene, is_low, 0) else return
  for x in [resize.grabbed - 2.0, resize.grabbed + 2.0] {
    _ = resize.inspector.handle(:pointer_move(spot(x)))
    expect resize.inspector.brush_range(resize.id) == resize.original
  }

  resize.check_move(resize.grabbed + 3.0)
  resize.check_moves(stops)

  zoomed = inspect_scene(Scene { ..scene, view: next_view, width: next_width }) else return
  resize.inspector.set_axes(zoomed.axes())
  resize.check_move(-50.0)
  resize.check_moves(stops)
}

test "an edge that's put back leaves its brush as it was, wherever it was grabbed" (
  scene: Scene,
  stops: List<Percent>,
) {
  for is_low in [true, false] {
    for beside in -5..=5 {
      var resize = start_resize(scene, is_low, beside) else continue
      for x in stops.map(stop => F64(stop * scene.width) / 100.0) + [resize.grabbed + 3.0] {
        _ = resize.inspector.handle(:pointer_move(spot(x)))
      }

      expect resize.inspector.handle(:pointer_up(spot(resize.grabbed))) == :handled
      expect resize.inspector.brush_range(resize.id) == resize.original
    }
  }
}
