// Moves brushes about on generated charts, and compares their edges with the points' pixels.

import chartbrush { Axes, Axis, BrushId, Inspector, Range, Sample, Scale, Series }
import /core/fixtures { between, level, wholes }
import ./scenes { Percent, Scene, brink, has_landed, inspect_scene, spot, value_of }

// A brush that's being moved, with its range from before and the pixel where it was grabbed.
data Move { inspector: Inspector, id: BrushId, original: Range, grabbed: F64 }

// Returns none if the scene has no body of a brush in view to grab.
fn start_move(scene: Scene) -> Move? {
  var inspector = try inspect_scene(scene)
  axis = inspector.axes().x
  original = try Range.of(value_of(scene.brush.0), value_of(scene.brush.1))
  id = inspector.add_brush(original)

  pixels = try axis.pixels_of(original)
  grabbed = ((pixels.low + pixels.high) / 2.0).round()
  if inspector.grab_at(spot(grabbed))?.part != :body { return none }
  _ = inspector.handle(:pointer_down(spot(grabbed)))
  _ = inspector.handle(:pointer_move(spot(grabbed + 5.0)))
  Move { inspector, id, original, grabbed }
}

// How far the brush's edges would be from the end of the scale, if it were carried to a pixel.
fn Move.room(self, scene: Scene, x: F64) -> F64 {
  axis = @inspector.axes().x
  shift = axis.pixels.nearest(x) - @grabbed
  min(
    scene.room_at(axis, axis.project(@original.low) + shift),
    scene.room_at(axis, axis.project(@original.high) + shift),
  )
}

test "a point that a moved edge is put on is selected" (scene: Scene) {
  move = start_move(scene) else return
  axis = move.inspector.axes().x
  for series, line in move.inspector.series() {
    for point in line.points {
      for edge in [move.original.low, move.original.high] {
        x = move.grabbed + axis.project(point.x) - axis.project(edge)
        if not axis.pixels.has(x) or move.room(scene, x) <= brink { continue }

        var inspector = copy move.inspector
        _ = inspector.handle(:pointer_up(spot(x)))
        expect inspector.selection(move.id) is some(selected) and selected[series].has(point)
      }
    }
  }
}

test "each edge follows the pointer or lands on the nearest point, all through a move" (
  scene: Scene,
  stops: List<Percent>,
) {
  var move = start_move(scene) else return
  axis = move.inspector.axes().x

  // The plot's ends are the likeliest stops to take an edge beyond its scale.
  for x in stops.map(stop => F64(stop * scene.width) / 100.0)
      + [0.0, F64(scene.width), move.grabbed] {
    before = move.inspector.brush_range(move.id)
    _ = move.inspector.handle(:pointer_move(spot(x)))
    shown = move.inspector.brush_range(move.id) else panic("the brush is missing")
    shift = axis.pixels.nearest(x) - move.grabbed
    if shift == 0.0 {
      expect shown == move.original
    } else if move.room(scene, x) < -brink {
      expect shown == before
    } else if move.room(scene, x) > brink {
      expect has_landed(move.inspector, shown.low, axis.project(move.original.low) + shift)
      expect has_landed(move.inspector, shown.high, axis.project(move.original.high) + shift)
    }

    var released = copy move.inspector
    outcome = released.handle(:pointer_up(spot(x)))
    expect released.brush_range(move.id) == shown
    expect outcome == if shown == move.original { :handled } else { :brush_changed(move.id) }
  }
}

test "a moved brush keeps its width on the screen, wherever it's taken" (scene: Scene) {
  var move = start_move(scene) else return
  axis = move.inspector.axes().x
  width = axis.project(move.original.high) - axis.project(move.original.low)
  for x in 0..=scene.width {
    _ = move.inspector.handle(:pointer_move(spot(F64(x))))
    shown = move.inspector.brush_range(move.id) else panic("the brush is missing")
    expect (axis.project(shown.high) - axis.project(shown.low) - width).abs() <= 1.0 + brink
  }
}

// A straight scale whose inverse is out by `error`, for the values that are in `flawed`.
fn stretch(value: F64, slope: F64) -> F64 { value * slope }

fn unstretch(position: F64, slope: F64, error: F64, flawed: Range) -> F64 {
  value = position / slope
  if flawed.has(value) { value + error } else { value }
}

type Spacing = Int where 4 <= it <= 200

test "a brush moves just if its scale's inverse is good to a tenth of a pixel, at both its ends" (
  spacing: Spacing,
  is_reversed: Bool,
) {
  per_day = F64(spacing) * if is_reversed { -1.0 } else { 1.0 }
  days = Series(level(0.5, wholes(0, 30)))
  for slope in [1.0, -0.001, 1000.0] {
    for flawed in [between(0.0, 30.0), between(0.0, 12.0), between(15.0, 30.0)] {
      for pixels in [-0.4, -0.101, -0.1, -0.099, -0.001, 0.05, 0.099, 0.1, 0.101, 0.4] {
        scale = Scale.custom(stretch(_, slope), unstretch(_, slope, pixels / per_day, flawed))
        x = Axis((0.0, 30.0), (0.0, 30.0 * per_day), scale)
        var inspector = Inspector([days], Axes { x, y: [Axis((0.0, 1.0), (0.0, 1.0))] })
        id = inspector.add_brush(between(10.0, 16.0))
        _ = inspector.handle(:pointer_down(spot(13.0 * per_day)))
        _ = inspector.handle(:pointer_up(spot(14.0 * per_day)))
        expect inspector.brush_range(id)
          == if pixels.abs() <= 0.1 { between(11.0, 17.0) } else { between(10.0, 16.0) }
      }
    }
  }
}
