// Moves brushes about on generated charts, and compares their edges with the points' pixels.

import chartbrush { Axes, Axis, BrushId, Inspector, Pixel, Range, Sample, Scale, Series }

// Values are in tenths, since most of those are rounded.
type Tenths = Int where 1 <= it <= 120
type Width = Int where 20 <= it <= 1000
type Percent = Int where -10 <= it <= 110
type Spread = linear | log | custom

data Scene {
  a: List<Tenths>,
  b: List<Tenths>,
  view: (Tenths, Tenths),
  brush: (Tenths, Tenths),
  width: Width,
  spread: Spread,
}

// A custom scale that falls as its values rise.
fn to_magnitude(brightness: F64) -> F64 { -2.5 * brightness.log10() }
fn from_magnitude(magnitude: F64) -> F64 { F64(10).pow(magnitude / -2.5) }

fn value_of(tenths: Tenths) -> F64 { F64(tenths) / 10.0 }

fn spot(x: F64) -> Pixel { Pixel { x, y: 0.0 } }

// A brush that's being moved, with its range from before and the pixel where it was grabbed.
data Move { inspector: Inspector, id: BrushId, original: Range, grabbed: F64 }

// Returns none if the scene has no body of a brush in view to grab.
fn start_move(scene: Scene) -> Move? {
  if scene.view.0 == scene.view.1 { return none }
  scale: Scale = match scene.spread {
    :linear => :linear
    :log => :log
    :custom => :custom(to_magnitude, from_magnitude)
  }

  axis = Axis((value_of(scene.view.0), value_of(scene.view.1)), (0.0, F64(scene.width)), scale)
  lines = [scene.a, scene.b].map(xs => Series(xs.sorted().map(x => Sample.point(value_of(x), 9.0))))
  var inspector = Inspector(lines, Axes { x: axis, y: [Axis((0.0, 1.0), (0.0, 1.0))] })
  original = try Range.of(value_of(scene.brush.0), value_of(scene.brush.1))
  id = inspector.add_brush(original)

  pixels = try axis.pixels_of(original)
  grabbed = ((pixels.low + pixels.high) / 2.0).round()
  if inspector.grab_at(spot(grabbed))?.part != :body { return none }
  _ = inspector.handle(:pointer_down(spot(grabbed)))
  _ = inspector.handle(:pointer_move(spot(grabbed + 5.0)))
  Move { inspector, id, original, grabbed }
}

test "a point that a moved edge is put on is selected" (scene: Scene) {
  move = start_move(scene) else return
  axis = move.inspector.axes().x
  for series, line in move.inspector.series() {
    for point in line.points {
      for edge in [move.original.low, move.original.high] {
        x = move.grabbed + axis.project(point.x) - axis.project(edge)
        if not axis.pixels.has(x) { continue }

        var inspector = copy move.inspector
        _ = inspector.handle(:pointer_up(spot(x)))
        expect inspector.selection(move.id) is some(selected) and selected[series].has(point)
      }
    }
  }
}

// Checks the value of an edge that was carried to a pixel.
fn check_edge(inspector: Inspector, edge: F64, pixel: F64) {
  axis = inspector.axes().x
  xs = inspector.series().flat_map(line => line.points.map(point => point.x))
  in_reach = xs.filter(
    x => (axis.project(x) - pixel).abs() <= if axis.values.has(x) { 0.5 + 1e-9 } else { 1e-3 }
  )
  expect in_reach.is_empty() or in_reach.has(edge)

  nearest = in_reach.map(x => (axis.project(x) - pixel).abs()).min() else 0.0
  expect (axis.project(edge) - pixel).abs() <= nearest + 1e-6
}

test "each edge follows the pointer or lands on the nearest point, all through a move" (
  scene: Scene,
  stops: List<Percent>,
) {
  var move = start_move(scene) else return
  axis = move.inspector.axes().x
  for stop in stops {
    x = F64(stop * scene.width) / 100.0
    _ = move.inspector.handle(:pointer_move(spot(x)))
    shown = move.inspector.brush_range(move.id) else panic("the brush is missing")
    shift = axis.pixels.nearest(x) - move.grabbed
    if shift == 0.0 {
      expect shown == move.original
    } else {
      check_edge(move.inspector, shown.low, axis.project(move.original.low) + shift)
      check_edge(move.inspector, shown.high, axis.project(move.original.high) + shift)
    }

    var released = copy move.inspector
    outcome = released.handle(:pointer_up(spot(x)))
    expect released.brush_range(move.id) == shown
    expect outcome == if shown == move.original { :handled } else { :brush_changed(move.id) }
  }
}
