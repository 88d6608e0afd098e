// Generated charts for the tests of brushes, on every kind of scale and in either direction.

import chartbrush { Axes, Axis, Inspector, Pixel, Sample, Scale, Series }
import /core/fixtures { from_top, level, reciprocal, root, square, to_ceiling, to_headroom }

// Values are in tenths, since most of those are rounded.
pub type Tenths = Int where 1 <= it <= 120
pub type Width = Int where 20 <= it <= 1000
pub type Percent = Int where -10 <= it <= 110
pub type Spread = linear | log | magnitude | root | reciprocal | ceiling | headroom

pub data Scene {
  a: List<Tenths>,
  b: List<Tenths>,
  view: (Tenths, Tenths),
  brush: (Tenths, Tenths),
  width: Width,
  spread: Spread,
}

// A custom scale that falls as its values rise.
fn to_magnitude(brightness: F64) -> F64 { -2.5 * brightness.log10() }
fn from_magnitude(magnitude: F64) -> F64 { F64(10).pow(magnitude / -2.5) }

// The ceiling and headroom scales end here, just above the highest value.
const top = 12.5

// How many pixels short of its scale's end a pixel is. It's negative beyond that end.
pub fn Scene.room_at(self, axis: Axis, pixel: F64) -> F64 {
  end = match @spread {
    :linear | :log | :magnitude => return F64.infinity()
    :root => axis.project(0.0)
    :reciprocal => axis.project(F64.infinity())
    :ceiling | :headroom => axis.project(top)
  }

  if end < 0.0 { pixel - end } else { end - pixel }
}

pub fn value_of(tenths: Tenths) -> F64 { F64(tenths) / 10.0 }

pub fn spot(x: F64) -> Pixel { Pixel { x, y: 0.0 } }

// The chart without its brush, or none if the view is empty.
pub fn inspect_scene(scene: Scene) -> Inspector? {
  if scene.view.0 == scene.view.1 { return none }
  scale: Scale = match scene.spread {
    :linear => :linear
    :log => :log
    :magnitude => :custom(to_magnitude, from_magnitude)
    :root => :custom(root, square)
    :reciprocal => :custom(reciprocal, reciprocal)
    :ceiling => :custom(to_ceiling(_, top), from_top(_, top))
    :headroom => :custom(to_headroom(_, top), from_top(_, top))
  }

  axis = Axis((value_of(scene.view.0), value_of(scene.view.1)), (0.0, F64(scene.width)), scale)
  lines = [scene.a, scene.b].map(xs => Series(level(9.0, xs.sorted().map(x => value_of(x)))))
  Inspector(lines, Axes { x: axis, y: [Axis((0.0, 1.0), (0.0, 1.0))] })
}

// This close to the end of a scale, a brush may either move or stay.
pub const brink = 0.1

// Whether an edge that was carried to a pixel has the right value.
pub fn has_landed(inspector: Inspector, edge: F64, pixel: F64) -> Bool {
  axis = inspector.axes().x
  xs = inspector.series().flat_map(line => line.points.map(point => point.x))
  in_reach = xs.filter(
    x => (axis.project(x) - pixel).abs() <= if axis.values.has(x) { 0.5 + 1e-9 } else { 1e-3 }
  )
  if not in_reach.is_empty() and not in_reach.has(edge) { return false }

  nearest = in_reach.map(x => (axis.project(x) - pixel).abs()).min() else 0.0

  // Billions of pixels from the plot, floats are more than a millionth of a pixel apart.
  (axis.project(edge) - pixel).abs() <= nearest + max(1e-6, 8.0 * F64.epsilon() * pixel.abs())
}
