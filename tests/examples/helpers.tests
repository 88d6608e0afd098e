// The charts that the examples start from, and short ways to act on one and see what it shows.

import chartbrush { Axes, Axis, BrushId, Inspector, Key, Options, Outcome, Pixel, Sample, Series }
import /core/fixtures { level, plain_axes, wholes }

// Each value is drawn at the pixel with the same number.
pub fn inspect(lines: [List<Sample>]) -> Inspector {
  Inspector(lines.map(samples => Series(samples)), plain_axes())
}

// A unit of x is 10 pixels, and a unit of y is 4, counting up from pixel 400.
pub fn wide_axes(x: (F64, F64) = (0.0, 100.0), y_pixels: (F64, F64) = (400.0, 0.0)) -> Axes {
  Axes { x: Axis(x, (0.0, 1000.0)), y: [Axis((0.0, 100.0), y_pixels)] }
}

pub fn inspect_wide(lines: [List<Sample>], options: Options = Options {}) -> Inspector {
  Inspector(lines.map(samples => Series(samples)), wide_axes(), options)
}

// A reading for each of days 0 to 90, 10 pixels apart.
pub fn inspect_days() -> Inspector {
  var inspector = inspect([level(50.0, wholes(0, 90))])
  zoom(edit inspector, (0.0, 90.0), (0.0, 900.0))
  inspector
}

// Sets the x axis, and gives the chart the plain y axis.
pub fn zoom(edit inspector: Inspector, values: (F64, F64), pixels: (F64, F64) = (0.0, 100.0)) {
  inspector.set_axes(Axes { ..plain_axes(), x: Axis(values, pixels) })
}

pub fn without_x(samples: [Sample], x: F64) -> List<Sample> {
  samples.filter(sample => not (sample is :point(here, _) and here == x))
}

pub fn move_to(edit inspector: Inspector, x: F64, y: F64 = 50.0) {
  _ = inspector.handle(:pointer_move(Pixel { x, y }))
}

pub fn press_at(edit inspector: Inspector, x: F64, y: F64 = 50.0) {
  _ = inspector.handle(:pointer_down(Pixel { x, y }))
}

pub fn release_at(edit inspector: Inspector, x: F64, y: F64 = 50.0) -> Outcome {
  inspector.handle(:pointer_up(Pixel { x, y }))
}

pub fn drag(edit inspector: Inspector, from: F64, to: F64, y: F64 = 50.0) {
  press_at(edit inspector, from, y)
  _ = release_at(edit inspector, to, y)
}

pub fn press(edit inspector: Inspector, keys: [Key]) {
  for key in keys { _ = inspector.handle(:key(key)) }
}

// Returns the series and the record that the readout's crosshair is on.
pub fn shown(inspector: Inspector) -> (Int, Int)? {
  crosshair = (try inspector.readout()).crosshair
  (crosshair.series, crosshair.point.record)
}

pub fn ranges(inspector: Inspector) -> List<(F64, F64)> {
  inspector.brushes().map(brush => (brush.range.low, brush.range.high))
}

pub fn records(inspector: Inspector, id: BrushId) -> List<List<Int>>? {
  (try inspector.selection(id)).map(points => points.map(point => Int(point.record)))
}
