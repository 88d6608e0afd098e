// The charts that the examples start from, and short ways to act on one and see what it shows.

import chartbrush { Axes, Axis, Inspector, Key, Options, Pixel, Sample, Series }

// A unit of x is 10 pixels, and a unit of y is 4, counting up from pixel 400.
pub fn wide_axes(x: (F64, F64) = (0.0, 100.0), y_pixels: (F64, F64) = (400.0, 0.0)) -> Axes {
  Axes { x: Axis(x, (0.0, 1000.0)), y: [Axis((0.0, 100.0), y_pixels)] }
}

pub fn inspect_wide(lines: [List<Sample>], options: Options = Options {}) -> Inspector {
  Inspector(lines.map(samples => Series(samples)), wide_axes(), options)
}

pub fn move_to(edit inspector: Inspector, x: F64, y: F64 = 50.0) {
  _ = inspector.handle(:pointer_move(Pixel { x, y }))
}

pub fn press(edit inspector: Inspector, keys: [Key]) {
  for key in keys { _ = inspector.handle(:key(key)) }
}

// Returns the series and the record that the readout's crosshair is on.
pub fn shown(inspector: Inspector) -> (Int, Int)? {
  crosshair = (try inspector.readout()).crosshair
  (crosshair.series, crosshair.point.record)
}
