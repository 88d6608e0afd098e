// A day of temperatures from two sensors, one of which lost power in the morning. This plays the
// events that a window would send, and prints what a chart would draw.

import chartbrush { Axes, Axis, Inspector, Key, Pixel, Sample, Series }

const names = ["greenhouse", "garden"]

// Each sensor was read every three hours from midnight.
fn series_of(temperatures: [F64?]) -> Series {
  Series(List.filled_by(temperatures.size, i => match temperatures[i] {
    some(degrees) => Sample.point(F64(i) * 3.0, degrees)
    none => Sample.gap
  }))
}

// The plot is 480 by 300 pixels, with 0° at the bottom.
fn axes_for(hours: (F64, F64)) -> Axes {
  Axes { x: Axis(hours, (0.0, 480.0)), y: [Axis((0.0, 30.0), (300.0, 0.0))] }
}

fn print_readout(title: Str, inspector: Inspector) {
  Console.print(title)
  readout = inspector.readout() else return Console.print("  no crosshair")
  Console.print(match readout.crosshair.pixel_x {
    some(x) => "  crosshair at x = {x.round()}"
    none => "  crosshair out of view"
  })

  for row in readout.rows {
    point = row.reading.point
    Console.print("  row at y = {row.top}: {names[row.reading.series]}, {point.y}° at {point.x}:00")
  }
}

fn print_brushes(title: Str, inspector: Inspector) {
  Console.print(title)
  for brush in inspector.brushes() {
    if inspector.axes().x.pixels_of(brush.range) is some(pixels) {
      Console.print("  brush from x = {pixels.low.round()} to {pixels.high.round()}")
    }

    for series, points in inspector.selection(brush.id) else panic("a listed brush exists") {
      Console.print("  {names[series]}: records {points.map(point => point.record)}")
    }
  }
}

fn drag(edit inspector: Inspector, from: F64, to: F64) {
  _ = inspector.handle(:pointer_down(Pixel { x: from, y: 150.0 }))
  _ = inspector.handle(:pointer_move(Pixel { x: to, y: 150.0 }))
  _ = inspector.handle(:pointer_up(Pixel { x: to, y: 150.0 }))
}

// Presses some keys, and says what they then hold, as a screen reader might.
fn press(edit inspector: Inspector, keys: [Key]) {
  for key in keys {
    if inspector.handle(:key(key)) is :brush_changed(_) { Console.print("  the brush has changed") }
  }

  held = inspector.key_drag() else return
  range = inspector.brush_range(held.id) else panic("a held brush exists")
  doing = match held.action {
    :drawing => "drawing a brush"
    :moving => "moving the brush"
    :resizing(:low) => "moving the brush's start"
    :resizing(:high) => "moving the brush's end"
  }

  Console.print("  {doing}: {range.low}:00 to {range.high}:00")
}

fn main() {
  greenhouse = series_of([12.0, 11.0, 11.5, 18.0, 26.0, 28.0, 22.0, 16.0, 13.0])
  garden = series_of([11.0, 10.0, 11.0, none, 19.0, 21.0, 17.0, 13.0, 11.5])
  var inspector = Inspector([greenhouse, garden], axes_for((0.0, 24.0)))

  _ = inspector.handle(:pointer_move(Pixel { x: 125.0, y: 175.0 }))
  print_readout("Point near 6:00, where the lines almost touch", inspector)

  _ = inspector.handle(:key(:right))
  print_readout("Press the right arrow, into the garden's gap", inspector)

  drag(edit inspector, 110.0, 250.0)
  print_brushes("Drag across the morning", inspector)

  drag(edit inspector, 250.0, 310.0)
  print_brushes("Drag the brush's right edge", inspector)

  inspector.set_axes(axes_for((10.0, 16.0)))
  print_brushes("Zoom in on 10:00 to 16:00", inspector)

  inspector.set_axes(axes_for((0.0, 24.0)))
  Console.print("Zoom out, and with the keys alone draw a brush from 18:00 to midnight")
  press(edit inspector, [:end, :enter])
  press(edit inspector, [:left, :left])
  press(edit inspector, [:enter])

  Console.print("Take its right edge with ], and bring it in")
  press(edit inspector, [:right_bracket, :left])
  press(edit inspector, [:enter])
  print_brushes("Both brushes", inspector)
}
