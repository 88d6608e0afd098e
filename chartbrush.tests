import ./core/fixtures { flat, plain_axes }

fn inspect(lines: [List<Sample>]) -> Inspector {
  Inspector(lines.map(samples => Series(samples)), plain_axes())
}

fn Inspector.move_to(edit self, x: F64, y: F64 = 50.0) { @handle(:pointer_move(Pixel { x, y })) }

fn Inspector.zoom(edit self, values: (F64, F64), pixels: (F64, F64) = (0.0, 100.0)) {
  @set_axes(Axes { ..plain_axes(), x: Axis(values, pixels) })
}

// Returns the series and the record that the readout's crosshair is on.
fn Inspector.shown(self) -> (Int, Int)? {
  crosshair = (try @readout()).crosshair
  (crosshair.series, crosshair.point.record)
}

test "the crosshair shows only while the pointer is in the plot" {
  var inspector = inspect([flat(50.0)])
  expect inspector.shown() is none
  inspector.move_to(32.0)
  expect inspector.shown() == (0, 3)
  inspector.handle(each(:pointer_leave, :pointer_move(Pixel { x: 32.0, y: 101.0 })))
  expect inspector.shown() is none
}

test "a shaking hand doesn't flicker between lines that keep crossing" {
  zigzag = List.filled_by(101, i => Sample.point(F64(i), if i % 2 == 0 { 48.5 } else { 51.5 }))
  var inspector = inspect([flat(50.0), zigzag])
  inspector.move_to(0.0, 48.5)
  for step in 0..=400 {
    inspector.move_to(F64(step) / 4.0, 48.0 + F64(step % 5))
    expect inspector.focus?.series == 1
  }
}

test "the crosshair stays on its point as the axes change" {
  var inspector = inspect([flat(50.0)])
  inspector.move_to(30.0)
  inspector.zoom((20.0, 40.0), (0.0, 400.0))
  expect inspector.shown() == (0, 3) and inspector.readout()?.crosshair.pixel_x == 200.0
  inspector.zoom((50.0, 60.0))
  expect inspector.shown() == (0, 3) and inspector.readout()?.crosshair.pixel_x is none
}

test "bad input is refused, and changes nothing" {
  var inspector = inspect([flat(50.0)])
  inspector.move_to(30.0)
  expect inspector.move_to(each(F64.nan(), F64.infinity())) fails BadPointer {}
  expect inspector.set_axes(Axes { ..plain_axes(), y: [] }) fails MissingAxis { y_axis: 0 }
  expect inspector.shown() == (0, 3)
}
