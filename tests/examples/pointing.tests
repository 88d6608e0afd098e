// Examples of where the pointer puts the crosshair, and when it hides.

import chartbrush { Pixel }
import /core/fixtures { level, tens }
import ./helpers { inspect, inspect_days, inspect_wide, move_to, press, shown, zoom }

test "the crosshair shows only while the pointer is in the plot" {
  var inspector = inspect([level(50.0, tens)])
  expect shown(inspector) is none
  move_to(edit inspector, 32.0)
  expect shown(inspector) == (0, 3)
  _ = inspector.handle(each(:pointer_leave, :pointer_move(Pixel { x: 32.0, y: 101.0 })))
  expect shown(inspector) is none
}

test "a point that's exactly as far as the pointer snaps is picked, wherever it is" {
  day = F64(each(50, 7))
  var inspector = inspect_wide([[:point(day, 50.0)]])
  move_to(edit inspector, day * 10.0 + 4.0)
  expect shown(inspector) == (0, 0)
}

test "only near the end of a segment that's out of view is the next one's far end picked" {
  var inspector = inspect_wide([
    [:point(0.0, 50.0), :point(50.0, 150.0), :point(60.0, 150.0), :point(100.0, 50.0)],
  ])
  picked = [503.0, 505.0, 595.0, 597.0].map(x => {
    move_to(edit inspector, x, 10.0)
    shown(inspector)?.1
  })

  expect picked == [0, none, none, 3]
}

test "pointing straight at one side of a jump doesn't pick the other" {
  var inspector = inspect([[:point(7.0, 10.0), :gap, :point(7.0, 90.0)]])
  move_to(edit inspector, 7.0, 10.0)
  expect shown(inspector) == (0, 0)
}

test "the crosshair stays on its point as the axes change" {
  var inspector = inspect([level(50.0, tens)])
  move_to(edit inspector, 30.0)
  zoom(edit inspector, (20.0, 40.0), (0.0, 400.0))
  expect shown(inspector) == (0, 3) and inspector.readout()?.crosshair.pixel_x == 200.0
  zoom(edit inspector, (50.0, 60.0))
  expect shown(inspector) == (0, 3) and inspector.readout()?.crosshair.pixel_x is none
}

test "a crosshair that Escape hid stays hidden under a resting pointer, until it moves or presses" {
  var inspector = inspect_days()
  resting = Pixel { x: 300.0, y: 50.0 }
  _ = inspector.handle(:pointer_move(resting))
  press(edit inspector, each([:escape], [:right, :escape]))
  expect inspector.handle(:pointer_move(resting)) == :ignored and inspector.readout() is none

  inspector.set_series(copy inspector.series())
  inspector.set_axes(copy inspector.axes())
  expect inspector.handle(:pointer_move(resting)) == :ignored and inspector.readout() is none

  _ = inspector.handle(each(:pointer_move(Pixel { ..resting, x: 301.0 }), :pointer_down(resting)))
  expect shown(inspector) == (0, 30)
}
