// Examples of how the crosshair settles on one line, where the pointer is near several.

import chartbrush { Axes, Axis, Inspector, Options, Pixel, Sample, Series }
import /core/fixtures { level, tens }
import ./helpers { inspect, inspect_wide, move_to, press, shown, without_x }

test "a shaking hand doesn't flicker between lines that keep crossing" {
  zigzag = List.filled_by(101, i => Sample.point(F64(i), if i % 2 == 0 { 48.5 } else { 51.5 }))
  var inspector = inspect([level(50.0, tens), zigzag])
  move_to(edit inspector, 0.0, 48.5)
  for step in 0..=400 {
    move_to(edit inspector, F64(step) / 4.0, 48.0 + F64(step % 5))
    expect inspector.focus?.series == 1
  }
}

// Makes six moves, to pixels 504 and 505 in turn, and returns what's shown after each.
fn shake(edit inspector: Inspector, y: F64) -> List<(Int, Int)?> {
  List.filled_by(6, i => {
    move_to(edit inspector, F64(504 + i % 2), y)
    shown(inspector)
  })
}

const with_outage: List<Sample> = [
  :point(0.0, 50.0),
  :point(50.0, 50.0),
  :gap,
  :point(80.0, 50.0),
  :point(100.0, 50.0),
]

const just_below: List<Sample> = [:point(0.0, 47.5), :point(50.0, 47.5), :point(100.0, 47.5)]

const resuming: List<Sample> = [
  :point(0.0, 50.0),
  :point(20.0, 50.0),
  :gap,
  :point(50.9, 50.0),
  :point(100.0, 50.0),
]

test "a shake at the start of an outage settles on the other line, as far as the margin" {
  var inspector = inspect_wide([with_outage, just_below])
  expect shake(edit inspector, 200.0).map(at => at?.0) == [0, 1, 1, 1, 1, 1]
  move_to(edit inspector, 501.0, 200.0)
  expect shown(inspector) == (1, 1)
  move_to(edit inspector, 500.0, 200.0)
  expect shown(inspector) == (0, 1)
}

test "a shake between two steep steps settles" {
  var inspector = inspect_wide([
    [:point(0.0, 50.0), :point(50.0, 50.0), :point(50.0, 90.0), :point(100.0, 90.0)],
    [:point(0.0, 50.5), :point(50.9, 50.5), :point(50.9, 90.5), :point(100.0, 90.5)],
  ])
  expect shake(edit inspector, 120.0).map(at => at?.0) == [0, 1, 1, 1, 1, 1]
}

test "a shake keeps the crosshair's point where its new line has none to offer" {
  var inspector = inspect_wide([with_outage, resuming])
  expect shake(edit inspector, 200.0) == [(0, 1), (1, 3), (1, 3), (1, 3), (1, 3), (1, 3)]
}

// The crosshair has just gone from the line with the outage to this one, at pixel (505, 200).
fn switched_to(line: List<Sample>) -> Inspector {
  var inspector = inspect_wide([with_outage, line])
  move_to(edit inspector, 504.0, 200.0)
  move_to(edit inspector, 505.0, 200.0)
  inspector
}

test "the margin around a change of line is round, and is the caller's stickiness" {
  (stickiness, x, y, series) = each(
    (5.0, 502.0, 196.0, 1),
    (5.0, 501.0, 196.0, 0),
    (1.0, 504.0, 200.0, 1),
    (1.0, 503.0, 200.0, 0),
  )

  var inspector = inspect_wide([with_outage, just_below], Options { stickiness })
  _ = shake(edit inspector, 200.0)
  move_to(edit inspector, x, y)
  expect inspector.focus?.series == series
}

test "the crosshair still follows the pointer along its new line" {
  var inspector = switched_to(List.filled_by(1001, i => Sample.point(F64(i) / 10.0, 47.5)))
  move_to(edit inspector, 502.0, 200.0)
  expect shown(inspector) == (1, 502)
}

test "on its new line, the crosshair still snaps as far as the caller said" {
  spiked: List<Sample> = [:point(0.0, 40.0), :point(51.0, 40.0), :point(51.7, 50.0)]
  var inspector = inspect_wide([with_outage, spiked], Options { snap: 8.0 })
  for x in [490.0, 509.0, 510.0] { move_to(edit inspector, x, 200.0) }
  expect shown(inspector) == (1, 2)
}

test "the new line isn't kept across a gap, and the line that takes over is kept in turn" {
  var inspector = switched_to([:point(50.3, 999.0), :gap, :point(50.5, 50.0)])
  expect shown(inspector) == (1, 2)
  move_to(edit inspector, 502.0, 200.0)
  expect shown(inspector) == (0, 1)
  move_to(edit inspector, 506.0, 200.0)
  expect shown(inspector) == (0, 1)
}

test "the new line is kept through a pan, unless its point goes out of view" {
  var inspector = switched_to(just_below)
  (bottom, series) = each((1.0, 1), (49.0, 0))
  inspector.set_axes(Axes { ..inspector.axes(), y: [Axis((bottom, bottom + 100.0), (400.0, 0.0))] })
  move_to(edit inspector, 504.0, 200.0)
  expect shown(inspector) == (series, 1)
}

test "straying, hiding the crosshair or moving it by key lets go of the new line" {
  var inspector = switched_to(just_below)
  far = Pixel { x: 510.0, y: 200.0 }
  _ = inspector.handle(each(:pointer_move(far), :pointer_leave, :key(:escape), :key(:right)))
  move_to(edit inspector, 504.0, 200.0)
  expect shown(inspector) == (0, 1)
}

test "a key that moves nothing doesn't let go of the new line, though leaving then does" {
  var inspector = switched_to(just_below)
  press(edit inspector, [:down, :delete])
  has_left = each(false, true)
  if has_left { _ = inspector.handle(:pointer_leave) }
  move_to(edit inspector, 504.0, 200.0)
  expect shown(inspector) == (if has_left { 0 } else { 1 }, 1)
}

test "new data lets go of the new line only if it hides the crosshair" {
  var inspector = switched_to(just_below)
  (line, expected) = each(
    (level(47.5, tens), (1, 5)),
    (level(47.0, tens), (1, 5)),
    (without_x(level(47.0, tens), 50.0), (0, 1)),
  )
  inspector.set_series([Series(with_outage), Series(line)])
  move_to(edit inspector, 504.0, 200.0)
  expect shown(inspector) == expected
}
