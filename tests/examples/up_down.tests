// Examples of Up and Down.

import chartbrush { Axes, Axis, Event, Inspector, Key, MissingAxis, Pixel, Range, Sample, Series }
import /core/fixtures { between, level, reciprocal, tens, wholes }
import ./helpers { inspect, inspect_wide, move_to, press, shown, wide_axes }

// Presses each key, and returns what's shown after it.
fn visit(edit inspector: Inspector, keys: [Key]) -> List<(Int, Int)> {
  keys.map(key => {
    press(edit inspector, [key])
    shown(inspector) else panic("there's no crosshair")
  })
}

test "up and down follow the screen and don't wrap, even with room for only one row" {
  var inspector = inspect_wide([level(10.0), level(90.0), level(50.0)])
  inspector.set_axes(wide_axes(y_pixels: each((400.0, 0.0), (20.0, 0.0))))
  expect visit(edit inspector, [:home, :up, :up, :up]) == [(0, 0), (2, 0), (1, 0), (1, 0)]
  expect visit(edit inspector, [:down, :down, :down]) == [(2, 0), (0, 0), (0, 0)]
}

test "up and down follow the screen when y grows downward" {
  var inspector = inspect_wide([level(10.0), level(90.0), level(50.0)])
  inspector.set_axes(wide_axes(y_pixels: (0.0, 400.0)))
  expect visit(edit inspector, [:home, :down]) == [(0, 0), (2, 0)]
}

test "lines that cross change places" {
  rising = List.filled_by(101, x => Sample.point(F64(x), F64(x)))
  falling = List.filled_by(101, x => Sample.point(F64(x), F64(100 - x)))
  var inspector = inspect_wide([rising, falling])
  move_to(edit inspector, 200.0, 320.0)
  expect shown(inspector) == (0, 20) and visit(edit inspector, [:up]) == [(1, 20)]
  move_to(edit inspector, 800.0, 80.0)
  expect shown(inspector) == (0, 80) and visit(edit inspector, [:up, :down]) == [(0, 80), (1, 80)]
}

test "each line is placed by its own y axis, as that is now" {
  main_axis = Axis((0.0, 100.0), (400.0, 0.0))
  axes = Axes { ..wide_axes(), y: [main_axis, Axis((0.0, 10.0), (400.0, 0.0))] }
  var inspector = Inspector([Series(level(20.0)), Series(level(5.0), y_axis: 1)], axes)
  expect visit(edit inspector, [:home, :up]) == [(0, 0), (1, 0)]
  inspector.set_axes(Axes { ..axes, y: [main_axis, main_axis] })
  expect visit(edit inspector, [:down, :up]) == [(1, 0), (0, 0)]
}

// The y of each row, from the top.
fn row_values(inspector: Inspector) -> List<F64>? {
  (try inspector.readout()).rows.map(row => row.reading.point.y)
}

test "lines at one height go in the order that they were given" {
  heights = each([50.0, 50.0, 50.0], [200.0, 200.0, 200.0], [0.0, -0.0, 0.0])
  var inspector = inspect_wide(heights.map(y => level(y)))
  expect visit(edit inspector, [:home, :down, :down, :up]) == [(0, 0), (1, 0), (2, 0), (1, 0)]
  expect inspector.readout()?.rows.map(row => row.reading.series) == [0, 1, 2]
}

test "lines beyond one edge go by where they'd be drawn" {
  var inspector = inspect_wide([level(200.0), level(900.0), level(100.0)])
  expect visit(edit inspector, [:home, :up, :down, :down]) == [(0, 0), (1, 0), (0, 0), (2, 0)]
  expect row_values(inspector) == [900.0, 200.0, 100.0]
}

test "a line beyond the top is above one that's on it" {
  var inspector = inspect_wide([level(100.0), level(150.0)])
  expect visit(edit inspector, [:home]) == [(0, 0)] and row_values(inspector) == [150.0, 100.0]
  expect visit(edit inspector, [:up]) == [(1, 0)]
}

test "a value that its scale has no place for is farthest out" {
  var inspector = inspect_wide([level(0.0), level(0.5), level(10.0)])
  y = Axis((1.0, 100.0), (400.0, 0.0), :log)
  inspector.set_axes(Axes { ..wide_axes(), y: List.filled(each(1, 2), y) })
  expect visit(edit inspector, [:home]) == [(0, 0)] and row_values(inspector) == [10.0, 0.5, 0.0]
}

test "values with no place go by value, on one y axis or several" {
  var inspector = inspect_wide([-5.0, 0.0, 0.5, -1.0, 500.0].map(y => level(y)))
  (pixels, rows) = each(
    ((400.0, 0.0), [500.0, 0.5, 0.0, -1.0, -5.0]),
    ((0.0, 400.0), [-5.0, -1.0, 0.0, 0.5, 500.0]),
  )

  y = Axis((1.0, 100.0), pixels, each(:log, :custom(reciprocal, reciprocal)))
  inspector.set_axes(Axes { ..wide_axes(), y: List.filled(each(1, 2), y) })
  press(edit inspector, [:home])
  expect row_values(inspector) == rows
}

test "rows at an edge that two y axes share go by pixels, whichever way each axis runs" {
  y = [Axis((0.0, 100.0), (400.3, 0.1)), Axis((0.0, 10.0), (0.1, 400.3))]
  all_series = [
    Series(level(-1.0), y_axis: 1),
    Series(level(150.0)),
    Series(level(-9.0), y_axis: 1),
  ]
  var inspector = Inspector(all_series, Axes { ..wide_axes(), y })
  press(edit inspector, [:home])
  expect row_values(inspector) == [-9.0, 150.0, -1.0]
}

fn center_on(edit inspector: Inspector, y: F64) {
  inspector.set_axes(Axes { ..wide_axes(), y: [Axis((y - 50.0, y + 50.0), (400.0, 0.0))] })
}

// Scrolls to the crosshair after each key, and returns its y.
fn press_and_follow(edit inspector: Inspector, keys: [Key]) -> List<F64> {
  keys.map(key => {
    press(edit inspector, [key])
    y = inspector.readout()?.crosshair.point.y else panic("there's no crosshair")
    center_on(edit inspector, y)
    y
  })
}

test "up and down reach each line of a chart that scrolls to the crosshair, with a row or not" {
  xs = wholes(each(0, 60), 100)
  var inspector = inspect_wide([level(50.0), level(200.0, xs), level(350.0, xs)])
  expect press_and_follow(edit inspector, [:home, :up, :up, :down, :down])
    == [50.0, 200.0, 350.0, 200.0, 50.0]
}

test "up undoes down on a chart that scrolls to the crosshair" {
  var inspector = inspect_wide([level(200.0), level(50.0), level(350.0)])
  center_on(edit inspector, 200.0)
  expect press_and_follow(edit inspector, [:home, :down, :up]) == [200.0, 50.0, 200.0]
}

test "every line with no row is visited, above the rows or below them" {
  elsewhere = [level(99.0, wholes(40, 60)), level(50.0, wholes(40, 60)), level(1.0, wholes(60, 90))]
  var inspector = inspect_wide([level(90.0, wholes(0, 40)), level(10.0, wholes(0, 40))] + elsewhere)
  expect visit(edit inspector, [:home, :up, :up, :down]) == [(0, 0), (2, 0), (2, 0), (0, 0)]
  expect visit(edit inspector, [:down, :down, :down, :down]) == [(1, 0), (3, 0), (4, 0), (4, 0)]
}

test "a forecast can be reached from anywhere in its history" {
  var inspector = inspect_wide([level(10.0, wholes(0, 50)), level(90.0, wholes(50, 100))])
  record = each(0..=50)
  press(edit inspector, [Key.home] + List.filled(record, Key.right))
  expect visit(edit inspector, [:up, :down]) == [(1, 0), (0, record)]
}

test "a line that's in a gap comes below the bottom row, if it's no higher than the top one" {
  y = each(50.0, 90.0)
  broken = level(y, wholes(0, 20)) + [Sample.gap] + level(y, wholes(70, 100))
  var inspector = inspect_wide([level(90.0), broken, level(10.0)])
  move_to(edit inspector, 600.0, 40.0)

  // Record 22 is the one at x = 70.
  expect visit(edit inspector, [:down, :down, :down, :up]) == [(2, 60), (1, 22), (1, 22), (2, 60)]
}

test "of two lines that share no x, each is beyond the other's row, on its own side" {
  var inspector = inspect_wide([level(10.0, wholes(0, 40)), level(90.0, wholes(60, 100))])
  expect visit(edit inspector, [:home, :down, :up, :up]) == [(0, 0), (0, 0), (1, 0), (1, 0)]
  expect visit(edit inspector, [:end, :down]) == [(1, 40), (0, 40)]
}

const sparse: List<Sample> = [:point(0.0, 50.0), :point(100.0, 50.0)]

// The middle line has a point only at each end.
fn inspect_sparse() -> Inspector { inspect_wide([level(90.0), sparse, level(10.0)]) }

test "a run keeps its place past a line with few points" {
  var inspector = inspect_sparse()
  move_to(edit inspector, 700.0, 40.0)
  expect visit(edit inspector, [:down]) == [(1, 1)]
  expect inspector.readout()?.rows.map(row => row.reading.point.x) == [100.0, 100.0, 100.0]
  expect visit(edit inspector, [:down, :up, :up]) == [(2, 70), (1, 1), (0, 70)]
}

test "a run comes back to the very point that it left, of several at one x" {
  stepped: List<Sample> = [
    :point(0.0, 80.0),
    :point(50.0, 80.0),
    :point(50.0, 60.0),
    :point(100.0, 60.0),
  ]
  var inspector = inspect_wide([stepped, level(10.0)])
  expect visit(edit inspector, [:home, :right, :right]).last() == (0, 2)
  expect visit(edit inspector, [:down, :up]) == [(1, 50), (0, 2)]
}

// A run that began at x = 70 on the top line, and has got to x = 100 on the sparse one.
fn partway_down() -> Inspector {
  var inspector = inspect_sparse()
  move_to(edit inspector, 700.0, 40.0)
  press(edit inspector, [:down])
  inspector
}

test "another key ends a run by placing the crosshair, even on the same point" {
  var inspector = partway_down()
  expect visit(edit inspector, [each(:end, :right, :page_down, :enter), :down])
    == [(1, 1), (2, 100)]
}

test "taking hold of a brush ends a run" {
  var inspector = partway_down()
  _ = inspector.add_brush(between(95.0, 100.0))
  take_hold: Key = each(:left_bracket, :right_bracket, :m)
  expect visit(edit inspector, [:b, take_hold, :down]) == [(1, 1), (1, 1), (2, 100)]
}

test "the pointer ends a run by placing the crosshair, even on the same point" {
  var inspector = partway_down()
  move_to(edit inspector, 1000.0, 200.0)
  expect shown(inspector) == (1, 1) and visit(edit inspector, [:down]) == [(2, 100)]
}

test "new data ends a run, even if it's the same" {
  var inspector = partway_down()
  inspector.set_series(copy inspector.series())
  expect visit(edit inspector, [:down]) == [(2, 100)]
}

test "hiding the crosshair ends a run, and the press that shows it isn't part of one" {
  var inspector = partway_down()
  inspector.set_axes(wide_axes(x: (30.0, 100.0)))
  _ = inspector.handle(:key(:escape))
  expect visit(edit inspector, [each(:up, :down)]) == [(0, 30)]
  expect visit(edit inspector, [:down, :down]) == [(1, 0), (2, 30)]
}

test "a zoom doesn't end a run, and gives it a new order" {
  var inspector = partway_down()
  inspector.set_axes(wide_axes(x: (50.0, 100.0)))
  expect visit(edit inspector, [:down]) == [(2, 70)]
  inspector.set_axes(wide_axes(y_pixels: (0.0, 400.0)))
  expect visit(edit inspector, [:up, :down, :down]) == [(2, 70), (1, 1), (0, 70)]
}

test "a run outlasts whatever leaves the crosshair alone" {
  var inspector = partway_down()
  resting = Pixel { x: 700.0, y: 40.0 }
  _ = inspector.add_brush(between(10.0, 20.0))
  events: List<Event> = each(
    [:pointer_move(resting)],
    [:pointer_move(Pixel { x: 700.0, y: -1.0 }), :pointer_leave, :pointer_cancel],
    [:pointer_up(Pixel { x: 0.0, y: 0.0 })],
    [:pointer_down(resting), :key(:enter), :key(:escape)],
    [:key(:m), :key(:b), :key(:delete)],
  )

  for event in events { _ = inspector.handle(event) }
  expect inspector.set_series([Series(sparse, y_axis: 1)]) fails MissingAxis { y_axis: 1 }
  expect visit(edit inspector, [:down]) == [(2, 70)]
}

test "a brush that the keys hold follows a run" {
  var inspector = inspect_sparse()
  move_to(edit inspector, 600.0, 40.0)
  press(edit inspector, [:enter])
  id = inspector.key_drag()?.id else panic("a brush was begun")
  for (key, high) in [(Key.page_down, 70.0), (Key.down, 100.0), (Key.down, 70.0)] {
    press(edit inspector, [key])
    expect inspector.brush_range(id) == Range.of(60.0, high)
  }

  expect inspector.handle(:key(:enter)) == :brush_changed(id)
}

test "letting go of a key drag, or canceling it, doesn't end a run" {
  var inspector = inspect_sparse()
  move_to(edit inspector, 700.0, 40.0)
  expect visit(edit inspector, [:enter, :down, each(:enter, :escape), :down]).last() == (2, 70)
}

test "up and down skip empty series, and enter one that has no row at its nearest x" {
  var inspector =
    inspect([[], level(50.0, tens), [], [:point(3.0, 0.0), :gap, :point(42.0, 0.0)], []])
  move_to(edit inspector, 30.0)
  press(edit inspector, [:up, :up])
  expect shown(inspector) == (3, 2)
  press(edit inspector, [:down, :down])
  expect shown(inspector) == (1, 3)
}
