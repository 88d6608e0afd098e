import ./core/fixtures {
  between, from_top, level, plain_axes, reciprocal, root, square, tens, to_ceiling, wholes,
}

fn inspect(lines: [List<Sample>]) -> Inspector {
  Inspector(lines.map(samples => Series(samples)), plain_axes())
}

fn Inspector.move_to(edit self, x: F64, y: F64 = 50.0) {
  _ = @handle(:pointer_move(Pixel { x, y }))
}

fn Inspector.press(edit self, keys: [Key]) {
  for key in keys { _ = @handle(:key(key)) }
}

fn Inspector.press_at(edit self, x: F64) { _ = @handle(:pointer_down(Pixel { x, y: 50.0 })) }

fn Inspector.release_at(edit self, x: F64) -> Outcome { @handle(:pointer_up(Pixel { x, y: 50.0 })) }

fn Inspector.drag(edit self, from: F64, to: F64) {
  @press_at(from)
  _ = @release_at(to)
}

fn Inspector.ranges(self) -> List<(F64, F64)> {
  @brushes().map(brush => (brush.range.low, brush.range.high))
}

fn Inspector.records(self, id: BrushId) -> List<List<Int>>? {
  (try @selection(id)).map(points => points.map(point => Int(point.record)))
}

fn Inspector.zoom(edit self, values: (F64, F64), pixels: (F64, F64) = (0.0, 100.0)) {
  @set_axes(Axes { ..plain_axes(), x: Axis(values, pixels) })
}

// Returns the series and the record that the readout's crosshair is on.
fn Inspector.shown(self) -> (Int, Int)? {
  crosshair = (try @readout()).crosshair
  (crosshair.series, crosshair.point.record)
}

// A reading for each of days 0 to 90, 10 pixels apart.
fn inspect_days() -> Inspector {
  var inspector = inspect([level(50.0, wholes(0, 90))])
  inspector.zoom((0.0, 90.0), (0.0, 900.0))
  inspector
}

test "Enter draws a brush as the crosshair moves, and reports it once it's let go" {
  var inspector = inspect_days()
  inspector.press([:home, :page_down, :enter])
  expect inspector.ranges() == [(9.0, 9.0)] and inspector.is_dragging()
  for key in [Key.page_down, Key.right] { expect inspector.handle(:key(key)) == :handled }
  expect inspector.ranges() == [(9.0, 19.0)] and inspector.active_brush() is none

  :brush_changed(id) = inspector.handle(:key(:enter)) else panic("a brush was drawn")
  expect inspector.active_brush() == id and not inspector.is_dragging()
  expect inspector.records(id) == [List.filled_by(11, i => 9 + i)] and inspector.shown() == (0, 19)
}

test "Escape cancels a key drag, and leaves the crosshair" {
  var inspector = inspect_days()
  inspector.press([:home, :page_down, :enter, :page_down, :right, :escape])
  expect inspector.ranges() == [] and inspector.shown() == (0, 19)
}

test "a brush that's begun at the pointer's crosshair takes it from the pointer" {
  var inspector = inspect_days()
  inspector.move_to(300.0)
  inspector.press([:enter, :enter])
  expect inspector.handle(:pointer_leave) == :ignored and inspector.shown() == (0, 30)
  expect inspector.ranges() == [(30.0, 30.0)]
}

const crowded = [0.0, 0.00001, 0.00002, 0.00003, 90.0]

test "the keys put an edge between points that share a pixel, in view or not" {
  var inspector = inspect([level(50.0, crowded)])
  inspector.zoom((each(0.0, 50.0), 90.0), (0.0, 900.0))
  inspector.press([:home, :right, :enter, :right, :enter])
  expect inspector.records(inspector.brushes()[0].id) == [[1, 2]]
}

// Two series of tenths, which are rounded differently at 0.3, 0.6 and 0.7.
fn inspect_tenths() -> Inspector {
  var inspector = inspect([
    level(50.0, List.filled_by(11, i => F64(i) / 10.0)),
    level(50.0, List.filled_by(11, i => F64(i) * 0.1)),
  ])
  inspector.zoom((0.0, 1.0), (0.0, 900.0))
  inspector
}

test "both edges that the keys draw take in points whose x differs only by rounding" {
  var inspector = inspect_tenths()
  inspector.press(
    each(
      [:home, :right, :enter, :right, :right, :enter],
      [:home, :right, :right, :right, :enter, :left, :left, :enter],
    )
  )
  expect inspector.records(inspector.brushes()[0].id) == [[1, 2, 3], [1, 2, 3]]
}

test "the pointer is ignored during a key drag, and has to really move after it" {
  var inspector = inspect_days()
  inspector.press([:home, :enter, :right])
  at = Pixel { x: 700.0, y: 50.0 }
  for event in [Event.pointer_leave, :pointer_cancel, :pointer_move(at), :pointer_up(at)] {
    expect inspector.handle(event) == :ignored
    expect inspector.ranges() == [(0.0, 1.0)] and inspector.shown() == (0, 1)
  }

  expect inspector.handle(:key(:enter)) is :brush_changed(_)
  expect inspector.handle(:pointer_move(at)) == :ignored and inspector.shown() == (0, 1)
  inspector.move_to(701.0)
  expect inspector.shown() == (0, 70)
}

test "a press cancels a key drag, and Enter and B are then ignored until the release" {
  var inspector = inspect_days()
  inspector.press([:home, :enter, :right])
  inspector.press_at(600.0)
  expect inspector.ranges() == [] and inspector.shown() == (0, 60)
  for key in [Key.enter, Key.b] { expect inspector.handle(:key(key)) == :ignored }
  expect inspector.release_at(600.0) == :handled and inspector.handle(:key(:enter)) == :handled
}

test "far from the view, a key edge still takes in a point that differs only by rounding" {
  var inspector = inspect([level(50.0, [-0.3, 0.3]), level(50.0, [-3.0 * 0.1, 3.0 * 0.1])])
  x = each(Axis((0.0, 1e-6), (0.0, 900.0)), Axis((1.0, 10.0), (0.0, 900.0), :log))
  inspector.set_axes(Axes { ..plain_axes(), x })
  inspector.press([:home, :enter, :end, :enter])
  expect inspector.records(inspector.brushes()[0].id) == [[0, 1], [0, 1]]
}

test "a key edge doesn't take in far values that a scale squeezes onto one spot" {
  var inspector = inspect([level(50.0, [2.0, 1e13, 2e13, 3e13])])
  x = Axis((1.0, 10.0), (0.0, 900.0), :custom(reciprocal, reciprocal))
  inspector.set_axes(Axes { ..plain_axes(), x })
  inspector.press([:home, :enter, :right, :right, :enter])
  expect inspector.ranges() == [(2.0, 2e13)]
}

test "a key edge tells apart timestamps that are drawn apart, though they differ by a float" {
  times = List.filled_by(20, i => 1.8e18 + 256.0 * F64(i))
  var inspector = inspect([level(50.0, times)])
  inspector.zoom((times[each(0, 10)], times[19]))
  inspector.press([:home, :right, :enter, :right, :enter])
  expect inspector.ranges() == [(times[1], times[2])]
}

test "a bracket takes an edge, which follows the crosshair, can be put back and can cross" {
  var inspector = inspect_days()
  id = inspector.add_brush(between(10.5, 16.8))
  _ = inspector.add_brush(between(40.0, 50.0))
  inspector.press([:b, :b, :b, :right_bracket])
  expect inspector.shown() == (0, 16) and inspector.ranges() == [(10.5, 16.8), (40.0, 50.0)]
  inspector.press([:right])
  expect inspector.ranges()[0] == (10.5, 17.0)
  inspector.press([:left])
  expect inspector.ranges()[0] == (10.5, 16.8) and inspector.handle(:key(:enter)) == :handled

  inspector.press([:right_bracket, :home])
  expect inspector.handle(:key(:enter)) == :brush_changed(id)
  expect inspector.ranges() == [(0.0, 10.5), (40.0, 50.0)]
}

test "the brackets follow the screen" {
  var inspector = inspect_days()
  inspector.zoom((0.0, 90.0), (900.0, 0.0))
  _ = inspector.add_brush(between(10.5, 16.8))
  (key, record, range) =
    each((Key.right_bracket, 11, (10.0, 16.8)), (Key.left_bracket, 16, (10.5, 15.0)))
  inspector.press([:b, key])
  expect inspector.shown() == (0, record)
  inspector.press([:right])
  expect inspector.ranges() == [range]
}

test "a bracket is ignored unless the active brush selects a point" {
  var inspector = inspect_days()
  _ = inspector.add_brush(between(10.2, 10.8))
  inspector.press([:b])
  expect inspector.handle(:key(:left_bracket)) == :ignored and inspector.shown() is none
  inspector.set_series(inspector.series() + [Series(level(50.0, [10.5]))])
  expect inspector.handle(:key(:left_bracket)) == :handled and inspector.shown() == (1, 0)

  inspector.drag(600.0, 600.0)
  expect inspector.handle(:key(:left_bracket)) == :ignored
}

test "a bracket keeps the crosshair's series if it can, and takes the outermost of equal points" {
  var inspector =
    inspect([level(50.0, [5.0]), level(50.0, [12.0, 18.0]), level(50.0, [14.0, 14.0, 14.0])])
  _ = inspector.add_brush(between(10.0, 20.0))
  inspector.press([:b, :home, :right_bracket])
  expect inspector.shown() == (1, 1)
  inspector.press([:escape, :down, :down, :right_bracket])
  expect inspector.shown() == (2, 2)
  inspector.press([:escape, :left_bracket])
  expect inspector.shown() == (2, 0)
  inspector.press([:right])
  expect inspector.ranges() == [(10.0, 20.0)]
}

test "the edge that stays put isn't adjusted when the other crosses it, by pointer or keys" {
  var inspector = inspect_tenths()
  id = inspector.add_brush(between(0.3, 0.5))
  if each(true, false) {
    inspector.drag(450.0, 90.0)
  } else {
    inspector.press([:b, :right_bracket, :home, :right, :enter])
  }

  expect inspector.ranges() == [(0.1, 0.3)] and inspector.records(id) == [[1, 2, 3], [1, 2]]
}

test "during any drag, the keys that choose, take or remove a brush are ignored" {
  var inspector = inspect_days()
  id = inspector.add_brush(between(10.0, 16.0))
  _ = inspector.add_brush(between(40.0, 50.0))
  inspector.press([:b, :home])
  _ = inspector.handle(
    each(:key(:enter), :key(:right_bracket), :pointer_down(Pixel { x: 600.0, y: 50.0 }))
  )
  before = (inspector.ranges(), inspector.shown())
  for key in [Key.b, Key.left_bracket, Key.right_bracket, Key.m, Key.delete] {
    expect inspector.handle(:key(key)) == :ignored
  }

  expect (inspector.ranges(), inspector.shown()) == before and inspector.active_brush() == id
}

test "M moves a brush as far as the crosshair goes from its first point" {
  var inspector = inspect_days()
  inspector.zoom((0.0, 90.0), each((0.0, 900.0), (900.0, 0.0)))
  id = inspector.add_brush(between(10.0, 16.0))
  inspector.press([:b, :m])
  expect inspector.shown() == (0, 10)
  inspector.press([:page_down])
  expect inspector.handle(:key(:enter)) == :brush_changed(id)
  expect inspector.ranges() == [(19.0, 25.0)]
}

test "on a log axis, a brush that M moves keeps its width on the screen" {
  var inspector = inspect([level(50.0, [1.0, 10.0, 100.0, 1e3, 1e4])])
  inspector.set_axes(Axes { ..plain_axes(), x: Axis((1.0, 1e4), (0.0, 900.0), :log) })
  _ = inspector.add_brush(between(10.0, 100.0))
  inspector.press([:b, :m, :right, :enter])
  expect inspector.ranges() == [(100.0, 1e3)]
}

test "M moves a brush by a tiny part of a pixel, in view or not" {
  var inspector = inspect([level(50.0, crowded)])
  inspector.zoom((each(0.0, 50.0), 90.0), (0.0, 900.0))
  inspector.press([:home, :right, :enter, :right, :enter, :m, :right, :enter])
  expect inspector.records(inspector.brushes()[0].id) == [[2, 3]]
}

test "a brush that M brings back has its old range, though its edges are near points" {
  var inspector = inspect_days()
  _ = inspector.add_brush(between(10.02, 16.02))
  inspector.press([:b, :m, :right])
  expect inspector.ranges() == [(11.0, 17.0)]
  inspector.zoom((0.0, 5.0))
  expect inspector.ranges() == [(11.0, 17.0)]
  inspector.press([:left])
  expect inspector.handle(:key(:enter)) == :handled and inspector.ranges() == [(10.02, 16.02)]
}

test "the edges of a tiny brush that M takes just out of view land separately, and may swap" {
  var inspector = inspect([level(50.0, [-0.125, 0.0, 50.0])])
  _ = inspector.add_brush(between(49.875, 50.0))
  inspector.press([:b, :m, :home])

  // The low edge is in reach of the point in view, and the high one is exactly on the other.
  expect inspector.ranges() == [(-0.125, 0.0)]
}

test "a brush stays where it was last shown when M would take it beyond its scale" {
  var inspector = inspect([level(50.0, [-1.0, 0.0, 1.0, 10.0, 100.0])])
  inspector.set_axes(Axes { ..plain_axes(), x: Axis((1.0, 1e4), (0.0, 900.0), :log) })
  _ = inspector.add_brush(between(10.0, 100.0))
  inspector.press([:b, :m])
  for record in [2, 1, 0] {
    inspector.press([:left])
    expect inspector.shown() == (0, record) and inspector.ranges() == [(1.0, 10.0)]
  }
}

test "M can't move a brush with an end that has no place, even by a step too small for the scale" {
  var inspector = inspect([level(50.0, [100.0, 1e3]), level(50.0, [100.00000000000001])])
  inspector.set_axes(Axes { ..plain_axes(), x: Axis((1.0, 1e4), (0.0, 900.0), :log) })
  _ = inspector.add_brush(between(0.0, 1001.0))
  inspector.press([:b, :m, each(Key.right, Key.down)])
  expect inspector.ranges() == [(0.0, 1001.0)]
}

test "the caller can ask what the keys hold" {
  var inspector = inspect_days()
  id = inspector.add_brush(between(10.0, 16.0))
  inspector.press([:b, :m])
  expect inspector.key_drag() == KeyDrag { id, action: :moving }
  inspector.press([:escape, :enter])
  expect inspector.key_drag() == KeyDrag { id: inspector.brushes()[1].id, action: :drawing }
  inspector.press_at(130.0)
  expect inspector.is_dragging() and inspector.key_drag() is none
}

test "an edge that the keys take across the other is named for its new side" {
  var inspector = inspect_days()
  id = inspector.add_brush(between(10.0, 11.0))
  (key, inward, edge, other) = each(
    (Key.left_bracket, Key.right, Edge.low, Edge.high),
    (Key.right_bracket, Key.left, Edge.high, Edge.low),
  )
  inspector.press([:b, key])
  for held in [edge, edge, other] {
    expect inspector.key_drag() == KeyDrag { id, action: :resizing(held) }
    inspector.press([inward])
  }
}
