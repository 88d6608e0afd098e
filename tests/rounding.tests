// Evenly spaced readings look the same in any units, so they have to behave the same, however those
// units are rounded. The answers here come from whole numbers of pixels, and not from the axis.

import chartbrush { Axes, Axis, BrushId, Inspector, Key, Options, Pixel, Range, Sample, Series }
import /core/fixtures { between, level }

table Units    | first: F64 | step: F64 {
  days         | 0.0        | 1.0
  tenths       | -3.0       | 0.1
  centiseconds | 1.8e9      | 0.01
  milliseconds | 1.8e9      | 0.001
  whole_millis | 1.8e12     | 1.0
  whole_nanos  | 1.8e18     | 1e6
  decades      | 0.0        | 0.2  // These are exponents, on a log axis.
}

type Spacing = Int where 6 <= it <= 20
type Last = Int where 12 <= it <= 100
type Left = Int where 0 <= it <= 60

// Readings 0 to `last` are in view, `spacing` pixels apart.
data Grid { units: Units, spacing: Spacing, last: Last, left: Left, is_reversed: Bool }

// How many more readings there are beyond each end of the view.
const beyond = 5

fn Grid.value(self, reading: Int) -> F64 {
  position = @units.first + F64(reading) * @units.step
  if @units == :decades { F64(10).pow(position) } else { position }
}

fn Grid.pixel(self, reading: Int, offset: F64 = 0.0, y: F64 = 50.0) -> Pixel {
  steps = if @is_reversed { @last - reading } else { reading }
  Pixel { x: F64(@left + steps * @spacing) + offset, y }
}

fn Grid.axes(self, pan: Int = 0) -> Axes {
  values = (@value(pan), @value(pan + @last))
  x = Axis(values, (@pixel(0).x, @pixel(@last).x), if @units == :decades { :log } else { :linear })
  Axes { x, y: [Axis((0.0, 100.0), (0.0, 100.0))] }
}

fn Grid.values(self) -> List<F64> {
  List.filled_by(@last + 1 + 2 * beyond, i => @value(i - beyond))
}

fn Grid.range(self, first: Int, last: Int) -> Range { between(@value(first), @value(last)) }

// Expects a brush to have just these readings, in every series.
fn check_selected(inspector: Inspector, id: BrushId, first: Int, last: Int) {
  for points in inspector.selection(id) else panic("the brush is missing") {
    expect points.map(point => point.record - beyond)
      == List.filled_by(last - first + 1, i => first + i)
  }
}

test "a week that's moved by whole readings, to within half a pixel, is still a week" (grid: Grid) {
  var inspector = Inspector([Series(level(50.0, grid.values()))], grid.axes())
  id = inspector.add_brush(grid.range(3, 9))
  _ = inspector.handle(:pointer_down(grid.pixel(6)))
  for middle in 0..=grid.last {
    is_in_view = 3 <= middle <= grid.last - 3
    for offset in [-0.5, 0.0, 0.5] {
      if offset != 0.0 and not is_in_view { continue }
      _ = inspector.handle(:pointer_move(grid.pixel(middle, offset)))
      check_selected(inspector, id, middle - 3, middle + 3)
    }

    // A little further, and one edge has left its reading out.
    if is_in_view {
      _ = inspector.handle(
        :pointer_move(grid.pixel(middle, if grid.is_reversed { -0.6 } else { 0.6 }))
      )
      check_selected(inspector, id, middle - 2, middle + 3)
    }
  }
}

test "a brush that's brought back to its reading after a pan has its old range" (grid: Grid) {
  var inspector = Inspector([], grid.axes())
  id = inspector.add_brush(grid.range(3, 9))
  for pan in -5..=5 {
    inspector.set_axes(grid.axes())
    _ = inspector.handle(:pointer_down(grid.pixel(6, 1.0)))
    inspector.set_axes(grid.axes(pan))
    expect inspector.handle(:pointer_up(grid.pixel(6 - pan, 1.0))) == :handled
    expect inspector.brush_range(id) == grid.range(3, 9)
  }
}

// How many pixels from an edge a press is.
type Beside = Int where -5 <= it <= 5

test "an edge that's grabbed from beside it lands on each reading, and on the axis's ends" (
  grid: Grid,
  beside: Beside,
) {
  // The readings at the ends are left out, so that no point pulls the edge there.
  xs = grid.values().filter(x => x != grid.value(0) and x != grid.value(grid.last))
  var inspector = Inspector([Series(level(50.0, xs))], grid.axes())
  id = inspector.add_brush(grid.range(3, 9))
  for (edge, anchor) in [(3, 9), (9, 3)] {
    _ = inspector.handle(:pointer_down(grid.pixel(edge, F64(beside))))
    for reading in 0..=grid.last {
      _ = inspector.handle(:pointer_move(grid.pixel(reading, F64(beside))))
      expect inspector.brush_range(id) == grid.range(anchor, reading)
    }

    _ = inspector.handle(:pointer_cancel)
  }
}

test "an edge that's put back after a pan has its old value" (grid: Grid, beside: Beside) {
  var inspector = Inspector([], grid.axes())
  id = inspector.add_brush(grid.range(6, 11))
  for pan in -5..=5 {
    inspector.set_axes(grid.axes())
    _ = inspector.handle(:pointer_down(grid.pixel(6, F64(beside))))
    inspector.set_axes(grid.axes(pan))
    expect inspector.handle(:pointer_up(grid.pixel(6 - pan, F64(beside)))) == :handled
    expect inspector.brush_range(id) == grid.range(6, 11)
  }
}

type Nudge = Int where -2 <= it <= 2

// A value as another way of computing it might have rounded it.
fn nudged(value: F64, floats: Nudge) -> F64 {
  var moved = value
  for _ in 0..floats.abs() { moved = moved.nextafter(F64(floats) * F64.infinity()) }
  moved
}

test "series that round their readings differently have the same ones selected" (
  grid: Grid,
  nudges: [Nudge; 5],
) {
  xs = grid.values()
  others = List.filled_by(xs.size, i => nudged(xs[i], nudges[i % 5]))
  var inspector = Inspector([Series(level(50.0, xs)), Series(level(50.0, others))], grid.axes())

  // The edges stay off the axis's ends, where no point is landed on.
  for middle in 5..=grid.last - 5 {
    for way in [1, -1] {
      // This draws a brush, moves it, and resizes each edge. It's then all done in a mirror.
      for (from, to, a, b) in [(-2, 2, -2, 2), (0, 1, -1, 3), (-1, -3, -3, 3), (3, 4, -3, 4)] {
        _ = inspector.handle(:pointer_down(grid.pixel(middle + way * from)))
        _ = inspector.handle(:pointer_up(grid.pixel(middle + way * to)))
        ends = [middle + way * a, middle + way * b].sorted()
        check_selected(inspector, inspector.brushes()[0].id, ends[0], ends[1])
      }

      // An edge that has crossed the other takes in its readings too.
      _ = inspector.handle(:pointer_down(grid.pixel(middle + way * 4)))
      _ = inspector.handle(:pointer_up(grid.pixel(middle - way * 4)))
      for points in inspector.selection(inspector.brushes()[0].id) else panic("it's missing") {
        expect points.any(point => point.record - beyond == middle - way * 4)
      }

      _ = inspector.handle(:key(:delete))
    }
  }
}

test "the keys draw, move and resize by whole readings, in view or not, however they're rounded" (
  grid: Grid,
  nudges: [Nudge; 5],
) {
  xs = grid.values()
  others = List.filled_by(xs.size, i => nudged(xs[i], nudges[i % 5]))
  (ahead, back) = if grid.is_reversed { (Key.left, Key.right) } else { (Key.right, Key.left) }
  take_high: Key = if grid.is_reversed { :left_bracket } else { :right_bracket }
  var inspector = Inspector([Series(level(50.0, xs)), Series(level(50.0, others))], grid.axes())
  _ = inspector.handle(:key(:home))
  for first in -beyond..=grid.last + beyond - 4 {
    for (keys, low, high) in [
      ([Key.enter, ahead, ahead], 0, 2),
      ([Key.m, ahead, :down], 1, 3),
      ([take_high, ahead, :up], 1, 4),
    ] {
      for key in keys { _ = inspector.handle(:key(key)) }
      :brush_changed(id) = inspector.handle(:key(:enter)) else panic("nothing changed")
      check_selected(inspector, id, first + low, first + high)
    }

    for key in [:delete, back, back, back] { _ = inspector.handle(:key(key)) }
  }
}

type Reach = Int where 0 <= it <= 5

fn index_at(edit inspector: Inspector, at: Pixel) -> Size? {
  _ = inspector.handle(:pointer_move(at))
  inspector.focus?.index
}

test "the pointer snaps exactly as far as the caller said, to every reading" (
  grid: Grid,
  reach: Reach,
) {
  snap = F64(reach)
  for reading in 1..grid.last {
    column = Series([10.0, 50.0, 90.0].map(y => Sample.point(grid.value(reading), y)))
    var inspector = Inspector([column], grid.axes(), Options { snap })
    for side in [-1.0, 1.0] {
      expect index_at(edit inspector, grid.pixel(reading, side * snap)) == 1
      expect index_at(edit inspector, grid.pixel(reading, side * (snap + 0.1))) is none
    }
  }
}

test "both sides of a jump are picked from its own pixel, and only one from beside it" (
  grid: Grid,
) {
  ahead = if grid.is_reversed { -0.1 } else { 0.1 }
  for reading in 1..grid.last {
    x = grid.value(reading)
    var inspector = Inspector([Series([:point(x, 10.0), :gap, :point(x, 90.0)])], grid.axes())
    for index, y in [10.0, 90.0] {
      expect index_at(edit inspector, grid.pixel(reading, 0.0, y)) == index
      expect index_at(edit inspector, grid.pixel(reading, -ahead, y)) == 0
      expect index_at(edit inspector, grid.pixel(reading, ahead, y)) == 1
    }
  }
}

test "an edge is grabbed from exactly as far as the caller said, at every reading" (
  grid: Grid,
  reach: Reach,
) {
  outward = if grid.is_reversed { 1.0 } else { -1.0 }
  edge_reach = F64(reach)
  for reading in 1..grid.last {
    var inspector = Inspector([], grid.axes(), Options { edge_reach })
    _ = inspector.add_brush(grid.range(reading, grid.last))
    expect inspector.grab_at(grid.pixel(reading, outward * edge_reach))?.part == :low_edge
    expect inspector.grab_at(grid.pixel(reading, outward * (edge_reach + 0.1))) is none
  }
}
