// Presses all across charts with overlapping brushes, and compares what's grabbed with a plain
// reading of the rules. A value is drawn at a whole pixel, so that there are many ties.

import chartbrush { Axes, Axis, BrushPart, Event, Inspector, Options, Pixel, Range }
import /core/fixtures { between }
import ./scenes { Percent, Scene, Tenths, inspect_scene, spot, value_of }

const width = 32

type Value = Int where -4 <= it <= 36
type Reach = Int where 0 <= it <= 6
type Ends = List<(Value, Value)> where it.size <= 6

data Layout { brushes: Ends, reach: Reach, is_reversed: Bool, is_rounded: Bool }

// A part that a press could take. The least rank wins.
data Choice { brush: Int, part: BrushPart, rank: (Bool, F64, Bool, F64, Int) }

fn Layout.pixel_of(self, value: Int) -> F64 {
  F64(if @is_reversed { width - value } else { value })
}

// Whether a press is inside another brush that doesn't overlap this one.
fn Layout.is_in_neighbor(self, low: Int, high: Int, x: F64) -> Bool {
  @brushes.any(((a, b)) => {
    (from, to) = (@pixel_of(a), @pixel_of(b))
    min(from, to) <= x <= max(from, to) and (max(a, b) <= low or high <= min(a, b))
  })
}

// Edges come before bodies. Then it's the nearest, the one whose brush the pointer is in, the
// narrowest on the screen, and the newest.
fn Layout.choices(self, x: F64) -> List<Choice> {
  var choices = List<Choice>()
  if x < 0.0 or x > F64(width) { return choices }
  for brush, (a, b) in @brushes {
    (low, high) = (min(a, b), max(a, b))
    if high < 0 or low > width { continue }
    (from, to) = (@pixel_of(max(low, 0)), @pixel_of(min(high, width)))
    shown = (to - from).abs()
    is_inside = min(from, to) <= x <= max(from, to)
    if is_inside {
      choices.push(Choice { brush, part: :body, rank: (true, 0.0, false, shown, -brush) })
    } else if @is_in_neighbor(low, high, x) {
      continue
    }

    for (part, value) in [(BrushPart.low_edge, low), (BrushPart.high_edge, high)] {
      distance = (@pixel_of(value) - x).abs()
      if not (0 <= value <= width) or distance > F64(@reach) { continue }
      if is_inside and distance > shown / 4.0 { continue }

      // Where both edges are at one pixel, it's the one on the pointer's side.
      is_left = (part == :low_edge) != @is_reversed
      if low == high and is_left != (x < from) { continue }
      choices.push(Choice { brush, part, rank: (false, distance, not is_inside, shown, -brush) })
    }
  }

  choices
}

// A brush that covers the view has no body to drag.
fn Layout.can_drag(self, choice: Choice) -> Bool {
  (a, b) = @brushes[choice.brush]
  choice.part != :body or min(a, b) > 0 or max(a, b) < width
}

// The picture is the same either way, so a press has to take the same part.
fn Layout.value_of(self, value: Int) -> F64 {
  if @is_rounded { 0.7 + F64(value) * 0.1 } else { F64(value) }
}

fn Layout.inspect(self) -> Inspector {
  x = Axis((@value_of(0), @value_of(width)), (@pixel_of(0), @pixel_of(width)))
  var inspector = Inspector([], Axes { x, y: [x] }, Options { edge_reach: F64(@reach) })
  for (a, b) in @brushes { _ = inspector.add_brush(between(@value_of(a), @value_of(b))) }

  inspector
}

test "a press takes the nearest edge, or else the narrowest brush" (layout: Layout) {
  var inspector = layout.inspect()
  brushes = inspector.brushes()
  for half in -2..=2 * width + 2 {
    at = Pixel { x: F64(half) / 2.0, y: 1.0 }
    choices = layout.choices(at.x)
    expected = choices.filter(choice => layout.can_drag(choice)).min_by(choice => choice.rank)
    grab = inspector.grab_at(at)
    expect grab?.brush == expected.map(choice => brushes[choice.brush])
    expect grab?.part == expected?.part
    expect inspector.grab_at(Pixel { ..at, y: -1.0 }) is none

    // A click makes a brush active even if it can't be dragged, and changes no range.
    clicked = choices.min_by(choice => choice.rank).map(choice => brushes[choice.brush].id)
    active = if 0 <= half <= 2 * width { clicked } else { inspector.active_brush() }
    _ = inspector.handle(:pointer_down(at))
    _ = inspector.handle(:pointer_up(at))
    expect inspector.active_brush() == active and inspector.brushes() == brushes
  }
}

test "a press between the edges of a brush that overlaps no other takes that one, on any scale" (
  scene: Scene,
  cuts: List<(Tenths, Bool)>,
) {
  var inspector = inspect_scene(scene) else return
  axis = inspector.axes().x

  // The brushes lie end to end, with some left out. Some have no width.
  sorted = cuts.sorted()
  for i in 1..sorted.size {
    range = between(value_of(sorted[i - 1].0), value_of(sorted[i].0))
    if not sorted[i].1 { _ = inspector.add_brush(range) }
  }

  for brush in inspector.brushes() {
    pixels = axis.pixels_of(brush.range) else continue
    if pixels.low == pixels.high { continue }
    for tenth in 1..10 {
      x = pixels.low + (pixels.high - pixels.low) * F64(tenth) / 10.0
      _ = inspector.handle(:pointer_down(spot(x)))
      _ = inspector.handle(:pointer_up(spot(x)))
      expect inspector.active_brush() == brush.id
    }
  }
}

type Margin = Int where 0 <= it <= 2

test "away from its edges, a drag does what it would without a brush that covers the view" (
  scene: Scene,
  margins: (Margin, Margin),
  drags: List<(Percent, Percent)>,
) {
  var without = inspect_scene(scene) else return
  (a, b) = (value_of(scene.brush.0), value_of(scene.brush.1))
  _ = without.add_brush(between(a, b))

  var covered = copy without
  Range { low, high } = covered.axes().x.values
  cover = between(low - F64(margins.0), high + F64(margins.1))
  id = covered.add_brush(cover)
  for (from, to) in drags {
    (start, end) = (F64(from * scene.width / 100), F64(to * scene.width / 100))
    if start <= 5.0 or start >= F64(scene.width - 5) { continue }
    for event in [Event.pointer_down(spot(start)), :pointer_up(spot(end))] {
      _ = without.handle(event)
      _ = covered.handle(event)
    }

    expect covered.brush_range(id) == cover
    expect covered.brushes().filter(brush => brush.id != id).map(brush => brush.range)
      == without.brushes().map(brush => brush.range)
  }
}
