// Plays generated sessions of keys, with zooms, new data and a stray pointer, and compares the
// brushes with a plain reading of the rules.

import chartbrush { Brush, BrushId, Event, Inspector, Key, Outcome, PointId, Range }
import random
import /core/fixtures { between }
import ./scenes { Scene, brink, has_landed, inspect_scene, spot, value_of }

// A key drag: the key that began it, its brush and the crosshair's x then, and the range shown now.
data Held { key: Key, brush: Brush, home: F64, is_low: Bool, shown: Range }

data Model {
  inspector: Inspector,
  view: Scene,  // The scene that the axes are from.
  brushes: List<Brush> = [],
  active: BrushId? = none,
  held: Held? = none,
}

fn Model.x(self) -> F64? { @inspector.readout()?.crosshair.point.x }

fn Model.press(edit self, key: Key) {
  (from, from_x) = (@inspector.focus, @x())
  outcome = @inspector.handle(:key(key))
  match key {
    :left | :right | :up | :down | :home | :end | :page_up | :page_down => {
      if key is :page_up | :page_down and from is some(id) { @check_page(key, id) }
      if @x() is some(x) and x != from_x { @follow(x) }
    }
    :left_bracket | :right_bracket | :m if @held is none => @take_hold(key, from, outcome)
    :escape if @held is none => {}
    else => {
      expect outcome == @act(key)
      expect @inspector.focus == from
    }
  }
}

fn Model.check_page(self, key: Key, from: PointId) {
  points = @inspector.series()[from.series].points
  step = max(points.count(point => @inspector.axes().x.values.has(point.x)) / 10, 1)
  index = (from.index + if key == :page_up { -step } else { step }).clamp(0, points.size - 1)
  expect @inspector.focus == PointId { ..from, index }
}

// What a key does, of those that leave the crosshair where it is.
fn Model.act(edit self, key: Key) -> Outcome {
  if @held is some(held) {
    if key is not (:enter | :escape) { return :ignored }
    @held = none
    if key == :escape { return :handled }

    brush = Brush { id: held.brush.id, range: held.shown }
    @active = brush.id
    if @brushes.has(brush) { return :handled }
    if @position(brush.id) is some(at) { @brushes[at] = brush } else { @brushes.push(brush) }
    return :brush_changed(brush.id)
  }

  if key == :enter and @x() is some(x) {
    id = @inspector.key_drag()?.id else panic("no brush was begun")
    expect @position(id) is none
    range = between(x, x)
    @held = Held { key, brush: Brush { id, range }, home: x, is_low: false, shown: range }
    :handled
  } else if key == :b and not @brushes.is_empty() {
    @active = (@brushes.get((@position(@active) else -1) + 1) else @brushes[0]).id
    :handled
  } else if key == :delete and @position(@active) is some(at) {
    @active = none
    :brush_removed(@brushes.remove(at).id)
  } else {
    :ignored
  }
}

fn Model.position(self, id: BrushId?) -> Int? { @brushes.find_where(brush => brush.id == id) }

fn Model.take_hold(edit self, key: Key, from: PointId?, outcome: Outcome) {
  brush = @position(@active).map(at => @brushes[at])
  var selected = List<PointId>()
  for series, line in @inspector.series() {
    for index, point in line.points {
      if brush?.range.has(point.x) == true { selected.push(PointId { series, index }) }
    }
  }

  if selected.is_empty() {
    expect outcome == :ignored and @inspector.focus == from
    return
  }

  axis = @inspector.axes().x
  is_low_on_left = axis.project(axis.values.low) < axis.project(axis.values.high)
  is_low = key == :m or (key == :left_bracket) == is_low_on_left
  series = (selected.first_where(id => id.series == from?.series) else selected[0]).series
  on_line = selected.filter(id => id.series == series)
  expect outcome == :handled
  expect @inspector.focus == if is_low { on_line.first() } else { on_line.last() }

  taken = brush else panic("it selects a point")
  home = @x() else panic("the crosshair is on it")
  @held = Held { key, brush: taken, home, is_low, shown: taken.range }
}

fn Model.follow(edit self, x: F64) {
  held = @held else return
  original = held.brush.range
  shown = if x == held.home {
    original
  } else if held.key == :m {
    @check_move(held, x)
  } else {
    between(if held.is_low { original.high } else { original.low }, x)
  }

  @held = Held { ..held, shown }
}

// Checks the range of a brush that's been moved with the crosshair, and returns it.
fn Model.check_move(self, held: Held, x: F64) -> Range {
  axis = @inspector.axes().x
  shown = @inspector.brush_range(held.brush.id) else panic("the brush is missing")
  shift = axis.project(x) - axis.project(held.home)
  low = axis.project(held.brush.range.low) + shift
  high = axis.project(held.brush.range.high) + shift

  // A reciprocal scale places an end that's below 0 too, on the other side of its limit.
  side = if @view.spread == :reciprocal and held.brush.range.low < 0.0 { -1.0 } else { 1.0 }
  room = min(side * @view.room_at(axis, low), @view.room_at(axis, high))

  // After a change of scale, an end may have no place at all, as one below 0 has none on a log
  // scale.
  if not low.is_finite() or not high.is_finite() or room < -brink {
    expect shown == held.shown
  } else if room > brink {
    // So far out that floats are a tenth of a pixel apart, an inverse may not be good enough to
    // move.
    if 8.0 * F64.epsilon() * max(low.abs(), high.abs()) > 0.1 and shown == held.shown {
      return shown
    }

    // The edges land separately, so those of a brush that's under a pixel wide may change places.
    expect [(low, high), (high, low)].any(
      ((a, b)) => has_landed(@inspector, shown.low, a) and has_landed(@inspector, shown.high, b)
    )
  }

  shown
}

fn Model.check(self) {
  var brushes = copy @brushes
  if @held is some(held) {
    brush = Brush { id: held.brush.id, range: held.shown }
    if @position(brush.id) is some(at) { brushes[at] = brush } else { brushes.push(brush) }
  }

  expect @inspector.brushes() == brushes and @inspector.active_brush() == @active
  expect @inspector.key_drag()?.id == @held?.brush.id
  expect @inspector.is_dragging() == (@held is not none)
}

test "brushes follow the keys, whatever comes between them" (
  scene: Scene,
  other: Scene,
  seed: u64,
) {
  scenes = [scene, other]
  charts = [inspect_scene(scene) else return, inspect_scene(other) else return]
  var model = Model { inspector: charts[0], view: scene }
  for (a, b) in [scene.brush, other.brush] {
    range = between(value_of(a), value_of(b))
    model.brushes.push(Brush { id: model.inspector.add_brush(range), range })
  }

  var rng = random.new(seed)
  for _ in 0..200 {
    which = rng.below(2)
    match rng.below(20) {
      0 => {
        model.inspector.set_axes(copy charts[which].axes())
        model.view = scenes[which]
      }
      1 => {
        model.inspector.set_series(copy charts[which].series())
        if model.inspector.focus is none { model.held = none }
      }
      2 | 3 => {
        at = spot(F64(rng.below(scene.width)))
        events = [Event.pointer_move(at), :pointer_up(at), :pointer_leave, :pointer_cancel]
        before = model.inspector.focus
        outcome = model.inspector.handle(events[rng.below(events.size)])
        if model.held is not none {
          expect outcome == :ignored and model.inspector.focus == before
        }
      }
      else => model.press(Key.all[rng.below(Key.all.size)])
    }

    model.check()
  }
}
