// Mixes Escape with everything else at a few spots, and checks just when a hidden crosshair shows.

import chartbrush { Axes, Axis, Event, Inspector, Key, Pixel, Sample, Series }
import random
import /core/fixtures { level, wholes }

// The last is outside the plot until that's widened.
const spots = [
  Pixel { x: 30.0, y: 50.0 },
  Pixel { x: 31.0, y: 50.0 },
  Pixel { x: 30.0, y: 51.0 },
  Pixel { x: 110.0, y: 50.0 },
]

fn axes_of(width: F64) -> Axes {
  Axes { x: Axis((0.0, 10.0), (0.0, width)), y: [Axis((0.0, 100.0), (0.0, 100.0))] }
}

// An Inspector, where its pointer rests, and whether Escape is keeping its crosshair hidden.
data Model {
  inspector: Inspector,
  pointer: Pixel? = none,
  is_dismissed: Bool = false,
  is_key_drag: Bool = false,
}

fn Model.handle(edit self, event: Event) {
  (was_hidden, was_dragging) = (@inspector.readout() is none, @inspector.is_dragging())
  outcome = @inspector.handle(event)
  match event {
    :pointer_move(at) if @is_dismissed and at == @pointer => expect outcome == :ignored
    :pointer_up(_) if not was_dragging or @is_key_drag => {}
    :pointer_move(at) | :pointer_down(at) | :pointer_up(at) => {
      @pointer = at
      @is_dismissed = false

      // The crosshair then shows as it would if there had never been an Escape.
      var fresh = Inspector(copy @inspector.series(), copy @inspector.axes())
      _ = fresh.handle(:pointer_move(at))
      if was_hidden { expect @inspector.focus == fresh.focus }
    }
    :pointer_leave | :pointer_cancel => {
      @pointer = none
      @is_dismissed = false
    }
    :key(:escape) => if not was_hidden and not was_dragging { @is_dismissed = true }
    :key(:delete | :b) => {}
    :key(:enter) => {
      expect (@inspector.readout() is none) == was_hidden
      if not was_dragging { @is_key_drag = true }
    }
    :key(:left_bracket | :right_bracket | :m) => if outcome == :handled {
      expect @inspector.readout() is not none
      @is_dismissed = false
      @is_key_drag = true
    }
    :key(_) => if not @inspector.series()[0].points.is_empty() {
      expect @inspector.readout() is not none
      @is_dismissed = false
    }
  }

  if event is :pointer_down(_) or not @inspector.is_dragging() { @is_key_drag = false }
}

test "Escape hides the crosshair until the pointer moves or presses, or a key shows it" (
  seed: u64,
) {
  var rng = random.new(seed)
  var model = Model { inspector: Inspector([Series(level(50.0, wholes(0, 10)))], axes_of(100.0)) }
  var at = spots[0]
  for _ in 0..500 {
    // The pointer mostly rests.
    if rng.below(4) == 0 { at = spots[rng.below(spots.size)] }
    match rng.below(16) {
      0..=3 => model.handle(:pointer_move(at))
      4..=6 => model.handle(:key(:escape))
      7 | 8 => model.handle(:key(Key.all[rng.below(Key.all.size)]))
      9 => model.handle(:pointer_down(at))
      10 => model.handle(:pointer_up(at))
      11 => model.handle(:pointer_leave)
      12 => model.handle(:pointer_cancel)
      13 => model.inspector.set_axes(axes_of(F64(100 + 20 * rng.below(2))))
      else => {
        xs = if rng.below(3) == 0 { List<F64>() } else { wholes(0, 10) }
        model.inspector.set_series([Series(level(F64(50 + rng.below(2)), xs))])
      }
    }

    if model.is_dismissed { expect model.inspector.readout() is none }
  }
}
