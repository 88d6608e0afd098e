// Runs each kind of event on five series of a million points, and prints how long it takes.

import chartbrush { Axes, Axis, Event, Inspector, Pixel, Range, Sample, Series }

const size = 1_000_000

fn wave(phase: Int) -> Series {
  Series(List.filled_by(size, i => {
    if i % 100_000 == 99_999 {
      Sample.gap
    } else {
      Sample.point(F64(i), (F64(i + phase * 9000) / 7000.0).sin())
    }
  }))
}

// Lone points with a gap after each. No two of these series share an x.
fn dots(phase: Int) -> Series {
  Series(List.filled_by(2 * size, i => {
    if i % 2 == 0 {
      Sample.point(F64(i / 2) + F64(phase) / 8.0, F64(phase) / 8.0)
    } else {
      :gap
    }
  }))
}

// Handles the events, and asks after each for all that a chart would draw.
fn time(label: Str, edit inspector: Inspector, events: [Event]) {
  start = Clock.monotonic()
  for event in events {
    _ = inspector.handle(event)
    if inspector.readout() is none { panic("{label}: the crosshair is missing") }
    for brush in inspector.brushes() { _ = inspector.selection(brush.id) }
  }

  Console.print("{label}: {(Clock.monotonic() - start) / events.size} each")
}

fn main() {
  start = Clock.monotonic()
  axes = Axes { x: Axis((0.0, F64(size)), (0.0, 1000.0)), y: [Axis((-1.0, 1.0), (400.0, 0.0))] }
  var inspector = Inspector(List.filled_by(5, phase => wave(phase)), axes)
  Console.print("loading: {Clock.monotonic() - start}")

  sweep = List.filled_by(1000, x => Event.pointer_move(Pixel { x: F64(x + 1), y: 200.0 }))
  time("hovering", edit inspector, sweep)
  time("dragging", edit inspector, [Event.pointer_down(Pixel { x: 0.0, y: 200.0 })] + sweep)
  time("keys", edit inspector, [Event.key(:home)] + List.filled(size, Event.key(:right)))

  if inspector.readout()?.crosshair.point.record != size - 2 { panic("the keys missed the end") }
  selected = inspector.selection(inspector.brushes()[0].id) else panic("the brush is missing")
  if selected.any(points => points.size != size - 10) { panic("the brush missed some points") }

  _ = inspector.handle(:pointer_cancel)
  id = inspector.add_brush(Range.of(5000.0, 25_000.0) else panic("the ends are finite"))
  grab = Event.pointer_down(Pixel { x: 15.0, y: 200.0 })
  time("moving", edit inspector, [grab] + sweep[..950])
  if inspector.brush_range(id) != Range.of(940_000.0, 960_000.0) {
    panic("an edge missed its point")
  }

  // This grabs the high edge from 2 pixels inside, and takes it across the plot and back.
  _ = inspector.handle(:pointer_cancel)
  grab_edge = Event.pointer_down(Pixel { x: 23.0, y: 200.0 })
  time("resizing", edit inspector, [grab_edge] + sweep + [sweep[22]])
  if inspector.brush_range(id) != Range.of(5000.0, 25_000.0) { panic("the edge wasn't put back") }

  _ = inspector.handle(:pointer_cancel)
  pages = List.filled(11, Event.key(:page_down))
  time("drawing by pages", edit inspector, [Event.key(:home), Event.key(:enter)] + pages)
  if inspector.brushes()[1].range != Range.of(0.0, F64(size - 2)) {
    panic("the pages missed the end")
  }

  // These take the first brush 50,000 points along, and then its high edge as far again.
  _ = inspector.handle(:key(:escape))
  _ = inspector.handle(:key(:b))
  steps = List.filled(50_000, Event.key(:right)) + [Event.key(:enter)]
  time("moving by keys", edit inspector, [Event.key(:m)] + steps)
  time("resizing by keys", edit inspector, [Event.key(:right_bracket)] + steps)

  // The edge has stepped over one gap.
  if inspector.brush_range(id) != Range.of(55_000.0, 125_001.0) { panic("the keys lost count") }

  start_of_run = inspector.focus
  down_and_up = List.filled(4, Event.key(:down)) + List.filled(4, Event.key(:up))
  time("up and down", edit inspector, down_and_up.repeat(1000))
  if inspector.readout()?.rows[0].reading != inspector.readout()?.crosshair {
    panic("the keys missed the top row")
  }

  if inspector.focus?.index != start_of_run?.index { panic("the run lost its place") }

  // None of these lines has a row in another's readout.
  inspector.set_series(List.filled_by(5, phase => dots(phase)))
  time("up and down among dots", edit inspector, [Event.key(:home)] + down_and_up)
  if inspector.focus?.series != 4 { panic("the keys missed the highest dots") }
}
