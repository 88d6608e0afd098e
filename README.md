# chartbrush

This package makes a chart answer when someone points at it or uses the keyboard. It runs a
crosshair, a readout of the values there, and draggable range selections, which are called
*brushes*. You draw the chart yourself, and the package does no input or output. It holds its state
in data values, so that state follows the data when the chart is resized or zoomed.

## Getting started
Add it to a Stet program with `stet add path/to/chartbrush charts/chartbrush`. Then give an
`Inspector` your series and axes, pass it each pointer and key event, and draw what it returns.

```stet
import charts/chartbrush { Axes, Axis, Inspector, Pixel, Series }

fn main() {
  line = Series([:point(0.0, 3.0), :point(2.0, 5.0), :gap, :point(6.0, 4.0), :point(10.0, 8.0)])

  // Each axis is two values, and the two pixels that they're drawn at.
  axes = Axes { x: Axis((0.0, 10.0), (0.0, 500.0)), y: [Axis((0.0, 10.0), (200.0, 0.0))] }
  var inspector = Inspector([line], axes)

  _ = inspector.handle(:pointer_move(Pixel { x: 90.0, y: 100.0 }))
  _ = inspector.handle(:key(:right))
  if inspector.readout() is some(readout) {
    for row in readout.rows {
      Console.print("{row.reading.point.y} in a row at y = {row.top}")  // 4 in a row at y = 111
    }
  }

  _ = inspector.handle(:pointer_down(Pixel { x: 50.0, y: 100.0 }))
  outcome = inspector.handle(:pointer_up(Pixel { x: 350.0, y: 100.0 }))
  if outcome is :brush_changed(id) and inspector.selection(id) is some(selected) {
    Console.print("records {selected[0].map(point => point.record)}")  // records [1, 3]
  }
}
```

A point's `record` is its position in the list that you gave, counting gaps.

These commands run the demo and the checks, from this folder.

```sh
stet run demo/main.stet         # Plays a longer session, with two series, a zoom and a key drag.
stet prove --thorough           # Proves the claims, which takes a few minutes.
stet test --thorough --scripts  # Runs the tests, and times the largest charts.
```

## What you supply
| Call | What it does |
|-|-|
| `Series(samples, y_axis: 0)` | It takes points in order of x, with `:gap` wherever the line breaks. It fails for a value that's out of order or isn't finite. |
| `Axis(values, pixels, scale)` | It maps two values to two pixels, and either pair may run backward. The scale is `:linear`, `:log` or `:custom(forward, inverse)`. |
| `Inspector(series, axes, options)` | It fails if a y axis is missing. `Options` has the row height and the pointer's tolerances. The distances on this page are the defaults. |
| `handle(event)` | It returns `:ignored`, `:handled`, `:brush_changed(id)` or `:brush_removed(id)`, and fails for a position that isn't finite. Keep sending moves and the release while a drag is outside the plot. `Key.from_browser` converts a browser's key names. |
| `set_axes(axes)` | Call it after a resize, a zoom or a pan. |
| `set_series(series)` | It swaps in new data, and keeps the brushes. The crosshair and a key drag stay if the series at the same place in the list still has a point at the crosshair's x. Otherwise the crosshair hides, and that drag is canceled. |
| `add_brush`, `set_brush`, `remove_brush` | They change brushes from code, with a range from `Range.of(a, b)`. Setting or removing a brush cancels a drag of it. |

## What you draw
| Call | What it returns |
|-|-|
| `readout()` | It has the crosshair's point and pixels, and a row for each series that's drawn at its x. A pixel is none if it's out of view. Readings that have no room for a row are in `crowded_out`. |
| `brushes()` | It lists each brush's id and range, oldest first. `axes().x.pixels_of(range)` says where to draw one. |
| `selection(id)` | It gives the points in a brush, ends included, as a slice for each series. |
| `active_brush()` | It names the brush to highlight. |
| `grab_at(pixel)` | It says what a press would grab, so that you can choose a cursor. During a drag, it goes by the brushes as they're shown. |
| `key_drag()` | It names the brush that the keys hold, if any, and says whether they're `:drawing`, `:moving` or `:resizing` its `:low` or `:high` edge. An edge that has crossed the other is named for its new side. |

Rows go from top to bottom by where their points are drawn, or would be if the plot went on. The
keys may take the crosshair out of view, and you can then scroll to follow it. With one y axis, no
scroll or zoom changes the order of the rows.

## What the person does
| Input | Effect |
|-|-|
| Point | The crosshair goes to a point on the closest line, and keeps that line until another is more than 4 pixels closer. After a change of line, it keeps the new one while the pointer is within 4 pixels of where that happened. |
| Drag | A drag draws a brush, moves one by its body, or resizes one by an edge. An edge that comes within half a pixel of a point in view lands on it. A brush that covers the whole view has no body to drag, so a new one can be drawn there, though a click still makes it active. |
| Left, Right, Home, End | The crosshair goes to the neighboring, first or last point of its series. |
| Page Up, Page Down | It goes toward the series' first or last point, by a tenth of its points in view. |
| Up, Down | It goes to the point in the readout's row above or below. Presses one after another are a *run*, and all go by the readout where it began, so they keep their place. A line that has points but no row comes beyond the top or bottom row, at its nearest point. |
| Enter | A brush begins at the crosshair, and then follows the keys that move it. That's a *key drag*, and Enter again lets go. The pointer is ignored meanwhile, but a press cancels it. |
| `[`, `]` | A key drag takes the active brush's left or right edge, from its outermost selected point. |
| M | A key drag takes all of the active brush, from its first selected point. The brush goes as far along the screen as the crosshair does. |
| Escape | A drag is canceled. With no drag, the crosshair hides until the pointer really moves or presses, or a key shows it. |
| B | The next brush becomes active, oldest first. A brush that's clicked or dragged becomes active too. |
| Delete | The active brush is removed. |

NOTES.md has the finer rules.

## Limits
- With several y axes, scrolling may change the order of the rows. If you scroll between presses
  there, Up and Down may miss a line, or fail to undo each other.
- The pointer may pick a line in another pane, if that line is closer.
- The pointer can't pick a line that has no point in view, even where the line crosses the view.
- A custom scale's `inverse` has to be good to a tenth of a pixel, or a brush that's being moved
  stays where it was last shown.
- With five series of a million points each across 1,000 pixels, a pointer move takes two
  milliseconds or less, even in a drag. A key takes a few microseconds, or about ten when it moves a
  brush (test/large.stet). Up or Down takes under a millisecond on a thousand lines with five
  million points in all, however many gaps they have (test/many_lines.stet).

## What's proved
- **Your data is kept.** A series of finite points in order is accepted, with exactly those points.
  A call that an `Inspector` refuses changes nothing.
- **Selections are exact.** One has every point in its brush's range, once and in order, and no
  other. `set_axes` never changes a brush, a selection or the crosshair's point.
- **The readout is true.** It has one reading for each series that's drawn at the crosshair's x, and
  no others. Each is a real point, with no gap between it and the crosshair. Rows never overlap.
- **The pointer keeps to what's drawn.** It never puts the crosshair out of view, or across a gap
  from its own x. Within a tenth of a pixel of a point, it may count as at that point's x.
- **The crosshair settles.** After a move changes its line, moves over the plot within 4 pixels of
  that spot don't change it again, unless its point would be across a gap or out of view. Once
  Escape hides it, moves to where the pointer rests don't bring it back.
- **The keys reach everything.** The arrow keys reach any point, and if Up or Down moves the
  crosshair, the other straight afterward puts it back. With Enter, they brush from any point to any
  other. Between presses, the axes have to stay the same, or have one y axis that isn't turned over.
  For brushing, the x axis has to stay the same too, and the brush may go beyond those points by
  rounding. That's at most the values in a tenth of an average pixel, or a few floats.
- **Up and Down follow the rows** of the readout where their run began, even after a zoom.
- **New data keeps the crosshair** exactly if its series still has a point at that x. It changes no
  brush, except that hiding the crosshair cancels a key drag.
- **A drag changes only the brush that it holds,** and a canceled one changes no brush. A press
  inside one brush takes another that it's outside only if the two overlap.
- **A brush can be put back.** It's exactly as it was if the pointer brings an edge back to where it
  pressed, on the same x axis, or if the keys bring the crosshair back to where they took hold.
- **Changes are reported.** An event makes a lasting change to a brush exactly when `handle` says
  so.

The claims in the code say more, and the laws about several calls are in proved.stet. Those about a
whole drag start with no other under way. The proofs trust the standard library's sort, and don't
cover the functions of a custom scale. A few internal assumptions are checked at run time, and would
panic, so the proofs cover the calls that get past those.

## What's only tested
- **The arithmetic of pixels.** That's converting between values and pixels, measuring distances,
  working out a brush's pixels, and which axes are accepted. The proofs take those answers as given.
- **What the pointer picks.** That's whether it picks a point at all, which line and point that is,
  which brush and part a press grabs, and which brush a click makes active.
- **The range that a drag gives,** apart from the cases above. That includes landing on points,
  keeping a moved brush's width, putting back a moved brush or an edge on a changed axis, and doing
  the same in any units, such as timestamps.
- **The layout of the readout.** That's whether a reading is the nearest point, whether the rows are
  in the screen's order, which are kept when they don't all fit, and that they're moved as little as
  possible.
- **Where the keys go.** That's where the page keys, Home, End, `[`, `]` and M take the crosshair,
  which brush B chooses, where a line with no row comes for Up and Down, and what `key_drag()` says
  the keys are doing. It's also which of several equal points the crosshair takes in new data.

The examples are in tests/examples, with a file for each topic. The tests in tests/ play generated
charts and sessions, and compare them with a plain reading of the rules.
