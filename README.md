# chartbrush

A crosshair, keyboard navigation and draggable range selections (*brushes*) for a chart that you
draw yourself. Give an `Inspector` your series and axes, pass it pointer and key events, and draw
what it returns. It holds its state in data values, so that state follows the data when the chart is
resized or zoomed. It does no input or output.

Add it to a Stet program with `stet add path/to/chartbrush charts/chartbrush`.

```stet
import charts/chartbrush { Axes, Axis, Inspector, Pixel, Series }

fn main() {
  line = Series([:point(0.0, 3.0), :point(2.0, 5.0), :gap, :point(6.0, 4.0), :point(10.0, 8.0)])

  // Each axis is two values, and the two pixels that they're drawn at.
  axes = Axes { x: Axis((0.0, 10.0), (0.0, 500.0)), y: [Axis((0.0, 10.0), (200.0, 0.0))] }
  var inspector = Inspector([line], axes)

  _ = inspector.handle(:pointer_move(Pixel { x: 90.0, y: 100.0 }))
  _ = inspector.handle(:key(:right))
  if inspector.readout() is some(readout) {
    for row in readout.rows {
      Console.print("{row.reading.point.y} in a row at y = {row.top}")  // 4 in a row at y = 111
    }
  }

  _ = inspector.handle(:pointer_down(Pixel { x: 50.0, y: 100.0 }))
  outcome = inspector.handle(:pointer_up(Pixel { x: 350.0, y: 100.0 }))
  if outcome is :brush_changed(id) and inspector.selection(id) is some(selected) {
    Console.print("records {selected[0].map(point => point.record)}")  // records [1, 3]
  }
}
```

A point's `record` is its position in the list that you gave, counting gaps. demo/main.stet is a
longer session with two series, a resize of a brush and a zoom.

## What you supply
| Call | What it's for |
|-|-|
| `Series(samples, y_axis: 0)` | Points in order of x, with `:gap` wherever the line breaks. It fails for a value that's out of order or isn't finite. |
| `Axis(values, pixels, scale)` | The scale is `:linear`, `:log` or `:custom(forward, inverse)`. Either pair may run backward. |
| `Inspector(series, axes, options)` | `Options` has the row height and the pointer's tolerances, in pixels. |
| `handle(event)` | Returns `:ignored`, `:handled`, `:brush_changed(id)` or `:brush_removed(id)`. Keep sending moves and the release while a drag is outside the plot. |
| `set_axes(axes)` | Call it after a resize, a zoom or a pan. |
| `set_series(series)` | Swaps in new data, and keeps the brushes. |
| `add_brush`, `set_brush`, `remove_brush` | Change brushes from code, with a range from `Range.of(a, b)`. |

## What you draw
| Call | What it returns |
|-|-|
| `readout()` | The crosshair's point and pixels, and a row for each series that's drawn at its x. A pixel is none if it's out of view. Readings that have no room for a row are in `crowded_out`. |
| `brushes()` | Each brush's id and range. `axes().x.pixels_of(range)` says where it goes. |
| `selection(id)` | The points in a brush, ends included, as a slice for each series. |
| `active_brush()`, `grab_at(pixel)` | The brush to highlight, and what a press would grab, for the cursor. |

## What the person does
| Input | Effect |
|-|-|
| Point | The crosshair goes to a point on the closest line, and keeps that line until another is more than 4 pixels closer. After a change of line, it keeps the new one while the pointer is within 4 pixels of where that happened. |
| Drag | Draws a brush, moves one by its body, or resizes one by an edge. An edge that comes within half a pixel of a point in view lands on it. |
| Left, Right, Home, End | The neighboring, first or last point of the series. `Key.from_browser` converts a browser's key names. |
| Up, Down | The previous or next series, at its nearest x. |
| Escape | Cancels a drag, or else hides the crosshair. |
| Delete | Removes the brush that was last clicked or dragged. |

With five series of a million points each across 1,000 pixels, a pointer move takes two
milliseconds or less, even in a drag, and a key one or two microseconds (test/large.stet).

## What's proved
- A series that's accepted has exactly the points that you gave.
- The readout shows only real points, each from a line that's drawn at the crosshair's x, with no
  gap between the point and the crosshair. Its rows never overlap.
- A point that's picked for the pointer is in view, and isn't on the far side of a gap from the
  pointer's x value. Turning the pixel into that value is only tested.
- Once a move has changed the crosshair's line, no run of moves over the plot, within the margin of
  that spot, takes it off that line, unless its point would be across a gap or out of view
  (proved.stet).
- When a line is picked afresh, the crosshair's line is kept unless another is closer by more than
  the margin, and otherwise the closest is chosen. Measuring the distances, here and in the rule
  above, is only tested.
- A selection has every point in the brush's range, once and in order, and no other.
- `set_axes` changes no brush, no selection, and not the crosshair's point.
- From any state, the arrow keys alone reach any point (proved.stet).

The proofs trust the standard library's sort, and don't cover the functions of a custom scale.

## What's only tested
Converting between values and pixels, which point is nearest, when a new line is let go, that no
series is missing from the readout, where its rows go, and what each drag, click and other key does.
Generated sessions compare the readout and the selections with a plain reading of the samples, and
check that a shaking hand settles on one line (tests/sessions.tests). Generated moves check that a
point on a moved brush's edge is selected (tests/moving.tests).

A few internal assumptions are checked at run time, and would panic.
