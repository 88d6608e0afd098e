# chartbrush

A crosshair, keyboard navigation and draggable range selections (*brushes*) for a chart that you
draw yourself. Give an `Inspector` your series and axes, pass it pointer and key events, and draw
what it returns. It holds its state in data values, so that state follows the data when the chart is
resized or zoomed. It does no input or output.

Add it to a Stet program with `stet add path/to/chartbrush charts/chartbrush`.

```stet
import charts/chartbrush { Axes, Axis, Inspector, Pixel, Series }

fn main() {
  line = Series([:point(0.0, 3.0), :point(2.0, 5.0), :gap, :point(6.0, 4.0), :point(10.0, 8.0)])

  // Each axis is two values, and the two pixels that they're drawn at.
  axes = Axes { x: Axis((0.0, 10.0), (0.0, 500.0)), y: [Axis((0.0, 10.0), (200.0, 0.0))] }
  var inspector = Inspector([line], axes)

  _ = inspector.handle(:pointer_move(Pixel { x: 90.0, y: 100.0 }))
  _ = inspector.handle(:key(:right))
  if inspector.readout() is some(readout) {
    for row in readout.rows {
      Console.print("{row.reading.point.y} in a row at y = {row.top}")  // 4 in a row at y = 111
    }
  }

  _ = inspector.handle(:pointer_down(Pixel { x: 50.0, y: 100.0 }))
  outcome = inspector.handle(:pointer_up(Pixel { x: 350.0, y: 100.0 }))
  if outcome is :brush_changed(id) and inspector.selection(id) is some(selected) {
    Console.print("records {selected[0].map(point => point.record)}")  // records [1, 3]
  }
}
```

A point's `record` is its position in the list that you gave, counting gaps. demo/main.stet is a
longer session with two series, a resize of a brush, a zoom and a key drag.

## What you supply
| Call | What it's for |
|-|-|
| `Series(samples, y_axis: 0)` | Points in order of x, with `:gap` wherever the line breaks. It fails for a value that's out of order or isn't finite. |
| `Axis(values, pixels, scale)` | The scale is `:linear`, `:log` or `:custom(forward, inverse)`. Either pair may run backward. A custom `inverse` has to be good to a tenth of a pixel, or a brush that's being moved stays where it was last shown. |
| `Inspector(series, axes, options)` | `Options` has the row height and the pointer's tolerances, in pixels. |
| `handle(event)` | Returns `:ignored`, `:handled`, `:brush_changed(id)` or `:brush_removed(id)`. Keep sending moves and the release while a drag is outside the plot. |
| `set_axes(axes)` | Call it after a resize, a zoom or a pan. |
| `set_series(series)` | Swaps in new data, and keeps the brushes. The crosshair and a key drag stay if the series at the same place in the list still has a point at the crosshair's x. |
| `add_brush`, `set_brush`, `remove_brush` | Change brushes from code, with a range from `Range.of(a, b)`. |

## What you draw
| Call | What it returns |
|-|-|
| `readout()` | The crosshair's point and pixels, and a row for each series that's drawn at its x. A pixel is none if it's out of view. Readings that have no room for a row are in `crowded_out`. |
| `brushes()` | Each brush's id and range. `axes().x.pixels_of(range)` says where it goes. |
| `selection(id)` | The points in a brush, ends included, as a slice for each series. |
| `active_brush()`, `grab_at(pixel)` | The brush to highlight, and what a press would grab, for the cursor. During a drag, `grab_at` goes by the brushes as they're shown. |
| `key_drag()` | The brush that the keys hold, if any, and whether they're `:drawing`, `:moving` or `:resizing` its `:low` or `:high` edge. An edge that has crossed the other is named for its new side. |

## What the person does
| Input | Effect |
|-|-|
| Point | The crosshair goes to a point on the closest line, and keeps that line until another is more than 4 pixels closer. After a change of line, it keeps the new one while the pointer is within 4 pixels of where that happened. |
| Drag | Draws a brush, moves one by its body, or resizes one by an edge, which keeps its distance from the pointer. An edge that comes within half a pixel of a point in view lands on it. A brush or an edge that's put back is exactly as it was. A brush that covers the whole view has no body to drag, so a new one can be drawn there, though a click still makes it active. |
| Left, Right, Home, End | The neighboring, first or last point of the series. `Key.from_browser` converts a browser's key names. |
| Page Up, Page Down | Toward the series' first or last point, by a tenth of its points in view. |
| Up, Down | The point in the readout's row above or below. Presses one after another are a *run*, and all go by the readout where it began, so they keep their place. A line that has points but no row comes beyond the top or bottom row, at its nearest point. |
| Enter | Begins a brush at the crosshair, which then follows the keys that move it. That's a *key drag*. Enter again lets go. The pointer is ignored meanwhile, but a press cancels it. |
| `[`, `]` | Begins a key drag of the active brush's left or right edge, from its outermost selected point. |
| M | Begins a key drag of all of the active brush, from its first selected point. It goes as far along the screen as the crosshair does. |
| Escape | Cancels a drag, or else hides the crosshair until the pointer really moves or presses, or a key shows it. |
| B | Makes the next brush active, oldest first. A brush that's clicked or dragged becomes active too. |
| Delete | Removes the active brush. |

Rows go from top to bottom by where their points are drawn, or would be if the plot went on. With one
y axis, no scroll or zoom changes that order, so you can scroll to follow the crosshair. **With several
y axes, scrolling may change it.** If you scroll between presses there, Up and Down may miss a line, or
fail to undo each other.

With five series of a million points each across 1,000 pixels, a pointer move takes two
milliseconds or less, even in a drag, and a key a few microseconds, or about ten when it moves a
brush (test/large.stet). Up or Down takes under a millisecond on a thousand lines with five million
points in all, however many gaps they have (test/many_lines.stet).

## What's proved
**Your data**
- A series of finite points in order is accepted, and has exactly the points that you gave. An
  `Inspector` refuses series and axes only for a missing y axis, and an event only for a position that
  isn't finite. A call that's refused changes nothing.
- An axis has the view and the pixels that you gave. Which axes `Axis` accepts is only tested.
- A new `Inspector` has your series, axes and options, and no brush. No call changes the options.
- `set_axes` changes no brush, no selection, and not the crosshair's point.
- `set_series` changes no axis, and keeps the crosshair exactly if its series still has a point at
  that x. It takes one with the same y, or else the last. Which of several with that y is only tested.
  It changes no brush and ends no drag, except that hiding the crosshair cancels a key drag.

**The crosshair**
- The pointer never puts it on a point that's out of view, or on the far side of a gap from the
  pointer's x. A pointer within a tenth of a pixel of a point may count as at that point's x. That a
  point is picked at all, which one, and turning the pixel into a value are only tested.
- Every pointer event places or hides it, except for these, which leave it alone: a release with no
  drag under way, anything but a real move over the plot once the keys have placed it, and anything
  but a press during a key drag.
- Once a move has changed the crosshair's line, more moves over the plot within the margin
  (`stickiness`) of that spot don't change it again, unless its point would be across a gap or out of
  view.
- When a line is picked afresh, the crosshair's line is kept unless another is closer by more than
  the margin, and otherwise the closest is chosen. That's proved of the choice alone. Giving it the
  right line and margin, and measuring the distances here and in the rule above, are only tested.
- Once Escape has hidden it, it stays hidden and moves to the pointer's resting spot are ignored,
  through any zooms and new data. Nothing else starts that. It ends just when the pointer really moves,
  presses, leaves or is canceled, or a key shows the crosshair. That the pointer then picks a point
  again is only tested.

**The arrow keys**
- From any state, the arrow keys alone reach any point.
- If Up or Down moves the crosshair from a point, the other straight afterward puts it back there.
- Enter and the arrow keys make a new brush from any point to any other. It has both, and goes beyond
  them only by an allowance for rounding. That's at most the values in a tenth of an average pixel, or
  a few floats at the size of that x. That it's usually far smaller, and that points within it are
  taken in, are only tested.

Those three are proved on any axes that stay the same between presses. With one y axis, they're also
proved through any scrolls, zooms and resizes that don't turn that axis over. For the third, the x axis
has to stay the same.

**Up and Down**
- They go to the point in the next row up or down, in the readout of the point where the run began,
  even after a zoom. The readout that's shown by then may have another order. That rows are in the
  order of their points on the screen, the order among those that are crowded out, and that the keys
  don't wrap around are only tested.
- A run ends exactly when the pointer or another key places the crosshair, it's hidden, or new data
  is accepted. The press that shows the crosshair doesn't begin one.
- One run goes through every line that has points, whether or not it has a row. Where a line with no
  row comes in the order, and which point it gives, are only tested.

**The readout**
- It has one reading for each series that's drawn at the crosshair's x, and no others. Each is a real
  point, with no gap between it and the crosshair. That it's the nearest is only tested.
- A reading's pixels are those that its series' own axes give for its point, and each is none exactly
  if that value is out of view. The axes' arithmetic is only tested.
- The crosshair's own reading always has a row. Rows never overlap, and are inside the plot if it's
  tall enough for one. A reading is crowded out only if another row wouldn't fit.

**Brushes**
- A selection has every point in the brush's range, once and in order, and no other. `brushes()`
  lists each brush once, with that range.
- Pointing with no drag under way leaves every brush alone. So do the arrow keys, the page keys, Home
  and End, outside a key drag.
- From inside one brush, `grab_at` names another that the press is outside only if the two overlap.
  That it names a brush at all, which one, and working out a brush's pixels are only tested.
- `grab_at` never names the body of a brush that covers the x axis's view. That a click still makes
  that brush active is only tested.
- A pointer's drag changes only the brush that `grab_at` named, or else a new one, whatever moves,
  keys, zooms and new data come during it. If it's canceled, every brush is as it was before the press.
- If an edge is grabbed, from anywhere in reach, and the pointer comes back sideways to the x that it
  pressed and lets go, every brush is exactly as it was, and no change is reported. Any moves, zooms
  and new data may come between, so long as the x axis is as it was at the press by the time that the
  pointer comes back. Putting an edge back on a changed axis is only tested.
- A press during a drag does to the brushes just what it would after that drag was canceled.
- A release straight after a move to the same spot gives the range that was shown. A release returns
  `:brush_changed` exactly if the range isn't what it was before the press. The only other events that
  make a lasting change are Enter in a key drag, and Delete, which can only remove the active brush.
  Both report it.
- An event that's `:ignored` changes neither a brush nor the crosshair.
- Adding, setting or removing a brush from code does just that, and cancels a drag of that brush
  alone. A new brush never gets an id that's been used.

**Brushing with the keys**
- With no drag under way, Enter begins a key drag exactly if there's a crosshair, and `[`, `]` and M
  exactly if the active brush selects a point. Which point the crosshair goes to is only tested.
- A key drag that's canceled, by Escape, a press or new data, leaves every brush as it was, whatever
  keys, moves, zooms and new data came during it.
- A key drag changes only the brush that it holds. If the crosshair comes back to the x where it took
  hold of an existing brush, that brush has its old range, and Enter reports no change. The range
  elsewhere in a move or a resize is only tested.
- Enter lets go with the range that was shown, makes the brush active, leaves the crosshair, and
  reports a change exactly if the range is new.
- A key drag ignores every pointer event but a press. Any drag ignores B, `[`, `]`, M and Delete, and a
  pointer's drag ignores Enter.
- B changes no brush, and leaves the crosshair alone. Which brush it makes active is only tested.

The laws about several calls are in proved.stet, and those about a whole drag start with no other
under way. The proofs trust the standard library's sort, and don't cover the functions of a custom
scale.

## What's only tested
Generated tests compare each of these with a plain reading of the rules.

| What | Where |
|-|-|
| Which line and point the pointer picks, and when a new line is let go | tests/pointing.tests |
| That the crosshair comes back after Escape, and where | tests/hiding.tests |
| What a press grabs where brushes overlap, lie side by side or cover the view, and which brush a click makes active | tests/pressing.tests |
| The range from drawing, or from resizing through a zoom, and what counts as a click | tests/stretching.tests |
| The range from a move, that it keeps its width and stays within its scale, how good an inverse has to be, and that a point on a moved edge is selected | tests/moving.tests |
| Where the page keys, `[`, `]` and M take the crosshair, which brush B chooses, and the range all through a key drag | tests/keys.tests |
| That landing, putting back, snapping, grabbing and key drags are the same in any units, including timestamps | tests/rounding.tests |
| Which point a reading shows, the order of rows and of brushes, and that a shaking hand settles, in sessions with zooms, new data, brushes from code and two y axes | tests/sessions.tests |
| Where Up and Down go all through a run, with crowded rows, ties and lines that have no row | tests/sessions.tests |
| That the rows, Up and Down go by height through any scroll of one y axis, on extreme values too | tests/scrolling.tests |
| That rows are moved apart as little as possible | core/spacing.tests |

Examples test the conversion between values and pixels, where each key takes the crosshair, what
`key_drag()` says the keys are doing, and which rows are kept when they don't all fit.

A few internal assumptions are checked at run time, and would panic. The proofs cover the calls that
get past those.
