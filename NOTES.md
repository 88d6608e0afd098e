# Notes

## Rules that always hold
1. The readout only shows points that I supplied, with the values that I supplied.
2. Neither the readout nor the pointer reaches across a gap that I marked.
3. A brush gives me every record in its range, and no other.
4. Resizing or zooming never changes what a brush selects, or which point the crosshair is on.
5. The arrow keys get me to every point, even where many share a pixel. With one y axis, that holds
   however I scroll or zoom between presses.
6. While my hand shakes between two spots a pixel apart, the crosshair changes line once at most,
   whatever shape the lines have, unless staying would put it across a gap or out of view. A caller
   who sets `stickiness` under a pixel gives this up.
7. Readout rows never overlap.
8. If I move a brush so that its edge is on a point, that point is selected.
9. If I cancel a drag, or put back what I took, every brush that I had is exactly as it was, and no
   change is reported, whatever points or ends of the axis are near. An edge is back where its old
   value is now drawn, in view, wherever within reach I grabbed it. A moved brush is back when the
   pointer is over the value that it grabbed. Both go by a thousandth of a pixel, plus rounding. A
   key drag is back when the crosshair has exactly the x where it took hold, in any series.
10. A crosshair that I hid with Escape stays hidden until I move the pointer, press it, or use a
    key.
11. With keys alone I can brush from any point to any other, even out of view or within one pixel. I
    get both, and no x beyond them, rounding aside.
12. Between the lines in a readout, Up and Down go in the order that I see. In a run, that's the
    readout where it began, on the axes as they are now, even if the one that's shown has changed.
13. If Down takes me to another line, Up straight afterward puts me back on the very point that I
    left, and the other way round. With one y axis, that holds however I scroll or zoom between
    them.
14. If a brush overlaps no other, a press between its edges takes no other brush.
15. New data never costs me the crosshair or a key drag while its series still has a point at that
    x.

## Other rules
The distances here are the default options.

### Pointing
- Among points within 4 pixels of the pointer's x, the closest is picked, so thin spikes can be
  caught, though never across a gap. With none that near, it's the nearer end of the segment that
  the pointer is above or below. In a gap or past a line's end, only those 4 pixels count.
- A segment with both ends out of view offers no point. But within 4 pixels of its end, the pointer
  may pick the far end of the next segment.
- Distances are to straight lines between points, and only to the part that's in its own axes' view.
  A line with no such part near the pointer's x is as far away as the point that it offers.
- Lines that stay within 4 pixels of each other can't be switched by pointing. Up and Down do that.
- After a change of line, the margin (`stickiness`) is measured straight, and includes its boundary.
  A crosshair that first appears hasn't changed line.
- Where the kept line has no point to offer, the crosshair stays on the one that it has. If that's
  out of view or across a gap, it's picked afresh, and a line that takes over is kept in turn.
- The keeping ends only when the pointer goes beyond the margin or leaves, the crosshair is hidden,
  or a key moves it to another point.
- A crosshair that the pointer placed goes when the pointer leaves. One that keys placed stays until
  Escape, or until the pointer really moves over the plot. An arrow key, a page key, Home or End
  places it even if there's nowhere to go, and so does beginning a key drag.
- Once Escape has hidden the crosshair, moves to the spot where the pointer rests are ignored, even
  after a zoom or new data. That also ends if the pointer leaves or is canceled. An Escape that hid
  nothing neither starts nor ends it.
- After new data, of several points at its x, the crosshair takes the one with the same y whose
  record is closest, or else the last.

### The readout
- A series that has no point at exactly the crosshair's x shows its nearest point by value, on the
  unbroken line that the crosshair crosses. In a gap, or past either end, it has no row.
- A value that's above or below its y axis's view keeps its row, at that edge.
- A value that its scale has no place for is farthest out, and several such go by value. One that a
  reciprocal scale would put beyond the opposite edge counts as having no place.
- Only points at the same height keep the order of their series. With one y axis that means the same
  value, so values that round to one pixel still go by value.
- Turning a y axis over isn't a scroll or a zoom, and reverses the order of its lines.
- Rows are on whole pixels, so an axis's pixels have to be within 2^31 of 0.
- Rows are inside the plot if it's tall enough for one. As many are shown as fit, and those are the
  ones next to the crosshair's. Its own is always shown.

### Moving the crosshair with the keys
- The first arrow or page key shows the first point in the x axis's view, whatever its y, of the
  first series that has one. That press isn't part of a run.
- Left and Right follow the screen, so they swap on a reversed axis. The page keys don't.
- A page counts the points in the x axis's view, and is rounded down, to at least one.
- Up and Down go as if there were room for every row, and don't wrap around.
- A line with no row is entered at its point nearest in x to where the run began. It comes above the
  top row if that point is drawn higher than the top row's, and otherwise below the bottom row.
  Several on one side go in the order that rows would.
- A run ends only when the pointer or another key places the crosshair, even on the same point, when
  it's hidden, and when new data is accepted.

### Brushes and presses
- A brush is a range of x alone, across all series. Its id is never used again, and a range that's
  set from code is never adjusted.
- A press that moves less than 3 pixels sideways is a click, and changes no range.
- Where brushes overlap, a press takes the nearest edge, or else the brush that's narrowest on the
  screen. A tie goes to a brush that the pointer is in, then the narrowest, then the newest.
- A brush keeps its middle half to be moved by, and an edge that's out of view can't be grabbed.
- Brushes that only touch don't overlap. A press on the edge that they share is inside both.
- A brush covers the view even if it fits it exactly. Away from its edges, a drag and `grab_at` go
  as they would without it, except that they still can't take a brush that only touches it.
- A click in the plot that grabs nothing makes active the newest brush that covered the view at the
  press. If there was none, or it has been removed since, none is active.
- B wraps around, takes the oldest if none is active, and is ignored if there's no brush.

### Drags
- Partway through a drag, a brush has the range that letting go would give. A change is reported
  once, on letting go, and only if the range is new. An event that's `:ignored` changes neither a
  brush nor the crosshair.
- A zoom or new data leaves a dragged range alone, until the pointer moves sideways, or in a key
  drag until the crosshair's x changes.
- A press during a drag cancels that drag first. It isn't ignored, even if it's outside the plot.
- A release with no pointer's drag under way is ignored, and doesn't move the crosshair.
- During any drag, B, `[`, `]`, M and Delete are ignored. So is Enter during a pointer's drag.
- A drawn or resized edge may cross the other edge. In a resize, the one that stays put is never
  adjusted.
- An edge that the pointer resizes keeps the distance in pixels from it that it had at the press,
  through a zoom too. The edge lands by its own pixel, while the crosshair follows the pointer.
- If the pointer or the edge that it draws or resizes is at or beyond the axis's end, that edge has
  the end's value, whatever points are near. If they're at opposite ends, the pointer decides.
- Of several points in reach, in any series, an edge lands on the nearest: on the screen for a move,
  and otherwise by value. Other points in the same pixel that lie beyond it aren't selected.
- A moved brush's edges land separately, so it keeps its width on the screen to within a pixel,
  however long the drag. It may hang off the plot, where an edge lands on a point that's out of view
  only within a thousandth of a pixel.
- A brush can't be moved while its scale has no place for one of its ends, as a log scale has none
  for 0. If a move would take an end beyond its scale, the brush stays where it was last shown.

### Key drags
- Enter shows its new brush at once, and is ignored with no crosshair.
- `[` and `]` go by the screen's left and right, and M's first point has the lowest x even on a
  reversed axis. They don't change the range yet, and are ignored unless the active brush selects a
  point. The crosshair keeps its series if that has a selected point, and otherwise takes the first
  that has.
- An edge that the keys draw or resize has the crosshair's x, in view or not, and lands on no other
  point, however near.
- M moves a brush however little the crosshair has gone, by the pointer's rules for width, landing
  and the scale's limits. So an edge that's just out of view may land on a point in view, even past
  the other edge.
- Letting go makes the brush active. The crosshair stays, as it does after Escape.
- Where the pointer moved to during a key drag is remembered, so a later move to that same spot
  doesn't take the crosshair from the keys.

### Rounding
- Snapping, grabbing, touching, covering the view, landing and the limit on a custom inverse all
  allow for rounding. An edge that's on a point also takes in any whose x differs only by rounding.
  Rounding may decide between lines that are equally close, or exactly the margin apart.
- An axis allows a few floats at the size of its values, but at least a billionth of a pixel and at
  most a tenth. So an edge may miss its point in a view of only some 30 floats a pixel. For
  timestamps since 1970 that's under 10 microseconds a pixel, and subtracting a start avoids it.
- For the keys' edges, touching and covering, two values are the same if they're within that
  allowance both on the screen and as a share of the values in view. So are two that are a few
  floats apart at their own size, unless they're drawn more than a tenth of a pixel apart.
