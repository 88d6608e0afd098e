# Notes

## Open questions
None.

## Rules that always hold
1. The readout only shows points that I supplied, with the values that I supplied.
2. Neither the readout nor the pointer reaches across a gap that I marked.
3. A brush gives me every record in its range, and no other.
4. Resizing or zooming never changes what a brush selects, or which point the crosshair is on.
5. The arrow keys get me to every point, even where many share a pixel. With one y axis, that holds
   however I scroll or zoom between presses.
6. While my hand shakes between two spots a pixel apart, the crosshair changes line once at most,
   whatever shape the lines have, unless staying would put it across a gap or out of view.
7. Readout rows never overlap.
8. If I move a brush so that its edge is on a point, that point is selected.
9. If I grab an edge and put it back, my brush is exactly as it was, wherever within reach I grabbed it.
10. A crosshair that I hid with Escape stays hidden until I move the pointer, press it, or use a key.
11. With keys alone I can brush from any point to any other, even out of view or within one pixel. I
    get both, and no x beyond them, rounding aside.
12. If I cancel a key drag, or bring the crosshair back to where it took hold, every brush that I had
    is exactly as it was.
13. Between the lines in a readout, Up and Down go in the order that I see.
14. If Down takes me to another line, Up straight afterward puts me back on the very point that I
    left, and the other way round. With one y axis, that holds however I scroll or zoom between them.
15. If a brush overlaps no other, a press between its edges takes no other brush.
16. New data never costs me the crosshair or a key drag while its series still has a point at that x.

## Other rules
- A brush is a range of x alone, across all series.
- A series that has no point at the crosshair's x shows its nearest point on the unbroken line that
  the crosshair crosses. In a gap, or past either end, it has no row.
- The keys may take the crosshair out of view. The readout says so, and the caller scrolls.
- Among points within 4 pixels of the pointer's x, the closest is picked, so thin spikes can be
  caught. With none that near, it's the nearer end of the segment that the pointer is above or below.
- In a gap or past a line's end, the pointer picks from that line only within those 4 pixels.
- The pointer picks only points in view, so a segment with both ends out of view offers none. But
  within 4 pixels of such a segment's end, the pointer may pick the far end of the next segment.
- Lines are taken to be straight between their points when distances are measured. Only the part
  that's in its own axes' view counts. A line with no such part near the pointer's x is as far away
  as the point that it offers.
- Lines that stay within 4 pixels of each other can't be switched by pointing. Up and Down do that.
- When pointing changes the crosshair's line, the new line is kept while the pointer is within the
  margin (`stickiness`) of that spot, measured straight, the margin itself included. A crosshair
  that first appears hasn't changed line. A caller who sets a margin under a pixel gives up rule 6.
- Where that line has no point to offer, the crosshair stays on the one that it has. If that's out
  of view or across a gap, it's picked afresh, and a line that takes over is kept in turn.
- The keeping ends when the pointer goes beyond the margin or leaves, the crosshair is hidden, or a
  key moves it. A zoom, new data that keeps the crosshair, or a key that moves nothing doesn't end it.
- Left and Right follow the screen, so they swap on a reversed axis.
- Page Down goes toward the series' last point and Page Up toward its first, even on a reversed axis.
  The step is a tenth of that series' points in the x axis's view, rounded down, and at least one.
- The first arrow or page key shows the first point in the x axis's view, whatever its y, of the first
  series that has one. A crosshair that keys placed stays until Escape, or until the pointer really
  moves over the plot. One that the pointer placed goes when it leaves. An arrow key, a page key, Home
  or End counts as placing it even if there's nowhere to go, and so does beginning a key drag.
- Once Escape has hidden the crosshair, moves to the spot where the pointer rests are ignored, even
  after a zoom or new data. That ends when the pointer really moves, leaves or is canceled, at any
  press, and when a key shows the crosshair. An Escape that hid nothing neither starts nor ends it.
- A value that's above or below its y axis's view keeps its row, at that edge. Rows at one edge go
  by where their points would be drawn if the plot went on.
- A value that its scale has no place for is farthest out, and several such go by value. One that a
  reciprocal scale would put beyond the opposite edge counts as having no place.
- Only points at the same height keep the order of their series. With one y axis that means the same
  value, so values that round to one pixel still go by value.
- Rows are on whole pixels, so an axis's pixels have to be within 2^31 of 0.
- When rows don't all fit, those next to the crosshair's are kept. Its own is always shown.
- A press that moves less than 3 pixels sideways is a click, and changes no range.
- A click in the plot but on no brush leaves none active, so Delete then does nothing.
- An edge that's drawn, resized or moved to within half a pixel of a point in the x axis's view
  lands on that point's x. Of several, in any series, it takes the nearest: on the screen for a
  move, and otherwise by value. It takes in any whose x differs from that one's only by rounding.
  Other points in the same pixel that lie beyond it aren't selected. A range that's set from code is
  never adjusted.
- A moved edge lands on a point that's out of view only within a thousandth of a pixel, plus rounding.
- A resized edge keeps the distance in pixels from the pointer that it had at the press, through a
  zoom too. It lands on points by its own pixel. The crosshair follows the pointer itself.
- A drawn or resized edge may cross the other edge. If it or the pointer is at or beyond the axis's
  end, it has that end's value, whatever points are near. If they're at opposite ends, as they can be
  on an axis a few pixels wide, the pointer decides. None of that about ends applies to the keys.
- In a resize, by pointer or keys, the edge that stays put is never adjusted, even when it's crossed.
- A resized edge that's back where its old value is now drawn, in view, has exactly that value, and
  letting go reports no change. That outranks nearby points and the axis's end. Back means within a
  thousandth of a pixel, plus rounding, as it does for a moved brush.
- A moved brush's edges land separately, so it keeps its width on the screen to within a pixel,
  however long the drag. It may hang off the plot. It can't be moved while its scale has no place
  for one of its ends, as a log scale has none for 0. If a move would take an end beyond its scale,
  as below 0 on a square root scale, the brush stays where it was last shown.
- Partway through a drag, a brush has the range that letting go would give. A moved brush that's
  brought back to where it was grabbed has exactly its old range, and reports no change.
- Where brushes overlap, a press takes the nearest edge, or else the brush that's narrowest on the
  screen. A tie goes to a brush that the pointer is in, then the narrowest, then the newest.
- A press that's inside one brush never takes another that it's outside, unless those two overlap.
  Brushes that only touch don't, rounding aside. A press on the edge that they share is inside both.
- A brush keeps its middle half to be moved by, and an edge that's out of view can't be grabbed.
- A brush that covers all of the x axis's view, even exactly or but for rounding, has no body to drag.
  A drag there, and `grab_at`, go as they would without it, except that rule 15 still keeps them from
  a brush that only touches it. Its edges in view and the keys work as on any other brush.
- A click that grabs nothing makes active the newest brush that covered the view at the press. If
  that one has been removed since, none is active.
- A zoom during a drag leaves the brush alone until the pointer moves sideways again.
- After new data, the crosshair stays just if its series, known by its place in the list, still has a
  point at exactly its x. Of several, it takes the one with the same y whose record is closest, or else
  the last.
- A press during a drag cancels that drag. It isn't ignored, even if it's outside the plot.
- A release with no pointer's drag under way is ignored, and doesn't move the crosshair.
- During any drag, B, `[`, `]`, M and Delete are ignored. So is Enter during a pointer's drag.
- Snapping, grabbing, landing and the limit on a custom inverse allow for rounding: a few floats at
  the size of the axis's values, and a tenth of a pixel at most. So an edge may miss its point in a
  view of only some 30 floats a pixel. For timestamps since 1970 that's under 10 microseconds a pixel,
  and subtracting a start avoids it. Rounding may decide between lines that are equally close, or
  exactly the margin apart.

### Up and Down
- They go to the line whose row is next above or below, as if there were room for every row, and take
  the point that it shows. They don't wrap around.
- Presses one after another are a *run*, and all go by the readout of the point where it began, on the
  axes as they are now. That's the readout in rule 13, even where the one that's shown partway through
  has other lines or another order. The press that first shows the crosshair isn't part of a run.
- Turning a y axis over isn't a scroll or a zoom, and reverses the order of its lines.
- A run ends when the pointer or another key places the crosshair, even on the same point, when it's
  hidden, and when new data is accepted. So beginning a key drag ends one. Letting go of a drag or
  canceling it doesn't, nor do B, Delete, a zoom, or a pointer event that leaves the crosshair alone.
- Every line that has points but no row is entered at its point nearest in x to where the run began.
  It comes above the top row if that point is drawn higher than the top row's, and otherwise below
  the bottom row. Several on one side go in the order that rows would.

### Brushing with the keys
- B makes the next brush active, in the order of `brushes()`, wrapping around. With none active, it
  takes the oldest. It changes nothing else, and is ignored if there's no brush.
- Enter begins a new brush, shown at once, at the crosshair's x. It's ignored with no crosshair.
- `[` and `]` take the active brush's left and right edge on the screen, and M takes all of it. The
  range doesn't change yet. They're ignored if no brush is active, or it selects nothing.
- The crosshair then goes to the outermost selected point at that edge, or for M to the first, which
  has the lowest x even on a reversed axis. It keeps its series if that has a selected point, and
  otherwise takes the first series that has.
- The brush follows whenever the crosshair's x changes, in view or not, and only then. A zoom or new
  data leaves its range alone.
- A drawn or resized edge has the crosshair's x, and takes in points that differ from it only by
  rounding. It lands on no others, however near. Rounding is a few floats at the size of that x, if
  that's within a tenth of a pixel. It's also the axis's own allowance (above, and a billionth of a
  pixel at least), both on the screen and as a share of the values in view.
- A whole brush goes as far along the screen as the crosshair has gone since M, however little. A
  pointer move's rules for width, landing and the scale's limits apply. So an edge that's just out of
  view may land on a point in view, even past the other edge.
- With the crosshair back at exactly the x where `[`, `]` or M put it, in any series, the brush has
  exactly its old range.
- Enter lets go, makes the brush active, and reports a change if its range is new. Escape cancels.
  Either way the crosshair stays.
- A press cancels a key drag, and then acts as usual. New data that hides the crosshair cancels it,
  and so does setting or removing that brush from code.
- The pointer's moves, leaving, releases and cancels are ignored during a key drag. Where it moved to
  is remembered, so a later move to that same spot doesn't take the crosshair from the keys.
- The caller is told the edge that the keys hold now, so the high edge becomes the low one once the
  crosshair is past the edge that stays put.
