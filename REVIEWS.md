# Reviews

These describe the code as it was then. Bugs 1, 2 and 3 have since been fixed. So have a line with just
one way in, a drag that moves a brush unseen, and a live update that throws away a key drag. The owner
has decided that all the rest stays as built, including bug 4.

## 2027-01-08, at c78dfba

Tried from a program that imports the package: Up and Down with ties, crossing lines, lines out of
view, lines with no row, and a caller that scrolls; key presses timed on up to 1,000 lines and five
million points; and the gaps that README.md and NOTES.md name. I also ran 200,000 random sessions of
100 steps, with extreme values, pixels and options, and log, custom and reversed axes. Those had no
panic, no selection of the wrong size, and no Down that missed the next row or that Up didn't undo.

Unless a case says otherwise, options are the defaults, each line has a point at each whole x from 0
to 100, x runs from 0 to 100 over pixels 0 to 1,000, and y from 0 to 100 over pixels 400 to 0.

### Bugs
**1. If the caller scrolls to the crosshair, the arrow keys can't reach some lines, and Up doesn't
undo Down.** NOTES.md says that when the keys take the crosshair out of view, the caller scrolls.
Here it does so by `set_axes`, centering y on the crosshair with the same height of view.
- Input: three level lines, given in the order y = 50, 200, 350. Press Home, Up, Up, Down, Down.
- Right answer: 50, 200, 350, 200, 50. SPEC.md and rule 5 say that the arrow keys reach every point,
  and the ticket says that the order "goes by where the lines are drawn".
- What it did: 50, 350, 350, 50, 50. No sequence of up to nine arrow keys after Home gets to the line
  at 200. It's the same if the caller scrolls just far enough, or leaves a margin.
- With the lines given as 200, 50, 350, and y from 150 to 250 at first, Home, Down, Up should give
  200, 50, 200 (rule 14). It gave 200, 50, 350.
- The keys go the wrong way without scrolling too. On the first chart, Home, Up, Up gave 50, 350,
  200. With lines given as 100, 150, Home goes to the one at 100, which is in view. Up then stays
  there, and Down goes up to 150. NOTES.md does give that order for rows beyond one edge, but with a
  caller that scrolls it breaks the rules that always hold.

**2. Up or Down beyond the rows takes seconds for every press, on lines that take turns.**
- Input: day and night shifts. Line s of n is level at y = 100s/n. On each day d it has two points and
  then a gap, at x = 24d and 24d + 8 if s is even, and 12 later if it's odd. All of x is in view. Press
  Home, and then Down repeatedly.
- Right answer: about as fast as a press among the rows of the same charts, which takes half a
  millisecond at most. README.md's slowest case is 80 milliseconds, on five million points.
- What it did, in an optimized build:

| Lines | Days | Points | One press | Going on |
|-|-|-|-|-|
| 100 | 3,650 | 730,000 | 0.3 s | |
| 100 | 25,000 | 5,000,000 | 2.4 s | 111 s for 49 presses |
| 1,000 | 365 | 730,000 | 3.6 s | 102 s for 30 presses |
| 1,000 | 2,500 | 5,000,000 | 23 s | |

With one more line that has a point every hour, none is cut off, and Down on the bottom row moves
nothing. On 1,000 lines of 365 days, each such press still takes 3.5 s.

### For the owner to decide
These follow the ticket or NOTES.md, but could hurt a user. I saw each one.
- **Down can go up the screen, to a line that's cut off.** Lines at 10 and 90 end at x = 40, and one
  at 50 begins at x = 60. Home and Down go from 10 up to 50, and Up never gets there from the other
  two. This is the open question in NOTES.md.
- **A line can have just one way in.** A line at 10 ends at x = 50, where one at 90 begins. Up does
  nothing except at x = 50, and nothing tells the person so. That's the same open question.
- **Partway through a run, Down can go to a row that's shown above.** The lines are y = 90, y = 70
  with points at x = 0 and 100 alone, and y = 5 + 0.8x. Point at (600, 40) and press Down. The rows are
  now 90, 85 and 70, with the crosshair on the last. Down again goes to the line of the middle row. The
  ticket asks for that, but also for "the order that I see".
- **The pointer can't pick a line that has no point in view.** A line at 90 has points at x = 0 and
  100 alone, and another is at 10. Zoom to x from 20 to 80, and point straight at the upper one. The
  crosshair goes to the lower one, 320 pixels away.
- **A row's nearest point is by value, even on a log axis.** With x from 1 to 100 and the crosshair at
  30, a line with points at 1 and 100 shows the one at 1, and Down goes there. That's 739 pixels away,
  and the other is 261. NOTES.md doesn't say which is meant.
- **The readout doesn't allow for rounding, though brushes do.** If one line ends at x = 3 * 0.1 and
  another at 0.3, the first one's last point has no row for the second, and Down stays put.
- **Whole microseconds since 1970 count as rounding.** Ten records are at x = 1.8e15 + i, in a view
  of one second. A brush that the keys draw from record 3 to record 4 selects records 2 to 5.
- **M takes hold of a brush that can't move.** On a log axis, with a brush from 0 to 10, M begins a
  key drag, and the arrow keys then leave the brush where it is, with no sign of why.

## 2027-01-08, second review, at c8db3cf

The code hasn't changed since the review above, so its two bugs stand. I looked at the pointer and the
brushes instead, from a program that added the package with `stet add`:
- README.md's example, which prints what it says.
- Narrow and neighboring brushes, a zoom into a brush, moves to the end of a reciprocal scale, and key
  drags on sparse lines and through new data.
- Pointing at clipped lines, at spikes among gaps, and in stacked panes.
- 100,000 random sessions of 200 events, each played on a chart and on its twin, which was shifted,
  mirrored or in other units, such as timestamps. They never differed in an outcome, the crosshair's
  point, the active brush or a selected record.
- Times, with up to 10,000 lines, rows or brushes, and five million points. The slowest was 0.3 s for a
  pointer move, with all five million points within 5 pixels.

The defaults for the cases are those above. The bugs are numbered on from there.

### Bugs
**3. A press in the middle of a narrow brush takes its neighbor, so a drag or Delete changes the wrong
brush.** The two don't have to overlap or touch, and zooming out is enough to bring it about.
- Input: one line, with a point at each whole x from 0 to 1,000. Drag from pixel 100 to 400, and from
  410 to 470, which makes brushes of 10 to 40 and 41 to 47. Zoom out to x from 0 to 1,000. Click at
  pixel 44, the very middle of the second brush, and press Delete.
- Right answer: the brush of 41 to 47 is removed. NOTES.md says that "a brush keeps its middle half to
  be moved by", and README.md that a brush that's clicked becomes active. The rule for overlaps doesn't
  excuse it, since these don't overlap, and the nearest edge is the second brush's own.
- What it did: it removed the brush of 10 to 40, and left the one that was clicked.
- A drag from pixel 44 to 144 should move the second brush to 141 to 147. It stretched the first, to
  10 to 140.
- `grab_at` gives the first brush's high edge at pixels 43, 44 and 45, and the second's body at no whole
  pixel, so the pointer can't move that brush. With no neighbor, those three pixels give its body.

**4. Near the end of a segment that's wholly out of view, the pointer picks a point half the plot
away.** This one is minor, since the point is real and in view.
- Input: one line, with the points (0, 50), (50, 150), (60, 150) and (100, 50). Point at (503, 10), and
  at (597, 10). Both are under the segment from pixel 500 to 600, whose ends are above the view.
- Right answer: no crosshair. NOTES.md says that with no point to pick within 4 pixels, it's the nearer
  end of the segment that the pointer is above or below, and that "a segment with both ends out of view
  offers none". It does give none at pixels 505, 550 and 595.
- What it did: the crosshair went to record 0, at pixel 0, and then to record 3, at pixel 1,000.
  Neither is an end of that segment. The model in tests/pointing.tests picks in the same way, so the
  owner may prefer to change the rule.

### For the owner to decide
These follow NOTES.md or README.md, but could hurt a user. I saw each one.
- **After zooming into a brush, a drag moves it unseen, and no new one can be drawn by pointer.** Draw
  20 to 60, zoom to x from 30 to 50, and drag from pixel 100 to 400. The brush becomes 26 to 66. It fills
  the view before and after, so it looks the same, but it selects other records.
- **A live update to the crosshair's point throws away a key drag.** Press Home, Enter and End, and
  then give the same data with the last y changed from 50 to 51, as a running total would. The brush
  that was being drawn is gone, and Left starts again at record 0. Putting a new series in front of the
  crosshair's also loses both.
- **The pointer can't catch a spike between two gaps in one pixel.** Record i of 100,000 is at
  (i / 1000, 10), but record 50,050 has y = 90, and every 20th record is a gap. No whole pixel of x picks
  the spike, even at its own height, half a pixel away. The crosshair goes 320 pixels lower. With no
  gaps, eight pixels pick it. Rule 2 outranks "thin spikes can be caught".
- **`[` and Left can take the left edge far to the right.** Series 0 has points at x = 0, 70, 80 and 100,
  above an ordinary line, and the brush is 10 to 90. B, `[`, Down and Left make it 69 to 90. Right then
  gives 10 to 90, and Right again 71 to 90, so in that drag the edge can't be put at 70.
- **One step of M can change how many evenly spaced records a brush has, depending on the zoom.** With
  a brush of 10.4 to 20.6, B, M and Right keep 10 records. At one pixel for each record, they give 11 to
  22, which is 12 records.
- **The pointer can pick a line in another pane.** The panes are at pixels 200 to 0 and 400 to 220, each
  with a line at y = 10. Point at (500, 270), which is 50 pixels inside the lower pane. The crosshair goes
  to the upper pane's line.
