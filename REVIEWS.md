# Reviews

## 2027-01-08, at c78dfba

Tried from a program that imports the package: Up and Down with ties, crossing lines, lines out of
view, lines with no row, and a caller that scrolls; key presses timed on up to 1,000 lines and five
million points; and the gaps that README.md and NOTES.md name. I also ran 200,000 random sessions of
100 steps, with extreme values, pixels and options, and log, custom and reversed axes. Those had no
panic, no selection of the wrong size, and no Down that missed the next row or that Up didn't undo.

Unless a case says otherwise, options are the defaults, each line has a point at each whole x from 0
to 100, x runs from 0 to 100 over pixels 0 to 1,000, and y from 0 to 100 over pixels 400 to 0.

### Bugs
**1. If the caller scrolls to the crosshair, the arrow keys can't reach some lines, and Up doesn't
undo Down.** NOTES.md says that when the keys take the crosshair out of view, the caller scrolls.
Here it does so by `set_axes`, centering y on the crosshair with the same height of view.
- Input: three level lines, given in the order y = 50, 200, 350. Press Home, Up, Up, Down, Down.
- Right answer: 50, 200, 350, 200, 50. SPEC.md and rule 5 say that the arrow keys reach every point,
  and the ticket says that the order "goes by where the lines are drawn".
- What it did: 50, 350, 350, 50, 50. No sequence of up to nine arrow keys after Home gets to the line
  at 200. It's the same if the caller scrolls just far enough, or leaves a margin.
- With the lines given as 200, 50, 350, and y from 150 to 250 at first, Home, Down, Up should give
  200, 50, 200 (rule 14). It gave 200, 50, 350.
- The keys go the wrong way without scrolling too. On the first chart, Home, Up, Up gave 50, 350,
  200. With lines given as 100, 150, Home goes to the one at 100, which is in view. Up then stays
  there, and Down goes up to 150. NOTES.md does give that order for rows beyond one edge, but with a
  caller that scrolls it breaks the rules that always hold.

**2. Up or Down beyond the rows takes seconds for every press, on lines that take turns.**
- Input: day and night shifts. Line s of n is level at y = 100s/n. On each day d it has two points and
  then a gap, at x = 24d and 24d + 8 if s is even, and 12 later if it's odd. All of x is in view. Press
  Home, and then Down repeatedly.
- Right answer: about as fast as a press among the rows of the same charts, which takes half a
  millisecond at most. README.md's slowest case is 80 milliseconds, on five million points.
- What it did, in an optimized build:

| Lines | Days | Points | One press | Going on |
|-|-|-|-|-|
| 100 | 3,650 | 730,000 | 0.3 s | |
| 100 | 25,000 | 5,000,000 | 2.4 s | 111 s for 49 presses |
| 1,000 | 365 | 730,000 | 3.6 s | 102 s for 30 presses |
| 1,000 | 2,500 | 5,000,000 | 23 s | |

With one more line that has a point every hour, none is cut off, and Down on the bottom row moves
nothing. On 1,000 lines of 365 days, each such press still takes 3.5 s.

### For the owner to decide
These follow the ticket or NOTES.md, but could hurt a user. I saw each one.
- **Down can go up the screen, to a line that's cut off.** Lines at 10 and 90 end at x = 40, and one
  at 50 begins at x = 60. Home and Down go from 10 up to 50, and Up never gets there from the other
  two. This is the open question in NOTES.md.
- **A line can have just one way in.** A line at 10 ends at x = 50, where one at 90 begins. Up does
  nothing except at x = 50, and nothing tells the person so. That's the same open question.
- **Partway through a run, Down can go to a row that's shown above.** The lines are y = 90, y = 70
  with points at x = 0 and 100 alone, and y = 5 + 0.8x. Point at (600, 40) and press Down. The rows are
  now 90, 85 and 70, with the crosshair on the last. Down again goes to the line of the middle row. The
  ticket asks for that, but also for "the order that I see".
- **The pointer can't pick a line that has no point in view.** A line at 90 has points at x = 0 and
  100 alone, and another is at 10. Zoom to x from 20 to 80, and point straight at the upper one. The
  crosshair goes to the lower one, 320 pixels away.
- **A row's nearest point is by value, even on a log axis.** With x from 1 to 100 and the crosshair at
  30, a line with points at 1 and 100 shows the one at 1, and Down goes there. That's 739 pixels away,
  and the other is 261. NOTES.md doesn't say which is meant.
- **The readout doesn't allow for rounding, though brushes do.** If one line ends at x = 3 * 0.1 and
  another at 0.3, the first one's last point has no row for the second, and Down stays put.
- **Whole microseconds since 1970 count as rounding.** Ten records are at x = 1.8e15 + i, in a view
  of one second. A brush that the keys draw from record 3 to record 4 selects records 2 to 5.
- **M takes hold of a brush that can't move.** On a log axis, with a brush from 0 to 10, M begins a
  key drag, and the arrow keys then leave the brush where it is, with no sign of why.
