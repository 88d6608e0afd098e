# Notes

## Open questions
- Should a brush limit y too? The spec says "ranges", so a brush is a range of x, across all series.
- What does a series show when it has no point at the crosshair's x? It shows its nearest point on
  the unbroken line that the crosshair crosses. In a gap, or past either end, it has no row.
- Should an arrow key scroll a zoomed chart? The caller owns the axes, so the focus moves out of
  view, and the readout says so.

## Rules that always hold
1. The readout only shows points that I supplied, with the values that I supplied.
2. Neither the readout nor the pointer reaches across a gap that I marked.
3. A brush gives me every record in its range, and no other.
4. Resizing or zooming never changes what a brush selects, or which point the crosshair is on.
5. The arrow keys get me to every point, even where many share a pixel.
6. The crosshair doesn't flicker between close lines when my hand shakes.
7. Readout rows never overlap.
