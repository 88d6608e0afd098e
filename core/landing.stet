// Works out where a dragged edge lands. An edge that's near a point goes to that point's x, so that
// rounding can't leave out a point that it was on. The rules depend on how it's dragged:
//
//   The edge is            It lands on a point             The nearest   At an end of the axis
//   drawn or resized       in view, within half a pixel    by value      it has that end's value
//   moved with its brush   the same, or exactly on one     by pixels     it carries on
//                          that's out of view
//   held by the keys       that the crosshair is on                      it carries on
//
// Each of those then takes in the points whose x differs from that one's only by rounding. So an
// edge lands as a range, of the values that its brush has to cover.

import ./axis { Axis }
import ./chart { Chart }
import ./range { Range }

// Pixels that are this close are taken to be the same.
const same_spot = 0.001

const half_pixel = 0.5

// An edge that the pointer draws at a pixel.
pub fn land_drawn_edge(chart: Chart, x: F64) -> Range {
  axis = chart.axes.x
  value = axis.to_value(x)
  if x <= axis.pixels.low or x >= axis.pixels.high { return only(value) }

  // The nearer of a series' two neighbors may be out of view or out of reach when the other isn't.
  neighbors = chart.series.flat_map(line => line.around(value).map(point => point.x))
  in_reach =
    neighbors.filter(other => axis.values.has(other) and axis.is_within(other, x, half_pixel))
  nearest = in_reach.min_by(other => (other - value).abs()) else return only(value)
  widen_to_points_drawn_at(chart, nearest)
}

// An edge that the pointer at x resizes. It lands as one that's drawn `offset` pixels past the
// pointer would, unless it's back at its old value, `edge`, or the pointer is at an end.
pub fn land_resized_edge(chart: Chart, edge: F64, offset: F64, x: F64) -> Range {
  claim if chart.axes.x.pixels.has(x) and is_offset(chart.axes.x, edge, offset, x) {
    identical(result.low, edge) and identical(result.high, edge)
  }

  axis = chart.axes.x

  // The offset is finite, so taking it from itself leaves 0.
  prove if axis.to_pixel(edge) is some(home) and axis.pixels.has(x) { (home - x).abs() <= 1e10 }

  // Back where its old value is drawn, it has that value, whatever points or ends are near.
  if axis.to_pixel(edge) is some(home) and (home - x - offset).abs() <= same_spot + axis.rounding {
    return only(edge)
  }

  // A pointer that's at an end takes the edge there, since it may have no room to go further.
  Range { low, high } = axis.pixels
  if x <= low or x >= high { return land_drawn_edge(chart, x) }

  // The offset is rounded, which mustn't keep the edge short of an end.
  pixel = x + offset
  if pixel <= low + axis.rounding { return land_drawn_edge(chart, low) }
  if pixel >= high - axis.rounding { return land_drawn_edge(chart, high) }
  land_drawn_edge(chart, pixel)
}

// A brush that the pointer carries to a pixel, from the value that it grabbed. Back where it was
// grabbed, it has its old range, whatever points are near its edges.
pub fn land_carried_brush(chart: Chart, range: Range, grabbed: F64, x: F64) -> Range? {
  axis = chart.axes.x
  to = axis.to_value(x)
  if axis.is_within(to, axis.project(grabbed), same_spot) { return range }
  land_moved_brush(chart, range, grabbed, to)
}

// A brush that the pointer or the keys move as far as it is from one value to another. Its edges
// land separately. Returns none if the scale has no place for one of them.
pub fn land_moved_brush(chart: Chart, range: Range, from: F64, to: F64) -> Range? {
  slid = try chart.axes.x.slide(range, from, to)
  land_moved_edge(chart, slid.low).covering(land_moved_edge(chart, slid.high))
}

// An edge that has moved with its brush to a value. That may be off the plot, where it only lands
// on a point that rounding made it miss.
fn land_moved_edge(chart: Chart, edge: F64) -> Range {
  axis = chart.axes.x
  pixel = axis.project(edge)

  // The neighbors of an edge that's off the plot may not include the nearest point in view.
  neighbors =
    chart.series.flat_map(line => line.around(edge) + line.around(axis.values.nearest(edge)))

  in_reach = neighbors.filter(point => {
    reach = if axis.values.has(point.x) { half_pixel } else { same_spot }
    axis.is_within(point.x, pixel, reach)
  })

  nearest = in_reach.min_by(point => (axis.project(point.x) - pixel).abs()) else return only(edge)
  widen_to_points_drawn_at(chart, nearest.x)
}

// An edge that the keys draw or resize, at the crosshair's x. That may be far out of view, where
// pixels can't say what differs only by rounding.
pub fn land_key_edge(chart: Chart, x: F64) -> Range {
  claim spans(chart.axes.x, result, x, x)

  widen_to_points(chart, x, other => chart.axes.x.is_rounding_of(other, x))
}

// Takes in the points that are drawn where x is but for rounding, as 3 * 0.1 is drawn where 0.3 is.
fn widen_to_points_drawn_at(chart: Chart, x: F64) -> Range {
  axis = chart.axes.x
  pixel = axis.project(x)
  widen_to_points(chart, x, other => axis.is_within(other, pixel, 0.0))
}

// The range of x and the points around it that count as the same.
fn widen_to_points(chart: Chart, x: F64, is_same: pure fn(F64) -> Bool) -> Range {
  claim result.has(x)
  claim (result.low == x or is_same(result.low)) and (result.high == x or is_same(result.high))

  var landed = only(x)
  for line in chart.series {
    invariant landed.has(x)
    invariant landed.low == x or is_same(landed.low)
    invariant landed.high == x or is_same(landed.high)

    points = line.points
    start = points.partition_point(point => point.x < x and not is_same(point.x))
    end = points.partition_point(point => point.x <= x or is_same(point.x))
    if start < end {
      prove points[start].x >= x or is_same(points[start].x)
      prove points[end - 1].x <= x or is_same(points[end - 1].x)
      (low, high) = (min(landed.low, points[start].x), max(landed.high, points[end - 1].x))
      landed = Range.of(low, high) else panic("every point is finite")
    }
  }

  landed
}

pub fn only(value: F64) -> Range {
  Range.of(value, value) else panic("every edge and point is finite")
}

// Whether an edge is in view, and is drawn just this many pixels past x.
pub spec fn is_offset(axis: Axis, edge: F64, offset: F64, x: F64) -> Bool {
  axis.to_pixel(edge) is some(home) and identical(offset, home - x)
}

// Whether a range has both values, and goes beyond them by no more than rounding.
pub spec fn spans(axis: Axis, range: Range, a: F64, b: F64) -> Bool {
  opaque

  range.has(a)
    and range.has(b)
    and (is_close(axis, range.low, a) or is_close(axis, range.low, b))
    and (is_close(axis, range.high, a) or is_close(axis, range.high, b))
}

// Four floats at the size of x, or the axis's allowance for rounding as a share of its view.
pub spec fn is_close(axis: Axis, end: F64, x: F64) -> Bool {
  per_pixel = (axis.values.high - axis.values.low) / (axis.pixels.high - axis.pixels.low)
  end == x
    or (end - x).abs() <= 4.0 * F64.epsilon() * x.abs()
    or (end - x).abs() <= axis.rounding * per_pixel
}
