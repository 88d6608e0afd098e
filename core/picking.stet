// Decides which point the pointer means. Each series offers one point, and the closest line wins.

import ./chart { Chart, Distance, Pixel, PointId }
import ./series { crosses_no_gap }

// The distance is from the pointer to the series' line, which may be much closer than the point.
// Where lines coincide, the nearer point breaks the tie.
data Offer { id: PointId, distance: Distance, to_point: Distance }

// `held` is the series that the crosshair is on now.
pub fn pick(
  chart: Chart,
  pointer: Pixel,
  held: Size?,
  snap: Distance,
  stickiness: Distance,
) -> PointId? {
  claim if result is some(id) { is_fair(chart, pointer, id) }

  var offers = List<Offer>()
  for series in 0..chart.series.size {
    invariant every offer in offers { is_fair(chart, pointer, offer.id) }

    if offer_from(chart, series, pointer, snap) is some(offer) { offers.push(offer) }
  }

  offers[try choose(offers, held, stickiness)].id
}

// Picks from the held point's line alone. Where that has nothing to offer, the held point stays,
// unless it's out of view or across a gap.
pub fn pick_on_line(chart: Chart, pointer: Pixel, held: PointId, snap: Distance) -> PointId? {
  require chart.has(held)

  claim if result is some(id) {
    id.series == held.series and is_fair(chart, pointer, id)
  } else {
    not is_fair(chart, pointer, held)
  }

  if offer_from(chart, held.series, pointer, snap) is some(offer) { return offer.id }
  x = value_under(chart, held.series, pointer)
  (first, limit) = chart.series[held.series].indexes_reachable_from(x)
  if chart.is_in_view(held) and first <= held.index < limit { held } else { none }
}

// The held series keeps the crosshair until another is closer by more than `stickiness`.
fn choose(offers: [Offer], held: Size?, stickiness: Distance) -> Size? {
  claim (result is none) == offers.is_empty()
  claim if result is some(chosen) {
    chosen < offers.size
      and if offers[chosen].id.series == held {
        is_close_enough(offers[chosen], offers, stickiness)
      } else {
        every offer in offers {
          offers[chosen].distance <= offer.distance
            and not (offer.id.series == held and is_close_enough(offer, offers, stickiness))
        }
      }
  }

  closest = try offers.find_min_by(offer => (offer.distance, offer.to_point))
  limit = offers[closest].distance + stickiness
  offers.find_where(offer => offer.id.series == held and offer.distance <= limit) else closest
}

fn offer_from(chart: Chart, series: Size, pointer: Pixel, snap: Distance) -> Offer? {
  require series < chart.series.size

  claim if result is some(offer) { is_fair(chart, pointer, offer.id) }

  line = chart.series[series]
  x = value_under(chart, series, pointer)
  (first, limit) = line.indexes_reachable_from(x)
  reach = snap + chart.axes.x.rounding
  (start, end) = line.indexes_in(chart.axes.x.values_between(pointer.x - reach, pointer.x + reach))
  before = max(start - 1, first)
  after = min(end + 1, limit)

  // Among the points just above and below the pointer, height decides, so a spike in dense data is
  // easy to catch. Failing those, the crosshair follows the line to the nearer end of its segment.
  under = closest_in_view(
    chart,
    series,
    max(start, first),
    min(end, limit),
    at => pointer.distance_to(at),
  )
  if under is none and line.reading_at(x) is none { return none }
  id = try (under
    else closest_in_view(chart, series, before, after, at => (at.x - pointer.x).abs()))

  // A point that's under the pointer counts as part of the line, as it may have no segments.
  to_point = try Distance.of(pointer.distance_to(chart.project(id)))  // NaN if it can't be placed.
  to_line = distance_to_line(chart, series, before, after, pointer, snap)
  distance = if under is none and to_line.is_finite() { to_line } else { min(to_line, to_point) }
  Offer { id, distance, to_point }
}

// The pointer's x as a value. On a point's own pixel it's exactly that point's x, since rounding
// could otherwise put it on the other side of a gap that has no width.
fn value_under(chart: Chart, series: Size, pointer: Pixel) -> F64 {
  require series < chart.series.size

  spec axis = chart.axes.x

  claim axis.values.has(result)
  claim result == axis.to_value(pointer.x)
    or (axis.to_pixel(result) is some(pixel) and (pixel - pointer.x).abs() <= axis.rounding)

  line = chart.series[series]
  value = chart.axes.x.to_value(pointer.x)
  nearest = line.points[line.nearest(value) else return value].x
  drawn_at = chart.axes.x.to_pixel(nearest) else return value
  if (drawn_at - pointer.x).abs() <= chart.axes.x.rounding { nearest } else { value }
}

// Of the points from start up to end that are in view, returns the one that measures least.
fn closest_in_view(
  chart: Chart,
  series: Size,
  start: Size,
  end: Size,
  measure: fn(Pixel) -> F64,
) -> PointId? {
  require series < chart.series.size and end <= chart.series[series].points.size

  claim if result is some(id) {
    id.series == series and start <= id.index < end and chart.is_in_view(id)
  }

  var closest: PointId? = none, least = F64.infinity()
  for index in start..end {
    id = PointId { series, index }
    if not chart.is_in_view(id) { continue }
    distance = measure(chart.project(id))
    if distance < least {
      closest = id
      least = distance
    }
  }

  closest
}

// Measures to the segments that join the points from start up to end. It's infinite if there are
// none.
fn distance_to_line(
  chart: Chart,
  series: Size,
  start: Size,
  end: Size,
  pointer: Pixel,
  snap: Distance,
) -> Distance {
  require series < chart.series.size and end <= chart.series[series].points.size

  points = chart.series[series].points
  window = window_for(chart, series, pointer, snap)
  var least: Distance = F64.infinity()
  for index in start + 1..end {
    if points[index - 1].run != points[index].run { continue }
    from = chart.project(PointId { series, index: index - 1 })
    to = chart.project(PointId { series, index })
    least = min(least, distance_to_segment(pointer, from, to, window) else continue)
  }

  least
}

// The pixels in which a line's distance is measured, from low to high.
data Window { xs: (F64, F64), ys: (F64, F64) }

// Only the part of a line that's in view counts, and only within `snap` of the pointer's x.
// Otherwise a long segment would seem closer than short ones along the same path, and the crosshair
// would jump between such lines.
fn window_for(chart: Chart, series: Size, pointer: Pixel, snap: Distance) -> Window {
  require series < chart.series.size

  x = chart.axes.x
  y = chart.y_axis(series)
  (left, right) = (x.pixels.nearest(pointer.x - snap), x.pixels.nearest(pointer.x + snap))
  Window {
    xs: (left - x.rounding, right + x.rounding),
    ys: (y.pixels.low - y.rounding, y.pixels.high + y.rounding),
  }
}

// Returns none if no part is in the window, or if the axes can't place an end.
fn distance_to_segment(pointer: Pixel, a: Pixel, b: Pixel, window: Window) -> Distance? {
  // Measured from an end that's very far away, all that's in view would be lost in rounding.
  (from, to) = if pointer.distance_to(a) <= pointer.distance_to(b) { (a, b) } else { (b, a) }
  (dx, dy) = (to.x - from.x, to.y - from.y)
  across = try fractions_within(window.xs, from.x, dx)
  down = try fractions_within(window.ys, from.y, dy)
  (low, high) = (max(across.0, down.0), min(across.1, down.1))
  if not (low <= high) { return none }

  // The direction is scaled down, since its square could overflow.
  size = max(dx.abs(), dy.abs())
  if size == 0.0 { return Distance.of(pointer.distance_to(from)) }
  (ux, uy) = (dx / size, dy / size)
  foot = ((pointer.x - from.x) * ux + (pointer.y - from.y) * uy) / (dx * ux + dy * uy)
  along = foot.clamp(low, high)
  Distance.of(pointer.distance_to(Pixel { x: from.x + along * dx, y: from.y + along * dy }))
}

// The fractions of the way along a step between which it's within the limits, if it ever is.
fn fractions_within(limits: (F64, F64), from: F64, step: F64) -> (F64, F64)? {
  if step == 0.0 {
    return if limits.0 <= from <= limits.1 { (0.0, 1.0) } else { none }
  }

  (a, b) = ((limits.0 - from) / step, (limits.1 - from) / step)
  (low, high) = (max(min(a, b), 0.0), min(max(a, b), 1.0))
  if low <= high { (low, high) } else { none }
}

// The point is real, it's in view, and it isn't on the far side of a gap from the pointer.
pub spec fn is_fair(chart: Chart, pointer: Pixel, id: PointId) -> Bool {
  chart.has(id)
    and chart.is_in_view(id)
    and crosses_no_gap(
      chart.series[id.series].points,
      id.index,
      value_under(chart, id.series, pointer),
    )
}

spec fn is_close_enough(offer: Offer, offers: [Offer], stickiness: F64) -> Bool {
  every other in offers { offer.distance <= other.distance + stickiness }
}
