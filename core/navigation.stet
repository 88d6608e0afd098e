// Moves the focus by keyboard. Steps count points and rows, and never pixels, so that points which
// are drawn on top of each other are all reached.

import ./chart { Chart, PointId, is_scroll }
import ./range { Edge, Range }
import ./readout { row_points }
import ./series { is_drawn_at }

pub type Step =
  | previous_point
  | next_point
  | previous_page
  | next_page
  | first_point
  | last_point
  | line_above
  | line_below

// Where the keyboard comes in: the first point in the x axis's view, of the first series that has
// one. Failing that, it's the first point there is.
pub fn entry_point(chart: Chart) -> PointId? {
  claim (result is none) == chart.series.all(line => line.points.is_empty())
  claim if result is some(id) { chart.has(id) }

  for series, line in chart.series {
    (start, end) = line.indexes_in(chart.axes.x.values)
    if start < end { return PointId { series, index: start } }
  }

  PointId { series: try chart.series.find_where(line => not line.points.is_empty()), index: 0 }
}

// The outermost point in a range at one of its edges, or none if it has no points. It's in the
// preferred series if that has one there, and otherwise in the first that has.
pub fn outermost_point(chart: Chart, range: Range, edge: Edge, preferred: Size?) -> PointId? {
  require if preferred is some(series) { series < chart.series.size }

  claim (result is none) == every line in chart.series {
    every point in line.points { not range.has(point.x) }
  }

  claim if result is some(id) { chart.has(id) and range.has(chart.point(id).x) }

  if preferred is some(series) and outermost_in(chart, series, range, edge) is some(id) {
    return id
  }

  for series in 0..chart.series.size {
    if outermost_in(chart, series, range, edge) is some(id) { return id }
  }

  none
}

fn outermost_in(chart: Chart, series: Size, range: Range, edge: Edge) -> PointId? {
  require series < chart.series.size

  (start, end) = chart.series[series].indexes_in(range)
  if start == end { return none }
  PointId { series, index: if edge == :low { start } else { end - 1 } }
}

// A step that has nowhere to go stays where it is. One between lines goes by the point where its
// run of such steps began.
pub fn take_step(chart: Chart, from: PointId, step: Step, run_start: PointId) -> PointId {
  require chart.has(from) and chart.has(run_start)

  claim chart.has(result)

  last = chart.series[from.series].points.size - 1
  match step {
    :previous_point => PointId { ..from, index: max(from.index - 1, 0) }
    :next_point => PointId { ..from, index: min(from.index + 1, last) }
    :previous_page => PointId { ..from, index: max(from.index - page_size(chart, from.series), 0) }
    :next_page => PointId { ..from, index: min(from.index + page_size(chart, from.series), last) }
    :first_point => PointId { ..from, index: 0 }
    :last_point => PointId { ..from, index: last }
    :line_above => next_stop(chart, run_start, from, -1)
    :line_below => next_stop(chart, run_start, from, 1)
  }
}

pub type Way = Int where -1 <= it <= 1

pub fn next_stop(chart: Chart, start: PointId, from: PointId, way: Way) -> PointId {
  require chart.has(start)

  claim chart.has(result)
  claim if beside(row_points(chart, start), from, way) is some(next) { result == next }
  claim if stops_from(chart, start) returns all {
    all.has(from) and result == (beside(all, from, way) else from)
  }

  // Most presses stay among the rows, and needn't search the other lines.
  rows = row_points(chart, start)
  if rows.find(from) is some(row) and rows.get(row + way) is some(next) { return next }

  stops = stops_from(chart, start)
  own = stops.find(from) else panic("a run stays on its own stops")
  stops.get(own + way) else from
}

pub spec fn beside(points: [PointId], id: PointId, way: Int) -> PointId? {
  points.get((try points.find(id)) + way)
}

// A step to another stop is undone by a step the other way.
pub proof fn step_back(chart: Chart, start: PointId, from: PointId, way: Way) {
  require chart.has(start)

  claim if next_stop(chart, start, from, way) returns to {
    to == from or next_stop(chart, start, to, -way) == from
  }
}

// With one y axis, no scroll or zoom changes where Up and Down go.
pub proof fn scroll_keeps_stops(was: Chart, now: Chart, start: PointId) {
  require was.has(start) and identical(now.series, was.series)
  require identical(now.axes, was.axes) or is_scroll(was.axes, now.axes)

  claim identical(stops_from(now, start), stops_from(was, start))
}

// The points that Up and Down go through, from top to bottom. Those are a point's readout rows, and
// beyond them the nearest point of each line that has no row.
pub fn stops_from(chart: Chart, start: PointId) -> List<PointId> {
  require chart.has(start)

  spec points = row_points(chart, start)

  claim result.all_distinct(id => id.series) and every id in result { chart.has(id) }
  claim any top in 0..result.size { has_rows_at(result, points, top) }

  // No line is passed over.
  claim every series, line in chart.series {
    line.points.is_empty() or any id in result { id.series == series }
  }

  rows = row_points(chart, start)
  strays = stray_points(chart, chart.point(start).x)
  above = strays.partition_point(id => chart.rank(id) < chart.rank(rows[0]))
  prove has_rows_at(strays[..above] + rows + strays[above..], rows, above)
  strays[..above] + rows + strays[above..]
}

// The nearest point of each line that isn't drawn at x, from top to bottom.
fn stray_points(chart: Chart, x: F64) -> List<PointId> {
  require x.is_finite()

  claim result.all_distinct(id => id.series) and every id in result { chart.has(id) }
  claim every series, line in chart.series {
    (any id in result { id.series == series })
      == not (line.points.is_empty() or is_drawn_at(line.points, x))
  }

  var points = List<PointId>()
  for series, line in chart.series {
    invariant points.all_distinct(id => id.series) and every id in points { id.series < series }

    if line.reading_at(x) is none and line.nearest(x) is some(index) {
      points.push(PointId { series, index })
    }
  }

  points.sort_by(id => chart.rank(id))
  points
}

spec fn has_rows_at(stops: [PointId], rows: [PointId], top: Int) -> Bool {
  every i, id in rows { stops.get(top + i) == id }
}

// A tenth of a series' points in the x axis's view, and at least one.
fn page_size(chart: Chart, series: Size) -> Size {
  require series < chart.series.size

  max(chart.series[series].points_in(chart.axes.x.values).size / 10, 1)
}
