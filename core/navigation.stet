// Moves the focus by keyboard. Steps count points and rows, and never pixels, so that points which
// are drawn on top of each other are all reached.

import ./chart { Chart, PointId }
import ./links { links_from }
import ./range { Edge, Range }
import ./readout { level, row_points }

pub type Step =
  | previous_point
  | next_point
  | previous_page
  | next_page
  | first_point
  | last_point
  | line_above
  | line_below

// Where the keyboard comes in: the first point in the x axis's view, of the first series that has
// one. Failing that, it's the first point there is.
pub fn entry_point(chart: Chart) -> PointId? {
  claim (result is none) == chart.series.all(line => line.points.is_empty())
  claim if result is some(id) { chart.has(id) }

  for series, line in chart.series {
    (start, end) = line.indexes_in(chart.axes.x.values)
    if start < end { return PointId { series, index: start } }
  }

  PointId { series: try chart.series.find_where(line => not line.points.is_empty()), index: 0 }
}

// The outermost point in a range at one of its edges, or none if it has no points. It's in the
// preferred series if that has one there, and otherwise in the first that has.
pub fn outermost_point(chart: Chart, range: Range, edge: Edge, preferred: Size?) -> PointId? {
  require if preferred is some(series) { series < chart.series.size }

  claim (result is none) == every line in chart.series {
    every point in line.points { not range.has(point.x) }
  }

  claim if result is some(id) { chart.has(id) and range.has(chart.point(id).x) }

  if preferred is some(series) and outermost_in(chart, series, range, edge) is some(id) {
    return id
  }

  for series in 0..chart.series.size {
    if outermost_in(chart, series, range, edge) is some(id) { return id }
  }

  none
}

fn outermost_in(chart: Chart, series: Size, range: Range, edge: Edge) -> PointId? {
  require series < chart.series.size

  (start, end) = chart.series[series].indexes_in(range)
  if start == end { return none }
  PointId { series, index: if edge == :low { start } else { end - 1 } }
}

// A step that has nowhere to go stays where it is. One between lines goes by the point where its
// run of such steps began.
pub fn take_step(chart: Chart, from: PointId, step: Step, run_start: PointId) -> PointId {
  require chart.has(from) and chart.has(run_start)

  claim chart.has(result)

  last = chart.series[from.series].points.size - 1
  match step {
    :previous_point => PointId { ..from, index: max(from.index - 1, 0) }
    :next_point => PointId { ..from, index: min(from.index + 1, last) }
    :previous_page => PointId { ..from, index: max(from.index - page_size(chart, from.series), 0) }
    :next_page => PointId { ..from, index: min(from.index + page_size(chart, from.series), last) }
    :first_point => PointId { ..from, index: 0 }
    :last_point => PointId { ..from, index: last }
    :line_above => next_stop(chart, run_start, from, -1)
    :line_below => next_stop(chart, run_start, from, 1)
  }
}

type Way = Int where -1 <= it <= 1

fn next_stop(chart: Chart, start: PointId, from: PointId, way: Way) -> PointId {
  require chart.has(start)

  // Showing that a line is cut off can take every point, so that waits until the rows run out.
  rows = row_points(chart, start)
  if rows.find(from) is some(row) and rows.get(row + way) is some(next) { return next }

  stops = stops_from(chart, start)
  own = stops.find(from) else panic("a run stays on its own stops")
  stops.get(own + way) else from
}

// The points that Up and Down go through, from top to bottom. Those are a point's readout rows, and
// beyond them any lines that are cut off, which the arrow keys would otherwise never reach.
pub fn stops_from(chart: Chart, start: PointId) -> List<PointId> {
  require chart.has(start)

  rows = row_points(chart, start)
  var strays =
    links_from(chart, start.series).cut_off.map(series => counterpart(chart, start, series))
  strays.sort_by(id => level(chart, id))
  above = strays.partition_point(id => level(chart, id) < level(chart, rows[0]))
  strays[..above] + rows + strays[above..]
}

// A tenth of a series' points in the x axis's view, and at least one.
fn page_size(chart: Chart, series: Size) -> Size {
  require series < chart.series.size

  max(chart.series[series].points_in(chart.axes.x.values).size / 10, 1)
}

// The point of another series that's nearest in x.
fn counterpart(chart: Chart, from: PointId, series: Size) -> PointId {
  require chart.has(from) and series < chart.series.size

  index = chart.series[series].nearest(chart.point(from).x) else panic("the series has points")
  PointId { series, index }
}
