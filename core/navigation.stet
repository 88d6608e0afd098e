// Moves the focus by keyboard. Steps count points and series, and never pixels or heights, so that
// points which are drawn on top of each other are all reached.

import ./chart { Chart, PointId }
import ./range { Edge, Range }

pub type Step =
  | previous_point
  | next_point
  | previous_page
  | next_page
  | first_point
  | last_point
  | previous_series
  | next_series

// Where the keyboard comes in: the first point in the x axis's view, of the first series that has
// one. Failing that, it's the first point there is.
pub fn entry_point(chart: Chart) -> PointId? {
  claim (result is none) == chart.series.all(line => line.points.is_empty())
  claim if result is some(id) { chart.has(id) }

  for series, line in chart.series {
    (start, end) = line.indexes_in(chart.axes.x.values)
    if start < end { return PointId { series, index: start } }
  }

  PointId { series: try chart.series.find_where(line => not line.points.is_empty()), index: 0 }
}

// The outermost point in a range at one of its edges, or none if it has no points. It's in the
// preferred series if that has one there, and otherwise in the first that has.
pub fn outermost_point(chart: Chart, range: Range, edge: Edge, preferred: Size?) -> PointId? {
  require if preferred is some(series) { series < chart.series.size }

  claim (result is none) == every line in chart.series {
    every point in line.points { not range.has(point.x) }
  }

  claim if result is some(id) { chart.has(id) and range.has(chart.point(id).x) }

  if preferred is some(series) and outermost_in(chart, series, range, edge) is some(id) {
    return id
  }

  for series in 0..chart.series.size {
    if outermost_in(chart, series, range, edge) is some(id) { return id }
  }

  none
}

fn outermost_in(chart: Chart, series: Size, range: Range, edge: Edge) -> PointId? {
  require series < chart.series.size

  (start, end) = chart.series[series].indexes_in(range)
  if start == end { return none }
  PointId { series, index: if edge == :low { start } else { end - 1 } }
}

// A step that has nowhere to go stays where it is.
pub fn take_step(chart: Chart, from: PointId, step: Step) -> PointId {
  require chart.has(from)

  claim chart.has(result)

  // No series that has points is passed over.
  claim every series, line in chart.series {
    if not line.points.is_empty() {
      (if step == :previous_series and series < from.series {
        series <= result.series < from.series
      })
        and (if step == :next_series and series > from.series {
          from.series < result.series <= series
        })
    }
  }

  last = chart.series[from.series].points.size - 1
  match step {
    :previous_point => PointId { ..from, index: max(from.index - 1, 0) }
    :next_point => PointId { ..from, index: min(from.index + 1, last) }
    :previous_page => PointId { ..from, index: max(from.index - page_size(chart, from.series), 0) }
    :next_page => PointId { ..from, index: min(from.index + page_size(chart, from.series), last) }
    :first_point => PointId { ..from, index: 0 }
    :last_point => PointId { ..from, index: last }
    :previous_series => {
      for series in reverse 0..from.series {
        if counterpart(chart, from, series) is some(id) { return id }
      }

      from
    }
    :next_series => {
      for series in from.series + 1..chart.series.size {
        if counterpart(chart, from, series) is some(id) { return id }
      }

      from
    }
  }
}

// A tenth of a series' points in the x axis's view, and at least one.
fn page_size(chart: Chart, series: Size) -> Size {
  require series < chart.series.size

  max(chart.series[series].points_in(chart.axes.x.values).size / 10, 1)
}

// The point of another series that's nearest in x, or none if that series is empty.
fn counterpart(chart: Chart, from: PointId, series: Size) -> PointId? {
  require chart.has(from) and series < chart.series.size

  PointId { series, index: try chart.series[series].nearest(chart.point(from).x) }
}
