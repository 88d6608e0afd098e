// What to draw for the point that the crosshair is on.

import ./chart { Chart, PointId }
import ./range { Range }
import ./series { Point, Series, is_drawn_at, is_unbroken }
import ./spacing { RowHeight, spread }

// A point, and where it's drawn. Each pixel is none if that value is out of its axis's view.
pub data Reading { series: Size, point: Point, pixel_x: F64?, pixel_y: F64? }

pub data Row { reading: Reading, top: Int }

pub data Readout {
  crosshair: Reading,
  rows: List<Row>,             // From top to bottom. One of them is the crosshair's own.
  crowded_out: List<Reading>,  // The readings that the plot is too short to have rows for.
}

pub fn readout_at(chart: Chart, focus: PointId, row_height: RowHeight) -> Readout {
  require chart.has(focus)

  claim is_faithful(result, chart, focus)
  claim is_complete(result, chart)
  claim is_spaced(result.rows, row_height)
  claim fits_plot(result, chart.vertical_pixels(), row_height)
  claim follows(result.rows, chart, row_points(chart, focus))

  points = row_points(chart, focus)
  readings = points.map(id => reading_of(chart, id))
  prove every series, line in chart.series {
    points.count(id => id.series == series) == readings_due(line, chart.point(focus).x)
  }

  prove every series in 0..chart.series.size {
    count_for(readings, series) == points.count(id => id.series == series)
  }

  pixels = chart.vertical_pixels()
  top = to_i32(pixels.low.ceil())
  bottom = Int(to_i32(pixels.high.floor()))

  // The crosshair's row is shown even in a plot that's too short for it, along with as many of its
  // neighbors as there's room for.
  room = max(bottom - top, Int(row_height))
  count = min(readings.size, room / row_height)
  own = readings.find_where(reading => reading.series == focus.series)
    else panic("the focused series has a reading")
  first = (own - count / 2).clamp(0, readings.size - count)
  shown = readings[first..first + count]

  wanted_tops =
    points[first..first + count].map(id => wanted_center(chart, id) - F64(row_height) / 2.0)
  tops = spread(wanted_tops, row_height, top, top + room)
  rows = List.filled_by(count, i => Row { reading: shown[i], top: tops[i] })
  prove identical(rows.map(row => row.reading), shown)
  prove are_rows_from(rows, chart, points, first)

  prove every series in 0..chart.series.size {
    count_for(shown, series) + count_for(readings[..first] + readings[first + count..], series)
      == count_for(readings, series)
  }

  Readout {
    crosshair: readings[own],
    rows,
    crowded_out: readings[..first] + readings[first + count..],
  }
}

// The point of each series that's drawn at the focused point's x, in the order of their rows.
pub fn row_points(chart: Chart, focus: PointId) -> List<PointId> {
  require chart.has(focus)

  claim every id in result {
    chart.has(id) and is_faithful_reading(reading_of(chart, id), chart, focus)
  }

  claim result.has(focus)

  // Each line that's drawn has one row, and no other line has any.
  claim result.all_distinct(id => id.series)
  claim every series, line in chart.series {
    (any id in result { id.series == series }) == is_drawn_at(line.points, chart.point(focus).x)
  }

  claim every i in 1..result.size { chart.rank(result[i - 1]) <= chart.rank(result[i]) }

  x = chart.point(focus).x
  var points = List<PointId>()
  for series, line in chart.series {
    invariant points.all_distinct(id => id.series) and every id in points { id.series < series }
    invariant series <= focus.series or points.has(focus)
    invariant every id in points {
      chart.has(id) and is_faithful_reading(reading_of(chart, id), chart, focus)
    }

    // Of several points that share an x, the focused series has to show the one that's focused.
    index = if series == focus.series { focus.index } else { line.reading_at(x) else continue }
    points.push(PointId { series, index })
  }

  points.sort_by(id => chart.rank(id))
  points
}

fn reading_of(chart: Chart, id: PointId) -> Reading {
  require chart.has(id)

  point = chart.point(id)
  Reading {
    series: id.series,
    point,
    pixel_x: chart.axes.x.to_pixel(point.x),
    pixel_y: chart.y_axis(id.series).to_pixel(point.y),
  }
}

// The height that a point's row would like to be centered on.
fn wanted_center(chart: Chart, id: PointId) -> F64 {
  require chart.has(id)

  chart.y_axis(id.series).nearest_pixel(chart.point(id).y)
}

fn to_i32(pixel: F64) -> i32 {
  i32(pixel.to_int(-(1 << 31), (1 << 31) - 1) else panic("an axis's pixels fit in 32 bits"))
}

pub spec fn is_faithful(readout: Readout, chart: Chart, focus: PointId) -> Bool {
  chart.has(focus)
    and readout.crosshair.series == focus.series
    and identical(readout.crosshair.point, chart.point(focus))
    and is_faithful_reading(readout.crosshair, chart, focus)
    and (every row in readout.rows { is_faithful_reading(row.reading, chart, focus) })
    and every reading in readout.crowded_out { is_faithful_reading(reading, chart, focus) }
}

// The reading is one of its series' points, at that point's own pixels, with no gap between it and
// the crosshair.
spec fn is_faithful_reading(reading: Reading, chart: Chart, focus: PointId) -> Bool {
  if not chart.has(focus) or reading.series >= chart.series.size { return false }
  points = chart.series[reading.series].points
  y_axis = chart.axes.y.get(chart.series[reading.series].y_axis) else return false
  x = chart.point(focus).x
  (reading.series != focus.series or identical(reading.point, chart.point(focus)))
    and identical(reading.pixel_x, chart.axes.x.to_pixel(reading.point.x))
    and identical(reading.pixel_y, y_axis.to_pixel(reading.point.y))
    and is_drawn_at(points, x)
    and any i, point in points {
      identical(point, reading.point) and is_unbroken(points, i, x)
    }
}

// Each series that's drawn at the crosshair's x is there once, and the crosshair's own has a row.
pub spec fn is_complete(readout: Readout, chart: Chart) -> Bool {
  (any row in readout.rows { identical(row.reading, readout.crosshair) })
    and every series, line in chart.series {
      count_for(readout.rows.map(row => row.reading), series)
          + count_for(readout.crowded_out, series)
        == readings_due(line, readout.crosshair.point.x)
    }
}

spec fn count_for(readings: [Reading], series: Int) -> Int {
  readings.count(reading => reading.series == series)
}

spec fn readings_due(line: Series, x: F64) -> Int {
  if is_drawn_at(line.points, x) { 1 } else { 0 }
}

// The rows are inside the plot, unless it's too short for one, and none is left out that would fit.
pub spec fn fits_plot(readout: Readout, plot: Range, row_height: Int) -> Bool {
  top = plot.low.ceil().to_int() else return false
  bottom = plot.high.floor().to_int() else return false
  (every row in readout.rows { top <= row.top <= max(top, bottom - row_height) })
    and (readout.crowded_out.is_empty() or (readout.rows.size + 1) * row_height > bottom - top)
}

pub spec fn is_spaced(rows: [Row], row_height: Int) -> Bool {
  rows.size > 0 and every i in 1..rows.size { rows[i - 1].top + row_height <= rows[i].top }
}

// The rows show some of the points, one after another with none left out.
pub spec fn follows(rows: [Row], chart: Chart, points: [PointId]) -> Bool {
  any first in 0..points.size { are_rows_from(rows, chart, points, first) }
}

spec fn are_rows_from(rows: [Row], chart: Chart, points: [PointId], first: Int) -> Bool {
  every i, row in rows { points.get(first + i) is some(id) and shows(row, chart, id) }
}

pub spec fn shows(row: Row, chart: Chart, id: PointId) -> Bool {
  chart.has(id)
    and row.reading.series == id.series
    and identical(row.reading.point, chart.point(id))
}
