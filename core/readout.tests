import ./axis { Axis }
import ./chart { Axes, MissingAxis }
import ./fixtures { level, plain_axes, plain_chart, tens }
import ./series { Series }

const middle = PointId { series: 0, index: 5 }

fn layout(shown: Readout) -> List<(Int, Int)> {
  shown.rows.map(row => (Int(row.reading.series), row.top))
}

test "rows are in the order of their lines, and are spaced apart" {
  shown =
    readout_at(plain_chart([level(52.0, tens), level(10.0, tens), level(48.0, tens)]), middle, 10)
  expect shown.crosshair.pixel_x == 50.0 and shown.crosshair.pixel_y == 52.0
  expect layout(shown) == [(1, 5), (2, 40), (0, 50)]
}

test "a sparse series shows a real point, at that point's own pixel" {
  chart = plain_chart([level(10.0, tens), [:point(20.0, 30.0), :point(90.0, 80.0)]])
  reading = readout_at(chart, middle, 10).rows[1].reading
  expect reading.point.y == 30.0 and reading.pixel_x == 20.0
}

test "a series has no row in a gap, or where it hasn't begun" {
  chart = plain_chart([
    level(10.0, tens),
    [:point(49.9, 30.0), :gap, :point(50.1, 30.0)],
    [:point(50.1, 60.0), :point(60.0, 60.0)],
    [],
  ])

  expect layout(readout_at(chart, middle, 10)) == [(0, 5)]
}

test "a value that's out of view keeps its row, at the edge" {
  shown = readout_at(plain_chart([level(50.0, tens), level(1e300, tens)]), middle, 10)
  expect layout(shown) == [(0, 45), (1, 90)] and shown.rows[1].reading.pixel_y is none
}

test "when rows don't all fit, those around the crosshair's are kept" {
  chart = plain_chart([60.0, 10.0, 20.0, 30.0, 70.0, 80.0].map(y => level(y, tens)))
  shown = readout_at(chart, middle, 30)
  expect layout(shown) == [(3, 8), (0, 38), (4, 68)]
  expect shown.crowded_out.map(reading => reading.series) == [1, 2, 5]
  expect layout(readout_at(chart, middle, 500)) == [(0, 0)]
}

test "each series is placed by its own y axis" {
  lines = [Series(level(50.0, tens)), Series(level(1.5, tens), y_axis: 1)]
  expect Chart(lines, plain_axes()) fails MissingAxis { y_axis: 1 }

  axes = Axes { ..plain_axes(), y: plain_axes().y + [Axis((1.0, 2.0), (200.0, 120.0))] }
  expect layout(readout_at(Chart(lines, axes), middle, 10)) == [(0, 45), (1, 155)]
}
