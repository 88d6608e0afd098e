import ./axis { Axis }
import ./chart { Axes }
import ./fixtures { level, plain_axes, plain_chart, tens }
import ./series { Sample, Series }

// Returns the series and the record.
fn picked(chart: Chart, x: F64, y: F64, held: Size? = none) -> (Int, Int)? {
  id = try pick(chart, Pixel { x, y }, held, 4.0, 4.0)
  (id.series, chart.point(id).record)
}

test "the crosshair follows the pointer's x, however far the line is" {
  chart = plain_chart([[:point(0.0, 100.0), :point(40.0, 0.0), :point(80.0, 100.0)]])
  expect picked(chart, 21.0, 100.0) == (0, 1) and picked(chart, 19.0, 0.0) == (0, 0)
}

test "a sparse line under the pointer beats a closer point on another line" {
  chart = plain_chart([level(50.0, tens), [:point(0.0, 40.0), :point(100.0, 40.0)]])
  expect picked(chart, 60.0, 41.0) == (1, 1)
}

test "where lines coincide, the nearer point wins" {
  chart = plain_chart([[:point(0.0, 50.0), :point(100.0, 50.0)], level(50.0, tens)])
  expect picked(chart, 30.0, 50.0) == (1, 3)
}

test "a spike that's thinner than a pixel can be picked" {
  samples =
    List.filled_by(1000, i => Sample.point(F64(i) / 10.0, if i == 503 { 90.0 } else { 10.0 }))
  expect picked(plain_chart([samples]), 52.0, 85.0) == (0, 503)
  expect picked(plain_chart([samples]), 52.0, 10.0) == (0, 520)
}

test "in a gap or past an end, only a point within snapping distance is picked" {
  chart = plain_chart([[:point(10.0, 5.0), :point(20.0, 5.0), :gap, :point(60.0, 5.0)]])
  expect picked(chart, each(5.0, 25.0, 40.0, 55.0, 65.0), 5.0) is none
  expect picked(chart, 23.0, 5.0) == (0, 1) and picked(chart, each(57.0, 63.0), 5.0) == (0, 3)
}

test "a closer point on the far side of a narrow gap isn't picked" {
  chart = plain_chart([[:point(10.0, 5.0), :point(20.0, 5.0), :gap, :point(21.0, 90.0)]])
  expect picked(chart, 19.5, 90.0) == (0, 1) and picked(chart, 20.5, 90.0) == (0, 3)
}

test "a lone point counts as its line, though a segment of that line is near in x" {
  chart = plain_chart([
    [:point(10.0, 5.0), :point(20.0, 5.0), :gap, :point(22.0, 90.0)],
    level(80.0, tens),
  ])
  expect picked(chart, 21.0, 90.0) == (0, 3)
}

test "both sides of a jump can be picked, though the pixel doesn't convert back exactly" {
  axes = Axes { ..plain_axes(), x: Axis((0.5, 5.0), (0.0, 40.0), :log) }
  chart = Chart([Series([:point(1.0, 0.0), :point(3.0, 2.0), :gap, :point(3.0, 1.0)])], axes)
  x = axes.x.nearest_pixel(3.0)
  expect picked(chart, x, 2.0) == (0, 1) and picked(chart, x, 1.0) == (0, 3)
}

test "a point that's out of view isn't picked" {
  expect picked(plain_chart([[:point(-1.0, 5.0), :point(90.0, 5.0)]]), 1.0, 5.0) == (0, 1)
  expect picked(plain_chart([level(101.0, tens), level(0.0, tens)]), 50.0, 100.0) == (1, 5)
}

test "a line that's clipped to its pane doesn't take the pointer in another" {
  panes = [Axis((90.0, 110.0), (40.0, 0.0)), Axis((0.0, 10.0), (100.0, 50.0))]
  price = Series([:point(0.0, 100.0), :point(50.0, 50.0), :point(100.0, 100.0)])
  volume = Series(level(2.0, tens), y_axis: 1)
  expect picked(Chart([price, volume], Axes { ..plain_axes(), y: panes }), 30.0, 80.0) == (1, 3)
}

test "a line that has left the plot isn't as close as one that's drawn there" {
  chart = plain_chart([[:point(0.0, 1.0), :point(100.0, -5.0)], level(20.0, tens)])
  expect picked(chart, 50.0, 5.0) == (1, 5)
}

test "a line to a huge value is measured where it's drawn" {
  spike: List<Sample> = [:point(40.0, 50.0), :point(50.0, each(1e20, 1e300)), :point(60.0, 50.0)]
  chart = plain_chart([spike, level(10.0, tens), level(90.0, tens)])
  x = each(40.0, 60.0)
  expect picked(chart, x, 1.0)?.0 == 1 and picked(chart, x, 80.0)?.0 == 0
}

test "a value that a log axis can't place doesn't hide its neighbors" {
  axes = Axes { ..plain_axes(), y: [Axis((1.0, 100.0), (0.0, 100.0), :log)] }
  line = Series([:point(10.0, 10.0), :point(20.0, each(0.0, -1.0)), :point(30.0, 10.0)])
  expect picked(Chart([Series(level(100.0, tens)), line], axes), 19.0, 50.0) == (1, 0)
}

test "the held line is kept until another is clearly closer" {
  chart = plain_chart([level(40.0, tens), level(50.0, tens)])
  expect picked(chart, 50.0, 46.0) == (1, 5)
  expect picked(chart, 50.0, 47.0, held: 0) == (0, 5)
    and picked(chart, 50.0, 47.5, held: 0) == (1, 5)
}

test "the held line is let go where it has a gap" {
  chart = plain_chart([[:point(0.0, 40.0), :gap, :point(100.0, 40.0)], level(90.0, tens)])
  expect picked(chart, 50.0, 40.0, held: 0) == (1, 5)
}

test "of two close lines, the held one is kept everywhere, however differently they're sampled" {
  coarse: List<Sample> = [:point(0.0, 10.0), :point(50.0, 90.0), :point(100.0, 10.0)]
  fine = List.filled_by(101, x => Sample.point(F64(x), 92.0 - F64((x - 50).abs()) * 1.6))
  chart = plain_chart([coarse, fine])
  held = each(0, 1)
  for x in 0..=100 {
    for y in 0..=100 by 5 { expect picked(chart, F64(x), F64(y), held)?.0 == held }
  }
}
