import ./fixtures { between, level }
import ./range { Range }

fn records_in(series: Series, a: F64, b: F64) -> List<Int> {
  series.points_in(between(a, b)).map(point => Int(point.record))
}

test "a point keeps its position among the samples, and its run changes at a gap" {
  series = Series([:gap, :point(1.0, 5.0), :point(2.0, 6.0), :gap, :gap, :point(4.0, 7.0)])
  expect series.points.map(point => point.record) == [1, 2, 5]
  expect series.points.map(point => point.run) == [1, 1, 3]
}

test "a bad sample is named" {
  bad = each(F64.nan(), F64.infinity(), -F64.infinity())
  expect Series([:gap, :point(bad, 0.0)]) fails :not_finite(1)
  expect Series([:point(0.0, bad)]) fails :not_finite(0)
  expect Series([:point(2.0, 0.0), :gap, :point(1.0, 0.0)]) fails :out_of_order(2)
}

test "a range includes both ends, and every point that shares them" {
  series = Series(level(0.0, [1.0, 2.0, 2.0, 3.0, 3.0, 4.0]))
  expect records_in(series, 3.0, 2.0) == [1, 2, 3, 4]
  expect records_in(series, 2.0, 2.0) == [1, 2]
  expect records_in(series, 2.1, 2.9) == []
  expect records_in(Series([]), 0.0, 9.0) == []
  expect Range.of(0.0, F64.nan()) is none
}

test "any finite points in order are accepted" (pairs: List<(F64, F64)>) {
  sorted = pairs.filter(((x, y)) => x.is_finite() and y.is_finite()).sorted_by(pair => pair.0)
  series = Series(sorted.map(((x, y)) => Sample.point(x, y)))
  expect series.points.map(point => (point.x, point.y)) == sorted
}

test "a series is read at its nearest point, but not in a gap or past an end" {
  series =
    Series([:point(0.0, 0.0), :point(4.0, 0.0), :gap, :point(6.0, 0.0), :gap, :point(9.0, 0.0)])
  expect [0.0, 2.0, 2.1, 4.0, 6.0, 9.0].map(x => series.reading_at(x) else -1) == [0, 0, 1, 1, 2, 3]
  expect series.reading_at(each(-0.1, 4.1, 5.9, 6.1, 9.1)) is none
}
