// One line of a chart, and the searches on it. All of this is in data values, and knows no pixels.

import ./range { Range }

// A gap breaks the line between the points on either side of it.
pub type Sample = point(x: F64, y: F64) | gap

pub data Point {
  x: F64,
  y: F64,
  record: Size,  // Its position among the samples that the caller gave, counting gaps.
  run: Size,     // Two points have the same run if there's no gap between them.
}

// Each case holds the position of the sample that's at fault.
pub type SeriesError = not_finite(record: Int) | out_of_order(record: Int)

SeriesError is Shown {
  fn text(self) -> Text {
    match self {
      :not_finite(record) => "sample {record} isn't finite (mark a missing value with a gap)"
      :out_of_order(record) => "sample {record} has a lower x than the point before it"
    }
  }
}

pub type Series { pub readonly points: List<Point>, pub readonly y_axis: Size }
  claim is_in_order(@points)

// Points have to be in order of x, and may share one. y_axis is a position in the chart's y axes.
pub fn Series.new(samples: [Sample], y_axis: Size = 0) -> Series fails SeriesError {
  claim if is_acceptable(samples) { succeeds }
  claim if succeeds { result.y_axis == y_axis }
  claim if succeeds {
    are_from(result.points, samples) and has_all(result.points, samples)
  }

  claim if succeeds { breaks_at_gaps(result.points) }

  var points = List<Point>(), run: Size = 0
  for record, sample in samples {
    invariant run + points.size == record
    invariant every i, point in points { point.run + i == point.record and point.run <= run }

    match sample {
      :gap => run += 1
      :point(x, y) => {
        if not x.is_finite() or not y.is_finite() { fail :not_finite(record) }
        if points.last() is some(last) and x < last.x { fail :out_of_order(record) }
        points.push(Point { x, y, record, run })
      }
    }
  }

  Series { points, y_axis }
}

// Returns the index of the first point in the range, and the index after the last.
pub fn Series.indexes_in(self, range: Range) -> (Size, Size) {
  claim result.0 <= result.1 <= @points.size
  claim every i, point in @points {
    (result.0 <= i < result.1) == (range.low <= point.x <= range.high)
  }

  (
    @points.partition_point(point => point.x < range.low),
    @points.partition_point(point => point.x <= range.high),
  )
}

// Returns the points in the range, without copying them.
pub fn Series.points_in(self, range: Range) -> [Point] {
  claim is_exactly_inside(result, @points, range)

  (start, end) = @indexes_in(range)
  @points[start..end]
}

// Returns the last point before x and the first at or after it, where there are such points.
internal fn Series.around(self, x: F64) -> [Point] {
  after = @points.partition_point(point => point.x < x)
  @points[max(after - 1, 0)..min(after + 1, @points.size)]
}

// Returns the index of the point whose x is closest, wherever the gaps are. A tie goes to the left.
pub fn Series.nearest(self, x: F64) -> Size? {
  claim (result is none) == @points.is_empty()
  claim if result is some(index) { index < @points.size }

  if @points.is_empty() { return none }
  after = @points.partition_point(point => point.x < x)
  if after == 0 { return 0 }
  if after == @points.size { return after - 1 }
  if @points[after].x == x or @points[after].x - x < x - @points[after - 1].x {
    after
  } else {
    after - 1
  }
}

// Returns the index of the point that stands for the series at x, or none if no line is drawn
// there.
pub fn Series.reading_at(self, x: F64) -> Size? {
  require x.is_finite()

  claim (result is not none) == is_drawn_at(@points, x)
  claim if result is some(index) { index < @points.size and is_unbroken(@points, index, x) }

  after = @points.partition_point(point => point.x < x)
  next = try @points.get(after)
  if next.x == x or (after > 0 and @points[after - 1].run == next.run) { @nearest(x) } else { none }
}

// Returns the start and end of the points that can be reached from x without crossing a gap. From
// inside a gap, those are the runs on both sides of it.
pub fn Series.indexes_reachable_from(self, x: F64) -> (Size, Size) {
  require x.is_finite()

  claim result.1 <= @points.size
  claim every index in 0..@points.size {
    (result.0 <= index < result.1) == crosses_no_gap(@points, index, x)
  }

  if @points.is_empty() { return (0, 0) }
  start = @points.partition_point(point => point.x < x)
  end = @points.partition_point(point => point.x <= x)
  first = if start < end or start == 0 { start } else { start - 1 }
  last = if start < end or end == @points.size { end - 1 } else { end }
  (
    @points.partition_point(point => point.run < @points[first].run),
    @points.partition_point(point => point.run <= @points[last].run),
  )
}

// Whether x is at a point, or between two that the line joins.
pub spec fn is_drawn_at(points: [Point], x: F64) -> Bool {
  (any point in points { point.x == x }) or any i in 1..points.size {
    points[i - 1].x < x < points[i].x and points[i - 1].run == points[i].run
  }
}

// Whether the way from a point to x is free of gaps.
pub spec fn is_unbroken(points: [Point], index: Int, x: F64) -> Bool {
  every i in 1..points.size {
    if points[i - 1].run != points[i].run {
      if index < i { x <= points[i - 1].x } else { points[i].x <= x }
    }
  }
}

// Like is_unbroken, but the way may end inside a gap, so long as it doesn't get to the far side.
pub spec fn crosses_no_gap(points: [Point], index: Int, x: F64) -> Bool {
  every i in 1..points.size {
    if points[i - 1].run != points[i].run {
      if index < i {
        x <= points[i - 1].x or x < points[i].x
      } else {
        points[i].x <= x or points[i - 1].x < x
      }
    }
  }
}

// Every point in the range is selected, once and in order, and nothing else is.
pub spec fn is_exactly_inside(selected: [Point], points: [Point], range: Range) -> Bool {
  (every point in selected {
    range.low <= point.x <= range.high and includes(points, point)
  })
    and (every point in points {
      if range.low <= point.x <= range.high { includes(selected, point) }
    })
    and is_in_order(selected)
}

spec fn includes(points: [Point], point: Point) -> Bool {
  any other in points { identical(other, point) }
}

pub spec fn is_in_order(points: [Point]) -> Bool {
  (every point in points { point.x.is_finite() and point.y.is_finite() })
    and every j in 0..points.size {
      every i in 0..j {
        points[i].x <= points[j].x
          and points[i].run <= points[j].run
          and points[i].record < points[j].record
      }
    }
}

spec fn is_acceptable(samples: [Sample]) -> Bool {
  every j, sample in samples {
    if sample is :point(x, y) {
      x.is_finite() and y.is_finite() and every i in 0..j {
        if samples[i] is :point(earlier, _) { earlier <= x }
      }
    }
  }
}

// Each point has the values of the sample that its record names.
spec fn are_from(points: [Point], samples: [Sample]) -> Bool {
  every point in points {
    point.record < samples.size
      and samples[point.record] is :point(x, y)
      and x == point.x
      and y == point.y
  }
}

// Only the gaps are left out.
spec fn has_all(points: [Point], samples: [Sample]) -> Bool {
  every record, sample in samples {
    sample is :gap or any point in points { point.record == record }
  }
}

// The run changes exactly where a sample was left out.
spec fn breaks_at_gaps(points: [Point]) -> Bool {
  every i in 1..points.size {
    (points[i].run == points[i - 1].run) == (points[i].record == points[i - 1].record + 1)
  }
}
