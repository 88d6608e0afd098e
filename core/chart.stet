// The series together with the axes that they're drawn on.

import ./axis { Axis }
import ./order { Order, Rank }
import ./range { Range }
import ./series { Point, Series }

pub data Pixel { x: F64, y: F64 }

// A length in pixels.
pub type Distance = F64 where it >= 0.0

pub fn Pixel.distance_to(self, other: Pixel) -> F64 {
  (dx, dy) = (other.x - @x, other.y - @y)
  (dx * dx + dy * dy).sqrt()
}

// Several y axes can share the same pixels, or be stacked as panes.
pub data Axes { x: Axis, y: List<Axis> }

// Whether there's one y axis, which may have been scrolled, zoomed or resized but not turned over.
pub fn is_scroll(from: Axes, to: Axes) -> Bool {
  from.y.size == 1 and to.y.size == 1 and from.y[0].is_reversed() == to.y[0].is_reversed()
}

// A series, and an index into its points.
pub data PointId { series: Size, index: Size }

pub data MissingAxis { y_axis: Size }

MissingAxis is Shown {
  fn text(self) -> Text { "the chart needs a y axis at position {@y_axis}" }
}

// `order` has all that the order of rows depends on, which with several y axes is a copy of them.
// It's kept apart from `axes` so that Up and Down never read those. That's how they're proved to go
// the same way after a scroll of one y axis, which changes `axes` but not `order`.
pub type Chart { pub readonly series: List<Series>, pub readonly axes: Axes, order: Order }
  claim has_y_axes(@axes, @series)
  claim identical(@order, Order.of(@axes.y))

pub fn Chart.new(take series: List<Series>, take axes: Axes) -> Chart fails MissingAxis {
  claim succeeds == has_y_axes(old axes, old series)
  claim if succeeds {
    identical(result.series, old series) and identical(result.axes, old axes)
  }

  check_y_axes(axes, series)
  order = Order.of(axes.y)
  Chart { series, axes, order }
}

pub fn Chart.set_axes(edit self, take axes: Axes) fails MissingAxis {
  check_y_axes(axes, @series)
  @order = Order.of(axes.y)
  @axes = axes
}

pub fn Chart.set_series(edit self, take series: List<Series>) fails MissingAxis {
  check_y_axes(@axes, series)
  @series = series
}

fn check_y_axes(axes: Axes, series: [Series]) fails MissingAxis {
  claim succeeds == has_y_axes(axes, series)

  if axes.y.is_empty() { fail MissingAxis { y_axis: 0 } }
  for line in series {
    if line.y_axis >= axes.y.size { fail MissingAxis { y_axis: line.y_axis } }
  }
}

pub spec fn has_y_axes(axes: Axes, series: [Series]) -> Bool {
  axes.y.size > 0 and every line in series { line.y_axis < axes.y.size }
}

pub fn Chart.has(self, id: PointId) -> Bool {
  id.series < @series.size and id.index < @series[id.series].points.size
}

pub fn Chart.point(self, id: PointId) -> Point {
  require @has(id)

  @series[id.series].points[id.index]
}

// Finds the point that stands for one from an earlier version of a series. Of those with its x and
// y, it's the one whose record is closest, and with none, it's the last at that x.
pub fn Chart.find(self, series: Size, wanted: Point) -> PointId? {
  claim if result is some(id) {
    id.series == series and @stands_for(id, wanted)
  } else {
    not @has_point_at(series, wanted.x)
  }

  line = try @series.get(series)
  (start, end) = line.indexes_in(try Range.of(wanted.x, wanted.x))
  at_x = line.points[start..end]
  closest =
    try at_x.find_min_by(point => (point.y != wanted.y, (point.record - wanted.record).abs()))
  PointId { series, index: if at_x[closest].y == wanted.y { start + closest } else { end - 1 } }
}

pub spec fn Chart.has_point_at(self, series: Int, x: F64) -> Bool {
  @series.get(series) is some(line) and any point in line.points { point.x == x }
}

// Whether a point has an earlier one's x and y, or is the last at that x when none has both.
pub spec fn Chart.stands_for(self, id: PointId, wanted: Point) -> Bool {
  @has(id)
    and @point(id).x == wanted.x
    and if @has_twin(id.series, wanted) {
      @point(id).y == wanted.y
    } else {
      every i, point in @series[id.series].points { i <= id.index or point.x != wanted.x }
    }
}

spec fn Chart.has_twin(self, series: Int, wanted: Point) -> Bool {
  @series.get(series) is some(line) and any point in line.points { is_twin(point, wanted) }
}

spec fn is_twin(a: Point, b: Point) -> Bool { a.x == b.x and a.y == b.y }

pub fn Chart.y_axis(self, series: Size) -> read Axis {
  require series < @series.size

  @axes.y[@series[series].y_axis]
}

// Where a point comes from top to bottom.
pub fn Chart.rank(self, id: PointId) -> Rank {
  require @has(id)

  claim not (result.place.is_nan() or result.unclipped.is_nan() or result.unplaced_depth.is_nan())

  @order.rank(@series[id.series].y_axis, @point(id).y)
}

// The pixels from the top of the highest y axis to the bottom of the lowest.
pub fn Chart.vertical_pixels(self) -> Range {
  claim every axis in @axes.y {
    result.low <= axis.pixels.low and axis.pixels.high <= result.high
  }

  claim any axis in @axes.y { axis.pixels.low == result.low }
  claim any axis in @axes.y { axis.pixels.high == result.high }

  var pixels = @axes.y[0].pixels
  for axis in @axes.y { pixels = pixels.covering(axis.pixels) }
  pixels
}

pub fn Chart.is_in_plot(self, pixel: Pixel) -> Bool {
  // The plot takes in every pane, and the space between panes.
  claim result
    == (@axes.x.pixels.low <= pixel.x <= @axes.x.pixels.high
      and (any axis in @axes.y { axis.pixels.low <= pixel.y })
      and any axis in @axes.y { pixel.y <= axis.pixels.high })

  @axes.x.pixels.has(pixel.x) and @vertical_pixels().has(pixel.y)
}

pub fn Chart.is_in_view(self, id: PointId) -> Bool {
  require @has(id)

  spec line = @series[id.series]
  spec xs = @axes.x.values
  spec ys = @axes.y[line.y_axis].values

  claim result
    == (xs.low <= line.points[id.index].x <= xs.high
      and ys.low <= line.points[id.index].y <= ys.high)

  point = @point(id)
  @axes.x.values.has(point.x) and @y_axis(id.series).values.has(point.y)
}

// Where a point is drawn, even if that's outside the plot.
pub fn Chart.project(self, id: PointId) -> Pixel {
  require @has(id)

  point = @point(id)
  Pixel { x: @axes.x.project(point.x), y: @y_axis(id.series).project(point.y) }
}
