// Points anywhere on generated charts, and compares the crosshair with a model that looks at every
// point and segment. The model works in pixels, where the package searches by value.

import chartbrush { Axes, Axis, Inspector, Options, Pixel, PointId, Sample, Scale, Series }
import random

// A power of two, so that a linear axis doesn't round, and "exactly 4 pixels away" can be tried.
const size = 64.0

// Two distances that are this close may be in either order.
const rounding = 1e-9

type Advance = Int where 0 <= it <= 5
type Height = Int where 1 <= it <= 19
type Piece = point(Advance, Height) | gap
type Zoom = Int where 2 <= it <= 6
type Margin = Int where 0 <= it <= 6
type Spot = Int where 0 <= it <= 64

// Most generated lists are short, so a line repeats some of its pieces to get across the plot.
type Repeats = Int where 0 <= it <= 24
data Line { pieces: List<Piece>, repeats: Repeats, is_on_second_axis: Bool }

data Scene {
  lines: (Line, Line, Line),
  pan: Advance,
  zoom: Zoom,
  is_reversed: Bool,
  is_log: Bool,
  snap: Margin,
  stickiness: Margin,
}

fn Scene.inspect(self) -> Inspector {
  scale: Scale = if @is_log { :log } else { :linear }
  low = F64(@pan + 1)
  axes = Axes {
    x: Axis(
      (low, low + F64(1 << @zoom)),
      if @is_reversed { (size, 0.0) } else { (0.0, size) },
      scale,
    ),
    y: [Axis((2.0, 18.0), (size, 0.0), scale), Axis((1.0, 17.0), (size / 2.0, size))],
  }

  all_series = [@lines.0, @lines.1, @lines.2].map(line => series_of(line))
  Inspector(all_series, axes, Options { snap: F64(@snap), stickiness: F64(@stickiness) })
}

fn series_of(line: Line) -> Series {
  var samples = List<Sample>(), x = 1
  count = if line.pieces.is_empty() { 0 } else { line.pieces.size + line.repeats }
  for i in 0..count {
    match line.pieces[i % line.pieces.size] {
      :gap => samples.push(:gap)
      :point(advance, y) => {
        x += advance
        samples.push(:point(F64(x), F64(y)))
      }
    }
  }

  Series(samples, y_axis: Int(line.is_on_second_axis))
}

// A log axis puts some points within rounding of a whole pixel, where either side would be right.
fn Scene.pixel(self, x: Int, y: Int) -> Pixel {
  Pixel { x: if @is_log { F64(min(x, 63)) + 0.375 } else { F64(x) }, y: F64(y) }
}

// A point as it's drawn, measured from the pointer, with x growing along the series.
data Dot { index: Int, x: F64, y: F64, run: Int, value: F64, is_in_view: Bool }

fn length(x: F64, y: F64) -> F64 { (x * x + y * y).sqrt() }

// A series' points, without those that have a whole gap between them and the pointer.
fn reachable_dots(inspector: Inspector, series: Int, at: Pixel) -> List<Dot> {
  line = inspector.series()[series]
  (x_axis, y_axis) = (inspector.axes().x, inspector.axes().y[line.y_axis])
  dots = List.filled_by(line.points.size, index => {
    point = line.points[index]
    Dot {
      index,
      x: (x_axis.project(point.x) - at.x) * if x_axis.is_reversed() { -1.0 } else { 1.0 },
      y: y_axis.project(point.y) - at.y,
      run: point.run,
      value: point.x,
      is_in_view: x_axis.values.has(point.x) and y_axis.values.has(point.y),
    }
  })

  var beside = dots.filter(dot => dot.x == 0.0)
  if beside.is_empty() { beside = first_beyond(dots, 0.0) }
  dots.filter(dot => beside.any(other => other.run == dot.run))
}

// The first point on each side of the pointer that's further than `reach` from its x.
fn first_beyond(dots: [Dot], reach: F64) -> List<Dot> {
  dots.filter(dot => dot.x < -reach).last_items(1)
    + dots.filter(dot => dot.x > reach).first_items(1)
}

// Where a series is drawn within `snap` of the pointer's x, measured as its dots are.
data Frame { left: F64, right: F64, top: F64, bottom: F64 }

fn frame_of(inspector: Inspector, series: Int, at: Pixel, snap: F64) -> Frame {
  behind = if inspector.axes().x.is_reversed() { size - at.x } else { at.x }
  pane = inspector.axes().y[inspector.series()[series].y_axis].pixels
  Frame {
    left: -min(snap, behind),
    right: min(snap, size - behind),
    top: pane.low - at.y,
    bottom: pane.high - at.y,
  }
}

// From the pointer to the part of a segment that's in the frame.
fn distance_to_segment(a: Dot, b: Dot, frame: Frame) -> F64? {
  var left = max(a.x, frame.left), right = min(b.x, frame.right)
  (top, bottom) = (max(min(a.y, b.y), frame.top), min(max(a.y, b.y), frame.bottom))
  if left > right or top > bottom { return none }
  if a.x == b.x { return length(a.x, F64(0).clamp(top, bottom)) }

  if a.y != b.y {
    crossings = [top, bottom].map(y => a.x + (y - a.y) * (b.x - a.x) / (b.y - a.y)).sorted()
    left = max(left, crossings[0])
    right = min(right, crossings[1])
    if left > right { return none }
  }

  slope = (b.y - a.y) / (b.x - a.x)
  intercept = a.y - slope * a.x
  x = (-slope * intercept / (1.0 + slope * slope)).clamp(left, right)
  length(x, intercept + slope * x)
}

// The points of a line that may be picked, which are several in a tie, and how far that line is.
data Offer { indexes: List<Int>, distance: F64 }

fn offer_of(inspector: Inspector, series: Int, at: Pixel, snap: F64) -> Offer? {
  dots = reachable_dots(inspector, series, at)
  view = inspector.axes().x.values
  segments = List
    .filled_by(max(dots.size - 1, 0), i => (dots[i], dots[i + 1]))
    .filter(((a, b)) => a.run == b.run and a.value <= view.high and b.value >= view.low)
  under = dots.filter(dot => dot.is_in_view and dot.x.abs() <= snap)
  is_over_line = dots.any(dot => dot.x == 0.0) or segments.any(((a, b)) => a.x < 0.0 < b.x)

  var ranked = under.map(dot => (dot.index, length(dot.x, dot.y)))
  if under.is_empty() and is_over_line {
    ends = first_beyond(dots, snap)
    ranked = ends.filter(dot => dot.is_in_view).map(dot => (dot.index, dot.x.abs()))
  }

  least = try ranked.map(pair => pair.1).min()
  indexes = ranked.filter(pair => pair.1 <= least + rounding).map(pair => pair.0)
  frame = frame_of(inspector, series, at, snap)
  distances = segments.filter_map(((a, b)) => distance_to_segment(a, b, frame))
    + under.map(dot => length(dot.x, dot.y))

  // A line that's out of view here is as far as its point, which in a tie is the first.
  own = dots.first_where(dot => dot.index == indexes[0]) else panic("it's one of the dots")
  Offer { indexes, distance: distances.min() else length(own.x, own.y) }
}

fn Scene.offers(self, inspector: Inspector, at: Pixel) -> List<Offer?> {
  List.filled_by(3, series => offer_of(inspector, series, at, F64(@snap)))
}

// Checks a pick from among all the lines, where `held` is the one that the crosshair was on.
fn Scene.check_pick(self, picked: PointId?, offers: [Offer?], held: Size?) {
  least = offers.filter_map(offer => offer?.distance).min() else {
    expect picked is none
    return
  }

  id = picked else panic("nothing was picked")
  chosen = offers[id.series] else panic("that line has nothing to offer")
  expect chosen.indexes.has(id.index)

  limit = least + F64(@stickiness)
  if id.series == held {
    expect chosen.distance <= limit + rounding
  } else {
    expect chosen.distance <= least + rounding
    if held is some(series) and offers[series] is some(left) {
      expect left.distance > limit - rounding
    }
  }
}

test "a new crosshair goes to the closest line, and to the point there that's meant" (
  scene: Scene,
  y: Spot,
) {
  var inspector = scene.inspect()
  for x in 0..=64 {
    at = scene.pixel(x, y)
    _ = inspector.handle(:pointer_leave)
    _ = inspector.handle(:pointer_move(at))
    scene.check_pick(inspector.focus, scene.offers(inspector, at), none)
  }
}

test "a wandering pointer changes line when the rules say, and no sooner or later" (
  scene: Scene,
  seed: u64,
) {
  var inspector = scene.inspect(), switched_at: Pixel? = none
  var rng = random.new(seed), x = 32, y = 32

  // The steps are small and many, so that it often lingers near a change of line.
  for _ in 0..500 {
    x = (x + rng.below(9) - 4).floor_mod(65)
    y = (y + rng.below(5) - 2).floor_mod(65)
    at = scene.pixel(x, y)
    before = inspector.focus
    _ = inspector.handle(:pointer_move(at))
    (after, offers) = (inspector.focus, scene.offers(inspector, at))

    if switched_at is some(spot)
        and length(at.x - spot.x, at.y - spot.y) <= F64(scene.stickiness)
        and before is some(kept) {
      if offers[kept.series] is some(offer) {
        expect after is some(id) and id.series == kept.series and offer.indexes.has(id.index)
        continue
      }

      if reachable_dots(inspector, kept.series, at)
          .any(dot => dot.index == kept.index and dot.is_in_view) {
        expect after == kept
        continue
      }
    }

    scene.check_pick(after, offers, before?.series)
    has_switched = before is some(from) and after is some(to) and from.series != to.series
    switched_at = if has_switched { at } else { none }
  }
}

type Exponent = Int where 6 <= it <= 300

test "a spike takes the pointer along the part that's drawn, however far it goes" (
  exponent: Exponent,
  is_downward: Bool,
) {
  // The spike leaves the middle of the upper pane. A level line is in the middle of the lower.
  peak = F64(10).powi(exponent) * if is_downward { 1.0 } else { -1.0 }
  spike = Series([:point(20.0, 16.0), :point(30.0, peak), :point(40.0, 16.0)])
  level = Series([:point(0.0, 48.0), :point(size, 48.0)], y_axis: 1)
  panes = [(0.0, 32.0), (32.0, size)].map(ends => Axis(ends, ends))
  var inspector = Inspector([spike, level], Axes { x: Axis((0.0, size), (0.0, size)), y: panes })

  for x in [20.0, 40.0] {
    for row in 0..64 {
      y = F64(row) + 0.5
      to_spike = y - if is_downward { y.clamp(16.0, 32.0) } else { y.clamp(0.0, 16.0) }
      _ = inspector.handle(:pointer_leave)
      _ = inspector.handle(:pointer_move(Pixel { x, y }))
      expect inspector.focus?.series == if to_spike.abs() < (y - 48.0).abs() { 0 } else { 1 }
    }
  }
}
