// Converts between data values and pixels.

import ./range { Range }

// How values are spread along an axis. In a custom scale, `forward` has to be strictly increasing
// or decreasing, and `inverse` has to undo it, to a tenth of a pixel.
pub type Scale = linear | log | custom(forward: fn(F64) -> F64, inverse: fn(F64) -> F64)

fn Scale.forward(self, value: F64) -> F64 {
  match self {
    :linear => value
    :log => value.ln()
    :custom(forward, _) => forward(value)
  }
}

fn Scale.inverse(self, position: F64) -> F64 {
  match self {
    :linear => position
    :log => position.exp()
    :custom(_, inverse) => inverse(position)
  }
}

pub type AxisError = bad_values | bad_pixels

AxisError is Shown {
  fn text(self) -> Text {
    match self {
      :bad_values => "an axis needs two different, finite values that its scale can place"
      :bad_pixels => "an axis needs two different pixels, each within 2^31 of 0"
    }
  }
}

// Readout rows are placed on whole pixels, which have to fit in 32 bits.
const pixel_limit = 2_147_483_647.0

// One end of an axis. A position is a value that the scale has been applied to.
data End { value: F64, position: F64, pixel: F64 }

// How many pixels a conversion may be out by. The least covers the arithmetic on pixels, and the
// most keeps a view of very few floats from stretching each tolerance out of shape.
internal type Rounding = F64 where least_rounding <= it <= most_rounding

const least_rounding = 1e-9
const most_rounding = 0.1

pub type Axis {
  pub readonly values: Range,  // The values that are in view.
  pub readonly pixels: Range,
  internal readonly rounding: Rounding,
  scale: Scale,
  start: End,
  end: End,
}
  claim -pixel_limit <= @pixels.low and @pixels.high <= pixel_limit

// Puts values.0 at pixels.0, and values.1 at pixels.1. Either pair may run backward, as the pixels
// of a y axis usually do.
pub fn Axis.new(values: (F64, F64), pixels: (F64, F64), take scale: Scale = :linear) -> Axis
    fails AxisError {
  // Every claim about what's in view rests on this.
  claim if succeeds {
    Range.of(values.0, values.1) == result.values and Range.of(pixels.0, pixels.1) == result.pixels
  }

  start = End { value: values.0, position: scale.forward(values.0), pixel: pixels.0 }
  end = End { value: values.1, position: scale.forward(values.1), pixel: pixels.1 }

  value_range = Range.of(values.0, values.1) else fail :bad_values
  span = end.position - start.position
  if not span.is_finite() or span == 0.0 { fail :bad_values }

  pixel_range = Range.of(pixels.0, pixels.1) else fail :bad_pixels
  if pixels.0 == pixels.1 or max(pixels.0.abs(), pixels.1.abs()) > pixel_limit { fail :bad_pixels }

  rounding = rounding_between(start, end, scale)
  Axis { values: value_range, pixels: pixel_range, rounding, scale, start, end }
}

// Large values, such as timestamps, are rounded by much more than small ones. A moved edge and the
// point that it's meant for may have been rounded by a few floats in all.
fn rounding_between(start: End, end: End, scale: Scale) -> Rounding {
  start_step = (scale.forward(start.value.nextafter(end.value)) - start.position).abs()
  end_step = (scale.forward(end.value.nextafter(start.value)) - end.position).abs()
  position_step = max(start.position.abs(), end.position.abs()) * F64.epsilon()
  step = max(max(start_step, end_step), position_step)
  pixels = (step / (end.position - start.position) * (end.pixel - start.pixel)).abs()
  (4.0 * pixels).max_ignoring_nan(least_rounding).min_ignoring_nan(most_rounding)
}

// Returns none if the value is out of view.
pub fn Axis.to_pixel(self, value: F64) -> F64? {
  claim (result is not none) == (@values.low <= value <= @values.high)
  claim if result is some(pixel) { @pixels.low <= pixel <= @pixels.high }

  if @values.has(value) { @nearest_pixel(value) } else { none }
}

// Like to_pixel, but a value that's out of view gets the pixel of the end that it's beyond.
pub fn Axis.nearest_pixel(self, value: F64) -> F64 {
  @pixels.nearest(@project(@values.nearest(value)))
}

// Carries on beyond the ends, as a clipped line does. The result isn't finite if the scale has no
// place for the value, as a log scale has none for 0.
pub fn Axis.project(self, value: F64) -> F64 {
  fraction = (@scale.forward(value) - @start.position) / (@end.position - @start.position)
  @start.pixel + fraction * (@end.pixel - @start.pixel)
}

// Like nearest_pixel, but as if the plot went on. A value that the scale has no place for is
// infinitely far beyond its end, and so is one that a reciprocal puts beyond the other end.
internal fn Axis.unclipped_pixel(self, value: F64) -> F64 {
  claim not result.is_nan()

  pixel = @project(value)
  if @values.has(value) { return @pixels.nearest(pixel) }

  // A value that's beyond one end belongs on that side. Rounding can draw it just inside the end,
  // so the side is judged from the middle. A NaN is on neither side.
  middle = (@pixels.low + @pixels.high) / 2.0
  if (value > @values.high) == @is_reversed() {
    if pixel < middle { pixel } else { -F64.infinity() }
  } else {
    if pixel > middle { pixel } else { F64.infinity() }
  }
}

// Whether a value is drawn within reach of a pixel. Exactly that far counts, however it's rounded.
internal fn Axis.is_within(self, value: F64, pixel: F64, reach: F64) -> Bool {
  (@project(value) - pixel).abs() <= reach + @rounding
}

// Whether one value differs from another only by rounding, however far from the view they are.
// Pixels alone can't say, since a scale may squeeze far values together, or have no place for them.
internal fn Axis.is_rounding_of(self, other: F64, value: F64) -> Bool {
  gap = (other - value).abs()
  pixels = (@project(other) - @project(value)).abs()

  // This is written so that values with no place, whose pixels are NaN, aren't drawn apart.
  if gap <= 4.0 * F64.epsilon() * value.abs() { return not (pixels > most_rounding) }

  per_pixel = (@values.high - @values.low) / (@pixels.high - @pixels.low)
  pixels <= @rounding and gap <= @rounding * per_pixel
}

// Whether one value is less than another by more than rounding.
internal fn Axis.is_below(self, value: F64, other: F64) -> Bool {
  value < other and not @is_rounding_of(value, other)
}

// Whether a range has all of the view, rounding aside.
internal fn Axis.is_covered_by(self, range: Range) -> Bool {
  not @is_below(@values.low, range.low) and not @is_below(range.high, @values.high)
}

// A pixel at or beyond an end gets exactly that end's value, with no rounding.
pub fn Axis.to_value(self, pixel: F64) -> F64 {
  claim @values.has(result)

  fraction = (pixel - @start.pixel) / (@end.pixel - @start.pixel)
  @values.nearest(
    if fraction <= 0.0 {
      @start.value
    } else if fraction >= 1.0 {
      @end.value
    } else {
      @scale.inverse(@start.position + fraction * (@end.position - @start.position))
    }
  )
}

// The values in view between two pixels.
pub fn Axis.values_between(self, a: F64, b: F64) -> Range {
  Range.of(@to_value(a), @to_value(b)) else panic("the values in view are finite")
}

// The pixels of the part of a range that's in view, or none if no part is.
pub fn Axis.pixels_of(self, range: Range) -> Range? {
  if range.high < @values.low or range.low > @values.high { return none }
  Range.of(@nearest_pixel(range.low), @nearest_pixel(range.high))
}

// Slides a range as far along the axis as it is from one value to another, keeping its width on the
// screen. Returns none if the scale has no place for an end.
pub fn Axis.slide(self, range: Range, from: F64, to: F64) -> Range? {
  shift = @scale.forward(to) - @scale.forward(from)
  low = @scale.forward(range.low) + shift
  high = @scale.forward(range.high) + shift

  // Going through the scale and back could round an end past a point that's on it.
  if shift == 0.0 and low.is_finite() and high.is_finite() { return range }

  slid = try Range.of(@scale.inverse(low), @scale.inverse(high))

  // Beyond the end of a scale, such as a square root's, its inverse gives a value from elsewhere.
  if @is_at(slid.low, low) and @is_at(slid.high, high) { slid } else { none }
}

// Whether a value is drawn at a position, to a tenth of a pixel, since an inverse may be inexact.
fn Axis.is_at(self, value: F64, position: F64) -> Bool {
  per_pixel = (@end.position - @start.position) / (@end.pixel - @start.pixel)
  (@scale.forward(value) - position).abs() <= (0.1 + @rounding) * per_pixel.abs()
}

// Whether values fall as pixels rise.
pub fn Axis.is_reversed(self) -> Bool { (@start.value < @end.value) != (@start.pixel < @end.pixel) }
