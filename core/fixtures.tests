// The lines, ranges, axes and scales that all the tests share.

import ./axis { Axis }
import ./chart { Axes, Chart }
import ./range { Range }
import ./series { Sample, Series }

pub fn between(a: F64, b: F64) -> Range { Range.of(a, b) else panic("the ends are finite") }

// The whole numbers from first to last.
pub fn wholes(first: Int, last: Int) -> List<F64> {
  List.filled_by(last - first + 1, i => F64(first + i))
}

pub const tens: List<F64> = wholes(0, 10).map(i => i * 10.0)

// A level line, with a point at each of the xs.
pub fn level(y: F64, xs: [F64] = wholes(0, 100)) -> List<Sample> { xs.map(x => Sample.point(x, y)) }

// Each value from 0 to 100 is drawn at the pixel with the same number, on both axes.
pub fn plain_axes() -> Axes {
  axis = Axis((0.0, 100.0), (0.0, 100.0))
  Axes { x: axis, y: [axis] }
}

pub fn plain_chart(lines: [List<Sample>]) -> Chart {
  Chart(lines.map(samples => Series(samples)), plain_axes())
}

// These custom scales come to an end. Their inverses still give a number for a position beyond it.
pub fn root(value: F64) -> F64 { value.sqrt() }
pub fn square(position: F64) -> F64 { position * position }
pub fn reciprocal(value: F64) -> F64 { 1.0 / value }

// These end at the value `top`. The first rises to its end, the second falls, and the third is the
// inverse of both.
pub fn to_ceiling(value: F64, top: F64) -> F64 { -(top - value).sqrt() }
pub fn to_headroom(value: F64, top: F64) -> F64 { (top - value).sqrt() }
pub fn from_top(position: F64, top: F64) -> F64 { top - position * position }
