import ./axis { Axis }
import ./chart { Axes, Chart }
import ./series { Sample, Series }

// Each value from 0 to 100 is drawn at the pixel with the same number, on both axes.
pub fn plain_axes() -> Axes {
  axis = Axis((0.0, 100.0), (0.0, 100.0))
  Axes { x: axis, y: [axis] }
}

pub fn plain_chart(lines: [List<Sample>]) -> Chart {
  Chart(lines.map(samples => Series(samples)), plain_axes())
}

// A level line with a point at every tenth pixel.
pub fn flat(y: F64) -> List<Sample> { List.filled_by(11, i => Sample.point(F64(i) * 10.0, y)) }
