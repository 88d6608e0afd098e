// Which lines can be reached through readouts. One line leads to another if it has a point whose
// readout has a row for that other.

import ./chart { Chart }

// Each series that has points is in one of these lists.
pub data Links {
  reached: List<Size>,  // The first line, and then each after one that leads to it.
  cut_off: List<Size>,  // In the order that they were given.
}

pub fn links_from(chart: Chart, first: Size) -> Links {
  require first < chart.series.size

  var reached: List<Size> = [first], cut_off = List<Size>()
  for series, line in chart.series {
    if series != first and not line.points.is_empty() { cut_off.push(series) }
  }

  var done = 0
  while done < reached.size {
    line = chart.series[reached[done]]
    for series in replace(edit cut_off, []) {
      if line.first_meeting(chart.series[series]) is none {
        cut_off.push(series)
      } else {
        reached.push(series)
      }
    }

    done += 1
  }

  Links { reached, cut_off }
}
