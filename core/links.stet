// Which lines can be reached through readouts. One line leads to another if it has a point whose
// readout has a row for that other.

import ./chart { Chart, PointId }
import ./series { is_drawn_at }

// Each series that has points is in one of these lists.
pub data Links {
  reached: List<Size>,  // The first line, and then each after one that leads to it.
  cut_off: List<Size>,  // In the order that they were given.
}

pub fn links_from(chart: Chart, first: Size) -> Links {
  require first < chart.series.size

  claim is_chain(chart, first, result.reached)
  claim is_split(chart, result.reached, result.cut_off, chart.series.size)
  claim every from in result.reached {
    every to in result.cut_off { not leads_to(chart, from, to) }
  }

  var reached: List<Size> = [first], cut_off = List<Size>()
  for series, line in chart.series {
    invariant is_split(chart, reached, cut_off, series)
    invariant every other in cut_off { other < series }

    if series != first and not line.points.is_empty() { cut_off.push(series) }
  }

  var done = 0
  while done < reached.size {
    invariant 0 <= done <= reached.size and is_chain(chart, first, reached)

    // The lines that have been searched lead to none of those that are left.
    invariant every from in reached[..done] {
      every to in cut_off { not leads_to(chart, from, to) }
    }

    decreases reached.size + cut_off.size - done

    (met, missed) = split_by_meeting(chart, reached[done], cut_off)
    reached.extend(met)
    cut_off = missed
    done += 1
  }

  Links { reached, cut_off }
}

// Returns those of some lines that one leads to, and then the rest.
fn split_by_meeting(chart: Chart, from: Size, lines: [Size]) -> (List<Size>, List<Size>) {
  proved require from < chart.series.size and every to in lines { to < chart.series.size }
  proved require lines.all_distinct(to => to)

  claim result.0.size + result.1.size == lines.size and result.1.all_distinct(to => to)
  claim every to in result.0 { lines.has(to) and leads_to(chart, from, to) }
  claim every to in result.1 { lines.has(to) and not leads_to(chart, from, to) }
  claim every to in lines { result.0.has(to) or result.1.has(to) }

  var met = List<Size>(), missed = List<Size>()
  for at, to in lines {
    invariant every other in missed { lines[..at].has(other) and not leads_to(chart, from, other) }

    if link(chart, from, to) is none { missed.push(to) } else { met.push(to) }
  }

  (met, missed)
}

// The first point of one line whose readout has a row for another.
pub fn link(chart: Chart, from: Size, to: Size) -> PointId? {
  require from < chart.series.size and to < chart.series.size

  claim (result is not none) == leads_to(chart, from, to)
  claim if result is some(id) {
    id.series == from and chart.has(id) and is_drawn_at(chart.series[to].points, chart.point(id).x)
  }

  PointId { series: from, index: try chart.series[from].first_meeting(chart.series[to]) }
}

pub spec fn leads_to(chart: Chart, from: Int, to: Int) -> Bool {
  opaque

  chart.series.get(from) is some(line)
    and chart.series.get(to) is some(other)
    and any point in line.points { is_drawn_at(other.points, point.x) }
}

pub spec fn has_points(chart: Chart, series: Int) -> Bool {
  chart.series.get(series) is some(line) and not line.points.is_empty()
}

pub spec fn is_chain(chart: Chart, first: Int, lines: [Size]) -> Bool {
  lines.size > 0
    and lines[0] == first
    and (every series in lines { series < chart.series.size })
    and every i in 1..lines.size {
      any j in 0..i { leads_to(chart, lines[j], lines[i]) }
    }
}

// Each series before `end` that has points is in just one of the lists.
spec fn is_split(chart: Chart, reached: [Size], cut_off: [Size], end: Int) -> Bool {
  cut_off.all_distinct(series => series)
    and (every series in cut_off { has_points(chart, series) and not reached.has(series) })
    and every series in 0..end {
      if has_points(chart, series) { reached.has(series) or cut_off.has(series) }
    }
}
