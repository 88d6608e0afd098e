// Goes up and down generated lines while the one y axis scrolls and zooms after every press. The
// right order comes from the values alone.

import chartbrush { Axes, Axis, Inspector, Key, Sample, Scale, Series }
import /core/fixtures { reciprocal }

// Some are a float apart, some too far out for a pixel, and some have no place on a scale.
const values = [
  -1e308, -5.0, -1.0, -0.0, 0.0, 1e-300, 0.3, 0.30000000000000004, 1.0, 50.0, 200.0, 1e307, 1e308,
]

type Pick = Int where 0 <= it < 13
type Spread = linear | log | reciprocal

// A line with no row begins after the others have ended.
data Line { value: Pick, has_row: Bool }
data View { ends: (Pick, Pick), height: u8 }
data Layout { spread: Spread, is_flipped: Bool }

// Leaves the axes alone if the scale can't show that view.
fn scroll(edit inspector: Inspector, layout: Layout, view: View) {
  scale: Scale = match layout.spread {
    :linear => :linear
    :log => :log
    :reciprocal => :custom(reciprocal, reciprocal)
  }

  (low, high) = (values[min(view.ends.0, view.ends.1)], values[max(view.ends.0, view.ends.1)])
  bottom = F64(view.height) + 0.7
  pixels = if layout.is_flipped { (0.1, bottom) } else { (bottom, 0.1) }
  y = Axis((low, high), pixels, scale) catch _ { return }
  inspector.set_axes(Axes { ..inspector.axes(), y: [y] })
}

// The series from top to bottom, for a run that begins on the first.
fn order_of(lines: [Line], is_flipped: Bool) -> List<Int> {
  depths = lines.map(line => if is_flipped { values[line.value] } else { -values[line.value] })
  all = List.filled_by(lines.size, series => series).sorted_by(series => depths[series])
  rows = all.filter(series => lines[series].has_row)
  strays = all.filter(series => not lines[series].has_row)
  top = depths[rows[0]]
  strays.filter(series => depths[series] < top)
    + rows
    + strays.filter(series => depths[series] >= top)
}

test "up and down go through every line in one order, however the chart scrolls" (
  first: Pick,
  others: [Line; 6],
  layout: Layout,
  views: List<View>,
) {
  lines = [Line { value: first, has_row: true }].list() + others
  all_series = lines.map(line => Series([
    Sample.point(if line.has_row { 0.0 } else { 1.0 }, values[line.value]),
  ]))
  x = Axis((0.0, 1.0), (0.0, 100.0))
  var inspector = Inspector(all_series, Axes { x, y: [x] })
  scroll(edit inspector, layout, View { ends: (8, 9), height: 255 })
  _ = inspector.handle(:key(:home))

  order = order_of(lines, layout.is_flipped)
  var at = order.find(0) else panic("the first line has a row")
  for press, key in List.filled(7, Key.up) + List.filled(7, Key.down) + List.filled(7, Key.up) {
    if not views.is_empty() { scroll(edit inspector, layout, views[press % views.size]) }
    _ = inspector.handle(:key(key))
    at = (at + if key == :up { -1 } else { 1 }).clamp(0, order.size - 1)
    expect inspector.focus?.series == order[at]

    shown = inspector.readout()?.rows.map(row => Int(row.reading.series)) else panic("it's hidden")
    expect shown == order.filter(series => shown.has(series))
  }
}
