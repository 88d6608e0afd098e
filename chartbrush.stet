// A crosshair, keyboard navigation and range brushes for a chart that the caller draws.
//
// Give an Inspector the series and the axes, pass it each event, and draw what it returns. It holds
// its state in data values, and works out pixels when asked.

pub module

must only panic explicitly

import ./core/axis
import ./core/chart { Chart }
import ./core/picking { pick }
import ./core/readout { is_faithful, is_spaced, readout_at }
import ./core/series
import ./core/spacing

pub type Sample = series.Sample
pub type Point = series.Point
pub type Series = series.Series
pub type SeriesError = series.SeriesError
pub type Range = series.Range

pub type Scale = axis.Scale
pub type Axis = axis.Axis
pub type AxisError = axis.AxisError

pub type Axes = chart.Axes
pub type Distance = chart.Distance
pub type MissingAxis = chart.MissingAxis
pub type Pixel = chart.Pixel
pub type PointId = chart.PointId

pub type Reading = readout.Reading
pub type Row = readout.Row
pub type Readout = readout.Readout
pub type RowHeight = spacing.RowHeight

// These are all in pixels.
pub data Options {
  row_height: RowHeight = 18,  // Including the space between rows.
  snap: Distance = 4.0,        // How far to each side of the pointer a point counts as under it.
  stickiness: Distance = 4.0,  // How much closer another line has to be to take the crosshair.
}

// Positions are in the same pixels as the axes, with y growing downward.
pub type Event = pointer_move(Pixel) | pointer_leave

pub data BadPointer {}

BadPointer is Shown {
  fn text(self) -> Text { "the pointer's position isn't finite" }
}

pub type Inspector {
  chart: Chart,
  options: Options,
  pub readonly focus: PointId? = none,  // The point that the crosshair is on.
}
  claim if @focus is some(id) { @chart.has(id) }

pub fn Inspector.new(
  take all_series: List<Series>,
  take axes: Axes,
  options: Options = Options {},
) -> Inspector fails MissingAxis {
  Inspector { chart: Chart(all_series, axes), options }
}

pub fn Inspector.series(self) -> [Series] { @chart.series }

pub fn Inspector.axes(self) -> read Axes { @chart.axes }

// Call this after a resize, a zoom or a pan.
pub fn Inspector.set_axes(edit self, take axes: Axes) fails MissingAxis {
  claim @focus == old @focus and identical(@series(), (old self).series())
  claim if succeeds { identical(@axes(), old axes) } else { identical(self, old self) }

  @chart.set_axes(axes)
}

pub fn Inspector.handle(edit self, event: Event) fails BadPointer {
  match event {
    :pointer_move(pointer) => {
      if not pointer.x.is_finite() or not pointer.y.is_finite() { fail BadPointer {} }
      @hover(pointer)
    }
    :pointer_leave => @focus = none
  }
}

fn Inspector.hover(edit self, pointer: Pixel) {
  @focus = if @chart.is_in_plot(pointer) {
    pick(@chart, pointer, @focus?.series, @options.snap, @options.stickiness)
  } else {
    none
  }
}

// Returns the crosshair and its rows, or none if it isn't on a point.
pub fn Inspector.readout(self) -> Readout? {
  claim (result is none) == (@focus is none)
  claim if result is some(shown) and @focus is some(id) {
    is_faithful(shown, @chart, id) and is_spaced(shown.rows, @options.row_height)
  }

  readout_at(@chart, try @focus, @options.row_height)
}
