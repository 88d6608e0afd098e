// A crosshair, keyboard navigation and range brushes for a chart that the caller draws.

pub module

must only panic explicitly

import ./core/axis
import ./core/chart
import ./core/readout
import ./core/series
import ./core/spacing

pub type Sample = series.Sample
pub type Point = series.Point
pub type Series = series.Series
pub type SeriesError = series.SeriesError
pub type Range = series.Range

pub type Scale = axis.Scale
pub type Axis = axis.Axis
pub type AxisError = axis.AxisError

pub type RowHeight = spacing.RowHeight
pub type Axes = chart.Axes
pub type MissingAxis = chart.MissingAxis
pub type Pixel = chart.Pixel

pub type Reading = readout.Reading
pub type Row = readout.Row
pub type Readout = readout.Readout
