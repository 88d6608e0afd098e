// Decides which part of which brush a press would take hold of.

import ./axis { Axis }
import ./brushes { Brush, BrushId }
import ./chart { Distance }
import ./range { Edge, Range }

// The low edge is the one with the lower value, whichever side of the screen it's on.
pub type BrushPart = low_edge | high_edge | body

fn BrushPart.of(edge: Edge) -> BrushPart {
  if edge == :low { :low_edge } else { :high_edge }
}

internal fn BrushPart.edge(self) -> Edge? {
  match self {
    :low_edge => :low
    :high_edge => :high
    :body => none
  }
}

pub data Grab { brush: Brush, part: BrushPart }

// What a press leads to: the part that it grabs if it goes on to be a drag, and the brush that it
// makes active if it turns out to be a click.
pub data Press { grab: Grab?, clicked: BrushId? }

// The distance is to the edge that's grabbed, and is infinite for a body.
data Candidate { grab: Grab, distance: F64, is_inside: Bool, width: F64 }

// The brushes come oldest first, here and in `grab_at`.
pub fn press_at(brushes: [Brush], axis: Axis, x: F64, edge_reach: Distance) -> Press {
  grab = grab_at(brushes, axis, x, edge_reach)
  Press { grab, clicked: grab?.brush.id else newest_covering(brushes, axis) }
}

pub fn grab_at(brushes: [Brush], axis: Axis, x: F64, edge_reach: Distance) -> Grab? {
  claim if result is some(grab) {
    any brush in brushes { identical(brush, grab.brush) }
  }

  // An edge that's out of view can't be grabbed.
  claim if result is some(grab) and grab.part != :body {
    axis.values.has(
      if grab.part == :low_edge { grab.brush.range.low } else { grab.brush.range.high }
    )
  }

  // A brush is only moved by its body if an edge is inside the view, to show that it's moving.
  claim if result is some(Grab { brush: taken, part: :body }) {
    axis.values.low < taken.range.low or taken.range.high < axis.values.high
  }

  // A press that's inside one brush takes another that it's outside only if the two overlap.
  claim if result is some(Grab { brush: taken, .. }) and not is_pressed_in(taken.range, axis, x) {
    every brush in brushes {
      if is_pressed_in(brush.range, axis, x) {
        taken.range.low < brush.range.high and brush.range.low < taken.range.high
      }
    }
  }

  candidates = brushes.filter_map(brush => candidate(brush, axis, x, edge_reach))
  pressed = innermost_edges(candidates)
  prove every brush in brushes {
    if is_pressed_in(brush.range, axis, x) {
      any found in candidates { found.is_inside and identical(found.grab.brush, brush) }
    }
  }

  var best: Candidate? = none
  for next in candidates {
    if next.is_covering_body(axis) or next.is_only_a_neighbor(pressed, axis) { continue }
    if best is some(older) and not next.beats(older, axis.rounding) { continue }
    best = next
  }

  best?.grab
}

// The nearest edge wins, and where two brushes meet, the one that the pointer is in. Among bodies
// it's the narrowest, so that a wide brush can't bury a narrow one, and then the newest.
fn Candidate.beats(self, older: Candidate, rounding: F64) -> Bool {
  if @distance + rounding < older.distance { return true }
  if older.distance + rounding < @distance { return false }
  if @is_inside != older.is_inside { return @is_inside }
  @width <= older.width + rounding
}

// A brush that covers the view has no body to drag, since it would seem not to move.
fn Candidate.is_covering_body(self, axis: Axis) -> Bool {
  @grab.part == :body and axis.is_covered_by(@grab.brush.range)
}

// Such a brush can still be clicked, where a press grabs nothing else.
fn newest_covering(brushes: [Brush], axis: Axis) -> BrushId? {
  brushes.last_where(brush => axis.is_covered_by(brush.range))?.id
}

// A press that's inside some brushes can't take one that it's outside, unless that overlaps each.
fn Candidate.is_only_a_neighbor(self, pressed: InnermostEdges?, axis: Axis) -> Bool {
  not @is_inside and pressed is some(edges) and not edges.are_overlapped_by(@grab.brush.range, axis)
}

// The innermost edges of the brushes that a press is in. They aren't a range, since `highest_low`
// is above `lowest_high` if two of those brushes share the press's pixel but no value.
data InnermostEdges { highest_low: F64, lowest_high: F64 }

// Whether a range overlaps every one of those brushes. Touching doesn't count, rounding aside.
fn InnermostEdges.are_overlapped_by(self, range: Range, axis: Axis) -> Bool {
  axis.is_below(@highest_low, range.high) and axis.is_below(range.low, @lowest_high)
}

// Returns none if the press is in no brush.
fn innermost_edges(candidates: [Candidate]) -> InnermostEdges? {
  claim every found in candidates {
    if found.is_inside {
      result is some(edges)
        and found.grab.brush.range.low <= edges.highest_low
        and edges.lowest_high <= found.grab.brush.range.high
    }
  }

  var inner: InnermostEdges? = none
  for found in candidates {
    if not found.is_inside { continue }
    Range { low, high } = found.grab.brush.range
    inner = if inner is some(InnermostEdges { highest_low, lowest_high }) {
      InnermostEdges { highest_low: max(highest_low, low), lowest_high: min(lowest_high, high) }
    } else {
      InnermostEdges { highest_low: low, lowest_high: high }
    }
  }

  inner
}

// The part of one brush that a press would take, if there were no others. An edge has to be in view
// and within reach.
fn candidate(brush: Brush, axis: Axis, x: F64, edge_reach: Distance) -> Candidate? {
  claim (result?.is_inside == true) == is_pressed_in(brush.range, axis, x)

  pixels = try axis.pixels_of(brush.range)
  to_brush = (pixels.nearest(x) - x).abs()
  if to_brush > edge_reach + axis.rounding { return none }

  width = pixels.high - pixels.low
  is_inside = to_brush <= axis.rounding
  edge = edge_meant(brush.range, pixels, axis, x)
  if axis.to_pixel(brush.range.value_at(edge)) is some(pixel) {
    distance = (pixel - x).abs()
    if distance <= reach_of_edge(edge_reach, width, is_inside) + axis.rounding {
      grab = Grab { brush, part: BrushPart.of(edge) }
      return Candidate { grab, distance, is_inside, width }
    }
  }

  if not is_inside { return none }
  Candidate { grab: Grab { brush, part: :body }, distance: F64.infinity(), is_inside, width }
}

// The edge on the pointer's side of a brush that's drawn at these pixels. If only one edge is in
// view, it's that one, even where no width is left to tell the sides by.
fn edge_meant(range: Range, pixels: Range, axis: Axis, x: F64) -> Edge {
  (has_low, has_high) = (axis.values.has(range.low), axis.values.has(range.high))
  if has_low and not has_high { return :low }
  if has_high and not has_low { return :high }

  is_on_left = x + axis.rounding < pixels.low + (pixels.high - pixels.low) / 2.0
  if is_on_left != axis.is_reversed() { :low } else { :high }
}

// A narrow brush keeps its middle half to be moved by.
fn reach_of_edge(edge_reach: Distance, width: F64, is_inside: Bool) -> F64 {
  if is_inside { min(edge_reach, width / 4.0) } else { edge_reach }
}

// Whether x is on the part of a range that's in view, rounding aside.
spec fn is_pressed_in(range: Range, axis: Axis, x: F64) -> Bool {
  axis.pixels_of(range) is some(pixels) and (pixels.nearest(x) - x).abs() <= axis.rounding
}
