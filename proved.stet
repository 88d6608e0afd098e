// Laws about several calls, each written as a function that makes them. Users can't import this.

import ./chartbrush { Axes, Axis, BrushId, Event, Inspector, Key, Outcome, Pixel, PointId, Series }
import ./core/brushes { drawn_to }
import ./core/chart { is_scroll }
import ./core/landing { spans }
import ./core/navigation { Way, next_stop, scroll_keeps_stops, step_back, stops_from }
import ./core/picking { is_fair }
import ./core/readout { shows }

// Presses a key, and then goes to the next of the views if that's a scroll or a zoom of a chart
// with one y axis. Whatever a caller does to follow the crosshair comes to some such list of views.
fn press(edit inspector: Inspector, key: Key, edit views: List<Axes>) {
  proved require key is :left | :right | :up | :down

  _ = inspector.handle(:key(key))
  if views.pop() is some(view) and is_scroll(inspector.axes(), view) { inspector.set_axes(view) }
}

// From any state, and on any axes, the arrow keys alone get to any point, through any scrolls.
pub fn walk_to(edit inspector: Inspector, target: PointId, edit views: List<Axes>) {
  require target.series < inspector.series().size
  require target.index < inspector.series()[target.series].points.size

  claim succeeds and inspector.focus == target
  claim keeps_walking(old inspector, inspector, old views, views)
  claim terminates

  press(edit inspector, :right, edit views)
  cross_to(edit inspector, target.series, edit views)
  walk_along(edit inspector, target, edit views)
}

// One run of Up or Down gets to any line that has points.
fn cross_to(edit inspector: Inspector, series: Size, edit views: List<Axes>) {
  proved require inspector.focus is not none and inspector.placement.run_start() is none
  proved require inspector.chart.has(PointId { series, index: 0 })

  claim succeeds and inspector.focus?.series == series
  claim keeps_walking(old inspector, inspector, old views, views)

  start = inspector.focus else return
  stops = stops_from(inspector.chart, start)
  goal = stops.find_where(id => id.series == series) else return
  var at = stops.find(start) else return
  while at != goal {
    invariant 0 <= at < stops.size and inspector.focus == stops[at]
    invariant (inspector.placement.run_start() else stops[at]) == start
    invariant keeps_walking(old inspector, inspector, old views, views)
    decreases (at - goal).abs()

    way: Way = if at < goal { 1 } else { -1 }
    proof scroll_keeps_stops(old inspector.chart, inspector.chart, start)
    press_up_or_down(edit inspector, way, edit views)
    at += way
  }
}

fn press_up_or_down(edit inspector: Inspector, way: Way, edit views: List<Axes>) {
  proved require inspector.focus is not none and way != 0

  spec was = old inspector

  claim succeeds and keeps_walking(was, inspector, old views, views)
  claim if (old views).is_empty() { views.is_empty() and identical(inspector.chart, was.chart) }
  claim was.focus is some(from)
    and inspector.placement.run_start() == (was.placement.run_start() else from)
    and inspector.focus == next_stop(was.chart, was.placement.run_start() else from, from, way)

  press(edit inspector, if way < 0 { :up } else { :down }, edit views)
}

// Left and Right get to any point of the crosshair's line.
fn walk_along(edit inspector: Inspector, target: PointId, edit views: List<Axes>) {
  proved require inspector.chart.has(target) and inspector.focus?.series == target.series

  claim succeeds and inspector.focus == target
  claim keeps_walking(old inspector, inspector, old views, views)

  while inspector.focus is some(at) and at.index != target.index {
    // Left and Right never leave the series.
    invariant inspector.focus?.series == target.series
    invariant keeps_walking(old inspector, inspector, old views, views)
    decreases ((inspector.focus?.index else 0) - target.index).abs()

    key: Key = if (at.index < target.index) != inspector.axes().x.is_reversed() {
      :right
    } else {
      :left
    }

    press(edit inspector, key, edit views)
  }
}

// A walk only scrolls the chart, and starts no drag. It takes along a brush that the keys are
// drawing, whose allowance for rounding is that of one x axis.
spec fn keeps_walking(was: Inspector, now: Inspector, views: [Axes], left: [Axes]) -> Bool {
  x = was.axes().x
  identical(now.series(), was.series())
    and (identical(now.axes(), was.axes()) or is_scroll(was.axes(), now.axes()))
    and now.brush_set.held() == was.brush_set.held()
    and identical(now.brush_set.settled, was.brush_set.settled)
    and identical(now.brush_set.key_grip(), was.brush_set.key_grip())
    and if all_have(views, x) {
      all_have(left, x)
        and identical(now.axes().x, x)
        and if was.brush_set.is_drawing(x) { now.brush_set.is_drawing(x) }
    }
}

spec fn all_have(views: [Axes], x: Axis) -> Bool {
  every view in views { identical(view.x, x) }
}

// From any state, if Down moves the crosshair, Up straight afterward puts it back on the very point
// that it left, and the other way round, through any scroll.
pub fn comes_back(edit inspector: Inspector, is_up_first: Bool, edit views: List<Axes>) -> Bool {
  claim succeeds and result

  from = inspector.focus else return true
  start = inspector.placement.run_start() else from
  way: Way = if is_up_first { -1 } else { 1 }
  proof step_back(inspector.chart, start, from, way)
  press_up_or_down(edit inspector, way, edit views)
  if inspector.focus == from { return true }

  // The second press has the same stops as the first.
  proof scroll_keeps_stops(old inspector.chart, inspector.chart, start)
  press_up_or_down(edit inspector, -way, edit views)
  inspector.focus == from
}

// What a run of Up and Down can have in it.
pub type RunStep = up | down | zoom(Axes)

// However a run has gone, Up and Down take the crosshair from a row's point to that of the row
// above or below, in the readout that would be shown if it had stayed where the run began.
pub fn goes_by_rows(
  edit inspector: Inspector,
  run: [RunStep],
  row: Size,
  is_up: Bool,
) -> ProofOnly<Bool> {
  require inspector.focus is not none and inspector.placement.run_start() is none

  claim succeeds and result

  var stayed = copy inspector, no_views = List<Axes>()
  for step in run {
    invariant identical(inspector.chart, stayed.chart) and no_views.is_empty()
    invariant inspector.focus is some(at)
      and stayed.focus == (inspector.placement.run_start() else at)

    match step {
      :up => press_up_or_down(edit inspector, -1, edit no_views)
      :down => press_up_or_down(edit inspector, 1, edit no_views)
      :zoom(axes) => {
        inspector.set_axes(axes) catch _ { continue }
        stayed.set_axes(axes)
      }
    }
  }

  rows = (stayed.readout() else return proof_only(false)).rows
  from = inspector.focus else return proof_only(false)
  way: Way = if is_up { -1 } else { 1 }
  own = rows.get(row) else return proof_only(true)
  next = rows.get(row + way) else return proof_only(true)
  press_up_or_down(edit inspector, way, edit no_views)
  proof_only(
    not shows(own, stayed.chart, from)
      or inspector.focus is some(to) and shows(next, stayed.chart, to)
  )
}

// On any axes, the keys alone make a new brush from any point to any other. It has both, and goes
// beyond them by no more than rounding. The y axis may scroll meanwhile.
pub fn brush_between(
  edit inspector: Inspector,
  from: PointId,
  to: PointId,
  edit views: List<Axes>,
) -> Outcome {
  require not inspector.is_dragging() and inspector.chart.has(from) and inspector.chart.has(to)
  proved require all_have(views, inspector.axes().x)

  spec chart = old inspector.chart

  claim succeeds
    and result is :brush_changed(id)
    and (old inspector).brush_range(id) is none
    and inspector.brush_range(id) is some(range)
    and spans(chart.axes.x, range, chart.point(from).x, chart.point(to).x)

  walk_to(edit inspector, from, edit views)
  _ = inspector.handle(:key(:enter))
  prove inspector.brush_set.is_drawing(chart.axes.x)
  prove inspector.brush_set.key_grip() is some((_, _, x)) and identical(x, chart.point(from).x)
  walk_to(edit inspector, to, edit views)
  proof drawn_to(inspector.brush_set, chart.axes.x, chart.point(to).x)
  prove inspector.brush_set.held() is some(id)
    and inspector.brush_range(id) is some(range)
    and spans(chart.axes.x, range, chart.point(from).x, chart.point(to).x)
  spec was = inspector
  prove was.brush_set.held() is some(id) and not was.brush_set.settled.has(id)
  outcome = inspector.handle(:key(:enter))
  prove was.brush_set.held() is some(id)
    and outcome == :brush_changed(id)
    and identical(inspector.brush_range(id), was.brush_range(id))
  outcome
}

// Once a move has changed the crosshair's line, no number of moves within the margin of it takes
// the crosshair off that line, until its point would be across a gap or out of view.
pub fn stays_settled(edit inspector: Inspector, start: Pixel, spots: [Pixel]) -> ProofOnly<Bool> {
  require inspector.chart.is_in_plot(start)
  require every at in spots {
    inspector.chart.is_in_plot(at) and start.distance_to(at) <= inspector.options.stickiness
  }

  claim succeeds and result

  first = inspector.focus else return proof_only(true)
  _ = inspector.handle(:pointer_move(start))
  second = inspector.focus else return proof_only(true)
  if second.series == first.series { return proof_only(true) }

  spec var can_stay = true
  for at in spots {
    invariant if can_stay {
      inspector.focus?.series == second.series
        and identical(inspector.placement.switched_at(), start)
    }

    spec can_stay = can_stay and inspector.focus is some(id) and is_fair(inspector.chart, at, id)
    _ = inspector.handle(:pointer_move(at))
  }

  proof_only(not can_stay or inspector.focus?.series == second.series)
}

// What can happen while the pointer rests, and no key moves the crosshair.
pub type Lull = move | release | escape | delete | zoom(Axes) | new_data(List<Series>)

// Once Escape has hidden the crosshair, a move to where the pointer rests is ignored, and it stays
// hidden, however long the lull.
pub fn stays_hidden(edit inspector: Inspector, at: Pixel, lulls: [Lull]) -> Outcome {
  require inspector.focus is not none and not inspector.is_dragging()
  require inspector.pointer == at and at.x.is_finite() and at.y.is_finite()

  claim succeeds and result == :ignored and inspector.focus is none

  _ = inspector.handle(:key(:escape))
  for lull in lulls {
    invariant inspector.placement.is_dismissed() and inspector.pointer == at

    match lull {
      :move => _ = inspector.handle(:pointer_move(at))
      :release => _ = inspector.handle(:pointer_up(at))
      :escape => _ = inspector.handle(:key(:escape))
      :delete => _ = inspector.handle(:key(:delete))
      :zoom(axes) => inspector.set_axes(axes) catch _ {}
      :new_data(all_series) => inspector.set_series(all_series) catch _ {}
    }
  }

  inspector.handle(:pointer_move(at))
}

// What the person or the chart can do partway through a drag.
pub type Interlude = move(Pixel) | leave | key(Key) | zoom(Axes) | new_data(List<Series>)

// Carries on if the interlude is refused.
fn play(edit inspector: Inspector, interlude: Interlude) {
  proved require inspector.is_dragging() and interlude is not :key(:escape)
  proved require not (inspector.brush_set.is_key_drag() and interlude is :key(:enter))

  spec was = old inspector.brush_set

  claim succeeds and identical(inspector.brush_set.settled, was.settled)
  claim if not was.is_key_drag() {
    inspector.brush_set.held() == was.held() and not inspector.brush_set.is_key_drag()
  }

  claim if inspector.is_dragging() { identical(inspector.brush_set.key_grip(), was.key_grip()) }

  match interlude {
    :move(to) => _ = inspector.handle(:pointer_move(to)) catch _ { return }
    :leave => _ = inspector.handle(:pointer_leave)
    :key(key) => _ = inspector.handle(:key(key))
    :zoom(axes) => inspector.set_axes(axes) catch _ {}
    :new_data(all_series) => inspector.set_series(all_series) catch _ {}
  }
}

// Presses, and then goes through the interludes, except for Escape, which would end the drag.
fn start_drag(edit inspector: Inspector, at: Pixel, interludes: [Interlude]) {
  proved require not inspector.is_dragging() and inspector.chart.is_in_plot(at)

  spec was = old inspector

  claim succeeds and identical(inspector.brush_set.settled, was.brush_set.settled)
  claim inspector.brush_set.held() is some(held) and is_target(was, at, held)
  claim keeps_edge(was, at, inspector) and not inspector.brush_set.is_key_drag()

  _ = inspector.handle(:pointer_down(at))
  spec target = inspector.brush_set.held()
  for interlude in interludes {
    invariant identical(inspector.brush_set.settled, was.brush_set.settled)
    invariant inspector.brush_set.held() == target and not inspector.brush_set.is_key_drag()
    invariant keeps_edge(was, at, inspector)

    if interlude is not :key(:escape) { play(edit inspector, interlude) }
  }
}

// A press takes the brush that `grab_at` names, or else begins a new one.
spec fn is_target(was: Inspector, at: Pixel, id: BrushId) -> Bool {
  if was.grab_at(at) is some(grab) { grab.brush.id == id } else { not was.brush_set.has_used(id) }
}

// An edge that a press grabs is still held as it was then.
spec fn keeps_edge(was: Inspector, at: Pixel, now: Inspector) -> Bool {
  if was.grab_at(at) is some(grab) and grab.part != :body {
    now.brush_set.holds_edge(grab.brush.range, was.axes().x, at.x)
  }
}

// However a drag goes, every brush but its own is shown as it was before the press.
pub fn drag_spares_others(edit inspector: Inspector, from: Pixel, interludes: [Interlude]) {
  require not inspector.is_dragging() and inspector.chart.is_in_plot(from)

  claim succeeds
    and inspector.brush_set.held() is some(held)
    and is_target(old inspector, from, held)
    and every id: BrushId {
      id == held or identical(inspector.brush_range(id), (old inspector).brush_range(id))
    }

  start_drag(edit inspector, from, interludes)
}

// A drag that's canceled, or whose release is lost, leaves every brush as it was before the press.
pub fn cancel_undoes_drag(
  edit inspector: Inspector,
  from: Pixel,
  interludes: [Interlude],
  last: Event,
) {
  require not inspector.is_dragging() and inspector.chart.is_in_plot(from)
  require last is :pointer_cancel | :key(:escape) | :pointer_down(_)

  claim succeeds or (last is :pointer_down(at) and not (at.x.is_finite() and at.y.is_finite()))
  claim if succeeds { identical(inspector.brushes(), (old inspector).brushes()) }
  claim last is :pointer_down(_) or not inspector.is_dragging()

  start_drag(edit inspector, from, interludes)
  _ = inspector.handle(last)
  prove identical(inspector.brush_set.settled, (old inspector).brush_set.settled)
}

// A press during a drag does just what it would after that drag was canceled, so the laws about a
// whole drag carry over to one that follows a lost release.
pub fn press_starts_afresh(edit inspector: Inspector, at: Pixel) -> ProofOnly<Bool> {
  require inspector.is_dragging() and at.x.is_finite() and at.y.is_finite()

  claim succeeds and result

  var canceled = copy inspector
  _ = canceled.handle(:key(:escape))
  _ = canceled.handle(:pointer_down(at))
  _ = inspector.handle(:pointer_down(at))
  proof_only(identical(inspector.brush_set, canceled.brush_set))
}

// Letting go reports a brush exactly if its range isn't what it was before the press.
pub fn release_reports_change(
  edit inspector: Inspector,
  from: Pixel,
  interludes: [Interlude],
  to: Pixel,
) -> Outcome {
  require not inspector.is_dragging() and inspector.chart.is_in_plot(from)
  require to.x.is_finite() and to.y.is_finite()

  claim succeeds and not inspector.is_dragging()
  claim succeeds and every id: BrushId {
    (result == :brush_changed(id)) == (inspector.brush_range(id) != (old inspector).brush_range(id))
  }

  claim succeeds
    and if result is :brush_changed(id) {
      is_target(old inspector, from, id)
    } else {
      result == :handled
    }

  start_drag(edit inspector, from, interludes)
  inspector.handle(:pointer_up(to))
}

// An edge that's grabbed and put back leaves every brush as it was, wherever it was grabbed from
// and whatever came between, so long as the x axis is as it was when the pointer comes back.
pub fn put_edge_back(
  edit inspector: Inspector,
  from: Pixel,
  interludes: [Interlude],
  away: Pixel,
  back_y: F64,
  moves_first: Bool,
) -> Outcome {
  require not inspector.is_dragging()
  require inspector.grab_at(from) is some(grab) and grab.part != :body
  require away.x.is_finite() and away.y.is_finite() and away.x != from.x
  require back_y.is_finite()

  claim succeeds and result == :handled
  claim every id: BrushId { inspector.brush_range(id) == (old inspector).brush_range(id) }

  x = copy inspector.axes().x
  start_drag(edit inspector, from, interludes)
  _ = inspector.handle(:pointer_move(away))
  inspector.set_axes(Axes { ..inspector.axes(), x })
  prove keeps_edge(old inspector, from, inspector)
  prove identical(inspector.axes().x, (old inspector).axes().x)
  prove inspector.axes().x.pixels.has(from.x)

  back = Pixel { x: from.x, y: back_y }
  if not moves_first { return inspector.handle(:pointer_up(back)) }
  _ = inspector.handle(:pointer_move(back))
  prove inspector.brush_set.held() is some(held)
    and inspector.brush_range(held) == (old inspector).brush_range(held)
  inspector.handle(:pointer_up(back))
}

// What's shown partway through a drag is what letting go there gives.
pub fn release_keeps_draft(edit inspector: Inspector, at: Pixel, id: BrushId) -> Bool {
  require at.x.is_finite() and at.y.is_finite()

  claim succeeds and result

  _ = inspector.handle(:pointer_move(at))
  shown = inspector.brush_range(id)
  _ = inspector.handle(:pointer_up(at))
  inspector.brush_range(id) == shown
}

// Takes hold with a key, and then goes through the interludes until one of them ends the key drag.
// Escape and Enter are left out. Returns the x where that key put the crosshair, or none if it
// was ignored.
fn start_key_drag(edit inspector: Inspector, key: Key, interludes: [Interlude]) -> F64? {
  proved require not inspector.is_dragging()
  proved require key is :enter | :left_bracket | :right_bracket | :m

  spec was = old inspector

  claim succeeds and identical(inspector.brush_set.settled, was.brush_set.settled)
  claim if succeeds and inspector.is_dragging() {
    result is some(x) and holds_since(was, key, x, inspector)
  }

  if inspector.handle(:key(key)) == :ignored { return none }
  x = inspector.chart.point(try inspector.focus).x
  for interlude in interludes {
    invariant holds_since(was, key, x, inspector)

    if interlude is not :key(:escape | :enter) { play(edit inspector, interlude) }
    if not inspector.is_dragging() { break }
  }

  x
}

// The keys still hold what they took at x: a new brush for Enter, and otherwise the active one.
spec fn holds_since(was: Inspector, key: Key, x: F64, now: Inspector) -> Bool {
  now.brush_set.key_grip() is some((id, action, first_x))
    and identical(first_x, x)
    and (action == :drawing) == (key == :enter)
    and if key == :enter { not was.brush_set.has_used(id) } else { was.active_brush() == id }
}

// A key drag that's canceled, by Escape, a press or new data, leaves every brush as it was.
pub fn cancel_undoes_key_drag(
  edit inspector: Inspector,
  key: Key,
  interludes: [Interlude],
  last: Event,
) {
  require not inspector.is_dragging() and key is :enter | :left_bracket | :right_bracket | :m
  require last is :key(:escape)
    or (last is :pointer_down(at) and at.x.is_finite() and at.y.is_finite())

  claim succeeds and identical(inspector.brushes(), (old inspector).brushes())
  claim inspector.key_drag() is none

  _ = start_key_drag(edit inspector, key, interludes)
  if inspector.is_dragging() { _ = inspector.handle(last) }
}

// However a key drag goes, each brush that I had is shown as it was unless the keys took it. Once
// the crosshair is back at the x where they did, that one is too, and Enter reports no change to
// it.
pub fn keys_put_back(
  edit inspector: Inspector,
  key: Key,
  interludes: [Interlude],
  id: BrushId,
) -> Bool {
  require not inspector.is_dragging() and key is :enter | :left_bracket | :right_bracket | :m
  require inspector.brush_range(id) is not none

  claim succeeds and result

  before = inspector.brush_range(id)
  is_taken = key != :enter and inspector.active_brush() == id
  home = start_key_drag(edit inspector, key, interludes)
  if not inspector.is_dragging() { return inspector.brush_range(id) == before }
  if is_taken and inspector.focus is some(at) and inspector.chart.point(at).x != home {
    return true
  }

  shown = inspector.brush_range(id)
  outcome = inspector.handle(:key(:enter))
  shown == before and inspector.brush_range(id) == before and outcome != :brush_changed(id)
}

// Enter lets go of a key drag with the range that was shown, makes its brush active, and reports it
// exactly if that range is new. The crosshair stays.
pub fn enter_lets_go(edit inspector: Inspector, id: BrushId) -> Outcome {
  require inspector.key_drag()?.id == id

  spec was = old inspector

  claim succeeds and not inspector.is_dragging() and inspector.focus == was.focus
  claim inspector.active_brush() == id and inspector.brush_range(id) == was.brush_range(id)
  claim succeeds
    and result
      == if was.brush_range(id) == was.brush_set.settled.get(id) {
        Outcome.handled
      } else {
        :brush_changed(id)
      }

  inspector.handle(:key(:enter))
}
