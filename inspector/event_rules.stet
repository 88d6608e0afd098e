// The rules that `Inspector.handle` is proved to keep, in the order of its claims. `was` is the
// Inspector before the event, and `now` is the Inspector after it.

part of chartbrush

// Unless it leaves the crosshair alone, a pointer event hides it, or puts it in view and on the
// pointer's side of every gap.
spec fn points_fairly(was: Inspector, event: Event, now: Inspector) -> Bool {
  if event is :key(_) { return true }
  if leaves_crosshair_alone(was, event) {
    now.focus == was.focus and now.placement.is_by_keys() == was.placement.is_by_keys()
  } else {
    not now.placement.is_by_keys()
      and if now.focus is some(id) {
        position_of(event) is some(at) and now.chart.is_in_plot(at) and is_fair(now.chart, at, id)
      }
  }
}

// Only a real move over the plot takes the crosshair from the keys, and in a key drag only a press.
spec fn leaves_crosshair_alone(was: Inspector, event: Event) -> Bool {
  is_real_move = position_of(event) is some(at) and was.chart.is_in_plot(at) and was.pointer != at
  is_stray_release(was, event)
    or is_shut_out(was, event)
    or (was.placement.is_by_keys() and not is_real_move)
}

// `leaves_crosshair_alone` depends on where the pointer was, so this says exactly what's kept.
spec fn remembers_pointer(was: Inspector, event: Event, now: Inspector) -> Bool {
  is_unseen = event is :key(_) or is_stray_release(was, event) or is_dismissed_move(was, event)
  identical(now.pointer, if is_unseen { was.pointer } else { position_of(event) })
}

// It also depends on whether the keys placed the crosshair, so this says exactly when they have.
spec fn remembers_keys(was: Inspector, event: Event, outcome: Outcome, now: Inspector) -> Bool {
  :key(key) = event else return true
  is_by_key =
    was.placement.is_by_keys() or is_step(key) or (takes_hold(key) and outcome != :ignored)
  now.placement.is_by_keys() == (now.focus is not none and is_by_key)
}

// Only an Escape that hides the crosshair dismisses it. That ends when a key shows it, or the
// pointer really moves, presses, leaves or is canceled.
spec fn remembers_escape(was: Inspector, event: Event, now: Inspector) -> Bool {
  was_dismissed = was.placement.is_dismissed()
  now.placement.is_dismissed()
    == if event is :key(key) {
      now.focus is none and (was_dismissed or (key == :escape and was.focus is not none))
    } else {
      was_dismissed and (is_stray_release(was, event) or is_dismissed_move(was, event))
    }
}

// Any event that isn't part of a run ends it, exactly if it places the crosshair or hides it.
spec fn ends_run_if_placed(was: Inspector, event: Event, outcome: Outcome, now: Inspector) -> Bool {
  is_placed = if event is :key(key) {
    is_step(key) or (takes_hold(key) and not was.is_dragging() and outcome != :ignored)
  } else {
    not leaves_crosshair_alone(was, event)
  }

  now.placement.run_start()
    == if is_placed or now.focus is none { none } else { was.placement.run_start() }
}

// Pointing with no drag under way, and the keys that move the crosshair with no key drag.
spec fn only_inspects(was: Inspector, event: Event) -> Bool {
  match event {
    :pointer_leave => true
    :pointer_move(_) | :pointer_up(_) | :pointer_cancel | :key(:escape) => not was.is_dragging()
    :pointer_down(_) => false
    :key(key) => is_step(key) and not was.brush_set.is_key_drag()
  }
}

spec fn changes_only_active_brush(was: Inspector, now: Inspector) -> Bool {
  identical(now, Inspector { ..was, brush_set: now.brush_set })
    and identical(now.brushes(), was.brushes())
}

// A key drag ignores the pointer unless it presses, and no drag can begin or choose another.
spec fn is_shut_out(was: Inspector, event: Event) -> Bool {
  match event {
    :pointer_move(_) | :pointer_up(_) | :pointer_leave | :pointer_cancel =>
      was.brush_set.is_key_drag()
    :key(:b | :left_bracket | :right_bracket | :m | :delete) => was.is_dragging()
    :key(:enter) => was.is_pointer_drag()
    :pointer_down(_) | :key(_) => false
  }
}

// With no drag under way, a key that takes hold begins one exactly if it has something to take.
spec fn begins_key_drag_if_able(
  was: Inspector,
  event: Event,
  outcome: Outcome,
  now: Inspector,
) -> Bool {
  if event is :key(key) and takes_hold(key) and not was.is_dragging() {
    can_begin = if key == :enter { was.focus is not none } else { selects_a_point(was) }
    now.brush_set.is_key_drag() == can_begin and (outcome == :ignored) != can_begin
  }
}

spec fn selects_a_point(was: Inspector) -> Bool {
  was.active_brush() is some(id)
    and was.brush_range(id) is some(range)
    and any line in was.series() {
      any point in line.points { range.low <= point.x <= range.high }
    }
}

// An event makes a lasting change to a brush exactly when it says so.
spec fn reports_lasting_changes(
  was: Inspector,
  event: Event,
  outcome: Outcome,
  now: Inspector,
) -> Bool {
  every id: BrushId {
    (before, after) = (was.brush_set.settled.get(id), now.brush_set.settled.get(id))
    if outcome == :brush_changed(id) {
      (if was.brush_set.is_key_drag() { event is :key(:enter) } else { event is :pointer_up(_) })
        and was.brush_set.held() == id
        and after is not none
        and after != before
    } else if outcome == :brush_removed(id) {
      event is :key(:delete) and was.active_brush() == id and before is not none and after is none
    } else {
      identical(after, before)
    }
  }
}

// The rest are kinds of event that several of those rules name.

spec fn position_of(event: Event) -> Pixel? {
  if event is :pointer_move(at) | :pointer_down(at) | :pointer_up(at) { at } else { none }
}

spec fn is_stray_release(was: Inspector, event: Event) -> Bool {
  event is :pointer_up(_) and not was.is_pointer_drag()
}

spec fn is_dismissed_move(was: Inspector, event: Event) -> Bool {
  was.placement.is_dismissed() and event is :pointer_move(at) and was.pointer == at
}

spec fn is_step(key: Key) -> Bool {
  key is :left | :right | :up | :down | :home | :end | :page_up | :page_down
}

spec fn takes_hold(key: Key) -> Bool { key is :enter | :left_bracket | :right_bracket | :m }
