// Laws about several calls, each written as a function that makes them. Users can't import this.

import ./chartbrush { Inspector, Key, Pixel, PointId }
import ./core/picking { is_fair }

// From any state, and on any axes, the arrow keys alone get to any point.
pub fn walk_to(edit inspector: Inspector, target: PointId) {
  require target.series < inspector.series().size
  require target.index < inspector.series()[target.series].points.size

  claim succeeds and inspector.focus == target
  claim terminates

  spec all_series = inspector.series()
  _ = inspector.handle(:key(:right))

  while inspector.focus is some(at) and at.series != target.series {
    invariant inspector.focus is not none and identical(inspector.series(), all_series)
    decreases ((inspector.focus?.series else 0) - target.series).abs()

    _ = inspector.handle(:key(if at.series < target.series { :down } else { :up }))
  }

  while inspector.focus is some(at) and at.index != target.index {
    invariant inspector.focus?.series == target.series and identical(inspector.series(), all_series)
    decreases ((inspector.focus?.index else 0) - target.index).abs()

    key: Key = if (at.index < target.index) != inspector.axes().x.is_reversed() {
      :right
    } else {
      :left
    }

    _ = inspector.handle(:key(key))
  }
}

// Once a move has changed the crosshair's line, no number of moves within the margin of it takes
// the crosshair off that line, until its point would be across a gap or out of view.
pub fn stays_settled(edit inspector: Inspector, start: Pixel, spots: [Pixel]) -> ProofOnly<Bool> {
  require inspector.chart.is_in_plot(start)
  require every at in spots {
    inspector.chart.is_in_plot(at) and start.distance_to(at) <= inspector.options.stickiness
  }

  claim succeeds and result

  first = inspector.focus else return proof_only(true)
  _ = inspector.handle(:pointer_move(start))
  second = inspector.focus else return proof_only(true)
  if second.series == first.series { return proof_only(true) }

  spec var can_stay = true
  for at in spots {
    invariant if can_stay {
      inspector.focus?.series == second.series and identical(inspector.switched_at, start)
    }

    spec can_stay = can_stay and inspector.focus is some(id) and is_fair(inspector.chart, at, id)
    _ = inspector.handle(:pointer_move(at))
  }

  proof_only(not can_stay or inspector.focus?.series == second.series)
}
