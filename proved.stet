// Laws about several calls, each written as a function that makes them. Users can't import this.

import ./chartbrush { Inspector, Key, PointId }

// From any state, and on any axes, the arrow keys alone get to any point.
pub fn walk_to(edit inspector: Inspector, target: PointId) {
  require target.series < inspector.series().size
  require target.index < inspector.series()[target.series].points.size

  claim succeeds and inspector.focus == target
  claim terminates

  spec all_series = inspector.series()
  _ = inspector.handle(:key(:right))

  while inspector.focus is some(at) and at.series != target.series {
    invariant inspector.focus is not none and identical(inspector.series(), all_series)
    decreases ((inspector.focus?.series else 0) - target.series).abs()

    _ = inspector.handle(:key(if at.series < target.series { :down } else { :up }))
  }

  while inspector.focus is some(at) and at.index != target.index {
    invariant inspector.focus?.series == target.series and identical(inspector.series(), all_series)
    decreases ((inspector.focus?.index else 0) - target.index).abs()

    key: Key = if (at.index < target.index) != inspector.axes().x.is_reversed() {
      :right
    } else {
      :left
    }

    _ = inspector.handle(:key(key))
  }
}
