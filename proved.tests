import ./chartbrush { Axis, Sample }

type Small = Int where 0 <= it <= 30

// Each line is a few short pieces, so that many lines meet few others, or none.
fn line_of(pieces: [(Small, Bool)]) -> Series {
  Series(pieces.first_items(4).sorted().flat_map(((x, breaks)) => {
    point = Sample.point(F64(x), F64(x % 3))
    samples: List<Sample> = if breaks { [point, :gap] } else { [point] }
    samples
  }))
}

// The proof only covers walks that don't panic.
test "the arrow keys walk to each point in turn" (lines: [List<(Small, Bool)>; 6]) {
  axis = Axis((0.0, 30.0), (0.0, 30.0))
  all_series = lines.map(pieces => line_of(pieces))
  var inspector = Inspector(all_series, Axes { x: axis, y: [axis] })
  for series, line in all_series {
    for index in 0..line.points.size {
      walk_to(edit inspector, PointId { series, index })
      expect inspector.focus == PointId { series, index }
    }
  }
}
