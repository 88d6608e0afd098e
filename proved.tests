import ./chartbrush { Sample }

type Small = Int where 0 <= it <= 30

// Each line is a few short pieces, so that most lines have no row at any one x.
fn line_of(pieces: [(Small, Bool)]) -> Series {
  Series(pieces.first_items(4).sorted().flat_map(((x, breaks)) => {
    point = Sample.point(F64(x), F64(x % 3))
    samples: List<Sample> = if breaks { [point, :gap] } else { [point] }
    samples
  }))
}

// Views from 0.5 to 30.5 high, which have any of the heights in them, or none.
fn view_of(low: Small, height: Small) -> Axes {
  bottom = F64(low) / 8.0 - 1.0
  y = Axis((bottom, bottom + F64(height) + 0.5), (30.0, 0.0))
  Axes { x: Axis((F64(low), 31.0), (0.0, 30.0)), y: [y] }
}

// The proof only covers walks that don't panic.
test "the arrow keys walk to each point in turn" (
  lines: [List<(Small, Bool)>; 6],
  scrolls: List<(Small, Small)>,
) {
  all_series = lines.map(pieces => line_of(pieces))
  var inspector = Inspector(all_series, view_of(0, 30))
  for series, line in all_series {
    for index in 0..line.points.size {
      var views = scrolls.map(((low, height)) => view_of(low, height))
      walk_to(edit inspector, PointId { series, index }, edit views)
      expect inspector.focus == PointId { series, index }
    }
  }
}
