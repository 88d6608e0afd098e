import ./fixtures { between, plain_axes }

// The brushes' ids count from 0, and each value is drawn at the pixel with the same number.
fn grabbed(ranges: [(F64, F64)], x: F64, axis: Axis = plain_axes().x) -> (Int, BrushPart)? {
  brushes = List.filled_by(ranges.size, i => Brush {
    id: BrushId(i),
    range: between(ranges[i].0, ranges[i].1),
  })

  grab = try grab_at(brushes, axis, x, 5.0)
  (Int(grab.brush.id), grab.part)
}

test "an edge can be grabbed from either side of it" {
  expect grabbed([(20.0, 60.0)], each(15.0, 25.0)) == (0, :low_edge)
  expect grabbed([(20.0, 60.0)], each(55.0, 65.0)) == (0, :high_edge)
  expect grabbed([(20.0, 60.0)], each(26.0, 54.0)) == (0, :body)
  expect grabbed([(20.0, 60.0)], each(14.0, 66.0)) is none
}

test "on a reversed axis, the low edge is on the right" {
  expect grabbed([(20.0, 60.0)], 80.0, Axis((100.0, 0.0), (0.0, 100.0))) == (0, :low_edge)
}

test "a narrow brush can still be moved, and one with no width can be widened" {
  expect grabbed([(20.0, 24.0)], 22.0) == (0, :body)
  expect grabbed([(20.0, 20.0)], 18.0) == (0, :low_edge)
  expect grabbed([(20.0, 20.0)], 22.0) == (0, :high_edge)
}

test "an edge that's out of view can't be grabbed" {
  expect grabbed([(-1.0, 60.0)], 0.0) == (0, :body)
  expect grabbed([(-9.0, -1.0)], 0.0) is none
}

test "an edge at the plot's end can be grabbed when the rest of its brush is out of view" {
  expect grabbed([(-9.0, 0.0)], each(0.0, 3.0)) == (0, :high_edge)
  expect grabbed([(100.0, 109.0)], each(100.0, 97.0)) == (0, :low_edge)
}

test "brushes that touch or overlap can each be grabbed" {
  touching = [(10.0, 40.0), (40.0, 90.0)]
  expect grabbed(touching, 39.0) == (0, :high_edge)
  expect grabbed(touching, 41.0) == (1, :low_edge)

  nested = [(40.0, 60.0), (10.0, 90.0)]
  expect grabbed(nested, 50.0) == (0, :body)
  expect grabbed(nested, 38.0) == (0, :low_edge)
  expect grabbed([(10.0, 90.0), (10.0, 90.0)], 50.0) == (1, :body)
}
