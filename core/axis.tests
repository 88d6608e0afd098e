import ./fixtures { root, square }
import ./range { Range }

fn is_at(pixel: F64?, expected: F64) -> Bool {
  pixel is some(found) and found.is_near(expected, 1e-9)
}

test "a linear axis converts both ways, in either direction" {
  axis = Axis((0.0, 10.0), (300.0, 100.0))
  expect axis.to_pixel(2.5) == 250.0 and axis.to_value(250.0) == 2.5
  expect axis.is_reversed() and not Axis((10.0, 0.0), (300.0, 100.0)).is_reversed()
}

test "a value that's out of view has no pixel" {
  axis = Axis((0.0, 10.0), (100.0, 300.0))
  expect axis.to_pixel(10.5) is none
  expect axis.nearest_pixel(10.5) == 300.0 and axis.project(15.0) == 400.0
}

test "a log axis spreads powers evenly, and its ends are exact" {
  axis = Axis((1.0, 1000.0), (0.0, 300.0), :log)
  expect is_at(axis.to_pixel(100.0), 200.0) and axis.to_value(100.0).is_near(10.0, 1e-9)
  expect axis.to_value(300.0) == 1000.0 and axis.to_value(-5.0) == 1.0
  expect axis.to_pixel(0.0) is none and axis.nearest_pixel(-1.0) == 0.0
}

test "a custom scale uses the caller's functions" {
  axis = Axis((0.0, 100.0), (0.0, 200.0), :custom(root, square))
  expect axis.to_pixel(25.0) == 100.0 and axis.to_value(100.0) == 25.0
}

test "an axis that can't be inverted is refused" {
  expect Axis((1.0, each(1.0, F64.nan(), F64.infinity())), (0.0, 9.0)) fails :bad_values
  expect Axis((F64.min_value(), F64.max_value()), (0.0, 9.0)) fails :bad_values
  expect Axis((each(0.0, -1.0), 10.0), (0.0, 9.0), :log) fails :bad_values
  expect Axis((0.0, 1.0), (5.0, each(5.0, F64.nan(), 1e10))) fails :bad_pixels
}

test "a range's pixels are clipped to the view" {
  axis = Axis((0.0, 10.0), (300.0, 100.0))
  expect Range.of(5.0, 99.0).map(range => axis.pixels_of(range) == Range.of(100.0, 200.0)) == true
  expect Range.of(11.0, 99.0).map(range => axis.pixels_of(range) is none) == true
}
