test "rows with room stay where they are" {
  expect spread([5.0, 15.0, 70.0], 10, 0, 100) == [5, 15, 70]
  expect spread([], 10, 0, 100) == []
}

test "rows that collide share the move, and push their neighbors" {
  expect spread([50.0, 50.0], 10, 0, 100) == [45, 55]
  expect spread([10.0, 38.0, 50.0, 50.0], 10, 0, 100) == [10, 36, 46, 56]
}

test "rows are pushed in from the edges" {
  expect spread([-5.0, -5.0, 95.0, 95.0], 10, 0, 100) == [0, 10, 80, 90]
}

type Top = Int where -4 <= it <= 24

test "no other layout moves the rows less" (a: Top, b: Top, c: Top) {
  wanted = [a, b, c].sorted()
  tops = spread(wanted.map(top => F64(top)), 5, 0, 25)
  for first in 0..=10 {
    for second in first + 5..=15 {
      for third in second + 5..=20 {
        expect cost(tops, wanted) <= cost([first, second, third], wanted)
      }
    }
  }
}

fn cost(tops: [Int], wanted: [Top]) -> Int { [0, 1, 2].sum(i => (tops[i] - wanted[i]).pow(2)) }
