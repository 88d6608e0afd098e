import ./fixtures { flat, plain_chart }
import ./series { Sample }

fn segment(from: F64, to: F64) -> List<Sample> { [:point(from, 0.0), :point(to, 0.0)] }

test "a line is reached by way of others, and an empty one is left out" {
  chart = plain_chart([
    segment(0.0, 20.0),
    segment(80.0, 90.0),
    segment(40.0, 60.0),
    [:gap],
    segment(20.0, 50.0),
  ])

  expect links_from(chart, 0) == Links { reached: [0, 4, 2], cut_off: [1] }
  expect links_from(chart, 1) == Links { reached: [1], cut_off: [0, 2, 4] }
}

test "a line that lies between another's points is cut off from it, but leads to it" {
  chart = plain_chart([flat(50.0), segment(41.0, 49.0)])
  expect links_from(chart, 0).cut_off == [1] and links_from(chart, 1).cut_off == []
}
