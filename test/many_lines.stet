// Times Up and Down on a thousand lines, and fails if a press takes more than a few milliseconds.

import chartbrush { Axes, Axis, Inspector, Key, Sample, Series }
import random

const lines = 1000
const limit = 10ms

// Day and night shifts. Each day a line has two points and then a gap.
fn shifts(line: Int, days: Size) -> Series {
  Series(List.filled_by(3 * days, i => {
    x = 24 * (i / 3) + 8 * (i % 3) + 12 * (line % 2)
    if i % 3 == 2 { Sample.gap } else { Sample.point(F64(x), F64(line) / 10.0) }
  }))
}

// Teams of lines take turns, and a line has `stint` points in each of its team's turns. With a
// jitter, no two lines share an x.
data Rota { teams: Int, stint: Int, has_gaps: Bool, has_jitter: Bool }

const rota_points = 500

fn Rota.series(self, line: Int) -> Series {
  var samples = List<Sample>()
  jitter = if @has_jitter { F64(line) / F64(lines) } else { 0.0 }
  for i in 0..rota_points {
    if @has_gaps and i % @stint == 0 { samples.push(:gap) }
    x = (i / @stint * @teams + line % @teams) * @stint + i % @stint
    samples.push(:point(F64(x) + jitter, F64(line) / 10.0))
  }

  Series(samples)
}

fn inspect(take all_series: List<Series>, last_x: Int, is_flipped: Bool = false) -> Inspector {
  x = Axis((0.0, F64(last_x)), (0.0, 1000.0))
  y = Axis((0.0, 100.0), if is_flipped { (0.0, 400.0) } else { (400.0, 0.0) })
  Inspector(all_series, Axes { x, y: [y] })
}

// Starts from the first line's first point, and returns the x and y that each key goes to. A press
// is judged by the best of three tries, since the machine may be busy.
fn time(label: Str, edit inspector: Inspector, keys: [Key]) -> List<(F64, F64)> {
  var best = List.filled(keys.size, 1h), visited = List<(F64, F64)>()
  for _ in 0..3 {
    for key in [Key.escape, Key.home] { _ = inspector.handle(:key(key)) }
    visited.clear()
    for press, key in keys {
      start = Clock.monotonic()
      _ = inspector.handle(:key(key))
      best[press] = min(best[press], Clock.monotonic() - start)
      point = inspector.readout()?.crosshair.point else panic("{label}: the crosshair is missing")
      visited.push((point.x, point.y))
    }
  }

  slowest = best.max() else panic("{label}: there are no keys")
  Console.print("{label}: {slowest} at most")
  if slowest > limit { panic("{label}: a press took {slowest}") }
  visited
}

fn main() {
  // However the lines meet or miss each other, a press is quick among the rows and beyond them.
  var rng = random.new(1)
  for _ in 0..20 {
    rota = Rota {
      teams: 1 + rng.below([3, lines][rng.below(2)]),
      stint: 1 + rng.below([3, rota_points][rng.below(2)]),
      has_gaps: rng.below(4) > 0,
      has_jitter: rng.below(2) == 0,
    }

    all_series = List.filled_by(lines, line => rota.series(line))
    var inspector = inspect(all_series, rota.teams * rota_points, rng.below(2) == 0)
    _ = time("{rota}", edit inspector, [:up, :up, :down, :down, :down, :down])
  }

  for days in [365, 2500] {
    var inspector = inspect(List.filled_by(lines, line => shifts(line, days)), 24 * days)
    visited = time("{days} days of shifts", edit inspector, [:down, :down, :up, :up])
    if visited != [(12.0, 99.7), (12.0, 99.5), (12.0, 99.7), (0.0, 0.0)] {
      panic("the keys went to {visited}")
    }
  }
}
