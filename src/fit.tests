import random

// Each sample is a time and an x.
fn x_at(samples: [(Int, Int)], time: Time) -> Int? {
  var track = Track.new()
  for (at, x) in samples {
    track.push(Knot { time: at, position: Point { x, y: 0, z: 0 } })
  }

  track.position_at(time)?.x
}

test "there's a position from the first sample to the last, and at no other time" {
  for (time, x) in [(9, none), (10, some(5)), (15, 10), (20, 15), (21, none)] {
    expect x_at([(10, 5), (20, 15)], time) == x
  }

  expect x_at([(10, 5)], 10) == 5
  expect x_at([(10, 5)], each(9, 11)) is none
  expect x_at([], 0) is none
}

test "four samples on each side are used, or the eight at an end" {
  xs = [2048, 2048, 0, 0, 0, 0, 0, 2048, 0, 2048, 2048, 0]
  samples = List.filled_by(xs.size, at => (10 * at, xs[at]))
  expect [5, 55, 105].map(time => x_at(samples, time)) == [3465, -250, -2145]
}

test "a fitted position's half goes away from zero" {
  (from, to, middle) = each((0, 1, 1), (0, -1, -1), (1, 2, 2), (-2, -3, -3), (5, 0, 3))
  expect x_at([(0, from), (2, to)], 1) == middle
}

test "a position that rounds to the limit is too large" {
  sign = each(1, -1)
  top = sign * (space.limit - 1)

  // In the middle, these overshoot by a third and by two thirds.
  expect x_at([(0, top - sign), (1, top), (3, top)], 2) == top
  expect x_at([(0, top - 2 * sign), (1, top), (3, top)], 2) fails TooLarge {}
  expect x_at([(0, top), (1, -top), (600_000_000, 0)], 300_000_000) fails TooLarge {}
}

test "samples of a polynomial give it back, however they're spaced" (seed: u32) {
  var rng = random.new(seed), track = Track.new(), time = -40
  count = 1 + rng.below(12)
  factors = List.filled_by(min(count, 8), _ => rng.below(201) - 100)
  for _ in 0..count {
    time += 1 + rng.below(7)
    track.push(Knot { time, position: on_curve(factors, time) })
  }

  for at in track.knots[0].time..=time { expect track.position_at(at) == on_curve(factors, at) }
}

fn on_curve(factors: [Int], time: Int) -> Point {
  var value = 0
  for factor in factors { value = value * time + factor }
  Point { x: value, y: 7 - value, z: 2 * value }
}
