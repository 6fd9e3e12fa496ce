import random
import ./space { Point }

// Returns whether there's a quick answer. If so, it has to be the plain one.
fn is_served(a: Segment, b: Segment, start: Time, end: Time) -> Bool {
  quick = closest(a, b) else return false
  plain = approach.close_pass(a, b, space.limit - 1) else panic("they start within range")
  expect quick.widen() == plain
  expect quick.miss() == plain.miss()
  expect quick.time(start, end) == plain.at.time(start, end)
  for distance in [max(plain.miss() - 1, 0), plain.miss(), plain.miss() + 1, space.limit - 1] {
    expect quick.is_within(distance) == (approach.close_pass(a, b, distance) is not none)
  }

  true
}

fn random_segment(far: Int, edit rng: random.Rng) -> Segment {
  c = List.filled_by(6, _ => rng.between(-far, far))
  Segment { from: Point { x: c[0], y: c[1], z: c[2] }, to: Point { x: c[3], y: c[4], z: c[5] } }
}

test "the quick answers are the plain ones, and every near pair gets one" (seed: u32) {
  var rng = random.new(seed)
  for bits in 0..34 {
    (a, b) = (random_segment(1 << bits, edit rng), random_segment(1 << bits, edit rng))
    end = 1 + rng.below(1 << rng.below(54))
    expect is_served(a, b, -rng.below(end), end) or bits > 28
  }
}

test "the largest numbers that the quick approach serves don't overflow" {
  origin = Point { x: 0, y: 0, z: 0 }
  fast = Segment { from: Point { x: 2 - longest, y: 1, z: 0 }, to: Point { x: 1, y: 1, z: 0 } }
  expect is_served(fast, Segment { from: origin, to: origin }, 1 - space.limit, space.limit - 1)
}
