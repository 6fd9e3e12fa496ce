import random
import ./examples { OwnedStep }

fn coordinates(point: Point) -> [Int; 3] { [point.x, point.y, point.z] }

// A segment of any length at any distance from the origin, with every order of magnitude as likely.
fn random_segment(edit rng: random.Rng) -> Segment {
  (far, long) = (1 << rng.below(53), 1 << rng.below(53))
  from = Point { x: rng.between(-far, far), y: rng.between(-far, far), z: rng.between(-far, far) }
  to = coordinates(from).map(start => start + rng.between(-long, long))
  Segment { from, to: Point { x: to[0], y: to[1], z: to[2] } }
}

fn expect_faithful(
  segment: Segment,
  distance: Distance,
  scale: Scale,
  sketch: Sketch,
  place: Place,
) {
  (from, to) = (coordinates(segment.from), coordinates(segment.to))
  expect place.level() == sketch[lowest_field]
  for k in 0..=8 {
    squares = [0, 1, 2].map(axis => (F64(from[axis] * (8 - k) + to[axis] * k) / 8.0).powi(2))
    radius = squares.sum().sqrt()
    expect place.level() <= scale.level(F32(radius))
    expect Int(scale.level(F32(radius + F64(distance)))) <= sketch[highest_field]
  }

  if place.level() != wild {
    for field, exact in from.list() + to.list() {
      units = (F64(exact) / F64(scale.unit)).round().to_int() else panic("it fits")
      expect (sketch[field] -% i16.wrap(units)).abs() <= 2
    }
  }

  if place.shape() < too_long {
    filed = [0, 1, 2, 3, 4, 5, 6, 7].map(
      corner => u16.wrap(place.lowest_hash() +% grid.corner(corner & place.shape()).hash())
    )
    for corner in 0..8 {
      cell = [0, 1, 2].map(axis => {
        doubled = if (corner >> axis) & 1 == 0 {
          2 * min(from[axis], to[axis]) - distance
        } else {
          2 * max(from[axis], to[axis]) + distance
        }

        doubled.floor_div(2 * scale.grid.size)
      })

      expect filed.has(u16.wrap(Cell { x: cell[0], y: cell[1], z: cell[2] }.hash()))
    }
  }
}

test "a sketch covers its segment's levels and cells, and is near its ends" (seed: u32) {
  var rng = random.new(seed), sketches = List<Sketch>(), places = List<Place>()
  segments = List.filled_by(1 + rng.below(20), _ => random_segment(edit rng))
  distance = rng.below(1 << rng.below(53))
  owned = OwnedStep.of(segments)
  scale = Scale.of(owned.step(), distance, none)
  _ = draw(owned.step(), scale, edit sketches, edit places)
  for at, segment in segments {
    expect_faithful(segment, distance, scale, sketches[at], places[at])
  }
}
