import big { Integer }
import ./approach { Instant }

// A pass of object 0 and another, whose squared miss is `square / 7`.
fn pass_by(other: u32, time: Time, square: Int, ends_in_range: Bool) -> Pass {
  found = Approach { at: Instant { elapsed: 0, whole: 7 }, scaled_square: Integer.from_int(square) }
  Pass {
    pair: Pair { lower: 0, higher: other },
    time,
    miss: found.miss(),
    approach: found,
    ends_in_range,
  }
}

fn times(steps: [List<Pass>]) -> List<Time> {
  var encounters = Encounters.new()
  for passes in steps { encounters.add_step(passes) }
  encounters.closest.map(pass => pass.time)
}

test "an encounter over three steps is listed once, at its closest" {
  expect times([[pass_by(1, 10, 9, true)], [pass_by(1, 20, 8, true)], [pass_by(1, 30, 9, false)]])
    == [20]
}

test "of equally close moments, the earliest is listed" {
  expect times([[pass_by(1, 10, 8, true)], [pass_by(1, 20, 8, true)]]) == [10]
}

test "passes in successive steps stay apart if the objects part between them" {
  expect times([[pass_by(1, 10, 9, false)], [pass_by(1, 20, 8, false)]]) == [10, 20]
}

test "different pairs are never joined" {
  first = [pass_by(1, 10, 9, true), pass_by(2, 11, 5, true)]
  expect times([first, [pass_by(3, 20, 1, true), pass_by(2, 21, 4, true)]]) == [10, 21, 20]
}

test "encounters that are over are taken out, and the others go on" {
  var encounters = Encounters.new()
  encounters.add_step([pass_by(1, 10, 9, false), pass_by(2, 11, 9, false), pass_by(3, 12, 9, true)])
  expect encounters.take_finished(kept: 1).map(pass => pass.time) == [11]
  encounters.add_step([pass_by(3, 20, 8, false)])
  expect encounters.take_finished(kept: 0).map(pass => pass.time) == [20, 10]
}
