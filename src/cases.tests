// Draws small worlds for the model, and writes each as the program's input.
import random
import ./examples { fleet_in }
import ./model { Flier, Object, World, millionths }
import ./span { Span }
import ./step { Settings }

// With this catalog and these settings, the program should give the world's report, for the whole
// input and for the span.
pub data Case { catalog: Text, settings: Settings, span: Span, world: World }

pub fn random_case(distance: Int, edit rng: random.Rng) -> Case {
  var times: List<Int> = [0]

  // In steps of a microsecond or two, separate encounters often round to the same time.
  longest_step = if rng.chance(0.5) { 2 } else { 3_000_000 }
  for _ in 0..rng.below(7) {
    times.push(times[times.size - 1] + 1 + rng.below(longest_step))
  }

  objects = ["d", "a", "e", "c", "b"].map(name => random_object(name, times.size, edit rng))
  Case {
    catalog: catalog_of(objects, times, edit rng),
    settings: Settings { distance, cell_size: none },
    span: random_span(times, edit rng),
    world: World { objects, times, distance },
  }
}

// Two of the fleet's names are also the catalog's.
pub fn random_fleet_case(edit rng: random.Rng) -> Case {
  var frames: List<Int> = [5]
  for _ in 0..rng.below(8) { frames.push(frames[frames.size - 1] + 1 + rng.below(4)) }
  objects = ["d", "a", "e", "c", "b"].map(name => random_object(name, frames.size, edit rng))
  fliers = ["e", "f", "B", "a"].map(name => random_flier(name, edit rng))

  // The catalog only has the times at which something is sampled. Where there's nothing, no track
  // goes on, so it doesn't matter to the model that later ones are numbered lower.
  var times = List<Int>(), all = copy objects
  for frame, time in frames {
    if objects.any(object => 0 <= frame - object.first < object.positions.size) {
      times.push(time)
    } else {
      for edit object in all {
        if object.first > times.size { object.first -= 1 }
      }
    }
  }

  names = fliers.map(flier => flier.name)
  all.retain(object => not names.has(object.name))
  all.extend(fliers.map(flier => model.by_hand(flier, times)))
  (distance, span) = (rng.below(8), random_span(frames, edit rng))
  world = World { objects: all, times, distance, fleet: names }
  Case {
    catalog: catalog_of(objects, frames, edit rng),
    settings: Settings {
      distance,
      cell_size: none,
      page_rows: rng.below(6),
      small_fleet_ratio: u8(rng.below(3)),
      fleet: Frozen.of(fleet_in(fleet_of(fliers))),
    },
    span,
    world,
  }
}

pub fn random_object(name: Str, frames: Int, edit rng: random.Rng) -> Object {
  first = if rng.chance(0.3) { rng.below(frames) } else { 0 }
  count = if rng.chance(0.3) { 1 + rng.below(frames - first) } else { frames - first }
  var positions = List<[Int; 3]>(), at = [5, 5, 1]
  for _ in 0..count {
    if rng.chance(0.7) { at = [rng.below(12), rng.below(12), rng.below(3)] }
    positions.push(at)
  }

  Object { name, first, positions }
}

// Half of the times have their objects in a random order. There are some blank lines, and some
// fields with spaces around them.
pub fn catalog_of(objects: [Object], times: [Int], edit rng: random.Rng) -> Text {
  var contents = "time,object,x,y,z\n"
  for frame, time in times {
    var lines = objects.filter_map(object => {
      p = try object.positions.get(frame - object.first)
      "{millionths(time)},{object.name},{p.map(n => millionths(n)).join(",")}"
    })

    if rng.chance(0.5) { rng.shuffle(edit lines) }
    for line in lines {
      if rng.chance(0.1) { contents.add("\n") }
      fields = line.split(',').map(field => if rng.chance(0.05) { " {field} " } else { "{field}" })
      contents.add(fields.join(",") + "\n")
    }
  }

  contents
}

// Each end may be left out, at a sample or between two.
fn random_span(times: [Int], edit rng: random.Rng) -> Span {
  ends = List
    .filled_by(2, _ => {
      at = rng.below(times.size)
      if at == 0 or rng.chance(0.4) { times[at] } else { rng.between(times[at - 1], times[at]) }
    })
    .sorted()

  Span {
    from: if rng.chance(0.2) { none } else { ends[0] },
    to: if rng.chance(0.2) { none } else { ends[Int(rng.chance(0.8))] },
  }
}

fn random_flier(name: Str, edit rng: random.Rng) -> Flier {
  var times: List<Int> = [rng.below(14)]
  for _ in 0..rng.below(12) { times.push(times[times.size - 1] + 2 + rng.below(2)) }
  positions = times.map(_ => [3 + rng.below(6), 3 + rng.below(6), rng.below(3)])
  Flier { name, times, positions }
}

fn fleet_of(fliers: [Flier]) -> Text {
  var rows = List<(Int, Text)>()
  for flier in fliers {
    for at, time in flier.times {
      position = flier.positions[at].map(n => millionths(n)).join(",")
      rows.push((time, "{millionths(time)},{flier.name},{position}\n"))
    }
  }

  "time,object,x,y,z\n" + rows.sorted().map(row => row.1).join("")
}
