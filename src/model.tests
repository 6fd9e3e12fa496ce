// A model, written from the spec, that calls nothing of the program's. Its worlds are small enough
// for an i128 to hold every product. Lengths are in millimetres, and times in microseconds.
import ./span { Span }

// With a fleet, `objects` has it put in by hand, and `fleet` has its names.
pub data World { objects: List<Object>, times: List<Int>, distance: Int, fleet: List<Text>? = none }

// An object has a position at each time from number `first` on.
pub data Object { name: Text, first: Int, positions: List<[Int; 3]> }

// The squared distance is `square / scale`.
data Closest { time: Int, square: i128, scale: i128 }

fn offset_at(a: Object, b: Object, frame: Int) -> [Int; 3]? {
  p = try a.positions.get(frame - a.first)
  q = try b.positions.get(frame - b.first)
  [p[0] - q[0], p[1] - q[1], p[2] - q[2]]
}

fn dot(p: [Int; 3], q: [Int; 3]) -> Int { p[0] * q[0] + p[1] * q[1] + p[2] * q[2] }

fn closest_in_step(p: [Int; 3], q: [Int; 3], start: Int, end: Int) -> Closest {
  v = [q[0] - p[0], q[1] - p[1], q[2] - p[2]]
  d = max(dot(v, v), 1)
  n = (-dot(p, v)).clamp(0, d)
  at = [p[0] * d + v[0] * n, p[1] * d + v[1] * n, p[2] * d + v[2] * n]
  Closest { time: start + (2 * (end - start) * n + d) / (2 * d), square: dot(at, at), scale: d * d }
}

fn encounters_of(a: Object, b: Object, times: [Int], distance: Int) -> List<Closest> {
  var found = List<Closest>()
  for frame in 1..times.size {
    p = offset_at(a, b, frame - 1) else continue
    q = offset_at(a, b, frame) else continue
    now = closest_in_step(p, q, times[frame - 1], times[frame])
    if now.square > distance * distance * now.scale { continue }

    if dot(p, p) <= distance * distance and found.last() is some(before) {
      if now.square * before.scale < before.square * now.scale { found[found.size - 1] = now }
    } else {
      found.push(now)
    }
  }

  found
}

// The CSV that the program should print.
pub fn World.report(self, span: Span = Span {}) -> Text {
  var rows = List<(Int, Text)>()
  for a in @objects {
    for b in @objects {
      if a.name >= b.name { continue }
      if @fleet is some(names) and not names.has(a.name) and not names.has(b.name) { continue }
      for found in encounters_of(a, b, @times, @distance) {
        if not (span.from else found.time) <= found.time <= (span.to else found.time) { continue }

        var miss = 0
        while (2 * miss + 1).pow(2) * found.scale <= 4 * found.square { miss += 1 }
        rows.push((found.time, "{millionths(found.time)},{a.name},{b.name},{millionths(miss)}\n"))
      }
    }
  }

  "time,first,second,miss_km\n" + rows.sorted().map(row => row.1).join("")
}

// Writes microseconds as seconds, or millimetres as kilometres.
pub fn millionths(n: Int) -> Text {
  sign = if n < 0 { "-" } else { "" }
  "{sign}{n.abs() / 1_000_000}.{(n.abs() % 1_000_000).zero_pad(6)}"
}

// A fleet object, with its own sample times.
pub data Flier { name: Text, times: List<Int>, positions: List<[Int; 3]> }

// The fit is by Neville's rule, in fractions.
fn neville(times: [Int], values: [Int], time: Int) -> (Int, Int) {
  if times.size == 1 { return (values[0], 1) }

  last = times.size - 1
  (a, b) = neville(times[..last], values[..last], time)
  (c, d) = neville(times[1..], values[1..], time)
  common = b / b.gcd(d) * d
  above = (times[last] - time) * a * (common / b) + (time - times[0]) * c * (common / d)
  below = common * (times[last] - times[0])
  (above / above.gcd(below), below / above.gcd(below))
}

fn fit_at(flier: Flier, time: Int) -> [Int; 3] {
  var from = 0, to = flier.times.size
  while to - from > 8 {
    if flier.times[from + 4] < time { from += 1 } else { to -= 1 }
  }

  fitted = List.filled_by(3, axis => {
    values = flier.positions[from..to].map(position => position[axis])
    (above, below) = neville(flier.times[from..to], values, time)
    above.sign() * ((2 * above.abs() + below) / (2 * below))
  })

  [fitted[0], fitted[1], fitted[2]]
}

// The object that would be put into the catalog by hand.
pub fn by_hand(flier: Flier, times: [Int]) -> Object {
  (first, last) = (flier.times[0], flier.times[flier.times.size - 1])
  Object {
    name: flier.name,
    first: times.count(time => time < first),
    positions: times.filter(time => first <= time <= last).map(time => fit_at(flier, time)),
  }
}

// The warnings of when the fleet was screened, or none if no fleet object covers a step.
pub fn World.shortfall_warnings(self) -> List<Text>? {
  names = @fleet else return List<Text>()
  own = @objects.filter(object => names.has(object.name)).sorted_by(object => object.name)
  if own.all(object => object.positions.size < 2) { return none }

  own.filter_map(object => shortfall_warning(object, @times))
}

fn shortfall_warning(object: Object, times: [Int]) -> Text? {
  count = object.positions.size
  if count < 2 {
    return "{object.name} covers no step of the catalog, so it wasn't screened"
  }

  if count == times.size { return none }

  (from, to) = (millionths(times[object.first]), millionths(times[object.first + count - 1]))
  "{object.name} was only screened from {from} to {to}"
}

pub fn gap_warnings(times: [Int]) -> List<Text> {
  var warnings = List<Text>()
  for at in 1..times.size {
    if times[at] - times[at - 1] > 600_000_000 {
      gap = "{millionths(times[at - 1])} and {millionths(times[at])}"
      warnings.push("no samples between {gap}, so encounters may be missed")
    }
  }

  warnings
}

pub fn uneven_warning(name: Str, times: [Int]) -> Text? {
  for at in 2..times.size {
    intervals = [times[at - 1] - times[at - 2], times[at] - times[at - 1]].sorted()
    if intervals[1] > 100 * intervals[0] {
      time = millionths(times[at - 1])
      return "{name} has very uneven samples at {time}, so its fit may be far off"
    }
  }

  none
}
