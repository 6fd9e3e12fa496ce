// Joins the close passes of successive steps into encounters.
//
// Within a step, two objects are in range for one unbroken stretch at most, as both move straight.
// So an encounter goes on into the next step exactly when they're in range at the sample between.
import ./approach { Approach }
import ./space { Distance, Time }

// Two objects, by their numbers.
pub data Pair { lower: u32, higher: u32 } where lower < higher

pub fn Pair.of(a: u32, b: u32) -> Pair { Pair { lower: min(a, b), higher: max(a, b) } }

// The part of an encounter that lies in one step. `time` and `miss` are those of the approach,
// rounded.
pub data Pass { pair: Pair, time: Time, miss: Distance, approach: Approach, ends_in_range: Bool }

// Rounding keeps distances in order, so only a tie needs the exact ones.
fn Pass.is_nearer_than(self, other: Pass) -> Bool {
  if @miss == other.miss { @approach.is_nearer_than(other.approach) } else { @miss < other.miss }
}

// `closest` has the nearest pass of each encounter so far. `ongoing` gives the place there of each
// encounter that was still going on when the last step ended.
pub type Encounters { pub readonly closest: List<Pass>, pub readonly ongoing: Map<Pair, Size> }
  claim every pair, at in @ongoing { at < @closest.size and @closest[at].pair == pair }

pub fn Encounters.new() -> Encounters { Encounters { closest: [], ongoing: Map() } }

// Takes every step in order, even one with no passes.
pub fn Encounters.add_step(edit self, passes: [Pass]) {
  // A pass starts an encounter unless it continues one.
  claim @closest.size == old @closest.size + passes.count(pass => not (old @ongoing).has(pass.pair))
  claim every pair: Pair {
    @ongoing.has(pair) == any pass in passes { pass.pair == pair and pass.ends_in_range }
  }

  // No warning is lost, whether it's an earlier one or a new one.
  claim every at, earlier in old @closest { @closest[at].pair == earlier.pair }
  claim every pass in passes {
    any listed in @closest { listed.pair == pass.pair }
  }

  var still_ongoing = Map<Pair, Size>()
  for pass in passes {
    at = @ongoing.get(pass.pair) else @closest.size
    if at == @closest.size {
      @closest.push(pass)
    } else if pass.is_nearer_than(@closest[at]) {
      @closest[at] = pass
    }

    if pass.ends_in_range { still_ongoing[pass.pair] = at }
  }

  @ongoing = still_ongoing
}

// Takes the encounters of the steps that follow, which were joined separately. The first `opening`
// of them began in the first of those steps, so they may continue one that's ongoing here.
// `numbers` turns the numbers of their objects into the ones that are used here.
pub fn Encounters.append(edit self, later: Encounters, opening: Size, numbers: [u32]) {
  var first = List<Pass>(), rest = List<Pass>()
  for at, closest in later.closest {
    pair = Pair.of(numbers[closest.pair.lower], numbers[closest.pair.higher])
    pass = Pass { ..closest, pair, ends_in_range: later.ongoing.get(closest.pair) == at }
    if at < opening { first.push(pass) }
    if at >= opening or pass.ends_in_range { rest.push(pass) }
  }

  // The steps after the first act as one long step.
  @add_step(first)
  @add_step(rest)
}

// Removes the encounters that are over, apart from the first `kept`, and returns their closest
// passes, latest first.
pub fn Encounters.take_finished(edit self, kept: Size) -> List<Pass> {
  require kept <= @closest.size

  // Each pass that's over swaps places with the last, and is then taken off the end.
  var finished = List<Pass>()
  for at in reverse kept..@closest.size {
    invariant at <= @closest.size

    if @ongoing.get(@closest[at].pair) == at { continue }

    last = @closest.size - 1
    moved = @closest[last].pair
    if @ongoing.get(moved) == last { @ongoing[moved] = at }
    finished.push(@closest.swap_remove(at))
  }

  finished
}
