// Joins the close passes of successive steps into encounters.
//
// Within a step, two objects are in range for one unbroken stretch at most, as both move straight.
// So an encounter goes on into the next step exactly when they're in range at the sample between.
import ./approach { Approach }
import ./space { Distance, Time }

part proofs/encounters

// Two objects, by their numbers.
pub data Pair { lower: u32, higher: u32 } where lower < higher

pub fn Pair.of(a: u32, b: u32) -> Pair { Pair { lower: min(a, b), higher: max(a, b) } }

// The part of an encounter that lies in one step. `time` and `miss` are those of the approach,
// rounded.
pub type Pass {
  pub readonly pair: Pair,
  pub readonly time: Time,
  pub readonly miss: Distance,
  pub readonly approach: Approach,
  pub readonly ends_in_range: Bool,
}
  claim is_rounded(@miss, @approach)

pub spec fn is_rounded(miss: Distance, exact: Approach) -> Bool {
  approach.is_nearest_root(miss, exact.scaled_square.value(), exact.at.whole)
}

pub inline fn Pass.new(
  pair: Pair,
  time: Time,
  miss: Distance,
  take exact: Approach,
  ends_in_range: Bool,
) -> Pass {
  proved require is_rounded(miss, exact)

  Pass { pair, time, miss, approach: exact, ends_in_range }
}

// Compares the exact distances.
pub spec fn is_nearer(a: Pass, b: Pass) -> Bool {
  opaque

  a.approach.scaled_square.value() * b.approach.at.whole
    < b.approach.scaled_square.value() * a.approach.at.whole
}

// Rounding keeps distances in order, so only a tie needs the exact ones.
fn Pass.is_nearer_than(self, other: Pass) -> Bool {
  claim result == is_nearer(self, other)

  proof rounding_keeps_order(self, other)
  if @miss == other.miss { @approach.is_nearer_than(other.approach) } else { @miss < other.miss }
}

// `closest` has the nearest pass of each encounter so far. `ongoing` gives the place there of each
// encounter that was still going on when the last step ended.
pub type Encounters { pub readonly closest: List<Pass>, pub readonly ongoing: Map<Pair, Size> }
  claim every pair, at in @ongoing { at < @closest.size and @closest[at].pair == pair }

pub fn Encounters.new() -> Encounters { Encounters { closest: [], ongoing: Map() } }

pub spec fn Encounters.is_ongoing(self, at: Int) -> Bool {
  0 <= at < @closest.size and @ongoing.get(@closest[at].pair) == at
}

// Takes every step in order, even one with no passes.
pub fn Encounters.add_step(edit self, passes: [Pass]) {
  claim is_joined(old self, passes, passes.size, self)

  @join(passes, passes.size)
}

// Takes the encounters of the steps that follow, which were joined separately. The first `opening`
// of them began in the first of those steps, so they may continue one that's ongoing here.
// `numbers` turns the numbers of their objects into the ones that are used here.
pub fn Encounters.append(edit self, later: Encounters, opening: Size, numbers: [u32]) {
  require opening <= later.closest.size
  claim is_joined(old self, later.as_passes(numbers), opening, self)

  @join(later.as_passes(numbers), opening)
}

// Sums up each encounter as one pass, as if all of the steps were one.
pub fn Encounters.as_passes(self, numbers: [u32]) -> List<Pass> {
  claim result.size == @closest.size
  claim every at, pass in @closest {
    result[at].pair == Pair.of(numbers[pass.pair.lower], numbers[pass.pair.higher])
      and result[at].time == pass.time
      and result[at].miss == pass.miss
      and result[at].approach == pass.approach
      and result[at].ends_in_range == @is_ongoing(at)
  }

  var passes = List<Pass>()
  for at, pass in @closest {
    pair = Pair.of(numbers[pass.pair.lower], numbers[pass.pair.higher])
    passes.push(Pass { ..pass, pair, ends_in_range: @ongoing.get(pass.pair) == at })
  }

  passes
}

// How passes are joined to the encounters so far. Only the first `opening` of them can continue
// one.
pub spec fn is_joined(before: Encounters, passes: [Pass], opening: Int, after: Encounters) -> Bool {
  0 <= opening <= passes.size
    and is_listed(before, passes[..opening], passes[opening..], after.closest)
    and is_marked(before, passes, opening, after.closest, after.ongoing)
}

// No encounter or pass is lost, and none is listed as farther than it was. This checks the
// definition above, as it says what a slip there would cost the user, in terms of its own.
pub proof fn joining_hides_no_danger(before: Encounters, passes: [Pass], after: Encounters) {
  require is_joined(before, passes, passes.size, after)
  claim every at, earlier in before.closest {
    after.closest[at].pair == earlier.pair and not is_nearer(earlier, after.closest[at])
  }

  claim every pass in passes {
    any listed in after.closest { listed.pair == pass.pair and not is_nearer(pass, listed) }
  }
}

// Each pass that doesn't continue an encounter starts exactly one.
pub spec fn is_listed(
  before: Encounters,
  openers: [Pass],
  others: [Pass],
  closest: [Pass],
) -> Bool {
  count = before.closest.size
  count <= closest.size
    and closest[count..] == openers.filter(pass => not before.ongoing.has(pass.pair)) + others
    and every at in 0..count { is_updated(before, at, openers, closest[at]) }
}

// What goes on is the encounter that a pass continued or started, if that pass ends in range.
pub spec fn is_marked(
  before: Encounters,
  passes: [Pass],
  opening: Int,
  closest: [Pass],
  ongoing: Map<Pair, Size>,
) -> Bool {
  (every pass in passes { not pass.ends_in_range or ongoing.has(pass.pair) })
    and every pair, at in ongoing {
      any index, pass in passes {
        pass.pair == pair
          and pass.ends_in_range
          and if index < opening and before.ongoing.has(pair) {
            before.ongoing.get(pair) == at
          } else {
            before.closest.size <= at < closest.size and closest[at] == pass
          }
      }
    }
}

// An encounter keeps its pass, unless it's continued by one that's strictly nearer. So of equals,
// it has the earliest.
pub spec fn is_updated(before: Encounters, at: Int, passes: [Pass], kept: Pass) -> Bool {
  earlier = before.closest[at]
  kept.pair == earlier.pair
    and (kept == earlier
      or (before.is_ongoing(at) and passes.has(kept) and is_nearer(kept, earlier)))
    and every pass in passes {
      if before.ongoing.get(pass.pair) == at { not is_nearer(pass, kept) }
    }
}

fn Encounters.join(edit self, passes: [Pass], opening: Size) {
  require opening <= passes.size
  claim is_joined(old self, passes, opening, self)

  var still_ongoing = Map<Pair, Size>()
  spec before = self
  for index, pass in passes {
    invariant is_listed(
      before,
      passes[..min(index, opening)],
      passes[min(index, opening)..index],
      @closest,
    )
    invariant is_marked(before, passes[..index], opening, @closest, still_ongoing)
    invariant every pair, place in still_ongoing {
      place < @closest.size and @closest[place].pair == pair
    }

    at = (if index < opening { @ongoing.get(pass.pair) } else { none }) else @closest.size
    if at == @closest.size {
      @closest.push(pass)
    } else if pass.is_nearer_than(@closest[at]) {
      @closest[at] = pass
    }

    if pass.ends_in_range { still_ongoing[pass.pair] = at }
  }

  @ongoing = still_ongoing
}

// `after` has the first `kept` of these encounters, and of the others just those that are going on.
// Those go on as they were.
pub spec fn Encounters.is_kept_in(self, after: Encounters, kept: Size) -> Bool {
  kept <= @closest.size
    and @closest[..kept].is_prefix_of(after.closest)
    and (every at in kept..after.closest.size { after.is_ongoing(at) })
    and (every pair: Pair { after.ongoing.has(pair) == @ongoing.has(pair) })
    and (every pair, at in after.ongoing { after.closest[at] == @closest[@ongoing[pair]] })
    and every pair, at in @ongoing { at >= kept or after.ongoing.get(pair) == at }
}

// Removes the encounters that are over, apart from the first `kept`, and returns their closest
// passes, latest first.
pub fn Encounters.take_finished(edit self, kept: Size) -> List<Pass> {
  require kept <= @closest.size

  // Each encounter is either returned or left here, and never both.
  claim is_permutation(@closest + result, old @closest)
  claim (old self).is_kept_in(self, kept)

  // Each pass that's over swaps places with the last, and is then taken off the end.
  var finished = List<Pass>()
  for at in reverse kept..@closest.size {
    invariant at <= @closest.size
    invariant is_permutation(@closest + finished, old @closest)
    invariant @closest[..at] == (old @closest)[..at]
    invariant every later in at..@closest.size { @ongoing.get(@closest[later].pair) == later }
    invariant every pair: Pair { @ongoing.has(pair) == (old @ongoing).has(pair) }
    invariant every pair, place in @ongoing {
      place < @closest.size
        and @closest[place].pair == pair
        and @closest[place] == (old @closest)[(old @ongoing)[pair]]
    }

    invariant every pair, place in old @ongoing { place >= at or @ongoing.get(pair) == place }

    if @ongoing.get(@closest[at].pair) == at { continue }

    last = @closest.size - 1
    moved = @closest[last].pair
    if @ongoing.get(moved) == last { @ongoing[moved] = at }
    finished.push(@closest.swap_remove(at))
  }

  finished
}
