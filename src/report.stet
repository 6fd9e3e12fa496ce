// Joins the findings from each share of the input.
import ./coverage { Coverage }
import ./encounters { Encounters }
import ./finder { Found }
import ./fleet { Fleet }
import ./listing { Listing }
import ./names { Names }
import ./rows { Row }
import ./screener { Findings }
import ./space { Time }
import ./span { Span }
import ./tracks { Roster, Timeline }

// Each share has its own numbers for the objects, and they're numbered again here. The fleet's come
// first, and an object that one replaces gets the same number. `unmet` has those of the fleet's
// names that the catalog hasn't had so far.
pub type Report {
  listing: Listing,
  pub readonly timeline: Timeline = Timeline {},
  pub readonly coverage: Coverage? = none,
  unmet: Set<u32> = Set(),
  pub readonly has_path: List<Bool> = [],
  encounters: Encounters = Encounters.new(),
}

// An object stopped in one share and came back in a later one, which neither could see.
pub data BrokenTrack {}

// An empty list would look like an all-clear.
pub data NothingScreened {}

// A list for the rest of the span would look complete.
pub data NotCovered {}

pub fn Report.new(fleet: Frozen<Fleet>?) -> Report {
  var report = Report { listing: Listing.new() }
  if fleet is some(own) {
    report.listing.names = own.names
    report.coverage = Coverage.new(own.tracks.size)
    report.unmet = Set.of(first_numbers(own.tracks.size))

    // A replaced object gets no warning for having only one sample.
    report.has_path = List.filled(own.tracks.size, true)
  }

  report
}

fn first_numbers(count: Size) -> List<u32> { List.filled_by(count, object => u32(object)) }

// The report on an input that was screened in one piece.
pub fn Report.of(take findings: Findings, fleet: Frozen<Fleet>?) -> Report {
  var report = Report.new(fleet)
  report.add(findings) catch _ { panic("there's no earlier share") }
  report
}

// Takes the shares in order. Each has to begin with the samples that the last one ended with.
pub fn Report.add(edit self, take findings: Findings) {
  claim @timeline.gaps == old @timeline.gaps + (old findings).timeline.gaps

  if edit @coverage is some(so_far) {
    so_far.add(findings.coverage else panic("every share has the fleet"))
  }

  @timeline.append(findings.timeline)
  numbers = @enroll(take findings.roster)
  @add_found(take findings.found, numbers)
}

// How many of the encounters so far would have this row, if they all ended now.
pub spec fn Report.count_of(self, row: Row) -> Int {
  @listing.count_of(row) + rows.count_among(@encounters.closest, row)
}

fn Report.add_found(edit self, take found: Found, numbers: [u32]) {
  claim if (old found).unsettled.as_passes(numbers) returns later {
    any joined: Encounters {
      encounters.is_joined(old @encounters, later, (old found).opening else 0, joined)
        and joined.is_kept_in(@encounters, 0)
        and every row: Row {
          @count_of(row)
            == (old @listing).count_of(row)
              + rows.renumbered((old found).rows.rows(), numbers).count_of(row)
              + rows.count_among(joined.closest, row)
        }
    }
  }

  @encounters.append(found.unsettled, found.opening else 0, numbers)
  @listing.add_rows(rows.take_finished(edit @encounters, kept: 0))
  @listing.add_share(take found.rows, numbers)
}

// Returns the number here of each of a share's objects.
fn Report.enroll(edit self, take roster: Roster) -> List<u32> {
  claim every row: Row { @count_of(row) == (old self).count_of(row) }

  if @has_path.is_empty() {
    (@listing.names, @has_path) = (roster.names, roster.has_path)
    return first_numbers(@has_path.size)
  }

  edit names = @listing.names
  var numbers = first_numbers(@coverage?.objects.size else 0), guess: u32 = 0
  for object, has_path in roster.has_path {
    name = roster.names.name(u32(object))
    known = if guess < names.count() and names.name(guess) == name {
      guess
    } else {
      names.find(name)
    }

    was_met = known is some(earlier) and not @unmet.swap_remove(earlier)
    if was_met and object >= roster.first_count { fail BrokenTrack {} }

    number = known else names.add(roster.names.text(u32(object)))
    @has_path.grow_to(names.count(), false)
    if has_path { @has_path[number] = true }
    numbers.push(number)
    guess = number + 1
  }

  numbers
}

// Every object's name, by its number here.
pub fn Report.names(self) -> read Names { @listing.names }

// Fails if there's a fleet, and none of its objects was in any step.
pub fn Report.check_fleet_screened(self) {
  claim fails == (@coverage is some(own) and every period in own.objects { period is none })

  if @coverage is some(own) and own.objects.all(period => period is none) {
    fail NothingScreened {}
  }
}

// Fails unless each end that the span gives is within the input's times.
pub fn Report.check_covers(self, span: Span) {
  claim fails
    == ((span.from is some(from) and not @covers(from))
      or (span.to is some(to) and not @covers(to)))

  // If both ends are given, no moment between them is beyond the input.
  claim if succeeds and span.from is not none and span.to is not none {
    every time: Time { not span.has(time) or @covers(time) }
  }

  for end in [span.from, span.to] {
    time = end else continue
    input = @timeline.extent else fail NotCovered {}
    if time < input.start or time > input.end { fail NotCovered {} }
  }
}

spec fn Report.covers(self, time: Int) -> Bool {
  @timeline.extent is some(input) and input.start <= time <= input.end
}

// Ends the encounters that are still going on, once there are no more shares.
pub fn Report.finish(take self) -> Listing {
  claim every row: Row { result.count_of(row) == (old self).count_of(row) }

  @listing.add_rows(rows.rows_of(@encounters.closest))
  @listing.sort()
  @listing
}
