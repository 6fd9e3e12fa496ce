// Joins the findings from each share of the input.
import ./encounters { Encounters }
import ./listing { Listing, SharePage }
import ./names { Names }
import ./rows { Row }
import ./screener { Findings }
import ./tracks { Roster }

// Each share has its own numbers for the objects, and they're numbered again here.
pub type Report {
  listing: Listing,
  has_path: List<Bool> = [],
  encounters: Encounters = Encounters.new(),
}

// An object stopped in one share and came back in a later one, which neither could see.
pub data BrokenTrack {}

pub fn Report.new() -> Report { Report { listing: Listing { names: Names.new() } } }

// The report on an input that was screened in one piece.
pub fn Report.of(take findings: Findings) -> Report {
  var report = Report.new()
  report.add(findings) catch _ { panic("there's no earlier share") }
  report
}

// Takes the shares in order. Each has to begin with the samples that the last one ended with.
pub fn Report.add(edit self, take findings: Findings) {
  numbers = @enroll(take findings.roster)
  @encounters.append(findings.found.unsettled, findings.found.opening else 0, numbers)
  for pass in @encounters.take_finished(kept: 0) { @listing.loose.push(Row.of(pass)) }

  (pages, loose) = (take findings.found.rows).finish()
  for page in take pages {
    @listing.pages.push(SharePage { share: @listing.numbers.size, page })
  }

  for row in loose { @listing.loose.push(row.renumbered(numbers)) }
  @listing.numbers.push(numbers)
}

// Returns the number here of each of a share's objects.
fn Report.enroll(edit self, take roster: Roster) -> List<u32> {
  if @has_path.is_empty() {
    (@listing.names, @has_path) = (roster.names, roster.has_path)
    return List.filled_by(@has_path.size, object => u32(object))
  }

  edit names = @listing.names
  var numbers = List<u32>(), guess: u32 = 0
  for object, has_path in roster.has_path {
    name = roster.names.name(u32(object))
    known = if guess < names.count() and names.name(guess) == name {
      guess
    } else {
      names.find(name)
    }

    if known is not none and object >= roster.first_count { fail BrokenTrack {} }

    number = known else names.add(roster.names.text(u32(object)))
    @has_path.grow_to(names.count(), false)
    if has_path { @has_path[number] = true }
    numbers.push(number)
    guess = number + 1
  }

  numbers
}

// These objects have no path, so they couldn't be screened.
pub fn Report.sampled_once(self) -> List<Text> {
  var names = List<Text>()
  for object, has_path in @has_path {
    if not has_path { names.push(@listing.names.text(u32(object))) }
  }

  names
}

// Ends the encounters that are still going on, once there are no more shares.
pub fn Report.finish(take self) -> Listing {
  for pass in @encounters.closest { @listing.loose.push(Row.of(pass)) }
  @listing.loose.sort_by_int(row => row.time)
  @listing
}
