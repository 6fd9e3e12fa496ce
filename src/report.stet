// Joins the findings from each share of the input, and lists the encounters.
import ./encounters { Encounters }
import ./names { Names }
import ./rows { Row }
import ./screener { Findings }
import ./space

// Each share has its own numbers for the objects, and they're numbered again here.
pub type Report {
  names: Names,
  has_path: List<Bool> = [],
  encounters: Encounters = Encounters.new(),
  rows: List<Row> = [],
}

// An object stopped in one share and came back in a later one, which neither could see.
pub data BrokenTrack {}

pub fn Report.new() -> Report { Report { names: Names.new() } }

// The report on an input that was screened in one piece.
pub fn Report.of(take findings: Findings) -> Report {
  var report = Report.new()
  report.add(findings) catch _ { panic("there's no earlier share") }
  report
}

// Takes the shares in order. Each has to begin with the samples that the last one ended with.
pub fn Report.add(edit self, take findings: Findings) {
  var numbers = List<u32>()
  roster = findings.roster
  for object, has_path in roster.has_path {
    name = roster.names.text(u32(object))
    known = @names.find(name)
    if known is not none and object >= roster.first_count { fail BrokenTrack {} }

    number = known else @names.add(name)
    @has_path.grow_to(@names.count(), false)
    if has_path { @has_path[number] = true }
    numbers.push(number)
  }

  @encounters.append(findings.found.unsettled, findings.found.opening else 0, numbers)
  for pass in @encounters.take_finished(kept: 0) { @rows.push(Row.of(pass)) }
  for row in findings.found.rows {
    @rows.push(Row { ..row, a: numbers[row.a], b: numbers[row.b] })
  }
}

// These objects have no path, so they couldn't be screened.
pub fn Report.sampled_once(self) -> List<Text> {
  var names = List<Text>()
  for object, has_path in @has_path {
    if not has_path { names.push(@names.text(u32(object))) }
  }

  names
}

// The rows are sorted by time and then by name, so the order of the input's objects doesn't show.
pub fn Report.csv(self) -> Text {
  var rows = (@rows + @encounters.closest.map(Row.of)).map(row => {
    (a, b) = (@names.text(row.a), @names.text(row.b))
    (row.time, if a < b { (a, b) } else { (b, a) }, row.miss)
  })

  rows.sort()

  var csv = "time,first,second,miss_km\n"
  for (time, (first, second), miss) in rows {
    csv.add("{space.format(time)},{first},{second},{space.format(miss)}\n")
  }

  csv
}
