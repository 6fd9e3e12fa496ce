// Screens files on a fake disk, cut into shares in many ways.
import random
import system { FakeDisk }
import ./cases { Case, catalog_of, random_case, random_fleet_case, random_object }
import ./examples { csv_of, fleet_in }
import ./model { Object }
import ./report { NotCovered, NothingScreened }
import ./span { Span }
import ./warnings { Warning }

with Fs, Disk, FileInfo, FileControl = FakeDisk.new()

const five_km = Settings { distance: 5_000_000, cell_size: none }

fn with_fleet(rows: Str) -> Settings {
  Settings { ..five_km, fleet: Frozen.of(fleet_in(csv_of(rows))) }
}

// Takes whole seconds.
fn span_of(from: Int, to: Int) -> Span { Span { from: from * 1_000_000, to: to * 1_000_000 } }

fn everywhere(contents: Str) -> List<Size> { List.filled_by(contents.size, at => at) }

fn random_plan(size: Size, edit rng: random.Rng) -> Plan {
  Plan {
    offsets: List.filled_by(rng.below(5), _ => Size(rng.below(size))).sorted(),
    block_bytes: 1 + rng.below(2000),
    divisible_bytes: rng.below(1000),
  }
}

// Screens a file with these contents, in shares that are cut near the offsets.
fn report_on(contents: Str, offsets: [Size], settings: Settings) -> Report {
  Fs.files["in"] = contents.bytes
  screen_file(io.open("in"), contents.size, Plan { offsets }, settings)
}

fn printed(take report: Report, span: Span = Span {}) -> Text {
  listing = report.finish()
  List.filled_by(listing.piece_count(), index => listing.piece(index, span).utf8_lossy()).join("")
}

// Unlike `screen_file`, this fails if a share wrongly finds a mistake.
fn printed_in_shares(contents: Str, plan: Plan, settings: Settings, span: Span = Span {}) -> Text {
  Fs.files["in"] = contents.bytes
  file = io.open("in")
  printed(screen_shares(file, shares.cut(file, contents.size, plan.offsets), plan, settings), span)
}

// The encounters within 5 km.
fn listed(rows: Str, span: Span = Span {}) -> List<Text> {
  contents = csv_of(rows)
  settings = Settings { ..five_km, cell_size: each(none, 1, 20_000_000, 1 << 50) }
  offsets = each(List<Size>(), everywhere(contents))
  printed(report_on(contents, offsets, settings), span).lines()[1..].map(line => "{line}")
}

fn mistake_in(contents: Str, offsets: [Size]) -> BadInput? {
  _ = report_on(contents, offsets, five_km) catch BadInput(mistake) { return mistake }
  none
}

fn complaint_of(run: fn() -> Report fails BadInput | BadFit | io.Error) -> Text? {
  _ = run() catch BadInput(mistake) { return "{mistake.line}: {mistake.message}" }
  none
}

// The words of the report's warnings of one kind.
fn Report.warnings(self, is_of_kind: fn(Warning) -> Bool) -> List<Text> {
  all = warnings.of(self, none).filter(is_of_kind)
  all.map(warning => warning.in_words(@names()).unquoted().replace("close-pass: warning: ", ""))
}

fn Report.gap_warnings(self) -> List<Text> { @warnings(warning => warning is :gap(_)) }

// The names of the objects that are warned of for having only one sample.
fn Report.sampled_once(self) -> List<Text> {
  warnings.of(self, none).filter_map(warning => {
    :sampled_once(object) = warning else return none
    @names().text(object)
  })
}

// Encounters

test "fast objects that pass between two samples are caught" {
  expect listed("0,a,-200,0,0 0,b,250,3,0 60,a,250,0,0 60,b,-200,3,0") == ["30.000000,a,b,3.000000"]
}

test "a head-on pass near the end of a step is caught, though the two start far apart" {
  expect listed("0,A,7000,-420,0 0,B,7001,420,0 60,A,7000,30,0 60,B,7001,-30,0")
    == ["56.000000,A,B,1.000000"]
}

test "an encounter over several steps is listed once" {
  rows = "0,a,0,0,0 0,b,-9,1,0 1,a,0,0,0 1,b,-3,1,0 2,a,0,0,0 2,b,1,1,0 3,a,0,0,0 3,b,9,1,0"
  expect listed(rows) == ["1.750000,a,b,1.000000"]
}

test "an encounter that only touches the range, at a sample, is listed once" {
  rows = "0,a,0,0,0 0,b,9,0,0 1,a,0,0,0 1,b,5,0,0 2,a,0,0,0 2,b,9,0,0"
  expect listed(rows) == ["1.000000,a,b,5.000000"]
}

test "objects that part by a millimetre too much and return meet twice" {
  rows = "0,a,0,0,0 0,b,1,0,0 1,a,0,0,0 1,b,5.000001,0,0 2,a,0,0,0 2,b,2,0,0"
  expect listed(rows) == ["0.000000,a,b,1.000000", "2.000000,a,b,2.000000"]
}

test "rows with the same time and names come with the smaller miss first" {
  first = each("-6,1,0", "-8,-2,0")
  last = if first == "-6,1,0" { "-8,-2,0" } else { "-6,1,0" }
  contents = csv_of(
    "0,A,0,0,0 0,B,{first} 0.000001,A,0,0,0 0.000001,B,4,1,0 0.000002,A,0,0,0 0.000002,B,{last}"
  )

  settings = Settings { distance: 1_000_000, cell_size: none, page_rows: each(0, 2048) }
  expect printed(report_on(contents, each(List<Size>(), everywhere(contents)), settings))
    == "time,first,second,miss_km\n0.000001,A,B,0.000000\n0.000001,A,B,1.000000\n"
}

// Spans

test "an encounter is listed just by a span that has its closest moment" {
  rows = "0,a,0,0,0 0,b,-8,3,0 4,a,0,0,0 4,b,-4,3,0 10,a,0,0,0 10,b,2,3,0 16,a,0,0,0 16,b,8,3,0"
  (span, row) = each(
    (span_of(1, 15), "8.000000,a,b,3.000000"),
    (span_of(1, 8), "8.000000,a,b,3.000000"),
    (span_of(8, 15), "8.000000,a,b,3.000000"),
    (span_of(1, 7), ""),
    (span_of(9, 15), ""),
    (span_of(0, 4), ""),
    (span_of(12, 16), ""),
    (span_of(0, 3), ""),
    (span_of(13, 16), ""),
  )

  expect listed(rows, span).join(" ") == row
}

test "a span of one moment lists the pairs that are closest then, even as their tracks end or begin" {
  rows = "0,a,0,0,0 0,b,1,0,0 0,c,0,3,0 1,a,0,0,0 1,b,2,0,0 1,c,0,2,0 1,d,0,0,3 "
    + "2,a,0,0,0 2,b,0,0,0 2,d,0,0,4"

  // The tracks of c and d share no step, and a and b are closer later.
  expect listed(rows, span_of(1, 1)) == [
    "1.000000,a,c,2.000000",
    "1.000000,a,d,3.000000",
    "1.000000,b,c,2.828427",
  ]
}

test "a span has to lie between the first sample and the last, wherever the file is cut" {
  contents = csv_of("-1,a,0,0,0 0,b,0,0,0 1,b,0,0,0 2,b,0,0,0 3,c,0,0,0")
  for offsets in [everywhere(contents)] + everywhere(contents).map(at => List.filled(1, at)) {
    found = report_on(contents, offsets, five_km)
    found.check_covers(span_of(-1, 3))
    for time in [-1_000_001, 3_000_001] {
      expect found.check_covers(Span { from: time }) fails NotCovered {}
      expect found.check_covers(Span { to: time }) fails NotCovered {}
    }
  }
}

// Mistakes

test "the first mistake is reported, wherever the file is cut" {
  (rows, line, message) = each(
    (
      "0,a,0,0,0 0,b,0,0,0 1,a,0,0,0 2,a,0,0,0 3,b,0,0,0",
      6,
      "b has no sample at time 2.000000, as others do",
    ),
    ("0,a,0,0,0 1,a,0,0,0 1,b,0,0,0 1,a,0,0,0 2,a,0,0,0", 5, "a already has a sample at this time"),
    ("0,a,0,0,0 1,a,0,0,0  2,a,0,x,0 3,a,0,0,0 4,a", 5, "y isn't a number"),
    (
      "0,a,0,0,0 5,a,0,0,0 6,a,0,0,0 1,b,0,0,0 5,b,0,0,0 7,b,0,0,0",
      5,
      "the time goes backward, and samples have to be sorted by time",
    ),
  )

  contents = csv_of(rows)
  mistake = BadInput { line, message }
  expect mistake_in(contents, everywhere(contents)) == mistake
  for offset in 0..contents.size { expect mistake_in(contents, [offset]) == mistake }
}

test "a repeated sample is found in a run of expected lines" {
  order = [0, 1, 2, 3, 4, 5, 3, 1, 2, 3, 4, 5, 0, 0, 0, 0]
  rows = List.filled_by(order.size, at => "{Int(at >= 6)},n{order[at]},1.000000,2.000000,3.000000")
  expect mistake_in(csv_of(rows.join(" ")), [])
    == BadInput { line: 11, message: "n3 already has a sample at this time" }
}

test "good input that's cut anywhere is refused, unless that's just after a line feed" (
  seed: u32,
  has_cr: Bool,
) {
  var rng = random.new(seed)
  whole = random_case(5, edit rng).catalog.replace("\n", if has_cr { "\r\n" } else { "\n" })

  // This takes some lines whole, and then tries every cut in the next one.
  start = whole_lines_size(whole[..rng.below(whole.size)])
  line = whole[..start].count("\n") + 1
  end = start + whole[start..].find_or_end('\n') + 1
  for size in start + 1..=end {
    Fs.files["in"] = whole[..size].bytes
    expected: Text? = if size == end {
      none
    } else {
      "{line}: no line ending, so the input may have been cut short"
    }

    plan = random_plan(size, edit rng)
    expect complaint_of(() => screen_file(io.open("in"), size, plan, five_km)) == expected
    expect complaint_of(() => screen_stream(io.reader("in"), five_km)) == expected
  }
}

test "a replaced object's lines are still checked, wherever the file is cut" {
  contents = csv_of("0,a,0,0,0 0,b,0,0,0 1,a,0,0,0 2,a,0,0,0 3,a,0,0,0 4,a,0,0,0 4,b,0,0,0")
  offsets = each(List<Size>(), everywhere(contents))
  expect complaint_of(() => report_on(contents, offsets, with_fleet("0,b,0,0,0 4,b,0,0,0")))
    == "8: b has no sample at time 3.000000, as others do"
}

test "the earliest fit that's too large is reported, wherever the file is cut" {
  contents = csv_of("0,a,0,0,0 1,a,0,0,0 2,a,0,0,0 3,a,0,0,0 4,a,0,0,0 5,a,0,0,0 6,a,oops")
  settings = with_fleet("0,b,0,0,0 1,b,0,0,0 2,b,0,0,0 2.000001,b,0,0,9999 9,b,0,0,0")
  expect report_on(contents, each(List<Size>(), everywhere(contents)), settings) fails BadFit {
    name: "b",
    time: 3_000_000,
  }
}

test "a mistake on an earlier line goes before a fit that's too large, wherever the file is cut" {
  (third, complaint) = each(
    ("2,a,0,x,0", "4: y isn't a number"),
    ("1,a,0,0,0", "4: a already has a sample at this time"),
  )
  contents = csv_of("0,a,0,0,0 1,a,0,0,0 {third} 3,a,0,0,0 4,a,0,0,0")
  settings = with_fleet("0,b,0,0,0 1,b,0,0,0 2,b,0,0,0 2.000001,b,0,0,9999 9,b,0,0,0")
  offsets = each(List<Size>(), everywhere(contents))
  expect complaint_of(() => report_on(contents, offsets, settings)) == complaint
}

// Reading a file

test "a line may be longer than a block" {
  name = "n".repeat(2 * block_bytes)
  contents = csv_of("0,a,0,0,0 0,{name},1,0,0 1,a,0,0,0 1,{name},2,0,0")
  expected = "time,first,second,miss_km\n0.000000,a,{name},1.000000\n"
  expect printed(report_on(contents, [], five_km)) == expected
  expect printed(screen_stream(io.reader("in"), five_km)) == expected
}

test "a file that has become shorter is refused" {
  Fs.files["in"] = csv_of("0,a,0,0,0").bytes
  expect screen_file(io.open("in"), 99, Plan {}, five_km) fails io.Error { reason: :busy, .. }
}

// Warnings

test "an object with one sample is named once, though two shares have it" {
  contents = csv_of("0,a,0,0,0 0,b,0,0,0 1,b,0,0,0 1,c,0,0,0 1,d,0,0,0 2,d,0,0,0 2,e,0,0,0")
  expect report_on(contents, everywhere(contents), five_km).sampled_once() == ["a", "c", "e"]
}

test "a replaced object gets no warning for having only one sample" {
  contents = csv_of("0,a,0,0,0 0,b,0,0,0 1,b,0,0,0 1,c,0,0,0 1,d,0,0,0 2,d,0,0,0 2,e,0,0,0")
  offsets = each(List<Size>(), everywhere(contents))
  expect report_on(contents, offsets, with_fleet("0,c,0,0,0 0,f,0,0,0")).sampled_once()
    == ["a", "e"]
}

test "each long gap is found once and in order, whatever the shares" (seed: u32) {
  var rng = random.new(seed), times: List<Int> = [0]
  for _ in 0..rng.below(12) {
    times.push(times[times.size - 1] + 599_999_999 + rng.below(4))
  }

  expected = model.gap_warnings(times)
  throughout = Object { name: "a", first: 0, positions: times.map(_ => [0, 0, 0]) }
  contents = catalog_of([throughout, random_object("b", times.size, edit rng)], times, edit rng)
  expect report_on(contents, everywhere(contents), five_km).gap_warnings() == expected
  plan = random_plan(contents.size, edit rng)
  expect simulate(
    only: [],
    () => screen_file(io.open("in"), contents.size, plan, five_km).gap_warnings(),
  ) == expected
}

test "the fleet's warnings are the model's, whatever the shares" (seed: u32) {
  var rng = random.new(seed)
  Case { catalog, settings, world, .. } = random_fleet_case(edit rng)
  Fs.files["in"] = catalog.bytes
  report = screen_file(io.open("in"), catalog.size, random_plan(catalog.size, edit rng), settings)
  if world.shortfall_warnings() is some(expected) {
    expect report.check_fleet_screened() succeeds
    expect report.warnings(warning => warning is :shortfall(_, _)) == expected
  } else {
    expect report.check_fleet_screened() fails NothingScreened {}
  }
}

// Whole reports, against the model

test "the report is the model's, whatever the cells, the shares and the span" (
  seed: u32,
  range: u8,
  cell_size: u8?,
) {
  var rng = random.new(seed)
  Case { catalog, settings: plain, span, world } = random_case(Int(range) % 8, edit rng)
  settings = Settings {
    ..plain,
    cell_size: cell_size.map(n => Int(n) % 32),
    page_rows: rng.below(6),
  }

  plan = random_plan(catalog.size, edit rng)
  for own in [Span {}, span] {
    expect printed_in_shares(catalog, plan, settings, own) == world.report(own)
  }
}

test "the report is the model's when three cores take work from each other, in any order" (
  seed: u32,
) {
  var rng = random.new(seed)
  Case { catalog, settings, span, world } = random_case(5, edit rng)
  plan = Plan { offsets: [1, catalog.size / 4], block_bytes: 64, divisible_bytes: 0 }
  expected = [world.report(), world.report(span)]
  expect simulate(
    only: [],
    () => [Span {}, span].map(own => printed_in_shares(catalog, plan, settings, own)),
  ) == expected
}

test "spans that divide the time list each encounter once between them" (seed: u32) {
  var rng = random.new(seed)
  Case { catalog, settings, span, world } = random_case(5, edit rng)
  (from, to) = (span.from else 0, span.to else span.from else 0)
  shifts = [Span { to: from - 1 }, Span { from, to }, Span { from: to + 1 }]
  lists = shifts.map(shift => {
    own = Settings { ..settings, page_rows: rng.below(6) }
    csv = printed_in_shares(catalog, random_plan(catalog.size, edit rng), own, shift)
    csv.replace("time,first,second,miss_km\n", "")
  })

  expect "time,first,second,miss_km\n" + lists.join("") == world.report()
}

test "with a fleet, the rows are the model's for its positions put in by hand" (seed: u32) {
  var rng = random.new(seed)
  Case { catalog, settings, span, world } = random_fleet_case(edit rng)
  for own in [Span {}, span] {
    rows = world.report(own)
    expect printed_in_shares(catalog, random_plan(catalog.size, edit rng), settings, own) == rows
    expect printed(screen_stream(io.reader("in"), settings), own) == rows
  }
}

test "a fleet's rows are the model's when three cores take work from each other" (seed: u32) {
  var rng = random.new(seed)
  Case { catalog, settings, world, .. } = random_fleet_case(edit rng)
  expected = world.report()
  plan = Plan { offsets: [1, catalog.size / 4], block_bytes: 64, divisible_bytes: 0 }
  expect simulate(only: [], () => printed_in_shares(catalog, plan, settings)) == expected
}
