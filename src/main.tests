// These tests run the real main on a simulated machine. So do those in fleet.tests, span.tests and
// warnings.tests, with the helpers here.
import sim
import server/scenarios { CommandResult, run_command, start_command, write_file }
import ./examples { csv_of }

pub const tracks = """
  time,object,x,y,z
  0,ISS,6778,-225,0
  0,DEBRIS,6779.2,0,-225
  60,ISS,6778,225,0
  60,DEBRIS,6779.2,0,225

  """

pub fn with_tool(body: fn()) {
  scenarios.run(main, autostart: false, files: [("in", tracks)], body)
}

// The result is the same from a named file and from a pipe.
pub fn result_for(contents: Str, options: Str = "") -> CommandResult {
  write_file("in", contents)
  named = run_command("{options} in".trim())
  expect run_command(options, input: contents) == named
  named
}

// The fleet and the catalog are samples that are separated by spaces.
pub fn fleet_result(own: Str, catalog: Str, options: Str = "") -> CommandResult {
  write_file("fleet", csv_of(own))
  result_for(csv_of(catalog), "{options} --fleet fleet".trim())
}

pub fn listing_of(rows: [Str]) -> CommandResult {
  CommandResult { stdout: "time,first,second,miss_km\n" + rows.map(row => "{row}\n").join("") }
}

pub fn warned(rows: [Str], warnings: [Text]) -> CommandResult {
  stderr = warnings.map(warning => "close-pass: warning: {warning}\n").join("")
  CommandResult { ..listing_of(rows), stderr }
}

pub fn refusal(exit_code: Int, message: Str) -> CommandResult {
  CommandResult { exit_code, stderr: "close-pass: {message}\n" }
}

pub fn not_covered() -> CommandResult { refusal(1, "the input doesn't cover that span") }

pub fn nothing_screened() -> CommandResult {
  refusal(1, "no fleet object covers a step of the catalog")
}

// What `tracks` gives.
pub fn one_encounter() -> CommandResult { listing_of(["30.000000,DEBRIS,ISS,1.200000"]) }

// Good input

test "the catalog may be a file or standard input" with scenarios {
  with_tool(() => {
    found = one_encounter()
    expect run_command("in") == found
    expect run_command("", input: tracks) == found
    expect run_command("-", input: tracks) == found
    expect run_command("", input: "\u{feff}" + tracks.replace("\n", "\r\n\r\n")) == found
    expect run_command("", input: "time,object,x,y,z\n") == listing_of([])
  })
}

test "numbers may have signs, exponents and spaces, and are rounded as they're read"
    with scenarios {
  with_tool(() => {
    input = "\u{feff}time,object,x,y,z\n 0 , A , 7e3 , 0 , 0 \n0,B,+7.0010000005e3,-2.25E2,0\n\n"
      + "6e1,A,7000.0000004,0,0\n60.0,B,7001.0000005,225,0\n"
    expect run_command("-", input: input) == listing_of(["30.000000,A,B,1.000001"])
  })
}

test "the last line may be blank, if it has its ending" with scenarios {
  with_tool(() => {
    expect result_for(tracks.replace("\n", "\r\n") + "  \r\n") == one_encounter()
  })
}

test "the distance decides what's listed, and the cell size doesn't" with scenarios {
  with_tool(() => {
    expect run_command("in -d 1.199999") == listing_of([])
    for cell in ["0.000001", "50", "9999999999"] {
      expect run_command("in -d 1.2 --cell {cell}") == one_encounter()
    }
  })
}

test "tiny cells neither split a long encounter nor merge two that are a millimetre apart"
    with scenarios {
  with_tool(() => {
    day = csv_of(
      "0,A,7000,0,0 0,B,6991,1,0 0,C,8000,0,0 0,D,8001,0,0 0,E,9000,0,0 0,F,9009,0,0 "
        + "60,A,7000,0,0 60,B,6997,1,0 60,C,8000,0,0 60,D,8005.000001,0,0 60,E,9000,0,0 "
        + "60,F,9005,0,0 120,A,7000,0,0 120,B,7001,1,0 120,C,8000,0,0 120,D,8002,0,0 "
        + "120,E,9000,0,0 120,F,9009,0,0 180,A,7000,0,0 180,B,7009,1,0 180,C,8000,0,0 "
        + "180,D,8009,0,0 180,E,9000,0,0 180,F,9009,0,0"
    )

    expect result_for(day, "--cell 0.000001") == listing_of([
      "0.000000,C,D,1.000000",
      "60.000000,E,F,5.000000",
      "105.000000,A,B,1.000000",
      "120.000000,C,D,2.000000",
    ])
  })
}

test "a track that ends as another begins doesn't meet it, and names are in byte order"
    with scenarios {
  with_tool(() => {
    day = csv_of(
      "0,b,7000,3,0 0,Z,7000,3,4 0,OLD,7000,0,0 60,OLD,7000,0,0 60,NEW,7000,0,0 60,Z,7000,3,4 "
        + "60,b,7000,3,0 120,b,7000,3,0 120,NEW,7000,0,0 120,Z,7000,3,4"
    )

    expect result_for(day) == listing_of([
      "0.000000,OLD,Z,5.000000",
      "0.000000,OLD,b,3.000000",
      "0.000000,Z,b,4.000000",
      "60.000000,NEW,Z,5.000000",
      "60.000000,NEW,b,3.000000",
    ])
  })
}

// Mistakes in the input

test "a mistake in the input gives its line, and no list" with scenarios {
  with_tool(() => {
    no_header = refusal(1, "line 1: expected the header time,object,x,y,z")
    expect run_command("", input: "") == no_header
    expect run_command("", input: "0,ISS,1,2,3\n") == no_header
    expect run_command("", input: tracks + "120,ISS,1,nan,3\n")
      == refusal(1, "line 6: y isn't a number")
    expect run_command("", input: tracks + "\n0,ISS,1,2,3\n120,ISS\n")
      == refusal(1, "line 7: the time goes backward, and samples have to be sorted by time")
    expect run_command("", input: tracks + "120,ISS,1,2,3\n180,DEBRIS,1,2,3\n")
      == refusal(1, "line 7: DEBRIS has no sample at time 120.000000, as others do")
  })
}

test "input that stops in the middle of a line is refused, whatever that line holds"
    with scenarios {
  with_tool(() => {
    (contents, line) = each(
      (tracks.trim_suffix("5\n"), 5),
      (tracks.trim_suffix("\n"), 5),
      (tracks.replace("\n", "\r\n").trim_suffix("\n"), 5),
      (tracks + "\n120,DEB", 7),
      (tracks + "0,ISS,1,2,3", 6),
      (tracks + "  ", 6),
      (tracks + "\r", 6),
      ("time,object,x,y,z", 1),
      ("time,obj", 1),
      ("\u{feff}", 1),
    )

    expect result_for(contents)
      == refusal(1, "line {line}: no line ending, so the input may have been cut short")
  })
}

test "a mistake before an unfinished line is the one that's reported" with scenarios {
  with_tool(() => {
    expect result_for("time,object,x,y,z\n0,ISS,6778,-225,0\n0,ISS,6778,-225,0\n60,ISS,6778,22")
      == refusal(1, "line 3: ISS already has a sample at this time")
  })
}

// Wrong options

test "wrong options and missing files exit with 2" with scenarios {
  with_tool(() => {
    expect run_command("x") == refusal(2, "\"x\": no such file or folder")
    for options in ["-d -1", "-d far", "-d 10000000000", "--cell 0"] {
      expect run_command("in {options}").exit_code == 2
    }
  })
}

test "a second fleet is refused, and so is a second distance by its other name" with scenarios {
  with_tool(() => {
    write_file("a.csv", csv_of("0,A,1,0,0 120,A,1,0,0"))
    write_file("b.csv", csv_of("0,B,100,0,0 120,B,100,0,0"))
    expect result_for(csv_of("0,D,0,0,0 60,D,0,0,0 120,D,0,0,0"), "--fleet a.csv --fleet b.csv")
      == refusal(2, "--fleet was given twice (see --help)")
    expect result_for(tracks, "-d 5 --distance 5")
      == refusal(2, "--distance was given twice (see --help)")
  })
}

test "any option that's given twice is refused, even with the same value" with scenarios {
  with_tool(() => {
    for name in ["--distance", "--cell", "--fleet", "--from", "--to"] {
      expect run_command("{name} 5 in {name}=5")
        == refusal(2, "{name} was given twice (see --help)")
    }

    expect run_command("in -d 5 -d6") == refusal(2, "--distance was given twice (see --help)")
  })
}

// Files and streams that go wrong

test "a reader that goes away means that output was lost" with scenarios {
  with_tool(() => {
    process = start_command("in")
    process.close_output()
    expect process.wait_for_exit(1m) == 3
  })
}

test "a file that's written to while it's read gives no partial list" with scenarios {
  with_tool(() => {
    // The spaces make it large enough to be read in shares.
    whole = tracks.replace("60,ISS", " ".repeat(each(0, 2 << 20)) + "60,ISS")
    unfinished = each(whole[..whole.size - 2], whole.replace(",225\n", ",000\n"))
    var results = List<CommandResult>()
    for operation in 1..=12 {
      write_file("in", unfinished)
      (result, written) = sim.pause_at_file_operation(
        operation,
        1m,
        () => run_command("in"),
        _ => write_file("in", whole),
      )

      if written is not none { results.push(result) }
    }

    // The last operation may be the one that closes the file, when it's too late to notice.
    expect results[..results.size - 1].chunks_by(result => result).map(same => same[0])
      == [one_encounter(), refusal(2, "\"in\": it has changed since it was read")]
  })
}
