// These tests run the real main on a simulated machine.
import sim
import server/scenarios { CommandResult, run_command, start_command, write_file }

const tracks = """
  time,object,x,y,z
  0,ISS,6778,-225,0
  0,DEBRIS,6779.2,0,-225
  60,ISS,6778,225,0
  60,DEBRIS,6779.2,0,225

  """

const no_encounters = "time,first,second,miss_km\n"
const one_encounter = "time,first,second,miss_km\n30.000000,DEBRIS,ISS,1.200000\n"

fn with_tool(scene: fn()) {
  scenarios.run(main, autostart: false, files: [("in", tracks)], scene)
}

fn refusal(exit_code: Int, message: Str) -> CommandResult {
  CommandResult { exit_code, stderr: "close-pass: {message}\n" }
}

test "it reads a file or standard input" with scenarios {
  with_tool(() => {
    found = CommandResult { stdout: one_encounter }
    expect run_command("in") == found
    expect run_command("", input: tracks) == found
    expect run_command("-", input: tracks) == found
    expect run_command("", input: "\u{feff}" + tracks.replace("\n", "\r\n\r\n")) == found
    expect run_command("", input: "time,object,x,y,z\n") == CommandResult { stdout: no_encounters }
  })
}

test "the distance decides what's listed, and the cell size doesn't" with scenarios {
  with_tool(() => {
    expect run_command("in -d 1.199999") == CommandResult { stdout: no_encounters }
    for cell in ["0.000001", "50", "9999999999"] {
      expect run_command("in -d 1.2 --cell {cell}") == CommandResult { stdout: one_encounter }
    }
  })
}

test "a mistake in the input gives its line, and no list" with scenarios {
  with_tool(() => {
    no_header = refusal(1, "line 1: expected the header time,object,x,y,z")
    expect run_command("", input: "") == no_header
    expect run_command("", input: "0,ISS,1,2,3\n") == no_header
    expect run_command("", input: tracks + "120,ISS,1,nan,3\n")
      == refusal(1, "line 6: y isn't a number")
    expect run_command("", input: tracks + "\n0,ISS,1,2,3\n120,ISS\n")
      == refusal(1, "line 7: the time goes backward, and samples have to be sorted by time")
    expect run_command("", input: tracks + "120,ISS,1,2,3\n180,DEBRIS,1,2,3\n")
      == refusal(1, "line 7: DEBRIS has no sample at time 120.000000, as others do")
  })
}

// The result is the same from a named file and from a pipe.
fn result_for(contents: Str) -> CommandResult {
  write_file("in", contents)
  named = run_command("in")
  expect run_command("", input: contents) == named
  named
}

test "input that stops in the middle of a line is refused, whatever that line holds"
    with scenarios {
  with_tool(() => {
    (contents, line) = each(
      (tracks.trim_suffix("5\n"), 5),
      (tracks.trim_suffix("\n"), 5),
      (tracks.replace("\n", "\r\n").trim_suffix("\n"), 5),
      (tracks + "\n120,DEB", 7),
      (tracks + "0,ISS,1,2,3", 6),
      (tracks + "  ", 6),
      (tracks + "\r", 6),
      ("time,object,x,y,z", 1),
      ("time,obj", 1),
      ("\u{feff}", 1),
    )

    expect result_for(contents)
      == refusal(1, "line {line}: no line ending, so the input may have been cut short")
  })
}

test "a mistake before an unfinished line is the one that's reported" with scenarios {
  with_tool(() => {
    expect result_for("time,object,x,y,z\n0,ISS,6778,-225,0\n0,ISS,6778,-225,0\n60,ISS,6778,22")
      == refusal(1, "line 3: ISS already has a sample at this time")
  })
}

test "the last line may be blank, if it has its ending" with scenarios {
  with_tool(() => {
    expect result_for(tracks.replace("\n", "\r\n") + "  \r\n")
      == CommandResult { stdout: one_encounter }
  })
}

test "an object that can't be screened gets a warning" with scenarios {
  with_tool(() => {
    expect run_command("", input: tracks + "60,NEW,6778,225,0\n") == CommandResult {
      stdout: one_encounter,
      stderr: "close-pass: warning: NEW has only one sample, so it wasn't screened\n",
    }
  })
}

test "wrong options and missing files exit with 2" with scenarios {
  with_tool(() => {
    expect run_command("x") == refusal(2, "\"x\": no such file or folder")
    for options in ["-d -1", "-d far", "-d 10000000000", "--cell 0"] {
      expect run_command("in {options}").exit_code == 2
    }
  })
}

test "a reader that goes away means that output was lost" with scenarios {
  with_tool(() => {
    process = start_command("in")
    process.close_output()
    expect process.wait_for_exit(1m) == 3
  })
}

test "a file that's written to while it's read gives no partial list" with scenarios {
  with_tool(() => {
    // The spaces make it large enough to be read in shares.
    whole = tracks.replace("60,ISS", " ".repeat(each(0, 2 << 20)) + "60,ISS")
    unfinished = each(whole[..whole.size - 2], whole.replace(",225\n", ",000\n"))
    var results = List<CommandResult>()
    for operation in 1..=12 {
      write_file("in", unfinished)
      (result, written) = sim.pause_at_file_operation(
        operation,
        1m,
        () => run_command("in"),
        _ => write_file("in", whole),
      )

      if written is not none { results.push(result) }
    }

    // The last operation may be the one that closes the file, when it's too late to notice.
    expect results[..results.size - 1].chunks_by(result => result).map(same => same[0]) == [
      CommandResult { stdout: one_encounter },
      refusal(2, "\"in\": it has changed since it was read"),
    ]
  })
}
