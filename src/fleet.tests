// Reads a fleet's file by itself, and then runs the command with --fleet.
import sim
import server/scenarios { CommandResult, run_command, write_file }
import ./examples { csv_of, fleet_in }
import ./lines { BadInput }
import ./main {
  fleet_result, listing_of, nothing_screened, one_encounter, refusal, tracks, warned, with_tool,
}

const header = "time,object,x,y,z\n"

test "each fleet object has its own times, up to 600 s apart" {
  contents = header + "-5,b,1,2,3\n0, a ,0,0,0\n\n0,b,4e0,5,6\n600,a,0,0,0\n9000,c,0,0,0\n"
  fleet = fleet_in(each(contents, "\u{feff}" + contents.replace("\n", "\r\n")))
  expect List.filled_by(3, object => fleet.names.text(u32(object))) == ["b", "a", "c"]
  expect fleet.tracks.map(track => track.knots.map(knot => knot.time))
    == [[-5_000_000, 0], [0, 600_000_000], [9_000_000_000]]
  expect fleet.tracks[0].knots.map(knot => knot.position.x) == [1_000_000, 4_000_000]
}

test "a mistake in the fleet gives its line" {
  (rows, line, message) = each(
    (
      "0,a,0,0,0\n300,b,0,0,0\n600.000001,a,0,0,0\n",
      4,
      "this sample of a is more than 600 s after its previous one",
    ),
    ("1,a,0,0,0\n0,b,0,0,0\n", 3, "the time goes backward, and samples have to be sorted by time"),
    ("0,a,0,0,0\n\n0,a,0,0,0\n", 4, "a already has a sample at this time"),
    ("0,\"a\",0,0,0\n", 2, "an object needs a name, in UTF-8 with no quotes or control characters"),
    ("0,a,0,1e10,0\n0,a", 2, "y isn't between -1e10 and 1e10"),
    ("0,a,0,0\n", 2, "expected five fields: time,object,x,y,z"),
  )

  expect fleet_in(header + rows) fails BadInput { line, message, is_cut_short: false }
}

test "the fleet's header has to be there, and every line has to end" {
  expect fleet_in(each("", "0,a,0,0,0\n", "\n" + header)) fails BadInput.empty()
  expect fleet_in(header + each("0,a,0,0,0", "0,a", " ")) fails BadInput.cut_short(2)
}

test "only the fleet's encounters are listed, and it doesn't meet its own old tracks"
    with scenarios {
  with_tool(() => {
    own = "-10,SAT,6778,-300,0 70,SAT,6778,300,0"
    catalog = "0,DEBRIS,6779.2,0,-225 0,SAT,6778.5,-225,0 0,ROCK,8000,0,0 0,STONE,8001,0,0 "
      + "60,DEBRIS,6779.2,0,225 60,SAT,6778.5,225,0 60,ROCK,8000,0,0 60,STONE,8001,0,0"
    expect fleet_result(own, catalog) == listing_of(["30.000000,DEBRIS,SAT,1.200000"])
  })
}

test "one fleet object gets just its own encounter, from a catalog with a parked crowd"
    with scenarios {
  with_tool(() => {
    frames = [(0, -225), (60, 225)].map(((time, z)) => {
      var samples = List.filled_by(140, k => "{time},P{k},0,0,0")
      samples.insert(70, "{time},HIT,7002,0,{z} {time},NEAR,7005.000001,0,{z}")
      samples.join(" ")
    })

    expect fleet_result("-20,SAT,7000,-375,0 100,SAT,7000,525,0", frames.join(" "))
      == listing_of(["30.000000,HIT,SAT,2.000000"])
  })
}

test "two fleet objects meet, and one is only screened while it has samples" with scenarios {
  with_tool(() => {
    own = "0,ONE,7000,0,0 30,TWO,7000,-3,1 230,TWO,7000,3,1 600,ONE,7000,0,0"
    catalog = "0,FAR,9000,0,0 0,TWO,7000,0,0.1 60,FAR,9000,0,0 60,TWO,7000,0,0.1 120,FAR,9000,0,0 "
      + "120,TWO,7000,0,0.1 180,FAR,9000,0,0 180,TWO,7000,0,0.1 240,FAR,9000,0,0 "
      + "240,TWO,7000,0,0.1"
    expect fleet_result(own, catalog) == warned(
      ["130.000000,ONE,TWO,1.000000"],
      ["TWO was only screened from 60.000000 to 180.000000"],
    )
  })
}

test "three samples are fitted with a parabola" with scenarios {
  with_tool(() => {
    own = "-30,SAT,9,0,0 20,SAT,4,0,0 90,SAT,81,0,0"
    catalog = "0,A,-1,0,0 0,B,18,2,0 60,A,-1,0,0 60,B,18,2,0"
    expect fleet_result(own, catalog)
      == listing_of(["0.000000,A,SAT,1.000000", "30.000000,B,SAT,2.000000"])
  })
}

test "a long track is fitted through its eight nearest samples" with scenarios {
  with_tool(() => {
    own = "0,SAT,2.048,0,0 10,SAT,2.048,0,0 20,SAT,0,0,0 30,SAT,0,0,0 40,SAT,0,0,0 50,SAT,0,0,0 "
      + "60,SAT,0,0,0 70,SAT,2.048,0,0 80,SAT,0,0,0 90,SAT,2.048,0,0 100,SAT,2.048,0,0 "
      + "110,SAT,0,0,0"
    catalog = "5,P,0,0,0 5,Q,0,1000000,0 5,R,0,1000000,0 55,P,0,1000000,0 55,Q,0,0,0 "
      + "55,R,0,1000000,0 105,P,0,1000000,0 105,Q,0,1000000,0 105,R,0,0,0"
    expect fleet_result(own, catalog) == listing_of([
      "5.000000,P,SAT,3.465000", "55.000000,Q,SAT,0.250000", "105.000000,R,SAT,2.145000",
    ])
  })
}

test "a fit's half goes away from zero, and one position isn't enough" with scenarios {
  with_tool(() => {
    own = "-60,DOWN,0,0,0 -60,UP,0,100,0 60,DOWN,-0.000001,0,0 60,UP,0.000001,100,0 "
      + "60,LATE,1,0,0 100,LATE,1,0,0"
    catalog = "0,A,1,0,0 0,B,-1,100,0 60,A,1,0,0 60,B,-1,100,0"
    expect fleet_result(own, catalog, "-d 2") == warned(
      ["0.000000,A,DOWN,1.000001", "0.000000,B,UP,1.000001"],
      ["LATE covers no step of the catalog, so it wasn't screened"],
    )
  })
}

test "a fit that's too large names its object, even at the catalog's only time" with scenarios {
  with_tool(() => {
    expect fleet_result(
      "0,SAT,0,0,0 0.000001,SAT,0,999,0 600,SAT,0,0,0",
      each("60,a,0,0,0", "0,a,0,0,0 60,a,0,0,0"),
    ) == refusal(1, "the fitted position of SAT at time 60.000000 isn't between -1e10 and 1e10")
  })
}

test "a fit that's too large in the middle of the catalog gives no list" with scenarios {
  with_tool(() => {
    expect fleet_result(
      "0,SAT,7000,0,0 0.000001,SAT,7000,500,0 600,SAT,7000,0,0",
      "0,X,7000,1,0 300,X,7000,1,0 600,X,7000,1,0",
    ) == refusal(1, "the fitted position of SAT at time 300.000000 isn't between -1e10 and 1e10")
  })
}

test "a fleet that covers no step gives no all-clear" with scenarios {
  with_tool(() => {
    own = "10,SAT,6778,-150,0 70,SAT,6778,300,0"
    catalog = "0,DEBRIS,6779.2,0,-225 60,DEBRIS,6779.2,0,225"
    expect fleet_result(own, catalog) == nothing_screened()
  })
}

test "an empty fleet or catalog gives no all-clear, though a mistake is reported first"
    with scenarios {
  with_tool(() => {
    (own, catalog) =
      each(("", "0,a,0,0,0 1,a,0,0,0"), ("0,b,0,0,0 1,b,0,0,0", each("", "0,a,0,0,0")))
    expect fleet_result(own, catalog) == nothing_screened()
    expect fleet_result("", "0,a,0,y,0") == refusal(1, "line 2: y isn't a number")
  })
}

test "a mistake in the fleet goes before one in the catalog" with scenarios {
  with_tool(() => {
    own = "0,SAT,7000,0,0 600,SAT,7000,0,0 900,OTHER,8000,0,0 1200.000001,SAT,7000,0,0"
    catalog = "0,ROCK,oops,0,0"
    expect fleet_result(own, catalog)
      == refusal(1, "fleet line 5: this sample of SAT is more than 600 s after its previous one")
  })
}

test "a mistake in the fleet goes before a catalog that's missing" with scenarios {
  with_tool(() => {
    own = csv_of("0,SAT,7001,0,0  60,SAT,7001,0,0 60,SAT,7001,0,0")
    write_file("fleet", "\u{feff}" + own.replace("\n", "\r\n"))
    expect run_command("--fleet fleet missing.csv")
      == refusal(1, "fleet line 5: SAT already has a sample at this time")
  })
}

test "a fleet that stops in the middle of a line is refused" with scenarios {
  with_tool(() => {
    write_file("fleet", "time,object,x,y,z\n-10,SAT,6778,-300,0\n70,SAT,6778,30")
    expect run_command(
      "--fleet fleet",
      input: csv_of("0,DEBRIS,6779.2,0,-225 60,DEBRIS,6779.2,0,225"),
    ) == refusal(1, "fleet line 3: no line ending, so the input may have been cut short")
  })
}

test "a catalog object can't skip a time, even if the fleet replaces it" with scenarios {
  with_tool(() => {
    catalog = "0,X,7000,0,0 0,SAT,7001,0,0 60,X,7000,0,0 120,X,7000,0,0 120,SAT,7001,0,0"
    expect fleet_result("0,SAT,7001,0,0 120,SAT,7001,0,0", catalog)
      == refusal(1, "line 6: SAT has no sample at time 60.000000, as others do")
  })
}

test "a fleet that's missing or a dash exits with 2" with scenarios {
  with_tool(() => {
    expect run_command("in --fleet x") == refusal(2, "\"x\": no such file or folder")
    for options in ["--fleet -", "--fleet=-", "--fleet"] {
      result = run_command("in {options}", input: tracks)
      expect result.exit_code == 2 and result.stdout == "" and result.stderr.contains("--fleet")
    }
  })
}

test "a fleet that's written to while it's read gives no list" with scenarios {
  with_tool(() => {
    unfinished = each(tracks[..tracks.size - 2], tracks.replace(",225\n", ",000\n"))
    var results = List<CommandResult>()
    for operation in 1..=12 {
      write_file("fleet", unfinished)
      (result, written) = sim.pause_at_file_operation(
        operation,
        1m,
        () => run_command("--fleet fleet", input: tracks),
        _ => write_file("fleet", tracks),
      )

      if written is not none { results.push(result) }
    }

    expect results[..results.size - 1].chunks_by(result => result).map(same => same[0])
      == [one_encounter(), refusal(2, "\"fleet\": it has changed since it was read")]
  })
}
