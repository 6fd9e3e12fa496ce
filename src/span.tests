// Runs the command with --from and --to.
import server/scenarios { run_command }
import ./examples { csv_of }
import ./main {
  fleet_result, listing_of, not_covered, nothing_screened, refusal, result_for, tracks, warned,
  with_tool,
}

// A and B meet in the middle of each step, and A and C a quarter of the way into the second.
fn three_steps(start: Int) -> Text {
  steps = List.filled_by(4, k => {
    (time, y, z) = (start + 60 * k, k % 2 * 450 - 225, 400 * k - 500)
    "{time},A,7000,0,0 {time},B,7001.2,{y},0 {time},C,6997,0,{z}"
  })

  csv_of(steps.join(" "))
}

test "only the encounters in the span are listed" with scenarios {
  with_tool(() => {
    day = three_steps(0)
    expect result_for(day, "--from 60 --to 120")
      == listing_of(["75.000000,A,C,3.000000", "90.000000,A,B,1.200000"])
    expect result_for(day, "--from 80.5")
      == listing_of(["90.000000,A,B,1.200000", "150.000000,A,B,1.200000"])
    expect result_for(day, "--to 60") == listing_of(["30.000000,A,B,1.200000"])
    expect result_for(day, "--from 0 --to 20") == listing_of([])
    expect result_for(day, "--from 0 --to 180") == result_for(day)
    expect result_for(three_steps(-180), "--from -150 --to -90") == listing_of([
      "-150.000000,A,B,1.200000", "-105.000000,A,C,3.000000", "-90.000000,A,B,1.200000",
    ])
  })
}

test "an encounter that's closest outside the span isn't listed" with scenarios {
  with_tool(() => {
    for options in ["--from 30.2", "--to 29.8", "--from 29.8 --to 29.8"] {
      expect result_for(tracks, options) == listing_of([])
    }
  })
}

test "a pair that's in range throughout the span isn't listed if it's closest outside it"
    with scenarios {
  with_tool(() => {
    slow = csv_of("0,A,7000,0,0 0,B,7000.1,-4,0 60,A,7000,0,0 60,B,7000.1,4,0")
    expect result_for(slow, "--to 10") == listing_of([])
    expect result_for(slow, "--from 10 --to 50") == listing_of(["30.000000,A,B,0.100000"])
    expect result_for(slow, "--from 50") == listing_of([])
  })
}

test "an encounter that began before the span is listed just if it's closest in it" with scenarios {
  with_tool(() => {
    // B is closest after the span, D in it, and F before it.
    day = csv_of(
      "0,A,7000,0,0 0,B,7004,0,0 0,C,8000,0,0 0,D,8001.5,-3,0 0,E,9000,0,0 0,F,9001,-2,0 "
        + "60,A,7000,0,0 60,B,7003,0,0 60,C,8000,0,0 60,D,8001.5,-1,0 60,E,9000,0,0 60,F,9001,2,0 "
        + "120,A,7000,0,0 120,B,7002,0,0 120,C,8000,0,0 120,D,8001.5,1,0 120,E,9000,0,0 "
        + "120,F,9003,-2,0 180,A,7000,0,0 180,B,7001,0,0 180,C,8000,0,0 180,D,8001.5,3,0 "
        + "180,E,9000,0,0 180,F,9003,-20,0"
    )

    expect result_for(day, "--from 60 --to 120") == listing_of(["90.000000,C,D,1.500000"])
  })
}

test "it's the printed time that has to be in the span" with scenarios {
  with_tool(() => {
    // B is closest 0.4 microseconds before 30 s, D as long after, F twice as long, and H at 0 s.
    day = csv_of(
      "0,A,7000,0,0 0,B,7001,-224.999997,0 0,C,8000,0,0 0,D,8002,-225.000003,0 0,E,9000,0,0 "
        + "0,F,9003,-225.000006,0 0,G,10000,0,0 0,H,10004,0,0 60,A,7000,0,0 60,B,7001,225.000003,0 "
        + "60,C,8000,0,0 60,D,8002,224.999997,0 60,E,9000,0,0 60,F,9003,224.999994,0 "
        + "60,G,10000,0,0 60,H,10004,0,0"
    )

    expect result_for(day, "--from 30 --to 30")
      == listing_of(["30.000000,A,B,1.000000", "30.000000,C,D,2.000000"])
  })
}

test "a fleet's encounter that's closest before the span isn't listed" with scenarios {
  with_tool(() => {
    catalog = [0, 60, 120, 180].map(t => "{t},D,7001,0,0 {t},E,7002,-2,0").join(" ")
    expect fleet_result("-20,SAT,7000,-3,0 230,SAT,7000,2,0", catalog, "--from 100")
      == listing_of(["130.000000,D,SAT,1.000000"])
  })
}

test "a wrong span exits with 2, whatever the input" with scenarios {
  with_tool(() => {
    expect result_for(three_steps(0), "--from 120 --to 60")
      == refusal(2, "--from is later than --to (see --help)")
    for time in ["noon", "0.0000001", "1e-7", "10000000000", "-10000000000", "1e30", "nan"] {
      for option in ["--from", "--to"] {
        result = result_for("oops", "{option} {time}")
        expect result.exit_code == 2 and result.stdout == "" and result.stderr.contains(option)
      }
    }
  })
}

test "the help describes both ends of the span" with scenarios {
  with_tool(() => {
    help = run_command("--help").stdout
    expect help.contains("--from T") and help.contains("--to T")
  })
}

test "a span that the input doesn't cover gives no list and no warnings" with scenarios {
  with_tool(() => {
    options = each(
      "--to 180.000001",
      "--from 180.000001",
      "--from -0.000001",
      "--to -0.000001",
      "--from -9999999999.999999",
      "--from 60 --to 9999999999.999999",
    )
    expect result_for(three_steps(0) + "180,NEW,0,0,0\n", options) == not_covered()
  })
}

test "no samples cover no span, and one covers just its own time" with scenarios {
  with_tool(() => {
    for options in ["--from 0", "--to 0", "--from 0 --to 0"] {
      expect result_for(csv_of(""), options) == not_covered()
      expect result_for(csv_of("1,a,0,0,0"), options) == not_covered()
      expect result_for(csv_of("0,a,0,0,0"), options)
        == warned([], ["a has only one sample, so it wasn't screened"])
    }
  })
}

test "a mistake outside the span is reported, even if the span isn't covered" with scenarios {
  with_tool(() => {
    options = each("--to 60", "--from 999")
    expect result_for(three_steps(0).replace(",700\n", ",x\n"), options)
      == refusal(1, "line 13: z isn't a number")
    expect fleet_result("0,b,0,0,0 1,b,0,0,0", "0,a,0,0,0 60,a,0,0,0", options)
      == nothing_screened()
    expect fleet_result(
      "0,SAT,0,0,0 60,SAT,0,0,0 60.000001,SAT,0,999,0 600,SAT,0,0,0",
      "0,a,0,0,0 60,a,0,0,0 120,a,0,0,0",
      options,
    ) == refusal(1, "the fitted position of SAT at time 120.000000 isn't between -1e10 and 1e10")
  })
}

test "a fleet's fit and warnings don't depend on the span, which the catalog has to cover"
    with scenarios {
  with_tool(() => {
    own = "-10,S,7000,-590,0 50,S,7000,-350,0 130,S,7000,1090,0"
    catalog =
      [0, 60, 120, 180].map(t => "{t},D,7002,30,0 {t},E,7001,-420,0 {t},F,7003,30,0").join(" ")
    warnings: List<Text> = ["S was only screened from 0.000000 to 120.000000"]
    expect fleet_result(own, catalog, "--from 60 --to 100")
      == warned(["75.000000,D,S,2.000000", "75.000000,F,S,3.000000"], warnings)

    expect fleet_result(own, catalog, "--from 150") == warned([], warnings)
    expect fleet_result(own, catalog, "--from -10") == not_covered()
  })
}
