// Runs the command on input that should get warnings.
import random
import server/scenarios { run_command, write_file }
import ./examples { csv_of }
import ./main {
  fleet_result, not_covered, nothing_screened, refusal, result_for, tracks, warned, with_tool,
}
import ./model { millionths }

test "an object that can't be screened gets a warning" with scenarios {
  with_tool(() => {
    expect run_command("", input: tracks + "60,NEW,6778,225,0\n") == warned(
      ["30.000000,DEBRIS,ISS,1.200000"],
      ["NEW has only one sample, so it wasn't screened"],
    )
  })
}

test "the fleet's warnings follow the catalog's, in byte order" with scenarios {
  with_tool(() => {
    write_file(
      "fleet",
      "time,object,x,y,z\n-2,é,0,0,0\n-2,b,0,0,0\n-2,SAT 1,9,0,0\n-1,SAT 1,9,0,0\n",
    )
    warnings: List<Text> = [
      "z has only one sample, so it wasn't screened",
      "SAT 1 was only screened from -2.000000 to -1.000000",
      "b covers no step of the catalog, so it wasn't screened",
      "é covers no step of the catalog, so it wasn't screened",
    ]

    expect run_command(
      "--fleet fleet",
      input: csv_of("-2,b,0,0,0 -1,z,0,0,0 0,SAT,0,0,0 1,SAT,0,0,0"),
    ) == warned([], warnings)
  })
}

test "only the warning of a single sample puts quotes around a name" with scenarios {
  with_tool(() => {
    write_file(
      "fleet",
      csv_of("-1,EVEN,8000,0,0 0,EVEN,8000,0,0")
        + "0,SAT 1,7001,0,0\n1,SAT 1,7001,0,0\n100,EVEN,8000,0,0\n102,SAT 1,7001,0,0\n",
    )

    catalog = csv_of("0,X,7000,0,0 60,X,7000,0,0 661,X,7000,0,0") + "661,SL-16 R/B,9000,0,0\n"
    expect result_for(catalog, "--fleet fleet") == warned(
      ["0.000000,SAT 1,X,1.000000"],
      [
        "\"SL-16 R/B\" has only one sample, so it wasn't screened",
        "EVEN was only screened from 0.000000 to 60.000000",
        "SAT 1 was only screened from 0.000000 to 60.000000",
        "no samples between 60.000000 and 661.000000, so encounters may be missed",
        "SAT 1 has very uneven samples at 1.000000, so its fit may be far off",
      ],
    )
  })
}

test "the sampling's warnings follow the others, and a refused input gets none" with scenarios {
  with_tool(() => {
    own = "0,b,9,0,0 0,a,0,0,0 1,b,9,0,0 101,a,0,0,0 102,a,0,0,0 102,b,9,0,0"
    catalog = "0,x,99,0,0 60,x,99,0,0 661,x,99,0,0 661,z,0,0,0"
    expect fleet_result(own, catalog) == warned(
      [],
      [
        "z has only one sample, so it wasn't screened",
        "a was only screened from 0.000000 to 60.000000",
        "b was only screened from 0.000000 to 60.000000",
        "no samples between 60.000000 and 661.000000, so encounters may be missed",
        "a has very uneven samples at 101.000000, so its fit may be far off",
        "b has very uneven samples at 1.000000, so its fit may be far off",
      ],
    )

    expect fleet_result(own, catalog + " 662,x,y,0,0") == refusal(1, "line 6: x isn't a number")
    expect fleet_result(own, catalog, "--from -1") == not_covered()
    expect fleet_result(own, "0,x,0,0,0") == nothing_screened()
  })
}

test "a gap of over 600 s in the catalog gets a warning, even outside the span" with scenarios {
  with_tool(() => {
    day = csv_of(
      "0,A,7000,0,0 0,B,7001.2,-225,0 60,A,7000,0,0 60,B,7001.2,225,0 660,A,7000,0,0 "
        + "660,B,7001.2,4725,0 1260.000001,A,7000,0,0 1260.000001,B,7001.2,9225,0"
    )

    expect result_for(day, each("", "--to 60")) == warned(
      ["30.000000,A,B,1.200000"],
      ["no samples between 660.000000 and 1260.000001, so encounters may be missed"],
    )
  })
}

test "every long gap gets one warning, in order, even if no track crosses it" (seed: u32)
    with scenarios {
  var rng = random.new(seed), rows = List<Text>()
  var times: List<Int> = [-rng.below(2_000_000_000)]
  for _ in 0..1 + 2 * rng.below(5) {
    step = [1, 599_999_999, 600_000_000, 600_000_001, 1 + rng.below(1 << 48)][rng.below(5)]
    times.push(times[times.size - 1] + step)
  }

  // After each second sample, one track may end and another begin.
  var object = 0
  for at, time in times {
    if at % 2 == 0 and rng.chance(0.5) { object += 1 }
    rows.push("{millionths(time)},n{object},0,0,0")
  }

  span = ["--from", "--to"][rng.below(2)] + " " + millionths(times[rng.below(times.size)])
  with_tool(() => {
    for options in ["", span] {
      expect result_for(csv_of(rows.join(" ")), options) == warned([], model.gap_warnings(times))
    }
  })
}

test "input that's refused gets no warning of its gap" with scenarios {
  with_tool(() => {
    day = csv_of("0,a,0,0,0 601,a,0,0,0")
    expect result_for(day + "602,a,0,y,0\n") == refusal(1, "line 4: y isn't a number")
    expect result_for(day, "--to 602") == not_covered()
    expect fleet_result("0,b,0,0,0 600,b,0,0,0", "0,a,0,0,0 601,a,0,0,0") == nothing_screened()
  })
}

test "a fleet sample that's very close to another gets a warning" with scenarios {
  with_tool(() => {
    // Without its third sample, SAT hits D at 10 s.
    own = "-30,SAT,7000,-225,0 30,SAT,7000,225,0 30.001,SAT,7000.001,225.0075,0 90,SAT,7000,675,0"
    expect fleet_result(own, "0,D,7000,75,0 60,D,7000,75,0")
      == warned([], ["SAT has very uneven samples at 30.000000, so its fit may be far off"])
  })
}

// Each interval is about the last one, or about a hundred times as long or as short.
fn ragged_times(edit rng: random.Rng) -> List<Int> {
  var times: List<Int> = [-rng.below(1_000_000)], interval = 100 * (1 + rng.below(1 << 20))
  for _ in 0..rng.below(7) {
    times.push(times[times.size - 1] + interval)
    near = [interval, interval, interval * 100, interval / 100][rng.below(4)]
    interval = (near + rng.below(3) - 1).clamp(1, 600_000_000)
  }

  times
}

test "each fleet object with very uneven samples gets one warning, in byte order" (seed: u32)
    with scenarios {
  var rng = random.new(seed), warnings = List<Text>()
  var samples: List<(Int, Text)> = [(0, "even"), (1, "even")]
  for name in ["B", "a", "ab", "é"] {
    times = ragged_times(edit rng)
    for time in times { samples.push((time, name)) }
    if model.uneven_warning(name, times) is some(warning) { warnings.push(warning) }
  }

  own = samples.sorted().map(((time, name)) => "{millionths(time)},{name},0,0,0").join(" ")
  with_tool(() => {
    for options in ["-d 5", "--to 0"] {
      result = fleet_result(own, "0,far,99,0,0 0.000001,far,99,0,0", options)
      expect result.exit_code == 0
      expect result.stderr.lines().filter(line => not line.contains("screened")).join("\n")
        == warned([], warnings).stderr.trim()
    }
  })
}
