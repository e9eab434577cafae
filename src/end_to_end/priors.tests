// Tests the report on regions that have a prior dose.
import server/scenarios { CommandResult, run_command }
import ../main { one_beam, pore, setup_of, with_files }

test "a prior of 0 changes nothing, and `prior` can still be a name" with scenarios {
  regions = """
    region prior rectangle from 0, 0 to 0, 0 budget 6 prior 0
    region far circle at 5, 0 radius 1 budget 1 prior 0
    """
  with_files("let prior = 2\nexpose prior\n", setup_of(one_beam, regions), () => {
    expect run_command("check s.tilt s.setup") == CommandResult {
      stdout: """
        region  budget  peak  peak at  result
        prior        6     6  (0, 0)   within budget
        far          1     0  -        never dosed

        SAFE: no region exceeds its budget in 1 exposure.

        """,
    }
  })
}

test "an overdose's total includes the prior, which has its own line" with scenarios {
  with_files("expose 1", setup_of(one_beam, "{pore} prior 7"), () => {
    expect run_command("check s.tilt s.setup").stdout.lines()[3..7] == [
      "  It brings the point (0, 0) to 10 e/Å²:",
      "    3 from 1 exposure aimed at (0, 0), in pore",
      "    7 from before the script",
      "",
    ]
  })
}

test "a prior counts for its own region alone, and gets a column" with scenarios {
  regions = """
    region pore rectangle from 0, 0 to 0, 0 budget 10 prior 4.5
    region same rectangle from 0, 0 to 0, 0 budget 10
    """
  with_files(`repeat 3 { expose 1 }`, setup_of(one_beam, regions), () => {
    expect run_command("check s.tilt s.setup") == CommandResult {
      exit_code: 1,
      stdout: """
        s.tilt:1:12: region pore first exceeds its budget of 10 e/Å²
            1 | repeat 3 \{ expose 1 }
            in iteration 2 of `repeat` at s.tilt:1:1
          That's exposure 2, or action 2: expose 1 s at (0, 0), tilt 0°.
          It brings the point (0, 0) to 10.5 e/Å²:
            6 from 2 exposures aimed at (0, 0), in pore
            4.5 from before the script

        region  budget  prior  peak  peak at  result
        pore        10    4.5  13.5  (0, 0)   over budget from exposure 2
        same        10      0     9  (0, 0)   within budget

        OVERDOSE: 1 region goes over budget in 3 exposures.

        """,
    }
  })
}

test "a peak includes the prior, and is the prior where the script gave nothing" with scenarios {
  regions = """
    region pore rectangle from 0, 0 to 0, 0 budget 10 prior 4
    region next rectangle from 0, 1 to 0, 1 budget 10 prior 0.25
    region mapped circle at 5, 0 radius 1 budget 10 prior 2
    region fresh circle at 5, 0 radius 2 budget 1
    """
  with_files(`for a in 0, 60, -60 { tilt a; expose 1 }`, setup_of(one_beam, regions), () => {
    expect run_command("check s.tilt s.setup") == CommandResult {
      stdout: """
        region  budget  prior  peak  peak at  result
        pore        10      4    10  (0, 0)   within budget
        next        10   0.25  3.25  (0, 1)   within budget
        mapped      10      2     2  -        within budget
        fresh        1      0     0  -        never dosed

        SAFE: no region exceeds its budget in 3 exposures.

        """,
    }
  })
}

test "a prior's line follows all the shares, and it belongs to no beam" with scenarios {
  script = "beam view; expose 1\nbeam record\nrepeat 6 \{ expose 1; shift 0.1, 0 }"
  beams = "beam view diameter 12 rate 0.05\nbeam record diameter 1.2 rate 3"
  setup = setup_of(beams, "region pore rectangle from 0, 0 to 0, 0 budget 38 prior 20")
  with_files(script, setup, () => {
    expect run_command("check s.tilt s.setup") == CommandResult {
      exit_code: 1,
      stdout: """
        s.tilt:3:12: region pore first exceeds its budget of 38 e/Å²
            3 | repeat 6 \{ expose 1; shift 0.1, 0 }
            in iteration 6 of `repeat` at s.tilt:3:1
          That's exposure 7, or action 14: expose 1 s at (0.5, 0), tilt 0°, beam record.
          It brings the point (0, 0) to 38.05 e/Å²:
            3 from 1 exposure of beam record aimed at (0, 0), in pore
            3 from 1 exposure of beam record aimed at (0.1, 0), in no region
            3 from 1 exposure of beam record aimed at (0.2, 0), in no region
            3 from 1 exposure of beam record aimed at (0.3, 0), in no region
            3 from 1 exposure of beam record aimed at (0.4, 0), in no region
            3.05 from 2 exposures aimed elsewhere
            20 from before the script
          By beam: record 18, view 0.05

        region  budget  prior   peak  view  record  peak at  result
        pore        38     20  38.05  0.05      18  (0, 0)   over budget from exposure 7

        OVERDOSE: 1 region goes over budget in 7 exposures.

        """,
    }
  })
}

test "--no-peaks keeps the priors' column" with scenarios {
  regions = """
    region pore circle at 0, 0 radius 0.4 budget 3.000001 prior 0.000001
    region cell rectangle from -1, -1 to 1, 1 budget 130 prior 127
    """
  with_files("expose 1", setup_of(one_beam, regions), () => {
    expect run_command("--no-peaks check s.tilt s.setup") == CommandResult {
      stdout: """
        region    budget     prior  result
        pore    3.000001  0.000001  within budget
        cell         130       127  within budget

        SAFE: no region exceeds its budget in 1 exposure.

        """,
    }
  })
}

test "a stopped script's search counts the priors too" with scenarios {
  regions = """
    region pore rectangle from 0, 0 to 0, 0 budget 5 prior 0.500001
    region next rectangle from 0, 1 to 0, 1 budget 5 prior 3.5
    region mapped circle at 5, 0 radius 1 budget 5 prior 2
    """
  with_files(`for a in 0, 60, 70 { tilt a; expose 1 }`, setup_of(one_beam, regions), () => {
    expect run_command("check s.tilt s.setup") == CommandResult {
      exit_code: 1,
      stdout: """
        s.tilt:1:30: region pore first exceeds its budget of 5 e/Å²
            1 | for a in 0, 60, 70 \{ tilt a; expose 1 }
            in iteration 2 of `for` (a = 60) at s.tilt:1:1
          That's exposure 2, or action 4: expose 1 s at (0, 0), tilt 60°.
          It brings the point (0, 0) to 5.000001 e/Å²:
            4.5 from 2 exposures aimed at (0, 0), in pore
            0.500001 from before the script

        s.tilt:1:30: this exposure is at 70°, which the tilt table doesn't reach
            in iteration 3 of `for` (a = 70) at s.tilt:1:1

        region  budget     prior  result
        pore         5  0.500001  over budget from exposure 2
        next         5       3.5  unknown
        mapped       5         2  unknown

        OVERDOSE: 1 region goes over budget, and the script was stopped after 2 exposures.

        """,
    }
  })
}

test "a region that starts over its budget is an overdose, whether or not it's dosed"
    with scenarios {
  regions = "{pore} prior 10\nregion far circle at 5, 0 radius 1 budget 1 prior 1.5"
  with_files("expose 1", setup_of(one_beam, regions), () => {
    expect run_command("check s.tilt s.setup") == CommandResult {
      exit_code: 1,
      stdout: """
        region  budget  prior  peak  peak at  result
        pore         9     10    13  (0, 0)   over budget before the script
        far          1    1.5   1.5  -        over budget before the script

        OVERDOSE: 2 regions go over budget in 1 exposure.

        """,
    }
  })
}

test "a prior above its budget is an overdose even with no exposures" with scenarios {
  regions = """
    region used rectangle from 0, 0 to 0, 0 budget 2 prior 2.000001
    region full rectangle from 5, 0 to 5, 0 budget 2 prior 2
    """
  with_files("", setup_of(one_beam, regions), () => {
    expect run_command("check s.tilt s.setup") == CommandResult {
      exit_code: 1,
      stdout: """
        region  budget     prior      peak  peak at  result
        used         2  2.000001  2.000001  -        over budget before the script
        full         2         2         2  -        within budget

        OVERDOSE: 1 region goes over budget in 0 exposures.

        """,
    }
  })
}
