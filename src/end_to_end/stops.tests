// Tests the report on a script that was stopped.
import server/scenarios { CommandResult, run_command }
import ../main { flat_table, setup_of, two_regions, unit_beam, with_files }

// Footprints at the first two of these touch in region a, which takes a long search to rule out.
const touching = "move -0.6, -0.8; expose 3; move 0.6, 0.8; expose 3"

test "a stopped script's regions are unknown, and it exits with 3" with scenarios {
  with_files("expose 1; tilt -1; expose 1", two_regions, () => {
    expect run_command("check s.tilt s.setup") == CommandResult {
      exit_code: 3,
      stdout: """
        s.tilt:1:20: this exposure is at -1°, which the tilt table doesn't reach

        region  budget  result
        a            3  unknown
        b            3  unknown

        UNFINISHED: the script was stopped after 1 exposure, so the rest of it is unchecked.

        """,
    }
  })
}

test "a runaway is stopped after 5,000,000 steps by default" with scenarios {
  script = """
    expose 1
    while true \{}
    """
  regions = "region pore rectangle from 0, 0 to 0, 0 budget 10"
  with_files(script, setup_of(unit_beam, regions, flat_table), () => {
    expect run_command("check s.tilt s.setup") == CommandResult {
      exit_code: 3,
      stdout: """
        s.tilt:2:1: runaway script: it used up its steps (--max-steps allows more)
            in iteration 2499999 of `while` at s.tilt:2:1

        region  budget  result
        pore        10  unknown

        UNFINISHED: the script was stopped after 1 exposure, so the rest of it is unchecked.

        """,
    }
  })
}

test "a range that steps away is an error, with the calls and loops around it" with scenarios {
  script = """
    proc sweep(first, last) \{
      for a from first to last step 3 \{ tilt a; expose 100 }
    }
    expose 1
    repeat 2 \{ sweep(60, -60) }
    """
  cell = "region cell circle at 0, 0 radius 0.2 budget 91"
  setup = setup_of("beam diameter 1 rate 2", cell, flat_table)
  with_files(script, setup, () => {
    expect run_command("check s.tilt s.setup") == CommandResult {
      exit_code: 3,
      stdout: """
        s.tilt:2:3: this range steps away from its end
            in sweep(first = 60, last = -60), called at s.tilt:5:12
            in iteration 1 of `repeat` at s.tilt:5:1

        region  budget  result
        cell        91  unknown

        UNFINISHED: the script was stopped after 1 exposure, so the rest of it is unchecked.

        """,
    }
  })
}

test "a runaway whose search is cut short says how far it got" with scenarios {
  with_files(touching + `; while true {}`, two_regions, () => {
    expect run_command("check s.tilt s.setup --max-steps 99 --max-search 1000") == CommandResult {
      exit_code: 3,
      stdout: """
        s.tilt:1:59: runaway script: it used up its steps (--max-steps allows more)
            in iteration 44 of `while` at s.tilt:1:53

        The search for overdoses was cut short (--max-search allows more).

        region  budget  result
        a            3  unknown, searched through 1 exposure
        b            3  unknown

        UNFINISHED: the script was stopped after 2 exposures, and not all of those were checked.

        """,
    }
  })
}

test "an overdose is still reported if the search for the first one is cut short" with scenarios {
  with_files(touching + "; move 0, 0; expose 4; tilt 1 / 0", two_regions, () => {
    result = run_command("check s.tilt s.setup --max-search 1000")
    expect result.exit_code == 1
    expect result.stdout.lines()[5..] == [
      "a            3  over budget by exposure 3, searched through 1 exposure",
      "b            3  unknown",
      "",
      "OVERDOSE: 1 region goes over budget, and the script was stopped after 3 exposures.",
    ]
  })
}

test "a stop, a search that's cut short and a warning come in that order" with scenarios {
  script = """
    move 9, 9; expose 1
    move 0, 0; tilt 30; expose 20
    tilt 1 / 0
    """
  setup = """
    beam diameter 1 rate 1
    tilt 0 stretch 1 multiplier 1
    tilt 60 stretch 2 multiplier 0.5
    region pore rectangle from 0, 0 to 0, 0 budget 10
    region far rectangle from 5, 0 to 5, 0 budget 10
    region used rectangle from 0, 0 to 0, 0 budget 10 prior 11
    """
  with_files(script, setup, () => {
    expect run_command("check s.tilt s.setup --max-search 0") == CommandResult {
      exit_code: 1,
      stdout: """
        s.tilt:3:8: this divides by zero

        The search for overdoses was cut short (--max-search allows more).

        s.tilt:2:21: warning: the tilt table has no row between 0° and 60°, so doses may be too low

        region  budget  prior  result
        pore        10      0  unknown, searched through 1 exposure
        far         10      0  unknown
        used        10     11  over budget before the script

        OVERDOSE: 1 region goes over budget, and the script was stopped after 2 exposures.

        """,
    }
  })
}
