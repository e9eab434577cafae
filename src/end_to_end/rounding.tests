// Tests what a script's rounded numbers do to its answer.
import server/scenarios { CommandResult, run_command }
import ../main { flat_table, setup_of, two_regions, unit_beam, with_files }

test "the last tilt of a range with a rounded step can be the one to blame" with scenarios {
  cell = "region cell circle at 0, 0 radius 0.2 budget 91"
  setup = setup_of("beam diameter 1 rate 2", cell, flat_table)
  with_files(`for a from -60 to 60 step 120 / 45 { tilt a; expose 1 }`, setup, () => {
    expect run_command("check s.tilt s.setup --no-peaks") == CommandResult {
      exit_code: 1,
      stdout: """
        s.tilt:1:46: region cell first exceeds its budget of 91 e/Å²
            1 | for a from -60 to 60 step 120 / 45 \{ tilt a; expose 1 }
            in iteration 46 of `for` (a = 60) at s.tilt:1:1
          That's exposure 46, or action 92: expose 1 s at (0, 0), tilt 60°.
          It brings the point (0, 0) to 92 e/Å²:
            92 from 46 exposures aimed at (0, 0), in cell

        region  budget  result
        cell        91  over budget from exposure 46

        OVERDOSE: 1 region goes over budget in 46 exposures.

        """,
    }
  })
}

test "a duration that's rounded up can take a region over its budget" with scenarios {
  script = `repeat 41 { expose 130 / 41 }`
  regions = "region pore rectangle from 0, 0 to 0, 0 budget 130"
  with_files(script, setup_of(unit_beam, regions, flat_table), () => {
    expect run_command("check s.tilt s.setup") == CommandResult {
      exit_code: 1,
      stdout: """
        s.tilt:1:13: region pore first exceeds its budget of 130 e/Å²
            1 | repeat 41 \{ expose 130 / 41 }
            in iteration 41 of `repeat` at s.tilt:1:1
          That's exposure 41, or action 41: expose 3.170732 s at (0, 0), tilt 0°.
          It brings the point (0, 0) to 130.000012 e/Å²:
            130.000012 from 41 exposures aimed at (0, 0), in pore

        region  budget        peak  peak at  result
        pore       130  130.000012  (0, 0)   over budget from exposure 41

        OVERDOSE: 1 region goes over budget in 41 exposures.

        """,
    }
  })
}

test "a rounded step can miss a branch" with scenarios {
  script = """
    for a from -60 to 60 step 120 / 18 \{
      if a == 0 \{ expose 11 } else if abs(a) < 1 \{ tilt a }
    }
    """
  with_files(script, two_regions, () => {
    expect run_command("expand s.tilt") == CommandResult {
      stdout: """
             1  2:48    tilt to 0.000003°

        """,
    }
  })
}
