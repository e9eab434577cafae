// Tests the warning about a coarse tilt table.
import server/scenarios { CommandResult, run_command }
import ../main { one_beam, setup_of, with_files }

test "a coarse tilt table gets a warning, and the script is still safe" with scenarios {
  script = `for a from -60 to 60 step 3 { tilt a; expose 1 }`
  setup = setup_of(one_beam, "region pore rectangle from 0, 0 to 0, 0 budget 95")
  with_files(script, setup, () => {
    expect run_command("check s.tilt s.setup") == CommandResult {
      stdout: """
        s.tilt:1:39: warning: the tilt table has no row between -60° and 0°, so doses may be too low

        region  budget  peak  peak at  result
        pore        95  91.5  (0, 0)   within budget

        SAFE: no region exceeds its budget in 41 exposures.

        """,
    }
  })
}

test "there's no warning on a row, in a gap of 15°, or between rows that change nothing"
    with scenarios {
  script = """
    tilt 40
    for a in -20, 7.5, 15, 60 \{
      tilt a
      beam record; expose 1
      beam focus; expose 0.25
    }
    """
  setup = """
    beam record diameter 3 rate 3
    beam focus diameter 0.8 rate 6 offset 0.499999, 0
    tilt -40 stretch 1 multiplier 1
    tilt 0 stretch 1 multiplier 1
    tilt 15 stretch 1.035 multiplier 0.966
    tilt 60 stretch 2 multiplier 0.5
    region edge rectangle from 0, 0 to 0.1, 0 budget 20
    """
  with_files(script, setup, () => {
    expect run_command("check s.tilt s.setup") == CommandResult {
      stdout: """
        region  budget     peak  record   focus  peak at   result
        edge        20  15.5205  10.347  5.1735  (0.1, 0)  within budget

        SAFE: no region exceeds its budget in 8 exposures.

        """,
    }
  })
}

test "the warning names the first such exposure, wherever it's aimed, just before the table"
    with scenarios {
  script = "expose 1\nmove 9, 0; tilt 0.000001; expose 0\ntilt -30; expose 1\ntilt 70; expose 1\n"
  setup = """
    beam diameter 1.2 rate 3
    tilt -60 stretch 2 multiplier 0.5
    tilt 0 stretch 1 multiplier 0.9
    tilt 15.000001 stretch 1 multiplier 0.9
    region pore rectangle from 0, 0 to 0, 0 budget 2
    """
  with_files(script, setup, () => {
    expect run_command("check s.tilt s.setup") == CommandResult {
      exit_code: 1,
      stdout: """
        s.tilt:1:1: region pore first exceeds its budget of 2 e/Å²
            1 | expose 1
          That's exposure 1, or action 1: expose 1 s at (0, 0), tilt 0°.
          It brings the point (0, 0) to 2.7 e/Å²:
            2.7 from 1 exposure aimed at (0, 0), in pore

        s.tilt:4:10: this exposure is at 70°, which the tilt table doesn't reach

        s.tilt:2:27: warning: the tilt table has no row between 0° and 15.000001°, so doses may be too low

        region  budget  result
        pore         2  over budget from exposure 1

        OVERDOSE: 1 region goes over budget, and the script was stopped after 3 exposures.

        """,
    }
  })
}
