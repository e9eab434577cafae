// Tests the table of regions.
import server/scenarios { CommandResult, run_command }
import ../main { flat_table, one_beam, pore, setup_of, two_regions, unit_beam, with_files }

test "a safe script gets each region's peak, and exits with 0" with scenarios {
  with_files("expose 2.5", two_regions, () => {
    expect run_command("check s.tilt s.setup") == CommandResult {
      stdout: """
        region  budget  peak  peak at  result
        a            3   2.5  (0, 0)   within budget
        b            3     0  -        never dosed

        SAFE: no region exceeds its budget in 1 exposure.

        """,
    }
  })
}

test "a region is never dosed only if it has no prior either" with scenarios {
  script = "expose 0"
  regions = """
    region pore rectangle from 0, 0 to 0, 0 budget 0
    region full rectangle from 0, 0 to 0, 0 budget 2 prior 2
    """
  with_files(script, setup_of(unit_beam, regions, flat_table), () => {
    expect run_command("check s.tilt s.setup") == CommandResult {
      stdout: """
        region  budget  prior  peak  peak at  result
        pore         0      0     0  -        never dosed
        full         2      2     2  -        within budget

        SAFE: no region exceeds its budget in 1 exposure.

        """,
    }
  })
}

test "an exposure counts even if it gives no region any dose" with scenarios {
  with_files(each("expose 0", "move 9, 9; expose 1"), setup_of(one_beam, pore), () => {
    result = run_command("check s.tilt s.setup")
    expect result.exit_code == 0
    expect result.stdout.ends_with("\nSAFE: no region exceeds its budget in 1 exposure.\n")
  })
}

test "--no-peaks leaves the peaks out" with scenarios {
  with_files("expose 4", two_regions, () => {
    result = run_command("check s.tilt s.setup --no-peaks")
    expect result.exit_code == 1
    expect result.stdout.lines()[6..9] == [
      "region  budget  result",
      "a            3  over budget from exposure 1",
      "b            3  within budget",
    ]
  })
}

test "with --no-peaks, a region that the script missed is within budget" with scenarios {
  script = `for x from 0 to 3 { move x, 0; expose 10 }`
  regions = """
    region strip rectangle from -1, -1 to 4, 1 budget 10
    region missed circle at 9, 9 radius 1 budget 10
    """
  with_files(script, setup_of(unit_beam, regions, flat_table), () => {
    expect run_command("check s.tilt s.setup --no-peaks") == CommandResult {
      stdout: """
        region  budget  result
        strip       10  within budget
        missed      10  within budget

        SAFE: no region exceeds its budget in 4 exposures.

        """,
    }
  })
}
