// Tests the `expand` command.
import server/scenarios { CommandResult, run_command }
import ../main { two_regions, with_files }

test "expand lists each move and exposure with its statement" with scenarios {
  with_files("move 1, -2\ntilt 30; expose 0.5\n", two_regions, () => {
    expect run_command("expand s.tilt") == CommandResult {
      stdout: """
             1  1:1     move to (1, -2)
             2  2:1     tilt to 30°
             3  2:10    expose 0.5 s at (1, -2), tilt 30°

        """,
    }
  })
}

test "expand lists each switch, and the beam of each exposure after the first" with scenarios {
  script = """
    let beam = 2
    proc aim() \{ beam focus }
    expose 1
    aim()
    expose beam
    beam = 3
    if true \{ beam view }
    beam view
    shift 1, 0
    expose beam
    """
  with_files(script, two_regions, () => {
    expect run_command("expand s.tilt") == CommandResult {
      stdout: """
             1  3:1     expose 1 s at (0, 0), tilt 0°
             2  2:14    switch to beam focus
             3  5:1     expose 2 s at (0, 0), tilt 0°, beam focus
             4  7:11    switch to beam view
             5  8:1     switch to beam view
             6  9:1     move to (1, 0)
             7  10:1    expose 3 s at (1, 0), tilt 0°, beam view

        """,
    }
  })
}

test "expand lists what came before an error, and exits with 3" with scenarios {
  with_files("tilt 1\ntilt 91\ntilt 2", two_regions, () => {
    expect run_command("expand s.tilt") == CommandResult {
      exit_code: 3,
      stdout: "     1  1:1     tilt to 1°\n",
      stderr: "s.tilt:2:1: a tilt must be from -90° to 90°, but this is 91°\n",
    }
  })
}

test "a runaway is stopped, with the loops that it was in" with scenarios {
  with_files("for a in 5, 7 \{\n  while a == 7 \{ repeat 1 \{} }\n}", two_regions, () => {
    expect run_command("expand s.tilt --max-steps 100") == CommandResult {
      exit_code: 3,
      stderr: """
        s.tilt:2:18: runaway script: it used up its steps (--max-steps allows more)
            in iteration 1 of `repeat` at s.tilt:2:18
            in iteration 13 of `while` at s.tilt:2:3
            in iteration 2 of `for` (a = 7) at s.tilt:1:1

        """,
    }
  })
}

test "a runaway recursion's calls are shown in brief" with scenarios {
  with_files(`proc f(n) { f(n + 1) }; f(1)`, two_regions, () => {
    result = run_command("expand s.tilt")
    lines = result.stderr.lines()
    expect result.exit_code == 3 and lines.size == 22
    expect lines[1] == "    in f(n = 2000), called at s.tilt:1:13"
    expect lines[11] == "    ... and 1980 more ..."
    expect lines[21] == "    in f(n = 1), called at s.tilt:1:25"
  })
}
