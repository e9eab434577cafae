// These tests run the real main on a simulated machine.
import server/scenarios { CommandResult, run_command }

fn with_script(script: Str, scene: fn()) {
  scenarios.run(main, autostart: false, files: [("s.tilt", script)], scene)
}

test "expand lists each move and exposure with its statement" with scenarios {
  with_script("move 1, -2\ntilt 30; expose 0.5\n", () => {
    expect run_command("expand s.tilt") == CommandResult {
      stdout: """
             1  1:1     move to (1, -2)
             2  2:1     tilt to 30°
             3  2:10    expose 0.5 s at (1, -2), tilt 30°

        """,
    }
  })
}

test "expand lists what came before an error, and exits with 3" with scenarios {
  with_script("tilt 1\ntilt 91\ntilt 2", () => {
    expect run_command("expand s.tilt") == CommandResult {
      exit_code: 3,
      stdout: "     1  1:1     tilt to 1°\n",
      stderr: "s.tilt:2:1: a tilt must be from -90° to 90°, but this is 91°\n",
    }
  })
}

test "a script that can't be read or parsed exits with 2" with scenarios {
  with_script("expose 1\nmove 1", () => {
    expect run_command("expand s.tilt") == CommandResult {
      exit_code: 2,
      stderr: "s.tilt:2:7: expected `,`, but found the end of the file\n",
    }

    expect run_command("expand x")
      == CommandResult { exit_code: 2, stderr: "tiltcheck: x: no such file or folder\n" }
  })
}

test "a runaway is stopped, with the loops that it was in" with scenarios {
  with_script("for a in 5, 7 \{\n  while a == 7 \{ repeat 1 \{} }\n}", () => {
    expect run_command("expand s.tilt --max-steps 100") == CommandResult {
      exit_code: 3,
      stderr: """
        s.tilt:2:18: runaway script: it used up its steps (--max-steps allows more)
            in iteration 1 of `repeat` at s.tilt:2:18
            in iteration 13 of `while` at s.tilt:2:3
            in iteration 2 of `for` (a = 7) at s.tilt:1:1

        """,
    }
  })
}

test "a runaway recursion's calls are shown in brief" with scenarios {
  with_script(`proc f(n) { f(n + 1) }; f(1)`, () => {
    result = run_command("expand s.tilt")
    lines = result.stderr.lines()
    expect result.exit_code == 3 and lines.size == 22
    expect lines[1] == "    in f(n = 2000), called at s.tilt:1:13"
    expect lines[11] == "    ... and 1980 more ..."
    expect lines[21] == "    in f(n = 1), called at s.tilt:1:25"
  })
}
