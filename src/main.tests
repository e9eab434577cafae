// These tests run the real main on a simulated machine.
import server/scenarios { CommandResult, run_command }

// The scene can run commands on the files s.tilt and s.setup.
pub fn with_files(script: Str, setup: Str, scene: fn()) {
  scenarios.run(main, autostart: false, files: [("s.tilt", script), ("s.setup", setup)], scene)
}

pub fn setup_of(beams: Str, regions: Str, tilts: Str = coarse_table) -> Text {
  "{beams}\n{tilts}\n{regions}\n"
}

const coarse_table = """
  tilt -60 stretch 2 multiplier 0.5
  tilt 0 stretch 1 multiplier 1
  tilt 60 stretch 2 multiplier 0.5
  """

pub const flat_table = """
  tilt -60 stretch 1 multiplier 1
  tilt 60 stretch 1 multiplier 1
  """

pub const unit_beam = "beam diameter 1 rate 1"
pub const one_beam = "beam diameter 1.2 rate 3"

pub const three_beams = """
  beam view diameter 12 rate 0.05
  beam focus diameter 0.8 rate 6 offset 1.5, 0
  beam record diameter 1.2 rate 3
  """

pub const pore = "region pore rectangle from 0, 0 to 0, 0 budget 9"

pub const two_regions = """
  beam diameter 2 rate 1
  tilt 0 stretch 1 multiplier 1
  tilt 60 stretch 2 multiplier 0.5
  region a circle at 0, 0 radius 0.4 budget 3
  region b circle at 0, 2 radius 0.4 budget 3
  """

test "expand lists each move and exposure with its statement" with scenarios {
  with_files("move 1, -2\ntilt 30; expose 0.5\n", two_regions, () => {
    expect run_command("expand s.tilt") == CommandResult {
      stdout: """
             1  1:1     move to (1, -2)
             2  2:1     tilt to 30°
             3  2:10    expose 0.5 s at (1, -2), tilt 30°

        """,
    }
  })
}

test "expand lists each switch, and the beam of each exposure after the first" with scenarios {
  script = """
    let beam = 2
    proc aim() \{ beam focus }
    expose 1
    aim()
    expose beam
    beam = 3
    if true \{ beam view }
    beam view
    shift 1, 0
    expose beam
    """
  with_files(script, two_regions, () => {
    expect run_command("expand s.tilt") == CommandResult {
      stdout: """
             1  3:1     expose 1 s at (0, 0), tilt 0°
             2  2:14    switch to beam focus
             3  5:1     expose 2 s at (0, 0), tilt 0°, beam focus
             4  7:11    switch to beam view
             5  8:1     switch to beam view
             6  9:1     move to (1, 0)
             7  10:1    expose 3 s at (1, 0), tilt 0°, beam view

        """,
    }
  })
}

test "expand lists what came before an error, and exits with 3" with scenarios {
  with_files("tilt 1\ntilt 91\ntilt 2", two_regions, () => {
    expect run_command("expand s.tilt") == CommandResult {
      exit_code: 3,
      stdout: "     1  1:1     tilt to 1°\n",
      stderr: "s.tilt:2:1: a tilt must be from -90° to 90°, but this is 91°\n",
    }
  })
}

test "a script that can't be read or parsed exits with 2" with scenarios {
  with_files("expose 1\nmove 1", two_regions, () => {
    expect run_command("expand s.tilt") == CommandResult {
      exit_code: 2,
      stderr: "s.tilt:2:7: expected `,`, but found the end of the file\n",
    }

    expect run_command("expand x")
      == CommandResult { exit_code: 2, stderr: "tiltcheck: x: no such file or folder\n" }
  })
}

test "a runaway is stopped, with the loops that it was in" with scenarios {
  with_files("for a in 5, 7 \{\n  while a == 7 \{ repeat 1 \{} }\n}", two_regions, () => {
    expect run_command("expand s.tilt --max-steps 100") == CommandResult {
      exit_code: 3,
      stderr: """
        s.tilt:2:18: runaway script: it used up its steps (--max-steps allows more)
            in iteration 1 of `repeat` at s.tilt:2:18
            in iteration 13 of `while` at s.tilt:2:3
            in iteration 2 of `for` (a = 7) at s.tilt:1:1

        """,
    }
  })
}

test "a runaway recursion's calls are shown in brief" with scenarios {
  with_files(`proc f(n) { f(n + 1) }; f(1)`, two_regions, () => {
    result = run_command("expand s.tilt")
    lines = result.stderr.lines()
    expect result.exit_code == 3 and lines.size == 22
    expect lines[1] == "    in f(n = 2000), called at s.tilt:1:13"
    expect lines[11] == "    ... and 1980 more ..."
    expect lines[21] == "    in f(n = 1), called at s.tilt:1:25"
  })
}

test "a safe script gets each region's peak, and exits with 0" with scenarios {
  with_files("expose 2.5", two_regions, () => {
    expect run_command("check s.tilt s.setup") == CommandResult {
      stdout: """
        region  budget  peak  peak at  result
        a            3   2.5  (0, 0)   within budget
        b            3     0  -        never dosed

        SAFE: no region exceeds its budget in 1 exposure.

        """,
    }
  })
}

test "--no-peaks leaves the peaks out" with scenarios {
  with_files("expose 4", two_regions, () => {
    result = run_command("check s.tilt s.setup --no-peaks")
    expect result.exit_code == 1
    expect result.stdout.lines()[6..9] == [
      "region  budget  result",
      "a            3  over budget from exposure 1",
      "b            3  within budget",
    ]
  })
}

test "an overdose names its statement, its calls and every loop's iteration" with scenarios {
  script = """
    proc shoot(seconds) \{
      repeat 4 \{ expose seconds / 4 }
    }
    proc visit(y, is_long) \{
      move 0, y
      for pass from 10 to 20 step 10 \{ if is_long \{ shoot(1) } else \{ shoot(0.5) } }
    }
    let round_number = 0
    while round_number < 2 \{
      for y in 0, 2 \{ visit(y, y > 0) }
      round_number = round_number + 1
    }
    """
  with_files(script, two_regions, () => {
    expect run_command("check s.tilt s.setup") == CommandResult {
      exit_code: 1,
      stdout: """
        s.tilt:2:14: region b first exceeds its budget of 3 e/Å²
            2 | repeat 4 \{ expose seconds / 4 }
            in iteration 1 of `repeat` at s.tilt:2:3
            in shoot(seconds = 1), called at s.tilt:6:49
            in iteration 2 of `for` (pass = 20) at s.tilt:6:3
            in visit(y = 2, is_long = true), called at s.tilt:10:19
            in iteration 2 of `for` (y = 2) at s.tilt:10:3
            in iteration 2 of `while` at s.tilt:9:1
          That's exposure 29, or action 33: expose 0.25 s at (0, 2), tilt 0°.
          It brings the point (0, 2) to 3.25 e/Å²:
            3.25 from 13 exposures aimed at (0, 2), in b

        region  budget  peak  peak at  result
        a            3     2  (0, 0)   within budget
        b            3     4  (0, 2)   over budget from exposure 29

        OVERDOSE: 1 region goes over budget in 32 exposures.

        """,
    }
  })
}

test "the report says how much came from shots at a neighbor" with scenarios {
  with_files("expose 2.5; move 0, 2; tilt 60; expose 2", two_regions, () => {
    report = run_command("check s.tilt s.setup").stdout
    expect report.starts_with("s.tilt:1:33: region a first exceeds")
    expect report.lines()[4..7] == [
      "    2.5 from 1 exposure aimed at (0, 0), in a",
      "    1 from 1 exposure aimed at (0, 2), in b",
      "",
    ]
  })
}

test "only the largest shares of a dose get a line each" with scenarios {
  with_files(`for i from 1 to 8 { move i / 10, 0; expose i / 10 }`, two_regions, () => {
    expect run_command("check s.tilt s.setup").stdout.lines()[5..11] == [
      "    0.8 from 1 exposure aimed at (0.8, 0), in no region",
      "    0.7 from 1 exposure aimed at (0.7, 0), in no region",
      "    0.6 from 1 exposure aimed at (0.6, 0), in no region",
      "    0.5 from 1 exposure aimed at (0.5, 0), in no region",
      "    0.4 from 1 exposure aimed at (0.4, 0), in a",
      "    0.6 from 3 exposures aimed elsewhere",
    ]
  })
}

test "overdoses are reported earliest first, without the loops that have ended" with scenarios {
  script = `proc f() { repeat 2 { return } }; f(); move 0, 2; expose 4; move 0, 0; expose 4`
  with_files(script, two_regions, () => {
    lines = run_command("check s.tilt s.setup").stdout.lines()
    expect lines.filter(line => line.starts_with("s.tilt") or line.starts_with("    in ")) == [
      "s.tilt:1:51: region b first exceeds its budget of 3 e/Å²",
      "s.tilt:1:72: region a first exceeds its budget of 3 e/Å²",
    ]
  })
}

test "an overdose deep in a recursion shows every call" with scenarios {
  with_files(`proc f() { expose 0.01; f() }; f()`, two_regions, () => {
    result = run_command("check s.tilt s.setup")
    (overdose, _) = result.stdout.cut_text("\n\n")
    expect result.exit_code == 1 and overdose.count("in f(), called at") == 301
    expect result.stdout.ends_with(
      "over budget, and the script was stopped after 1,999 exposures.\n"
    )
  })
}

test "a stopped script's regions are unknown, and it exits with 3" with scenarios {
  with_files("expose 1; tilt -1; expose 1", two_regions, () => {
    expect run_command("check s.tilt s.setup") == CommandResult {
      exit_code: 3,
      stdout: """
        s.tilt:1:20: this exposure is at -1°, which the tilt table doesn't reach

        region  budget  result
        a            3  unknown
        b            3  unknown

        UNFINISHED: the script was stopped after 1 exposure, so the rest of it is unchecked.

        """,
    }
  })
}

test "the last tilt of a range with a rounded step can be the one to blame" with scenarios {
  cell = "region cell circle at 0, 0 radius 0.2 budget 91"
  setup = setup_of("beam diameter 1 rate 2", cell, flat_table)
  with_files(`for a from -60 to 60 step 120 / 45 { tilt a; expose 1 }`, setup, () => {
    expect run_command("check s.tilt s.setup --no-peaks") == CommandResult {
      exit_code: 1,
      stdout: """
        s.tilt:1:46: region cell first exceeds its budget of 91 e/Å²
            1 | for a from -60 to 60 step 120 / 45 \{ tilt a; expose 1 }
            in iteration 46 of `for` (a = 60) at s.tilt:1:1
          That's exposure 46, or action 92: expose 1 s at (0, 0), tilt 60°.
          It brings the point (0, 0) to 92 e/Å²:
            92 from 46 exposures aimed at (0, 0), in cell

        region  budget  result
        cell        91  over budget from exposure 46

        OVERDOSE: 1 region goes over budget in 46 exposures.

        """,
    }
  })
}

test "a range that steps away is an error, with the calls and loops around it" with scenarios {
  script = """
    proc sweep(first, last) \{
      for a from first to last step 3 \{ tilt a; expose 100 }
    }
    expose 1
    repeat 2 \{ sweep(60, -60) }
    """
  cell = "region cell circle at 0, 0 radius 0.2 budget 91"
  setup = setup_of("beam diameter 1 rate 2", cell, flat_table)
  with_files(script, setup, () => {
    expect run_command("check s.tilt s.setup") == CommandResult {
      exit_code: 3,
      stdout: """
        s.tilt:2:3: this range steps away from its end
            in sweep(first = 60, last = -60), called at s.tilt:5:12
            in iteration 1 of `repeat` at s.tilt:5:1

        region  budget  result
        cell        91  unknown

        UNFINISHED: the script was stopped after 1 exposure, so the rest of it is unchecked.

        """,
    }
  })
}

test "a mistake in the setup names that file" with scenarios {
  with_files("expose 1", two_regions, () => {
    expect run_command("check s.setup s.tilt") == CommandResult {
      exit_code: 2,
      stderr: "s.tilt:1:1: expected `beam`, `tilt` or `region`, but found `expose`\n",
    }
  })
}

// Footprints at the first two of these touch in region a, which takes a long search to rule out.
const touching = "move -0.6, -0.8; expose 3; move 0.6, 0.8; expose 3"

test "a runaway whose search is cut short says how far it got" with scenarios {
  with_files(touching + `; while true {}`, two_regions, () => {
    expect run_command("check s.tilt s.setup --max-steps 99 --max-search 1000") == CommandResult {
      exit_code: 3,
      stdout: """
        s.tilt:1:59: runaway script: it used up its steps (--max-steps allows more)
            in iteration 44 of `while` at s.tilt:1:53

        The search for overdoses was cut short (--max-search allows more).

        region  budget  result
        a            3  unknown, searched through 1 exposure
        b            3  unknown

        UNFINISHED: the script was stopped after 2 exposures, and not all of those were checked.

        """,
    }
  })
}

test "an overdose is still reported if the search for the first one is cut short" with scenarios {
  with_files(touching + "; move 0, 0; expose 4; tilt 1 / 0", two_regions, () => {
    result = run_command("check s.tilt s.setup --max-search 1000")
    expect result.exit_code == 1
    expect result.stdout.lines()[5..] == [
      "a            3  over budget by exposure 3, searched through 1 exposure",
      "b            3  unknown",
      "",
      "OVERDOSE: 1 region goes over budget, and the script was stopped after 3 exposures.",
    ]
  })
}

test "a named beam is never guessed, even if it's the only one" with scenarios {
  script = "repeat 2 \{\n  tilt 70\n  expose 1\n  beam record\n}\n"
  with_files(script, setup_of("beam record diameter 1.2 rate 3", pore), () => {
    expect run_command("check s.tilt s.setup") == CommandResult {
      exit_code: 3,
      stdout: """
        s.tilt:3:3: this exposure has no beam
            in iteration 1 of `repeat` at s.tilt:1:1

        region  budget  result
        pore         9  unknown

        UNFINISHED: the script was stopped after 0 exposures, so the rest of it is unchecked.

        """,
    }
  })
}

test "a setup that mixes named and unnamed beams exits with 2" with scenarios {
  setup = setup_of("beam diameter 1 rate 1\nbeam view diameter 12 rate 0.05", pore)
  with_files("expose 1\n", setup, () => {
    expect run_command("check s.tilt s.setup") == CommandResult {
      exit_code: 2,
      stderr: "s.setup:2:1: named and unnamed beams can't be mixed\n",
    }
  })
}

test "check refuses the first name in the file that the setup lacks" with scenarios {
  (script, place) = each(
    ("beam record; expose 1\nif false \{ beam trial }\nbeam search\n", "2:17"),
    (`proc f() { beam trial }; beam search; beam trial`, "1:17"),
    (`beam trial; proc f() { beam search }`, "1:6"),
  )
  with_files(script, setup_of(three_beams, pore), () => {
    expect run_command("check s.tilt s.setup")
      == CommandResult { exit_code: 2, stderr: "s.tilt:{place}: the setup has no beam trial\n" }
  })
}

test "`beam diameter` in a script is a mistake for both commands" with scenarios {
  with_files("beam diameter", two_regions, () => {
    expect run_command(each("expand s.tilt", "check s.tilt s.setup")) == CommandResult {
      exit_code: 2,
      stderr: "s.tilt:1:6: expected a beam's name, but found `diameter`\n",
    }
  })
}

test "an unnamed beam answers to no name" with scenarios {
  with_files("beam view", two_regions, () => {
    expect run_command("check s.tilt s.setup")
      == CommandResult { exit_code: 2, stderr: "s.tilt:1:6: the setup has no beam view\n" }
  })
}

test "an aim includes its offset, and one that's too far stops the check" with scenarios {
  script = "beam focus\nfor x in 0, 9998.5, 9998.500001 \{ move x, 0; expose 1 }\n"
  regions = """
    region edge rectangle from 10000, 0 to 10000, 0 budget 5
    region pore rectangle from 0, 0 to 0, 0 budget 0
    """
  with_files(script, setup_of(three_beams, regions), () => {
    expect run_command("check s.tilt s.setup") == CommandResult {
      exit_code: 1,
      stdout: """
        s.tilt:2:46: region edge first exceeds its budget of 5 e/Å²
            2 | for x in 0, 9998.5, 9998.500001 \{ move x, 0; expose 1 }
            in iteration 2 of `for` (x = 9998.5) at s.tilt:2:1
          That's exposure 2, or action 5: expose 1 s at (9998.5, 0), tilt 0°, beam focus.
          It brings the point (10000, 0) to 6 e/Å²:
            6 from 1 exposure of beam focus aimed at (10000, 0), in edge
          By beam: focus 6

        s.tilt:2:46: this exposure is aimed beyond ±10000 µm
            in iteration 3 of `for` (x = 9998.500001) at s.tilt:2:1

        region  budget  result
        edge         5  over budget from exposure 2
        pore         0  unknown

        OVERDOSE: 1 region goes over budget, and the script was stopped after 2 exposures.

        """,
    }
  })
}

test "beams are ordered by exact dose, rounded up singly, and left out if they gave none"
    with scenarios {
  beams = ["a", "b", "c", "d"].map(name => "beam {name} diameter 1 rate 0.1").join("\n")
  script = "beam c; expose 0; beam a; expose 0.000001; beam d; expose 0.000002; beam b; expose 90"
  with_files(script, setup_of(beams, pore), () => {
    expect run_command("check s.tilt s.setup").stdout.lines()[3..9] == [
      "  It brings the point (0, 0) to 9.000001 e/Å²:",
      "    9 from 1 exposure of beam b aimed at (0, 0), in pore",
      "    0.000001 from 1 exposure of beam d aimed at (0, 0), in pore",
      "    0.000001 from 1 exposure of beam a aimed at (0, 0), in pore",
      "    0 from 1 exposure of beam c aimed at (0, 0), in pore",
      "  By beam: b 9, d 0.000001, a 0.000001",
    ]
  })
}

const three_images = """
  proc image(a) \{
    tilt a
    beam view; expose 1
    beam focus; expose 0.5
    beam record; expose 1
  }
  for a in 0, 60, -60 \{ image(a) }
  """

test "the table gives each beam's dose at the peak" with scenarios {
  regions = """
    region pore rectangle from 0, 0 to 0, 0 budget 6.1
    region focus rectangle from 1.5, 0.6 to 1.5, 0.6 budget 5
    region next rectangle from 0, 8 to 0, 8 budget 1
    region far circle at 20, 0 radius 1 budget 1
    """
  setup = setup_of(three_beams + "\nbeam spare diameter 1 rate 1", regions)
  with_files(three_images, setup, () => {
    expect run_command("check s.tilt s.setup") == CommandResult {
      stdout: """
        region  budget  peak  view  focus  record  spare  peak at     result
        pore       6.1   6.1   0.1      0       6      0  (0, 0)      within budget
        focus        5   3.1   0.1      3       0      0  (1.5, 0.6)  within budget
        next         1  0.05  0.05      0       0      0  (0, 8)      within budget
        far          1     0     0      0       0      0  -           never dosed

        SAFE: no region exceeds its budget in 9 exposures.

        """,
    }
  })
}

test "an overdose has each beam's dose so far, and the table has it at the end" with scenarios {
  regions = """
    region pore rectangle from 0, 0 to 0, 0 budget 9
    region next rectangle from 1.5, 0 to 1.5, 0 budget 6
    """
  with_files(three_images + "\nimage(0)\n", setup_of(three_beams, regions), () => {
    expect run_command("check s.tilt s.setup") == CommandResult {
      exit_code: 1,
      stdout: """
        s.tilt:4:15: region next first exceeds its budget of 6 e/Å²
            4 | beam focus; expose 0.5
            in image(a = -60), called at s.tilt:7:23
            in iteration 3 of `for` (a = -60) at s.tilt:7:1
          That's exposure 8, or action 19: expose 0.5 s at (0, 0), tilt -60°, beam focus.
          It brings the point (1.5, 0) to 6.1 e/Å²:
            6 from 3 exposures of beam focus aimed at (1.5, 0), in next
            0.1 from 3 exposures of beam view aimed at (0, 0), in pore
          By beam: focus 6, view 0.1

        s.tilt:5:16: region pore first exceeds its budget of 9 e/Å²
            5 | beam record; expose 1
            in image(a = 0), called at s.tilt:8:1
          That's exposure 12, or action 28: expose 1 s at (0, 0), tilt 0°, beam record.
          It brings the point (0, 0) to 9.15 e/Å²:
            9 from 4 exposures of beam record aimed at (0, 0), in pore
            0.15 from 4 exposures of beam view aimed at (0, 0), in pore
          By beam: record 9, view 0.15

        region  budget  peak  view  focus  record  peak at   result
        pore         9  9.15  0.15      0       9  (0, 0)    over budget from exposure 12
        next         6  9.15  0.15      9       0  (1.5, 0)  over budget from exposure 8

        OVERDOSE: 2 regions go over budget in 12 exposures.

        """,
    }
  })
}

test "equal shares go in the script's order, and equal beams in the setup's" with scenarios {
  script = """
    beam b; expose 1
    beam a
    repeat 4 \{ expose 1; shift 0.1, 0 }
    beam b; move 0, 0; expose 3
    beam c; expose 0.25
    move 0.1, 0; expose 0.25
    """
  beams = """
    beam c diameter 2 rate 1 offset -0.5, 0.25
    beam unused diameter 2 rate 1
    beam a diameter 2 rate 1
    beam b diameter 2 rate 1
    """
  with_files(script, setup_of(beams, "region cell rectangle from 0, 0 to 0, 0 budget 8.25"), () => {
    expect run_command("check s.tilt s.setup") == CommandResult {
      exit_code: 1,
      stdout: """
        s.tilt:6:14: region cell first exceeds its budget of 8.25 e/Å²
            6 | move 0.1, 0; expose 0.25
          That's exposure 8, or action 18: expose 0.25 s at (0.1, 0), tilt 0°, beam c.
          It brings the point (0, 0) to 8.5 e/Å²:
            4 from 2 exposures of beam b aimed at (0, 0), in cell
            1 from 1 exposure of beam a aimed at (0, 0), in cell
            1 from 1 exposure of beam a aimed at (0.1, 0), in no region
            1 from 1 exposure of beam a aimed at (0.2, 0), in no region
            1 from 1 exposure of beam a aimed at (0.3, 0), in no region
            0.5 from 2 exposures aimed elsewhere
          By beam: a 4, b 4, c 0.5

        region  budget  peak    c  unused  a  b  peak at  result
        cell      8.25   8.5  0.5       0  4  4  (0, 0)   over budget from exposure 8

        OVERDOSE: 1 region goes over budget in 8 exposures.

        """,
    }
  })
}

test "--no-peaks leaves out the beams' columns, but not an overdose's beams" with scenarios {
  with_files("beam record; expose 4", setup_of(three_beams, pore), () => {
    expect run_command("check s.tilt s.setup --no-peaks").stdout.lines()[5..9] == [
      "  By beam: record 12",
      "",
      "region  budget  result",
      "pore         9  over budget from exposure 1",
    ]
  })
}

test "a prior of 0 changes nothing, and `prior` can still be a name" with scenarios {
  regions = """
    region prior rectangle from 0, 0 to 0, 0 budget 6 prior 0
    region far circle at 5, 0 radius 1 budget 1 prior 0
    """
  with_files("let prior = 2\nexpose prior\n", setup_of(one_beam, regions), () => {
    expect run_command("check s.tilt s.setup") == CommandResult {
      stdout: """
        region  budget  peak  peak at  result
        prior        6     6  (0, 0)   within budget
        far          1     0  -        never dosed

        SAFE: no region exceeds its budget in 1 exposure.

        """,
    }
  })
}

test "a negative prior exits with 2" with scenarios {
  region = "region pore circle at 0, 0 radius 0.4 budget 10 prior -1"
  with_files("expose 1\n", setup_of(one_beam, region), () => {
    expect run_command("check s.tilt s.setup")
      == CommandResult { exit_code: 2, stderr: "s.setup:5:55: a prior dose can't be negative\n" }
  })
}

test "an overdose's total includes the prior, which has its own line" with scenarios {
  with_files("expose 1", setup_of(one_beam, "{pore} prior 7"), () => {
    expect run_command("check s.tilt s.setup").stdout.lines()[3..7] == [
      "  It brings the point (0, 0) to 10 e/Å²:",
      "    3 from 1 exposure aimed at (0, 0), in pore",
      "    7 from before the script",
      "",
    ]
  })
}

test "a prior counts for its own region alone, and gets a column" with scenarios {
  regions = """
    region pore rectangle from 0, 0 to 0, 0 budget 10 prior 4.5
    region same rectangle from 0, 0 to 0, 0 budget 10
    """
  with_files(`repeat 3 { expose 1 }`, setup_of(one_beam, regions), () => {
    expect run_command("check s.tilt s.setup") == CommandResult {
      exit_code: 1,
      stdout: """
        s.tilt:1:12: region pore first exceeds its budget of 10 e/Å²
            1 | repeat 3 \{ expose 1 }
            in iteration 2 of `repeat` at s.tilt:1:1
          That's exposure 2, or action 2: expose 1 s at (0, 0), tilt 0°.
          It brings the point (0, 0) to 10.5 e/Å²:
            6 from 2 exposures aimed at (0, 0), in pore
            4.5 from before the script

        region  budget  prior  peak  peak at  result
        pore        10    4.5  13.5  (0, 0)   over budget from exposure 2
        same        10      0     9  (0, 0)   within budget

        OVERDOSE: 1 region goes over budget in 3 exposures.

        """,
    }
  })
}

test "a peak includes the prior, and is the prior where the script gave nothing" with scenarios {
  regions = """
    region pore rectangle from 0, 0 to 0, 0 budget 10 prior 4
    region next rectangle from 0, 1 to 0, 1 budget 10 prior 0.25
    region mapped circle at 5, 0 radius 1 budget 10 prior 2
    region fresh circle at 5, 0 radius 2 budget 1
    """
  with_files(`for a in 0, 60, -60 { tilt a; expose 1 }`, setup_of(one_beam, regions), () => {
    expect run_command("check s.tilt s.setup") == CommandResult {
      stdout: """
        region  budget  prior  peak  peak at  result
        pore        10      4    10  (0, 0)   within budget
        next        10   0.25  3.25  (0, 1)   within budget
        mapped      10      2     2  -        within budget
        fresh        1      0     0  -        never dosed

        SAFE: no region exceeds its budget in 3 exposures.

        """,
    }
  })
}

test "a prior's line follows all the shares, and it belongs to no beam" with scenarios {
  script = "beam view; expose 1\nbeam record\nrepeat 6 \{ expose 1; shift 0.1, 0 }"
  beams = "beam view diameter 12 rate 0.05\nbeam record diameter 1.2 rate 3"
  setup = setup_of(beams, "region pore rectangle from 0, 0 to 0, 0 budget 38 prior 20")
  with_files(script, setup, () => {
    expect run_command("check s.tilt s.setup") == CommandResult {
      exit_code: 1,
      stdout: """
        s.tilt:3:12: region pore first exceeds its budget of 38 e/Å²
            3 | repeat 6 \{ expose 1; shift 0.1, 0 }
            in iteration 6 of `repeat` at s.tilt:3:1
          That's exposure 7, or action 14: expose 1 s at (0.5, 0), tilt 0°, beam record.
          It brings the point (0, 0) to 38.05 e/Å²:
            3 from 1 exposure of beam record aimed at (0, 0), in pore
            3 from 1 exposure of beam record aimed at (0.1, 0), in no region
            3 from 1 exposure of beam record aimed at (0.2, 0), in no region
            3 from 1 exposure of beam record aimed at (0.3, 0), in no region
            3 from 1 exposure of beam record aimed at (0.4, 0), in no region
            3.05 from 2 exposures aimed elsewhere
            20 from before the script
          By beam: record 18, view 0.05

        region  budget  prior   peak  view  record  peak at  result
        pore        38     20  38.05  0.05      18  (0, 0)   over budget from exposure 7

        OVERDOSE: 1 region goes over budget in 7 exposures.

        """,
    }
  })
}

test "--no-peaks keeps the priors' column" with scenarios {
  regions = """
    region pore circle at 0, 0 radius 0.4 budget 3.000001 prior 0.000001
    region cell rectangle from -1, -1 to 1, 1 budget 130 prior 127
    """
  with_files("expose 1", setup_of(one_beam, regions), () => {
    expect run_command("--no-peaks check s.tilt s.setup") == CommandResult {
      stdout: """
        region    budget     prior  result
        pore    3.000001  0.000001  within budget
        cell         130       127  within budget

        SAFE: no region exceeds its budget in 1 exposure.

        """,
    }
  })
}

test "a stopped script's search counts the priors too" with scenarios {
  regions = """
    region pore rectangle from 0, 0 to 0, 0 budget 5 prior 0.500001
    region next rectangle from 0, 1 to 0, 1 budget 5 prior 3.5
    region mapped circle at 5, 0 radius 1 budget 5 prior 2
    """
  with_files(`for a in 0, 60, 70 { tilt a; expose 1 }`, setup_of(one_beam, regions), () => {
    expect run_command("check s.tilt s.setup") == CommandResult {
      exit_code: 1,
      stdout: """
        s.tilt:1:30: region pore first exceeds its budget of 5 e/Å²
            1 | for a in 0, 60, 70 \{ tilt a; expose 1 }
            in iteration 2 of `for` (a = 60) at s.tilt:1:1
          That's exposure 2, or action 4: expose 1 s at (0, 0), tilt 60°.
          It brings the point (0, 0) to 5.000001 e/Å²:
            4.5 from 2 exposures aimed at (0, 0), in pore
            0.500001 from before the script

        s.tilt:1:30: this exposure is at 70°, which the tilt table doesn't reach
            in iteration 3 of `for` (a = 70) at s.tilt:1:1

        region  budget     prior  result
        pore         5  0.500001  over budget from exposure 2
        next         5       3.5  unknown
        mapped       5         2  unknown

        OVERDOSE: 1 region goes over budget, and the script was stopped after 2 exposures.

        """,
    }
  })
}

test "a region that starts over its budget is an overdose, whether or not it's dosed"
    with scenarios {
  regions = "{pore} prior 10\nregion far circle at 5, 0 radius 1 budget 1 prior 1.5"
  with_files("expose 1", setup_of(one_beam, regions), () => {
    expect run_command("check s.tilt s.setup") == CommandResult {
      exit_code: 1,
      stdout: """
        region  budget  prior  peak  peak at  result
        pore         9     10    13  (0, 0)   over budget before the script
        far          1    1.5   1.5  -        over budget before the script

        OVERDOSE: 2 regions go over budget in 1 exposure.

        """,
    }
  })
}

test "a prior above its budget is an overdose even with no exposures" with scenarios {
  regions = """
    region used rectangle from 0, 0 to 0, 0 budget 2 prior 2.000001
    region full rectangle from 5, 0 to 5, 0 budget 2 prior 2
    """
  with_files("", setup_of(one_beam, regions), () => {
    expect run_command("check s.tilt s.setup") == CommandResult {
      exit_code: 1,
      stdout: """
        region  budget     prior      peak  peak at  result
        used         2  2.000001  2.000001  -        over budget before the script
        full         2         2         2  -        within budget

        OVERDOSE: 1 region goes over budget in 0 exposures.

        """,
    }
  })
}

test "a wrong command line exits with 2, and not as a verdict" with scenarios {
  with_files("expose 1", two_regions, () => {
    result =
      run_command("check s.tilt {each("", "s.setup --max-steps 0", "s.setup --max-search -1")}")
    expect result.exit_code == 2 and result.stdout == ""
  })
}

test "a script that makes no exposures gets no report, and exits with 2" with scenarios {
  script = each("", "move 0, 0\nfor a from 0 to -3 step 3 \{ tilt a; expose 6 }\n")
  with_files(script, setup_of(one_beam, pore), () => {
    expect run_command("check s.tilt s.setup {each("", "--no-peaks")}")
      == CommandResult { exit_code: 2, stderr: "s.tilt: the script makes no exposures\n" }
    expect run_command("expand s.tilt").exit_code == 0
  })
}

test "an exposure counts even if it gives no region any dose" with scenarios {
  with_files(each("expose 0", "move 9, 9; expose 1"), setup_of(one_beam, pore), () => {
    result = run_command("check s.tilt s.setup")
    expect result.exit_code == 0
    expect result.stdout.ends_with("\nSAFE: no region exceeds its budget in 1 exposure.\n")
  })
}

test "a comment can't hide an exposure from either command" with scenarios {
  with_files("expose 1 # 3 e/Å² # note\u{2028}expose 11\u{2029}\n", two_regions, () => {
    expect run_command(each("check s.tilt s.setup", "expand s.tilt")) == CommandResult {
      exit_code: 2,
      stderr: "s.tilt:1:10: unexpected character U+2028 in this comment\n",
    }
  })
}

test "a comment can't hide a region" with scenarios {
  hidden = "# the fragile one\u{85}region cell rectangle from 0, 0 to 0, 0 budget 1"
  with_files("expose 1\n", setup_of(one_beam, "{pore}\n{hidden}"), () => {
    expect run_command("check s.tilt s.setup") == CommandResult {
      exit_code: 2,
      stderr: "s.setup:6:1: unexpected character U+0085 in this comment\n",
    }
  })
}

test "a line of over 200 characters is quoted from its statement on" with scenarios {
  digits = "0123456789".repeat(19)
  visits = List.filled_by(13, i => "move {15 + 5 * i}, 0; expose 1")
  script = """
      move 0, 0; expose 1 # Å² {digits[..175]}
    move 5, 0; expose 1 # Å² {digits[..176]}
    move 10, 0
      expose 1 # Å² {digits[..187]}
    {visits.join("; ")}
    """
  regions = [("a", 0), ("b", 5), ("c", 10), ("d", 20)].map(
    ((name, x)) => "region {name} rectangle from {x}, 0 to {x}, 0 budget 2"
  )
  with_files(script, setup_of(one_beam, regions.join("\n")), () => {
    result = run_command("check s.tilt s.setup")
    expect result.exit_code == 1
    expect result.stdout.lines().filter(line => line.contains(" | ")).join("\n") == """
          1 | move 0, 0; expose 1 # Å² {digits[..175]}
          2 | ... expose 1 # Å² {digits[..176]}
          4 | expose 1 # Å² {digits[..186]} ...
          5 | ... expose 1; {visits[2..10].join("; ")}; move 65, 0; ex ...
      """
  })
}

test "a coarse tilt table gets a warning, and the script is still safe" with scenarios {
  script = `for a from -60 to 60 step 3 { tilt a; expose 1 }`
  setup = setup_of(one_beam, "region pore rectangle from 0, 0 to 0, 0 budget 95")
  with_files(script, setup, () => {
    expect run_command("check s.tilt s.setup") == CommandResult {
      stdout: """
        s.tilt:1:39: warning: the tilt table has no row between -60° and 0°, so doses may be too low

        region  budget  peak  peak at  result
        pore        95  91.5  (0, 0)   within budget

        SAFE: no region exceeds its budget in 41 exposures.

        """,
    }
  })
}

test "there's no warning on a row, in a gap of 15°, or between rows that change nothing"
    with scenarios {
  script = """
    tilt 40
    for a in -20, 7.5, 15, 60 \{
      tilt a
      beam record; expose 1
      beam focus; expose 0.25
    }
    """
  setup = """
    beam record diameter 3 rate 3
    beam focus diameter 0.8 rate 6 offset 0.499999, 0
    tilt -40 stretch 1 multiplier 1
    tilt 0 stretch 1 multiplier 1
    tilt 15 stretch 1.035 multiplier 0.966
    tilt 60 stretch 2 multiplier 0.5
    region edge rectangle from 0, 0 to 0.1, 0 budget 20
    """
  with_files(script, setup, () => {
    expect run_command("check s.tilt s.setup") == CommandResult {
      stdout: """
        region  budget     peak  record   focus  peak at   result
        edge        20  15.5205  10.347  5.1735  (0.1, 0)  within budget

        SAFE: no region exceeds its budget in 8 exposures.

        """,
    }
  })
}

test "the warning names the first such exposure, wherever it's aimed, just before the table"
    with scenarios {
  script = "expose 1\nmove 9, 0; tilt 0.000001; expose 0\ntilt -30; expose 1\ntilt 70; expose 1\n"
  setup = """
    beam diameter 1.2 rate 3
    tilt -60 stretch 2 multiplier 0.5
    tilt 0 stretch 1 multiplier 0.9
    tilt 15.000001 stretch 1 multiplier 0.9
    region pore rectangle from 0, 0 to 0, 0 budget 2
    """
  with_files(script, setup, () => {
    expect run_command("check s.tilt s.setup") == CommandResult {
      exit_code: 1,
      stdout: """
        s.tilt:1:1: region pore first exceeds its budget of 2 e/Å²
            1 | expose 1
          That's exposure 1, or action 1: expose 1 s at (0, 0), tilt 0°.
          It brings the point (0, 0) to 2.7 e/Å²:
            2.7 from 1 exposure aimed at (0, 0), in pore

        s.tilt:4:10: this exposure is at 70°, which the tilt table doesn't reach

        s.tilt:2:27: warning: the tilt table has no row between 0° and 15.000001°, so doses may be too low

        region  budget  result
        pore         2  over budget from exposure 1

        OVERDOSE: 1 region goes over budget, and the script was stopped after 3 exposures.

        """,
    }
  })
}

test "a runaway is stopped after 5,000,000 steps by default" with scenarios {
  script = """
    expose 1
    while true \{}
    """
  regions = "region pore rectangle from 0, 0 to 0, 0 budget 10"
  with_files(script, setup_of(unit_beam, regions, flat_table), () => {
    expect run_command("check s.tilt s.setup") == CommandResult {
      exit_code: 3,
      stdout: """
        s.tilt:2:1: runaway script: it used up its steps (--max-steps allows more)
            in iteration 2499999 of `while` at s.tilt:2:1

        region  budget  result
        pore        10  unknown

        UNFINISHED: the script was stopped after 1 exposure, so the rest of it is unchecked.

        """,
    }
  })
}

test "a stop, a search that's cut short and a warning come in that order" with scenarios {
  script = """
    move 9, 9; expose 1
    move 0, 0; tilt 30; expose 20
    tilt 1 / 0
    """
  setup = """
    beam diameter 1 rate 1
    tilt 0 stretch 1 multiplier 1
    tilt 60 stretch 2 multiplier 0.5
    region pore rectangle from 0, 0 to 0, 0 budget 10
    region far rectangle from 5, 0 to 5, 0 budget 10
    region used rectangle from 0, 0 to 0, 0 budget 10 prior 11
    """
  with_files(script, setup, () => {
    expect run_command("check s.tilt s.setup --max-search 0") == CommandResult {
      exit_code: 1,
      stdout: """
        s.tilt:3:8: this divides by zero

        The search for overdoses was cut short (--max-search allows more).

        s.tilt:2:21: warning: the tilt table has no row between 0° and 60°, so doses may be too low

        region  budget  prior  result
        pore        10      0  unknown, searched through 1 exposure
        far         10      0  unknown
        used        10     11  over budget before the script

        OVERDOSE: 1 region goes over budget, and the script was stopped after 2 exposures.

        """,
    }
  })
}

test "with --no-peaks, a region that the script missed is within budget" with scenarios {
  script = `for x from 0 to 3 { move x, 0; expose 10 }`
  regions = """
    region strip rectangle from -1, -1 to 4, 1 budget 10
    region missed circle at 9, 9 radius 1 budget 10
    """
  with_files(script, setup_of(unit_beam, regions, flat_table), () => {
    expect run_command("check s.tilt s.setup --no-peaks") == CommandResult {
      stdout: """
        region  budget  result
        strip       10  within budget
        missed      10  within budget

        SAFE: no region exceeds its budget in 4 exposures.

        """,
    }
  })
}

test "a duration that's rounded up can take a region over its budget" with scenarios {
  script = `repeat 41 { expose 130 / 41 }`
  regions = "region pore rectangle from 0, 0 to 0, 0 budget 130"
  with_files(script, setup_of(unit_beam, regions, flat_table), () => {
    expect run_command("check s.tilt s.setup") == CommandResult {
      exit_code: 1,
      stdout: """
        s.tilt:1:13: region pore first exceeds its budget of 130 e/Å²
            1 | repeat 41 \{ expose 130 / 41 }
            in iteration 41 of `repeat` at s.tilt:1:1
          That's exposure 41, or action 41: expose 3.170732 s at (0, 0), tilt 0°.
          It brings the point (0, 0) to 130.000012 e/Å²:
            130.000012 from 41 exposures aimed at (0, 0), in pore

        region  budget        peak  peak at  result
        pore       130  130.000012  (0, 0)   over budget from exposure 41

        OVERDOSE: 1 region goes over budget in 41 exposures.

        """,
    }
  })
}

test "a rounded step can miss a branch" with scenarios {
  script = """
    for a from -60 to 60 step 120 / 18 \{
      if a == 0 \{ expose 11 } else if abs(a) < 1 \{ tilt a }
    }
    """
  with_files(script, two_regions, () => {
    expect run_command("expand s.tilt") == CommandResult {
      stdout: """
             1  2:48    tilt to 0.000003°

        """,
    }
  })
}

test "an exposure in a while loop's test belongs to the iteration that it's for" with scenarios {
  script = """
    proc more() \{ expose 2; return true }
    let n = 0
    while more() \{
      n = n + 1
      if n == 3 \{ break }
    }
    """
  regions = """
    region rim rectangle from 0.4, 0 to 0.4, 0 budget 5
    region cell circle at 0, 0 radius 2 budget 6
    region pore rectangle from 0, 0 to 0, 0 budget 4
    """
  with_files(script, setup_of(unit_beam, regions, flat_table), () => {
    expect run_command("check s.tilt s.setup --no-peaks") == CommandResult {
      exit_code: 1,
      stdout: """
        s.tilt:1:15: region rim first exceeds its budget of 5 e/Å²
            1 | proc more() \{ expose 2; return true }
            in more(), called at s.tilt:3:7
            in iteration 3 of `while` at s.tilt:3:1
          That's exposure 3, or action 3: expose 2 s at (0, 0), tilt 0°.
          It brings the point (0.4, 0) to 6 e/Å²:
            6 from 3 exposures aimed at (0, 0), in cell

        s.tilt:1:15: region pore first exceeds its budget of 4 e/Å²
            1 | proc more() \{ expose 2; return true }
            in more(), called at s.tilt:3:7
            in iteration 3 of `while` at s.tilt:3:1
          That's exposure 3, or action 3: expose 2 s at (0, 0), tilt 0°.
          It brings the point (0, 0) to 6 e/Å²:
            6 from 3 exposures aimed at (0, 0), in cell

        region  budget  result
        rim          5  over budget from exposure 3
        cell         6  within budget
        pore         4  over budget from exposure 3

        OVERDOSE: 2 regions go over budget in 3 exposures.

        """,
    }
  })
}

test "a region is never dosed only if it has no prior either" with scenarios {
  script = "expose 0"
  regions = """
    region pore rectangle from 0, 0 to 0, 0 budget 0
    region full rectangle from 0, 0 to 0, 0 budget 2 prior 2
    """
  with_files(script, setup_of(unit_beam, regions, flat_table), () => {
    expect run_command("check s.tilt s.setup") == CommandResult {
      stdout: """
        region  budget  prior  peak  peak at  result
        pore         0      0     0  -        never dosed
        full         2      2     2  -        within budget

        SAFE: no region exceeds its budget in 1 exposure.

        """,
    }
  })
}
