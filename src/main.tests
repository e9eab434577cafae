// These tests run the real main on a simulated machine.
import server/scenarios { CommandResult, run_command }

// The scene can run commands on the files s.tilt and s.setup.
pub fn with_files(script: Str, setup: Str, scene: fn()) {
  scenarios.run(main, autostart: false, files: [("s.tilt", script), ("s.setup", setup)], scene)
}

pub fn setup_of(beams: Str, regions: Str, tilts: Str = coarse_table) -> Text {
  "{beams}\n{tilts}\n{regions}\n"
}

const coarse_table = """
  tilt -60 stretch 2 multiplier 0.5
  tilt 0 stretch 1 multiplier 1
  tilt 60 stretch 2 multiplier 0.5
  """

pub const flat_table = """
  tilt -60 stretch 1 multiplier 1
  tilt 60 stretch 1 multiplier 1
  """

pub const unit_beam = "beam diameter 1 rate 1"
pub const one_beam = "beam diameter 1.2 rate 3"

pub const three_beams = """
  beam view diameter 12 rate 0.05
  beam focus diameter 0.8 rate 6 offset 1.5, 0
  beam record diameter 1.2 rate 3
  """

pub const pore = "region pore rectangle from 0, 0 to 0, 0 budget 9"

pub const two_regions = """
  beam diameter 2 rate 1
  tilt 0 stretch 1 multiplier 1
  tilt 60 stretch 2 multiplier 0.5
  region a circle at 0, 0 radius 0.4 budget 3
  region b circle at 0, 2 radius 0.4 budget 3
  """

const three_images = """
  proc image(a) \{
    tilt a
    beam view; expose 1
    beam focus; expose 0.5
    beam record; expose 1
  }
  for a in 0, 60, -60 \{ image(a) }
  """

test "a script that can't be read or parsed exits with 2" with scenarios {
  with_files("expose 1\nmove 1", two_regions, () => {
    expect run_command("expand s.tilt") == CommandResult {
      exit_code: 2,
      stderr: "s.tilt:2:7: expected `,`, but found the end of the file\n",
    }

    expect run_command("expand x")
      == CommandResult { exit_code: 2, stderr: "tiltcheck: x: no such file or folder\n" }
  })
}

test "the last tilt of a range with a rounded step can be the one to blame" with scenarios {
  cell = "region cell circle at 0, 0 radius 0.2 budget 91"
  setup = setup_of("beam diameter 1 rate 2", cell, flat_table)
  with_files(`for a from -60 to 60 step 120 / 45 { tilt a; expose 1 }`, setup, () => {
    expect run_command("check s.tilt s.setup --no-peaks") == CommandResult {
      exit_code: 1,
      stdout: """
        s.tilt:1:46: region cell first exceeds its budget of 91 e/Å²
            1 | for a from -60 to 60 step 120 / 45 \{ tilt a; expose 1 }
            in iteration 46 of `for` (a = 60) at s.tilt:1:1
          That's exposure 46, or action 92: expose 1 s at (0, 0), tilt 60°.
          It brings the point (0, 0) to 92 e/Å²:
            92 from 46 exposures aimed at (0, 0), in cell

        region  budget  result
        cell        91  over budget from exposure 46

        OVERDOSE: 1 region goes over budget in 46 exposures.

        """,
    }
  })
}

test "a mistake in the setup names that file" with scenarios {
  with_files("expose 1", two_regions, () => {
    expect run_command("check s.setup s.tilt") == CommandResult {
      exit_code: 2,
      stderr: "s.tilt:1:1: expected `beam`, `tilt` or `region`, but found `expose`\n",
    }
  })
}

test "a named beam is never guessed, even if it's the only one" with scenarios {
  script = "repeat 2 \{\n  tilt 70\n  expose 1\n  beam record\n}\n"
  with_files(script, setup_of("beam record diameter 1.2 rate 3", pore), () => {
    expect run_command("check s.tilt s.setup") == CommandResult {
      exit_code: 3,
      stdout: """
        s.tilt:3:3: this exposure has no beam
            in iteration 1 of `repeat` at s.tilt:1:1

        region  budget  result
        pore         9  unknown

        UNFINISHED: the script was stopped after 0 exposures, so the rest of it is unchecked.

        """,
    }
  })
}

test "a setup that mixes named and unnamed beams exits with 2" with scenarios {
  setup = setup_of("beam diameter 1 rate 1\nbeam view diameter 12 rate 0.05", pore)
  with_files("expose 1\n", setup, () => {
    expect run_command("check s.tilt s.setup") == CommandResult {
      exit_code: 2,
      stderr: "s.setup:2:1: named and unnamed beams can't be mixed\n",
    }
  })
}

test "check refuses the first name in the file that the setup lacks" with scenarios {
  (script, place) = each(
    ("beam record; expose 1\nif false \{ beam trial }\nbeam search\n", "2:17"),
    (`proc f() { beam trial }; beam search; beam trial`, "1:17"),
    (`beam trial; proc f() { beam search }`, "1:6"),
  )
  with_files(script, setup_of(three_beams, pore), () => {
    expect run_command("check s.tilt s.setup")
      == CommandResult { exit_code: 2, stderr: "s.tilt:{place}: the setup has no beam trial\n" }
  })
}

test "`beam diameter` in a script is a mistake for both commands" with scenarios {
  with_files("beam diameter", two_regions, () => {
    expect run_command(each("expand s.tilt", "check s.tilt s.setup")) == CommandResult {
      exit_code: 2,
      stderr: "s.tilt:1:6: expected a beam's name, but found `diameter`\n",
    }
  })
}

test "an unnamed beam answers to no name" with scenarios {
  with_files("beam view", two_regions, () => {
    expect run_command("check s.tilt s.setup")
      == CommandResult { exit_code: 2, stderr: "s.tilt:1:6: the setup has no beam view\n" }
  })
}

test "an aim includes its offset, and one that's too far stops the check" with scenarios {
  script = "beam focus\nfor x in 0, 9998.5, 9998.500001 \{ move x, 0; expose 1 }\n"
  regions = """
    region edge rectangle from 10000, 0 to 10000, 0 budget 5
    region pore rectangle from 0, 0 to 0, 0 budget 0
    """
  with_files(script, setup_of(three_beams, regions), () => {
    expect run_command("check s.tilt s.setup") == CommandResult {
      exit_code: 1,
      stdout: """
        s.tilt:2:46: region edge first exceeds its budget of 5 e/Å²
            2 | for x in 0, 9998.5, 9998.500001 \{ move x, 0; expose 1 }
            in iteration 2 of `for` (x = 9998.5) at s.tilt:2:1
          That's exposure 2, or action 5: expose 1 s at (9998.5, 0), tilt 0°, beam focus.
          It brings the point (10000, 0) to 6 e/Å²:
            6 from 1 exposure of beam focus aimed at (10000, 0), in edge
          By beam: focus 6

        s.tilt:2:46: this exposure is aimed beyond ±10000 µm
            in iteration 3 of `for` (x = 9998.500001) at s.tilt:2:1

        region  budget  result
        edge         5  over budget from exposure 2
        pore         0  unknown

        OVERDOSE: 1 region goes over budget, and the script was stopped after 2 exposures.

        """,
    }
  })
}

test "beams are ordered by exact dose, rounded up singly, and left out if they gave none"
    with scenarios {
  beams = ["a", "b", "c", "d"].map(name => "beam {name} diameter 1 rate 0.1").join("\n")
  script = "beam c; expose 0; beam a; expose 0.000001; beam d; expose 0.000002; beam b; expose 90"
  with_files(script, setup_of(beams, pore), () => {
    expect run_command("check s.tilt s.setup").stdout.lines()[3..9] == [
      "  It brings the point (0, 0) to 9.000001 e/Å²:",
      "    9 from 1 exposure of beam b aimed at (0, 0), in pore",
      "    0.000001 from 1 exposure of beam d aimed at (0, 0), in pore",
      "    0.000001 from 1 exposure of beam a aimed at (0, 0), in pore",
      "    0 from 1 exposure of beam c aimed at (0, 0), in pore",
      "  By beam: b 9, d 0.000001, a 0.000001",
    ]
  })
}

test "the table gives each beam's dose at the peak" with scenarios {
  regions = """
    region pore rectangle from 0, 0 to 0, 0 budget 6.1
    region focus rectangle from 1.5, 0.6 to 1.5, 0.6 budget 5
    region next rectangle from 0, 8 to 0, 8 budget 1
    region far circle at 20, 0 radius 1 budget 1
    """
  setup = setup_of(three_beams + "\nbeam spare diameter 1 rate 1", regions)
  with_files(three_images, setup, () => {
    expect run_command("check s.tilt s.setup") == CommandResult {
      stdout: """
        region  budget  peak  view  focus  record  spare  peak at     result
        pore       6.1   6.1   0.1      0       6      0  (0, 0)      within budget
        focus        5   3.1   0.1      3       0      0  (1.5, 0.6)  within budget
        next         1  0.05  0.05      0       0      0  (0, 8)      within budget
        far          1     0     0      0       0      0  -           never dosed

        SAFE: no region exceeds its budget in 9 exposures.

        """,
    }
  })
}

test "an overdose has each beam's dose so far, and the table has it at the end" with scenarios {
  regions = """
    region pore rectangle from 0, 0 to 0, 0 budget 9
    region next rectangle from 1.5, 0 to 1.5, 0 budget 6
    """
  with_files(three_images + "\nimage(0)\n", setup_of(three_beams, regions), () => {
    expect run_command("check s.tilt s.setup") == CommandResult {
      exit_code: 1,
      stdout: """
        s.tilt:4:15: region next first exceeds its budget of 6 e/Å²
            4 | beam focus; expose 0.5
            in image(a = -60), called at s.tilt:7:23
            in iteration 3 of `for` (a = -60) at s.tilt:7:1
          That's exposure 8, or action 19: expose 0.5 s at (0, 0), tilt -60°, beam focus.
          It brings the point (1.5, 0) to 6.1 e/Å²:
            6 from 3 exposures of beam focus aimed at (1.5, 0), in next
            0.1 from 3 exposures of beam view aimed at (0, 0), in pore
          By beam: focus 6, view 0.1

        s.tilt:5:16: region pore first exceeds its budget of 9 e/Å²
            5 | beam record; expose 1
            in image(a = 0), called at s.tilt:8:1
          That's exposure 12, or action 28: expose 1 s at (0, 0), tilt 0°, beam record.
          It brings the point (0, 0) to 9.15 e/Å²:
            9 from 4 exposures of beam record aimed at (0, 0), in pore
            0.15 from 4 exposures of beam view aimed at (0, 0), in pore
          By beam: record 9, view 0.15

        region  budget  peak  view  focus  record  peak at   result
        pore         9  9.15  0.15      0       9  (0, 0)    over budget from exposure 12
        next         6  9.15  0.15      9       0  (1.5, 0)  over budget from exposure 8

        OVERDOSE: 2 regions go over budget in 12 exposures.

        """,
    }
  })
}

test "equal shares go in the script's order, and equal beams in the setup's" with scenarios {
  script = """
    beam b; expose 1
    beam a
    repeat 4 \{ expose 1; shift 0.1, 0 }
    beam b; move 0, 0; expose 3
    beam c; expose 0.25
    move 0.1, 0; expose 0.25
    """
  beams = """
    beam c diameter 2 rate 1 offset -0.5, 0.25
    beam unused diameter 2 rate 1
    beam a diameter 2 rate 1
    beam b diameter 2 rate 1
    """
  with_files(script, setup_of(beams, "region cell rectangle from 0, 0 to 0, 0 budget 8.25"), () => {
    expect run_command("check s.tilt s.setup") == CommandResult {
      exit_code: 1,
      stdout: """
        s.tilt:6:14: region cell first exceeds its budget of 8.25 e/Å²
            6 | move 0.1, 0; expose 0.25
          That's exposure 8, or action 18: expose 0.25 s at (0.1, 0), tilt 0°, beam c.
          It brings the point (0, 0) to 8.5 e/Å²:
            4 from 2 exposures of beam b aimed at (0, 0), in cell
            1 from 1 exposure of beam a aimed at (0, 0), in cell
            1 from 1 exposure of beam a aimed at (0.1, 0), in no region
            1 from 1 exposure of beam a aimed at (0.2, 0), in no region
            1 from 1 exposure of beam a aimed at (0.3, 0), in no region
            0.5 from 2 exposures aimed elsewhere
          By beam: a 4, b 4, c 0.5

        region  budget  peak    c  unused  a  b  peak at  result
        cell      8.25   8.5  0.5       0  4  4  (0, 0)   over budget from exposure 8

        OVERDOSE: 1 region goes over budget in 8 exposures.

        """,
    }
  })
}

test "--no-peaks leaves out the beams' columns, but not an overdose's beams" with scenarios {
  with_files("beam record; expose 4", setup_of(three_beams, pore), () => {
    expect run_command("check s.tilt s.setup --no-peaks").stdout.lines()[5..9] == [
      "  By beam: record 12",
      "",
      "region  budget  result",
      "pore         9  over budget from exposure 1",
    ]
  })
}

test "a prior of 0 changes nothing, and `prior` can still be a name" with scenarios {
  regions = """
    region prior rectangle from 0, 0 to 0, 0 budget 6 prior 0
    region far circle at 5, 0 radius 1 budget 1 prior 0
    """
  with_files("let prior = 2\nexpose prior\n", setup_of(one_beam, regions), () => {
    expect run_command("check s.tilt s.setup") == CommandResult {
      stdout: """
        region  budget  peak  peak at  result
        prior        6     6  (0, 0)   within budget
        far          1     0  -        never dosed

        SAFE: no region exceeds its budget in 1 exposure.

        """,
    }
  })
}

test "a negative prior exits with 2" with scenarios {
  region = "region pore circle at 0, 0 radius 0.4 budget 10 prior -1"
  with_files("expose 1\n", setup_of(one_beam, region), () => {
    expect run_command("check s.tilt s.setup")
      == CommandResult { exit_code: 2, stderr: "s.setup:5:55: a prior dose can't be negative\n" }
  })
}

test "an overdose's total includes the prior, which has its own line" with scenarios {
  with_files("expose 1", setup_of(one_beam, "{pore} prior 7"), () => {
    expect run_command("check s.tilt s.setup").stdout.lines()[3..7] == [
      "  It brings the point (0, 0) to 10 e/Å²:",
      "    3 from 1 exposure aimed at (0, 0), in pore",
      "    7 from before the script",
      "",
    ]
  })
}

test "a prior counts for its own region alone, and gets a column" with scenarios {
  regions = """
    region pore rectangle from 0, 0 to 0, 0 budget 10 prior 4.5
    region same rectangle from 0, 0 to 0, 0 budget 10
    """
  with_files(`repeat 3 { expose 1 }`, setup_of(one_beam, regions), () => {
    expect run_command("check s.tilt s.setup") == CommandResult {
      exit_code: 1,
      stdout: """
        s.tilt:1:12: region pore first exceeds its budget of 10 e/Å²
            1 | repeat 3 \{ expose 1 }
            in iteration 2 of `repeat` at s.tilt:1:1
          That's exposure 2, or action 2: expose 1 s at (0, 0), tilt 0°.
          It brings the point (0, 0) to 10.5 e/Å²:
            6 from 2 exposures aimed at (0, 0), in pore
            4.5 from before the script

        region  budget  prior  peak  peak at  result
        pore        10    4.5  13.5  (0, 0)   over budget from exposure 2
        same        10      0     9  (0, 0)   within budget

        OVERDOSE: 1 region goes over budget in 3 exposures.

        """,
    }
  })
}

test "a peak includes the prior, and is the prior where the script gave nothing" with scenarios {
  regions = """
    region pore rectangle from 0, 0 to 0, 0 budget 10 prior 4
    region next rectangle from 0, 1 to 0, 1 budget 10 prior 0.25
    region mapped circle at 5, 0 radius 1 budget 10 prior 2
    region fresh circle at 5, 0 radius 2 budget 1
    """
  with_files(`for a in 0, 60, -60 { tilt a; expose 1 }`, setup_of(one_beam, regions), () => {
    expect run_command("check s.tilt s.setup") == CommandResult {
      stdout: """
        region  budget  prior  peak  peak at  result
        pore        10      4    10  (0, 0)   within budget
        next        10   0.25  3.25  (0, 1)   within budget
        mapped      10      2     2  -        within budget
        fresh        1      0     0  -        never dosed

        SAFE: no region exceeds its budget in 3 exposures.

        """,
    }
  })
}

test "a prior's line follows all the shares, and it belongs to no beam" with scenarios {
  script = "beam view; expose 1\nbeam record\nrepeat 6 \{ expose 1; shift 0.1, 0 }"
  beams = "beam view diameter 12 rate 0.05\nbeam record diameter 1.2 rate 3"
  setup = setup_of(beams, "region pore rectangle from 0, 0 to 0, 0 budget 38 prior 20")
  with_files(script, setup, () => {
    expect run_command("check s.tilt s.setup") == CommandResult {
      exit_code: 1,
      stdout: """
        s.tilt:3:12: region pore first exceeds its budget of 38 e/Å²
            3 | repeat 6 \{ expose 1; shift 0.1, 0 }
            in iteration 6 of `repeat` at s.tilt:3:1
          That's exposure 7, or action 14: expose 1 s at (0.5, 0), tilt 0°, beam record.
          It brings the point (0, 0) to 38.05 e/Å²:
            3 from 1 exposure of beam record aimed at (0, 0), in pore
            3 from 1 exposure of beam record aimed at (0.1, 0), in no region
            3 from 1 exposure of beam record aimed at (0.2, 0), in no region
            3 from 1 exposure of beam record aimed at (0.3, 0), in no region
            3 from 1 exposure of beam record aimed at (0.4, 0), in no region
            3.05 from 2 exposures aimed elsewhere
            20 from before the script
          By beam: record 18, view 0.05

        region  budget  prior   peak  view  record  peak at  result
        pore        38     20  38.05  0.05      18  (0, 0)   over budget from exposure 7

        OVERDOSE: 1 region goes over budget in 7 exposures.

        """,
    }
  })
}

test "--no-peaks keeps the priors' column" with scenarios {
  regions = """
    region pore circle at 0, 0 radius 0.4 budget 3.000001 prior 0.000001
    region cell rectangle from -1, -1 to 1, 1 budget 130 prior 127
    """
  with_files("expose 1", setup_of(one_beam, regions), () => {
    expect run_command("--no-peaks check s.tilt s.setup") == CommandResult {
      stdout: """
        region    budget     prior  result
        pore    3.000001  0.000001  within budget
        cell         130       127  within budget

        SAFE: no region exceeds its budget in 1 exposure.

        """,
    }
  })
}

test "a stopped script's search counts the priors too" with scenarios {
  regions = """
    region pore rectangle from 0, 0 to 0, 0 budget 5 prior 0.500001
    region next rectangle from 0, 1 to 0, 1 budget 5 prior 3.5
    region mapped circle at 5, 0 radius 1 budget 5 prior 2
    """
  with_files(`for a in 0, 60, 70 { tilt a; expose 1 }`, setup_of(one_beam, regions), () => {
    expect run_command("check s.tilt s.setup") == CommandResult {
      exit_code: 1,
      stdout: """
        s.tilt:1:30: region pore first exceeds its budget of 5 e/Å²
            1 | for a in 0, 60, 70 \{ tilt a; expose 1 }
            in iteration 2 of `for` (a = 60) at s.tilt:1:1
          That's exposure 2, or action 4: expose 1 s at (0, 0), tilt 60°.
          It brings the point (0, 0) to 5.000001 e/Å²:
            4.5 from 2 exposures aimed at (0, 0), in pore
            0.500001 from before the script

        s.tilt:1:30: this exposure is at 70°, which the tilt table doesn't reach
            in iteration 3 of `for` (a = 70) at s.tilt:1:1

        region  budget     prior  result
        pore         5  0.500001  over budget from exposure 2
        next         5       3.5  unknown
        mapped       5         2  unknown

        OVERDOSE: 1 region goes over budget, and the script was stopped after 2 exposures.

        """,
    }
  })
}

test "a region that starts over its budget is an overdose, whether or not it's dosed"
    with scenarios {
  regions = "{pore} prior 10\nregion far circle at 5, 0 radius 1 budget 1 prior 1.5"
  with_files("expose 1", setup_of(one_beam, regions), () => {
    expect run_command("check s.tilt s.setup") == CommandResult {
      exit_code: 1,
      stdout: """
        region  budget  prior  peak  peak at  result
        pore         9     10    13  (0, 0)   over budget before the script
        far          1    1.5   1.5  -        over budget before the script

        OVERDOSE: 2 regions go over budget in 1 exposure.

        """,
    }
  })
}

test "a prior above its budget is an overdose even with no exposures" with scenarios {
  regions = """
    region used rectangle from 0, 0 to 0, 0 budget 2 prior 2.000001
    region full rectangle from 5, 0 to 5, 0 budget 2 prior 2
    """
  with_files("", setup_of(one_beam, regions), () => {
    expect run_command("check s.tilt s.setup") == CommandResult {
      exit_code: 1,
      stdout: """
        region  budget     prior      peak  peak at  result
        used         2  2.000001  2.000001  -        over budget before the script
        full         2         2         2  -        within budget

        OVERDOSE: 1 region goes over budget in 0 exposures.

        """,
    }
  })
}

test "a wrong command line exits with 2, and not as a verdict" with scenarios {
  with_files("expose 1", two_regions, () => {
    result =
      run_command("check s.tilt {each("", "s.setup --max-steps 0", "s.setup --max-search -1")}")
    expect result.exit_code == 2 and result.stdout == ""
  })
}

test "a script that makes no exposures gets no report, and exits with 2" with scenarios {
  script = each("", "move 0, 0\nfor a from 0 to -3 step 3 \{ tilt a; expose 6 }\n")
  with_files(script, setup_of(one_beam, pore), () => {
    expect run_command("check s.tilt s.setup {each("", "--no-peaks")}")
      == CommandResult { exit_code: 2, stderr: "s.tilt: the script makes no exposures\n" }
    expect run_command("expand s.tilt").exit_code == 0
  })
}

test "a comment can't hide an exposure from either command" with scenarios {
  with_files("expose 1 # 3 e/Å² # note\u{2028}expose 11\u{2029}\n", two_regions, () => {
    expect run_command(each("check s.tilt s.setup", "expand s.tilt")) == CommandResult {
      exit_code: 2,
      stderr: "s.tilt:1:10: unexpected character U+2028 in this comment\n",
    }
  })
}

test "a comment can't hide a region" with scenarios {
  hidden = "# the fragile one\u{85}region cell rectangle from 0, 0 to 0, 0 budget 1"
  with_files("expose 1\n", setup_of(one_beam, "{pore}\n{hidden}"), () => {
    expect run_command("check s.tilt s.setup") == CommandResult {
      exit_code: 2,
      stderr: "s.setup:6:1: unexpected character U+0085 in this comment\n",
    }
  })
}

test "a coarse tilt table gets a warning, and the script is still safe" with scenarios {
  script = `for a from -60 to 60 step 3 { tilt a; expose 1 }`
  setup = setup_of(one_beam, "region pore rectangle from 0, 0 to 0, 0 budget 95")
  with_files(script, setup, () => {
    expect run_command("check s.tilt s.setup") == CommandResult {
      stdout: """
        s.tilt:1:39: warning: the tilt table has no row between -60° and 0°, so doses may be too low

        region  budget  peak  peak at  result
        pore        95  91.5  (0, 0)   within budget

        SAFE: no region exceeds its budget in 41 exposures.

        """,
    }
  })
}

test "there's no warning on a row, in a gap of 15°, or between rows that change nothing"
    with scenarios {
  script = """
    tilt 40
    for a in -20, 7.5, 15, 60 \{
      tilt a
      beam record; expose 1
      beam focus; expose 0.25
    }
    """
  setup = """
    beam record diameter 3 rate 3
    beam focus diameter 0.8 rate 6 offset 0.499999, 0
    tilt -40 stretch 1 multiplier 1
    tilt 0 stretch 1 multiplier 1
    tilt 15 stretch 1.035 multiplier 0.966
    tilt 60 stretch 2 multiplier 0.5
    region edge rectangle from 0, 0 to 0.1, 0 budget 20
    """
  with_files(script, setup, () => {
    expect run_command("check s.tilt s.setup") == CommandResult {
      stdout: """
        region  budget     peak  record   focus  peak at   result
        edge        20  15.5205  10.347  5.1735  (0.1, 0)  within budget

        SAFE: no region exceeds its budget in 8 exposures.

        """,
    }
  })
}

test "the warning names the first such exposure, wherever it's aimed, just before the table"
    with scenarios {
  script = "expose 1\nmove 9, 0; tilt 0.000001; expose 0\ntilt -30; expose 1\ntilt 70; expose 1\n"
  setup = """
    beam diameter 1.2 rate 3
    tilt -60 stretch 2 multiplier 0.5
    tilt 0 stretch 1 multiplier 0.9
    tilt 15.000001 stretch 1 multiplier 0.9
    region pore rectangle from 0, 0 to 0, 0 budget 2
    """
  with_files(script, setup, () => {
    expect run_command("check s.tilt s.setup") == CommandResult {
      exit_code: 1,
      stdout: """
        s.tilt:1:1: region pore first exceeds its budget of 2 e/Å²
            1 | expose 1
          That's exposure 1, or action 1: expose 1 s at (0, 0), tilt 0°.
          It brings the point (0, 0) to 2.7 e/Å²:
            2.7 from 1 exposure aimed at (0, 0), in pore

        s.tilt:4:10: this exposure is at 70°, which the tilt table doesn't reach

        s.tilt:2:27: warning: the tilt table has no row between 0° and 15.000001°, so doses may be too low

        region  budget  result
        pore         2  over budget from exposure 1

        OVERDOSE: 1 region goes over budget, and the script was stopped after 3 exposures.

        """,
    }
  })
}

test "a duration that's rounded up can take a region over its budget" with scenarios {
  script = `repeat 41 { expose 130 / 41 }`
  regions = "region pore rectangle from 0, 0 to 0, 0 budget 130"
  with_files(script, setup_of(unit_beam, regions, flat_table), () => {
    expect run_command("check s.tilt s.setup") == CommandResult {
      exit_code: 1,
      stdout: """
        s.tilt:1:13: region pore first exceeds its budget of 130 e/Å²
            1 | repeat 41 \{ expose 130 / 41 }
            in iteration 41 of `repeat` at s.tilt:1:1
          That's exposure 41, or action 41: expose 3.170732 s at (0, 0), tilt 0°.
          It brings the point (0, 0) to 130.000012 e/Å²:
            130.000012 from 41 exposures aimed at (0, 0), in pore

        region  budget        peak  peak at  result
        pore       130  130.000012  (0, 0)   over budget from exposure 41

        OVERDOSE: 1 region goes over budget in 41 exposures.

        """,
    }
  })
}

test "a rounded step can miss a branch" with scenarios {
  script = """
    for a from -60 to 60 step 120 / 18 \{
      if a == 0 \{ expose 11 } else if abs(a) < 1 \{ tilt a }
    }
    """
  with_files(script, two_regions, () => {
    expect run_command("expand s.tilt") == CommandResult {
      stdout: """
             1  2:48    tilt to 0.000003°

        """,
    }
  })
}
