// Tests the report on a setup with named beams.
import server/scenarios { CommandResult, run_command }
import ../main { pore, setup_of, three_beams, with_files }

const three_images = """
  proc image(a) \{
    tilt a
    beam view; expose 1
    beam focus; expose 0.5
    beam record; expose 1
  }
  for a in 0, 60, -60 \{ image(a) }
  """

test "the table gives each beam's dose at the peak" with scenarios {
  regions = """
    region pore rectangle from 0, 0 to 0, 0 budget 6.1
    region focus rectangle from 1.5, 0.6 to 1.5, 0.6 budget 5
    region next rectangle from 0, 8 to 0, 8 budget 1
    region far circle at 20, 0 radius 1 budget 1
    """
  setup = setup_of(three_beams + "\nbeam spare diameter 1 rate 1", regions)
  with_files(three_images, setup, () => {
    expect run_command("check s.tilt s.setup") == CommandResult {
      stdout: """
        region  budget  peak  view  focus  record  spare  peak at     result
        pore       6.1   6.1   0.1      0       6      0  (0, 0)      within budget
        focus        5   3.1   0.1      3       0      0  (1.5, 0.6)  within budget
        next         1  0.05  0.05      0       0      0  (0, 8)      within budget
        far          1     0     0      0       0      0  -           never dosed

        SAFE: no region exceeds its budget in 9 exposures.

        """,
    }
  })
}

test "an overdose has each beam's dose so far, and the table has it at the end" with scenarios {
  regions = """
    region pore rectangle from 0, 0 to 0, 0 budget 9
    region next rectangle from 1.5, 0 to 1.5, 0 budget 6
    """
  with_files(three_images + "\nimage(0)\n", setup_of(three_beams, regions), () => {
    expect run_command("check s.tilt s.setup") == CommandResult {
      exit_code: 1,
      stdout: """
        s.tilt:4:15: region next first exceeds its budget of 6 e/Å²
            4 | beam focus; expose 0.5
            in image(a = -60), called at s.tilt:7:23
            in iteration 3 of `for` (a = -60) at s.tilt:7:1
          That's exposure 8, or action 19: expose 0.5 s at (0, 0), tilt -60°, beam focus.
          It brings the point (1.5, 0) to 6.1 e/Å²:
            6 from 3 exposures of beam focus aimed at (1.5, 0), in next
            0.1 from 3 exposures of beam view aimed at (0, 0), in pore
          By beam: focus 6, view 0.1

        s.tilt:5:16: region pore first exceeds its budget of 9 e/Å²
            5 | beam record; expose 1
            in image(a = 0), called at s.tilt:8:1
          That's exposure 12, or action 28: expose 1 s at (0, 0), tilt 0°, beam record.
          It brings the point (0, 0) to 9.15 e/Å²:
            9 from 4 exposures of beam record aimed at (0, 0), in pore
            0.15 from 4 exposures of beam view aimed at (0, 0), in pore
          By beam: record 9, view 0.15

        region  budget  peak  view  focus  record  peak at   result
        pore         9  9.15  0.15      0       9  (0, 0)    over budget from exposure 12
        next         6  9.15  0.15      9       0  (1.5, 0)  over budget from exposure 8

        OVERDOSE: 2 regions go over budget in 12 exposures.

        """,
    }
  })
}

test "beams are ordered by exact dose, rounded up singly, and left out if they gave none"
    with scenarios {
  beams = ["a", "b", "c", "d"].map(name => "beam {name} diameter 1 rate 0.1").join("\n")
  script = "beam c; expose 0; beam a; expose 0.000001; beam d; expose 0.000002; beam b; expose 90"
  with_files(script, setup_of(beams, pore), () => {
    expect run_command("check s.tilt s.setup").stdout.lines()[3..9] == [
      "  It brings the point (0, 0) to 9.000001 e/Å²:",
      "    9 from 1 exposure of beam b aimed at (0, 0), in pore",
      "    0.000001 from 1 exposure of beam d aimed at (0, 0), in pore",
      "    0.000001 from 1 exposure of beam a aimed at (0, 0), in pore",
      "    0 from 1 exposure of beam c aimed at (0, 0), in pore",
      "  By beam: b 9, d 0.000001, a 0.000001",
    ]
  })
}

test "equal shares go in the script's order, and equal beams in the setup's" with scenarios {
  script = """
    beam b; expose 1
    beam a
    repeat 4 \{ expose 1; shift 0.1, 0 }
    beam b; move 0, 0; expose 3
    beam c; expose 0.25
    move 0.1, 0; expose 0.25
    """
  beams = """
    beam c diameter 2 rate 1 offset -0.5, 0.25
    beam unused diameter 2 rate 1
    beam a diameter 2 rate 1
    beam b diameter 2 rate 1
    """
  with_files(script, setup_of(beams, "region cell rectangle from 0, 0 to 0, 0 budget 8.25"), () => {
    expect run_command("check s.tilt s.setup") == CommandResult {
      exit_code: 1,
      stdout: """
        s.tilt:6:14: region cell first exceeds its budget of 8.25 e/Å²
            6 | move 0.1, 0; expose 0.25
          That's exposure 8, or action 18: expose 0.25 s at (0.1, 0), tilt 0°, beam c.
          It brings the point (0, 0) to 8.5 e/Å²:
            4 from 2 exposures of beam b aimed at (0, 0), in cell
            1 from 1 exposure of beam a aimed at (0, 0), in cell
            1 from 1 exposure of beam a aimed at (0.1, 0), in no region
            1 from 1 exposure of beam a aimed at (0.2, 0), in no region
            1 from 1 exposure of beam a aimed at (0.3, 0), in no region
            0.5 from 2 exposures aimed elsewhere
          By beam: a 4, b 4, c 0.5

        region  budget  peak    c  unused  a  b  peak at  result
        cell      8.25   8.5  0.5       0  4  4  (0, 0)   over budget from exposure 8

        OVERDOSE: 1 region goes over budget in 8 exposures.

        """,
    }
  })
}

test "--no-peaks leaves out the beams' columns, but not an overdose's beams" with scenarios {
  with_files("beam record; expose 4", setup_of(three_beams, pore), () => {
    expect run_command("check s.tilt s.setup --no-peaks").stdout.lines()[5..9] == [
      "  By beam: record 12",
      "",
      "region  budget  result",
      "pore         9  over budget from exposure 1",
    ]
  })
}

test "a named beam is never guessed, even if it's the only one" with scenarios {
  script = "repeat 2 \{\n  tilt 70\n  expose 1\n  beam record\n}\n"
  with_files(script, setup_of("beam record diameter 1.2 rate 3", pore), () => {
    expect run_command("check s.tilt s.setup") == CommandResult {
      exit_code: 3,
      stdout: """
        s.tilt:3:3: this exposure has no beam
            in iteration 1 of `repeat` at s.tilt:1:1

        region  budget  result
        pore         9  unknown

        UNFINISHED: the script was stopped after 0 exposures, so the rest of it is unchecked.

        """,
    }
  })
}

test "an aim includes its offset, and one that's too far stops the check" with scenarios {
  script = "beam focus\nfor x in 0, 9998.5, 9998.500001 \{ move x, 0; expose 1 }\n"
  regions = """
    region edge rectangle from 10000, 0 to 10000, 0 budget 5
    region pore rectangle from 0, 0 to 0, 0 budget 0
    """
  with_files(script, setup_of(three_beams, regions), () => {
    expect run_command("check s.tilt s.setup") == CommandResult {
      exit_code: 1,
      stdout: """
        s.tilt:2:46: region edge first exceeds its budget of 5 e/Å²
            2 | for x in 0, 9998.5, 9998.500001 \{ move x, 0; expose 1 }
            in iteration 2 of `for` (x = 9998.5) at s.tilt:2:1
          That's exposure 2, or action 5: expose 1 s at (9998.5, 0), tilt 0°, beam focus.
          It brings the point (10000, 0) to 6 e/Å²:
            6 from 1 exposure of beam focus aimed at (10000, 0), in edge
          By beam: focus 6

        s.tilt:2:46: this exposure is aimed beyond ±10000 µm
            in iteration 3 of `for` (x = 9998.500001) at s.tilt:2:1

        region  budget  result
        edge         5  over budget from exposure 2
        pore         0  unknown

        OVERDOSE: 1 region goes over budget, and the script was stopped after 2 exposures.

        """,
    }
  })
}
