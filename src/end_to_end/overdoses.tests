// Tests an overdose's section of the report: what's blamed, and the shares of its dose.
import server/scenarios { CommandResult, run_command }
import ../main { flat_table, one_beam, setup_of, two_regions, unit_beam, with_files }

test "an overdose names its statement, its calls and every loop's iteration" with scenarios {
  script = """
    proc shoot(seconds) \{
      repeat 4 \{ expose seconds / 4 }
    }
    proc visit(y, is_long) \{
      move 0, y
      for pass from 10 to 20 step 10 \{ if is_long \{ shoot(1) } else \{ shoot(0.5) } }
    }
    let round_number = 0
    while round_number < 2 \{
      for y in 0, 2 \{ visit(y, y > 0) }
      round_number = round_number + 1
    }
    """
  with_files(script, two_regions, () => {
    expect run_command("check s.tilt s.setup") == CommandResult {
      exit_code: 1,
      stdout: """
        s.tilt:2:14: region b first exceeds its budget of 3 e/Å²
            2 | repeat 4 \{ expose seconds / 4 }
            in iteration 1 of `repeat` at s.tilt:2:3
            in shoot(seconds = 1), called at s.tilt:6:49
            in iteration 2 of `for` (pass = 20) at s.tilt:6:3
            in visit(y = 2, is_long = true), called at s.tilt:10:19
            in iteration 2 of `for` (y = 2) at s.tilt:10:3
            in iteration 2 of `while` at s.tilt:9:1
          That's exposure 29, or action 33: expose 0.25 s at (0, 2), tilt 0°.
          It brings the point (0, 2) to 3.25 e/Å²:
            3.25 from 13 exposures aimed at (0, 2), in b

        region  budget  peak  peak at  result
        a            3     2  (0, 0)   within budget
        b            3     4  (0, 2)   over budget from exposure 29

        OVERDOSE: 1 region goes over budget in 32 exposures.

        """,
    }
  })
}

test "an exposure in a while loop's test belongs to the iteration that it's for" with scenarios {
  script = """
    proc more() \{ expose 2; return true }
    let n = 0
    while more() \{
      n = n + 1
      if n == 3 \{ break }
    }
    """
  regions = """
    region rim rectangle from 0.4, 0 to 0.4, 0 budget 5
    region cell circle at 0, 0 radius 2 budget 6
    region pore rectangle from 0, 0 to 0, 0 budget 4
    """
  with_files(script, setup_of(unit_beam, regions, flat_table), () => {
    expect run_command("check s.tilt s.setup --no-peaks") == CommandResult {
      exit_code: 1,
      stdout: """
        s.tilt:1:15: region rim first exceeds its budget of 5 e/Å²
            1 | proc more() \{ expose 2; return true }
            in more(), called at s.tilt:3:7
            in iteration 3 of `while` at s.tilt:3:1
          That's exposure 3, or action 3: expose 2 s at (0, 0), tilt 0°.
          It brings the point (0.4, 0) to 6 e/Å²:
            6 from 3 exposures aimed at (0, 0), in cell

        s.tilt:1:15: region pore first exceeds its budget of 4 e/Å²
            1 | proc more() \{ expose 2; return true }
            in more(), called at s.tilt:3:7
            in iteration 3 of `while` at s.tilt:3:1
          That's exposure 3, or action 3: expose 2 s at (0, 0), tilt 0°.
          It brings the point (0, 0) to 6 e/Å²:
            6 from 3 exposures aimed at (0, 0), in cell

        region  budget  result
        rim          5  over budget from exposure 3
        cell         6  within budget
        pore         4  over budget from exposure 3

        OVERDOSE: 2 regions go over budget in 3 exposures.

        """,
    }
  })
}

test "overdoses are reported earliest first, without the loops that have ended" with scenarios {
  script = `proc f() { repeat 2 { return } }; f(); move 0, 2; expose 4; move 0, 0; expose 4`
  with_files(script, two_regions, () => {
    lines = run_command("check s.tilt s.setup").stdout.lines()
    expect lines.filter(line => line.starts_with("s.tilt") or line.starts_with("    in ")) == [
      "s.tilt:1:51: region b first exceeds its budget of 3 e/Å²",
      "s.tilt:1:72: region a first exceeds its budget of 3 e/Å²",
    ]
  })
}

test "an overdose deep in a recursion shows every call" with scenarios {
  with_files(`proc f() { expose 0.01; f() }; f()`, two_regions, () => {
    result = run_command("check s.tilt s.setup")
    (overdose, _) = result.stdout.cut_text("\n\n")
    expect result.exit_code == 1 and overdose.count("in f(), called at") == 301
    expect result.stdout.ends_with(
      "over budget, and the script was stopped after 1,999 exposures.\n"
    )
  })
}

test "a line of over 200 characters is quoted from its statement on" with scenarios {
  digits = "0123456789".repeat(19)
  visits = List.filled_by(13, i => "move {15 + 5 * i}, 0; expose 1")
  script = """
      move 0, 0; expose 1 # Å² {digits[..175]}
    move 5, 0; expose 1 # Å² {digits[..176]}
    move 10, 0
      expose 1 # Å² {digits[..187]}
    {visits.join("; ")}
    """
  regions = [("a", 0), ("b", 5), ("c", 10), ("d", 20)].map(
    ((name, x)) => "region {name} rectangle from {x}, 0 to {x}, 0 budget 2"
  )
  with_files(script, setup_of(one_beam, regions.join("\n")), () => {
    result = run_command("check s.tilt s.setup")
    expect result.exit_code == 1
    expect result.stdout.lines().filter(line => line.contains(" | ")).join("\n") == """
          1 | move 0, 0; expose 1 # Å² {digits[..175]}
          2 | ... expose 1 # Å² {digits[..176]}
          4 | expose 1 # Å² {digits[..186]} ...
          5 | ... expose 1; {visits[2..10].join("; ")}; move 65, 0; ex ...
      """
  })
}

test "the report says how much came from shots at a neighbor" with scenarios {
  with_files("expose 2.5; move 0, 2; tilt 60; expose 2", two_regions, () => {
    report = run_command("check s.tilt s.setup").stdout
    expect report.starts_with("s.tilt:1:33: region a first exceeds")
    expect report.lines()[4..7] == [
      "    2.5 from 1 exposure aimed at (0, 0), in a",
      "    1 from 1 exposure aimed at (0, 2), in b",
      "",
    ]
  })
}

test "only the largest shares of a dose get a line each" with scenarios {
  with_files(`for i from 1 to 8 { move i / 10, 0; expose i / 10 }`, two_regions, () => {
    expect run_command("check s.tilt s.setup").stdout.lines()[5..11] == [
      "    0.8 from 1 exposure aimed at (0.8, 0), in no region",
      "    0.7 from 1 exposure aimed at (0.7, 0), in no region",
      "    0.6 from 1 exposure aimed at (0.6, 0), in no region",
      "    0.5 from 1 exposure aimed at (0.5, 0), in no region",
      "    0.4 from 1 exposure aimed at (0.4, 0), in a",
      "    0.6 from 3 exposures aimed elsewhere",
    ]
  })
}
