// These tests run the real main on a simulated machine, with input that it refuses. The rest are in
// end_to_end/, by subject, and share the helpers and setups here.
import server/scenarios { CommandResult, run_command }

// The scene can run commands on the files s.tilt and s.setup.
pub fn with_files(script: Str, setup: Str, scene: fn()) {
  scenarios.run(main, autostart: false, files: [("s.tilt", script), ("s.setup", setup)], scene)
}

pub fn setup_of(beams: Str, regions: Str, tilts: Str = coarse_table) -> Text {
  "{beams}\n{tilts}\n{regions}\n"
}

const coarse_table = """
  tilt -60 stretch 2 multiplier 0.5
  tilt 0 stretch 1 multiplier 1
  tilt 60 stretch 2 multiplier 0.5
  """

pub const flat_table = """
  tilt -60 stretch 1 multiplier 1
  tilt 60 stretch 1 multiplier 1
  """

pub const unit_beam = "beam diameter 1 rate 1"
pub const one_beam = "beam diameter 1.2 rate 3"

pub const three_beams = """
  beam view diameter 12 rate 0.05
  beam focus diameter 0.8 rate 6 offset 1.5, 0
  beam record diameter 1.2 rate 3
  """

pub const pore = "region pore rectangle from 0, 0 to 0, 0 budget 9"

pub const two_regions = """
  beam diameter 2 rate 1
  tilt 0 stretch 1 multiplier 1
  tilt 60 stretch 2 multiplier 0.5
  region a circle at 0, 0 radius 0.4 budget 3
  region b circle at 0, 2 radius 0.4 budget 3
  """

test "a wrong command line exits with 2, and not as a verdict" with scenarios {
  with_files("expose 1", two_regions, () => {
    result =
      run_command("check s.tilt {each("", "s.setup --max-steps 0", "s.setup --max-search -1")}")
    expect result.exit_code == 2 and result.stdout == ""
  })
}

test "a script that can't be read or parsed exits with 2" with scenarios {
  with_files("expose 1\nmove 1", two_regions, () => {
    expect run_command("expand s.tilt") == CommandResult {
      exit_code: 2,
      stderr: "s.tilt:2:7: expected `,`, but found the end of the file\n",
    }

    expect run_command("expand x")
      == CommandResult { exit_code: 2, stderr: "tiltcheck: x: no such file or folder\n" }
  })
}

test "a mistake in the setup names that file" with scenarios {
  with_files("expose 1", two_regions, () => {
    expect run_command("check s.setup s.tilt") == CommandResult {
      exit_code: 2,
      stderr: "s.tilt:1:1: expected `beam`, `tilt` or `region`, but found `expose`\n",
    }
  })
}

test "a setup that mixes named and unnamed beams exits with 2" with scenarios {
  setup = setup_of("beam diameter 1 rate 1\nbeam view diameter 12 rate 0.05", pore)
  with_files("expose 1\n", setup, () => {
    expect run_command("check s.tilt s.setup") == CommandResult {
      exit_code: 2,
      stderr: "s.setup:2:1: named and unnamed beams can't be mixed\n",
    }
  })
}

test "a negative prior exits with 2" with scenarios {
  region = "region pore circle at 0, 0 radius 0.4 budget 10 prior -1"
  with_files("expose 1\n", setup_of(one_beam, region), () => {
    expect run_command("check s.tilt s.setup")
      == CommandResult { exit_code: 2, stderr: "s.setup:5:55: a prior dose can't be negative\n" }
  })
}

test "check refuses the first name in the file that the setup lacks" with scenarios {
  (script, place) = each(
    ("beam record; expose 1\nif false \{ beam trial }\nbeam search\n", "2:17"),
    (`proc f() { beam trial }; beam search; beam trial`, "1:17"),
    (`beam trial; proc f() { beam search }`, "1:6"),
  )
  with_files(script, setup_of(three_beams, pore), () => {
    expect run_command("check s.tilt s.setup")
      == CommandResult { exit_code: 2, stderr: "s.tilt:{place}: the setup has no beam trial\n" }
  })
}

test "an unnamed beam answers to no name" with scenarios {
  with_files("beam view", two_regions, () => {
    expect run_command("check s.tilt s.setup")
      == CommandResult { exit_code: 2, stderr: "s.tilt:1:6: the setup has no beam view\n" }
  })
}

test "`beam diameter` in a script is a mistake for both commands" with scenarios {
  with_files("beam diameter", two_regions, () => {
    expect run_command(each("expand s.tilt", "check s.tilt s.setup")) == CommandResult {
      exit_code: 2,
      stderr: "s.tilt:1:6: expected a beam's name, but found `diameter`\n",
    }
  })
}

test "a comment can't hide an exposure from either command" with scenarios {
  with_files("expose 1 # 3 e/Å² # note\u{2028}expose 11\u{2029}\n", two_regions, () => {
    expect run_command(each("check s.tilt s.setup", "expand s.tilt")) == CommandResult {
      exit_code: 2,
      stderr: "s.tilt:1:10: unexpected character U+2028 in this comment\n",
    }
  })
}

test "a comment can't hide a region" with scenarios {
  hidden = "# the fragile one\u{85}region cell rectangle from 0, 0 to 0, 0 budget 1"
  with_files("expose 1\n", setup_of(one_beam, "{pore}\n{hidden}"), () => {
    expect run_command("check s.tilt s.setup") == CommandResult {
      exit_code: 2,
      stderr: "s.setup:6:1: unexpected character U+0085 in this comment\n",
    }
  })
}

test "a script that makes no exposures gets no report, and exits with 2" with scenarios {
  script = each("", "move 0, 0\nfor a from 0 to -3 step 3 \{ tilt a; expose 6 }\n")
  with_files(script, setup_of(one_beam, pore), () => {
    expect run_command("check s.tilt s.setup {each("", "--no-peaks")}")
      == CommandResult { exit_code: 2, stderr: "s.tilt: the script makes no exposures\n" }
    expect run_command("expand s.tilt").exit_code == 0
  })
}
