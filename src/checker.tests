import ./parser
import ./setup_parser

// Each second gives 1 e/Å² when flat, and 0.5 at 60°. The regions' edges are 1.2 µm apart.
const two_regions = """
  beam diameter 2 rate 1
  tilt 0 stretch 1 multiplier 1
  tilt 60 stretch 2 multiplier 0.5
  region a circle at 0, 0 radius 0.4 budget 3
  region b rectangle from -0.4, 1.6 to 0.4, 2.4 budget 3
  """

fn outcome_of(script: Str) -> Outcome {
  expansion = interpreter.expand(parser.parse(script), 1000)
  regions = setup_parser.parse(two_regions)
  outcome = check_doses(expansion, regions, wants_peaks: true)
  quick = check_doses(expansion, regions, wants_peaks: false)
  expect quick.findings.map(it => it.overdose) == outcome.findings.map(it => it.overdose)
  outcome
}

// For each region, the number of the exposure that was too much, or 0 if none was.
fn culprits(script: Str) -> List<Int> {
  outcome_of(script).findings.map(finding => finding.overdose.map(it => it.shot + 1) else 0)
}

test "a script may use all of each budget" {
  expect outcome_of(`repeat 30 { move 0, 0; expose 0.1; move 0, 2; expose 0.1 }`).verdict() == :safe
  expect culprits(`repeat 31 { move 0, 0; expose 0.1; move 0, 2; expose 0.1 }`) == [61, 62]
}

test "a stretched shot at one region doses its neighbor" {
  expect culprits("expose 3; move 0, 2; expose 0.001") == [0, 0]
  expect culprits("expose 3; move 0, 2; tilt 60; expose 0.001") == [2, 0]
}

test "the multiplier scales the dose" {
  expect culprits("tilt 60; expose 6") == [0, 0]
  expect culprits("tilt 60; expose 6.000001") == [1, 1]
}

test "separate spots in one region don't add up" {
  expect culprits("move -1, 0; expose 3; move 1, 0; expose 3") == [0, 0]
  expect culprits("move -1, 0; expose 3; move 0.99999, 0; expose 3") == [2, 0]
}

test "a script that's stopped isn't safe, however little dose it gave" {
  ending = each(`while true {}`, `proc f() { f() }; f()`, "tilt 1 / 0", "tilt 61; expose 0")
  expect outcome_of("expose 1; {ending}").verdict() == :unfinished
  expect outcome_of("expose 4; {ending}").verdict() == :overdose
}

test "only an exposure needs the table to reach its tilt" {
  expect outcome_of("tilt -5; tilt 0; expose 1").verdict() == :safe
}
