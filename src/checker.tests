import ./helpers { checked }

// Each second gives 1 e/Å² when flat, and 0.5 at 60°. The regions' edges are 1.2 µm apart.
const two_regions = """
  beam diameter 2 rate 1
  tilt 0 stretch 1 multiplier 1
  tilt 60 stretch 2 multiplier 0.5
  region a circle at 0, 0 radius 0.4 budget 3
  region b rectangle from -0.4, 1.6 to 0.4, 2.4 budget 3
  """

// It also tests that leaving out the peaks changes no region's status.
fn outcome_of(script: Str, setup_text: Str = two_regions) -> Outcome {
  outcome = checked(script, setup_text).outcome
  quick = checked(script, setup_text, wants_peaks: false).outcome
  expect quick.findings.map(it => it.status) == outcome.findings.map(it => it.status)
  outcome
}

fn Finding.blamed_shot(self) -> Size? {
  if @status is :overdosed(overdose) { overdose.shot } else { none }
}

// For each region, the number of the exposure that was too much, or 0 if none was.
fn culprits(script: Str, setup_text: Str = two_regions) -> List<Int> {
  outcome_of(script, setup_text).findings
    .map(finding => finding.blamed_shot().map(shot => shot + 1) else 0)
}

test "a script may use all of each budget" {
  expect outcome_of(`repeat 30 { move 0, 0; expose 0.1; move 0, 2; expose 0.1 }`).verdict() == :safe
  expect culprits(`repeat 31 { move 0, 0; expose 0.1; move 0, 2; expose 0.1 }`) == [61, 62]
}

test "a stretched shot at one region doses its neighbor" {
  expect culprits("expose 3; move 0, 2; expose 0.001") == [0, 0]
  expect culprits("expose 3; move 0, 2; tilt 60; expose 0.001") == [2, 0]
}

test "the multiplier scales the dose" {
  expect culprits("tilt 60; expose 6") == [0, 0]
  expect culprits("tilt 60; expose 6.000001") == [1, 1]
}

test "separate spots in one region don't add up" {
  expect culprits("move -1, 0; expose 3; move 1, 0; expose 3") == [0, 0]
  expect culprits("move -1, 0; expose 3; move 0.99999, 0; expose 3") == [2, 0]
}

test "a script that's stopped isn't safe, however little dose it gave" {
  ending = each(`while true {}`, `proc f() { f() }; f()`, "tilt 1 / 0", "tilt 61; expose 0")
  expect outcome_of("expose 1; {ending}").verdict() == :unfinished
  expect outcome_of("expose 4; {ending}").verdict() == :overdose
}

test "only an exposure needs the table to reach its tilt" {
  expect outcome_of("tilt -5; tilt 0; expose 1").verdict() == :safe
}

// Region b, whose budget is 3, gets the prior.
fn with_prior(prior: Str) -> Text { "{two_regions} prior {prior}" }

test "a script may use just what the prior leaves of a budget" {
  script = `repeat 3 { move 0, 0; expose 1; move 0, 2; expose 0.5 }`
  expect outcome_of(script, with_prior("1.5")).verdict() == :safe
  expect culprits(script, with_prior("1.500001")) == [0, 6]
}

test "a prior equal to the budget is safe until the region gets any dose" {
  script = "expose 1; move 0, 2; expose 0"
  expect outcome_of(script, with_prior("3")).verdict() == :safe
  expect culprits("{script}; expose 0.000001", with_prior("3")) == [0, 3]
}

test "a prior above the budget is an overdose that blames no exposure, whatever the script does" {
  script = each("", "expose 1", "move 0, 2; expose 1", `while true {}`, "tilt 61; expose 1")
  setup_text = with_prior(each("3.000001", "999999999999.999999"))
  expect outcome_of(script, setup_text).verdict() == :overdose
  expect culprits(script, setup_text) == [0, 0]
  expect culprits("expose 4; {script}", setup_text) == [1, 0]
}

// The spot beam's footprint just touches the wide one's, when the stage is in the same place.
const two_beams = """
  beam wide diameter 4 rate 1
  beam spot diameter 1 rate 3 offset 2.5, 0
  tilt 0 stretch 1 multiplier 1
  tilt 60 stretch 2 multiplier 0.5
  region all circle at 0, 0 radius 9 budget 3
  """

test "beams add up where their footprints overlap, and nowhere else" {
  expect culprits("beam wide; expose 3; beam spot; expose 1", two_beams) == [0]
  expect culprits("beam wide; expose 3; beam spot; shift -0.00001, 0; expose 1", two_beams) == [2]
}

fn why_stopped(script: Str) -> Text { outcome_of(script, two_beams).stop?.reason else "it wasn't" }

test "an exposure that can't be checked gives the first reason that applies" {
  expect why_stopped("move 10000, 0; tilt 61; expose 0") == "this exposure has no beam"
  expect why_stopped("move 10000, 0; tilt 61; beam spot; expose 0")
    == "this exposure is at 61°, which the tilt table doesn't reach"
  expect why_stopped("move 10000, 0; beam spot; expose 0")
    == "this exposure is aimed beyond ±10000 µm"
}

test "only an exposure needs a beam, or to be aimed in range" {
  expect why_stopped("move 10000, 0; beam spot; beam wide; expose 1") == "it wasn't"
  expect why_stopped("move 9997.5, -10000; beam spot; expose 1") == "it wasn't"
}

// The first two footprints touch on a slant, so it takes some 70,000 tests to see that they don't
// add up. The last two overlap.
const touch_then_overlap = "expose 1; move 0.6, 0.8; expose 1; move 9, 9; expose 1; expose 1"
const hard_region = "region hard rectangle from -1, -1 to 2, 2 budget 1\n"
const easy_region = "region easy circle at 9, 9 radius 0.1 budget 1\n"

fn limited_outcome(script: Str, regions: Str, max_search: Size) -> Outcome {
  setup_text = "beam diameter 1 rate 1; tilt 0 stretch 1 multiplier 1\n{regions}"
  checked(script, setup_text, wants_peaks: false, max_search).outcome
}

test "only a stopped script's search is cut short" {
  expect limited_outcome(touch_then_overlap, hard_region, 0).verdict() == :safe
  ending = each(`while true {}`, "tilt 1 / 0", "tilt 1; expose 1")
  outcome = limited_outcome("{touch_then_overlap}; {ending}", hard_region, 10_000)
  expect outcome.verdict() == :unfinished
  expect outcome.findings[0].status == :cut_short(CutShort { safe: 1, too_many: none })
}

test "a hard region doesn't hide another's overdose, in either order" {
  regions = each(hard_region + easy_region, easy_region + hard_region)
  outcome = limited_outcome(touch_then_overlap + `; while true {}`, regions, 10_000)
  expect outcome.is_cut_short() and outcome.verdict() == :overdose
  expect outcome.findings.filter_map(finding => finding.blamed_shot()) == [3]
}

test "a hard region gets the effort that easy ones don't need" {
  idle = List.filled_by(99, i => "region idle{i} circle at 50, 50 radius 1 budget 1\n").join("")
  script = touch_then_overlap + `; while true {}`
  expect limited_outcome(script, hard_region, 2000).is_cut_short()
  expect not limited_outcome(script, hard_region + idle, 200_000).is_cut_short()
}
