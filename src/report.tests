import random
import ./parser
import ./setup_parser

fn report_of(script: Str, setup: Str, max_search: Size = 1000) -> Text {
  expansion = interpreter.expand(parser.parse(script), 1000)
  outcome = checker.check_doses(expansion, setup_parser.parse(setup), wants_peaks: true, max_search)
  check_report(outcome, expansion.events, Source { name: "s", text: script })
}

const no_budget = """
  beam diameter 1 rate 1
  tilt 0 stretch 1 multiplier 1
  region dot rectangle from 0, 0 to 0, 0 budget 0
  """

// Each character that a comment might hold, and how a quote shows it.
const comment_chars = [('x', 'x'), ('\t', ' '), ('Å', 'Å'), ('🔬', '🔬'), ('\u{1b}', '\u{fffd}')]

test "a quote is its whole line, or at most 200 characters from its statement on" (seed: u32) {
  var rng = random.new(seed)
  lead = "tilt 0;\t".repeat(if rng.chance(0.3) { 0 } else { rng.below(40) })
  var line = "{lead}expose 1 #"
  var shown = line.replace("\t", " ").char_list()

  // The line, or its part from the statement on, is often close to the limit.
  size = [200, lead.size + 200, rng.below(600)][rng.below(3)] + rng.between(-1, 1)
  while shown.size < size or shown.last() == ' ' {
    (char, shown_as) = comment_chars[rng.below(comment_chars.size)]
    line.push_char(char)
    shown.push(shown_as)
  }

  start = if shown.size > 200 { lead.size } else { 0 }
  end = min(start + 200, shown.size)
  var expected: Text = if start > 0 { "... " } else { "" }
  for char in shown[start..end] { expected.push_char(char) }
  if end < shown.size { expected += " ..." }

  (indent, padding) = (" \t".repeat(rng.below(3)), " ".repeat(rng.below(3) * 150))
  for (above, number) in [("", 1), ("\u{feff}", 1), ("# Å\r\n", 2), ("# Å\r", 2)] {
    report = report_of("{above}{indent}{line}{padding}\ntilt 0", no_budget)
    expect report.lines()[1] == "    {number} | {expected}"
  }
}

data Row { angle: Int, stretch: Int, multiplier: Int }
data Exposure { angle: Int, is_aimed_too_far: Bool }

fn model_warning(rows: [Row], exposures: [Exposure]) -> Text? {
  for index, exposure in exposures {
    // An exposure that's refused isn't counted, and nor are those after it.
    low = try rows.last_where(row => row.angle <= exposure.angle)
    high = try rows.first_where(row => row.angle >= exposure.angle)
    if exposure.is_aimed_too_far { return none }
    factors = [low.stretch, low.multiplier, high.stretch, high.multiplier]
    if high.angle - low.angle > 15 and factors != [1, 1, 1, 1] {
      gap = "no row between {low.angle}° and {high.angle}°"
      return "s:{2 * index + 2}:1: warning: the tilt table has {gap}, so doses may be too low"
    }
  }

  none
}

// Angles go by 5°, so that gaps of just 15° and tilts right on a row are common.
test "only the first counted exposure in a wide gap gets a warning" (seed: u32) {
  var rng = random.new(seed), rows = List<Row>(), exposures = List<Exposure>()
  var setup = "beam b diameter 1 rate 1 offset 1, 0\n", script = "beam b; "
  setup += "region dot rectangle from 1, 0 to 1, 0 budget {rng.below(8)}\n"
  for angle in -30..=30 by 5 {
    if angle.abs() < 30 and rng.chance(0.75) { continue }
    (stretch, multiplier) = [(1, 1), (1, 1), (2, 1), (1, 2)][rng.below(4)]
    setup += "tilt {angle} stretch {stretch} multiplier {multiplier}\n"
    rows.push(Row { angle, stretch, multiplier })
  }

  for _ in 0..rng.between(1, 8) {
    (angle, is_aimed_too_far) = (5 * rng.between(-6, 7), rng.chance(0.1))
    x = if is_aimed_too_far { 10_000 } else { 9 * rng.below(2) }
    script += "move {x}, 0; tilt {angle}\nexpose {rng.below(3)}\n"
    exposures.push(Exposure { angle, is_aimed_too_far })
  }

  report = report_of(script, setup, max_search: each(0, 1000))
  paragraphs = report.split_text("\n\n")
  if model_warning(rows, exposures) is some(warning) {
    expect report.count("warning") == 1 and paragraphs[paragraphs.size - 3] == warning
  } else {
    expect not report.contains("warning")
  }
}
