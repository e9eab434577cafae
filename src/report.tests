import random
import ./parser
import ./setup_parser

fn report_of(script: Str, setup: Str) -> Text {
  expansion = interpreter.expand(parser.parse(script), 1000)
  outcome =
    checker.check_doses(expansion, setup_parser.parse(setup), wants_peaks: true, max_search: 1000)
  check_report(outcome, expansion.events, Source { name: "s", text: script })
}

const no_budget = """
  beam diameter 1 rate 1
  tilt 0 stretch 1 multiplier 1
  region dot rectangle from 0, 0 to 0, 0 budget 0
  """

// Each character that a comment might hold, and how a quote shows it.
const comment_chars = [('x', 'x'), ('\t', ' '), ('Å', 'Å'), ('🔬', '🔬'), ('\u{1b}', '\u{fffd}')]

test "a quote is its whole line, or at most 200 characters from its statement on" (seed: u32) {
  var rng = random.new(seed)
  lead = "tilt 0;\t".repeat(if rng.chance(0.3) { 0 } else { rng.below(40) })
  var line = "{lead}expose 1 #"
  var shown = line.replace("\t", " ").char_list()

  // The line, or its part from the statement on, is often close to the limit.
  size = [200, lead.size + 200, rng.below(600)][rng.below(3)] + rng.between(-1, 1)
  while shown.size < size or shown.last() == ' ' {
    (char, shown_as) = comment_chars[rng.below(comment_chars.size)]
    line.push_char(char)
    shown.push(shown_as)
  }

  start = if shown.size > 200 { lead.size } else { 0 }
  end = min(start + 200, shown.size)
  var expected: Text = if start > 0 { "... " } else { "" }
  for char in shown[start..end] { expected.push_char(char) }
  if end < shown.size { expected += " ..." }

  (indent, padding) = (" \t".repeat(rng.below(3)), " ".repeat(rng.below(3) * 150))
  for (above, number) in [("", 1), ("\u{feff}", 1), ("# Å\r\n", 2), ("# Å\r", 2)] {
    report = report_of("{above}{indent}{line}{padding}\ntilt 0", no_budget)
    expect report.lines()[1] == "    {number} | {expected}"
  }
}
