import random
import ./helpers { checked }

const no_budget = """
  beam diameter 1 rate 1
  tilt 0 stretch 1 multiplier 1
  region dot rectangle from 0, 0 to 0, 0 budget 0
  """

// Each character that a comment might hold, and how a quote shows it.
const comment_chars = [('x', 'x'), ('\t', ' '), ('Å', 'Å'), ('🔬', '🔬'), ('\u{1b}', '\u{fffd}')]

test "a quote is its whole line, or at most 200 characters from its statement on" (seed: u32) {
  var rng = random.new(seed)
  lead = "tilt 0;\t".repeat(if rng.chance(0.3) { 0 } else { rng.below(40) })
  var line = "{lead}expose 1 #"
  var shown = line.replace("\t", " ").char_list()

  // The line, or its part from the statement on, is often close to the limit.
  size = [200, lead.size + 200, rng.below(600)][rng.below(3)] + rng.between(-1, 1)
  while shown.size < size or shown.last() == ' ' {
    (char, shown_as) = comment_chars[rng.below(comment_chars.size)]
    line.push_char(char)
    shown.push(shown_as)
  }

  start = if shown.size > 200 { lead.size } else { 0 }
  end = min(start + 200, shown.size)
  var expected: Text = if start > 0 { "... " } else { "" }
  for char in shown[start..end] { expected.push_char(char) }
  if end < shown.size { expected += " ..." }

  (indent, padding) = (" \t".repeat(rng.below(3)), " ".repeat(rng.below(3) * 150))
  for (above, number) in [("", 1), ("\u{feff}", 1), ("# Å\r\n", 2), ("# Å\r", 2)] {
    report = checked("{above}{indent}{line}{padding}\ntilt 0", no_budget).report()
    expect report.lines()[1] == "    {number} | {expected}"
  }
}

data Row { angle: Int, stretch: Int, multiplier: Int }
data Exposure { angle: Int, is_aimed_too_far: Bool }

fn model_warning(rows: [Row], exposures: [Exposure]) -> Text? {
  for index, exposure in exposures {
    // An exposure that's refused isn't counted, and nor are those after it.
    low = try rows.last_where(row => row.angle <= exposure.angle)
    high = try rows.first_where(row => row.angle >= exposure.angle)
    if exposure.is_aimed_too_far { return none }
    factors = [low.stretch, low.multiplier, high.stretch, high.multiplier]
    if high.angle - low.angle > 15 and factors != [1, 1, 1, 1] {
      gap = "no row between {low.angle}° and {high.angle}°"
      return "s:{2 * index + 2}:1: warning: the tilt table has {gap}, so doses may be too low"
    }
  }

  none
}

// Angles go by 5°, so that gaps of just 15° and tilts right on a row are common.
test "only the first counted exposure in a wide gap gets a warning" (seed: u32) {
  var rng = random.new(seed), rows = List<Row>(), exposures = List<Exposure>()
  var setup = "beam b diameter 1 rate 1 offset 1, 0\n", script = "beam b; "
  setup += "region dot rectangle from 1, 0 to 1, 0 budget {rng.below(8)}\n"
  for angle in -30..=30 by 5 {
    if angle.abs() < 30 and rng.chance(0.75) { continue }
    (stretch, multiplier) = [(1, 1), (1, 1), (2, 1), (1, 2)][rng.below(4)]
    setup += "tilt {angle} stretch {stretch} multiplier {multiplier}\n"
    rows.push(Row { angle, stretch, multiplier })
  }

  for _ in 0..rng.between(1, 8) {
    (angle, is_aimed_too_far) = (5 * rng.between(-6, 7), rng.chance(0.1))
    x = if is_aimed_too_far { 10_000 } else { 9 * rng.below(2) }
    script += "move {x}, 0; tilt {angle}\nexpose {rng.below(3)}\n"
    exposures.push(Exposure { angle, is_aimed_too_far })
  }

  report = checked(script, setup, max_search: each(0, 1000)).report()
  paragraphs = report.split_text("\n\n")
  if model_warning(rows, exposures) is some(warning) {
    expect report.count("warning") == 1 and paragraphs[paragraphs.size - 3] == warning
  } else {
    expect not report.contains("warning")
  }
}

data Visit { x: Int, y: Int, diameter: Int }

// Each region is one point, so that its dose is just the number of exposures that cover it.
test "each of many regions gets every exposure that reaches it" (seed: u32) {
  var rng = random.new(seed), setup = "tilt 0 stretch 1 multiplier 1\n"
  for diameter in [3, 24] { setup += "beam b{diameter} diameter {diameter} rate 1\n" }
  budget = rng.below(30)
  dots = List.filled_by(rng.between(1, 60), _ => (rng.between(-9, 9), rng.between(-9, 9)))
  for i, (x, y) in dots {
    setup += "region r{i} rectangle from {x}, {y} to {x}, {y} budget {budget}\n"
  }

  visits = List.filled_by(rng.between(1, 600), _ => {
    diameter = if rng.chance(0.05) { 24 } else { 3 }
    Visit { x: rng.between(-9, 9), y: rng.between(-9, 9), diameter }
  })

  script = visits.map(it => "beam b{it.diameter}; move {it.x}, {it.y}; expose 1\n").join("")
  is_stopped = rng.chance(0.3)
  ending = if is_stopped { "tilt 91" } else { "" }
  report = checked(script + ending, setup, max_steps: 10_000).report()
  paragraphs = report.split_text("\n\n")
  rows = paragraphs[paragraphs.size - 2].lines().map(row => row.words().list().join(" "))
  for i, (x, y) in dots {
    var hits = List<Size>()
    for at, it in visits {
      if 4 * ((it.x - x).pow(2) + (it.y - y).pow(2)) < it.diameter.pow(2) { hits.push(at) }
    }

    (row, wide) = (rows[i + 1], hits.count(at => visits[at].diameter == 24))
    expect is_stopped or row.starts_with("r{i} {budget} {hits.size} {hits.size - wide} {wide} ")
    expect row.cut_text("over budget from exposure ").1?.to_int()
      == hits.get(budget).map(at => at + 1)
    section = paragraphs.first_where(it => it.contains("region r{i} first")) else continue
    by_aim = hits[..budget + 1].map(at => visits[at]).group_by(it => it).values()
    for share in by_aim.sorted_by(it => -it.size).first_items(5) {
      aim = (share[0].x, share[0].y)
      target: Text = dots.find(aim).map(at => "r{at}") else "no region"
      source = "of beam b{share[0].diameter} aimed at {aim}, in {target}\n"
      expect section.contains(" {share.size.with_noun("exposure", "exposures")} {source}")
    }
  }
}
