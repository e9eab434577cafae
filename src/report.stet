// Words the results for the user.
import printf
import unicode
import ./breakdown { Breakdown, Share, doses_by_beam, made_by }
import ./checker { Finding, Outcome, Verdict, Warning }
import ./dose { CutShort, Dose, Overdose, is_real, received }
import ./geometry { Cell, Point }
import ./index { Index }
import ./interpreter { Stop }
import ./numbers { Number, show }
import ./setup { Region }
import ./source { Source }
import ./stage { Event, Stage }
import ./trails { Binding, Frame }

fn position(stage: Stage) -> Text { "({show(stage.x)}, {show(stage.y)})" }

pub fn action(event: Event) -> Text {
  stage = event.stage
  match event.action {
    :move => "move to {position(stage)}"
    :tilt => "tilt to {show(stage.tilt)}°"
    :switch_beam(name) => "switch to beam {name.value}"
    :expose(seconds) => {
      text = "expose {show(seconds)} s at {position(stage)}, tilt {show(stage.tilt)}°"
      if event.beam is some(name) { "{text}, beam {name.value}" } else { text }
    }
  }
}

// One line of an expansion. Events are numbered from 1.
pub fn event_line(index: Int, event: Event) -> Text {
  "{"{index + 1}".pad_start(6)}  {"{event.place}".pad_end(7)} {action(event)}\n"
}

fn binding(named: Binding) -> Text {
  match named.value {
    :number(number) => "{named.name} = {show(number)}"
    :truth(truth) => "{named.name} = {truth}"
  }
}

fn frame_line(frame: Frame, script: Source) -> Text {
  what = match frame.kind {
    :iteration(number, :repeat_loop) => "iteration {number} of `repeat`"
    :iteration(number, :while_loop) => "iteration {number} of `while`"
    :iteration(number, :for_loop(counter)) => "iteration {number} of `for` ({binding(counter)})"
    :call(name, arguments) => "{name}({arguments.map(binding).join(", ")}), called"
  }

  "    in {what} at {script.locate(frame.place)}\n"
}

// A runaway recursion has thousands of frames, so only those at each end are shown.
const frames_at_each_end = 10

pub fn stop(stopped: Stop, script: Source) -> Text {
  var lines = stopped.trail.frames().map(frame => frame_line(frame, script))
  hidden = lines.size - 2 * frames_at_each_end
  if hidden > 1 {
    lines.remove_range(frames_at_each_end, frames_at_each_end + hidden)
    lines.insert(frames_at_each_end, "    ... and {hidden} more ...\n")
  }

  "{script.locate(stopped.place)}: {stopped.reason}\n{lines.join("")}"
}

// Rounded up to a budget's six places, so that a dose looks over its budget just when it is.
fn show_dose(amount: Dose) -> Text {
  millionths = (amount + 999_999_999_999) / 1_000_000_000_000
  "{millionths / 1_000_000}.{Int(millionths % 1_000_000).zero_pad(6)}".without_trailing_zeros()
}

expect show_dose(120_000_000_000_000_000_000) == "120"
expect show_dose(120_000_000_000_000_000_001) == "120.000001"

fn show_point(point: Point) -> Text {
  "({show(Number.units(point.x))}, {show(Number.units(point.y))})"
}

// The whole report of `check`: each overdose, earliest first, then the regions and the verdict.
pub fn check_report(outcome: Outcome, verdict: Verdict, events: [Event], script: Source) -> Text {
  proved require outcome.verdict() == verdict
  proved require every finding in outcome.findings {
    if finding.status is :overdosed(overdose) {
      is_real(overdose, finding.region.shape, finding.region.headroom(), outcome.exposures.shots)
    }
  }

  var overdosed = outcome.findings.filter_map(finding => {
    :overdosed(overdose) = finding.status else return none
    (finding.region, overdose)
  })

  overdosed.sort_by(((_, overdose)) => overdose.shot)
  regions = Index(outcome.findings.map(it => it.region.shape.bounds()), lookups: overdosed.size)
  writer = OverdoseWriter { outcome, events, script, script_lines: script.lines(), regions }
  var sections = overdosed.map(((region, overdose)) => writer.section(region, overdose))
  if outcome.stop is some(stopped) { sections.push(stop(stopped, script)) }
  if outcome.is_cut_short() {
    sections.push("The search for overdoses was cut short (--max-search allows more).\n")
  }

  if outcome.warning is some(warning) { sections.push(warning_line(warning, script)) }
  sections.push(region_table(outcome))
  sections.push(verdict_line(outcome, verdict))
  sections.join("\n")
}

// What the sections on overdoses all draw on.
type OverdoseWriter {
  outcome: read Outcome,
  events: [Event],
  script: read Source,
  script_lines: List<Text>,
  regions: Index,  // has the bounds of each finding's region
}

fn OverdoseWriter.section(self, region: Region, overdose: Overdose) -> Text {
  proved require is_real(overdose, region.shape, region.headroom(), @outcome.exposures.shots)

  // The dose that's shown is the region's prior, plus all that the script had given the point.
  spec so_far = @outcome.exposures.shots[..overdose.shot + 1]
  claim before total_line(point, total) {
    point == overdose.worst.point and total == region.exact_prior() + received(point, so_far)
  }

  // The lines under it add up to it.
  claim before prior_line(shown) {
    last total_line(_, total) returned _
      and last OverdoseWriter.share_lines(_, shares) returned _
      and shares.sum(share => share.dose) + shown == total
  }

  // The shares add up to the script's part of it.
  claim before OverdoseWriter.share_lines(_, shares) {
    shares.sum(share => share.dose) == overdose.worst.dose
  }

  // So do the beams' figures, and each is all that its beam had given the point by then.
  claim before beam_line(_, doses) {
    doses.sum() == overdose.worst.dose and every beam, figure in doses {
      figure == received(overdose.worst.point, made_by(beam, so_far, @outcome.exposures.beams))
    }
  }

  parts = Breakdown(overdose, region.prior_dose(), @outcome.exposures, @outcome.beam_names.size)
  @blame_lines(region, overdose.shot) + @dose_lines(parts)
}

// Names the exposure's statement, and the calls and loops around it.
fn OverdoseWriter.blame_lines(self, region: Region, shot: Size) -> Text {
  index = @outcome.exposures.events[shot]
  event = @events[index]
  statement = quote(@script_lines[event.place.line - 1], event.place.column)
  var text = "{@script.locate(event.place)}: region {region.name} first exceeds its budget of "
  text += "{show(region.budget)} e/Å²\n"
  text += "    {event.place.line} | {statement}\n"
  for frame in event.trail.frames() { text += frame_line(frame, @script) }
  text + "  That's exposure {shot + 1}, or action {index + 1}: {action(event)}.\n"
}

fn OverdoseWriter.dose_lines(self, parts: Breakdown) -> Text {
  var text = total_line(parts.point, parts.total)
  text += @share_lines(parts.shares)
  text += prior_line(parts.prior)
  if not parts.by_beam.is_empty() { text += beam_line(@outcome.beam_names, parts.by_beam) }
  text
}

const max_quote_chars = 200

// A longer line is quoted from the statement's column on. It may be megabytes long, and be quoted
// for every region, so this never counts or copies all of it.
fn quote(line: Str, column: Int) -> Text {
  whole = line.trim()
  if whole.first_chars(max_quote_chars).size == whole.size { return printable(whole) }
  rest = line[column - 1..].trim_end()
  shown = rest.first_chars(max_quote_chars)
  opening = if rest.size < whole.size { "... " } else { "" }
  closing = if shown.size < rest.size { " ..." } else { "" }
  "{opening}{printable(shown)}{closing}"
}

fn printable(text: Str) -> Text { printf.replace_control_chars(text.replace("\t", " ")) }

fn total_line(point: Point, total: Dose) -> Text {
  "  It brings the point {show_point(point)} to {show_dose(total)} e/Å²:\n"
}

fn prior_line(prior: Dose) -> Text {
  if prior > 0 { "    {show_dose(prior)} from before the script\n" } else { "" }
}

// The sort is stable, so equals stay in the setup's order.
fn beam_line(names: [Text], doses: [Dose]) -> Text {
  givers = List.filled_by(names.size, beam => beam).filter(beam => doses[beam] > 0)
  figures =
    givers.sorted_by(beam => -doses[beam]).map(beam => "{names[beam]} {show_dose(doses[beam])}")
  "  By beam: {figures.join(", ")}\n"
}

const shares_shown = 5

fn OverdoseWriter.share_lines(self, shares: [Share]) -> Text {
  var text = ""
  for share in shares.first_items(shares_shown) {
    target = @first_region_at(share.aim) else "no region"
    text += "    {show_dose(share.dose)} from {share.shots.with_noun("exposure", "exposures")} "
    if not @outcome.beam_names.is_empty() { text += "of beam {@outcome.beam_names[share.beam]} " }
    text += "aimed at {show_point(share.aim)}, in {target}\n"
  }

  if shares.size > shares_shown {
    rest = shares[shares_shown..]
    exposures = rest.sum(share => share.shots).with_noun("exposure", "exposures")
    text += "    {show_dose(rest.sum(share => share.dose))} from {exposures} aimed elsewhere\n"
  }

  text
}

fn OverdoseWriter.first_region_at(self, point: Point) -> Str? {
  var near = @regions.look_up(Cell.at(point), @outcome.findings.size)
  while @outcome.findings.get(near.position) is some(finding) {
    if finding.region.shape.has(point) { return finding.region.name }
    near.advance()
  }

  none
}

fn warning_line(warning: Warning, script: Source) -> Text {
  gap = "no row between {show(warning.gap.low.angle)}° and {show(warning.gap.high.angle)}°"
  "{script.locate(warning.place)}: warning: the tilt table has {gap}, so doses may be too low\n"
}

fn region_table(outcome: Outcome) -> Text {
  has_priors = outcome.findings.any(finding => finding.region.prior > 0)
  has_peaks = outcome.findings.any(finding => finding.peak is not none)
  var heading: List<Text> = ["region", "budget"]
  var alignments: List<unicode.Align> = [:left, :right]
  if has_priors {
    heading.push("prior")
    alignments.push(:right)
  }

  if has_peaks {
    heading += ["peak"] + outcome.beam_names + ["peak at"]
    alignments.grow_by(1 + outcome.beam_names.size, :right)
  }

  var rows: List<List<Text>> = [heading + ["result"]]
  for finding in outcome.findings {
    var row: List<Text> = [finding.region.name, show(finding.region.budget)]
    if has_priors { row.push(show(finding.region.prior)) }
    if finding.peak is some(peak) {
      row.push(show_dose(finding.region.prior_dose() + peak.dose))
      row += beam_columns(peak.point, outcome)
      row.push(if peak.dose == 0 { "-" } else { show_point(peak.point) })
    }

    row.push(region_result(finding, is_finished: outcome.stop is none))
    rows.push(row)
  }

  unicode.format_table(rows, alignments)
}

fn beam_columns(point: Point, outcome: Outcome) -> List<Text> {
  count = outcome.beam_names.size
  if count == 0 { return [] }
  doses_by_beam(point, outcome.exposures, outcome.exposures.shots.size, count).map(show_dose)
}

fn region_result(finding: Finding, is_finished: Bool) -> Text {
  match finding.status {
    :over_before_script => "over budget before the script"
    :overdosed(first) => "over budget from exposure {first.shot + 1}"
    :cut_short(cut) => partial_result(cut)
    :within_budget if not is_finished => "unknown"
    :within_budget if finding.peak?.dose == 0 and finding.region.prior == 0 => "never dosed"
    :within_budget => "within budget"
  }
}

fn partial_result(cut: CutShort) -> Text {
  searched = "searched through {cut.safe.with_noun("exposure", "exposures")}"
  if cut.too_many is some(count) {
    "over budget by exposure {count}, {searched}"
  } else {
    "unknown, {searched}"
  }
}

fn verdict_line(outcome: Outcome, verdict: Verdict) -> Text {
  exposures = outcome.exposures.shots.size.with_noun("exposure", "exposures")
  stopped = "the script was stopped after {exposures}"
  match verdict {
    :safe => "SAFE: no region exceeds its budget in {exposures}.\n"
    :unfinished if outcome.is_cut_short() =>
      "UNFINISHED: {stopped}, and not all of those were checked.\n"
    :unfinished => "UNFINISHED: {stopped}, so the rest of it is unchecked.\n"
    :overdose => {
      count = outcome.findings.count(finding => finding.is_over_budget())
      ending = if outcome.stop is none { " in {exposures}" } else { ", and {stopped}" }
      "OVERDOSE: {count.with_noun("region goes", "regions go")} over budget{ending}.\n"
    }
  }
}
