// Checks a script's exposures against the regions' budgets.
import ./dose { CutShort, Overdose, Shot, Spot, is_hottest, is_right, received, stays_within }
import ./effort { Effort }
import ./exposures { Exposures }
import ./geometry { Point, is_inside }
import ./interpreter { Expansion, Stop }
import ./numbers { show }
import ./search
import ./setup { Gap, Refusal, Region, Setup, is_wide_gap }
import ./source { Mistake, Place }
import ./stage { Event }
import ./syntax { Script }

pub type Verdict = safe | overdose | unfinished

// How a region stands after the exposures that were counted.
pub type Status =
  | within_budget
  | over_before_script  // Its prior alone is too much, so no exposure is blamed.
  | overdosed(Overdose)
  | cut_short(CutShort)  // The search didn't find which exposure, if any, was first too much.

// `peak` is the region's hottest point, at the end of the script, if it was looked for. The doses
// here are what the script gave, and the region's prior comes on top of them.
pub data Finding { region: Region, peak: Spot?, status: Status }

// An exposure whose dose may be too low, since its tilt is in a wide gap of the table.
pub data Warning { place: Place, gap: Gap }

pub data Outcome {
  exposures: Exposures,
  beam_names: List<Text>,   // in the setup's order, and empty if its beam is unnamed
  findings: List<Finding>,  // one for each region, in the setup's order
  stop: Stop?,
  warning: Warning?,
}

spec fn is_shot_of(shot: Shot, event: Event, setup: Setup) -> Bool {
  event.action is :expose(seconds)
    and setup.beams.called(event.beam) is some(beam)
    and setup.is_shot_at(beam, event.stage, seconds, shot)
}

spec fn is_refused(event: Event, setup: Setup) -> Bool {
  event.action is :expose(_) and setup.refusal(event.beam, event.stage) is not none
}

// Each point has its own region's prior, once, and what the shots gave it.
spec fn fits_budget(region: Region, shots: [Shot]) -> Bool {
  every point: Point {
    if is_inside(region.shape, point) {
      region.exact_prior() + received(point, shots) <= region.exact_budget()
    }
  }
}

spec fn Finding.is_right(self, shots: [Shot]) -> Bool {
  (shape, headroom) = (@region.shape, @region.headroom())
  if @peak is some(peak) and not is_hottest(peak, shape, shots) { return false }
  match @status {
    :within_budget => headroom >= 0 and stays_within(shape, headroom, shots)
    :over_before_script => headroom < 0
    :overdosed(overdose) => headroom >= 0 and is_right(overdose, shape, headroom, shots)
    :cut_short(cut) => headroom >= 0 and cut.is_right(shape, headroom, shots)
  }
}

// It names the first of the counted events whose tilt is in a wide gap, if there is one.
spec fn is_warning_for(found: Warning?, events: [Event], counted: [Size], setup: Setup) -> Bool {
  first = counted.first_where(index => {
    events.get(index) is some(event) and setup.is_coarse_at(event.stage.tilt)
  }) else return found is none

  found is some(warning)
    and events.get(first) is some(event)
    and warning.place == event.place
    and is_wide_gap(setup.tilts, warning.gap.low, warning.gap.high, event.stage.tilt)
}

// Finds the first name in the script that's none of the setup's beams, whether or not it's reached.
pub fn missing_beam(script: Script, setup: Setup) -> Mistake? {
  claim result?.place == script.beams.first_where(it => setup.beams.called(it.name) is none)?.place

  missing = try script.beams.first_where(mention => setup.beams.find(mention.name) is none)
  Mistake { place: missing.place, message: "the setup has no beam {missing.name.value}" }
}

// About ten seconds of searching.
pub const default_max_search = 1_000_000_000

// What a stopped script did before it stopped is still checked. It has no peaks, since it has no
// end, and finding them can take far longer than testing a budget. Testing one can take hours too,
// so `max_search` limits the effort. A script that reached its end always gets the exact answer.
pub fn check_doses(
  expansion: Expansion,
  setup: Setup,
  wants_peaks: Bool,
  max_search: Size,
) -> Outcome {
  claim terminates

  spec counted = result.exposures

  // Each region's finding is right.
  claim result.findings.size == setup.regions.size
  claim every i, region in setup.regions {
    result.findings[i].region == region and result.findings[i].is_right(counted.shots)
  }

  claim every finding in result.findings {
    (finding.peak is not none) == (wants_peaks and result.stop is none)
  }

  // An exposure is only blamed if it took the region over its budget, prior included.
  claim every finding in result.findings {
    if finding.status is :overdosed(overdose) {
      fits_budget(finding.region, counted.shots[..overdose.shot])
        and not fits_budget(finding.region, counted.shots[..overdose.shot + 1])
    }
  }

  // Each shot is traced to the exposure that made it.
  claim every i, index in counted.events {
    index < expansion.events.size and is_shot_of(counted.shots[i], expansion.events[index], setup)
  }

  // Each shot is put down to the beam that made it.
  claim result.beam_names == setup.beams.names()
  claim every i, index in counted.events {
    setup.beams.is_at(expansion.events[index].beam, counted.beams[i])
  }

  // No exposure is left out before any shot, nor anywhere before the check stopped.
  claim every i, index in counted.events {
    expansion.events[..index].count(event => event.action is :expose(_)) == i
  }

  spec end =
    expansion.events.find_where(event => is_refused(event, setup)) else expansion.events.size
  claim counted.shots.size == expansion.events[..end].count(event => event.action is :expose(_))

  // The check stops just where the script did, or else at its first exposure that's refused.
  claim if expansion.events.first_where(event => is_refused(event, setup)) is some(event) {
    result.stop is some(stop) and stop.place == event.place and stop.trail == event.trail
  } else {
    result.stop == expansion.stop
  }

  // A script is safe just when it ran to its end, made an exposure and gave no point too much.
  spec is_whole =
    expansion.stop is none and not expansion.events.any(event => is_refused(event, setup))
  spec is_harmless = every region in setup.regions { fits_budget(region, counted.shots) }
  spec exposes = expansion.events.any(event => event.action is :expose(_))
  claim (result.verdict() == :safe) == (is_whole and is_harmless and exposes)
  claim (result.verdict() is none) == (is_whole and is_harmless and not exposes)

  // An overdose is never invented. Only a search that was cut short can miss one, and only a
  // stopped script's can be cut short.
  spec is_settled = every finding in result.findings { finding.status is not :cut_short(_) }
  claim if result.verdict() == :overdose { not is_harmless }
  claim if is_settled and not is_harmless { result.verdict() == :overdose }
  claim if is_whole { is_settled }

  // None of the claims above depends on the warning.
  claim is_warning_for(result.warning, expansion.events, counted.events, setup)

  (exposures, stop) = count_exposures(expansion, setup)
  findings = if stop is none {
    setup.regions.map(region => check_region(region, exposures, :unlimited, wants_peaks))
  } else {
    limited_findings(setup.regions, exposures, max_search)
  }

  prove every finding in findings {
    if finding.is_over_budget() {
      not stays_within(finding.region.shape, finding.region.headroom(), exposures.shots)
    }
  } by {
    // A finding is about the first shots, and this carries it to all of them.
    over_budget_stays_over(finding, exposures.shots)
  }

  beam_names = setup.beams.names()
  warning = first_warning(expansion.events, exposures.events, setup)
  Outcome { exposures, beam_names, findings, stop, warning }
}

// Counts the exposures up to the first that's refused, which then stops the check.
fn count_exposures(expansion: Expansion, setup: Setup) -> (Exposures, Stop?) {
  var shots = List<Shot>(), events = List<Size>(), beams = List<Size>(), stop = expansion.stop
  for index, event in expansion.events {
    invariant shots.size == expansion.events[..index].count(it => it.action is :expose(_))

    // The lists grow together, as `Exposures` needs.
    invariant events.size == shots.size and beams.size == shots.size
    invariant every i, earlier in events {
      earlier < index
        and is_shot_of(shots[i], expansion.events[earlier], setup)
        and setup.beams.is_at(expansion.events[earlier].beam, beams[i])
        and expansion.events[..earlier].count(it => it.action is :expose(_)) == i
    }

    :expose(seconds) = event.action else continue
    (shot, beam) = setup.shot(event.beam, event.stage, seconds) catch refusal {
      stop = refused(event, refusal)
      break
    }

    shots.push(shot)
    events.push(index)
    beams.push(beam)
  }

  (Exposures(shots, events, beams, lookups: setup.regions.size), stop)
}

fn first_warning(events: [Event], counted: [Size], setup: Setup) -> Warning? {
  claim is_warning_for(result, events, counted, setup)

  for index in counted {
    event = events[index]
    gap = setup.wide_gap_at(event.stage.tilt) else continue
    return Warning { place: event.place, gap }
  }

  none
}

fn refused(event: Event, refusal: Refusal) -> Stop {
  reason: Text = match refusal {
    :no_beam => "this exposure has no beam"
    :beyond_table =>
      "this exposure is at {show(event.stage.tilt)}°, which the tilt table doesn't reach"
    :aimed_too_far => "this exposure is aimed beyond ±10000 µm"
  }

  Stop { reason, place: event.place, trail: event.trail }
}

// Each region gets an equal share of the effort, so that a hard one can't hide another's overdose.
// Then those that need more share it again, so that easy ones don't starve a hard one.
fn limited_findings(regions: [Region], exposures: Exposures, max_search: Size) -> List<Finding> {
  claim result.size == regions.size
  claim every i, finding in result {
    finding.region == regions[i] and finding.is_right(exposures.shots) and finding.peak is none
  }

  findings =
    regions.map(region => check_region(region, exposures, :left(max_search / regions.size)))
  hard = findings.count(finding => finding.status is :cut_short(_))
  if hard == 0 or hard == regions.size { return findings }
  findings.map(finding => {
    if finding.status is not :cut_short(_) { return finding }
    check_region(finding.region, exposures, :left(max_search / hard))
  })
}

fn check_region(
  region: Region,
  exposures: Exposures,
  effort: Effort,
  wants_peak: Bool = false,
) -> Finding {
  claim result.region == region and result.is_right(exposures.shots)
  claim (result.peak is not none) == wants_peak
  claim if effort is :unlimited { result.status is not :cut_short(_) }

  peak: Spot? = if wants_peak { search.hottest(region.shape, exposures) } else { none }
  Finding { region, peak, status: status_of(region, peak, exposures, effort) }
}

// A peak that fits the budget saves a search.
fn status_of(region: Region, peak: Spot?, exposures: Exposures, effort: Effort) -> Status {
  if region.starts_over_budget() { return :over_before_script }
  if peak is some(spot) and spot.dose <= region.allowed() { return :within_budget }
  found = search.first_overdose(region.shape, region.allowed(), exposures, effort) catch cut {
    return :cut_short(cut)
  }

  if found is some(overdose) { :overdosed(overdose) } else { :within_budget }
}

pub fn Finding.is_over_budget(self) -> Bool {
  match @status {
    :within_budget => false
    :over_before_script | :overdosed(_) => true
    :cut_short(cut) => cut.too_many is not none
  }
}

// Later shots can't take dose away.
proof fn over_budget_stays_over(finding: Finding, shots: [Shot]) {
  require finding.is_right(shots) and finding.is_over_budget()
  claim not stays_within(finding.region.shape, finding.region.headroom(), shots)

  // A region has at least one point, so a prior above its budget is too much somewhere.
  center = finding.region.shape.center()
  prove is_inside(finding.region.shape, center) and received(center, shots) >= 0
}

// A script that would be safe, but makes no exposures, gets no verdict. It's likely not the one
// that was meant.
pub fn Outcome.verdict(self) -> Verdict? {
  if @findings.any(finding => finding.is_over_budget()) { return :overdose }
  if @stop is not none { return :unfinished }
  if @exposures.shots.is_empty() { none } else { :safe }
}

pub fn Outcome.is_cut_short(self) -> Bool {
  @findings.any(finding => finding.status is :cut_short(_))
}
