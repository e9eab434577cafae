// Checks a script's exposures against the regions' budgets.
import ./dose { Overdose, Shot, Spot, is_hottest, is_right, stays_within }
import ./interpreter { Expansion, Stop }
import ./numbers { show }
import ./setup { Region, Setup, reaches }
import ./stage { Event }

pub type Verdict = safe | overdose | unfinished

// `peak` is the region's hottest point, at the end of the script, if it was looked for.
pub data Finding { region: Region, peak: Spot?, overdose: Overdose? }

pub data Outcome {
  shots: List<Shot>,
  event_of_shot: List<Size>,  // each shot's position in the expansion
  findings: List<Finding>,    // one for each region, in the setup's order
  stop: Stop?,
}

spec fn is_shot_of(shot: Shot, event: Event, setup: Setup) -> Bool {
  event.action is :expose(seconds) and setup.is_shot_at(event.stage, seconds, shot)
}

spec fn is_beyond_table(event: Event, setup: Setup) -> Bool {
  event.action is :expose(_) and not reaches(setup.tilts, event.stage.tilt)
}

spec fn Finding.has_true_peak(self, shots: [Shot]) -> Bool {
  peak = @peak else return true
  is_hottest(peak, @region.shape, shots)
}

// What a stopped script did before it stopped is still checked. It has no peaks, since it has no
// end, and finding them can take far longer than testing a budget.
pub fn check_doses(expansion: Expansion, setup: Setup, wants_peaks: Bool) -> Outcome {
  claim terminates

  // Each region's finding is right, and each shot is traced to the exposure that made it.
  claim result.findings.size == setup.regions.size
  claim every i, region in setup.regions {
    result.findings[i].region == region
      and result.findings[i].has_true_peak(result.shots)
      and is_right(result.findings[i].overdose, region.shape, region.exact_budget(), result.shots)
  }

  claim every finding in result.findings {
    (finding.peak is not none) == (wants_peaks and result.stop is none)
  }

  claim result.event_of_shot.size == result.shots.size
  claim every i, index in result.event_of_shot {
    index < expansion.events.size and is_shot_of(result.shots[i], expansion.events[index], setup)
  }

  // No exposure is left out before any shot, nor anywhere before the check stopped.
  claim every i, index in result.event_of_shot {
    expansion.events[..index].count(event => event.action is :expose(_)) == i
  }

  spec end =
    expansion.events.find_where(event => is_beyond_table(event, setup)) else expansion.events.size
  claim result.shots.size == expansion.events[..end].count(event => event.action is :expose(_))

  // The check stops just where the script did, or else at its first exposure beyond the table.
  claim if expansion.events.first_where(event => is_beyond_table(event, setup)) is some(event) {
    result.stop is some(stop) and stop.place == event.place and stop.trail == event.trail
  } else {
    result.stop == expansion.stop
  }

  // A script is safe if it ran to its end and no point got too much, and never otherwise.
  spec is_whole =
    expansion.stop is none and not expansion.events.any(event => is_beyond_table(event, setup))
  spec is_harmless = every region in setup.regions {
    stays_within(region.shape, region.exact_budget(), result.shots)
  }

  claim (result.verdict() == :safe) == (is_whole and is_harmless)
  claim (result.verdict() == :overdose) == not is_harmless

  var shots = List<Shot>(), event_of_shot = List<Size>(), stop = expansion.stop
  for index, event in expansion.events {
    :expose(seconds) = event.action else continue
    shot = setup.shot(event.stage, seconds) else {
      stop = beyond_table(event)
      break
    }

    shots.push(shot)
    event_of_shot.push(index)
  }

  findings = setup.regions.map(region => finding_for(region, shots, wants_peaks and stop is none))
  Outcome { shots, event_of_shot, findings, stop }
}

fn beyond_table(event: Event) -> Stop {
  reason = "this exposure is at {show(event.stage.tilt)}°, which the tilt table doesn't reach"
  Stop { reason, place: event.place, trail: event.trail }
}

fn finding_for(region: Region, shots: [Shot], wants_peak: Bool) -> Finding {
  claim result.region == region and result.has_true_peak(shots)
  claim (result.peak is not none) == wants_peak
  claim is_right(result.overdose, region.shape, region.exact_budget(), shots)
  claim (result.overdose is none) == stays_within(region.shape, region.exact_budget(), shots)

  peak: Spot? = if wants_peak { dose.hottest(region.shape, shots) } else { none }
  if peak is some(spot) and spot.dose <= region.allowed() {
    return Finding { region, peak, overdose: none }
  }

  Finding { region, peak, overdose: dose.first_overdose(region.shape, region.allowed(), shots) }
}

pub fn Outcome.verdict(self) -> Verdict {
  if @findings.any(finding => finding.overdose is not none) { return :overdose }
  if @stop is none { :safe } else { :unfinished }
}
