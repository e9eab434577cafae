// Generates sessions with named beams and priors, and compares their reports with a plain model's.
// The model works in whole µm and e/Å², and has one region, which is the point (0, 0).
import random
import ./helpers { checked }

data Beam { name: Text, diameter: Int, rate: Int, x: Int, y: Int }

// An exposure that covered the region's point.
data Hit { exposure: Int, beam: Text, aim: Text, dose: Int }

data Session { script: Text, beams: List<Beam>, hits: List<Hit> }

fn generated(seed: u32) -> Session {
  var rng = random.new(seed), names: List<Text> = ["view", "tilt", "focus", "record"]
  rng.shuffle(edit names)
  beams = names[..rng.between(1, 4)].map(name => {
    (x, y) = (rng.between(-1, 1), rng.between(-1, 1))
    Beam { name, diameter: rng.between(1, 8), rate: rng.between(1, 2), x, y }
  })

  var beam = copy beams[rng.below(beams.size)], hits = List<Hit>()
  var script = "beam {beam.name}\n"
  for exposure in 1..=rng.between(1, 29) {
    if rng.chance(0.5) {
      beam = beams[rng.below(beams.size)]
      script += "beam {beam.name}\n"
    }

    (x, y, seconds) = (rng.between(-1, 1), rng.between(-2, 2), rng.below(3))
    (angle, stretch, multiplier) = if rng.chance(0.5) { (0, 1, 1) } else { (60, 2, 3) }
    script += "move {x}, {y}; tilt {angle}; expose {seconds}\n"
    (aim_x, aim_y) = (x + beam.x, y + beam.y)
    if (2 * aim_x * stretch).pow(2) + (2 * aim_y).pow(2) >= (beam.diameter * stretch).pow(2) {
      continue
    }

    dose = beam.rate * seconds * multiplier
    hits.push(Hit { exposure, beam: beam.name, aim: "({aim_x}, {aim_y})", dose })
  }

  Session { script, beams, hits }
}

fn total(hits: [Hit]) -> Int { hits.sum(hit => hit.dose) }

fn total_of(beam: Beam, hits: [Hit]) -> Int { total(hits.filter(hit => hit.beam == beam.name)) }

fn exposures(hits: [Hit]) -> Text {
  "    {total(hits)} from {hits.size.with_noun("exposure", "exposures")}"
}

// The lines of an overdose from "It brings the point" on.
fn model_breakdown(beams: [Beam], hits: [Hit], prior: Int) -> Text {
  var text = "  It brings the point (0, 0) to {prior + total(hits)} e/Å²:\n"
  shares = hits.group_by(hit => (hit.aim, hit.beam)).values().sorted_by(share => -total(share))
  for share in shares.first_items(5) {
    region = if share[0].aim == "(0, 0)" { "dot" } else { "no region" }
    text += "{exposures(share)} of beam {share[0].beam} aimed at {share[0].aim}, in {region}\n"
  }

  if shares.size > 5 {
    text += "{exposures(shares[5..].flat_map(share => share))} aimed elsewhere\n"
  }

  if prior > 0 { text += "    {prior} from before the script\n" }
  givers = beams.filter(beam => total_of(beam, hits) > 0).sorted_by(beam => -total_of(beam, hits))
  text + "  By beam: {givers.map(beam => "{beam.name} {total_of(beam, hits)}").join(", ")}\n\n"
}

fn report_of(session: Session, budget: Int, prior: Int) -> Text {
  var setup = "tilt 0 stretch 1 multiplier 1; tilt 60 stretch 2 multiplier 3\n"
  setup += "region dot rectangle from 0, 0 to 0, 0 budget {budget} prior {prior}\n"
  for Beam { name, diameter, rate, x, y } in session.beams {
    setup += "beam {name} diameter {diameter} rate {rate} offset {x}, {y}\n"
  }

  checked(session.script, setup, max_search: 0).report()
}

test "the shares, beams and prior are the model's, whichever exposure is too much" (seed: u32) {
  session = generated(seed)
  prior = each(0, 1 + Int(seed % 50))
  Session { beams, hits, .. } = session
  for index, hit in hits {
    if hit.dose == 0 { continue }
    text = report_of(session, prior + total(hits[..index]), prior)
    expect text.contains("That's exposure {hit.exposure},")
    expect text.contains(model_breakdown(beams, hits[..index + 1], prior))
  }

  lines = report_of(session, prior + total(hits), prior).lines().map(line => Text(line))
  [heading, row, _, verdict] = lines else panic("it has one row")
  first_beam = if prior > 0 { 4 } else { 3 }
  end = first_beam + beams.size
  expect heading.words().list()[first_beam..end] == beams.map(beam => beam.name[..])
  expect row.words().list()[first_beam - 1..end].filter_map(word => word.to_int())
    == [prior + total(hits)] + beams.map(beam => total_of(beam, hits))
  expect verdict.starts_with("SAFE")
}
