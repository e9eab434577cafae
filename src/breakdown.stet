// Breaks a point's dose down by where each exposure was aimed, and by its beam.
import ./dose { Dose, Overdose, Shot, received }
import ./exposures { Exposures }
import ./geometry { Cell, Point, is_under }

// What one beam's shots that were aimed at one point gave to another.
pub data Share { aim: Point, beam: Size, shots: Int, dose: Dose }

// Where a point's dose came from. `by_beam` has a figure for each named beam, in the setup's order.
pub data Breakdown {
  point: Point,
  total: Dose,
  shares: List<Share>,
  prior: Dose,
  by_beam: List<Dose>,
}

// Breaks down the dose of an overdose's worst point, just after the exposure that's blamed.
pub fn Breakdown.new(
  overdose: Overdose,
  prior: Dose,
  exposures: Exposures,
  named_beams: Size,
) -> Breakdown {
  (point, end) = (overdose.worst.point, overdose.shot + 1)
  Breakdown {
    point,
    total: prior + overdose.worst.dose,
    shares: shares_of(point, exposures, end),
    prior,
    by_beam: if named_beams == 0 { [] } else { doses_by_beam(point, exposures, end, named_beams) },
  }
}

// Just the shots that one beam made, where `beams` gives each shot's beam.
pub spec fn made_by(beam: Int, shots: [Shot], beams: [Size]) -> [Shot] {
  last = shots.last() else return []
  earlier = made_by(beam, shots[..shots.size - 1], beams)
  if beams.get(shots.size - 1) is some(own) and own == beam { earlier + [last] } else { earlier }
}

spec fn is_aimed_over(shot: Shot, aim: Point, point: Point) -> Bool {
  shot.footprint.center == aim and is_under(shot.footprint, point)
}

// It has all its beam's shots that were aimed at its point and cover the other, and there are some.
spec fn Share.is_share_of(self, point: Point, shots: [Shot], beams: [Size]) -> Bool {
  own = made_by(@beam, shots, beams)
  @shots > 0
    and @shots == own.count(shot => is_aimed_over(shot, @aim, point))
    and @dose == own.sum(shot => if is_aimed_over(shot, @aim, point) { shot.dose } else { 0 })
}

// The shots that a lookup passes over add nothing to a point's dose, its beams' or its shares.
proof fn misses_have_no_share(point: Point, exposures: Exposures, start: Size, end: Size) {
  require start <= end <= exposures.shots.size
  require exposures.index.misses(Cell.at(point), start, end)

  spec shots = exposures.shots
  spec beams = exposures.beams
  claim received(point, shots[..end]) == received(point, shots[..start])
  claim every beam: Size {
    received(point, made_by(beam, shots[..end], beams))
      == received(point, made_by(beam, shots[..start], beams))
  }

  claim every share: Share {
    if share.is_share_of(point, shots[..start], beams) {
      share.is_share_of(point, shots[..end], beams)
    }
  }

  claim every beam: Size {
    every shot in made_by(beam, shots[..end], beams) {
      if is_under(shot.footprint, point) { made_by(beam, shots[..start], beams).has(shot) }
    }
  }

  if start < end {
    prove not is_under(shots[end - 1].footprint, point)
    misses_have_no_share(point, exposures, start, end - 1)
  }
}

// Breaks down what the exposures before `end` gave a point, by each one's aim and beam. The largest
// share comes first.
pub fn shares_of(point: Point, exposures: Exposures, end: Size) -> List<Share> {
  require end <= exposures.shots.size

  spec so_far = exposures.shots[..end]
  claim result.sum(share => share.dose) == received(point, so_far)
  claim every share in result { share.is_share_of(point, so_far, exposures.beams) }
  claim every i, share in result {
    every earlier in result[..i] {
      earlier.dose >= share.dose and (earlier.aim, earlier.beam) != (share.aim, share.beam)
    }
  }

  (shots, beams) = (exposures.shots[..], exposures.beams[..])
  var shares = Map<(Point, Size), Share>(), near = exposures.index.look_up(Cell.at(point), end)
  proof misses_have_no_share(point, exposures, 0, near.position)
  while near.position < end {
    invariant shares.values().sum(share => share.dose) == received(point, shots[..near.position])
    invariant every key, share in shares {
      (share.aim, share.beam) == key and share.is_share_of(point, shots[..near.position], beams)
    }

    invariant every beam: Size {
      every earlier in made_by(beam, shots[..near.position], beams) {
        if is_under(earlier.footprint, point) { shares.has((earlier.footprint.center, beam)) }
      }
    }

    position = near.position
    shot = shots[position]
    prove every own: Size {
      made_by(own, shots[..position + 1], beams)
        == made_by(own, shots[..position], beams) + if own == beams[position] { [shot] } else { [] }
    }

    if shot.footprint.covers(point) {
      (aim, beam) = (shot.footprint.center, beams[position])
      edit share = shares.get_or_insert((aim, beam), Share { aim, beam, shots: 0, dose: 0 })
      share.shots += 1
      share.dose += shot.dose
      prove share.is_share_of(point, shots[..position + 1], beams)
    }

    prove every _, share in shares { share.is_share_of(point, shots[..position + 1], beams) }
    near.advance()
    proof misses_have_no_share(point, exposures, position + 1, near.position)
  }

  shares.values().sorted_by(share => -share.dose)
}

// What each of `count` beams gave a point, in the exposures before `end`.
pub fn doses_by_beam(point: Point, exposures: Exposures, end: Size, count: Size) -> List<Dose> {
  require end <= exposures.shots.size

  spec so_far = exposures.shots[..end]
  claim result.size == count and result.sum() == received(point, so_far)
  claim every beam, dose in result {
    dose == received(point, made_by(beam, so_far, exposures.beams))
  }

  (shots, beams) = (exposures.shots[..], exposures.beams[..])
  var doses = List<Dose>.filled(count, 0), near = exposures.index.look_up(Cell.at(point), end)
  proof misses_have_no_share(point, exposures, 0, near.position)
  while near.position < end {
    invariant every beam, dose in doses {
      dose == received(point, made_by(beam, shots[..near.position], beams))
    }

    position = near.position
    shot = shots[position]
    if shot.footprint.covers(point) { doses[beams[position]] += shot.dose }
    near.advance()
    proof misses_have_no_share(point, exposures, position + 1, near.position)
  }

  doses
}
