// What the user supplies beside the script: the beams, the tilt table and the regions.
import ./dose { Dose, Shot }
import ./geometry { Footprint, Point, Shape }
import ./numbers { Number }
import ./stage { BeamName, Coordinate, Degrees, Seconds, Stage }

pub type Microns = Number where 0 < it <= 10_000
pub type Rate = Number where 0 < it <= 100_000  // in e/Å² per second
pub type Factor = Number where 0 < it <= 100
pub type Budget = Number where it >= 0  // in e/Å²
pub type Prior = Number where it >= 0   // in e/Å²

// From the stage's position to where a beam is aimed, on the specimen.
pub data Offset { x: Coordinate = 0, y: Coordinate = 0 }

pub data Beam { diameter: Microns, rate: Rate, offset: Offset = Offset {} }

// Named beams are in the setup's order.
pub type Beams = unnamed(Beam) | named(Map<Text, Beam>)

pub data TiltRow { angle: Degrees, stretch: Factor, multiplier: Factor }

// Two neighboring rows.
pub data Gap { low: TiltRow, high: TiltRow }

// Every point of a region starts with its `prior` dose, which counts for that region alone.
pub data Region { name: Text, shape: Shape, budget: Budget, prior: Prior = 0 }

pub data Setup { beams: Beams, tilts: List<TiltRow>, regions: List<Region> }
  where not tilts.is_empty() and not regions.is_empty(),
    every i in 1..tilts.size { tilts[i - 1].angle < tilts[i].angle }

// Why an exposure can't be made into a shot.
pub type Refusal = no_beam | beyond_table | aimed_too_far

// The spec functions say what a setup means. They share no code with the functions below them.

// Rate × duration × multiplier. Each counts millionths, so their product is in a Dose's units.
spec fn exact_dose(rate: Number, seconds: Number, multiplier: Number) -> Int {
  rate.units * seconds.units * multiplier.units
}

// A budget of 5 is what a rate of 5 gives in one second.
pub spec fn Region.exact_budget(self) -> Int { exact_dose(@budget, 1, 1) }
pub spec fn Region.exact_prior(self) -> Int { exact_dose(@prior, 1, 1) }

// What's left of the budget for the script. It's negative if the prior alone is too much.
pub spec fn Region.headroom(self) -> Int { @exact_budget() - @exact_prior() }

spec fn reaches(rows: [TiltRow], angle: Degrees) -> Bool {
  rows.any(row => row.angle <= angle) and rows.any(row => row.angle >= angle)
}

// They're the nearest rows on each side of the angle, so they're the same row if it's listed.
spec fn are_nearest(rows: [TiltRow], low: TiltRow, high: TiltRow, angle: Degrees) -> Bool {
  low.angle <= angle <= high.angle and every row in rows {
    not (low.angle < row.angle <= angle or angle <= row.angle < high.angle)
  }
}

// The value is on the straight line from `low` to `high`, or less than a millionth above it. The
// gaps are the distances to those two ends.
spec fn is_on_line(value: Int, low: Int, high: Int, low_gap: Int, high_gap: Int) -> Bool {
  if low_gap == 0 { return value == low }
  gap = low_gap + high_gap
  (value - 1) * gap < low * high_gap + high * low_gap <= value * gap
}

spec fn table_gives(rows: [TiltRow], angle: Degrees, stretch: Int, multiplier: Int) -> Bool {
  any low in rows {
    any high in rows {
      low_gap = angle.units - low.angle.units
      high_gap = high.angle.units - angle.units
      are_nearest(rows, low, high, angle)
        and is_on_line(stretch, low.stretch.units, high.stretch.units, low_gap, high_gap)
        and is_on_line(multiplier, low.multiplier.units, high.multiplier.units, low_gap, high_gap)
    }
  }
}

// The angle is strictly between these neighboring rows, which are over 15° apart and not both flat.
pub spec fn is_wide_gap(rows: [TiltRow], low: TiltRow, high: TiltRow, angle: Degrees) -> Bool {
  rows.has(low)
    and rows.has(high)
    and are_nearest(rows, low, high, angle)
    and low.angle < angle < high.angle
    and high.angle.units - low.angle.units > 15 * 1_000_000
    and (low.stretch != 1 or low.multiplier != 1 or high.stretch != 1 or high.multiplier != 1)
}

pub spec fn Setup.is_coarse_at(self, angle: Degrees) -> Bool {
  any low in @tilts {
    any high in @tilts { is_wide_gap(@tilts, low, high, angle) }
  }
}

// The beam with just this name. The unnamed one is only for an exposure that names none.
pub spec fn Beams.called(self, name: BeamName?) -> Beam? {
  match self {
    :unnamed(beam) => if name is none { beam } else { none }
    :named(by_name) => by_name.get((try name).value)
  }
}

pub spec fn Beams.is_at(self, name: BeamName?, position: Size) -> Bool {
  if name is some(it) { @names().get(position) == it.value } else { position == 0 }
}

// The first reason that applies.
pub spec fn Setup.refusal(self, name: BeamName?, stage: Stage) -> Refusal? {
  beam = @beams.called(name) else return :no_beam
  if not reaches(@tilts, stage.tilt) { return :beyond_table }
  (x, y) = (stage.x.units + beam.offset.x.units, stage.y.units + beam.offset.y.units)
  if max(x.abs(), y.abs()) > 10_000 * 1_000_000 { :aimed_too_far } else { none }
}

// The footprint is the beam's, at its offset from the stage, and the table gives the rest.
pub spec fn Setup.is_shot_at(self, beam: Beam, stage: Stage, seconds: Seconds, shot: Shot) -> Bool {
  footprint = shot.footprint
  footprint.center.x == stage.x.units + beam.offset.x.units
    and footprint.center.y == stage.y.units + beam.offset.y.units
    and footprint.diameter == beam.diameter.units
    and any multiplier: Factor {
      table_gives(@tilts, stage.tilt, footprint.stretch, multiplier.units)
        and shot.dose == exact_dose(beam.rate, seconds, multiplier)
    }
}

// A Number counts millionths, and a millionth of a µm is one step of the lattice.
pub fn point_at(x: Coordinate, y: Coordinate) -> Point { Point { x: x.units, y: y.units } }

fn to_dose(amount: Number) -> Dose {
  require amount >= 0

  i128(amount.units) * 1_000_000_000_000
}

pub fn Region.prior_dose(self) -> Dose {
  claim result == @exact_prior()

  to_dose(@prior)
}

pub fn Region.starts_over_budget(self) -> Bool {
  claim result == (@exact_prior() > @exact_budget())

  @prior > @budget
}

// The most that a script may give any point of the region.
pub fn Region.allowed(self) -> Dose {
  proved require not @starts_over_budget()
  claim result == @headroom()

  to_dose(@budget - @prior)
}

// They're in the setup's order, and there are none for an unnamed beam.
pub fn Beams.names(self) -> List<Text> {
  if self is :named(by_name) { by_name.keys() } else { [] }
}

// Returns the beam, and its position in the setup.
pub fn Beams.find(self, name: BeamName?) -> (Beam, Size)? {
  claim (result is none) == (@called(name) is none)
  claim if result is some((beam, position)) { @called(name) == beam and @is_at(name, position) }

  match self {
    :unnamed(beam) => if name is none { (beam, 0) } else { none }
    :named(by_name) => {
      position = try by_name.position((try name).value)
      (by_name.value_at(position), position)
    }
  }
}

// Returns the shot, and its beam's position in the setup.
pub fn Setup.shot(self, name: BeamName?, stage: Stage, seconds: Seconds) -> (Shot, Size) {
  claim if fails Refusal(refusal) { @refusal(name, stage) == refusal }
  claim if succeeds {
    @refusal(name, stage) is none
      and @beams.called(name) is some(beam)
      and @is_shot_at(beam, stage, seconds, result.0)
      and @beams.is_at(name, result.1)
  }

  claim never panics

  (beam, position) = @beams.find(name) else fail Refusal.no_beam
  row = row_for(@tilts, stage.tilt) else fail Refusal.beyond_table
  x = Coordinate.of(stage.x + beam.offset.x) else fail Refusal.aimed_too_far
  y = Coordinate.of(stage.y + beam.offset.y) else fail Refusal.aimed_too_far
  footprint = Footprint {
    center: point_at(x, y),
    diameter: beam.diameter.units,
    stretch: row.stretch.units,
  }

  (Shot { footprint, dose: i128(beam.rate.units) * seconds.units * row.multiplier.units }, position)
}

fn row_for(rows: [TiltRow], angle: Degrees) -> TiltRow? {
  proved require every i in 1..rows.size { rows[i - 1].angle < rows[i].angle }
  claim (result is not none) == reaches(rows, angle)
  claim if result is some(row) {
    table_gives(rows, angle, row.stretch.units, row.multiplier.units)
  }

  next = rows.partition_point(row => row.angle < angle)
  after = try rows.get(next)
  if after.angle == angle { return after }
  before = try rows.get(next - 1)
  (done, whole) = ((angle - before.angle).units, (after.angle - before.angle).units)
  TiltRow {
    angle,
    stretch: between(before.stretch, after.stretch, done, whole),
    multiplier: between(before.multiplier, after.multiplier, done, whole),
  }
}

// This rounds up, which errs toward a larger footprint and a higher dose.
fn between(start: Factor, end: Factor, done: Int, whole: Int) -> Factor {
  require 0 < done < whole <= 180_000_000
  claim is_on_line(result.units, start.units, end.units, done, whole - done)
  claim min(start, end) <= result <= max(start, end)

  Number.units(start.units + ((end - start).units * done).ceil_div(whole))
}

const max_gap_degrees: Number = 15

fn TiltRow.is_flat(self) -> Bool { @stretch == 1 and @multiplier == 1 }

// Returns the rows around the angle, if they're too far apart for a straight line to be trusted.
pub fn Setup.wide_gap_at(self, angle: Degrees) -> Gap? {
  claim (result is not none) == @is_coarse_at(angle)
  claim if result is some(gap) { is_wide_gap(@tilts, gap.low, gap.high, angle) }

  next = @tilts.partition_point(row => row.angle < angle)
  (low, high) = (try @tilts.get(next - 1), try @tilts.get(next))
  if high.angle == angle or high.angle - low.angle <= max_gap_degrees { return none }
  if low.is_flat() and high.is_flat() { none } else { Gap { low, high } }
}
