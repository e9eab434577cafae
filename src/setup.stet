// What the user supplies beside the script: the beam, the tilt table and the regions.
import ./dose { Dose, Shot }
import ./geometry { Footprint, Point, Shape }
import ./numbers { Number }
import ./stage { Coordinate, Degrees, Seconds, Stage }

pub type Microns = Number where 0 < it <= 10_000
pub type Rate = Number where 0 < it <= 100_000  // in e/Å² per second
pub type Factor = Number where 0 < it <= 100
pub type Budget = Number where it >= 0  // in e/Å²

pub data Beam { diameter: Microns, rate: Rate }
pub data TiltRow { angle: Degrees, stretch: Factor, multiplier: Factor }
pub data Region { name: Text, shape: Shape, budget: Budget }

// `tilts` is sorted by angle, and has no angle twice.
pub data Setup { beam: Beam, tilts: List<TiltRow>, regions: List<Region> }
  where not tilts.is_empty() and not regions.is_empty()

// A Number counts millionths, and a millionth of a µm is one step of the lattice.
pub fn point_at(x: Coordinate, y: Coordinate) -> Point { Point { x: x.units, y: y.units } }

pub fn Region.allowed(self) -> Dose { i128(@budget.units) * 1_000_000_000_000 }

// Returns none if the table doesn't reach the stage's tilt.
pub fn Setup.shot(self, stage: Stage, seconds: Seconds) -> Shot? {
  row = try row_for(@tilts, stage.tilt)
  footprint = Footprint {
    center: point_at(stage.x, stage.y),
    diameter: @beam.diameter.units,
    stretch: row.stretch.units,
  }

  Shot { footprint, dose: i128(@beam.rate.units) * seconds.units * row.multiplier.units }
}

fn row_for(rows: [TiltRow], angle: Degrees) -> TiltRow? {
  next = rows.partition_point(row => row.angle < angle)
  after = try rows.get(next)
  if after.angle == angle { return after }
  before = try rows.get(next - 1)
  (done, whole) = ((angle - before.angle).units, (after.angle - before.angle).units)
  TiltRow {
    angle,
    stretch: between(before.stretch, after.stretch, done, whole),
    multiplier: between(before.multiplier, after.multiplier, done, whole),
  }
}

// This rounds up, which errs toward a larger footprint and a higher dose.
fn between(start: Factor, end: Factor, done: Int, whole: Int) -> Factor {
  Number.units(start.units + ((end - start).units * done).ceil_div(whole))
}
