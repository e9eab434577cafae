// Says what a point's dose is, and what a search for an overdose has to find.
import ./geometry { Footprint, Point, Shape, is_inside, is_under }

// In units of 10^-18 e/Å², which holds rate × duration × multiplier with no rounding.
pub type Dose = i128 where it >= 0

// Every point of the footprint gets the whole dose.
pub data Shot { footprint: Footprint, dose: Dose }

// A point, and the dose that it has had.
pub data Spot { point: Point, dose: Dose }

// `shot` is the position of the first shot that was too much, and `worst` is just after that shot.
pub data Overdose { shot: Size, worst: Spot }

// A search used up its effort before it found a first overdose or ruled one out. The first `safe`
// shots are within the budget. If there's a `too_many`, that many shots are over it.
pub data CutShort { safe: Size, too_many: Size? }

// What a point receives: the doses of just those shots whose footprints it's under.
pub spec fn received(point: Point, shots: [Shot]) -> Int {
  claim result >= 0

  shots.sum(shot => if is_under(shot.footprint, point) { shot.dose } else { 0 })
}

pub spec fn stays_within(shape: Shape, budget: Int, shots: [Shot]) -> Bool {
  every point: Point {
    if is_inside(shape, point) { received(point, shots) <= budget }
  }
}

// The point is in the shape and has the dose that's given, and no other point there has more.
pub spec fn is_hottest(spot: Spot, shape: Shape, shots: [Shot]) -> Bool {
  is_inside(shape, spot.point)
    and spot.dose == received(spot.point, shots)
    and stays_within(shape, spot.dose, shots)
}

// It has the shape's hottest point just after its shot, and that point has had too much.
pub spec fn is_real(overdose: Overdose, shape: Shape, budget: Int, shots: [Shot]) -> Bool {
  overdose.shot < shots.size
    and is_hottest(overdose.worst, shape, shots[..overdose.shot + 1])
    and overdose.worst.dose > budget
}

// Either there's no overdose and none was found, or this one is real and none comes before it.
pub spec fn is_right(found: Overdose?, shape: Shape, budget: Int, shots: [Shot]) -> Bool {
  overdose = found else return stays_within(shape, budget, shots)
  is_real(overdose, shape, budget, shots) and stays_within(shape, budget, shots[..overdose.shot])
}

pub spec fn CutShort.is_right(self, shape: Shape, budget: Int, shots: [Shot]) -> Bool {
  if @safe >= shots.size or not stays_within(shape, budget, shots[..@safe]) { return false }
  count = @too_many else return true
  @safe < count <= shots.size and not stays_within(shape, budget, shots[..count])
}
