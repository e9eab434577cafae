// Finds where dose piles up in a region, and which shot first takes it over its budget.
//
// The search is a branch and bound. It halves the region's rectangle again and again, and drops a
// cell when even all the shots that touch it can't beat the best point so far. So it gives the
// answer that trying every point of the lattice would.
import ./geometry { Cell, Footprint, Point, Shape }

// In units of 10^-18 e/Å², which holds rate × duration × multiplier with no rounding.
pub type Dose = i128 where it >= 0

// Every point of the footprint gets the whole dose.
pub data Shot { footprint: Footprint, dose: Dose }

// A point, and the dose that it has had.
pub data Spot { point: Point, dose: Dose }

// `shot` is the position of the first shot that was too much, and `worst` is just after that shot.
pub data Overdose { shot: Size, worst: Spot }

pub fn first_overdose(shape: Shape, budget: Dose, shots: [Shot]) -> Overdose? {
  var worst = hottest(shape, shots, above: budget)
  if worst.dose <= budget { return none }

  // Dose only grows, so bisect between a count of shots that's safe and one that isn't.
  var safe = 0, unsafe = shots.size
  while unsafe - safe > 1 {
    middle = (safe + unsafe) / 2
    spot = hottest(shape, shots[..middle], above: budget)
    if spot.dose > budget {
      unsafe = middle
      worst = spot
    } else {
      safe = middle
    }
  }

  Overdose { shot: safe, worst }
}

// Returns a point of the shape with the highest dose. To save time, it doesn't look for doses of
// `above` or less, so if there are no others it may return any point.
pub fn hottest(shape: Shape, shots: [Shot], above: Dose = 0) -> Spot {
  bounds = shape.bounds()
  nearby = combined(shots, bounds)
  center = shape.center()
  var best = Spot { point: center, dose: dose_at(center, nearby) }
  search(shape, patch_of(bounds, 0, nearby), above, edit best)
  best
}

fn dose_at(point: Point, shots: [Shot]) -> Dose {
  var total: Dose = 0
  for shot in shots {
    if shot.footprint.covers(point) { total += shot.dose }
  }

  total
}

// Returns the shots that reach the cell, with all those that share a footprint made into one.
fn combined(shots: [Shot], cell: Cell) -> List<Shot> {
  var distinct_shots = List<Shot>(), positions = Map<Footprint, Size>()
  for shot in shots {
    if not shot.footprint.covers_any_of(cell) { continue }
    if positions.get(shot.footprint) is some(position) {
      distinct_shots[position].dose += shot.dose
    } else {
      positions[shot.footprint] = distinct_shots.size
      distinct_shots.push(shot)
    }
  }

  distinct_shots
}

// A cell, and what's known of its dose. Every point of it has had `least`, plus whichever of the
// `partial` shots cover that point, and so no more than `most`.
type Patch { cell: Cell, least: Dose, most: Dose, partial: List<Shot> }

fn patch_of(cell: Cell, base: Dose, shots: [Shot]) -> Patch {
  var least = base, most = base, partial = List<Shot>()
  for shot in shots {
    if not shot.footprint.covers_any_of(cell) { continue }
    most += shot.dose
    if shot.footprint.covers_all_of(cell) { least += shot.dose } else { partial.push(shot) }
  }

  Patch { cell, least, most, partial }
}

fn search(shape: Shape, patch: Patch, above: Dose, edit best: Spot) {
  if patch.most <= max(best.dose, above) { return }
  point = shape.point_in(patch.cell) else return
  if patch.partial.is_empty() {
    best = Spot { point, dose: patch.least }
    return
  }

  (low_cell, high_cell) = halves(patch.cell)
  low = patch_of(low_cell, patch.least, patch.partial)
  high = patch_of(high_cell, patch.least, patch.partial)

  // The more promising half goes first, since what it finds may rule out the other.
  if low.most >= high.most {
    search(shape, low, above, edit best)
    search(shape, high, above, edit best)
  } else {
    search(shape, high, above, edit best)
    search(shape, low, above, edit best)
  }
}

// Cuts across the longer side. A cell with a partial shot has more than one point.
fn halves(cell: Cell) -> (Cell, Cell) {
  if cell.right - cell.left >= cell.top - cell.bottom {
    cut = (cell.left + cell.right).floor_div(2)
    (Cell { ..cell, right: cut }, Cell { ..cell, left: cut + 1 })
  } else {
    cut = (cell.bottom + cell.top).floor_div(2)
    (Cell { ..cell, top: cut }, Cell { ..cell, bottom: cut + 1 })
  }
}

// What the shots that were aimed at one point gave to another.
pub data Share { aim: Point, shots: Int, dose: Dose }

// Breaks a point's dose down by where each shot was aimed. The largest share comes first.
pub fn shares_of(point: Point, shots: [Shot]) -> List<Share> {
  var by_aim = Map<Point, Share>()
  for shot in shots {
    if not shot.footprint.covers(point) { continue }
    aim = shot.footprint.center
    edit share = by_aim.get_or_insert(aim, Share { aim, shots: 0, dose: 0 })
    share.shots += 1
    share.dose += shot.dose
  }

  by_aim.values().sorted_by(share => -share.dose)
}
