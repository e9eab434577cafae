// Finds where dose piles up in a region, and which shot first takes it over its budget.
//
// The search is a branch and bound. It halves the region's rectangle again and again, and drops a
// cell when even all the shots that touch it can't beat the best point so far. So it gives the
// answer that trying every point of the lattice would.
import ./geometry { Cell, Footprint, Point, Shape }

// In units of 10^-18 e/Å², which holds rate × duration × multiplier with no rounding.
pub type Dose = i128 where it >= 0

// Every point of the footprint gets the whole dose.
pub data Shot { footprint: Footprint, dose: Dose }

// A point, and the dose that it has had.
pub data Spot { point: Point, dose: Dose }

// `shot` is the position of the first shot that was too much, and `worst` is just after that shot.
pub data Overdose { shot: Size, worst: Spot }

pub fn first_overdose(shape: Shape, budget: Dose, shots: [Shot]) -> Overdose? {
  // This takes many searches, so the shots that miss the region are set aside once.
  bounds = shape.bounds()
  var nearby = List<Shot>(), positions = List<Size>()
  for position, shot in shots {
    if not shot.footprint.covers_any_of(bounds) { continue }
    nearby.push(shot)
    positions.push(position)
  }

  found = try gallop(shape, budget, nearby)
  Overdose { shot: positions[found.shot], worst: found.worst }
}

// Tries twice as many shots each time, so an early overdose is found quickly even in a runaway.
fn gallop(shape: Shape, budget: Dose, shots: [Shot]) -> Overdose? {
  var safe: Size = 0
  while safe < shots.size {
    count = min(2 * safe + 1, shots.size)
    worst = hottest(shape, shots[..count], above: budget)
    if worst.dose > budget {
      return bisect(shape, budget, shots, safe, Overdose { shot: count - 1, worst })
    }

    safe = count
  }

  none
}

// The first `known_safe` shots are within the budget, and `late` is some overdose after them.
fn bisect(shape: Shape, budget: Dose, shots: [Shot], known_safe: Size, late: Overdose) -> Overdose {
  var safe = known_safe, earliest = late
  while safe < earliest.shot {
    middle = (safe + earliest.shot) / 2
    worst = hottest(shape, shots[..middle + 1], above: budget)
    if worst.dose > budget {
      earliest = Overdose { shot: middle, worst }
    } else {
      safe = middle + 1
    }
  }

  earliest
}

// Returns a point of the shape with the highest dose. To save time, it doesn't look for doses of
// `above` or less, so if there are no others it may return any point.
pub fn hottest(shape: Shape, shots: [Shot], above: Dose = 0) -> Spot {
  bounds = shape.bounds()
  nearby = combined(shots, bounds)
  center = shape.center()
  var best = Spot { point: center, dose: dose_at(center, nearby) }
  search(shape, patch_of(bounds, 0, nearby), above, edit best)
  best
}

fn dose_at(point: Point, shots: [Shot]) -> Dose {
  var total: Dose = 0
  for shot in shots {
    if shot.footprint.covers(point) { total += shot.dose }
  }

  total
}

// Returns the shots that reach the cell, with all those that share a footprint made into one.
fn combined(shots: [Shot], cell: Cell) -> List<Shot> {
  var distinct_shots = List<Shot>(), positions = Map<Footprint, Size>()
  for shot in shots {
    if not shot.footprint.covers_any_of(cell) { continue }
    if positions.get(shot.footprint) is some(position) {
      distinct_shots[position].dose += shot.dose
    } else {
      positions[shot.footprint] = distinct_shots.size
      distinct_shots.push(shot)
    }
  }

  distinct_shots
}

// A cell, and what's known of its dose. Every point of it has had `least`, plus whichever of the
// `partial` shots cover that point, and so no more than `most`.
type Patch { cell: Cell, least: Dose, most: Dose, partial: List<Shot> }

fn patch_of(cell: Cell, base: Dose, shots: [Shot]) -> Patch {
  var least = base, most = base, partial = List<Shot>()
  for shot in shots {
    if not shot.footprint.covers_any_of(cell) { continue }
    most += shot.dose
    if shot.footprint.covers_all_of(cell) { least += shot.dose } else { partial.push(shot) }
  }

  Patch { cell, least, most, partial }
}

fn search(shape: Shape, patch: Patch, above: Dose, edit best: Spot) {
  if patch.most <= max(best.dose, above) { return }
  point = shape.point_in(patch.cell) else return
  if patch.partial.is_empty() {
    best = Spot { point, dose: patch.least }
    return
  }

  (low_cell, high_cell) = halves(patch.cell, patch.partial)
  low = patch_of(low_cell, patch.least, patch.partial)
  high = patch_of(high_cell, patch.least, patch.partial)

  // The more promising half goes first, since what it finds may rule out the other.
  if low.most >= high.most {
    search(shape, low, above, edit best)
    search(shape, high, above, edit best)
  } else {
    search(shape, high, above, edit best)
    search(shape, low, above, edit best)
  }
}

// Cuts across the longer side. A cell with a partial shot has more than one point.
fn halves(cell: Cell, partial: [Shot]) -> (Cell, Cell) {
  if cell.right - cell.left >= cell.top - cell.bottom {
    cut = choose_cut(cell.left, cell.right, partial, footprint => footprint.right())
    (Cell { ..cell, right: cut }, Cell { ..cell, left: cut + 1 })
  } else {
    cut = choose_cut(cell.bottom, cell.top, partial, footprint => footprint.top())
    (Cell { ..cell, top: cut }, Cell { ..cell, bottom: cut + 1 })
  }
}

// Any cut gives the right answer. But one at a footprint's edge parts it at once from a neighbor
// that touches it there, which would otherwise take thousands of tiny cells.
fn choose_cut(low: Int, high: Int, shots: [Shot], edge_of: fn(Footprint) -> Int) -> Int {
  margin = (high - low) / 4
  for shot in shots.first_items(8) {
    edge = edge_of(shot.footprint)
    if low + margin <= edge < high - margin { return edge }
  }

  (low + high).floor_div(2)
}

// What the shots that were aimed at one point gave to another.
pub data Share { aim: Point, shots: Int, dose: Dose }

// Breaks a point's dose down by where each shot was aimed. The largest share comes first.
pub fn shares_of(point: Point, shots: [Shot]) -> List<Share> {
  var by_aim = Map<Point, Share>()
  for shot in shots {
    if not shot.footprint.covers(point) { continue }
    aim = shot.footprint.center
    edit share = by_aim.get_or_insert(aim, Share { aim, shots: 0, dose: 0 })
    share.shots += 1
    share.dose += shot.dose
  }

  by_aim.values().sorted_by(share => -share.dose)
}
