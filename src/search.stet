// Finds where dose piles up in a region, and which shot first takes it over its budget.
//
// The search is a branch and bound. It halves the region's rectangle again and again, and drops a
// cell when even all the shots that touch it can't beat the best point so far. So it gives the
// answer that trying every point of the lattice would.
import ./dose { CutShort, Dose, Overdose, Shot, Spot, is_hottest, is_right, received, stays_within }
import ./effort { Effort, effort_per_footprint, effort_per_shot, effort_per_split }
import ./exposures { Exposures }
import ./geometry { Cell, Footprint, Point, Shape, is_inside, is_under }

// The shots that a lookup passes over give nothing to any point of its cell.
proof fn misses_give_nothing(exposures: Exposures, cell: Cell, start: Size, end: Size) {
  require start <= end <= exposures.shots.size and exposures.index.misses(cell, start, end)
  claim every point: Point {
    if cell.has(point) {
      received(point, exposures.shots[..end]) == received(point, exposures.shots[..start])
    }
  }

  if start < end { misses_give_nothing(exposures, cell, start, end - 1) }
}

// Tries twice as many shots each time, so an early overdose is found quickly even in a runaway.
pub fn first_overdose(
  shape: Shape,
  budget: Dose,
  exposures: Exposures,
  allowed: Effort,
) -> Overdose? {
  claim if succeeds { is_right(result, shape, budget, exposures.shots) }
  claim if fails CutShort(cut) {
    allowed is not :unlimited and cut.is_right(shape, budget, exposures.shots)
  }

  // Picking out the shots near the region is outside the limit. That's one test of each shot, and
  // the lookup in the index, which isn't counted here at all. The rest has to fit in the limit.
  claim if succeeds and allowed is :left(limit) { work_done() <= exposures.shots.size + limit }
  claim if fails and allowed is :left(limit) { work_done() <= exposures.shots.size + limit }

  // The shots that miss the region are set aside as they're met, and never looked at again.
  shots = exposures.shots[..]
  bounds = shape.bounds()
  var nearby = List<Shot>(), positions = List<Size>(), safe = Tally {}, effort = allowed
  var near = exposures.index.look_up(bounds, shots.size)
  proof misses_give_nothing(exposures, bounds, 0, near.position)
  while near.position < shots.size {
    invariant positions.size == nearby.size
    invariant has_same_doses(shape, nearby, shots[..near.position])
    invariant every i in 0..nearby.size {
      positions[i] < near.position
        and has_same_doses(shape, nearby[..i], shots[..positions[i]])
        and has_same_doses(shape, nearby[..i + 1], shots[..positions[i] + 1])
    }

    invariant safe.is_safe_start_of(shape, budget, nearby)
    invariant near.position < shots.size or safe.count == nearby.size
    invariant effort.follows(allowed)
    invariant if allowed is :left(limit) { work_done() <= near.position + limit - effort.amount() }

    position = near.position
    shot = shots[position]
    if shot.footprint.covers_any_of(bounds) {
      nearby.push(shot)
      positions.push(position)
    }

    near.advance()
    proof misses_give_nothing(exposures, bounds, position + 1, near.position)
    is_last = near.position == shots.size
    if nearby.size <= (if is_last { safe.count } else { 2 * safe.count }) { continue }
    answer = first_since(shape, budget, nearby, edit safe, edit effort) catch cut {
      fail CutShort {
        safe: positions[cut.safe],
        too_many: cut.too_many.map(count => positions[count - 1] + 1),
      }
    }

    if answer is some(found) {
      return Overdose { shot: positions[found.shot], worst: found.worst }
    }
  }

  none
}

// Each cell that's split, each test of a shot against a cell, and each shot that's tallied.
spec fn work_done() -> Int {
  halves.calls.size + Footprint.covers_any_of.calls.size + Tally.add.calls.size
}

spec fn has_same_doses(shape: Shape, a: [Shot], b: [Shot]) -> Bool {
  every point: Point {
    if is_inside(shape, point) { received(point, a) == received(point, b) }
  }
}

// `count` shots, with all those that share a footprint made into one.
type Tally { count: Size = 0, shots: List<Shot> = [], positions: Map<Footprint, Size> = Map() }
  claim every footprint, position in @positions {
    position < @shots.size and @shots[position].footprint == footprint
  }

// Returns whether the shot's footprint is new.
fn Tally.add(edit self, shot: Shot) -> Bool {
  claim @count == old @count + 1
  claim @shots.size == old @shots.size + (if result { 1 } else { 0 })
  claim every point: Point {
    received(point, @shots) == received(point, old @shots) + received(point, [shot])
  }

  @count += 1
  if @positions.get(shot.footprint) is some(position) {
    @shots[position].dose += shot.dose
    return false
  }

  @positions[shot.footprint] = @shots.size
  @shots.push(shot)
  true
}

// It holds the first of the shots, and those are within the budget.
spec fn Tally.is_safe_start_of(self, shape: Shape, budget: Int, shots: [Shot]) -> Bool {
  @count <= shots.size
    and has_same_doses(shape, @shots, shots[..@count])
    and stays_within(shape, budget, shots[..@count])
}

// Finds the first overdose after the safe shots, by bisection. If there's none, they're all safe.
fn first_since(
  shape: Shape,
  budget: Dose,
  shots: [Shot],
  edit safe: Tally,
  edit effort: Effort,
) -> Overdose? {
  proved require safe.count < shots.size and safe.is_safe_start_of(shape, budget, shots)
  claim if succeeds { is_right(result, shape, budget, shots) }
  claim if succeeds and result is none {
    safe.count == shots.size and safe.is_safe_start_of(shape, budget, shots)
  }

  claim if fails CutShort(cut) { effort is :used_up and cut.is_right(shape, budget, shots) }
  claim effort.follows(old effort)
  claim if succeeds { effort.has_paid(work_done(), old effort) }
  claim if fails { effort.has_paid(work_done(), old effort) }

  over = hottest_since(shape, budget, shots, edit safe, edit effort)
  if effort is :used_up {
    fail CutShort { safe: safe.count, too_many: over.map(_ => shots.size) }
  }

  var earliest = Overdose { shot: shots.size - 1, worst: try over }
  while safe.count < earliest.shot {
    middle = (safe.count + earliest.shot) / 2
    earlier = hottest_since(shape, budget, shots[..middle + 1], edit safe, edit effort)
    if effort is :used_up {
      fail CutShort { safe: safe.count, too_many: earliest.shot + 1 }
    }

    if earlier is some(worst) { earliest = Overdose { shot: middle, worst } }
  }

  earliest
}

pub fn hottest(shape: Shape, exposures: Exposures) -> Spot {
  claim is_hottest(result, shape, exposures.shots)

  shots = exposures.shots[..]
  bounds = shape.bounds()
  var nearby = Tally {}
  var effort = Effort.unlimited
  var near = exposures.index.look_up(bounds, shots.size)
  proof misses_give_nothing(exposures, bounds, 0, near.position)
  while near.position < shots.size {
    invariant has_same_doses(shape, nearby.shots, shots[..near.position])

    position = near.position
    shot = shots[position]
    if shot.footprint.covers_any_of(bounds) { _ = nearby.add(shot) }
    near.advance()
    proof misses_give_nothing(exposures, bounds, position + 1, near.position)
  }

  hottest_above(shape, bounds, nearby.shots, 0, edit effort)
}

// Returns the hottest point, if any is over the budget, and otherwise the shots are all safe. Such
// a point can only be under the shots after the safe ones, so no search repeats the last. If the
// effort is used up, the point may be missed, or not be the hottest.
fn hottest_since(
  shape: Shape,
  budget: Dose,
  shots: [Shot],
  edit safe: Tally,
  edit effort: Effort,
) -> Spot? {
  proved require safe.count < shots.size and safe.is_safe_start_of(shape, budget, shots)
  claim safe.is_safe_start_of(shape, budget, shots)
  claim safe.count
    == if result is none and effort is not :used_up { shots.size } else { old safe.count }
  claim if result is some(spot) {
    is_inside(shape, spot.point)
      and spot.dose == received(spot.point, shots)
      and spot.dose > budget
      and (effort is :used_up or stays_within(shape, spot.dose, shots))
  }

  claim effort.follows(old effort)
  claim if succeeds { effort.has_paid(work_done(), old effort) }

  if not effort.spend(effort_per_shot * (safe.shots.size + shots.size - safe.count)) { return none }
  var all = copy safe, focus = shots[safe.count].footprint.bounds()
  for index in safe.count..shots.size {
    invariant all.count == index and has_same_doses(shape, all.shots, shots[..index])
    invariant effort.has_paid(work_done() + all.shots.size + 2 * (shots.size - index), old effort)
    invariant every point: Point {
      focus.has(point) or received(point, shots[..index]) == received(point, shots[..safe.count])
    }

    if all.add(shots[index]) and not effort.spend(effort_per_footprint) { return none }
    focus = focus.joined(shots[index].footprint.bounds())
  }

  worst = hottest_above(shape, focus, all.shots, budget, edit effort)
  if worst.dose > budget { return worst }
  if effort is not :used_up { safe = all }
  none
}

// Returns a point of the shape that's as hot as any in the focus. To save time, it doesn't look for
// doses of `above` or less, so if there are no others it may return any point. If the effort is
// used up, it returns the best so far.
fn hottest_above(
  shape: Shape,
  focus: Cell,
  shots: [Shot],
  above: Dose,
  edit effort: Effort,
) -> Spot {
  claim is_inside(shape, result.point) and result.dose == received(result.point, shots)
  claim effort is :used_up or every point: Point {
    if focus.has(point) and is_inside(shape, point) {
      received(point, shots) <= max(result.dose, above)
    }
  }

  claim effort.follows(old effort)

  // The caller pays for the first test of each shot.
  claim if succeeds { effort.has_paid(work_done() - shots.size, old effort) }

  center = shape.center()
  var best = Spot { point: center, dose: dose_at(center, shots) }
  search(shape, focus, patch_of(shape.bounds(), 0, shots), above, edit best, edit effort)
  best
}

fn dose_at(point: Point, shots: [Shot]) -> Dose {
  claim result == received(point, shots)

  var total: Dose = 0
  for shot in shots {
    if shot.footprint.covers(point) { total += shot.dose }
  }

  total
}

// A cell, and what's known of its dose. Every point of it has had `least`, plus whichever of the
// `partial` shots cover that point, and so no more than `most`.
type Patch { cell: Cell, least: Dose, most: Dose, partial: List<Shot> }

spec fn Patch.dose_at(self, point: Point) -> Int { @least + received(point, @partial) }

spec fn Patch.is_bounded(self) -> Bool {
  (@least == @most or not @partial.is_empty()) and every point: Point {
    if @cell.has(point) { @dose_at(point) <= @most }
  }
}

// A footprint can't cover only a part of a single point.
spec fn Patch.can_be_split(self) -> Bool { @partial.is_empty() or @cell.span() > 0 }

fn patch_of(cell: Cell, base: Dose, shots: [Shot]) -> Patch {
  claim result.cell == cell and result.is_bounded() and result.can_be_split()
  claim if succeeds { Footprint.covers_any_of.calls.size == shots.size }
  claim every point: Point {
    if cell.has(point) { result.dose_at(point) == base + received(point, shots) }
  }

  var least = base, most = base, partial = List<Shot>()
  for index, shot in shots {
    invariant least == most or not partial.is_empty()
    invariant every point: Point {
      if cell.has(point) {
        least + received(point, partial) == base + received(point, shots[..index])
          and least + received(point, partial) <= most
      }
    }

    if not shot.footprint.covers_any_of(cell) { continue }
    most += shot.dose
    if shot.footprint.covers_all_of(cell) { least += shot.dose } else { partial.push(shot) }
  }

  Patch { cell, least, most, partial }
}

fn search(
  shape: Shape,
  focus: Cell,
  patch: Patch,
  above: Dose,
  edit best: Spot,
  edit effort: Effort,
) {
  proved require patch.is_bounded() and patch.can_be_split()
  claim best.dose >= (old best).dose
  claim best == old best
    or (patch.cell.has(best.point)
      and is_inside(shape, best.point)
      and best.dose == patch.dose_at(best.point))
  claim effort.follows(old effort)

  // It pays for every cell that it splits, and for every shot that it tests against one.
  claim if succeeds and old effort is not :unlimited {
    effort_per_split * halves.calls.size + Footprint.covers_any_of.calls.size
      <= (old effort).amount() - effort.amount()
  }

  claim effort is :used_up or every point: Point {
    if patch.cell.has(point) and focus.has(point) and is_inside(shape, point) {
      patch.dose_at(point) <= max(best.dose, above)
    }
  }

  decreases patch.cell.span()

  if patch.most <= max(best.dose, above) or not patch.cell.meets(focus) { return }
  point = shape.point_in(patch.cell) else return
  if patch.partial.is_empty() {
    best = Spot { point, dose: patch.least }
    return
  }

  if not effort.spend(effort_per_split + 2 * patch.partial.size) { return }
  (low_cell, high_cell) = halves(patch.cell, patch.partial)
  low = patch_of(low_cell, patch.least, patch.partial)
  high = patch_of(high_cell, patch.least, patch.partial)

  // The more promising half goes first, since what it finds may rule out the other.
  if low.most >= high.most {
    search(shape, focus, low, above, edit best, edit effort)
    search(shape, focus, high, above, edit best, edit effort)
  } else {
    search(shape, focus, high, above, edit best, edit effort)
    search(shape, focus, low, above, edit best, edit effort)
  }
}

// Cuts across the longer side.
fn halves(cell: Cell, partial: [Shot]) -> (Cell, Cell) {
  proved require cell.span() > 0
  claim never panics
  claim result.0.span() < cell.span() and result.1.span() < cell.span()
  claim every point: Point {
    cell.has(point) == (result.0.has(point) or result.1.has(point))
  }

  if cell.right - cell.left >= cell.top - cell.bottom {
    cut = choose_cut(cell.left, cell.right, partial, footprint => footprint.right())
    (Cell { ..cell, right: cut }, Cell { ..cell, left: cut + 1 })
  } else {
    cut = choose_cut(cell.bottom, cell.top, partial, footprint => footprint.top())
    (Cell { ..cell, top: cut }, Cell { ..cell, bottom: cut + 1 })
  }
}

// Any cut gives the right answer. But one at a footprint's edge parts it at once from a neighbor
// that touches it there, which would otherwise take thousands of tiny cells.
fn choose_cut(low: Int, high: Int, shots: [Shot], edge_of: fn(Footprint) -> Int) -> Int {
  margin = (high - low) / 4
  for shot in shots.first_items(8) {
    edge = edge_of(shot.footprint)
    if low + margin <= edge < high - margin { return edge }
  }

  (low + high).floor_div(2)
}
