import random
import ./breakdown { shares_of }
import ./geometry { Circle, Length, Picometers }

const micron = 1_000_000

const field = Shape.rectangle(Cell {
  left: -9 * micron,
  right: 9 * micron,
  bottom: -9 * micron,
  top: 9 * micron,
})

fn round_shot(x: Picometers, y: Picometers, diameter: Length, dose: Dose) -> Shot {
  Shot { footprint: Footprint { center: Point { x, y }, diameter, stretch: 1_000_000 }, dose }
}

// Three beams take turns.
fn exposures_of(shots: [Shot]) -> Exposures {
  positions = List.filled_by(shots.size, i => Size(i))
  Exposures(copy shots, positions, positions.map(i => Size(i % 3)), lookups: 1)
}

fn overdose_in(shape: Shape, budget: Dose, shots: [Shot], allowed: Effort) -> Overdose? {
  first_overdose(shape, budget, exposures_of(shots), allowed)
}

fn hottest_in(shape: Shape, shots: [Shot]) -> Spot { hottest(shape, exposures_of(shots)) }

test "a dose equal to the budget is safe, and the least bit more isn't" {
  shots = [round_shot(0, 0, micron, 5), round_shot(0, 0, micron, 5), round_shot(0, 0, micron, 1)]
  expect overdose_in(field, 10, shots[..2], :unlimited) is none
  expect overdose_in(field, 10, shots, :unlimited)?.shot == 2
  expect overdose_in(field, 0, shots, :unlimited)?.shot == 0
  expect overdose_in(field, 0, [], :unlimited) is none
}

test "footprints that touch don't add, but an overlap of 2 pm does" {
  (x, y) = each((5 * micron, 0), (0, 5 * micron), (3 * micron, 4 * micron))
  first = round_shot(0, 0, 5 * micron, 1)
  expect hottest_in(field, [first, round_shot(x, y, 5 * micron, 1)]).dose == 1
  expect hottest_in(field, [first, round_shot(x, y, 5 * micron + 4, 1)]).dose == 2
}

test "three footprints that overlap only in pairs never add all three" {
  shots =
    [(0, 0), (1_900_000, 0), (950_000, 1_645_000)].map(((x, y)) => round_shot(x, y, 2 * micron, 1))
  expect hottest_in(field, shots).dose == 2
}

test "an overlap outside the region doesn't count" {
  shots = [round_shot(-micron, 0, 3 * micron, 1), round_shot(micron, 0, 3 * micron, 1)]
  region = Shape.circle(Circle { center: Point { x: 0, y: 4 * micron }, radius: 2_800_000 })
  expect hottest_in(region, shots).dose == 1
}

// The model keeps a dose for every point of a small world, and adds the shots one at a time. It
// has its own geometry, and counts stretch in quarters.
data ModelShot { x: Int, y: Int, diameter: Int, quarters: Int, dose: Int }
data ModelRegion { is_round: Bool, x: Int, y: Int, reach_x: Int, reach_y: Int }

fn model_points(region: ModelRegion) -> List<(Int, Int)> {
  var points = List<(Int, Int)>()
  reach_y = if region.is_round { region.reach_x } else { region.reach_y }
  for dx in -region.reach_x..=region.reach_x {
    for dy in -reach_y..=reach_y {
      if region.is_round and dx * dx + dy * dy > reach_y * reach_y { continue }
      points.push((region.x + dx, region.y + dy))
    }
  }

  points
}

fn model_doses(region: ModelRegion, shots: [ModelShot]) -> Map<(Int, Int), Int> {
  Map.of(model_points(region), ((x, y)) => {
    dose = shots.sum(shot => {
      // In eighths of a picometer.
      (a, b) = (4 * shot.diameter, shot.diameter * shot.quarters)
      (dx, dy) = (8 * (x - shot.x), 8 * (y - shot.y))
      if dx * dx * b * b + dy * dy * a * a < a * a * b * b { shot.dose } else { 0 }
    })

    ((x, y), dose)
  })
}

fn shape_of(region: ModelRegion) -> Shape {
  ModelRegion { is_round, x, y, reach_x, reach_y } = region
  if is_round {
    return :circle(Circle { center: Point { x, y }, radius: reach_x })
  }

  :rectangle(Cell { left: x - reach_x, right: x + reach_x, bottom: y - reach_y, top: y + reach_y })
}

test "the search agrees with adding up every point" (seed: u32) {
  var rng = random.new(seed), model = List<ModelShot>()
  region = ModelRegion {
    is_round: rng.chance(0.5),
    x: rng.between(-5, 5),
    y: rng.between(-5, 5),
    reach_x: rng.between(1, 10),
    reach_y: rng.between(0, 10),
  }

  for _ in 0..rng.below(14) {
    if rng.chance(0.2) and rng.choice(model) is some(earlier) {
      model.push(earlier)
      continue
    }

    (x, y) = (rng.between(-12, 12), rng.between(-12, 12))
    (diameter, quarters) = (rng.between(1, 16), rng.between(2, 12))
    model.push(ModelShot { x, y, diameter, quarters, dose: rng.below(6) })
  }

  shots = model.map(shot => {
    center = Point { x: shot.x, y: shot.y }
    footprint = Footprint { center, diameter: shot.diameter, stretch: shot.quarters * 250_000 }
    Shot { footprint, dose: shot.dose }
  })

  doses = List.filled_by(model.size, last => model_doses(region, model[..last + 1]))
  peaks = doses.map(by_point => by_point.values().max() else panic("a region has points"))
  expect hottest_in(shape_of(region), shots).dose == (peaks.last() else 0)
  for budget in 0..15 {
    found = overdose_in(shape_of(region), budget, shots, :unlimited)
    expect found?.shot == peaks.find_where(peak => peak > budget)

    // With little effort it gives the same answer, or else a range that the answer is in.
    limited = overdose_in(shape_of(region), budget, shots, :left(rng.below(400))) catch cut {
      first = found?.shot else shots.size
      expect cut.safe <= first and first < (cut.too_many else shots.size + 1)
      found
    }

    expect limited == found
    Overdose { shot, worst } = found else continue
    expect worst.dose == peaks[shot]
    shares = shares_of(worst.point, exposures_of(shots), shot + 1)
    expect shares.sum(share => share.dose) == worst.dose
    expect doses[shot].get((worst.point.x, worst.point.y)) == peaks[shot]
  }
}

test "a search doesn't go back over shots that it has found safe" {
  // These two touch on a slant, which takes some 70,000 tests to rule out.
  touching = [round_shot(0, 0, micron, 99), round_shot(600_000, 800_000, micron, 99)]
  shots = touching + List.filled(100, round_shot(5 * micron, 5 * micron, micron, 1))
  expect overdose_in(field, 99, shots, :left(100_000))?.shot == 101
}

test "a search's limit covers shots that need no subdividing" {
  // Each of these covers all of the region, so no cell is ever split.
  shots = List.filled_by(10_000, i => round_shot(i, 0, 100 * micron, 1))
  expect overdose_in(field, 9_999, shots, :left(100)) fails CutShort { .. }
}

test "shots that miss the region use up none of a search's limit" {
  far = List.filled(10_000, round_shot(50 * micron, 0, micron, 1))
  near = List.filled(10_000, round_shot(0, 0, micron, 1))
  expect overdose_in(field, 0, far, :left(0)) is none
  expect overdose_in(field, 2, far + near, :left(100))?.shot == 10_002
}
