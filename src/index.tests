import random

fn Index.all_meeting(self, cell: Cell, end: Size) -> List<Size> {
  var positions = List<Size>(), lookup = @look_up(cell, end)
  while lookup.position < end {
    if @boxes[lookup.position].meets(cell) { positions.push(lookup.position) }
    lookup.advance()
  }

  positions
}

fn random_box(edit rng: random.Rng, reach: Int) -> Cell {
  (left, bottom) = (rng.between(-reach, reach), rng.between(-reach, reach))
  side = if rng.chance(0.1) { 40 } else { 3 }
  Cell { left, right: left + rng.below(side), bottom, top: bottom + rng.below(side) }
}

test "a lookup stops once at each box that meets its cell, in order" (seed: u32) {
  var rng = random.new(seed)
  reach = rng.below(30)
  boxes = List.filled_by(rng.below(400), _ => random_box(edit rng, reach))
  index = Index(boxes, lookups: each(0, 3, 1000))
  for _ in 0..10 {
    cell = random_box(edit rng, reach)
    end = if rng.chance(0.7) { boxes.size } else { rng.between(0, boxes.size) }
    expect index.all_meeting(cell, end)
      == List.filled_by(end, i => Size(i)).filter(i => boxes[i].meets(cell))
  }
}

test "boxes may be spread ever more thinly, out to the lattice's edge" {
  var boxes = List<Cell>(), far = 20_000_000_000
  while far > 0 {
    for (x, y) in [(far, 0), (-far, 0), (0, far), (-far, -far)] {
      boxes.grow_by(20, Cell.at(geometry.Point { x, y }))
    }

    far /= 2
  }

  index = Index(boxes, lookups: 1000)
  for first in 0..boxes.size by 20 {
    expect index.all_meeting(boxes[first], boxes.size) == List.filled_by(20, i => Size(first + i))
  }
}
