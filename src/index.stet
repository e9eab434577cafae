// Finds which of many boxes meet a cell, in their order, without looking at all the others.
//
// The boxes are kept in batches, each as long as all those before it, and each with its own tree.
// A lookup opens a batch only when it gets there, so one that's dropped early costs little, even
// if a million later boxes meet its cell.
import ./geometry { Cell }

// The positions of some boxes, which are all within `bounds`.
type Tree { bounds: Cell, contents: Contents }
type Contents = leaf(List<Size>) | fork(Tree, Tree)

// The tree has this position, and all the bounds on the way to it are around this box.
spec fn Tree.holds(self, position: Size, box: Cell) -> Bool {
  @bounds.surrounds(box) and match @contents {
    :leaf(positions) => positions.has(position)
    :fork(low, high) => low.holds(position, box) or high.holds(position, box)
  }
}

fn tree_of(take positions: List<Size>, boxes: [Cell], leaf_size: Size) -> Tree {
  claim every i, box in boxes {
    if positions.has(i) { result.holds(i, box) }
  }

  decreases positions.size

  var bounds = boxes[positions[0]]
  for position in positions { bounds = bounds.joined(boxes[position]) }
  if positions.size <= leaf_size { return Tree { bounds, contents: :leaf(positions) } }
  (low, high) = halves(positions, boxes)
  if low.is_empty() or high.is_empty() { return Tree { bounds, contents: :leaf(positions) } }
  Tree { bounds, contents: :fork(tree_of(low, boxes, leaf_size), tree_of(high, boxes, leaf_size)) }
}

fn edges(box: Cell) -> [Int; 4] { [box.left, box.right, box.bottom, box.top] }

// Splits on the edge that varies most, which also parts a large box from small ones at its center.
// That halves the edge's range, so a tree is under 150 deep.
fn halves(positions: [Size], boxes: [Cell]) -> (List<Size>, List<Size>) {
  claim result.0.size + result.1.size == positions.size
  claim every position in positions { result.0.has(position) or result.1.has(position) }

  var least = edges(boxes[positions[0]]), most = copy least
  for position in positions {
    for side, edge in edges(boxes[position]) {
      least[side] = min(least[side], edge)
      most[side] = max(most[side], edge)
    }
  }

  var widest = 0
  for side in 1..4 {
    if most[side] - least[side] > most[widest] - least[widest] { widest = side }
  }

  cut = (least[widest] + most[widest]).floor_div(2)
  var low = List<Size>(), high = List<Size>()
  for position in positions {
    if edges(boxes[position])[widest] <= cut { low.push(position) } else { high.push(position) }
  }

  (low, high)
}

// Adds the positions of the boxes that meet the cell, in any order.
fn Tree.collect(self, cell: Cell, boxes: [Cell], edit found: List<Size>) {
  claim every i, box in boxes {
    if (old found).has(i) or (@holds(i, box) and box.meets(cell)) { found.has(i) }
  }

  if not @bounds.meets(cell) { return }
  match @contents {
    :leaf(positions) => for position in positions {
      if boxes[position].meets(cell) { found.push(position) }
    }
    :fork(low, high) => {
      low.collect(cell, boxes, edit found)
      high.collect(cell, boxes, edit found)
    }
  }
}

type Batch { start: Size, end: Size, tree: Tree }

spec fn Batch.holds_its_part_of(self, boxes: [Cell]) -> Bool {
  every i, box in boxes {
    if @start <= i < @end { @tree.holds(i, box) }
  }
}

pub type Index { pub readonly boxes: List<Cell>, batches: List<Batch> }
  claim every batch in @batches { batch.holds_its_part_of(@boxes) }

const first_batch_size = 16

// It's quicker to look at this many boxes than to split them.
const min_leaf_size = 16

// The trees are only as fine as so many lookups will repay. Any number gives the same answers.
pub fn Index.new(take boxes: List<Cell>, lookups: Size) -> Index {
  claim result.boxes == boxes

  var batches = List<Batch>(), start: Size = 0
  while start < boxes.size {
    end = min(max(2 * start, first_batch_size), boxes.size)
    positions = List.filled_by(end - start, i => Size(start + i))
    prove every i in start..end { positions[i - start] == i and positions.has(i) }
    leaf_size = max(positions.size / max(lookups, 1), min_leaf_size)
    batches.push(Batch { start, end, tree: tree_of(positions, boxes, leaf_size) })
    start = end
  }

  Index { boxes, batches }
}

// None of the boxes from `start` up to `end` meets the cell.
pub spec fn Index.misses(self, cell: Cell, start: Int, end: Int) -> Bool {
  every i, box in @boxes {
    if start <= i < end { not box.meets(cell) }
  }
}

// `position` stops at every box that meets the cell, and last at `end`. It may also stop at boxes
// that miss the cell, up to `untested_run - 1` in a row, so the caller has to test each one.
// `ahead` has those still to come before `known_end`, with the next one last.
pub type Lookup {
  pub readonly index: read Index,
  pub readonly cell: Cell,
  pub readonly position: Size = 0,
  pub readonly end: Size,
  ahead: List<Size> = [],
  known_end: Size = 0,
}
  claim @position <= @end and @known_end <= @end
  claim every i in 0..@ahead.size {
    every j in 0..i { @ahead[j] >= @ahead[i] }
  }

  claim every i, box in @index.boxes {
    if @position < i < @known_end and box.meets(@cell) { @ahead.has(i) }
  }

// Starts at the first box that meets the cell. Those from `end` on are left out.
pub fn Index.look_up(self, cell: Cell, end: Size) -> Lookup {
  claim result.index.boxes == @boxes and result.cell == cell and result.end == end
  claim @misses(cell, 0, result.position)

  var lookup = Lookup { index: self, cell, end }
  lookup.skip_misses()
  lookup
}

const untested_run = 256

// If no batch had to be opened, most boxes around here likely meet the cell. The caller has its own
// exact test, so it gets a run of them untested. That keeps a beam over every region quick.
pub fn Lookup.advance(edit self) {
  require @position < @end
  claim @position > old @position and @index.misses(@cell, old @position + 1, @position)

  @position += 1
  if @position < @known_end or @position % untested_run == 0 { @skip_misses() }
}

// Where many boxes meet the cell, stepping from one to the next is quicker than opening a batch.
const misses_before_opening = 16

fn Lookup.skip_misses(edit self) {
  claim @position >= old @position and @index.misses(@cell, old @position, @position)

  start = @position
  while @position < @end and not @index.boxes[@position].meets(@cell) {
    decreases @end - @position

    if @position >= @known_end and @position - start >= misses_before_opening { @open_batch() }
    if @position < @known_end { @jump() } else { @position += 1 }
  }
}

fn Lookup.open_batch(edit self) {
  batch = @index.batches.first_where(it => it.start <= @position < it.end)
    else panic("every box is in a batch")
  var ahead = List<Size>()
  batch.tree.collect(@cell, @index.boxes, edit ahead)
  ahead.sort_by_int(position => -position)
  @ahead = ahead
  @known_end = min(batch.end, @end)
}

fn Lookup.jump(edit self) {
  proved require @position < @known_end
  claim @position > old @position and @index.misses(@cell, old @position + 1, @position)

  while @ahead.last() is some(next) and next <= @position { _ = @ahead.pop() }
  @position = min(@ahead.last() else @known_end, @known_end)
}
