// The specimen's plane, as a lattice of points 1 pm apart. Every test here is exact, in integers.

// The stage's range, plus the largest radius.
const lattice_edge = 20_000_000_000

pub type Picometers = Int where -lattice_edge <= it <= lattice_edge
pub type Length = Int where 1 <= it <= 10_000_000_000

// In millionths.
pub type Stretch = Int where 1 <= it <= 100_000_000
pub const unstretched = 1_000_000

pub data Point { x: Picometers, y: Picometers }

// A rectangle, with its edges.
pub data Cell { left: Picometers, right: Picometers, bottom: Picometers, top: Picometers }
  where left <= right and bottom <= top

pub fn Cell.at(point: Point) -> Cell {
  Cell { left: point.x, right: point.x, bottom: point.y, top: point.y }
}

pub fn Cell.has(self, point: Point) -> Bool {
  @left <= point.x <= @right and @bottom <= point.y <= @top
}

pub fn Cell.meets(self, other: Cell) -> Bool {
  @left <= other.right and other.left <= @right and @bottom <= other.top and other.bottom <= @top
}

pub spec fn Cell.surrounds(self, other: Cell) -> Bool {
  @left <= other.left and other.right <= @right and @bottom <= other.bottom and other.top <= @top
}

// The smallest cell that holds both.
pub fn Cell.joined(self, other: Cell) -> Cell {
  Cell {
    left: min(@left, other.left),
    right: max(@right, other.right),
    bottom: min(@bottom, other.bottom),
    top: max(@top, other.top),
  }
}

// Its width plus its height, which is 0 for a single point.
pub spec fn Cell.span(self) -> Int { (@right - @left) + (@top - @bottom) }

// It's the nearest along each axis, so it stays the nearest however the axes are stretched.
fn Cell.nearest_to(self, point: Point) -> Point {
  Point { x: point.x.clamp(@left, @right), y: point.y.clamp(@bottom, @top) }
}

fn Cell.farthest_from(self, point: Point) -> Point {
  Point {
    x: if point.x - @left > @right - point.x { @left } else { @right },
    y: if point.y - @bottom > @top - point.y { @bottom } else { @top },
  }
}

fn square(n: Int) -> i128 { i128(n) * i128(n) }

spec fn squared(n: Int) -> Int { n * n }

proof fn squares_grow(a: Int, b: Int, scale: Int) {
  require a.abs() <= b.abs()
  claim squared(a) <= squared(b)
  claim squared(2 * a * scale) <= squared(2 * b * scale)
}

spec fn is_no_farther(center: Point, near: Point, far: Point) -> Bool {
  (near.x - center.x).abs() <= (far.x - center.x).abs()
    and (near.y - center.y).abs() <= (far.y - center.y).abs()
}

// Where the beam falls: an ellipse that's `diameter` wide along x, which is the tilt axis, and
// `stretch` times that along y. It leaves out its rim, so that two that only touch don't overlap.
pub data Footprint { center: Point, diameter: Length, stretch: Stretch }

// The ellipse's equation, (dx / a)² + (dy / b)² < 1, with its fractions cleared.
pub spec fn is_under(footprint: Footprint, point: Point) -> Bool {
  dx = point.x - footprint.center.x
  dy = point.y - footprint.center.y
  squared(2 * dx * footprint.stretch) + squared(2 * dy * 1_000_000)
    < squared(footprint.diameter * footprint.stretch)
}

pub fn Footprint.covers(self, point: Point) -> Bool {
  claim result == is_under(self, point)

  across = 2 * (point.x - @center.x) * @stretch
  along = 2 * (point.y - @center.y) * unstretched
  square(across) + square(along) < square(@diameter * @stretch)
}

proof fn nearer_is_under(footprint: Footprint, near: Point, far: Point) {
  claim if is_no_farther(footprint.center, near, far) and is_under(footprint, far) {
    is_under(footprint, near)
  }

  center = footprint.center
  if is_no_farther(center, near, far) {
    squares_grow(near.x - center.x, far.x - center.x, footprint.stretch)

    // The same goes for y, at its own scale.
    squares_grow(near.y - center.y, far.y - center.y, 1_000_000)
  }
}

pub fn Footprint.covers_any_of(self, cell: Cell) -> Bool {
  claim every point: Point {
    if cell.has(point) and is_under(self, point) { result }
  }

  nearest = cell.nearest_to(@center)
  prove every point: Point {
    if cell.has(point) and is_under(self, point) { is_under(self, nearest) }
  } by {
    nearer_is_under(self, nearest, point)
  }

  @covers(nearest)
}

pub fn Footprint.covers_all_of(self, cell: Cell) -> Bool {
  claim every point: Point {
    if result and cell.has(point) { is_under(self, point) }
  }

  farthest = cell.farthest_from(@center)
  prove every point: Point {
    if cell.has(point) and is_under(self, farthest) { is_under(self, point) }
  } by {
    nearer_is_under(self, point, farthest)
  }

  @covers(farthest)
}

// The highest x and the highest y that the footprint covers.
pub fn Footprint.right(self) -> Int { @center.x + (@diameter - 1) / 2 }
pub fn Footprint.top(self) -> Int { @center.y + (@diameter * @stretch - 1) / (2 * unstretched) }

proof fn roots_grow(a: Int, b: Int) {
  require b >= 0 and squared(a) < squared(b)
  claim a.abs() < b
}

proof fn under_is_within_axes(footprint: Footprint, point: Point) {
  require is_under(footprint, point)

  spec dx = point.x - footprint.center.x
  spec dy = point.y - footprint.center.y
  claim 2 * dx.abs() < footprint.diameter
  claim 2 * dy.abs() * 1_000_000 < footprint.diameter * footprint.stretch

  roots_grow(2 * dx * footprint.stretch, footprint.diameter * footprint.stretch)
  roots_grow(2 * dy * 1_000_000, footprint.diameter * footprint.stretch)
}

// A long footprint can reach past the lattice's edge, where there are no points to cover.
pub fn Footprint.bounds(self) -> Cell {
  claim every point: Point {
    if is_under(self, point) { result.has(point) }
  }

  (right, top) = (@right(), @top())
  prove every point: Point {
    if is_under(self, point) {
      (point.x - @center.x).abs() <= right - @center.x
        and (point.y - @center.y).abs() <= top - @center.y
    }
  } by {
    under_is_within_axes(self, point)
  }

  Cell {
    left: max(2 * @center.x - right, -lattice_edge),
    right: min(right, lattice_edge),
    bottom: max(2 * @center.y - top, -lattice_edge),
    top: min(top, lattice_edge),
  }
}

pub data Circle { center: Point, radius: Length }
  where max(center.x.abs(), center.y.abs()) + radius <= lattice_edge

// The shape of a region, with its rim.
pub type Shape = circle(Circle) | rectangle(Cell)

pub spec fn is_inside(shape: Shape, point: Point) -> Bool {
  match shape {
    :circle(Circle { center, radius }) =>
      squared(point.x - center.x) + squared(point.y - center.y) <= squared(radius)
    :rectangle(cell) => cell.left <= point.x <= cell.right and cell.bottom <= point.y <= cell.top
  }
}

pub fn Shape.has(self, point: Point) -> Bool {
  claim result == is_inside(self, point)

  match self {
    :circle(circle) => {
      center = circle.center
      square(point.x - center.x) + square(point.y - center.y) <= square(circle.radius)
    }
    :rectangle(cell) => cell.has(point)
  }
}

pub fn Shape.center(self) -> Point {
  claim is_inside(self, result)

  match self {
    :circle(circle) => circle.center
    :rectangle(cell) => Point { x: (cell.left + cell.right) / 2, y: (cell.bottom + cell.top) / 2 }
  }
}

pub fn Shape.bounds(self) -> Cell {
  claim every point: Point {
    if is_inside(self, point) { result.has(point) }
  }

  match self {
    :circle(Circle { center, radius }) => Cell {
      left: center.x - radius,
      right: center.x + radius,
      bottom: center.y - radius,
      top: center.y + radius,
    }
    :rectangle(cell) => cell
  }
}

// Returns a point that's in both the shape and the cell, if there is one.
pub fn Shape.point_in(self, cell: Cell) -> Point? {
  claim if result is some(point) { cell.has(point) and is_inside(self, point) }
  claim every point: Point {
    if cell.has(point) and is_inside(self, point) { result is not none }
  }

  nearest = cell.nearest_to(@center())
  prove every point: Point {
    if cell.has(point) and is_inside(self, point) { is_inside(self, nearest) }
  } by {
    if self is :circle(circle) { nearer_is_inside(circle, nearest, point) }
  }

  if @has(nearest) { nearest } else { none }
}

proof fn nearer_is_inside(circle: Circle, near: Point, far: Point) {
  claim if is_no_farther(circle.center, near, far) and is_inside(:circle(circle), far) {
    is_inside(:circle(circle), near)
  }

  center = circle.center
  if is_no_farther(center, near, far) {
    squares_grow(near.x - center.x, far.x - center.x, 1)

    // The same goes for y.
    squares_grow(near.y - center.y, far.y - center.y, 1)
  }
}
