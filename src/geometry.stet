// The specimen's plane, as a lattice of points 1 pm apart. Every test here is exact, in integers.

// The stage's range, plus the largest radius.
pub type Picometers = Int where -20_000_000_000 <= it <= 20_000_000_000
pub type Length = Int where 1 <= it <= 10_000_000_000

// In millionths.
pub type Stretch = Int where 1 <= it <= 100_000_000
pub const unstretched = 1_000_000

pub data Point { x: Picometers, y: Picometers }

// A rectangle, with its edges.
pub data Cell { left: Picometers, right: Picometers, bottom: Picometers, top: Picometers }
  where left <= right and bottom <= top

pub fn Cell.has(self, point: Point) -> Bool {
  @left <= point.x <= @right and @bottom <= point.y <= @top
}

// It's the nearest along each axis, so it stays the nearest however the axes are stretched.
fn Cell.nearest_to(self, point: Point) -> Point {
  Point { x: point.x.clamp(@left, @right), y: point.y.clamp(@bottom, @top) }
}

fn Cell.farthest_from(self, point: Point) -> Point {
  Point {
    x: if point.x - @left > @right - point.x { @left } else { @right },
    y: if point.y - @bottom > @top - point.y { @bottom } else { @top },
  }
}

fn square(n: Int) -> i128 { i128(n) * i128(n) }

// Where the beam falls: an ellipse that's `diameter` wide along x, which is the tilt axis, and
// `stretch` times that along y. It leaves out its rim, so that two that only touch don't overlap.
pub data Footprint { center: Point, diameter: Length, stretch: Stretch }

pub fn Footprint.covers(self, point: Point) -> Bool {
  across = 2 * (point.x - @center.x) * @stretch
  along = 2 * (point.y - @center.y) * unstretched
  square(across) + square(along) < square(@diameter * @stretch)
}

pub fn Footprint.covers_any_of(self, cell: Cell) -> Bool { @covers(cell.nearest_to(@center)) }
pub fn Footprint.covers_all_of(self, cell: Cell) -> Bool { @covers(cell.farthest_from(@center)) }

// The highest x and the highest y that the footprint covers.
pub fn Footprint.right(self) -> Int { @center.x + (@diameter - 1) / 2 }
pub fn Footprint.top(self) -> Int { @center.y + (@diameter * @stretch - 1) / (2 * unstretched) }

pub data Circle { center: Point, radius: Length }
  where max(center.x.abs(), center.y.abs()) + radius <= 20_000_000_000

// The shape of a region, with its rim.
pub type Shape = circle(Circle) | rectangle(Cell)

pub fn Shape.has(self, point: Point) -> Bool {
  match self {
    :circle(circle) => {
      center = circle.center
      square(point.x - center.x) + square(point.y - center.y) <= square(circle.radius)
    }
    :rectangle(cell) => cell.has(point)
  }
}

pub fn Shape.center(self) -> Point {
  match self {
    :circle(circle) => circle.center
    :rectangle(cell) => Point { x: (cell.left + cell.right) / 2, y: (cell.bottom + cell.top) / 2 }
  }
}

pub fn Shape.bounds(self) -> Cell {
  match self {
    :circle(Circle { center, radius }) => Cell {
      left: center.x - radius,
      right: center.x + radius,
      bottom: center.y - radius,
      top: center.y + radius,
    }
    :rectangle(cell) => cell
  }
}

// Returns a point that's in both the shape and the cell, if there is one.
pub fn Shape.point_in(self, cell: Cell) -> Point? {
  nearest = cell.nearest_to(@center())
  if @has(nearest) { nearest } else { none }
}
