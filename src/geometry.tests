fn at(x: Picometers, y: Picometers) -> Point { Point { x, y } }

test "a footprint is stretched along y only, and leaves out its rim" {
  footprint = Footprint { center: at(100, -100), diameter: 20, stretch: 2_500_000 }
  expect footprint.covers(at(109, -100)) and not footprint.covers(at(110, -100))
  expect footprint.covers(at(100, -124)) and not footprint.covers(at(100, -125))

  // (6/10)² + (20/25)² is exactly 1.
  expect footprint.covers(at(106, -81)) and not footprint.covers(at(106, -80))
}

test "a region includes its rim" {
  circle = Shape.circle(Circle { center: at(0, 0), radius: 5 })
  expect circle.has(at(3, -4)) and not circle.has(at(4, -4))
  rectangle = Shape.rectangle(Cell { left: 0, right: 2, bottom: -1, top: 1 })
  expect rectangle.has(at(2, -1)) and not rectangle.has(at(3, 0))
}

test "the largest sizes don't overflow" {
  far = 20_000_000_000
  footprint = Footprint { center: at(far, far), diameter: far / 2, stretch: 100_000_000 }
  expect footprint.covers(at(far, -far)) and not footprint.covers(at(-far, -far))
}

type Small = Int where -6 <= it <= 6
type Span = Int where 1 <= it <= 12

test "the tests on a cell agree with trying each of its points" (
  corner: (Small, Small),
  size: (Span, Span),
  diameter: Span,
  quarters: Span,
) {
  (left, bottom) = corner
  cell = Cell { left, right: left + size.0 - 1, bottom, top: bottom + size.1 - 1 }
  var points = List<Point>()
  for x in cell.left..=cell.right {
    for y in cell.bottom..=cell.top { points.push(at(x, y)) }
  }

  footprint = Footprint { center: at(1, 0), diameter, stretch: quarters * 250_000 }
  expect footprint.covers_any_of(cell) == points.any(point => footprint.covers(point))
  expect footprint.covers_all_of(cell) == points.all(point => footprint.covers(point))

  circle = Shape.circle(Circle { center: at(0, 1), radius: diameter })
  expect (circle.point_in(cell) is not none) == points.any(point => circle.has(point))
}
