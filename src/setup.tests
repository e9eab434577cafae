const rows: List<TiltRow> = [
  TiltRow { angle: -30, stretch: 2, multiplier: 0.5 },
  TiltRow { angle: 0, stretch: 1, multiplier: 1 },
  TiltRow { angle: 60, stretch: 3, multiplier: 0.25 },
]

test "a listed angle gets its own row" {
  for row in rows { expect row_for(rows, row.angle) == row }
}

test "an angle between rows is interpolated, and rounded up" {
  expect row_for(rows, 30) == TiltRow { angle: 30, stretch: 2, multiplier: 0.625 }
  expect row_for(rows, -10) == TiltRow { angle: -10, stretch: 1.333334, multiplier: 0.833334 }
}

test "an angle beyond the table has no row" {
  expect row_for(rows, -30.000001) is none
  expect row_for(rows, 60.000001) is none
}

test "a shot's dose is rate × duration × multiplier, in the same units as a budget" {
  shape = Shape.circle(geometry.Circle { center: point_at(0, 0), radius: 1 })
  region = Region { name: "a", shape, budget: 0.075 }
  setup = Setup { beams: :unnamed(Beam { diameter: 1.5, rate: 3 }), tilts: rows, regions: [region] }
  center = Point { x: 2_000_000, y: -1 }
  expect setup.shot(none, Stage { x: 2, y: -0.000001, tilt: 60 }, 0.1).0 == Shot {
    footprint: Footprint { center, diameter: 1_500_000, stretch: 3_000_000 },
    dose: region.allowed(),
  }
}
