# A dose-symmetric series of three targets: 0°, 3°, -3°, 6°, -6° and so on to ±60°.
let seconds = 1

proc record(x, y, angle) {
  move x, y
  expose seconds / cos(angle)  # The specimen is thicker when it's tilted.
}

proc visit_targets(angle) {
  tilt angle
  record(0, 0, angle)
  record(0, 1.3, angle)
  record(2, 0, angle)
}

visit_targets(0)
for angle from 3 to 60 step 3 {
  for side in 1, -1 {
    visit_targets(side * angle)
  }
}
