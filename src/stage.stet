// The stage, and the moves and exposures that a script makes with it.
import ./numbers { Number }
import ./source { Place }
import ./trails { Trail }

// In µm on the specimen. A whole grid is about 3,000 µm across.
pub type Coordinate = Number where -10_000 <= it <= 10_000
pub type Degrees = Number where -90 <= it <= 90
pub type Seconds = Number where 0 <= it <= 86_400

// `x` and `y` give the point of the specimen that's under the center of the beam.
pub data Stage { x: Coordinate = 0, y: Coordinate = 0, tilt: Degrees = 0 }

pub type Action = move | tilt | expose(Seconds)

// `stage` is where the action leaves the stage, and `place` is its statement.
pub data Event { action: Action, stage: Stage, place: Place, trail: Trail }
