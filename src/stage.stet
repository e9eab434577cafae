// The stage, and the moves, switches and exposures that a script makes with it.
import ./numbers { Number }
import ./source { Place }
import ./trails { Trail }

// In µm on the specimen. A whole grid is about 3,000 µm across.
pub type Coordinate = Number where -10_000 <= it <= 10_000
pub type Degrees = Number where -90 <= it <= 90
pub type Seconds = Number where 0 <= it <= 86_400

// `x` and `y` give the point of the specimen that's under the center of a beam with no offset.
pub data Stage { x: Coordinate = 0, y: Coordinate = 0, tilt: Degrees = 0 }

// It's shared, since every event after a switch holds it.
pub type BeamName = Frozen<Text>

pub type Action = move | tilt | switch_beam(BeamName) | expose(Seconds)

// `stage` and `beam` are as the action leaves them, and `place` is its statement. There's no beam
// until the first switch.
pub data Event { action: Action, stage: Stage, beam: BeamName?, place: Place, trail: Trail }

// The beam of the last switch among these events.
pub spec fn last_chosen(events: [Event]) -> BeamName? {
  last = events.last() else return none
  if last.action is :switch_beam(name) { name } else { last_chosen(events[..events.size - 1]) }
}

// A beam lasts until the next switch, whatever else happens, and there's none before the first.
pub spec fn have_chosen_beams(events: [Event]) -> Bool {
  every i, event in events { event.beam == last_chosen(events[..i + 1]) }
}
