// The exposures that a check counts, in the script's order.
import ./dose { Shot }
import ./geometry { Point, is_under }
import ./index { Index }

// Each list has an item for each exposure. A shot doesn't hold its own event and beam, since the
// search copies shots, and that would slow it.
pub type Exposures {
  pub readonly shots: List<Shot>,
  pub readonly events: List<Size>,  // each one's position in the expansion
  pub readonly beams: List<Size>,   // the position of each one's beam in the setup
  pub readonly index: Index,        // finds those near a region or a point
}
  claim @events.size == @shots.size and @beams.size == @shots.size

  // The index has a box around each footprint.
  claim @index.boxes.size == @shots.size and every i, shot in @shots {
    every point: Point {
      if is_under(shot.footprint, point) { @index.boxes[i].has(point) }
    }
  }

// `lookups` is about how many times the index will be used.
pub fn Exposures.new(
  take shots: List<Shot>,
  take events: List<Size>,
  take beams: List<Size>,
  lookups: Size,
) -> Exposures {
  proved require events.size == shots.size and beams.size == shots.size
  claim result.shots == shots and result.events == events and result.beams == beams

  index = Index(shots.map(shot => shot.footprint.bounds()), lookups)
  Exposures { shots, events, beams, index }
}
