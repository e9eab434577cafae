// How a script came to a statement.
import ./source { Place }
import ./syntax { Value }

pub data Binding { name: Text, value: Value }

pub type LoopKind = repeat_loop | while_loop | for_loop(counter: Binding)

// Iterations are counted from 1.
pub type FrameKind =
  | iteration(number: Int, of: LoopKind)
  | call(name: Text, arguments: List<Binding>)

pub data Frame { place: Place, kind: FrameKind }

// Every event keeps its trail, so trails share their outer frames, and copying one is cheap.
pub type Trail { innermost: Frozen<Link>? = none }
type Link { frame: Frame, outer: Trail }

pub fn Trail.new() -> Trail { Trail {} }

pub fn Trail.inside(self, take frame: Frame) -> Trail {
  Trail { innermost: Frozen.of(Link { frame, outer: self }) }
}

// The innermost comes first.
pub fn Trail.frames(self) -> List<Frame> {
  var frames = List<Frame>(), rest = @innermost
  while rest is some(link) {
    frames.push(link.frame)
    rest = link.outer.innermost
  }

  frames
}
