// How a script came to a statement.
import ./source { Place }
import ./syntax { Value }

pub data Binding { name: Text, value: Value }

pub type LoopKind = repeat_loop | while_loop | for_loop(counter: Binding)

// Iterations are counted from 1.
pub type FrameKind =
  | iteration(number: Int, of: LoopKind)
  | call(name: Text, arguments: List<Binding>)

pub data Frame { place: Place, kind: FrameKind }

// Every event keeps its trail, so trails share their outer frames, and copying one is cheap.
pub type Trail { innermost: Frozen<Link>? = none }
type Link { frame: Frame, outer: Trail }

// Its frames, outermost first.
pub spec fn Trail.path(self) -> [Frame] {
  link = @innermost else return []
  link.outer.path() + [link.frame]
}

pub fn Trail.new() -> Trail {
  claim result.path() == []

  Trail {}
}

// Adds a frame, and returns the trail to go back to.
pub fn Trail.enter(edit self, take frame: Frame) -> Trail {
  claim @path() == (old self).path() + [frame] and result == old self

  inner = Trail { innermost: Frozen.of(Link { frame, outer: self }) }
  replace(edit self, inner)
}

// The innermost comes first.
pub fn Trail.frames(self) -> List<Frame> {
  claim result.reversed() == @path()
  claim terminates

  var frames = List<Frame>(), rest = self
  while rest.innermost is some(link) {
    invariant rest.path() + frames.reversed() == @path()
    decreases rest.path().size

    frames.push(link.frame)
    rest = link.outer
  }

  frames
}
