// Words the results for the user.
import ./interpreter { Stop }
import ./numbers { show }
import ./stage { Event, Stage }
import ./trails { Binding, Frame }

fn position(stage: Stage) -> Text { "({show(stage.x)}, {show(stage.y)})" }

pub fn action(event: Event) -> Text {
  stage = event.stage
  match event.action {
    :move => "move to {position(stage)}"
    :tilt => "tilt to {show(stage.tilt)}°"
    :expose(seconds) => "expose {show(seconds)} s at {position(stage)}, tilt {show(stage.tilt)}°"
  }
}

// One line of an expansion. Events are numbered from 1.
pub fn event_line(index: Int, event: Event) -> Text {
  "{"{index + 1}".pad_start(6)}  {"{event.place}".pad_end(7)} {action(event)}\n"
}

fn binding(named: Binding) -> Text {
  match named.value {
    :number(number) => "{named.name} = {show(number)}"
    :truth(truth) => "{named.name} = {truth}"
  }
}

fn frame_line(frame: Frame, script_name: Str) -> Text {
  what = match frame.kind {
    :iteration(number, :repeat_loop) => "iteration {number} of `repeat`"
    :iteration(number, :while_loop) => "iteration {number} of `while`"
    :iteration(number, :for_loop(counter)) => "iteration {number} of `for` ({binding(counter)})"
    :call(name, arguments) => "{name}({arguments.map(binding).join(", ")}), called"
  }

  "    in {what} at {script_name}:{frame.place}\n"
}

// A runaway recursion has thousands of frames, so only those at each end are shown.
const frames_at_each_end = 10

pub fn stop(stopped: Stop, script_name: Str) -> Text {
  var lines = stopped.trail.frames().map(frame => frame_line(frame, script_name))
  hidden = lines.size - 2 * frames_at_each_end
  if hidden > 1 {
    lines.remove_range(frames_at_each_end, frames_at_each_end + hidden)
    lines.insert(frames_at_each_end, "    ... and {hidden} more ...\n")
  }

  "{script_name}:{stopped.place}: {stopped.reason}\n{lines.join("")}"
}
