// Words the results for the user.
import ./interpreter { Stop }
import ./numbers { show }
import ./stage { Event, Stage }
import ./trails { Frame }

fn position(stage: Stage) -> Text { "({show(stage.x)}, {show(stage.y)})" }

pub fn action(event: Event) -> Text {
  stage = event.stage
  match event.action {
    :move => "move to {position(stage)}"
    :tilt => "tilt to {show(stage.tilt)}°"
    :expose(seconds) => "expose {show(seconds)} s at {position(stage)}, tilt {show(stage.tilt)}°"
  }
}

// One line of an expansion. Events are numbered from 1.
pub fn event_line(index: Int, event: Event) -> Text {
  "{"{index + 1}".pad_start(6)}  {"{event.place}".pad_end(7)} {action(event)}\n"
}

fn frame_line(frame: Frame, script_name: Str) -> Text {
  what = match frame.kind {
    :iteration(number, :repeat_loop) => "iteration {number} of `repeat`"
    :iteration(number, :while_loop) => "iteration {number} of `while`"
    :iteration(number, :for_loop(counter)) =>
      "iteration {number} of `for` ({counter.name} = {show(counter.value)})"
  }

  "    in {what} at {script_name}:{frame.place}\n"
}

pub fn stop(stopped: Stop, script_name: Str) -> Text {
  lines = stopped.trail.frames().map(frame => frame_line(frame, script_name))
  "{script_name}:{stopped.place}: {stopped.reason}\n{lines.join("")}"
}
