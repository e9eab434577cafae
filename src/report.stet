// Words the results for the user.
import ./numbers { show }
import ./stage { Event, Stage }

fn position(stage: Stage) -> Text { "({show(stage.x)}, {show(stage.y)})" }

pub fn action(event: Event) -> Text {
  stage = event.stage
  match event.action {
    :move => "move to {position(stage)}"
    :tilt => "tilt to {show(stage.tilt)}°"
    :expose(seconds) => "expose {show(seconds)} s at {position(stage)}, tilt {show(stage.tilt)}°"
  }
}

// One line of an expansion. Events are numbered from 1.
pub fn event_line(index: Int, event: Event) -> Text {
  "{"{index + 1}".pad_start(6)}  {"{event.place}".pad_end(7)} {action(event)}\n"
}
