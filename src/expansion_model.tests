// Generates whole scripts, and compares their expansions with a plain model's. The model writes
// each script's text itself, so it knows every statement's line without the parser.
import random
import ./interpreter
import ./numbers { Number, show }
import ./parser
import ./stage { Event }
import ./syntax { Value }
import ./trails { Frame }

// Every script has one global, `n`, which counts its exposures.
type Kind =
  | expose
  | shift
  | switch_beam(name: Text)
  | divide_by_zero
  | leave(Exit)
  | call(procedure: Size, is_value: Bool)
  | when(divisor: Int, body: List<Node>)
  | looped(style: Style, times: Int, body: List<Node>)

// A `while_call` loop calls the first procedure in its test.
type Style = repeat_loop | for_range | for_list | while_loop | while_call
type Exit = broke | continued | returned
data Node { line: Int, kind: Kind }

// What a statement may use where it stands.
data Scope { depth: Int = 0, in_loop: Bool = false, in_procedure: Bool, procedures: Size }

type Writer { rng: random.Rng, lines: List<Text> = [] }

fn Writer.block(edit self, scope: Scope) -> List<Node> {
  var nodes = List<Node>()
  for _ in 0..@rng.between(1, 3) {
    line = @lines.size + 1
    nodes.push(Node { line, kind: @statement(scope) })
  }

  nodes
}

fn Writer.simple(edit self, text: Str, kind: Kind) -> Kind {
  @lines.push(text)
  kind
}

fn Writer.nested(edit self, heading: Str, scope: Scope) -> List<Node> {
  @lines.push(heading)
  body = @block(Scope { ..scope, depth: scope.depth + 1 })
  @lines.push("}")
  body
}

fn Writer.statement(edit self, scope: Scope) -> Kind {
  match @rng.below(16) {
    0 => @simple("shift 1, n % 2", :shift)
    1 if scope.in_loop => @simple("break", :leave(:broke))
    2 if scope.in_loop => @simple("continue", :leave(:continued))
    3 if scope.in_procedure => @simple("return 1", :leave(:returned))
    4 if @rng.chance(0.1) => @simple("n = n / 0", :divide_by_zero)
    5 | 6 if scope.procedures > 0 => {
      (index, is_value) = (@rng.below(scope.procedures), @rng.chance(0.5))
      @simple(if is_value { "tilt p{index}(n)" } else { "p{index}(n)" }, :call(index, is_value))
    }
    7 | 8 if scope.depth < 3 => {
      divisor = @rng.between(1, 3)
      :when(divisor, @nested("if n % {divisor} == 0 \{", scope))
    }
    9..=11 if scope.depth < 2 => @looped(scope)
    12 | 13 => {
      name = ["n", "p0", "view"][@rng.below(3)]
      @simple("beam {name}", :switch_beam(name))
    }
    else => @simple("expose n; n = n + 1", :expose)
  }
}

fn Writer.looped(edit self, scope: Scope) -> Kind {
  style = Style.all[@rng.below(if scope.procedures > 0 { 5 } else { 4 })]
  times = @rng.between(if style is :for_list { 1 } else { 0 }, 2)
  v = "v{@lines.size + 1}"
  call = if style is :while_call { "p0(n) == 1 and " } else { "" }
  heading = match style {
    :repeat_loop => "repeat {times} \{"
    :for_range => "for {v} from -10 to {-10 * times} step -10 \{"
    :for_list => "for {v} in {List.filled_by(times, i => "{-10 * (i + 1)}").join(", ")} \{"
    :while_loop | :while_call => "let {v} = 0; while {call}{v} < {times} \{ {v} = {v} + 1"
  }

  :looped(style, times, @nested(heading, Scope { ..scope, in_loop: true }))
}

data Generated { text: Text, procedures: List<List<Node>>, body: List<Node> }

fn generated(seed: u32) -> Generated {
  var writer = Writer { rng: random.new(seed), lines: ["let n = 0"] }
  var procedures = List<List<Node>>()
  for index in 0..2 {
    writer.lines.push("proc p{index}(a) \{")
    procedures.push(writer.block(Scope { depth: 1, in_procedure: true, procedures: index }))
    writer.lines.push("return 1 }")
  }

  body = writer.block(Scope { in_procedure: false, procedures: 2 })
  Generated { text: writer.lines.join("\n"), procedures, body }
}

type DividedByZero { at: Text }

// Unlike the interpreter, it passes the trail down, as text, and so has none to restore.
type Model {
  procedures: List<List<Node>>,
  n: Int = 0,
  x: Int = 0,
  y: Int = 0,
  tilt: Int = 0,
  beam: Text = "-",
  events: List<Text> = [],
}

fn Model.record(edit self, action: Str, at: Str) {
  @events.push("{action} ({@x}, {@y}, {@tilt}) with {@beam} at {at}")
}

fn Model.call(edit self, procedure: Size, at: Str) {
  _ = @run(copy @procedures[procedure], "in p{procedure}({@n}) at {at}")
}

fn Model.run(edit self, block: [Node], trail: Str) -> Exit? {
  for node in block {
    at = "{node.line} {trail}"
    match node.kind {
      :expose => {
        @record("expose {@n}", at)
        @n += 1
      }
      :shift => {
        @x += 1
        @y += @n % 2
        @record("move", at)
      }
      :switch_beam(name) => {
        @beam = name
        @record("switch {name}", at)
      }
      :divide_by_zero => fail DividedByZero { at }
      :leave(exit) => return exit
      :call(procedure, is_value) => {
        @call(procedure, at)
        if not is_value { continue }
        @tilt = 1
        @record("tilt", at)
      }
      :when(divisor, body) => if @n % divisor == 0 and @run(body, trail) is some(exit) {
        return exit
      }
      :looped(style, times, body) => for number in 1..=times + 1 {
        name = match style {
          :repeat_loop => "repeat"
          :for_range | :for_list => "for {-10 * number}"
          :while_loop | :while_call => "while"
        }

        inside = "in {name} #{number} at {at}"
        if style is :while_call { @call(0, "{node.line} {inside}") }
        if number > times { break }
        exit = @run(body, inside)
        if exit == :returned { return exit }
        if exit == :broke { break }
      }
    }
  }

  none
}

fn number_in(value: Value) -> Text {
  :number(number) = value else panic("generated scripts only bind numbers")
  show(number)
}

fn where_text(line: Int, frames: [Frame]) -> Text {
  var text = "{line} "
  for frame in frames {
    what = match frame.kind {
      :iteration(number, :repeat_loop) => "repeat #{number}"
      :iteration(number, :while_loop) => "while #{number}"
      :iteration(number, :for_loop(counter)) => "for {number_in(counter.value)} #{number}"
      :call(name, arguments) => "{name}({number_in(arguments[0].value)})"
    }

    text += "in {what} at {frame.place.line} "
  }

  text
}

fn event_text(event: Event) -> Text {
  action = match event.action {
    :move => "move"
    :tilt => "tilt"
    :switch_beam(name) => "switch {name.value}"
    :expose(seconds) => "expose {show(seconds)}"
  }

  stage = [event.stage.x, event.stage.y, Number(event.stage.tilt)].map(show).join(", ")
  beam = event.beam?.value else "-"
  "{action} ({stage}) with {beam} at {where_text(event.place.line, event.trail.frames())}"
}

test "a script's events, their lines and their trails are the model's" (seed: u32) {
  script = generated(seed)
  var model = Model { procedures: script.procedures }, error_at: Text? = none
  _ = model.run(script.body, "") catch error {
    error_at = error.at
    none
  }

  expansion = interpreter.expand(parser.parse(script.text), 1_000_000)
  expect expansion.events.map(event_text) == model.events
  expect expansion.stop.map(stop => where_text(stop.place.line, stop.trail.frames())) == error_at
}

test "a script that's out of steps has a stop, and the first of its events" (seed: u32, steps: u8) {
  script = parser.parse(generated(seed).text)
  (whole, part) = (interpreter.expand(script, 1_000_000), interpreter.expand(script, steps))
  expect part.events == whole.events.first_items(part.events.size)
  expect part == whole or (part.stop is some(stop) and stop.reason.starts_with("runaway"))
}
