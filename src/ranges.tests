// The claims say what a range's values are. These tests check that a script's loop gets them.
import ./interpreter
import ./numbers { show }
import ./parser

// The counter in each iteration, or none if the script was stopped.
fn counters(first: Number, last: Number, step: Str) -> List<Number>? {
  text = "for a from {show(first)} to {show(last)} step {step} \{ tilt 0 }"
  expansion = interpreter.expand(parser.parse(text), 1_000_000)
  if expansion.stop is not none { return none }
  expansion.events.map(event => {
    :iteration(_, :for_loop(counter)) = event.trail.frames()[0].kind else panic("it's in the loop")
    :number(value) = counter.value else panic("a counter is a number")
    value
  })
}

// README.md's rule, a step at a time.
fn model_counters(first: Number, last: Number, step: Number) -> List<Number>? {
  if step == 0 { return none }
  var values = List<Number>(), value = first
  while (step > 0 and value <= last) or (step < 0 and value >= last) {
    values.push(value)
    value += step
  }

  excess = (value - last).abs()
  if values.is_empty() and excess > step.abs() { return none }
  if excess <= Number.units(values.size) and excess * 2 < step.abs() { values.push(last) }
  values
}

type Moderate = Number where -1000 <= it <= 1000
type Few = Int where -40 <= it <= 40

test "a loop that ends near a step has the model's counters" (
  first: Moderate,
  step: Moderate,
  steps: Few,
  millionths: Few,
) {
  last = first + step * steps + Number.units(millionths)
  expect counters(first, last, show(step)) == model_counters(first, last, step)
}

test "every tiny range has the model's counters" {
  for end in -30..=30 {
    for stride in -9..=9 {
      (last, step) = (Number.units(end), Number.units(stride))
      expect counters(0, last, show(step)) == model_counters(0, last, step)
    }
  }
}

type Span = Number where 10 <= it <= 1_000_000
type Parts = Int where 1 <= it <= 1000

test "a span that's divided into parts has one iteration more" (
  first: Moderate,
  span: Span,
  is_down: Bool,
  parts: Parts,
) {
  last = if is_down { first - span } else { first + span }
  step = "({show(last)} - {show(first)}) / {parts}"
  expect counters(first, last, step)?.size == parts + 1
}
