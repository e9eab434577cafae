// The values that `for … from … to … step …` gives its counter.
import ./arithmetic { Operator }
import ./numbers { Number }

pub table BadRange | message: Str {
  zero_step        | "a loop's step can't be 0"
  steps_away       | "this range steps away from its end"
}

pub type Range { first: Number, last: Number, step: Number }
  claim @step != 0

pub fn Range.new(first: Number, last: Number, step: Number) -> Range {
  claim if succeeds { result == Range { first, last, step } }

  // It's refused just if its step is 0, or if even one step back from its start is past its end.
  claim fails == (step == 0 or is_past(first.units - step.units, last.units, step))

  if step == 0 { fail BadRange.zero_step }
  range = Range { first, last, step }

  // It may start one step past its end, since `from 1 to n` with n = 0 is ordinary.
  if range.overshoot(first.units) > range.stride() { fail BadRange.steps_away }
  range
}

// Whether a count that goes the step's way comes to `a` after `b`. Both are in millionths.
spec fn is_past(a: Int, b: Int, step: Number) -> Bool {
  if step > 0 { a > b } else { a < b }
}

// The counter after so many steps, or none if the range has ended by then.
pub fn Range.value(self, steps: Size) -> Number? {
  claim never panics

  // It takes whole steps up to its end. One that passes the end narrowly enough gives the end.
  spec stepped = @first.units + steps * @step.units
  spec excess = (stepped - @last.units).abs()
  claim if not is_past(stepped, @last.units, @step) {
    result is some(value) and value.units == stepped
  } else if excess <= steps and 2 * excess < @step.units.abs() {
    result == @last
  } else {
    result is none
  }

  // No value is beyond the end.
  claim if result is some(value) { not is_past(value.units, @last.units, @step) }

  position = i128(@first.units) + i128(steps) * @step.units  // This may be too large for a Number.
  overshoot = @overshoot(position)
  if overshoot <= 0 { return Number.units(Int(position)) }

  // A rounded step's error adds up, so it can just pass an end that it was meant to land on. Only
  // the first position past the end can be within half a step of it.
  if overshoot <= steps and 2 * overshoot < @stride() { @last } else { none }
}

// How far a position is past the end, in millionths. It's negative if the end is still ahead.
fn Range.overshoot(self, position: i128) -> i128 { (position - @last.units) * @step.units.sign() }

// The size of a step, in millionths.
fn Range.stride(self) -> i128 { i128(@step.units).abs() }

// Each value is past all the earlier ones, so none comes twice. Nor does one follow a gap.
pub proof fn values_move_on(range: Range, earlier: Size, later: Size) {
  require earlier < later
  claim if range.value(later) is some(value) {
    range.value(earlier) is some(previous) and is_past(value.units, previous.units, range.step)
  }
}

// A script that divides its span into parts gets one value more than that, however the step rounds.
pub proof fn divided_span_keeps_its_count(range: Range, span: Number, parts: Int, steps: Size) {
  require span == range.last - range.first and span.abs() >= 10 and 1 <= parts <= 1000
  require range.step == Operator.divide.apply(span, Number(parts))
  claim (range.value(steps) is not none) == (steps <= parts)
}
