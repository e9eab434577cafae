// The values that `for … from … to … step …` gives its counter.
import ./numbers { Number }

pub table BadRange | message: Str {
  zero_step        | "a loop's step can't be 0"
}

pub type Range { first: Number, last: Number, step: Number }
  claim @step != 0

pub fn Range.new(first: Number, last: Number, step: Number) -> Range {
  if step == 0 { fail BadRange.zero_step }
  Range { first, last, step }
}

// The counter after so many steps, or none if the range has ended by then.
pub fn Range.value(self, steps: Size) -> Number? {
  position = i128(@first.units) + i128(steps) * @step.units  // This may be too large for a Number.
  if @overshoot(position) <= 0 { Number.units(Int(position)) } else { none }
}

// How far a position is past the end, in millionths. It's negative if the end is still ahead.
fn Range.overshoot(self, position: i128) -> i128 { (position - @last.units) * @step.units.sign() }
