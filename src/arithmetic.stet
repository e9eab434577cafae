// The operators and built-in functions of scripts. A result that needs more than six decimal places
// is rounded to the nearest, with ties going to the even digit.
import ./numbers { Number }

pub table Undefined | message: Str {
  too_large         | "the result is too large"
  division_by_zero  | "this divides by zero"
  negative_root     | "this takes the square root of a negative number"
}

pub type Operator = add | subtract | multiply | divide | remainder

const one: Number = 1

pub fn Operator.apply(self, a: Number, b: Number) -> Number {
  if self is :divide | :remainder and b == 0 { fail Undefined.division_by_zero }
  answer: Number? = match self {
    :add => a.checked_add(b)
    :subtract => a.checked_sub(b)
    :multiply => a.mul(b, :half_even)
    :divide => a.mul_div_decimal(one, b, :half_even)
    :remainder => remainder(a, b)
  }

  answer else fail Undefined.too_large
}

// It has the divisor's sign, so that `i % 2` is 0 or 1 for a negative i too.
fn remainder(a: Number, b: Number) -> Number {
  size = i128(a.units).floor_mod(i128(b.units).abs())
  Number.units(Int(if b < 0 and size > 0 { size + b.units } else { size }))
}

pub fn negate(number: Number) -> Number { Operator.subtract.apply(0, number) }

pub table Relation | symbol: Str {
  less             | "<"
  at_most          | "<="
  equal            | "=="
  unequal          | "!="
  at_least         | ">="
  greater          | ">"
}

pub fn Relation.holds(self, a: Number, b: Number) -> Bool {
  match self {
    :less => a < b
    :at_most => a <= b
    :equal => a == b
    :unequal => a != b
    :at_least => a >= b
    :greater => a > b
  }
}

pub table Builtin | parameters: Int {
  abs             | 1
  floor           | 1
  ceil            | 1
  round           | 1
  sqrt            | 1
  sin             | 1
  cos             | 1
  tan             | 1
  min             | 2
  max             | 2
}

pub fn Builtin.apply(self, arguments: [Number]) -> Number {
  require arguments.size == @parameters

  x = arguments[0]
  if self is :sqrt and x < 0 { fail Undefined.negative_root }
  answer: Number? = match self {
    :abs => if x < 0 { negate(x) } else { x }
    :floor => x.round(0, :floor)
    :ceil => x.round(0, :ceiling)
    :round => x.round(0, :half_up)
    :sqrt => Number.from_float(F64(x).sqrt(), :half_even)
    :sin => Number.from_float(radians(x).sin(), :half_even)
    :cos => Number.from_float(radians(x).cos(), :half_even)
    :tan => Number.from_float(radians(x).tan(), :half_even)
    :min => min(x, arguments[1])
    :max => max(x, arguments[1])
  }

  answer else fail Undefined.too_large
}

// Whole turns are dropped first, while that's still exact.
fn radians(degrees: Number) -> F64 { F64(remainder(degrees, 360)).to_radians() }
