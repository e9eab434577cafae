expect Operator.add.apply(0.1, 0.2) == 0.3
expect Operator.divide.apply(2, 3) == 0.666667
expect Operator.divide.apply(1, -8) == -0.125
expect Operator.multiply.apply(0.000005, 0.5) == 0.000002
expect Operator.remainder.apply(-7, 2) == 1
expect Operator.remainder.apply(7.5, -2) == -0.5
expect Operator.divide.apply(1, 0) fails :division_by_zero
expect Operator.remainder.apply(1, 0) fails :division_by_zero
expect Operator.multiply.apply(10_000_000, 10_000_000) fails :too_large

expect Builtin.abs.apply([-2.5]) == 2.5
expect Builtin.floor.apply([-2.5]) == -3
expect Builtin.ceil.apply([-2.5]) == -2
expect Builtin.round.apply([-2.5]) == -3
expect Builtin.sqrt.apply([2]) == 1.414214
expect Builtin.sqrt.apply([-1]) fails :negative_root
expect Builtin.sin.apply([-30]) == -0.5
expect Builtin.cos.apply([3_600_000_000_060]) == 0.5
expect Builtin.tan.apply([45]) == 1
expect Builtin.tan.apply([90]) fails :too_large
expect Builtin.min.apply([1, 2]) == 1
expect Builtin.max.apply([1, 2]) == 2

test "no operands make arithmetic panic" (a: Number, b: Number) {
  for operator in Operator.all {
    _ = operator.apply(a, b) catch _ {}
  }

  for builtin in Builtin.all {
    _ = builtin.apply([a, b][..builtin.parameters]) catch _ {}
  }
}
