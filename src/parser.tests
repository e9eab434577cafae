import ./helpers { mistake_in }

test "statements are checked" {
  expect mistake_in(parse, "\n# nothing\n;") == "none"
  expect mistake_in(parse, "expsoe 1") == "1:1: `expsoe` isn't a statement"
  expect mistake_in(parse, "expose 1 2") == "1:10: expected the end of the line, but found `2`"
  expect mistake_in(parse, "expose 1 }") == "1:10: expected a statement, but found `}`"
  expect mistake_in(parse, "expose\n1") == "1:7: expected a value, but found the end of the line"
}

test "a variable is declared once, before it's used" {
  expect mistake_in(parse, "a = 1") == "1:1: `a` hasn't been declared with `let`"
  expect mistake_in(parse, "let a = a") == "1:9: `a` hasn't been declared with `let`"
  expect mistake_in(parse, "let a = 1; let a = 2") == "1:16: `a` is already declared"
  expect mistake_in(parse, "let tilt = 1") == "1:5: expected a name, but found `tilt`"
}

test "a call gives the right number of arguments" {
  expect mistake_in(parse, "tilt min(1)") == "1:6: `min` takes 2 arguments, but is given 1"
  expect mistake_in(parse, "tilt abs()") == "1:6: `abs` takes 1 argument, but is given 0"
}

test "deep nesting is refused" {
  opening = each("(", "-", "abs(", "not ")
  expect mistake_in(parse, "tilt " + opening.repeat(5000)).ends_with("this is nested too deeply")
}

test "blocks are checked" {
  expect mistake_in(parse, `if true { tilt 1`)
    == "1:17: expected `}`, but found the end of the file"
  expect mistake_in(parse, `if true tilt 1`) == "1:9: expected `\{`, but found `tilt`"
  expect mistake_in(parse, `if true { let a = 1 }; a = 2`)
    == "1:24: `a` hasn't been declared with `let`"
  expect mistake_in(parse, `if true { `.repeat(5000)).ends_with("this is nested too deeply")
}

test "loops are checked" {
  expect mistake_in(parse, `repeat 1 {}; break`) == "1:14: `break` must be inside a loop"
  expect mistake_in(parse, `for a in 1 { a = 2 }`)
    == "1:14: `a` is a loop's counter, so it can't be changed"
  expect mistake_in(parse, `for a in 1 {}; tilt a`) == "1:21: `a` hasn't been declared with `let`"
  expect mistake_in(parse, `for a = 1`) == "1:7: expected `from` or `in`, but found `=`"
}

test "a switch needs one name, which is any word but `diameter`" {
  expect mistake_in(parse, "beam {each("focus", "beam", "tilt", "else", "rate", "abs")}") == "none"
  expect mistake_in(parse, "beam\nfocus")
    == "1:5: expected a beam's name, but found the end of the line"
  expect mistake_in(parse, "beam 1") == "1:6: expected a beam's name, but found `1`"
  expect mistake_in(parse, "beam diameter") == "1:6: expected a beam's name, but found `diameter`"
  expect mistake_in(parse, "beam a b") == "1:8: expected the end of the line, but found `b`"
}

test "procedures are checked" {
  expect mistake_in(parse, `f(); proc f() {}`) == "1:1: no procedure `f` is defined above this line"
  expect mistake_in(parse, `proc f() {}; proc f() {}`) == "1:19: `f` is already defined"
  expect mistake_in(parse, `proc abs() {}`) == "1:6: `abs` is already defined"
  expect mistake_in(parse, `proc f(a, a) {}`) == "1:11: `a` is already declared"
  expect mistake_in(parse, `proc f(a) {}; f()`) == "1:15: `f` takes 1 argument, but is given 0"
  expect mistake_in(parse, `proc f() { a = 1 }; let a = 0`)
    == "1:12: `a` hasn't been declared with `let`"
  expect mistake_in(parse, `if true { proc f() {} }`) == "1:11: `proc` can't be inside a block"
  expect mistake_in(parse, `return`) == "1:1: `return` must be inside a procedure"
}
