import ./parser
import ./report

fn expansion_of(text: Str) -> Expansion { expand(parser.parse(text)) }

fn actions(text: Str) -> List<Text> {
  expansion = expansion_of(text)
  expect expansion.stop is none
  expansion.events.map(event => report.action(event))
}

fn why_stopped(text: Str) -> Text {
  stop = expansion_of(text).stop else return "it wasn't"
  "{stop.place}: {stop.reason}"
}

test "the stage starts flat at the origin" {
  expect actions("expose 2") == ["expose 2 s at (0, 0), tilt 0°"]
}

test "move is absolute, shift is relative, and neither changes the tilt" {
  expect actions("tilt -3; move 1, 2; shift 0.5, -3; expose 1")
    == ["tilt to -3°", "move to (1, 2)", "move to (1.5, -1)", "expose 1 s at (1.5, -1), tilt -3°"]
}

test "the stage can't do the impossible" {
  expect why_stopped("expose -1") == "1:1: an exposure must last 0 to 86400 s, but this is -1 s"
  expect why_stopped("move 0, 10000; shift 0, 0.000001")
    == "1:16: this takes the stage beyond ±10000 µm"
  expect why_stopped("move 1, 0; shift 9223372036854, 0")
    == "1:12: this takes the stage beyond ±10000 µm"
}

test "arithmetic has the usual precedence, and runs from left to right" {
  expect actions("tilt 1 + 2 * 3; tilt (1 + 2) * -3; tilt 10 - 4 - 3; tilt 12 / 2 * 3 % 5")
    == ["tilt to 7°", "tilt to -9°", "tilt to 3°", "tilt to 3°"]
  expect actions("tilt max(1 / cos(60), 1)") == ["tilt to 2°"]
}

test "a very long sum is no trouble" {
  expect actions("expose 0{" + 1".repeat(20_000)}") == ["expose 20000 s at (0, 0), tilt 0°"]
}

test "variables can be read and changed" {
  expect actions("let a = 1; let b = a + 1; a = a + b; move a, b") == ["move to (3, 2)"]
}

test "an error in arithmetic names its operator" {
  expect why_stopped("let a = 0\ntilt 1 + 2 / a") == "2:12: this divides by zero"
}

fn holds(condition: Str) -> Bool { actions("if {condition} \{ tilt 1 }").size == 1 }

test "each comparison" {
  cases = [("<", "TFF"), ("<=", "TTF"), ("==", "FTF"), ("!=", "TFT"), (">=", "FTT"), (">", "FFT")]
  for (symbol, expected) in cases {
    answers = [1, 2, 3].map(left => if holds("{left} {symbol} 2") { "T" } else { "F" })
    expect answers.join("") == expected
  }
}

test "`not` binds tighter than `and`, and that tighter than `or`" {
  expect holds("true or true and false")
  expect not holds("not false and false")
  expect holds("not 1 + 1 == 3")
}

test "`and` and `or` stop when they know the answer" {
  expect holds("true or 1 / 0 == 1")
  expect not holds("false and 1 / 0 == 1")
}

test "only the first branch that holds is run" {
  (a, angle) = each((1, 10), (2, 20), (3, 30))
  script = `if a < 2 { tilt 10 } else if a < 3 { tilt 20 }` + "\n" + `else { tilt 30 }`
  expect actions("let a = {a}\n{script}\nexpose 1").map(line => line.contains("{angle}°"))
    == [true, true]
}

test "a block's variables end with it" {
  expect actions(`let a = 1; if true { let b = 2; a = b }; let c = 3; move a, c`)
    == ["move to (2, 3)"]
}

test "numbers and truths don't mix" {
  expect why_stopped(`if 1 {}`) == "1:4: expected true or false, but this is a number"
  expect why_stopped("let a = 1 < 2; tilt a")
    == "1:21: expected a number, but this is true or false"
}
