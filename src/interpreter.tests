import ./parser
import ./report
import ./trails { FrameKind }

fn expansion_of(text: Str) -> Expansion { expand(parser.parse(text), 1_000_000) }

fn actions(text: Str) -> List<Text> {
  expansion = expansion_of(text)
  expect expansion.stop is none
  expansion.events.map(event => report.action(event))
}

fn why_stopped(text: Str) -> Text {
  stop = expansion_of(text).stop else return "it wasn't"
  "{stop.place}: {stop.reason}"
}

test "the stage starts flat at the origin" {
  expect actions("expose 2") == ["expose 2 s at (0, 0), tilt 0°"]
}

test "move is absolute, shift is relative, and neither changes the tilt" {
  expect actions("tilt -3; move 1, 2; shift 0.5, -3; expose 1")
    == ["tilt to -3°", "move to (1, 2)", "move to (1.5, -1)", "expose 1 s at (1.5, -1), tilt -3°"]
}

test "a beam's name doesn't clash with a variable or a procedure" {
  script = `let a = 2; proc beam(beam) { beam a; expose beam; beam beam }; beam(a); expose 1`
  expect actions(script) == [
    "switch to beam a",
    "expose 2 s at (0, 0), tilt 0°, beam a",
    "switch to beam beam",
    "expose 1 s at (0, 0), tilt 0°, beam beam",
  ]
}

test "the stage can't do the impossible" {
  expect why_stopped("expose -1") == "1:1: an exposure must last 0 to 86400 s, but this is -1 s"
  expect why_stopped("move 0, 10000; shift 0, 0.000001")
    == "1:16: this takes the stage beyond ±10000 µm"
  expect why_stopped("move 1, 0; shift 9223372036854, 0")
    == "1:12: this takes the stage beyond ±10000 µm"
}

test "arithmetic has the usual precedence, and runs from left to right" {
  expect actions("tilt 1 + 2 * 3; tilt (1 + 2) * -3; tilt 10 - 4 - 3; tilt 12 / 2 * 3 % 5")
    == ["tilt to 7°", "tilt to -9°", "tilt to 3°", "tilt to 3°"]
  expect actions("tilt max(1 / cos(60), 1)") == ["tilt to 2°"]
}

test "a very long sum is no trouble" {
  set_time_limit(120s)  // It's slow under --coverage, which also runs the claims.
  expect actions("expose 0{" + 1".repeat(20_000)}") == ["expose 20000 s at (0, 0), tilt 0°"]
}

test "variables can be read and changed" {
  expect actions("let a = 1; let b = a + 1; a = a + b; move a, b") == ["move to (3, 2)"]
}

test "an error in arithmetic names its operator" {
  expect why_stopped("let a = 0\ntilt 1 + 2 / a") == "2:12: this divides by zero"
}

fn holds(condition: Str) -> Bool { actions("if {condition} \{ tilt 1 }").size == 1 }

test "each comparison" {
  cases = [("<", "TFF"), ("<=", "TTF"), ("==", "FTF"), ("!=", "TFT"), (">=", "FTT"), (">", "FFT")]
  for (symbol, expected) in cases {
    answers = [1, 2, 3].map(left => if holds("{left} {symbol} 2") { "T" } else { "F" })
    expect answers.join("") == expected
  }
}

test "`not` binds tighter than `and`, and that tighter than `or`" {
  expect holds("true or true and false")
  expect not holds("not false and false")
  expect holds("not 1 + 1 == 3")
}

test "`and` and `or` stop when they know the answer" {
  expect holds("true or 1 / 0 == 1")
  expect not holds("false and 1 / 0 == 1")
}

test "only the first branch that holds is run" {
  (a, angle) = each((1, 10), (2, 20), (3, 30))
  script = `if a < 2 { tilt 10 } else if a < 3 { tilt 20 }` + "\n" + `else { tilt 30 }`
  expect actions("let a = {a}\n{script}\nexpose 1").map(line => line.contains("{angle}°"))
    == [true, true]
}

test "a block's variables end with it" {
  expect actions(`let a = 1; if true { let b = 2; a = b }; let c = 3; move a, c`)
    == ["move to (2, 3)"]
}

test "numbers and truths don't mix" {
  expect why_stopped(`if 1 {}`) == "1:4: expected true or false, but this is a number"
  expect why_stopped("let a = 1 < 2; tilt a")
    == "1:21: expected a number, but this is true or false"
}

fn angles(text: Str) -> List<Number> {
  expansion = expansion_of(text)
  expect expansion.stop is none
  expansion.events.map(event => Number(event.stage.tilt))
}

test "a range includes its end if a step lands on it" {
  expect angles(`for a from 1 to 3 { tilt a }`) == [1, 2, 3]
  expect angles(`for a from 0 to 0.3 step 0.1 { tilt a }`) == [0, 0.1, 0.2, 0.3]
  expect angles(`for a from 6 to -1 step -3 { tilt a }`) == [6, 3, 0]
  expect angles(`for a from 1 to 0 { tilt a }`) == []
  expect angles(`for i from 0 to 45 { tilt -60 + i * 120 / 45 }`).last() == 60
  expect angles(`for a from 9223372036854 to 9223372036854 { tilt 1 }`) == [1]
}

test "a range whose step was rounded up still has its last iteration, at its end" {
  expect angles(`for a from -60 to 60 step 120 / 45 { tilt a }`)[44..] == [57.333348, 60]
  expect angles(`for a from 0 to -60 step -60 / 9 { tilt a }`) == [
    0, -6.666667, -13.333334, -20.000001, -26.666668, -33.333335, -40.000002, -46.666669,
    -53.333336, -60,
  ]
}

test "a range that stops short of its end gains no value" {
  expect angles(`for a from 0 to 10 step 10 / 3 { tilt a }`) == [0, 3.333333, 6.666666, 9.999999]
  expect angles(`for a from 0 to 10 step 3 { tilt a }`) == [0, 3, 6, 9]
}

test "a range may pass its end by a millionth for each step" {
  expect angles(`for a from 0 to 2.999997 { tilt a }`) == [0, 1, 2, 2.999997]
  expect angles(`for a from 0 to 2.999996 { tilt a }`) == [0, 1, 2]
}

test "a range has to pass its end by less than half a step" {
  expect angles(`for a from 0 to 0.00001 step 0.000004 { tilt a }`) == [0, 0.000004, 0.000008]
  expect angles(`for a from 0 to 0.000011 step 0.000004 { tilt a }`)
    == [0, 0.000004, 0.000008, 0.000011]
  expect angles(`for a from 0 to 0.000002 step 0.000001 { tilt a }`) == [0, 0.000001, 0.000002]
}

test "a range may pass its end by a value that's too large to be a number" {
  script = `let end = 9223372036854.775807; for a from end - 2 to end step 2 / 3 { tilt a - end }`
  expect angles(script) == [-2, -1.333333, -0.666666, 0]
}

test "a range that starts more than a step past its end stops the script" {
  range = each(
    "60 to -60 step 3",
    "-60 to 60 step -3",
    "1 to -1",
    "-3.000001 to 0 step -3",
    "9223372036854 to -9223372036854 step 9223372036854",
  )
  script = "tilt 1\nfor a from {range} \{ tilt a }\ntilt 2"
  expect why_stopped(script) == "2:1: this range steps away from its end"
  expect expansion_of(script).events.size == 1
}

test "a range that starts past its end by a step or less runs no times" {
  range = each("1 to 0", "-3 to 0 step -3", "0.000001 to 0")
  expect angles("for a from {range} \{ tilt 1 }; tilt 2") == [2]
}

test "a range doesn't step away if it starts at its end, or is never reached" {
  expect angles(`for a from 5 to 5 step -2 { tilt a }`) == [5]
  expect angles(`if false { for a from 60 to -60 { tilt 4 } }`) == []
}

test "a loop's limits are worked out once" {
  expect angles(`let n = 2; for a from 1 to n { n = 9; tilt a }`) == [1, 2]
  expect angles(`let n = 2; repeat n { n = 9; tilt 1 }`) == [1, 1]
  expect angles(`let n = 2; for a in n, -n { n = 9; tilt a }`) == [2, -2]
}

test "while tests before each iteration" {
  expect angles(`let a = 1; while a < 9 { tilt a; a = a * 3 }; while false { tilt 0 }`) == [1, 3]
}

test "break and continue act on the innermost loop" {
  inner = `for b from 1 to 9 { let c = a + b; if b == 2 { continue }; if b == 4 { break }; tilt c }`
  expect angles("for a in 10, 20 \{ {inner}; let d = -a; tilt d }") == [11, 13, -10, 21, 23, -20]
}

test "a loop's count and step are checked" {
  expect why_stopped(`repeat 1.5 {}`)
    == "1:8: a count must be whole and at least 0, but this is 1.5"
  expect why_stopped(`repeat -1 {}`) == "1:8: a count must be whole and at least 0, but this is -1"
  expect why_stopped(`for a from 1 to 2 step 0 {}`) == "1:24: a loop's step can't be 0"
}

test "every kind of runaway loop is stopped" {
  set_time_limit(120s)  // It's slow under --coverage, which also runs the claims.
  script = each(`while true {}`, `repeat 1e12 {}`, `for a from 0 to 1e12 { continue }`)
  expect why_stopped(script).contains("runaway script")
}

test "a script may use its last step, but no more" {
  // That's one for `repeat`, one for its count, and three for each iteration.
  script = parser.parse(`repeat 2 { expose 1 }`)
  expect expand(script, 8).stop is none
  expect expand(script, 7).stop is not none
  expect expand(script, 7).events.size == 1
}

test "a procedure has its own variables, and shares the globals above it" {
  script = [
    `let a = 1; let total = 0`,
    `proc add(a) { let twice = a * 2; total = total + twice; a = 0 }`,
    `for b in 3, 4 { let c = b; add(c); tilt c }`,
    `tilt a; tilt total`,
  ]
  expect angles(script.join("\n")) == [3, 4, 1, 14]
}

test "return leaves every loop in the procedure, and none outside it" {
  script = [
    `proc first_over(n) { repeat 2 { for a from 1 to 9 { if a > n { return a } } } }`,
    `proc skip() { return; tilt 0 }`,
    `for n in 2, 5 { skip(); tilt first_over(n) }`,
  ]
  expect angles(script.join("\n")) == [3, 6]
}

test "calls in expressions happen from left to right" {
  script = `proc at(a) { tilt a; return a }; proc less(a, b) { return a - b }`
  expect angles("{script}; tilt less(at(1), less(at(5), at(3)))") == [1, 5, 3, -1]
  expect angles(`let a = 1; proc bump() { a = 10; return 0 }; tilt a + bump() + a`) == [11]
}

test "a procedure can call itself" {
  expect angles(`proc down(a) { if a > 0 { down(a - 1); tilt a } }; down(3)`) == [1, 2, 3]
  expect angles(`proc f(n) { if n == 0 { return 1 }; return f(n - 1) }; tilt f(1000)`) == [1]
}

test "a call that's used as a value has to return one" {
  expect why_stopped(`proc f() {}; tilt f()`) == "1:19: `f` didn't return a value"
}

test "runaway recursion is stopped" {
  body = each(`f()`, `return 1 + f()`, `repeat 1 { if true { f() } }`, "return {"-".repeat(90)}f()")
  expect why_stopped("proc f() \{ {body} }; f()").ends_with("its calls are nested too deeply")
  expect why_stopped(`proc f(n) { if n > 0 { f(n - 1); f(n - 1) } }; f(99)`).contains("its steps")
}

// The model nests some layers around one exposure, and lists by itself the trails that it should
// get.
type Layer = repeat_loop | while_loop | for_range | for_list | call | condition
type Times = Int where 0 <= it <= 3
type Layers = List<(Layer, Times)> where it.size <= 5

// Wraps a body in a layer, and returns the procedure that this needs, if any, and the statement.
fn wrapped(layer: Layer, times: Times, name: Str, body: Str) -> (Text, Text) {
  match layer {
    :repeat_loop => ("", "repeat {times} \{ {body} }")
    :while_loop => ("", "let {name} = 0; while {name} < {times} \{ {name} = {name} + 1; {body} }")
    :for_range => ("", "for {name} from 10 to {times * 10} step 10 \{ {body} }")
    :for_list => ("", "for {name} in 10, 20, 30 \{ if {name} > {times * 10} \{ break }; {body} }")
    :call => ("proc {name}(n) \{ {body} }\n", "{name}({times})")
    :condition => ("", "if {times} > 0 \{ {body} }")
  }
}

// What a layer adds to the trail, for each time that it runs its body.
fn model_frames(layer: Layer, times: Times, name: Str) -> List<List<FrameKind>> {
  match layer {
    :repeat_loop => List.filled_by(times, i => [FrameKind.iteration(i + 1, :repeat_loop)])
    :while_loop => List.filled_by(times, i => [FrameKind.iteration(i + 1, :while_loop)])
    :for_range | :for_list => List.filled_by(times, i => {
      counter = Binding { name, value: :number(Number(10 * (i + 1))) }
      [FrameKind.iteration(i + 1, :for_loop(counter))]
    })
    :call => [[:call(name, [Binding { name: "n", value: :number(Number(times)) }])]]
    :condition => if times > 0 { [[]] } else { [] }
  }
}

test "every exposure has the trail of the calls and loops around it" (layers: Layers) {
  var procedures = "", body = "expose 1"
  var expected: List<List<FrameKind>> = [[]]
  for depth, (layer, times) in layers {
    (procedure, statement) = wrapped(layer, times, "v{depth}", body)
    procedures += procedure
    body = statement
    expected =
      model_frames(layer, times, "v{depth}").flat_map(outer => expected.map(inner => inner + outer))
  }

  expansion = expansion_of(procedures + body)
  expect expansion.stop is none
  expect expansion.events.map(event => event.trail.frames().map(frame => frame.kind)) == expected
}

const every_feature = `let a = 1 ; proc f ( n ) { let b = n * 2 ; if b > 4 or not true { return b }`
  + ` else { a = f ( n + 1 ) } ; return max ( a , - b ) } ; for i from 1 to 3 step 1 { let c = i`
  + ` ; repeat c { shift c / 2 , f ( c ) % 3 ; continue } ; while a < 9 and c != 2 { a = a + 1`
  + ` ; for j in a , i { tilt j ; beam a ; break } ; expose a } }`

test "a script with a word swapped for another ends without a panic" {
  words = every_feature.words().list()
  expect expansion_of(every_feature).stop is none
  for position in 0..words.size {
    for other in Set.of(words.map(word => Text(word))) {
      text = (words[..position] + [other[..]] + words[position + 1..]).join(" ")
      script = parser.parse(text) catch _ { continue }
      _ = expand(script, 500)
    }
  }
}
