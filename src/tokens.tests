import ./helpers { mistake_in }

// Lists each token's text and place. The end of a line or of the file has no text.
fn spelled(text: Str) -> Text {
  Tokens(text).all.map(token => "{token.text}@{token.place}").join(" ")
}

test "tokens know their lines and columns" {
  expect spelled("tilt -3.5\n  a<=b") == "tilt@1:1 -@1:6 3.5@1:7 @1:10 a@2:3 <=@2:4 b@2:6 @2:7"
}

test "any system's line ending ends a line and its comment" {
  ending = each("\n", "\r\n", "\r")
  expect spelled("a # 3 µm{ending}b") == "a@1:1 @1:3 b@2:1 @2:2"
}

// With LF and CR, these are all of Unicode's mandatory line breaks (UAX #14).
const other_breaks: Map<Char, Text> = Map.of_pairs([
  ('\u{b}', "U+000B"),
  ('\u{c}', "U+000C"),
  ('\u{85}', "U+0085"),
  ('\u{2028}', "U+2028"),
  ('\u{2029}', "U+2029"),
])

// What follows a line break is either read or refused, and no other character ends a comment.
fn expect_nothing_hidden(comment: [Char]) {
  var text = "a #"
  for char in comment {
    if char is '\n' | '\r' { break }
    text.push_char(char)
  }

  if text.char_list().filter_map(char => other_breaks.get(char)).first() is some(name) {
    expect mistake_in(Tokens.new, "{text}\nb") == "1:3: unexpected character {name} in this comment"
    expect mistake_in(Tokens.new, text) == mistake_in(Tokens.new, "{text}\nb")
  } else {
    expect spelled("{text}\nb") == "a@1:1 @1:3 b@2:1 @2:2"
  }
}

test "a comment can hold any character but a line break" {
  for code in 0..0x3000 { expect_nothing_hidden([try Char.of(u32(code)), 'x']) }
}

test "a comment's first line break is named" (start: List<Char>, middle: List<Char>) {
  expect_nothing_hidden(start)
  for first, _ in other_breaks {
    for second, _ in other_breaks { expect_nothing_hidden(start + [first] + middle + [second]) }
  }
}

test "a line goes on after a comma, and inside parentheses" {
  expect spelled("1,\n(2\n)\n") == "1@1:1 ,@1:2 (@2:1 2@2:2 )@3:1 @3:2 @4:1"
}

test "a byte-order mark is skipped" { expect spelled("\u{feff}a") == "a@1:1 @1:2" }

test "a number is read exactly or refused" {
  expect Tokens("0.000001").peek().kind == :number(0.000001)
  bad = each("0.0000001", "1.2.3", "2s", ".", "99999999999999")
  expect mistake_in(Tokens.new, bad)
    == "1:1: `{bad}` isn't a number with at most 12 digits and 6 decimal places"
}

test "an exponent may have a sign" {
  expect Tokens("15e-4").peek().kind == :number(0.0015)
  expect spelled("1E+2-1") == "1E+2@1:1 -@1:5 1@1:6 @1:7"
}

test "a stray character is named safely" {
  expect mistake_in(Tokens.new, "a $") == "1:3: unexpected character `$`"
  expect mistake_in(Tokens.new, "\u{1b}") == "1:1: unexpected character U+001B"
  expect mistake_in(Tokens.new, "tilt −3") == "1:6: unexpected character U+2212"
}

test "any text gives tokens or a mistake" (text: Text) { _ = mistake_in(Tokens.new, text) }
