// Splits a script or a setup file into tokens, and steps through them for a parser.
import scan
import ./numbers { Number }
import ./source { Mistake, Place }

pub type Kind = word | number(Number) | symbol | end_of_line | end_of_file
pub data Token { kind: Kind, text: Text, place: Place }

pub type Tokens { all: List<Token>, at: Size = 0 } where at < all.size
  // The last token is always the end of the file, and a Tokens never moves past it.
  claim @all[@all.size - 1].kind is :end_of_file and @all[@all.size - 1].text == ""
  claim every method { @remaining() <= (old self).remaining() }

// Parsing ends because each of its loops takes a token.
pub spec fn Tokens.remaining(self) -> Int { @all.size - @at }

const blanks = ascii_set(" \t")
const line_ends = ascii_set("\r\n")
const word_bytes = ascii_set_where(c => c is 'a'..='z' | 'A'..='Z' | '0'..='9' | '_')
const number_bytes = ascii_set_where(c => c is 'a'..='z' | 'A'..='Z' | '0'..='9' | '_' | '.')

// Longer symbols come first, so that <= isn't read as < and =.
const symbols: List<Text> = "<= >= == != < > = + - * / % ( ) \{ } , ;".words().map(w => Text(w))

pub fn Tokens.new(text: Str) -> Tokens {
  var input = scan.new(text.trim_prefix("\u{feff}")), all = List<Token>()
  var line = 1, line_start = 0, open_parentheses = 0
  loop {
    decreases input.remaining()

    input.skip_while(blanks)
    start = input.offset()

    // Only a comment can hold more than ASCII, so the bytes before a token count its column.
    place = Place { line, column: start - line_start + 1 }
    if input.eat("#") { skip_comment(edit input, place) }
    if input.is_at_end() {
      all.push(Token { kind: :end_of_file, text: "", place })
      return Tokens { all }
    }

    if input.eat("\r\n") or input.eat("\n") or input.eat("\r") {
      is_continued = open_parentheses > 0 or all.last()?.text == ","
      if not is_continued { all.push(Token { kind: :end_of_line, text: "", place }) }
      line += 1
      line_start = input.offset()
      continue
    }

    kind = read_token(edit input, place)
    spelling = input.text_since(start)
    if spelling == "(" { open_parentheses += 1 }
    if spelling == ")" { open_parentheses -= 1 }
    all.push(Token { kind, text: spelling, place })
  }
}

// Some editors start a new line at these, so what follows one wouldn't look like a comment.
fn looks_like_line_end(char: Char) -> Bool {
  char is '\u{b}' | '\u{c}' | '\u{85}' | '\u{2028}' | '\u{2029}'
}

fn skip_comment(edit input: scan.Scanner, place: Place) {
  for char in input.eat_until_one_of(line_ends).chars {
    if looks_like_line_end(char) {
      fail Mistake { place, message: "unexpected character {show_char(char)} in this comment" }
    }
  }
}

fn read_token(edit input: scan.Scanner, place: Place) -> Kind {
  claim if succeeds { input.remaining() < (old input).remaining() }

  first = input.peek() else panic("the caller has tested for the end")
  if first is '0'..='9' | '.' {
    start = input.offset()
    has_exponent = input.eat_while(number_bytes).lower_ascii().ends_with("e")
    if has_exponent and (input.eat("-") or input.eat("+")) { input.skip_while(number_bytes) }
    digits = input.text_since(start)
    number = Number.read(digits) else fail Mistake {
      place,
      message: "`{digits}` isn't a number with at most 12 digits and 6 decimal places",
    }

    return :number(number)
  }

  if not input.eat_while(word_bytes).is_empty() { return :word }
  for symbol in symbols {
    if input.eat(symbol) { return :symbol }
  }

  fail Mistake { place, message: "unexpected character {show_char(first)}" }
}

fn show_char(char: Char) -> Text {
  if char is '!'..='~' { "`{char}`" } else { "U+{Int(char).hex(4).upper_ascii()}" }
}

pub fn Tokens.peek(self) -> read Token { @all[@at] }
pub fn Tokens.place(self) -> Place { @peek().place }
pub fn Tokens.is_at(self, text: Str) -> Bool { @peek().text == text }
pub fn Tokens.is_at_end(self) -> Bool { @peek().kind is :end_of_file }

pub fn Tokens.advance(edit self) {
  if @at + 1 < @all.size { @at += 1 }
}

// Consumes a word or a symbol if it comes next, and returns whether it did.
pub fn Tokens.eat(edit self, text: Str) -> Bool {
  if not @is_at(text) { return false }
  @advance()
  true
}

// Like `eat`, but it also looks past the ends of lines.
pub fn Tokens.eat_on_any_line(edit self, text: Str) -> Bool {
  start = @at
  while @peek().kind is :end_of_line {
    decreases @remaining()

    @advance()
  }

  if @eat(text) { return true }
  @at = start
  false
}

// A beam's name is any word but `diameter`, which is how a setup begins an unnamed beam.
pub fn Tokens.eat_beam_name(edit self) -> Text? {
  if @peek().kind is not :word or @is_at("diameter") { return none }
  name = @peek().text
  @advance()
  name
}

pub fn Tokens.demand(edit self, text: Str) {
  if not @eat(text) { fail @expected("`{text}`") }
}

fn Tokens.is_at_separator(self) -> Bool { @peek().kind is :end_of_line or @is_at(";") }

pub fn Tokens.skip_separators(edit self) {
  while @is_at_separator() {
    decreases @remaining()

    @advance()
  }
}

pub fn Tokens.is_at_end_of_statement(self) -> Bool {
  @is_at_separator() or @is_at("}") or @is_at_end()
}

pub fn Tokens.demand_end_of_statement(self) {
  if not @is_at_end_of_statement() { fail @expected("the end of the line") }
}

pub fn Tokens.expected(self, what: Str) -> Mistake {
  found = match @peek().kind {
    :end_of_line => "the end of the line"
    :end_of_file => "the end of the file"
    :word | :number(_) | :symbol => "`{@peek().text}`"
  }

  Mistake { place: @place(), message: "expected {what}, but found {found}" }
}
