// Parses a script. README.md describes the language.
import ./source { Mistake }
import ./syntax { Expression, Script, Statement, StatementKind }
import ./tokens { Tokens }

type Parser { tokens: Tokens }

pub fn parse(text: Str) -> Script {
  var parser = Parser { tokens: Tokens(text) }
  parser.script() catch TooDeep {} {
    fail Mistake { place: parser.tokens.place(), message: "this is nested too deeply" }
  }
}

fn Parser.script(edit self) -> Script {
  var body = List<Statement>()
  @tokens.skip_separators()
  while not @tokens.is_at_end() {
    body.push(@statement())
    @tokens.demand_end_of_statement()
    @tokens.skip_separators()
  }

  Script { body }
}

fn Parser.statement(edit self) -> Statement {
  place = @tokens.place()
  Statement { place, kind: @statement_kind() }
}

fn Parser.statement_kind(edit self) -> StatementKind {
  if @tokens.eat("move") {
    (x, y) = @pair()
    return :move(x, y)
  }

  if @tokens.eat("shift") {
    (x, y) = @pair()
    return :shift(x, y)
  }

  if @tokens.eat("tilt") { return :tilt(@expression()) }
  if @tokens.eat("expose") { return :expose(@expression()) }
  fail @tokens.expected("a statement")
}

fn Parser.pair(edit self) -> (Expression, Expression) {
  x = @expression()
  @tokens.demand(",")
  (x, @expression())
}

fn Parser.expression(edit self) -> Expression {
  max_depth 500

  place = @tokens.place()
  if @tokens.eat("-") { return Expression { place, kind: :negative(@expression()) } }
  :number(number) = @tokens.peek().kind else fail @tokens.expected("a value")
  @tokens.advance()
  Expression { place, kind: :number(number) }
}
