// Parses a script. README.md describes the language.
import ./arithmetic { Builtin, Operator, Relation }
import ./source { Mistake, Place }
import ./syntax {
  BeamMention, Branch, Call, Expression, ExpressionKind, Operation, Procedure, Script, Statement,
  StatementKind, Values, Variable,
}
import ./tokens { Tokens }

const keywords = Set.of(
  "move shift tilt expose let if else and or not true false repeat while for break continue proc return".words()
    .map(word => Text(word))
)

// A loop's counter can't be changed, so that a report can rely on it.
type Declared { name: Text, is_counter: Bool = false }

type Parser {
  tokens: Tokens,
  procedures: List<Procedure> = [],
  beams: List<BeamMention> = [],
  variables: List<Declared> = [],  // those that are in scope, outermost first
  first_local: Size? = none,       // inside a procedure, where its own variables begin
  open_loops: Int = 0,
}
  claim every method { @tokens.remaining() <= (old @tokens).remaining() }

pub fn parse(text: Str) -> Script {
  var parser = Parser { tokens: Tokens(text) }
  parser.script() catch TooDeep {} {
    fail Mistake { place: parser.tokens.place(), message: "this is nested too deeply" }
  }
}

fn Parser.script(edit self) -> Script {
  var body = List<Statement>()
  @tokens.skip_separators()
  while not @tokens.is_at_end() {
    decreases @tokens.remaining()

    if @tokens.eat("proc") { @procedure() } else { body.push(@statement()) }
    @tokens.demand_end_of_statement()
    @tokens.skip_separators()
  }

  Script { procedures: @procedures, body, beams: @beams }
}

// A procedure can only be called below its definition, and only sees the globals above that. So
// every global that it uses has a value by the time it's called.
fn Parser.procedure(edit self) {
  place = @tokens.place()
  name = @name("a name")
  if Builtin.from_name(name) is not none or @procedures.any(defined => defined.name == name) {
    fail Mistake { place, message: "`{name}` is already defined" }
  }

  globals = @variables.size
  @first_local = globals
  parameters = @parameters()

  // It's listed before its body is read, so that it can call itself.
  index = @procedures.size
  @procedures.push(Procedure { name, parameters, body: [] })
  body = @block()
  @procedures[index].body = body
  @variables.truncate(globals)
  @first_local = none
}

fn Parser.parameters(edit self) -> List<Text> {
  var names = List<Text>()
  @tokens.demand("(")
  while not @tokens.eat(")") {
    decreases @tokens.remaining()

    if not names.is_empty() and not @tokens.eat(",") { fail @tokens.expected("`,` or `)`") }
    name = @new_variable_name()
    @variables.push(Declared { name })
    names.push(name)
  }

  names
}

fn Parser.block(edit self) -> List<Statement> {
  max_depth 100

  if not @tokens.eat_on_any_line("\{") { fail @tokens.expected("`\{`") }
  outer_variables = @variables.size
  var body = List<Statement>()
  @tokens.skip_separators()
  while not @tokens.is_at("}") and not @tokens.is_at_end() {
    decreases @tokens.remaining()

    body.push(@statement())
    @tokens.demand_end_of_statement()
    @tokens.skip_separators()
  }

  @tokens.demand("}")
  @variables.truncate(outer_variables)
  body
}

fn Parser.statement(edit self) -> Statement {
  claim if succeeds { @tokens.remaining() < (old @tokens).remaining() }

  place = @tokens.place()
  Statement { place, kind: @statement_kind() }
}

fn Parser.statement_kind(edit self) -> StatementKind {
  claim if succeeds { @tokens.remaining() < (old @tokens).remaining() }

  if @tokens.eat("move") {
    (x, y) = @pair()
    return :move(x, y)
  }

  if @tokens.eat("shift") {
    (x, y) = @pair()
    return :shift(x, y)
  }

  if @tokens.eat("tilt") { return :tilt(@expression()) }
  if @tokens.eat("expose") { return :expose(@expression()) }
  if @tokens.eat("let") { return @declaration() }
  if @tokens.eat("if") { return @choice() }
  if @tokens.eat("repeat") { return :repeat_loop(@expression(), @loop_body()) }
  if @tokens.eat("while") { return :while_loop(@expression(), @loop_body()) }
  if @tokens.eat("for") { return @for_loop() }
  if @eat_in_loop("break") { return :leave_loop }
  if @eat_in_loop("continue") { return :next_iteration }

  place = @tokens.place()
  if @tokens.eat("return") { return @return_statement(place) }
  if @tokens.eat("proc") {
    fail Mistake { place, message: "`proc` can't be inside a block" }
  }

  name = @name("a statement")
  if @tokens.is_at("(") { return :call(@call(name, place)) }
  if @tokens.eat("=") { return @assignment(name, place) }

  // `beam` isn't a keyword, so that a variable or a procedure can have that name.
  if name == "beam" { return @switch_beam() }
  fail Mistake { place, message: "`{name}` isn't a statement" }
}

fn Parser.switch_beam(edit self) -> StatementKind {
  place = @tokens.place()
  name = Frozen.of(@tokens.eat_beam_name() else fail @tokens.expected("a beam's name"))
  @beams.push(BeamMention { name, place })
  :switch_beam(name)
}

fn Parser.return_statement(edit self, place: Place) -> StatementKind {
  if @first_local is none {
    fail Mistake { place, message: "`return` must be inside a procedure" }
  }

  if @tokens.is_at_end_of_statement() { return :leave_procedure(none) }
  :leave_procedure(@expression())
}

fn Parser.assignment(edit self, name: Str, place: Place) -> StatementKind {
  index = @find_variable(name, place)
  if @variables[index].is_counter {
    fail Mistake { place, message: "`{name}` is a loop's counter, so it can't be changed" }
  }

  :assign(@variable_at(index), @expression())
}

fn Parser.name(edit self, what: Str) -> Text {
  token = @tokens.peek()
  if token.kind is not :word or keywords.has(token.text) { fail @tokens.expected(what) }
  name = token.text
  @tokens.advance()
  name
}

// A procedure's own variable may hide a global, but nothing else may be hidden.
fn Parser.new_variable_name(edit self) -> Text {
  place = @tokens.place()
  name = @name("a name")
  if @variables[(@first_local else 0)..].any(declared => declared.name == name) {
    fail Mistake { place, message: "`{name}` is already declared" }
  }

  name
}

fn Parser.find_variable(self, name: Str, place: Place) -> Size {
  @variables.find_last_where(declared => declared.name == name)
    else fail Mistake { place, message: "`{name}` hasn't been declared with `let`" }
}

fn Parser.variable_at(self, index: Size) -> Variable {
  if @first_local is some(first) and index >= first {
    :local(index - first)
  } else {
    :global(index)
  }
}

fn Parser.declaration(edit self) -> StatementKind {
  name = @new_variable_name()
  @tokens.demand("=")
  value = @expression()
  @variables.push(Declared { name })  // This comes last, so that the value can't use it.
  :declare(value)
}

fn Parser.choice(edit self) -> StatementKind {
  var branches = List<Branch>()
  loop {
    decreases @tokens.remaining()

    condition = @expression()
    branches.push(Branch { condition, body: @block() })
    if not @tokens.eat_on_any_line("else") { return :choice(branches, []) }
    if not @tokens.eat("if") { return :choice(branches, @block()) }
  }
}

fn Parser.for_loop(edit self) -> StatementKind {
  counter = @new_variable_name()
  values: Values = if @tokens.eat("in") { :listed(@expressions()) } else { @range() }
  @variables.push(Declared { name: counter, is_counter: true })
  body = @loop_body()
  _ = @variables.pop()
  :for_loop(counter, values, body)
}

fn Parser.range(edit self) -> Values {
  if not @tokens.eat("from") { fail @tokens.expected("`from` or `in`") }
  first = @expression()
  @tokens.demand("to")
  last = @expression()
  if @tokens.eat("step") { return :range(first, last, @expression()) }
  :range(first, last, Expression { place: @tokens.place(), kind: :number(1) })
}

fn Parser.loop_body(edit self) -> List<Statement> {
  @open_loops += 1
  body = @block()
  @open_loops -= 1
  body
}

fn Parser.eat_in_loop(edit self, keyword: Str) -> Bool {
  if @tokens.is_at(keyword) and @open_loops == 0 {
    fail Mistake { place: @tokens.place(), message: "`{keyword}` must be inside a loop" }
  }

  @tokens.eat(keyword)
}

fn Parser.pair(edit self) -> (Expression, Expression) {
  x = @expression()
  @tokens.demand(",")
  (x, @expression())
}

fn Parser.expression(edit self) -> Expression {
  first = @conjunction()
  if not @tokens.is_at("or") { return first }
  place = first.place
  var operands: List<Expression> = [first]
  while @tokens.eat("or") {
    decreases @tokens.remaining()

    operands.push(@conjunction())
  }

  Expression { place, kind: :any_of(operands) }
}

fn Parser.conjunction(edit self) -> Expression {
  first = @negation()
  if not @tokens.is_at("and") { return first }
  place = first.place
  var operands: List<Expression> = [first]
  while @tokens.eat("and") {
    decreases @tokens.remaining()

    operands.push(@negation())
  }

  Expression { place, kind: :all_of(operands) }
}

fn Parser.negation(edit self) -> Expression {
  max_depth 100

  place = @tokens.place()
  if @tokens.eat("not") {
    Expression { place, kind: :opposite(@negation()) }
  } else {
    @comparison()
  }
}

fn Parser.comparison(edit self) -> Expression {
  left = @sum()
  for relation in Relation.all {
    if @tokens.eat(relation.symbol) {
      right = @sum()
      return Expression { place: left.place, kind: :comparison(relation, left, right) }
    }
  }

  left
}

type Precedence = sum | product

table operator_for(precedence: Precedence, symbol: Str) -> Operator? {
  :sum     | "+" => :add
  :sum     | "-" => :subtract
  :product | "*" => :multiply
  :product | "/" => :divide
  :product | "%" => :remainder
  _        | _   => none
}

fn Parser.eat_operator(edit self, precedence: Precedence) -> (Place, Operator)? {
  operator = try operator_for(precedence, @tokens.peek().text)
  place = @tokens.place()
  @tokens.advance()
  (place, operator)
}

fn Parser.sum(edit self) -> Expression {
  first = @product()
  var rest = List<Operation>()
  while @eat_operator(:sum) is some((place, operator)) {
    decreases @tokens.remaining()

    rest.push(Operation { place, operator, operand: @product() })
  }

  calculation(first, rest)
}

fn Parser.product(edit self) -> Expression {
  first = @factor()
  var rest = List<Operation>()
  while @eat_operator(:product) is some((place, operator)) {
    decreases @tokens.remaining()

    rest.push(Operation { place, operator, operand: @factor() })
  }

  calculation(first, rest)
}

fn calculation(take first: Expression, take rest: List<Operation>) -> Expression {
  if rest.is_empty() { return first }
  Expression { place: first.place, kind: :calculation(first, rest) }
}

fn Parser.factor(edit self) -> Expression {
  max_depth 100

  if @tokens.eat("(") {
    inner = @expression()
    @tokens.demand(")")
    return inner
  }

  place = @tokens.place()
  Expression { place, kind: @factor_kind(place) }
}

fn Parser.factor_kind(edit self, place: Place) -> ExpressionKind {
  if @tokens.eat("-") { return :negative(@factor()) }
  if @tokens.eat("true") { return :truth(true) }
  if @tokens.eat("false") { return :truth(false) }
  if @tokens.peek().kind is :number(number) {
    @tokens.advance()
    return :number(number)
  }

  name = @name("a value")
  if not @tokens.is_at("(") { return :variable(@variable_at(@find_variable(name, place))) }
  function = Builtin.from_name(name) else return :call(@call(name, place))
  :builtin(function, @arguments(name, function.parameters, place))
}

fn Parser.call(edit self, name: Str, place: Place) -> Call {
  procedure = @procedures.find_where(defined => defined.name == name)
    else fail Mistake { place, message: "no procedure `{name}` is defined above this line" }
  count = @procedures[procedure].parameters.size
  Call { procedure, arguments: @arguments(name, count, place) }
}

fn Parser.arguments(edit self, name: Str, count: Int, place: Place) -> List<Expression> {
  @tokens.demand("(")
  arguments = if @tokens.is_at(")") { List<Expression>() } else { @expressions() }
  @tokens.demand(")")
  if arguments.size != count {
    wanted = count.with_noun("argument", "arguments")
    fail Mistake { place, message: "`{name}` takes {wanted}, but is given {arguments.size}" }
  }

  arguments
}

// One or more, with commas between them.
fn Parser.expressions(edit self) -> List<Expression> {
  var list: List<Expression> = [@expression()]
  while @tokens.eat(",") {
    decreases @tokens.remaining()

    list.push(@expression())
  }

  list
}
