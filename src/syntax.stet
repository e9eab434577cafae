// A script, once it has been parsed.
import ./arithmetic { Builtin, Operator, Relation }
import ./numbers { Number }
import ./source { Place }
import ./stage { BeamName }

// `beams` has the name in each `beam` statement, in the file's order.
pub data Script { procedures: List<Procedure>, body: List<Statement>, beams: List<BeamMention> }

pub data BeamMention { name: BeamName, place: Place }

pub data Procedure { name: Text, parameters: List<Text>, body: List<Statement> }

// `procedure` is a position in the script's list.
pub data Call { procedure: Size, arguments: List<Expression> }

pub data Statement { place: Place, kind: StatementKind }

pub type StatementKind =
  | move(x: Expression, y: Expression)
  | shift(x: Expression, y: Expression)
  | tilt(angle: Expression)
  | switch_beam(name: BeamName)
  | expose(seconds: Expression)
  | declare(value: Expression)
  | assign(variable: Variable, value: Expression)
  | choice(branches: List<Branch>, otherwise: List<Statement>)
  | repeat_loop(count: Expression, body: List<Statement>)
  | while_loop(condition: Expression, body: List<Statement>)
  | for_loop(counter: Text, values: Values, body: List<Statement>)
  | leave_loop
  | next_iteration
  | call(Call)
  | leave_procedure(value: Expression?)

// What a `for` runs over.
pub type Values =
  | range(first: Expression, last: Expression, step: Expression)
  | listed(List<Expression>)

// An `if` or an `else if`.
pub data Branch { condition: Expression, body: List<Statement> }

// Variables live on a stack, in the order of their declarations. A global's slot counts from the
// bottom of the stack, and a local's from where the current call began.
pub type Variable = global(slot: Size) | local(slot: Size)

pub type Value = number(Number) | truth(Bool)

pub data Expression { place: Place, kind: ExpressionKind }

pub type ExpressionKind =
  | number(Number)
  | truth(Bool)
  | variable(Variable)
  | negative(Expression)
  | calculation(first: Expression, rest: List<Operation>)
  | builtin(function: Builtin, arguments: List<Expression>)
  | call(Call)
  | comparison(relation: Relation, left: Expression, right: Expression)
  | opposite(Expression)
  | all_of(List<Expression>)
  | any_of(List<Expression>)

// A run such as `a + b - c` is kept flat, so that a long sum doesn't make a deep tree.
pub data Operation { place: Place, operator: Operator, operand: Expression }
