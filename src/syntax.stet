// A script, once it has been parsed.
import ./numbers { Number }
import ./source { Place }

pub data Script { body: List<Statement> }

pub data Statement { place: Place, kind: StatementKind }

pub type StatementKind =
  | move(x: Expression, y: Expression)
  | shift(x: Expression, y: Expression)
  | tilt(angle: Expression)
  | expose(seconds: Expression)

pub data Expression { place: Place, kind: ExpressionKind }

pub type ExpressionKind = number(Number) | negative(Expression)
