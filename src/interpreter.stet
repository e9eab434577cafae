// Expands a script into its moves and exposures.
import ./arithmetic { Undefined }
import ./numbers { Number, show }
import ./source { Place }
import ./stage { Action, Coordinate, Degrees, Event, Seconds, Stage }
import ./syntax { Branch, Expression, Script, Statement }

// Why a script didn't reach its end, and where it had got to.
pub data Stop { reason: Text, place: Place }

// If the script was stopped, `events` has all that it did until then.
pub data Expansion { events: List<Event>, stop: Stop? }

type Value = number(Number) | truth(Bool)

type Machine { stage: Stage = Stage {}, events: List<Event> = [], variables: List<Value> = [] }

pub fn expand(script: Script) -> Expansion {
  var machine = Machine {}
  machine.run_block(script.body) catch stop {
    return Expansion { events: take machine.events, stop }
  }

  Expansion { events: take machine.events, stop: none }
}

fn Machine.error(self, place: Place, reason: Str) -> Stop { Stop { reason, place } }

fn Machine.run_block(edit self, block: [Statement]) {
  outer_variables = @variables.size
  for statement in block { @run(statement) }
  @variables.truncate(outer_variables)
}

fn Machine.run(edit self, statement: Statement) {
  place = statement.place
  match statement.kind {
    :move(x, y) => @move_to(@number(x), @number(y), place)
    :shift(x, y) =>
      @move_to(@stage.x.checked_add(@number(x)), @stage.y.checked_add(@number(y)), place)
    :tilt(angle) => @tilt_to(@number(angle), place)
    :expose(seconds) => @expose(@number(seconds), place)
    :declare(value) => @variables.push(@evaluate(value))
    :assign(variable, value) => @variables[variable.slot] = @evaluate(value)
    :choice(branches, otherwise) => @run_choice(branches, otherwise)
  }
}

fn Machine.run_choice(edit self, branches: [Branch], otherwise: [Statement]) {
  for branch in branches {
    if @truth(branch.condition) { return @run_block(branch.body) }
  }

  @run_block(otherwise)
}

// A coordinate is none if it's too large even to be a number.
fn Machine.move_to(edit self, x: Number?, y: Number?, place: Place) {
  (some(new_x), some(new_y)) =
    (coordinate(x), coordinate(y)) else fail @error(place, "this takes the stage beyond ±10000 µm")

  @stage.x = new_x
  @stage.y = new_y
  @record(:move, place)
}

fn coordinate(number: Number?) -> Coordinate? { Coordinate.of(try number) }

fn Machine.tilt_to(edit self, angle: Number, place: Place) {
  @stage.tilt = Degrees.of(angle)
    else fail @error(place, "a tilt must be from -90° to 90°, but this is {show(angle)}°")
  @record(:tilt, place)
}

fn Machine.expose(edit self, duration: Number, place: Place) {
  seconds = Seconds.of(duration)
    else fail @error(place, "an exposure must last 0 to 86400 s, but this is {show(duration)} s")
  @record(:expose(seconds), place)
}

fn Machine.record(edit self, action: Action, place: Place) {
  @events.push(Event { action, stage: @stage, place })
}

fn Machine.number(self, expression: Expression) -> Number {
  :number(number) = @evaluate(expression)
    else fail @error(expression.place, "expected a number, but this is true or false")
  number
}

fn Machine.truth(self, expression: Expression) -> Bool {
  :truth(truth) = @evaluate(expression)
    else fail @error(expression.place, "expected true or false, but this is a number")
  truth
}

fn Machine.evaluate(self, expression: Expression) -> Value {
  place = expression.place
  match expression.kind {
    :number(number) => :number(number)
    :truth(truth) => :truth(truth)
    :variable(variable) => @variables[variable.slot]
    :negative(operand) => {
      number = @number(operand)
      :number(@calculate(place, () => arithmetic.negate(number)))
    }
    :calculation(first, rest) => {
      var total = @number(first)
      for operation in rest {
        operand = @number(operation.operand)
        total = @calculate(operation.place, () => operation.operator.apply(total, operand))
      }

      :number(total)
    }
    :builtin(function, arguments) => {
      numbers = arguments.map(argument => @number(argument))
      :number(@calculate(place, () => function.apply(numbers)))
    }
    :comparison(relation, left, right) => :truth(relation.holds(@number(left), @number(right)))
    :opposite(operand) => :truth(not @truth(operand))
    :all_of(operands) => :truth(not @is_any(operands, false))
    :any_of(operands) => :truth(@is_any(operands, true))
  }
}

// Stops at the first operand that has the wanted value.
fn Machine.is_any(self, operands: [Expression], wanted: Bool) -> Bool {
  for operand in operands {
    if @truth(operand) == wanted { return true }
  }

  false
}

fn Machine.calculate(self, place: Place, work: fn() -> Number fails Undefined) -> Number {
  work() catch undefined { fail @error(place, undefined.message) }
}
