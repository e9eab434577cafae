// Expands a script into its moves, switches and exposures.
import ./arithmetic { Builtin, Operator, Undefined }
import ./numbers { Number, show }
import ./ranges { Range }
import ./sites {
  Site, block_sites, call_sites, choice_sites, expression_sites, is_traced, list_sites, range_sites,
  sites_at, statement_sites,
}
import ./source { Place }
import ./stage {
  Action, BeamName, Coordinate, Degrees, Event, Seconds, Stage, have_chosen_beams, last_chosen,
}
import ./syntax { Branch, Call, Expression, Procedure, Script, Statement, Value, Values, Variable }
import ./trails { Binding, Frame, LoopKind, Trail }

// Why a script didn't reach its end, and where it had got to.
pub data Stop { reason: Text, place: Place, trail: Trail }

// If the script was stopped, `events` has all that it did until then.
pub data Expansion { events: List<Event>, stop: Stop? }

// Where the script goes after a statement.
type Flow = next_statement | next_iteration | leave_loop | leave_procedure(Value?)

// One run of a loop statement, and how many iterations it has begun. Only `iterate` counts them.
type Loop { place: Place, iterations: Size = 0 }

type Machine {
  script: read Script,
  steps_left: Size,
  stage: Stage = Stage {},
  beam: BeamName? = none,
  events: List<Event> = [],
  variables: List<Value> = [],
  first_local: Size = 0,
  trail: Trail = Trail(),
  place: Place = Place { line: 1, column: 1 },  // where the latest step was taken
}
  claim every event in @events { is_traced(@script, event) }
  claim have_chosen_beams(@events) and @beam == last_chosen(@events)
  claim every method { @script == old @script and @steps_left <= old @steps_left }

  // Events are only added at the end, and a frame stays on the trail until its work is done.
  claim every method { @has_added_inside(old @events, (old @trail).path()) }
  claim every method {
    if succeeds { @trail == old @trail }
  }

  // No method carries on after trouble.
  claim every method {
    if succeeds { not has_met_trouble() }
  }

  // The steps and the events are all accounted for.
  claim every method except [step] {
    if succeeds { Machine.step.calls.size == old @steps_left - @steps_left }
  }
  claim every method except [step] {
    if fails {
      (Machine.step failed _) == (Machine.step.calls.size > old @steps_left)
    }
  }
  claim every method except [record] {
    @events.size == old @events.size + Machine.record.calls.size
  }

// `Machine.error` words every error. Going too deep makes `run_block` or `evaluate` fail.
spec fn has_met_trouble() -> Bool {
  Machine.error called
    or Machine.step failed _
    or Machine.run_block failed _
    or Machine.evaluate failed _
    or Operator.apply failed _
    or Builtin.apply failed _
    or Range.new failed _
}

// Whether the trail has just the loops and calls that are around these sites.
spec fn Machine.leads_to(self, sites: [Site]) -> Bool {
  every site in sites { sites_at(@script, @trail.path()).has(site) }
}

// It has only added to the earlier events, and each new one's trail begins with the path.
spec fn Machine.has_added_inside(self, earlier: [Event], path: [Frame]) -> Bool {
  earlier.is_prefix_of(@events)
    and every i in earlier.size..@events.size { path.is_prefix_of(@events[i].trail.path()) }
}

pub const default_max_steps = 5_000_000

pub fn expand(script: Script, max_steps: Size) -> Expansion {
  claim terminates

  // It has a stop if it met any trouble, and not otherwise.
  claim (result.stop is not none) == has_met_trouble()

  // It runs out of steps just when it asks for one more than it's allowed.
  claim (Machine.step failed _) == (Machine.step.calls.size > max_steps)

  // Every action that it took is listed, even if it was then stopped.
  claim result.events.size == Machine.record.calls.size

  // Each event has its statement's place, and the trail of the loops and calls around that.
  claim every event in result.events { is_traced(script, event) }

  // Each event has the beam that was chosen last.
  claim have_chosen_beams(result.events)

  var machine = Machine { script, steps_left: max_steps }
  _ = machine.run_block(script.body) catch failure {
    stop = match failure {
      Stop(stop) => stop
      TooDeep(_) => machine.error(machine.place, "runaway script: its calls are nested too deeply")
    }

    return Expansion { events: take machine.events, stop }
  }

  Expansion { events: take machine.events, stop: none }
}

fn Machine.error(self, place: Place, reason: Str) -> Stop { Stop { reason, place, trail: @trail } }

// Each statement, iteration and part of an expression takes a step, so steps bound time and memory.
fn Machine.step(edit self, place: Place) {
  claim fails == (old @steps_left == 0)

  if @steps_left == 0 {
    fail @error(place, "runaway script: it used up its steps (--max-steps allows more)")
  }

  @steps_left -= 1
  @place = place
}

fn Machine.run_block(edit self, block: [Statement]) -> Flow {
  proved require @leads_to(block_sites(block))
  max_depth 2000

  outer_variables = @variables.size
  var flow = Flow.next_statement
  for statement in block {
    flow = @run(statement)
    if flow is not :next_statement { break }
  }

  @variables.truncate(outer_variables)
  flow
}

fn Machine.run(edit self, statement: Statement) -> Flow {
  proved require @leads_to(statement_sites(statement))

  // A move, a tilt or an exposure is listed as soon as it's made, with this statement and trail.
  claim if succeeds and statement.kind is :move(_, _) | :shift(_, _) | :tilt(_) | :expose(_) {
    @events.size > old @events.size
      and @events.last() is some(event)
      and event.place == statement.place
      and event.trail == old @trail
      and event.stage == @stage
      and (event.action is :expose(_)) == (statement.kind is :expose(_))
      and (event.action is :tilt) == (statement.kind is :tilt(_))
  }

  // So is a switch, even to the beam that's in use.
  claim if succeeds and statement.kind is :switch_beam(name) {
    @events.size == old @events.size + 1
      and @events.last() is some(event)
      and event.place == statement.place
      and event.trail == old @trail
      and event.action == :switch_beam(name)
      and @stage == old @stage
  }

  place = statement.place
  @step(place)
  match statement.kind {
    :move(x, y) => @move_to(@number(x), @number(y), place)
    :shift(x, y) => @shift_by(@number(x), @number(y), place)
    :tilt(angle) => @tilt_to(@number(angle), place)
    :switch_beam(name) => @record(:switch_beam(name), place)
    :expose(seconds) => @expose(@number(seconds), place)
    :declare(expression) => {
      value = @evaluate(expression)
      @variables.push(value)
    }
    :assign(variable, expression) => {
      value = @evaluate(expression)
      @variables[@position_of(variable)] = value
    }
    :choice(branches, otherwise) => return @run_choice(branches, otherwise)
    :repeat_loop(count, body) => return @run_repeat(count, body, place)
    :while_loop(condition, body) => return @run_while(condition, body, place)
    :for_loop(counter, values, body) => return @run_for(counter, values, body, place)
    :leave_loop => return :leave_loop
    :next_iteration => return :next_iteration
    :call(call) => _ = @call(call, place)
    :leave_procedure(none) => return :leave_procedure(none)
    :leave_procedure(some(expression)) => return :leave_procedure(@evaluate(expression))
  }

  :next_statement
}

fn Machine.position_of(self, variable: Variable) -> Int {
  match variable {
    :global(slot) => slot
    :local(slot) => @first_local + slot
  }
}

// Returns the procedure's value, if it gave one.
fn Machine.call(edit self, call: Call, place: Place) -> Value? {
  proved require @leads_to(call_sites(call, place))

  procedures = @script.procedures
  procedure = procedures[call.procedure]
  var arguments = List<Binding>()
  for index, argument in call.arguments {
    arguments.push(Binding { name: procedure.parameters[index], value: @evaluate(argument) })
  }

  @run_procedure(procedure, arguments, place)
}

fn Machine.run_procedure(
  edit self,
  procedure: Procedure,
  take arguments: List<Binding>,
  place: Place,
) -> Value? {
  spec path = (old @trail).path() + [Frame { place, kind: :call(procedure.name, old arguments) }]
  proved require every site in block_sites(procedure.body) {
    sites_at(@script, @trail.path() + [Frame { place, kind: :call(procedure.name, arguments) }])
      .has(site)
  }

  // All that the procedure does has this call in its trail.
  claim @has_added_inside(old @events, path)

  callers_first_local = @first_local
  @first_local = @variables.size
  for argument in arguments { @variables.push(argument.value) }
  outer = @trail.enter(Frame { place, kind: :call(procedure.name, arguments) })
  flow = @run_block(procedure.body)
  @trail = outer
  @variables.truncate(@first_local)
  @first_local = callers_first_local
  if flow is :leave_procedure(value) { value } else { none }
}

fn Machine.run_choice(edit self, branches: [Branch], otherwise: [Statement]) -> Flow {
  proved require @leads_to(choice_sites(branches, otherwise))

  for branch in branches {
    if @truth(branch.condition) { return @run_block(branch.body) }
  }

  @run_block(otherwise)
}

fn Machine.run_repeat(edit self, count: Expression, body: [Statement], place: Place) -> Flow {
  proved require @leads_to([Site { place, kind: :repeat_loop(body) }])
  proved require @leads_to(expression_sites(count))

  times = @number(count)
  if times < 0 or times % 1 != 0 {
    fail @error(count.place, "a count must be whole and at least 0, but this is {show(times)}")
  }

  var current = Loop { place }
  for _ in 0..times.to_int(:down) {
    if @iterate(edit current, :repeat_loop, body) is some(flow) { return flow }
  }

  :next_statement
}

fn Machine.run_while(edit self, condition: Expression, body: [Statement], place: Place) -> Flow {
  proved require @leads_to([Site { place, kind: :while_loop(condition, body) }])

  var current = Loop { place }
  while @passes_test(current, condition) {
    decreases @steps_left

    if @iterate(edit current, :while_loop, body) is some(flow) { return flow }
  }

  :next_statement
}

// A `while` loop's test belongs to the iteration that it's for.
fn Machine.passes_test(edit self, current: Loop, condition: Expression) -> Bool {
  proved require every site in expression_sites(condition) {
    sites_at(@script, @next_path(current, :while_loop)).has(site)
  }

  claim @has_added_inside(old @events, (old self).next_path(current, :while_loop))

  outer = @trail.enter(Frame {
    place: current.place,
    kind: :iteration(current.iterations + 1, :while_loop),
  })

  passes = @truth(condition)
  @trail = outer
  passes
}

fn Machine.run_for(edit self, name: Str, values: Values, body: [Statement], place: Place) -> Flow {
  proved require @leads_to([Site { place, kind: :for_loop(name, body) }])
  proved require @leads_to(range_sites(values))

  var current = Loop { place }
  match values {
    :listed(expressions) => for value in @numbers(expressions) {
      kind = LoopKind.for_loop(Binding { name, value: :number(value) })
      if @iterate(edit current, kind, body) is some(flow) { return flow }
    }
    :range(first, last, step) => {
      (start, end, stride) = (@number(first), @number(last), @number(step))
      range = Range(start, end, stride) catch bad {
        fail @error(if bad is :zero_step { step.place } else { place }, bad.message)
      }

      while range.value(current.iterations) is some(value) {
        decreases @steps_left

        kind = LoopKind.for_loop(Binding { name, value: :number(value) })
        if @iterate(edit current, kind, body) is some(flow) { return flow }
      }
    }
  }

  :next_statement
}

// The frames that a loop's next iteration runs in.
spec fn Machine.next_path(self, current: Loop, kind: LoopKind) -> [Frame] {
  @trail.path() + [Frame { place: current.place, kind: :iteration(current.iterations + 1, kind) }]
}

// Runs a loop's body once. If that ends the loop, it returns where the script goes next.
fn Machine.iterate(edit self, edit current: Loop, kind: LoopKind, body: [Statement]) -> Flow? {
  proved require every site in block_sites(body) {
    sites_at(@script, @next_path(current, kind)).has(site)
  }

  // All that the body does has this iteration in its trail, and the next one has the next number.
  claim @has_added_inside(old @events, (old self).next_path(old current, kind))
  claim current == Loop { ..old current, iterations: old current.iterations + 1 }
  claim if succeeds { @steps_left < old @steps_left }

  current.iterations += 1
  outer = @trail.enter(Frame { place: current.place, kind: :iteration(current.iterations, kind) })
  @step(current.place)
  outer_variables = @variables.size
  if kind is :for_loop(counter) { @variables.push(counter.value) }
  flow = @run_block(body)
  @variables.truncate(outer_variables)
  @trail = outer
  match flow {
    :next_statement | :next_iteration => none
    :leave_loop => :next_statement
    :leave_procedure(_) => flow
  }
}

fn Machine.shift_by(edit self, x: Number, y: Number, place: Place) {
  proved require @leads_to([Site { place, kind: :move }])

  @move_to(@stage.x.checked_add(x), @stage.y.checked_add(y), place)
}

// A coordinate is none if it's too large even to be a number.
fn Machine.move_to(edit self, x: Number?, y: Number?, place: Place) {
  proved require @leads_to([Site { place, kind: :move }])

  (some(new_x), some(new_y)) =
    (coordinate(x), coordinate(y)) else fail @error(place, "this takes the stage beyond ±10000 µm")

  @stage.x = new_x
  @stage.y = new_y
  @record(:move, place)
}

fn coordinate(number: Number?) -> Coordinate? { Coordinate.of(try number) }

fn Machine.tilt_to(edit self, angle: Number, place: Place) {
  proved require @leads_to([Site { place, kind: :tilt }])

  @stage.tilt = Degrees.of(angle)
    else fail @error(place, "a tilt must be from -90° to 90°, but this is {show(angle)}°")
  @record(:tilt, place)
}

fn Machine.expose(edit self, duration: Number, place: Place) {
  proved require @leads_to([Site { place, kind: :expose }])

  seconds = Seconds.of(duration)
    else fail @error(place, "an exposure must last 0 to 86400 s, but this is {show(duration)} s")
  @record(:expose(seconds), place)
}

fn Machine.record(edit self, action: Action, place: Place) {
  proved require is_traced(@script, Event {
    action,
    stage: @stage,
    beam: @beam,
    place,
    trail: @trail,
  })

  if action is :switch_beam(name) { @beam = name }
  @events.push(Event { action, stage: @stage, beam: @beam, place, trail: @trail })
}

fn Machine.number(edit self, expression: Expression) -> Number {
  proved require @leads_to(expression_sites(expression))

  :number(number) = @evaluate(expression)
    else fail @error(expression.place, "expected a number, but this is true or false")
  number
}

fn Machine.numbers(edit self, expressions: [Expression]) -> List<Number> {
  proved require @leads_to(list_sites(expressions))

  var numbers = List<Number>()
  for expression in expressions { numbers.push(@number(expression)) }
  numbers
}

fn Machine.truth(edit self, expression: Expression) -> Bool {
  proved require @leads_to(expression_sites(expression))

  :truth(truth) = @evaluate(expression)
    else fail @error(expression.place, "expected true or false, but this is a number")
  truth
}

fn Machine.evaluate(edit self, expression: Expression) -> Value {
  proved require @leads_to(expression_sites(expression))
  max_depth 4000

  place = expression.place
  @step(place)
  match expression.kind {
    :number(number) => :number(number)
    :truth(truth) => :truth(truth)
    :variable(variable) => @variables[@position_of(variable)]
    :negative(operand) => {
      number = @number(operand)
      :number(@calculate(place, () => arithmetic.negate(number)))
    }
    :calculation(first, rest) => {
      var total = @number(first)
      for operation in rest {
        operand = @number(operation.operand)
        total = @calculate(operation.place, () => operation.operator.apply(total, operand))
      }

      :number(total)
    }
    :builtin(function, arguments) => {
      numbers = @numbers(arguments)
      :number(@calculate(place, () => function.apply(numbers)))
    }
    :call(call) => @call(call, place)
      else fail @error(place, "`{@script.procedures[call.procedure].name}` didn't return a value")
    :comparison(relation, left, right) => :truth(relation.holds(@number(left), @number(right)))
    :opposite(operand) => :truth(not @truth(operand))
    :all_of(operands) => :truth(not @is_any(operands, false))
    :any_of(operands) => :truth(@is_any(operands, true))
  }
}

// Stops at the first operand that has the wanted value.
fn Machine.is_any(edit self, operands: [Expression], wanted: Bool) -> Bool {
  proved require @leads_to(list_sites(operands))

  for operand in operands {
    if @truth(operand) == wanted { return true }
  }

  false
}

fn Machine.calculate(self, place: Place, work: fn() -> Number fails Undefined) -> Number {
  work() catch undefined { fail @error(place, undefined.message) }
}
