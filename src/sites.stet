// Says which trails and statements a script's text allows, for the interpreter's claims. A trail is
// right only if its frames are the loops and calls that lead from the top level to the statement.
import ./source { Place }
import ./stage { BeamName, Event }
import ./syntax { Branch, Call, Expression, Script, Statement, Values }
import ./trails { Frame }

// A part of a script that makes an event or a frame.
pub spec data Site { place: Place, kind: SiteKind }

pub spec type SiteKind =
  | move
  | tilt
  | switch_beam(name: BeamName)
  | expose
  | repeat_loop(body: List<Statement>)
  | while_loop(condition: Expression, body: List<Statement>)
  | for_loop(counter: Text, body: List<Statement>)
  | call(procedure: Int)

// The event's place has a statement of its kind, and its trail leads there.
pub spec fn is_traced(script: Script, event: Event) -> Bool {
  kind: SiteKind = match event.action {
    :move => :move
    :tilt => :tilt
    :switch_beam(name) => :switch_beam(name)
    :expose(_) => :expose
  }

  sites_at(script, event.trail.path()).has(Site { place: event.place, kind })
}

// The sites that have just these loops and calls around them, outermost first.
pub spec fn sites_at(script: Script, path: [Frame]) -> [Site] {
  frame = path.last() else return block_sites(script.body)
  sites_at(script, path[..path.size - 1]).flat_map(outer => if is_frame_of(script, frame, outer) {
    sites_inside(script, outer)
  } else {
    []
  })
}

pub spec fn is_frame_of(script: Script, frame: Frame, site: Site) -> Bool {
  frame.place == site.place and match site.kind {
    :move | :tilt | :switch_beam(_) | :expose => false
    :repeat_loop(_) => frame.kind is :iteration(_, :repeat_loop)
    :while_loop(_, _) => frame.kind is :iteration(_, :while_loop)
    :for_loop(name, _) => frame.kind is :iteration(_, :for_loop(counter)) and counter.name == name
    :call(index) => frame.kind is :call(name, _)
      and script.procedures.get(index) is some(procedure)
      and procedure.name == name
  }
}

// A `while` loop's test is inside its iterations, but the other loops' limits are outside theirs.
pub spec fn sites_inside(script: Script, site: Site) -> [Site] {
  match site.kind {
    :move | :tilt | :switch_beam(_) | :expose => []
    :repeat_loop(body) | :for_loop(_, body) => block_sites(body)
    :while_loop(condition, body) => expression_sites(condition) + block_sites(body)
    :call(index) => if script.procedures.get(index) is some(procedure) {
      block_sites(procedure.body)
    } else {
      []
    }
  }
}

// From here on, the functions look into branches and expressions, but not loops or procedures.
pub spec fn block_sites(block: [Statement]) -> [Site] {
  block.flat_map(statement => statement_sites(statement))
}

pub spec fn statement_sites(statement: Statement) -> [Site] {
  place = statement.place
  match statement.kind {
    :move(x, y) | :shift(x, y) =>
      expression_sites(x) + expression_sites(y) + [Site { place, kind: :move }]
    :tilt(angle) => expression_sites(angle) + [Site { place, kind: :tilt }]
    :switch_beam(name) => [Site { place, kind: :switch_beam(name) }]
    :expose(seconds) => expression_sites(seconds) + [Site { place, kind: :expose }]
    :declare(value) | :assign(_, value) | :leave_procedure(some(value)) => expression_sites(value)
    :choice(branches, otherwise) => choice_sites(branches, otherwise)
    :repeat_loop(count, body) =>
      expression_sites(count) + [Site { place, kind: :repeat_loop(body) }]
    :while_loop(condition, body) => [Site { place, kind: :while_loop(condition, body) }]
    :for_loop(counter, values, body) =>
      range_sites(values) + [Site { place, kind: :for_loop(counter, body) }]
    :call(call) => call_sites(call, place)
    :leave_loop | :next_iteration | :leave_procedure(none) => []
  }
}

pub spec fn choice_sites(branches: [Branch], otherwise: [Statement]) -> [Site] {
  branches.flat_map(branch => expression_sites(branch.condition) + block_sites(branch.body))
    + block_sites(otherwise)
}

pub spec fn range_sites(values: Values) -> [Site] {
  match values {
    :range(first, last, step) =>
      expression_sites(first) + expression_sites(last) + expression_sites(step)
    :listed(expressions) => list_sites(expressions)
  }
}

pub spec fn call_sites(call: Call, place: Place) -> [Site] {
  list_sites(call.arguments) + [Site { place, kind: :call(call.procedure) }]
}

pub spec fn list_sites(expressions: [Expression]) -> [Site] {
  expressions.flat_map(expression => expression_sites(expression))
}

pub spec fn expression_sites(expression: Expression) -> [Site] {
  match expression.kind {
    :number(_) | :truth(_) | :variable(_) => []
    :negative(operand) | :opposite(operand) => expression_sites(operand)
    :calculation(first, rest) =>
      expression_sites(first) + rest.flat_map(operation => expression_sites(operation.operand))
    :builtin(_, operands) | :all_of(operands) | :any_of(operands) => list_sites(operands)
    :call(call) => call_sites(call, expression.place)
    :comparison(_, left, right) => expression_sites(left) + expression_sites(right)
  }
}
