// Parses a setup file. README.md describes its lines.
import ./geometry { Cell, Circle, Point, Shape }
import ./numbers { Number }
import ./setup {
  Beam, Beams, Budget, Factor, Microns, Offset, Prior, Rate, Region, Setup, TiltRow, point_at,
}
import ./source { Mistake, Place }
import ./stage { Coordinate, Degrees }
import ./tokens { Tokens }

pub fn parse(text: Str) -> Setup {
  var input = Tokens(text)
  var beams: Beams? = none, tilts = Map<Degrees, TiltRow>(), regions = Map<Text, Region>()
  input.skip_separators()
  while not input.is_at_end() {
    decreases input.remaining()

    place = input.place()
    if input.eat("beam") {
      beams = with_next_beam(edit input, beams, place)
    } else if input.eat("tilt") {
      row = read_tilt_row(edit input)
      if tilts.has(row.angle) {
        fail Mistake { place, message: "this angle is already listed" }
      }

      tilts[row.angle] = row
    } else if input.eat("region") {
      region = read_region(edit input)
      if regions.has(region.name) {
        fail Mistake { place, message: "this name is already taken" }
      }

      regions[region.name] = region
    } else {
      fail input.expected("`beam`, `tilt` or `region`")
    }

    input.demand_end_of_statement()
    input.skip_separators()
  }

  the_beams = beams else fail input.expected("a `beam` line")
  if tilts.is_empty() { fail input.expected("a `tilt` line") }
  if regions.is_empty() { fail input.expected("a `region` line") }
  Setup {
    beams: the_beams,
    tilts: tilts.values().sorted_by(row => row.angle),
    regions: regions.values(),
  }
}

fn with_next_beam(edit input: Tokens, take earlier: Beams?, place: Place) -> Beams {
  claim input.remaining() <= (old input).remaining()

  mixed = "named and unnamed beams can't be mixed"
  name = input.eat_beam_name() else return match earlier {
    none => :unnamed(read_beam(edit input))
    some(:unnamed(_)) => fail Mistake { place, message: "there's already a beam" }
    some(:named(_)) => fail Mistake { place, message: mixed }
  }

  var by_name = match take earlier {
    none => Map<Text, Beam>()
    some(:unnamed(_)) => fail Mistake { place, message: mixed }
    some(:named(by_name)) => by_name
  }

  if by_name.has(name) {
    fail Mistake { place, message: "there's already a beam {name}" }
  }

  beam = read_beam(edit input)
  by_name[name] = Beam { ..beam, offset: read_offset(edit input) }
  :named(by_name)
}

fn read_beam(edit input: Tokens) -> Beam {
  diameter = read_length(edit input, "diameter")
  input.demand("rate")
  rate = read_number(edit input, n => Rate.of(n), "the rate must be above 0 and at most 100000")
  Beam { diameter, rate }
}

fn read_offset(edit input: Tokens) -> Offset {
  if not input.eat("offset") { return Offset {} }
  (x, y) = read_pair(edit input)
  Offset { x, y }
}

fn read_tilt_row(edit input: Tokens) -> TiltRow {
  claim input.remaining() <= (old input).remaining()

  angle = read_number(edit input, n => Degrees.of(n), "an angle must be from -90 to 90")
  stretch = read_factor(edit input, "stretch")
  TiltRow { angle, stretch, multiplier: read_factor(edit input, "multiplier") }
}

fn read_region(edit input: Tokens) -> Region {
  claim input.remaining() <= (old input).remaining()

  if input.peek().kind is not :word { fail input.expected("the region's name") }
  name = input.peek().text
  input.advance()
  shape = read_shape(edit input)
  input.demand("budget")
  budget = read_number(edit input, n => Budget.of(n), "a budget can't be negative")
  Region { name, shape, budget, prior: read_prior(edit input) }
}

fn read_prior(edit input: Tokens) -> Prior {
  if not input.eat("prior") { return 0 }
  read_number(edit input, n => Prior.of(n), "a prior dose can't be negative")
}

fn read_shape(edit input: Tokens) -> Shape {
  if input.eat("circle") {
    center = read_point(edit input, "at")
    return :circle(Circle { center, radius: read_length(edit input, "radius").units })
  }

  if not input.eat("rectangle") { fail input.expected("`circle` or `rectangle`") }
  a = read_point(edit input, "from")
  b = read_point(edit input, "to")
  :rectangle(Cell {
    left: min(a.x, b.x),
    right: max(a.x, b.x),
    bottom: min(a.y, b.y),
    top: max(a.y, b.y),
  })
}

fn read_point(edit input: Tokens, label: Str) -> Point {
  input.demand(label)
  (x, y) = read_pair(edit input)
  point_at(x, y)
}

fn read_pair(edit input: Tokens) -> (Coordinate, Coordinate) {
  x = read_coordinate(edit input)
  input.demand(",")
  (x, read_coordinate(edit input))
}

fn read_coordinate(edit input: Tokens) -> Coordinate {
  read_number(edit input, n => Coordinate.of(n), "a coordinate must be from -10000 to 10000")
}

fn read_length(edit input: Tokens, label: Str) -> Microns {
  input.demand(label)
  read_number(edit input, n => Microns.of(n), "the {label} must be above 0 and at most 10000")
}

fn read_factor(edit input: Tokens, label: Str) -> Factor {
  input.demand(label)
  read_number(edit input, n => Factor.of(n), "the {label} must be above 0 and at most 100")
}

// `rule` says what `in_range` accepts.
fn read_number<T: Plain>(edit input: Tokens, in_range: fn(Number) -> T?, rule: Str) -> T {
  place = input.place()
  is_negative = input.eat("-")
  :number(size) = input.peek().kind else fail input.expected("a number")
  input.advance()
  in_range(if is_negative { -size } else { size }) else fail Mistake { place, message: rule }
}
