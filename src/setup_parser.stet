// Parses a setup file. README.md describes its lines.
import ./geometry { Cell, Circle, Point, Shape }
import ./numbers { Number }
import ./setup { Beam, Budget, Factor, Microns, Rate, Region, Setup, TiltRow, point_at }
import ./source { Mistake }
import ./stage { Coordinate, Degrees }
import ./tokens { Tokens }

pub fn parse(text: Str) -> Setup {
  var input = Tokens(text)
  var beam: Beam? = none, tilts = Map<Degrees, TiltRow>(), regions = Map<Text, Region>()
  input.skip_separators()
  while not input.is_at_end() {
    decreases input.remaining()

    place = input.place()
    if input.eat("beam") {
      if beam is not none { fail Mistake { place, message: "there's already a beam" } }
      beam = read_beam(edit input)
    } else if input.eat("tilt") {
      row = read_tilt_row(edit input)
      if tilts.has(row.angle) {
        fail Mistake { place, message: "this angle is already listed" }
      }

      tilts[row.angle] = row
    } else if input.eat("region") {
      region = read_region(edit input)
      if regions.has(region.name) {
        fail Mistake { place, message: "this name is already taken" }
      }

      regions[region.name] = region
    } else {
      fail input.expected("`beam`, `tilt` or `region`")
    }

    input.demand_end_of_statement()
    input.skip_separators()
  }

  the_beam = beam else fail input.expected("a `beam` line")
  if tilts.is_empty() { fail input.expected("a `tilt` line") }
  if regions.is_empty() { fail input.expected("a `region` line") }
  Setup {
    beam: the_beam,
    tilts: tilts.values().sorted_by(row => row.angle),
    regions: regions.values(),
  }
}

fn read_beam(edit input: Tokens) -> Beam {
  diameter = read_length(edit input, "diameter")
  input.demand("rate")
  rate = read_number(edit input, n => Rate.of(n), "the rate must be above 0 and at most 100000")
  Beam { diameter, rate }
}

fn read_tilt_row(edit input: Tokens) -> TiltRow {
  angle = read_number(edit input, n => Degrees.of(n), "an angle must be from -90 to 90")
  stretch = read_factor(edit input, "stretch")
  TiltRow { angle, stretch, multiplier: read_factor(edit input, "multiplier") }
}

fn read_region(edit input: Tokens) -> Region {
  if input.peek().kind is not :word { fail input.expected("the region's name") }
  name = input.peek().text
  input.advance()
  shape = read_shape(edit input)
  input.demand("budget")
  budget = read_number(edit input, n => Budget.of(n), "a budget can't be negative")
  Region { name, shape, budget }
}

fn read_shape(edit input: Tokens) -> Shape {
  if input.eat("circle") {
    center = read_point(edit input, "at")
    return :circle(Circle { center, radius: read_length(edit input, "radius").units })
  }

  if not input.eat("rectangle") { fail input.expected("`circle` or `rectangle`") }
  a = read_point(edit input, "from")
  b = read_point(edit input, "to")
  :rectangle(Cell {
    left: min(a.x, b.x),
    right: max(a.x, b.x),
    bottom: min(a.y, b.y),
    top: max(a.y, b.y),
  })
}

fn read_point(edit input: Tokens, label: Str) -> Point {
  input.demand(label)
  x = read_coordinate(edit input)
  input.demand(",")
  point_at(x, read_coordinate(edit input))
}

fn read_coordinate(edit input: Tokens) -> Coordinate {
  read_number(edit input, n => Coordinate.of(n), "a coordinate must be from -10000 to 10000")
}

fn read_length(edit input: Tokens, label: Str) -> Microns {
  input.demand(label)
  read_number(edit input, n => Microns.of(n), "the {label} must be above 0 and at most 10000")
}

fn read_factor(edit input: Tokens, label: Str) -> Factor {
  input.demand(label)
  read_number(edit input, n => Factor.of(n), "the {label} must be above 0 and at most 100")
}

// `rule` says what `in_range` accepts.
fn read_number<T: Plain>(edit input: Tokens, in_range: fn(Number) -> T?, rule: Str) -> T {
  place = input.place()
  is_negative = input.eat("-")
  :number(size) = input.peek().kind else fail input.expected("a number")
  input.advance()
  in_range(if is_negative { -size } else { size }) else fail Mistake { place, message: rule }
}
