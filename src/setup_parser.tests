import ./helpers { mistake_in }

const valid = """
  # Lines may come in any order.
  tilt 60 stretch 2 multiplier 0.5
  region cell circle at 1, -2 radius 0.5 budget 120
  beam diameter 1.2 rate 3
  tilt -60 stretch 2.5 multiplier 0.4
  region strip rectangle from 3, -1 to -3, 1 budget 0

  """

test "a setup is read, with its table sorted" {
  circle = Circle { center: Point { x: 1_000_000, y: -2_000_000 }, radius: 500_000 }
  strip = Cell { left: -3_000_000, right: 3_000_000, bottom: -1_000_000, top: 1_000_000 }
  expect parse(valid) == Setup {
    beams: :unnamed(Beam { diameter: 1.2, rate: 3 }),
    tilts: [
      TiltRow { angle: -60, stretch: 2.5, multiplier: 0.4 },
      TiltRow { angle: 60, stretch: 2, multiplier: 0.5 },
    ],
    regions: [
      Region { name: "cell", shape: :circle(circle), budget: 120 },
      Region { name: "strip", shape: :rectangle(strip), budget: 0 },
    ],
  }
}

test "a setup needs a beam, a table and a region" {
  kind = each("beam", "tilt", "region")
  rest = valid.lines().filter(line => not line.starts_with(kind)).join("\n")
  expect mistake_in(parse, rest)
    .ends_with("expected a `{kind}` line, but found the end of the file")
}

test "nothing is given twice" {
  expect mistake_in(parse, valid + "beam diameter 1 rate 1") == "7:1: there's already a beam"
  expect mistake_in(parse, valid + "tilt 60.0 stretch 1 multiplier 1")
    == "7:1: this angle is already listed"
  expect mistake_in(parse, valid + "region cell circle at 0, 0 radius 1 budget 1")
    == "7:1: this name is already taken"
}

const named = """
  beam view diameter 12 rate 0.05
  tilt 0 stretch 1 multiplier 1
  region view circle at 0, 0 radius 1 budget 1
  beam offset diameter 0.8 rate 6 offset -10000, 1.5

  """

test "named beams are read in order, and their names clash with nothing else" {
  :named(beams) = parse(named).beams else panic("they have names")
  expect beams.into_list() == [
    ("view", Beam { diameter: 12, rate: 0.05, offset: Offset { x: 0, y: 0 } }),
    ("offset", Beam { diameter: 0.8, rate: 6, offset: Offset { x: -10_000, y: 1.5 } }),
  ]
}

test "a repeated name, or a mix of named and unnamed beams, is a mistake at the later line" {
  expect mistake_in(parse, named + "beam view diameter 1 rate 1")
    == "5:1: there's already a beam view"
  expect mistake_in(parse, named + "beam diameter 1 rate 1")
    == "5:1: named and unnamed beams can't be mixed"
  expect mistake_in(parse, valid + "beam view diameter 1 rate 1")
    == "7:1: named and unnamed beams can't be mixed"
}

test "only a named beam has an offset, and each part of it is checked" {
  expect mistake_in(parse, "beam diameter 1 rate 1 offset 1, 0")
    == "1:24: expected the end of the line, but found `offset`"
  expect mistake_in(parse, "beam a diameter 1 rate 1 offset 10000.000001, 0")
    == "1:33: a coordinate must be from -10000 to 10000"
  expect mistake_in(parse, "beam a diameter 1 rate 1 offset 0, -10000.000001")
    == "1:36: a coordinate must be from -10000 to 10000"
}

const with_prior = valid + "region prior circle at 0, 0 radius 1 budget 10 prior 4.5"

test "a region may end with a prior dose, which is otherwise 0" {
  expect parse(with_prior).regions.map(region => region.prior) == [0, 0, 4.5]
}

test "a prior is one number that isn't negative, and comes after the budget" {
  region = "region a circle at 0, 0 radius 1"
  expect mistake_in(parse, "{region} budget 1 prior -0.000001")
    == "1:49: a prior dose can't be negative"
  expect mistake_in(parse, "{region} budget 1 prior")
    == "1:48: expected a number, but found the end of the file"
  expect mistake_in(parse, "{region} budget 1 prior 1 prior 1")
    == "1:51: expected the end of the line, but found `prior`"
  expect mistake_in(parse, "{region} prior 1 budget 1")
    == "1:34: expected `budget`, but found `prior`"
}

test "numbers are checked where they're read" {
  expect mistake_in(parse, "beam diameter 0")
    == "1:15: the diameter must be above 0 and at most 10000"
  expect mistake_in(parse, "beam diameter 1 rate -1")
    == "1:22: the rate must be above 0 and at most 100000"
  expect mistake_in(parse, "tilt 91") == "1:6: an angle must be from -90 to 90"
  expect mistake_in(parse, "tilt 0 stretch 101")
    == "1:16: the stretch must be above 0 and at most 100"
  expect mistake_in(parse, "region a circle at 0, 1e5")
    == "1:23: a coordinate must be from -10000 to 10000"
  expect mistake_in(parse, "region a circle at 0, 0 radius 1 budget -1")
    == "1:41: a budget can't be negative"
  expect mistake_in(parse, "region a circle at -1e4, 1e4 radius 1e4 budget x")
    == "1:48: expected a number, but found `x`"
}

test "a damaged setup gives a setup or a mistake" (position: u16, new_byte: u8?) {
  var bytes = copy each(valid, named, with_prior).bytes
  index = Int(position) % bytes.size
  if new_byte is some(byte) { bytes[index] = byte } else { bytes.truncate(index) }
  _ = mistake_in(parse, bytes.utf8_lossy())
}
