// What the tests of several modules share.
import ./checker { Outcome }
import ./interpreter
import ./parser
import ./report { check_report }
import ./setup_parser
import ./source { Mistake, Source }
import ./stage { Event }

// Gives the place and the message of the text's first mistake, or "none".
pub fn mistake_in<T: Owned>(parse: fn(Str) -> T fails Mistake, text: Str) -> Text {
  _ = parse(text) catch mistake { return "{mistake.place}: {mistake.message}" }
  "none"
}

pub data Checked { script: Source, events: List<Event>, outcome: Outcome }

// Parses, expands and checks a script, which is called "s".
pub fn checked(
  script: Str,
  setup: Str,
  wants_peaks: Bool = true,
  max_search: Size = checker.default_max_search,
  max_steps: Size = 1000,
) -> Checked {
  expansion = interpreter.expand(parser.parse(script), max_steps)
  outcome = checker.check_doses(expansion, setup_parser.parse(setup), wants_peaks, max_search)
  Checked { script: Source { name: "s", text: script }, events: expansion.events, outcome }
}

pub fn Checked.report(self) -> Text {
  verdict = @outcome.verdict() else panic("the script makes no exposures")
  check_report(@outcome, verdict, @events, @script)
}
