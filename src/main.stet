// The tiltcheck command. This is the only module that reads or writes anything.
import cli
import io
import printf
import ./checker { Verdict }
import ./interpreter
import ./parser
import ./report
import ./setup_parser
import ./source { Mistake, Source }

// Finds where an electron microscope script first gives a specimen region too much dose.
data Options {
  max_steps: Steps = interpreter.default_max_steps,  // stop the script as a runaway after N steps
  max_search: Size = checker.default_max_search,  // limit a stopped script's search to N tests
  no_peaks: Bool,  // don't look for each region's peak dose, which can be slow
  command: Command,
}

// So many of the longest and brightest exposures still add up to a dose that fits in its type.
type Steps = Int where 1 <= it <= 100_000_000

type Command =
  | check(script: cli.File, setup: cli.File)  // check the script against the setup's budgets
  | expand(script: cli.File)                  // list the script's moves and exposures, in order

Options is cli.Cli {
  max_steps as "--max-steps N", max_search as "--max-search N", command as "COMMAND"
}

const exit_ok: u8 = 0
const exit_overdose: u8 = 1
const exit_bad_input: u8 = 2
const exit_stopped: u8 = 3

table exit_code(verdict: Verdict) -> u8 {
  :safe       => exit_ok
  :overdose   => exit_overdose
  :unfinished => exit_stopped
}

// A mistake in one of the input files, worded with the file's name.
data BadInput { message: Text }

fn load(file: cli.File) -> Source {
  name = printf.replace_control_chars("{file.setting()}")
  Source { name, text: io.read_text(file.path()) }
}

fn bad_input(input: Source, mistake: Mistake) -> BadInput {
  BadInput { message: "{input.locate(mistake.place)}: {mistake.message}" }
}

fn parsed<T: Owned>(input: Source, parse: fn(Str) -> T fails Mistake) -> T {
  parse(input.text) catch mistake { fail bad_input(input, mistake) }
}

data Answer { report: Text, exit_code: u8 }

// This is all that `check` does between reading its files and printing.
fn answer_for(script: Source, setup_source: Source, options: Options) -> Answer {
  claim terminates

  // What's checked is this script's whole expansion, against this setup.
  claim before interpreter.expand(expanded, steps) {
    steps == options.max_steps and parser.parse(script.text) returned expanded
  }

  claim before checker.check_doses(expansion, setup, _, _) {
    interpreter.expand returned expansion and setup_parser.parse(setup_source.text) returned setup
  }

  // A script that names a beam which the setup lacks isn't even run.
  claim before interpreter.expand(expanded, _) {
    last setup_parser.parse returned setup
      and every mention in expanded.beams { setup.beams.called(mention.name) is not none }
  }

  // The exit code is the one that README.md gives for the verdict. A script with no verdict is
  // a failure, whose message and exit code are only tested.
  claim if succeeds {
    last checker.check_doses returned outcome
      and outcome.verdict() is some(verdict)
      and result.exit_code == match verdict {
        :safe => 0
        :overdose => 1
        :unfinished => 3
      }
  }

  // Only a script that makes an exposure can pass.
  claim if succeeds and result.exit_code == 0 {
    last interpreter.expand returned expansion
      and expansion.events.any(event => event.action is :expose(_))
  }

  setup = parsed(setup_source, setup_parser.parse)
  program = parsed(script, parser.parse)
  if checker.missing_beam(program, setup) is some(mistake) { fail bad_input(script, mistake) }
  expansion = interpreter.expand(program, options.max_steps)
  outcome = checker.check_doses(
    expansion,
    setup,
    wants_peaks: not options.no_peaks,
    max_search: options.max_search,
  )
  verdict = outcome.verdict()
    else fail BadInput { message: "{script.name}: the script makes no exposures" }
  Answer {
    report: report.check_report(outcome, verdict, expansion.events, script),
    exit_code: exit_code(verdict),
  }
}

fn check_script(script: Source, setup_source: Source, options: Options) -> u8 {
  answer = answer_for(script, setup_source, options)
  io.with_stdout(add => add(answer.report))
  answer.exit_code
}

fn expand_script(script: Source, max_steps: Steps) -> u8 {
  expansion = interpreter.expand(parsed(script, parser.parse), max_steps)
  io.with_stdout(add => {
    for index, event in expansion.events { add(report.event_line(index, event)) }
  })

  stop = expansion.stop else return exit_ok
  io.print_error(report.stop(stop, script).trim_end())
  exit_stopped
}

fn run(options: Options) -> u8 {
  match options.command {
    :check(script, setup) => check_script(load(script), load(setup), options)
    :expand(script) => expand_script(load(script), options.max_steps)
  }
}

fn main() -> u8 {
  options = cli.read<Options>("tiltcheck") catch e { return cli.report(e) }
  run(options) catch e {
    io.print_error(match e {
      BadInput(bad) => bad.message
      io.Error(error) => "tiltcheck: {error.unquoted()}"
    })

    exit_bad_input
  }
}
