// The tiltcheck command. This is the only module that reads or writes anything.
import cli
import io
import printf
import ./interpreter
import ./parser
import ./report
import ./source { Mistake }

// Expands an electron microscope script.
data Options {
  max_steps: Steps = interpreter.default_max_steps,  // stop the script as a runaway after N steps
  command: Command,
}

type Steps = Int where 1 <= it <= 1_000_000_000

type Command =
  | expand(script: cli.File)  // list the script's moves and exposures, in order

Options is cli.Cli { max_steps as "--max-steps N", command as "COMMAND" }

const exit_ok: u8 = 0
const exit_bad_input: u8 = 2
const exit_stopped: u8 = 3

// A mistake in one of the input files, worded with the file's name.
data BadInput { message: Text }

fn name_of(file: cli.File) -> Text { printf.replace_control_chars("{file.setting()}") }

fn load<T: Owned>(file: cli.File, parse: fn(Str) -> T fails Mistake) -> T {
  parse(io.read_text(file.path())) catch Mistake(mistake) {
    fail BadInput { message: "{name_of(file)}:{mistake.place}: {mistake.message}" }
  }
}

fn expand(script_file: cli.File, max_steps: Steps) -> u8 {
  expansion = interpreter.expand(load(script_file, parser.parse), max_steps)
  io.with_stdout(
    add => for index, event in expansion.events { add(report.event_line(index, event)) }
  )
  stop = expansion.stop else return exit_ok
  io.print_error(report.stop(stop, name_of(script_file)).trim_end())
  exit_stopped
}

fn run(options: Options) -> u8 {
  match options.command {
    :expand(script) => expand(script, options.max_steps)
  }
}

fn main() -> u8 {
  options = cli.read<Options>("tiltcheck") catch e { return cli.report(e) }
  run(options) catch e {
    io.print_error(match e {
      BadInput(bad) => bad.message
      io.Error(error) => "tiltcheck: {error.unquoted()}"
    })

    exit_bad_input
  }
}
