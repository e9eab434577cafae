// The tiltcheck command. This is the only module that reads or writes anything.
import cli
import io
import printf
import ./interpreter
import ./parser
import ./report
import ./source { Mistake }

// Expands an electron microscope script.
data Options { command: Command }

type Command =
  | expand(script: cli.File)  // list the script's moves and exposures, in order

Options is cli.Cli { command as "COMMAND" }

const exit_ok: u8 = 0
const exit_bad_input: u8 = 2
const exit_stopped: u8 = 3

// A mistake in one of the input files, worded with the file's name.
data BadInput { message: Text }

fn name_of(file: cli.File) -> Text { printf.replace_control_chars("{file.setting()}") }

fn load<T: Owned>(file: cli.File, parse: fn(Str) -> T fails Mistake) -> T {
  parse(io.read_text(file.path())) catch Mistake(mistake) {
    fail BadInput { message: "{name_of(file)}:{mistake.place}: {mistake.message}" }
  }
}

fn expand(script_file: cli.File) -> u8 {
  expansion = interpreter.expand(load(script_file, parser.parse))
  io.with_stdout(
    add => for index, event in expansion.events { add(report.event_line(index, event)) }
  )
  stop = expansion.stop else return exit_ok
  io.print_error("{name_of(script_file)}:{stop.place}: {stop.reason}")
  exit_stopped
}

fn run(command: Command) -> u8 {
  match command {
    :expand(script) => expand(script)
  }
}

fn main() -> u8 {
  options = cli.read<Options>("tiltcheck") catch e { return cli.report(e) }
  run(options.command) catch e {
    io.print_error(match e {
      BadInput(bad) => bad.message
      io.Error(error) => "tiltcheck: {error.unquoted()}"
    })

    exit_bad_input
  }
}
