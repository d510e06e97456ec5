// The `losses` command, which reads a case from a JSON file and prints what the library finds.
import cli
import io
import json
import system
import ./assessment { assess }
import ./facts { Case }
import ./problem { Problem }
import ./reports

// Decides which of a company's tax losses survive its changes of ownership.
type Command =
  | report(case: cli.File)  // list the losses used, forfeited and available

Command is cli.Cli

fn read_case(file: cli.File) -> Case { json.decode_strict<Case>(io.read(file.path())) }

fn run(command: Command) -> u8 {
  match command {
    :report(file) => print(reports.summary(assess(read_case(file))))
  }

  0
}

fn print(text: Str) { io.write_stdout(text) }

fn main() -> u8 {
  command = cli.read<Command>("losses") catch e { return cli.report(e) }
  run(command) catch e {
    message = match e {
      Problem(problem) => "{problem}"
      json.Error(error) => "{error}"
      io.Error(error) => "{error}"
    }

    io.report(2, "losses: {system.unquoted_line(message)}")
  }
}
