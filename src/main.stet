// The `losses` command, which reads a case from a JSON file and prints what the library finds.
import cli
import io
import json
import system
import tax_losses { Case, Problem, Sale, Shares, assess, destroys_any, forecast }
import time { Date }
import ./reports

// Decides which of a company's tax losses survive its changes of ownership.
type Command =
  // list the losses used, forfeited and available
  | report(case: cli.File)
  // show a company's final owners and their lowest stakes
  | explain(case: cli.File, company: Text)
  // say whether a share sale would destroy a loss, and exit with 1 if so
  | sale(case: cli.File, Proposed)

data Proposed {
  company: Text,  // whose shares would be sold
  seller: Text,
  buyer: Text,
  shares: Shares,
  date: Date,  // as in 2027-03-31
}

Command is cli.Cli

fn read_case(file: cli.File) -> Case { json.decode_strict<Case>(io.read(file.path())) }

fn run(command: Command) -> u8 {
  match command {
    :report(file) => print(reports.summary(assess(read_case(file))))
    :explain(file, company) => print(reports.working(assess(read_case(file)), company))
    :sale(file, Proposed { company, seller, buyer, shares, date }) => {
      sale = Sale { date, company, seller, buyer, shares }
      sale_forecast = forecast(read_case(file), sale)
      print(reports.verdict(sale, sale_forecast))
      if destroys_any(sale_forecast.losses) { return 1 }
    }
  }

  0
}

fn print(text: Str) { io.write_stdout(text) }

fn main() -> u8 {
  command = cli.read<Command>("losses", reject_repeats: true) catch e { return cli.report(e) }
  run(command) catch e {
    message = match e {
      Problem(problem) => "{problem}"
      json.Error(error) => "{error}"
      io.Error(error) => "{error}"
    }

    io.report(2, "losses: {system.unquoted_line(message)}")
  }
}
