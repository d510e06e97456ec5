// Runs the real command on a simulated machine. The tests of each subcommand are in command/.
import server/scenarios { CommandResult, run_command }

// Runs a command beside one file, case.json, which has this text.
pub fn run_on_text(text: Str, command: Str) -> CommandResult {
  var answer = CommandResult {}
  scenarios.run(main, autostart: false, files: [("case.json", text)], () => {
    answer = run_command(command)
  })

  answer
}

pub fn run_on(case: Case, command: Str) -> CommandResult { run_on_text(json.encode(case), command) }

pub fn refusal(message: Str) -> CommandResult {
  CommandResult { exit_code: 2, stderr: "losses: {message}\n" }
}

test "the help describes every command" with scenarios {
  expected = """
    usage: losses COMMAND
    Decides which of a company's tax losses survive its changes of ownership.
      report CASE           list the losses used, forfeited and available
      explain CASE COMPANY  show a company's final owners and their lowest stakes
      sale CASE             say whether a share sale would destroy a loss, and exit with 1 if so
      -h, --help

    """
  expect run_on_text("", "--help") == CommandResult { stdout: expected }
  expect run_on_text("", "sale --help").stdout.lines()[1]
    == "say whether a share sale would destroy a loss, and exit with 1 if so"
}

test "a missing file is named" with scenarios {
  expect run_on_text("", "report other.json") == refusal(`"other.json": no such file or folder`)
}
