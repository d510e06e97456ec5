// README.md's examples run as they're shown.
import server/scenarios
import ../main { run_on_text }

const readme: Str = embed "../../README.md"
const examples = embed "../../examples/"

// The text of each fenced block in this language.
fn blocks(language: Str) -> List<Str> {
  readme.split_text("```{language}\n").list()[1..].map(rest => rest.cut_text("```").0)
}

fn example(path: Str) -> Str {
  (_, bytes) = examples.first_where(((name, _)) => "examples/{name}" == path)
    else panic("there's no such example")
  bytes.utf8() else panic("an example is text")
}

test "the first case is shown whole" { expect blocks("json")[0] == example("examples/first.json") }

test "each command prints what's shown below it" with scenarios {
  expect not blocks("console").is_empty()
  for block in blocks("console") {
    (prompt, shown) = block.cut('\n')
    command = try prompt.strip_prefix("$ tmp/main ")
    path = try command.words().get(1)
    expect run_on_text(example(path), command.replace(path, "case.json")).stdout == try shown
  }
}
