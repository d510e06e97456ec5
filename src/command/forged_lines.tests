// Names come from the case, so none may add a line to what the command prints.
import server/scenarios
import ../assessment { assess }
import ../examples { company, mill_case, mill_json, sale, share_split }
import ../main { run_on_text }
import ../proposal { forecast }
import ../reports
import ./refusals { report_deal, report_with }
import ./sale_transfers { mill_covering }

test "a name can't add a line to the report" with scenarios {
  expect report_with(`"Mill"`, `"Mill\nTotal"`).stdout.lines().has("Losses of Mill\u{FFFD}Total")

  case = mill_json.replace(`"Ann"`, `"Ann\nContinuity"`)
  working = run_on_text(case, "explain case.json Mill").stdout
  expect working.contains("Ann\u{FFFD}Continuity") and not working.contains("Ann\n")
}

test "a deal's name can't add a line to a report or an error" with scenarios {
  expect report_deal("A\nTotal", "Ann", "Cy", 10).stdout.contains("the deal A\u{FFFD}Total on")
  expect report_deal("A\nTotal", "Ann", "Cy", 60).stderr.lines().size == 1
}

test "a company's name can't add a line beside its share splits" {
  name = "Mill\nAnn"
  splits = [share_split("2022-03-01", name, 2, 1)]
  case = mill_case(share_splits: splits, companies: [company(name, [("Ann", 1)])], incomes: [])
  expect reports.working(assess(case), name).lines()[3..]
    == ["Mill\u{FFFD}Ann's shares were split 2 for 1 on 2022-03-01."]
}

test "a company's name can't add a line beside a transfer that would change" {
  name = "Shop\nIn 2022"
  proposed = sale("2022-07-01", name, "Ann", "Cy", 100)
  expect reports.verdict(proposed, forecast(mill_covering([(name, 2022, 1)]), proposed))
      .lines().size
    == 3
}
