// What `sale` says of group transfers.
import time { Year }
import server/scenarios { CommandResult }
import ../examples { company, income, mill_case, percent, sale, sold }
import ../facts { Amount, Case, GroupTransfer }
import ../main { run_on }
import ../model { Proposal }

// Ann also owns Shop and Farm. Each profit is to be covered in full by a transfer from Mill.
pub fn mill_covering(profits: [(Text, Year, Amount)]) -> Case {
  var case = mill_case()
  for (taker, year, amount) in profits {
    case.companies.push(company(taker, [("Ann", 100)]))
    case.results.push(income(taker, year, amount))
    case.group_transfers.push(GroupTransfer { year, giver: "Mill", taker, amount })
  }

  case
}

fn sell_to_cy(case: Case, name: Str, shares: Int, date: Str = "2022-07-01") -> CommandResult {
  run_on(
    case,
    "sale case.json --company {name} --seller Ann --buyer Cy --shares {shares} --date {date}",
  )
}

test "a proposed sale says which group transfer it would undo" with scenarios {
  harmless = """
    Ann's sale of 100 shares in Shop to Cy on 2022-07-01 would destroy none of the losses in this case.

    In 2022, the transfer from Mill to Shop would be allowed 0.00, in place of 100,000.00.

    """
  harmful = """
    Ann's sale of 100 shares in Mill to Cy on 2022-07-01 would destroy losses.

    Company  Year  Continuity  With the sale   Destroyed
    Mill     2021        100%             0%  100,000.00

    In 2022, the transfer from Mill to Shop would be allowed 0.00, in place of 100,000.00.

    """
  case = mill_covering([("Shop", 2022, 100_000)])
  expect sell_to_cy(case, "Shop", 100) == CommandResult { stdout: harmless }
  expect sell_to_cy(case, "Mill", 100) == CommandResult { exit_code: 1, stdout: harmful }
  for (shares, date) in [(51, "2022-07-01"), (100, "2023-01-01")] {
    expect sell_to_cy(case, "Shop", shares, date) == CommandResult {
      stdout: "Ann's sale of {shares} shares in Shop to Cy on {date} would destroy none of the losses in this case.\n",
    }
  }
}

test "transfers that would be allowed less or more are listed in the report's order"
    with scenarios {
  expected = """
    Ann's sale of 100 shares in Shop to Cy on 2022-07-01 would destroy none of the losses in this case.

    In 2022, the transfer from Mill to Shop would be allowed 0.00, in place of 70,000.00.
    In 2023, the transfer from Mill to Farm would be allowed 80,000.00, in place of 30,000.00.

    """
  case = mill_covering([("Farm", 2023, 80_000), ("Shop", 2022, 70_000)])
  expect sell_to_cy(case, "Shop", 100) == CommandResult { stdout: expected }
}

test "a buyback that makes a group lets a transfer through" with scenarios {
  var case = Case { ..mill_covering([("Shop", 2022, 100_000)]), group_threshold: percent(66) }
  case.companies[0] = company("Mill", [("Ann", 60), ("Ben", 40)])
  buyback = "sale case.json --company Mill --seller Ben --buyer Mill --date 2021-01-01 --shares"
  expected = """
    Ben's sale of 10 shares in Mill to Mill on 2021-01-01 would destroy none of the losses in this case.

    In 2022, the transfer from Mill to Shop would be allowed 100,000.00, in place of 0.00.

    """
  expect run_on(case, "{buyback} 10") == CommandResult { stdout: expected }
  expect run_on(case, "{buyback} 9") == CommandResult {
    stdout: "Ben's sale of 9 shares in Mill to Mill on 2021-01-01 would destroy none of the losses in this case.\n",
  }
}

test "a transfer that's listed twice has two lines" with scenarios {
  expected = """
    Ann's sale of 100 shares in Shop to Cy on 2022-07-01 would destroy none of the losses in this case.

    In 2022, the transfer from Mill to Shop would be allowed 0.00, in place of 60,000.00.
    In 2022, the transfer from Mill to Shop would be allowed 0.00, in place of 40,000.00.

    """
  transfer = GroupTransfer { year: 2022, giver: "Mill", taker: "Shop", amount: 60_000 }
  case = Case { ..mill_covering([("Shop", 2022, 100_000)]), group_transfers: [transfer, transfer] }
  expect sell_to_cy(case, "Shop", 100) == CommandResult { stdout: expected }
}

test "a transfer has no line if only the reason for refusing it would change" with scenarios {
  var case = Case { ..mill_covering([("Shop", 2022, 100_000)]), results: mill_case().results }
  refused = "In 2022, 100,000.00 from Mill to Shop was refused"
  expect run_on(case, "report case.json").stdout
    .ends_with("{refused}: the taker has no more profit.\n")
  expect sell_to_cy(case, "Shop", 100) == CommandResult {
    stdout: "Ann's sale of 100 shares in Shop to Cy on 2022-07-01 would destroy none of the losses in this case.\n",
  }

  case.sales.push(sale("2022-07-01", "Shop", "Ann", "Cy", 100))
  expect run_on(case, "report case.json").stdout
    .ends_with("{refused}: they weren't a group all year.\n")
}

test "transfers are listed after the later sales that would forfeit a loss" with scenarios {
  expected = """
    Ann's sale of 30 shares in Mill to Cy on 2022-07-01 would destroy losses.

    Company  Year  Continuity  With the sale   Destroyed
    Mill     2021         60%            70%  100,000.00
    Without it, 30,000.00 of Mill's 2021 loss is forfeited by Ann's sale of 40 shares in Mill to Ben on 2024-03-01.

    In 2022, the transfer from Mill to Shop would be allowed 0.00, in place of 70,000.00.

    """
  case = Case {
    ..mill_covering([("Shop", 2022, 70_000)]),
    threshold: percent(75),
    sales: [sold("2024-03-01", "Ann", "Ben", 40)],
  }

  expect sell_to_cy(case, "Mill", 30) == CommandResult { exit_code: 1, stdout: expected }
}

test "a profit isn't split for a transfer, even if the whole group is sold" with scenarios {
  expected = """
    Ann's sale of 100 shares in Top to Ben on 2021-12-31 would destroy losses.

    Company  Year  Continuity  With the sale   Destroyed
    Mill     2021        100%             0%  364,000.00

    In 2021, the transfer from Mill to Shop would be allowed 1,000.00, in place of 365,000.00.

    """
  var case = Case { ..mill_covering([("Shop", 2021, 365_000)]), split_years: true }
  case.results[0] = income("Mill", 2021, -365_000)
  case.companies = [
    company("Mill", [("Top", 100)]),
    company("Shop", [("Top", 100)]),
    company("Top", [("Ann", 100)]),
  ]
  proposal = "sale case.json --company Top --seller Ann --buyer Ben --shares 100 --date 2021-12-31"
  expect run_on(case, proposal) == CommandResult { exit_code: 1, stdout: expected }
}

// The cells of each row in a report's table of group transfers.
fn transfer_rows(report: Str) -> List<List<Text>> {
  table = report.cut_text("Allowed\n").1 else panic("the case has group transfers")
  table.lines()
    .filter(row => not row.starts_with("In "))
    .map(row => row.words().map(cell => Text(cell)))
}

test "what sale says of group transfers is what report shows once it's recorded" (
  proposal: Proposal,
) with scenarios {
  (case, proposed) = (proposal.case(), proposal.sale())
  options = "--company {proposed.company} --seller {proposed.seller} --buyer {proposed.buyer}"
  answer =
    run_on(case, "sale case.json {options} --shares {proposed.shares} --date {proposed.date}")
  recorded = run_on(Case { ..case, sales: case.sales + [proposed] }, "report case.json")
  if recorded.exit_code != 0 {
    expect answer == recorded
    return
  }

  var expected = List<Text>()
  with_sale = transfer_rows(recorded.stdout)
  for at, row in transfer_rows(run_on(case, "report case.json").stdout) {
    [year, giver, taker, _, was] = row else panic("a row has five cells")
    now = with_sale[at][4]
    if now == was { continue }
    expected.push(
      "In {year}, the transfer from {giver} to {taker} would be allowed {now}, in place of {was}."
    )
  }

  expect answer.stdout.lines().filter(line => line.starts_with("In ")).map(line => Text(line))
    == expected
}
