// What `sale` says of losses, and the options that it takes.
import server/scenarios { CommandResult }
import ../examples {
  company, deal, mill_case, mill_json, percent, share_split, sold, split_json, takeover_json,
}
import ../facts { Case }
import ../main { refusal, run_on, run_on_text }

fn propose(seller: Str, shares: Int, date: Str = "2026-02-01") -> CommandResult {
  run_on_text(
    mill_json,
    "sale case.json --company Holdings --seller {seller} --buyer Cy --shares {shares} --date {date}",
  )
}

test "a proposed sale's exit code says whether it would destroy a loss" with scenarios {
  harmful = """
    Ann's sale of 91 shares in Holdings to Cy on 2026-02-01 would destroy losses.

    Company  Year  Continuity  With the sale  Destroyed
    Mill     2023         76%          48.7%  37,999.50

    """
  harmless = "Ben's sale of 80 shares in Holdings to Cy on 2026-02-01 would destroy none of the losses in this case.\n"
  expect propose("Ann", 91) == CommandResult { exit_code: 1, stdout: harmful }
  expect propose("Ann", 90).exit_code == 0
  expect propose("Ben", 80) == CommandResult { stdout: harmless }
  expect propose("Ann", 0).exit_code == 2
  expect propose("Eve", 1) == refusal("Eve isn't a listed final owner or company")
}

test "a proposed sale's option can't be given twice, even with the same value" with scenarios {
  case = mill_case(companies: [company("Mill", [("Ann", 60), ("Ben", 40)])])
  proposal = "sale case.json --company Mill --date 2022-07-01 --seller Ann --buyer Cy --shares 60"
  alone = run_on(case, proposal)
  expect alone.exit_code == 1 and alone.stdout.ends_with("40%  100,000.00\n")
  for (added, option) in [
    ("--seller Ben --buyer Cy --shares 40", "--seller"),
    ("--buyer Cy", "--buyer"),
    ("--shares=60", "--shares"),
    ("--date 2022-07-01", "--date"),
    ("--company Mill", "--company"),
  ] {
    answer = run_on(case, "{proposal} {added}")
    expect answer.exit_code == 2 and answer.stdout == ""
    expect answer.stderr.contains("{option} was given twice")
  }
}

test "a sale isn't cleared because a later one would forfeit the same loss" with scenarios {
  expected = """
    Ann's sale of 80 shares in Holdings to Cy on 2023-06-01 would destroy losses.

    Company  Year  Continuity  With the sale  Destroyed
    Mill     2021         46%            46%  45,000.00
    Mill     2023         76%            52%       0.00
    Without it, 45,000.00 of Mill's 2021 loss is forfeited by Ben's sale of 80 shares in Holdings to Di on 2024-03-15.

    """
  expect propose("Ann", 80, "2023-06-01") == CommandResult { exit_code: 1, stdout: expected }
}

test "a proposed sale is compared with a whole deal" with scenarios {
  verdict = """
    Cy's sale of 40 shares in Mill to Di on 2022-06-01 would destroy losses.

    Company  Year  Continuity  With the sale   Destroyed
    Mill     2021         40%            60%  100,000.00
    Without it, 100,000.00 of Mill's 2021 loss is forfeited by the deal Takeover on 2022-07-01.

    """
  proposal = "sale case.json --company Mill --seller Cy --buyer Di --shares 40 --date"
  expect run_on_text(takeover_json, "{proposal} 2022-06-01")
    == CommandResult { exit_code: 1, stdout: verdict }

  // On the deal's own day, the sale comes after it, and finds nothing left to destroy.
  expect run_on_text(takeover_json, "{proposal} 2022-07-01").exit_code == 0
}

test "a proposed sale has one row for a year that's split" with scenarios {
  sooner = """
    Ann's sale of 30 shares in Mill to Cy on 2021-04-01 would destroy losses.

    Company  Year  Continuity  With the sale  Destroyed
    Mill     2021        100%            30%  90,000.00
    Without it, 181,000.00 of Mill's 2021-01-01 to 2021-06-30 loss is forfeited by Ann's sale of 20 shares in Mill to Ben on 2021-07-01.

    """
  later = """
    Ben's sale of 60 shares in Mill to Cy on 2023-01-01 would destroy losses.

    Company  Year  Continuity  With the sale  Destroyed
    Mill     2021        100%            40%  84,000.00

    """
  case = mill_case(
    [sold("2021-02-01", "Ann", "Ben", 40), sold("2021-07-01", "Ann", "Ben", 20)],
    incomes: [(2021, -365_000)],
    split_years: true,
  )
  to_cy = "--company Mill --buyer Cy"
  expect run_on(case, "sale case.json {to_cy} --seller Ann --shares 30 --date 2021-04-01")
    == CommandResult { exit_code: 1, stdout: sooner }
  expect run_on_text(
    split_json,
    "sale case.json {to_cy} --seller Ben --shares 60 --date 2023-01-01",
  ) == CommandResult { exit_code: 1, stdout: later }
}

test "a proposed sale destroys only what the profit before it doesn't use" with scenarios {
  harmful = """
    Ann's sale of 100 shares in Mill to Ben on 2022-04-10 would destroy losses.

    Company  Year  Continuity  With the sale  Destroyed
    Mill     2021        100%             0%   1,000.00

    """
  harmless = "Ann's sale of 100 shares in Mill to Ben on 2022-04-11 would destroy none of the losses in this case.\n"
  proposal = "sale case.json --company Mill --seller Ann --buyer Ben --shares 100 --date"
  case = mill_case(incomes: [(2021, -100_000), (2022, 365_000)], split_years: true)
  expect run_on(case, "{proposal} 2022-04-10") == CommandResult { exit_code: 1, stdout: harmful }
  expect run_on(case, "{proposal} 2022-04-11") == CommandResult { stdout: harmless }
}

test "a proposed sale is compared with each later sale that forfeits a part" with scenarios {
  expected = """
    Ben's sale of 30 shares in Mill to Cy on 2021-04-01 would destroy losses.

    Company  Year  Continuity  With the sale  Destroyed
    Mill     2021         60%            70%      59.00
    Without it, 150.00 of Mill's 2021-02-01 to 2021-06-30 loss is forfeited by the deal Exit on 2021-07-01.
    Without it, 184.00 of Mill's 2021-07-01 to 2021-12-31 loss is forfeited by Ben's sale of 40 shares in Mill to Ann on 2022-01-01.

    """
  sales = [sold("2021-02-01", "Ann", "Ben", 100), sold("2022-01-01", "Ben", "Ann", 40)]
    + deal("Exit", [sold("2021-07-01", "Ben", "Ann", 30)])
  case = Case {
    ..mill_case(sales, incomes: [(2021, -365)], split_years: true),
    threshold: percent(75),
  }

  expect run_on(
    case,
    "sale case.json --company Mill --seller Ben --buyer Cy --shares 30 --date 2021-04-01",
  ) == CommandResult { exit_code: 1, stdout: expected }
}

test "a proposed sale counts the shares as they are on its date" with scenarios {
  case = mill_case(share_splits: [share_split("2022-03-01", "Mill", 10, 1)])
  proposal = "sale case.json --company Mill --seller Ann --buyer Ben --shares"
  for (options, row, exit_code) in [
    ("600 --date 2022-03-01", "Mill 2021 100% 40% 100,000.00", 1),
    ("60 --date 2022-03-01", "Mill 2021 100% 94% 0.00", 0),
    ("60 --date 2022-02-28", "Mill 2021 100% 40% 100,000.00", 1),
  ] {
    answer = run_on(case, "{proposal} {options}")
    expect answer.exit_code == exit_code
      and answer.stdout.lines()[3].words().list().join(" ") == row
  }

  expect run_on(case, "{proposal} 600 --date 2022-02-28") == refusal(
    "Ann's sale of 600 shares in Mill to Ben on 2022-02-28 is more than the 100 that the seller then holds"
  )
}
