// What `report` prints.
import server/scenarios { CommandResult }
import ../examples {
  company, deal, mill_case, mill_json, percent, share_split, share_splits_json, sold, split_json,
  takeover_json,
}
import ../facts { Case, ShareSplit, Shares }
import ../main { run_on, run_on_text }

test "the report lists losses and profits by year" with scenarios {
  expected = """
    Continuity threshold: 49%

    Losses of Mill
    Year         Loss       Used  Forfeited  Available  Continuity
    2021   100,000.00  55,000.00  45,000.00       0.00         46%
    2023    50,000.00  12,000.50       0.00  37,999.50         76%
    Total  150,000.00  67,000.50  45,000.00  37,999.50
    The 2021 loss was forfeited by Ben's sale of 80 shares in Holdings to Di on 2024-03-15.

    Profits of Mill
    Year     Profit   Deducted  Taxable
    2022  30,000.00  30,000.00     0.00
    2025  12,000.50  12,000.50     0.00

    Profits of Shop
    Year     Profit   Deducted  Taxable
    2022  25,000.00  25,000.00     0.00

    Group transfers, at 66% common ownership
    Year  Giver  Taker      Asked    Allowed
    2022  Mill   Shop   40,000.00  25,000.00
    In 2022, 15,000.00 from Mill to Shop was refused: the taker has no more profit.

    """
  expect run_on_text(mill_json, "report case.json") == CommandResult { stdout: expected }
}

test "a new issue is a sale of shares that the company held in itself" with scenarios {
  companies = [company("Mill", [("Ann", 100), ("Mill", 900)])]
  kept = mill_case([sold("2022-07-01", "Mill", "Ben", 104)], companies: companies)
  expect run_on(kept, "report case.json").stdout.lines()[4]
    == "2021   100,000.00  0.00       0.00  100,000.00   49.01...%"

  diluted = mill_case([sold("2022-07-01", "Mill", "Ben", 105)], companies: companies)
  expect run_on(diluted, "report case.json").stdout.lines()[4..] == [
    "2021   100,000.00  0.00  100,000.00       0.00   48.78...%",
    "Total  100,000.00  0.00  100,000.00       0.00",
    "The 2021 loss was forfeited by Mill's sale of 105 shares in Mill to Ben on 2022-07-01.",
  ]
}

test "a whole deal is blamed, with the continuity after it" with scenarios {
  expected = """
    Continuity threshold: 75%

    Losses of Mill
    Year         Loss  Used   Forfeited  Available  Continuity
    2021   100,000.00  0.00  100,000.00       0.00         40%
    Total  100,000.00  0.00  100,000.00       0.00
    The 2021 loss was forfeited by the deal Takeover on 2022-07-01.

    """
  expect run_on_text(takeover_json, "report case.json") == CommandResult { stdout: expected }
}

test "a space at the end of a deal's name makes a separate deal" with scenarios {
  owners = mill_case().final_owners
  quarters = owners.map(owner => (owner, Shares(25)))
  sales = deal("Reorg", owners.map(owner => sold("2022-07-01", owner, "Top", 25)))
  var case = mill_case(sales, companies: [company("Mill", quarters), company("Top", quarters)])
  case.threshold = percent(85)
  expect run_on(case, "report case.json").stdout.lines()[4]
    == "2021   100,000.00  0.00       0.00  100,000.00        100%"

  case.sales[3].deal = "Reorg "
  expect run_on(case, "report case.json").stdout.lines()[4..] == [
    "2021   100,000.00  0.00  100,000.00       0.00      81.25%",
    "Total  100,000.00  0.00  100,000.00       0.00",
    "The 2021 loss was forfeited by the deal Reorg on 2022-07-01.",
  ]
}

test "each part of a split year is shown as a loss, by its days" with scenarios {
  expected = """
    Continuity threshold: 49%

    Losses of Mill
    Year                            Loss        Used   Forfeited  Available  Continuity
    2021-01-01 to 2021-06-30  181,000.00        0.00  181,000.00       0.00          0%
    2021-07-01 to 2021-12-31  184,000.00  100,000.00        0.00  84,000.00        100%
    Total                     365,000.00  100,000.00  181,000.00  84,000.00
    The 2021-01-01 to 2021-06-30 loss was forfeited by Ann's sale of 100 shares in Mill to Ben on 2021-07-01.

    Profits of Mill
    Year      Profit    Deducted  Taxable
    2022  100,000.00  100,000.00     0.00

    """
  expect run_on_text(split_json, "report case.json") == CommandResult { stdout: expected }
  expect run_on_text(split_json.replace("true", "false"), "report case.json").stdout.lines()[4]
    == "2021   365,000.00  0.00  365,000.00       0.00          0%"
}

test "share splits aren't listed" with scenarios {
  expected = """
    Continuity threshold: 49%

    Losses of Mill
    Year         Loss  Used  Forfeited   Available  Continuity
    2021   100,000.00  0.00       0.00  100,000.00         50%
    Total  100,000.00  0.00       0.00  100,000.00

    """
  expect run_on_text(share_splits_json, "report case.json") == CommandResult { stdout: expected }
}

test "a sale after a share split is quoted as it was entered" with scenarios {
  sales = [sold("2022-07-01", "Ann", "Ben", 511)]
  case = mill_case(sales, [share_split("2022-03-01", "Mill", 10, 1)])
  expect run_on(case, "report case.json").stdout.ends_with(
    "The 2021 loss was forfeited by Ann's sale of 511 shares in Mill to Ben on 2022-07-01.\n"
  )
}

// Mill's shares split 10 for 1, and then Ann sells 600, which leaves her 40% if that's all.
pub fn ten_for_one_and(others: [ShareSplit]) -> Case {
  splits = [share_split("2022-01-01", "Mill", 10, 1)] + others
  var case = mill_case([sold("2022-07-01", "Ann", "Cy", 600)], splits)
  case.companies.push(company("Shop", [("Ann", 100)]))
  case
}

test "share splits that differ in their date, numbers or company both happen" with scenarios {
  cases: List<(List<ShareSplit>, Text)> = [
    ([], "100,000.00 0.00 40%"),
    ([share_split("2022-01-02", "Mill", 10, 1)], "0.00 100,000.00 94%"),
    ([share_split("2022-01-01", "Mill", 2, 1)], "0.00 100,000.00 70%"),
    ([share_split("2022-01-01", "Mill", 10, 2)], "0.00 100,000.00 88%"),
    ([share_split("2022-01-01", "Shop", 10, 1)], "100,000.00 0.00 40%"),
  ]
  for (others, fate) in cases {
    report = run_on(ten_for_one_and(others), "report case.json").stdout
    expect report.lines()[4].words().list().join(" ") == "2021 100,000.00 0.00 {fate}"
  }
}
