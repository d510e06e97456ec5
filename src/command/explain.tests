// What `explain` prints.
import server/scenarios { CommandResult }
import ../examples {
  company, mill_case, mill_json, share_split, share_splits_json, sold, split_json, takeover_json,
}
import ../facts { Case }
import ../main { refusal, run_on, run_on_text }

test "the working shows each owner's lowest stake, and where each loss went" with scenarios {
  expected = """
    Final owners of Mill
    Owner       Stake
    Ann    3/10 = 30%
    Ben    3/10 = 30%
    Cy     1/10 = 10%
    Di     3/10 = 30%

    The 2021 loss of 100,000.00
    Owner       Opening stake  Lowest stake
    Ann             3/5 = 60%    3/10 = 30%
    Ben            3/10 = 30%     3/50 = 6%
    Cy             1/10 = 10%    1/10 = 10%
    Continuity                  23/50 = 46%
    30,000.00 was used by Mill in 2022.
    25,000.00 was used by Shop in 2022.
    45,000.00 was forfeited by Ben's sale of 80 shares in Holdings to Di on 2024-03-15.

    The 2023 loss of 50,000.00
    Owner       Opening stake  Lowest stake
    Ann            3/10 = 30%    3/10 = 30%
    Ben            3/10 = 30%     3/50 = 6%
    Cy             1/10 = 10%    1/10 = 10%
    Di             3/10 = 30%    3/10 = 30%
    Continuity                  19/25 = 76%
    12,000.50 was used by Mill in 2025.
    37,999.50 is available.

    """
  expect run_on_text(mill_json, "explain case.json Mill") == CommandResult { stdout: expected }
  expect run_on_text(mill_json, "explain case.json Ann") == refusal("Ann isn't a listed company")
}

test "the working blames a whole deal, and shows the continuity after it" with scenarios {
  expect run_on_text(takeover_json, "explain case.json Mill").stdout
    .ends_with("2/5 = 40%\n100,000.00 was forfeited by the deal Takeover on 2022-07-01.\n")
}

test "the working shows each part of a split year as a loss, by its days" with scenarios {
  expected = """
    Final owners of Mill
    Owner       Stake
    Ben    1/1 = 100%

    The 2021-01-01 to 2021-06-30 loss of 181,000.00 (181 of 365 days)
    Owner       Opening stake  Lowest stake
    Ann            1/1 = 100%      0/1 = 0%
    Continuity                     0/1 = 0%
    181,000.00 was forfeited by Ann's sale of 100 shares in Mill to Ben on 2021-07-01.

    The 2021-07-01 to 2021-12-31 loss of 184,000.00 (184 of 365 days)
    Owner       Opening stake  Lowest stake
    Ben            1/1 = 100%    1/1 = 100%
    Continuity                   1/1 = 100%
    100,000.00 was used by Mill in 2022.
    84,000.00 is available.

    """
  expect run_on_text(split_json, "explain case.json Mill") == CommandResult { stdout: expected }
}

test "the working dates a use that was made just before a sale" with scenarios {
  case = mill_case(
    [sold("2022-12-31", "Ann", "Ben", 100)],
    incomes: [(2021, -400_000), (2022, 365_000)],
    split_years: true,
  )
  lines = run_on(case, "explain case.json Mill").stdout.lines().map(line => Text(line))
  expect lines.has("The 2021 loss of 400,000.00")
  expect lines.has("364,000.00 was used by Mill in 2022, before 2022-12-31.")
}

test "the working lists share splits in order of time" with scenarios {
  expected = """
    Final owners of Mill
    Owner       Stake
    Ann     1/2 = 50%
    Ben    3/10 = 30%
    Cy      1/5 = 20%
    Mill's shares were split 3 for 2 on 2022-03-01.
    Mill's shares were consolidated 1 for 5 on 2024-01-01.

    The 2021 loss of 100,000.00
    Owner       Opening stake  Lowest stake
    Ann            1/1 = 100%     1/2 = 50%
    Continuity                    1/2 = 50%
    100,000.00 is available.

    """
  expect run_on_text(share_splits_json, "explain case.json Mill")
    == CommandResult { stdout: expected }
}

test "the working lists only the company's own splits, as they were entered" with scenarios {
  splits = [
    share_split("2022-03-01", "Holdings", 5, 1),
    share_split("2022-03-01", "Holdings", 2000, 4000),
  ]
  case = Case {
    ..mill_case(share_splits: splits),
    companies: [
      company("Mill", [("Holdings", 80), ("Cy", 20)]),
      company("Holdings", [("Ann", 60)]),
    ],
  }

  expect run_on(case, "explain case.json Holdings").stdout.lines()[3..] == [
    "Holdings's shares were split 5 for 1 on 2022-03-01.",
    "Holdings's shares were consolidated 2000 for 4000 on 2022-03-01.",
  ]
  expect run_on(case, "explain case.json Mill")
    == run_on(Case { ..case, share_splits: [] }, "explain case.json Mill")
}
