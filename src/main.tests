// These tests run the real command on a simulated machine.
import time { Year }
import server/scenarios { CommandResult, run_command, write_file }
import ./examples { company, deal, income, mill_case, percent, sale, share_split }
import ./facts { Amount, GroupTransfer, ShareSplit }
import ./model { Proposal }

const example: Str = embed "../examples/mill.json"

fn with_example(scene: fn()) {
  scenarios.run(main, autostart: false, files: [("mill.json", example)], scene)
}

// Reports on the example with one piece of it replaced.
fn report_with(piece: Str, replacement: Str) -> CommandResult {
  write_file("changed.json", example.replace(piece, replacement))
  run_command("report changed.json")
}

fn refusal(message: Str) -> CommandResult {
  CommandResult { exit_code: 2, stderr: "losses: {message}\n" }
}

test "the report lists losses and profits by year" with scenarios {
  expected = """
    Continuity threshold: 49%

    Losses of Mill
    Year         Loss       Used  Forfeited  Available  Continuity
    2021   100,000.00  55,000.00  45,000.00       0.00         46%
    2023    50,000.00  12,000.50       0.00  37,999.50         76%
    Total  150,000.00  67,000.50  45,000.00  37,999.50
    The 2021 loss was forfeited by Ben's sale of 80 shares in Holdings to Di on 2024-03-15.

    Profits of Mill
    Year     Profit   Deducted  Taxable
    2022  30,000.00  30,000.00     0.00
    2025  12,000.50  12,000.50     0.00

    Profits of Shop
    Year     Profit   Deducted  Taxable
    2022  25,000.00  25,000.00     0.00

    Group transfers, at 66% common ownership
    Year  Giver  Taker      Asked    Allowed
    2022  Mill   Shop   40,000.00  25,000.00
    In 2022, 15,000.00 from Mill to Shop was refused: the taker has no more profit.

    """
  with_example(() => {
    expect run_command("report mill.json") == CommandResult { stdout: expected }
  })
}

test "a case that can't be trusted gets a reason, and no figures" with scenarios {
  with_example(() => {
    expect run_command("report other.json") == refusal(`"other.json": no such file or folder`)
    expect report_with("49%", "49")
      == refusal(`"threshold": must be a percentage such as "49%" or a fraction such as "2/3"`)
    expect report_with("12000.50", "1.005")
      == refusal(`"results[3].income": must have at most 2 digits after the point`)
    expect report_with("12000.50", "-92233720368547758.08")
      == refusal(`"results[3].income": is too large a loss`)
    expect report_with(`"Holdings": 90`, `"holdings": 90`)
      == refusal("holdings isn't a listed final owner or company")
    expect report_with(`"Ann": 200`, `"Ann": 99`) == refusal(
      "Ann's sale of 100 shares in Holdings to Di on 2022-07-01 is more than the 99 that the seller then holds"
    )

    // To skip a misspelled list of sales would keep forfeited losses alive.
    expect report_with(`"sales"`, `"sale"`).exit_code == 2

    // To keep either of a holder's two entries would change everyone's stake.
    repeated = report_with(`"Ann": 200`, `"Ann": 200, "Ann": 300`)
    expect repeated.exit_code == 2 and repeated.stderr.contains("appears twice")
  })
}

test "facts that make no sense are refused with the name that's at fault" with scenarios {
  most = Int.max_value()
  with_example(() => {
    expect report_with("66%", "101%") == refusal("a threshold can't be above 100%")
    expect report_with("2023", "2021") == refusal("Mill has two results for 2021")
    expect report_with(`"Di"`, `"Shop"`)
      == refusal("Shop is listed twice among the final owners and companies")
    expect report_with(`"Holdings": 100`, "") == refusal("Shop has no shares")
    expect report_with(": 200", ": {most}") == refusal("Holdings has too many shares to count")
    expect report_with(`"Holdings": 100`, `"Shop": 100`)
      == refusal("Shop is held only by a circle of companies with no final owner")
    expect report_with(`"seller": "Ann"`, `"seller": "Di"`) == refusal(
      "Di's sale of 100 shares in Holdings to Di on 2022-07-01 has the same seller and buyer"
    )
    expect report_with(`"taker": "Shop"`, `"taker": "Mill"`)
      == refusal("Mill has a group transfer to itself in 2022")
    expect report_with("-100000", "-{most / 100}")
      == refusal("Mill's losses are too large to add up")
  })
}

test "a name can't add a line to the report" with scenarios {
  with_example(() => {
    expect report_with(`"Mill"`, `"Mill\nTotal"`).stdout.lines().has("Losses of Mill\u{FFFD}Total")

    _ = report_with(`"Ann"`, `"Ann\nContinuity"`)
    working = run_command("explain changed.json Mill").stdout
    expect working.contains("Ann\u{FFFD}Continuity") and not working.contains("Ann\n")
  })
}

fn propose(seller: Str, shares: Int, date: Str = "2026-02-01") -> CommandResult {
  run_command(
    "sale mill.json --company Holdings --seller {seller} --buyer Cy --shares {shares} --date {date}"
  )
}

test "a proposed sale's exit code says whether it would destroy a loss" with scenarios {
  harmful = """
    Ann's sale of 91 shares in Holdings to Cy on 2026-02-01 would destroy losses.

    Company  Year  Continuity  With the sale  Destroyed
    Mill     2023         76%          48.7%  37,999.50

    """
  harmless = "Ben's sale of 80 shares in Holdings to Cy on 2026-02-01 would destroy none of the losses in this case.\n"
  with_example(() => {
    expect propose("Ann", 91) == CommandResult { exit_code: 1, stdout: harmful }
    expect propose("Ann", 90).exit_code == 0
    expect propose("Ben", 80) == CommandResult { stdout: harmless }
    expect propose("Ann", 0).exit_code == 2
    expect propose("Eve", 1) == refusal("Eve isn't a listed final owner or company")
  })
}

test "a sale isn't cleared because a later one would forfeit the same loss" with scenarios {
  expected = """
    Ann's sale of 80 shares in Holdings to Cy on 2023-06-01 would destroy losses.

    Company  Year  Continuity  With the sale  Destroyed
    Mill     2021         46%            46%  45,000.00
    Mill     2023         76%            52%       0.00
    Without it, 45,000.00 of Mill's 2021 loss is forfeited by Ben's sale of 80 shares in Holdings to Di on 2024-03-15.

    """
  with_example(() => {
    expect propose("Ann", 80, "2023-06-01") == CommandResult { exit_code: 1, stdout: expected }
  })
}

test "the working shows each owner's lowest stake, and where each loss went" with scenarios {
  expected = """
    Final owners of Mill
    Owner       Stake
    Ann    3/10 = 30%
    Ben    3/10 = 30%
    Cy     1/10 = 10%
    Di     3/10 = 30%

    The 2021 loss of 100,000.00
    Owner       Opening stake  Lowest stake
    Ann             3/5 = 60%    3/10 = 30%
    Ben            3/10 = 30%     3/50 = 6%
    Cy             1/10 = 10%    1/10 = 10%
    Continuity                  23/50 = 46%
    30,000.00 was used by Mill in 2022.
    25,000.00 was used by Shop in 2022.
    45,000.00 was forfeited by Ben's sale of 80 shares in Holdings to Di on 2024-03-15.

    The 2023 loss of 50,000.00
    Owner       Opening stake  Lowest stake
    Ann            3/10 = 30%    3/10 = 30%
    Ben            3/10 = 30%     3/50 = 6%
    Cy             1/10 = 10%    1/10 = 10%
    Di             3/10 = 30%    3/10 = 30%
    Continuity                  19/25 = 76%
    12,000.50 was used by Mill in 2025.
    37,999.50 is available.

    """
  with_example(() => {
    expect run_command("explain mill.json Mill") == CommandResult { stdout: expected }
    expect run_command("explain mill.json Ann") == refusal("Ann isn't a listed company")
  })
}

// Ann and Ben each sell all their shares to Di, in one deal.
const takeover: Str = embed "../examples/takeover.json"

fn with_takeover(scene: fn()) {
  scenarios.run(main, autostart: false, files: [("takeover.json", takeover)], scene)
}

test "every command blames a whole deal, and shows the continuity after it" with scenarios {
  report = """
    Continuity threshold: 75%

    Losses of Mill
    Year         Loss  Used   Forfeited  Available  Continuity
    2021   100,000.00  0.00  100,000.00       0.00         40%
    Total  100,000.00  0.00  100,000.00       0.00
    The 2021 loss was forfeited by the deal Takeover on 2022-07-01.

    """
  verdict = """
    Cy's sale of 40 shares in Mill to Di on 2022-06-01 would destroy losses.

    Company  Year  Continuity  With the sale   Destroyed
    Mill     2021         40%            60%  100,000.00
    Without it, 100,000.00 of Mill's 2021 loss is forfeited by the deal Takeover on 2022-07-01.

    """
  proposal = "sale takeover.json --company Mill --seller Cy --buyer Di --shares 40 --date"
  with_takeover(() => {
    expect run_command("report takeover.json") == CommandResult { stdout: report }
    expect run_command("explain takeover.json Mill").stdout
      .ends_with("2/5 = 40%\n100,000.00 was forfeited by the deal Takeover on 2022-07-01.\n")
    expect run_command("{proposal} 2022-06-01") == CommandResult { exit_code: 1, stdout: verdict }

    // On the deal's own day, the sale comes after it, and finds nothing left to destroy.
    expect run_command("{proposal} 2022-07-01").exit_code == 0
  })
}

// Reports on a case where Ann holds all of Mill, and in one deal sells 60 to Ben, beside this sale.
fn report_deal(
  name: Str,
  seller: Str,
  buyer: Str,
  shares: Int,
  date: Str = "2022-07-01",
) -> CommandResult {
  sales = [sale("2022-07-01", "Mill", "Ann", "Ben", 60), sale(date, "Mill", seller, buyer, shares)]
  case = Case {
    threshold: percent(49),
    final_owners: ["Ann", "Ben", "Cy", "Di"],
    companies: [company("Mill", [("Ann", 100)])],
    results: [income("Mill", 2021, -100_000)],
    sales: deal(name, sales),
  }

  write_file("deal.json", json.encode(case))
  run_command("report deal.json")
}

test "a deal that's impossible is refused by its name" with scenarios {
  with_example(() => {
    expect report_deal("Loop", "Ben", "Ann", 60)
      == refusal("in the deal Loop, Ben sells more shares in Mill than the 0 held before it")
    expect report_deal("Loop", "Ann", "Cy", 60)
      == refusal("in the deal Loop, Ann sells more shares in Mill than the 100 held before it")
    expect report_deal("Loop", "Ann", "Cy", 10, "2022-07-02")
      == refusal("the deal Loop has sales on both 2022-07-01 and 2022-07-02")
    expect report_deal("Loop", "Ann", "Ann", 1) == refusal(
      "in the deal Loop, Ann's sale of 1 share in Mill to Ann on 2022-07-01 has the same seller and buyer"
    )
    expect report_deal("", "Ann", "Cy", 10) == refusal(
      "Ann's sale of 60 shares in Mill to Ben on 2022-07-01 is in a deal with an empty name"
    )
  })
}

test "a deal's name can't add a line to a report or an error" with scenarios {
  with_example(() => {
    expect report_deal("A\nTotal", "Ann", "Cy", 10).stdout.contains("the deal A\u{FFFD}Total on")
    expect report_deal("A\nTotal", "Ann", "Cy", 60).stderr.lines().size == 1
  })
}

// Mill loses 365,000 in 2021 and earns 100,000 in 2022. Ann sells all of it to Ben on 2021-07-01.
const split: Str = embed "../examples/split.json"

fn with_split(scene: fn()) {
  scenarios.run(main, autostart: false, files: [("split.json", split)], scene)
}

test "each part of a split year is shown as a loss, by its days" with scenarios {
  report = """
    Continuity threshold: 49%

    Losses of Mill
    Year                            Loss        Used   Forfeited  Available  Continuity
    2021-01-01 to 2021-06-30  181,000.00        0.00  181,000.00       0.00          0%
    2021-07-01 to 2021-12-31  184,000.00  100,000.00        0.00  84,000.00        100%
    Total                     365,000.00  100,000.00  181,000.00  84,000.00
    The 2021-01-01 to 2021-06-30 loss was forfeited by Ann's sale of 100 shares in Mill to Ben on 2021-07-01.

    Profits of Mill
    Year      Profit    Deducted  Taxable
    2022  100,000.00  100,000.00     0.00

    """
  working = """
    Final owners of Mill
    Owner       Stake
    Ben    1/1 = 100%

    The 2021-01-01 to 2021-06-30 loss of 181,000.00 (181 of 365 days)
    Owner       Opening stake  Lowest stake
    Ann            1/1 = 100%      0/1 = 0%
    Continuity                     0/1 = 0%
    181,000.00 was forfeited by Ann's sale of 100 shares in Mill to Ben on 2021-07-01.

    The 2021-07-01 to 2021-12-31 loss of 184,000.00 (184 of 365 days)
    Owner       Opening stake  Lowest stake
    Ben            1/1 = 100%    1/1 = 100%
    Continuity                   1/1 = 100%
    100,000.00 was used by Mill in 2022.
    84,000.00 is available.

    """
  with_split(() => {
    expect run_command("report split.json") == CommandResult { stdout: report }
    expect run_command("explain split.json Mill") == CommandResult { stdout: working }

    write_file("whole.json", split.replace("true", "false"))
    expect run_command("report whole.json").stdout.lines()[4]
      == "2021   365,000.00  0.00  365,000.00       0.00          0%"
  })
}

test "a proposed sale has one row for a year that's split" with scenarios {
  sooner = """
    Ann's sale of 30 shares in Mill to Cy on 2021-04-01 would destroy losses.

    Company  Year  Continuity  With the sale  Destroyed
    Mill     2021        100%            30%  90,000.00
    Without it, 181,000.00 of Mill's 2021-01-01 to 2021-06-30 loss is forfeited by Ann's sale of 20 shares in Mill to Ben on 2021-07-01.

    """
  later = """
    Ben's sale of 60 shares in Mill to Cy on 2023-01-01 would destroy losses.

    Company  Year  Continuity  With the sale  Destroyed
    Mill     2021        100%            40%  84,000.00

    """
  case = mill_case(
    [sale("2021-02-01", "Mill", "Ann", "Ben", 40), sale("2021-07-01", "Mill", "Ann", "Ben", 20)],
    incomes: [(2021, -365_000)],
    split_years: true,
  )
  to_cy = "--company Mill --buyer Cy"
  with_split(() => {
    write_file("two.json", json.encode(case))
    expect run_command("sale two.json {to_cy} --seller Ann --shares 30 --date 2021-04-01")
      == CommandResult { exit_code: 1, stdout: sooner }
    expect run_command("sale split.json {to_cy} --seller Ben --shares 60 --date 2023-01-01")
      == CommandResult { exit_code: 1, stdout: later }
  })
}

test "the working dates a use that was made just before a sale" with scenarios {
  case = mill_case(
    [sale("2022-12-31", "Mill", "Ann", "Ben", 100)],
    incomes: [(2021, -400_000), (2022, 365_000)],
    split_years: true,
  )
  with_split(() => {
    write_file("late.json", json.encode(case))
    lines = run_command("explain late.json Mill").stdout.lines().map(line => Text(line))
    expect lines.has("The 2021 loss of 400,000.00")
    expect lines.has("364,000.00 was used by Mill in 2022, before 2022-12-31.")
  })
}

test "a proposed sale destroys only what the profit before it doesn't use" with scenarios {
  harmful = """
    Ann's sale of 100 shares in Mill to Ben on 2022-04-10 would destroy losses.

    Company  Year  Continuity  With the sale  Destroyed
    Mill     2021        100%             0%   1,000.00

    """
  harmless = "Ann's sale of 100 shares in Mill to Ben on 2022-04-11 would destroy none of the losses in this case.\n"
  proposal = "sale kept.json --company Mill --seller Ann --buyer Ben --shares 100 --date"
  with_split(() => {
    write_file(
      "kept.json",
      json.encode(mill_case(incomes: [(2021, -100_000), (2022, 365_000)], split_years: true)),
    )
    expect run_command("{proposal} 2022-04-10") == CommandResult { exit_code: 1, stdout: harmful }
    expect run_command("{proposal} 2022-04-11") == CommandResult { stdout: harmless }
  })
}

test "a proposed sale is compared with each later sale that forfeits a part" with scenarios {
  expected = """
    Ben's sale of 30 shares in Mill to Cy on 2021-04-01 would destroy losses.

    Company  Year  Continuity  With the sale  Destroyed
    Mill     2021         60%            70%      59.00
    Without it, 150.00 of Mill's 2021-02-01 to 2021-06-30 loss is forfeited by the deal Exit on 2021-07-01.
    Without it, 184.00 of Mill's 2021-07-01 to 2021-12-31 loss is forfeited by Ben's sale of 40 shares in Mill to Ann on 2022-01-01.

    """
  sales = [
    sale("2021-02-01", "Mill", "Ann", "Ben", 100),
    sale("2022-01-01", "Mill", "Ben", "Ann", 40),
  ] + deal("Exit", [sale("2021-07-01", "Mill", "Ben", "Ann", 30)])
  case = Case {
    ..mill_case(sales, incomes: [(2021, -365)], split_years: true),
    threshold: percent(75),
  }

  with_split(() => {
    write_file("three.json", json.encode(case))
    expect run_command(
      "sale three.json --company Mill --seller Ben --buyer Cy --shares 30 --date 2021-04-01"
    ) == CommandResult { exit_code: 1, stdout: expected }
  })
}

// Mill's shares split 3 for 2, and are later consolidated 1 for 5. It lists them the other way
// round.
const share_splits: Str = embed "../examples/share_splits.json"

fn with_share_splits(scene: fn()) {
  scenarios.run(main, autostart: false, files: [("splits.json", share_splits)], scene)
}

// Runs a command on a case, which it calls case.json.
fn run_on(case: Case, command: Str) -> CommandResult {
  write_file("case.json", json.encode(case))
  run_command(command)
}

test "the working lists share splits in order of time, and the report doesn't" with scenarios {
  working = """
    Final owners of Mill
    Owner       Stake
    Ann     1/2 = 50%
    Ben    3/10 = 30%
    Cy      1/5 = 20%
    Mill's shares were split 3 for 2 on 2022-03-01.
    Mill's shares were consolidated 1 for 5 on 2024-01-01.

    The 2021 loss of 100,000.00
    Owner       Opening stake  Lowest stake
    Ann            1/1 = 100%     1/2 = 50%
    Continuity                    1/2 = 50%
    100,000.00 is available.

    """
  report = """
    Continuity threshold: 49%

    Losses of Mill
    Year         Loss  Used  Forfeited   Available  Continuity
    2021   100,000.00  0.00       0.00  100,000.00         50%
    Total  100,000.00  0.00       0.00  100,000.00

    """
  with_share_splits(() => {
    expect run_command("explain splits.json Mill") == CommandResult { stdout: working }
    expect run_command("report splits.json") == CommandResult { stdout: report }
  })
}

test "the working lists only the company's own splits, as they were entered" with scenarios {
  splits = [
    share_split("2022-03-01", "Holdings", 5, 1),
    share_split("2022-03-01", "Holdings", 2000, 4000),
  ]
  case = Case {
    ..mill_case(share_splits: splits),
    companies: [
      company("Mill", [("Holdings", 80), ("Cy", 20)]),
      company("Holdings", [("Ann", 60)]),
    ],
  }

  with_share_splits(() => {
    expect run_on(case, "explain case.json Holdings").stdout.lines()[3..] == [
      "Holdings's shares were split 5 for 1 on 2022-03-01.",
      "Holdings's shares were consolidated 2000 for 4000 on 2022-03-01.",
    ]
    expect run_on(case, "explain case.json Mill")
      == run_on(Case { ..case, share_splits: [] }, "explain case.json Mill")
  })
}

test "a sale after a share split is quoted as it was entered" with scenarios {
  sales = [sale("2022-07-01", "Mill", "Ann", "Ben", 511)]
  case = mill_case(sales, [share_split("2022-03-01", "Mill", 10, 1)])
  with_share_splits(() => {
    expect run_on(case, "report case.json").stdout.ends_with(
      "The 2021 loss was forfeited by Ann's sale of 511 shares in Mill to Ben on 2022-07-01.\n"
    )
  })
}

test "a proposed sale counts the shares as they are on its date" with scenarios {
  case = mill_case(share_splits: [share_split("2022-03-01", "Mill", 10, 1)])
  proposal = "sale case.json --company Mill --seller Ann --buyer Ben --shares"
  with_share_splits(() => {
    for (sold, row, exit_code) in [
      ("600 --date 2022-03-01", "Mill 2021 100% 40% 100,000.00", 1),
      ("60 --date 2022-03-01", "Mill 2021 100% 94% 0.00", 0),
      ("60 --date 2022-02-28", "Mill 2021 100% 40% 100,000.00", 1),
    ] {
      answer = run_on(case, "{proposal} {sold}")
      expect answer.exit_code == exit_code
        and answer.stdout.lines()[3].words().list().join(" ") == row
    }

    expect run_on(case, "{proposal} 600 --date 2022-02-28") == refusal(
      "Ann's sale of 600 shares in Mill to Ben on 2022-02-28 is more than the 100 that the seller then holds"
    )
  })
}

// Reports on a case with one split, after which Ann sells 11 shares.
fn report_split(name: Str, new_shares: Shares, old_shares: Shares) -> CommandResult {
  sales = [sale("2022-07-01", "Mill", "Ann", "Ben", 11)]
  splits = [share_split("2022-03-01", name, new_shares, old_shares)]
  run_on(mill_case(sales, splits), "report case.json")
}

test "a share split that's impossible, or makes a sale so, is refused" with scenarios {
  with_share_splits(() => {
    expect report_split("Mill", 1, 10) == refusal(
      "Ann's sale of 11 shares in Mill to Ben on 2022-07-01 is more than the 10 that the seller then holds"
    )
    expect report_split("Shop", 2, 1) == refusal("Shop isn't a listed company")
    expect report_split("Mill", 2, 2) == refusal(
      "Mill's shares were split 2 for 2 on 2022-03-01, but a split's two numbers must differ"
    )
    expect report_split("Mill", 100_000_000_000_000_000, 1) == refusal(
      "Mill's shares were split 100000000000000000 for 1 on 2022-03-01, which leaves too many shares to count"
    )

    write_file("zero.json", share_splits.replace(`"new_shares": 1`, `"new_shares": 0`))
    expect run_command("report zero.json")
      == refusal(`"share_splits[0].new_shares": must be at least 1`)
    write_file("zero.json", share_splits.replace(`"old_shares": 2`, `"old_shares": 0`))
    expect run_command("report zero.json")
      == refusal(`"share_splits[1].old_shares": must be at least 1`)
  })
}

test "a company's name can't add a line beside its share splits" {
  name = "Mill\nAnn"
  case = Case {
    ..mill_case(share_splits: [share_split("2022-03-01", name, 2, 1)]),
    results: [],
    companies: [company(name, [("Ann", 1)])],
  }

  expect reports.working(assess(case), name).lines()[3..]
    == ["Mill\u{FFFD}Ann's shares were split 2 for 1 on 2022-03-01."]
}

test "the help describes every command" with scenarios {
  expected = """
    usage: losses COMMAND
    Decides which of a company's tax losses survive its changes of ownership.
      report CASE           list the losses used, forfeited and available
      explain CASE COMPANY  show a company's final owners and their lowest stakes
      sale CASE             say whether a share sale would destroy a loss, and exit with 1 if so
      -h, --help

    """
  with_example(() => {
    expect run_command("--help") == CommandResult { stdout: expected }
    expect run_command("sale --help").stdout.lines()[1]
      == "say whether a share sale would destroy a loss, and exit with 1 if so"
  })
}

test "a proposed sale's option can't be given twice, even with the same value" with scenarios {
  case = Case { ..mill_case(), companies: [company("Mill", [("Ann", 60), ("Ben", 40)])] }
  proposal = "sale case.json --company Mill --date 2022-07-01 --seller Ann --buyer Cy --shares 60"
  with_example(() => {
    alone = run_on(case, proposal)
    expect alone.exit_code == 1 and alone.stdout.ends_with("40%  100,000.00\n")
    for (added, option) in [
      ("--seller Ben --buyer Cy --shares 40", "--seller"),
      ("--buyer Cy", "--buyer"),
      ("--shares=60", "--shares"),
      ("--date 2022-07-01", "--date"),
      ("--company Mill", "--company"),
    ] {
      answer = run_on(case, "{proposal} {added}")
      expect answer.exit_code == 2 and answer.stdout == ""
      expect answer.stderr.contains("{option} was given twice")
    }
  })
}

// Ann also owns Shop and Farm. Each profit is to be covered in full by a transfer from Mill.
fn mill_covering(profits: [(Text, Year, Amount)]) -> Case {
  var case = mill_case()
  for (taker, year, amount) in profits {
    case.companies.push(company(taker, [("Ann", 100)]))
    case.results.push(income(taker, year, amount))
    case.group_transfers.push(GroupTransfer { year, giver: "Mill", taker, amount })
  }

  case
}

fn sell_to_cy(case: Case, name: Str, shares: Int, date: Str = "2022-07-01") -> CommandResult {
  run_on(
    case,
    "sale case.json --company {name} --seller Ann --buyer Cy --shares {shares} --date {date}",
  )
}

test "a proposed sale says which group transfer it would undo" with scenarios {
  harmless = """
    Ann's sale of 100 shares in Shop to Cy on 2022-07-01 would destroy none of the losses in this case.

    In 2022, the transfer from Mill to Shop would be allowed 0.00, in place of 100,000.00.

    """
  harmful = """
    Ann's sale of 100 shares in Mill to Cy on 2022-07-01 would destroy losses.

    Company  Year  Continuity  With the sale   Destroyed
    Mill     2021        100%             0%  100,000.00

    In 2022, the transfer from Mill to Shop would be allowed 0.00, in place of 100,000.00.

    """
  case = mill_covering([("Shop", 2022, 100_000)])
  with_example(() => {
    expect sell_to_cy(case, "Shop", 100) == CommandResult { stdout: harmless }
    expect sell_to_cy(case, "Mill", 100) == CommandResult { exit_code: 1, stdout: harmful }
    for (shares, date) in [(51, "2022-07-01"), (100, "2023-01-01")] {
      expect sell_to_cy(case, "Shop", shares, date) == CommandResult {
        stdout: "Ann's sale of {shares} shares in Shop to Cy on {date} would destroy none of the losses in this case.\n",
      }
    }
  })
}

test "transfers that would be allowed less or more are listed in the report's order"
    with scenarios {
  expected = """
    Ann's sale of 100 shares in Shop to Cy on 2022-07-01 would destroy none of the losses in this case.

    In 2022, the transfer from Mill to Shop would be allowed 0.00, in place of 70,000.00.
    In 2023, the transfer from Mill to Farm would be allowed 80,000.00, in place of 30,000.00.

    """
  case = mill_covering([("Farm", 2023, 80_000), ("Shop", 2022, 70_000)])
  with_example(() => {
    expect sell_to_cy(case, "Shop", 100) == CommandResult { stdout: expected }
  })
}

// The cells of each row in a report's table of group transfers.
fn transfer_rows(report: Str) -> List<List<Text>> {
  table = report.cut_text("Allowed\n").1 else panic("the case has group transfers")
  table.lines()
    .filter(row => not row.starts_with("In "))
    .map(row => row.words().map(cell => Text(cell)))
}

test "what sale says of group transfers is what report shows once it's recorded" (
  proposal: Proposal,
) with scenarios {
  (case, sold) = (proposal.case(), proposal.sale())
  options = "--company {sold.company} --seller {sold.seller} --buyer {sold.buyer}"
  with_example(() => {
    answer = run_on(case, "sale case.json {options} --shares {sold.shares} --date {sold.date}")
    recorded = run_on(Case { ..case, sales: case.sales + [sold] }, "report case.json")
    if recorded.exit_code != 0 {
      expect answer == recorded
      return
    }

    var expected = List<Text>()
    with_sale = transfer_rows(recorded.stdout)
    for at, row in transfer_rows(run_on(case, "report case.json").stdout) {
      [year, giver, taker, _, was] = row else panic("a row has five cells")
      now = with_sale[at][4]
      if now == was { continue }
      expected.push(
        "In {year}, the transfer from {giver} to {taker} would be allowed {now}, in place of {was}."
      )
    }

    expect answer.stdout.lines().filter(line => line.starts_with("In ")).map(line => Text(line))
      == expected
  })
}

test "a company's name can't add a line beside a transfer that would change" {
  name = "Shop\nIn 2022"
  sold = sale("2022-07-01", name, "Ann", "Cy", 100)
  expect reports.verdict(sold, forecast(mill_covering([(name, 2022, 1)]), sold)).lines().size == 3
}

// Mill's shares split 10 for 1, and then Ann sells 600, which leaves her 40% if that's all.
fn ten_for_one_and(others: [ShareSplit]) -> Case {
  splits = [share_split("2022-01-01", "Mill", 10, 1)] + others
  var case = mill_case([sale("2022-07-01", "Mill", "Ann", "Cy", 600)], splits)
  case.companies.push(company("Shop", [("Ann", 100)]))
  case
}

test "every command refuses a share split that's listed twice" with scenarios {
  again = share_split("2022-01-01", "Mill", 10, 1)
  between = share_split("2022-01-01", "Mill", 1, 2)
  proposal = "sale case.json --company Mill --seller Ann --buyer Ben --shares 1 --date 2023-01-01"
  with_example(() => {
    for case in [ten_for_one_and([again]), ten_for_one_and([between, again])] {
      for command in [Text("report case.json"), "explain case.json Mill", proposal] {
        expect run_on(case, command)
          == refusal("Mill's shares were split 10 for 1 on 2022-01-01, but that's listed twice")
      }
    }
  })
}

test "share splits that differ in their date, numbers or company both happen" with scenarios {
  cases: List<(List<ShareSplit>, Text)> = [
    ([], "100,000.00 0.00 40%"),
    ([share_split("2022-01-02", "Mill", 10, 1)], "0.00 100,000.00 94%"),
    ([share_split("2022-01-01", "Mill", 2, 1)], "0.00 100,000.00 70%"),
    ([share_split("2022-01-01", "Mill", 10, 2)], "0.00 100,000.00 88%"),
    ([share_split("2022-01-01", "Shop", 10, 1)], "100,000.00 0.00 40%"),
  ]
  with_example(() => {
    for (others, fate) in cases {
      report = run_on(ten_for_one_and(others), "report case.json").stdout
      expect report.lines()[4].words().list().join(" ") == "2021 100,000.00 0.00 {fate}"
    }
  })
}
