// The errors for a case that makes no sense.
import server/scenarios { CommandResult }
import ../examples { deal, mill_case, mill_json, percent, share_split, share_splits_json, sold }
import ../facts { Shares }
import ../main { refusal, run_on, run_on_text }
import ./report { ten_for_one_and }

// Reports on the example with one piece of it replaced.
pub fn report_with(piece: Str, replacement: Str, example: Str = mill_json) -> CommandResult {
  run_on_text(example.replace(piece, replacement), "report case.json")
}

test "a case that can't be trusted gets a reason, and no figures" with scenarios {
  expect report_with("49%", "49")
    == refusal(`"threshold": must be a percentage such as "49%" or a fraction such as "2/3"`)
  expect report_with("12000.50", "1.005")
    == refusal(`"results[3].income": must have at most 2 digits after the point`)
  expect report_with("12000.50", "-92233720368547758.08")
    == refusal(`"results[3].income": is too large a loss`)
  expect report_with(`"Holdings": 90`, `"holdings": 90`)
    == refusal("holdings isn't a listed final owner or company")
  expect report_with(`"Ann": 200`, `"Ann": 99`) == refusal(
    "Ann's sale of 100 shares in Holdings to Di on 2022-07-01 is more than the 99 that the seller then holds"
  )

  // To skip a misspelled list of sales would keep forfeited losses alive.
  expect report_with(`"sales"`, `"sale"`).exit_code == 2

  // To keep either of a holder's two entries would change everyone's stake.
  repeated = report_with(`"Ann": 200`, `"Ann": 200, "Ann": 300`)
  expect repeated.exit_code == 2 and repeated.stderr.contains("appears twice")
}

test "facts that make no sense are refused with the name that's at fault" with scenarios {
  most = Int.max_value()
  expect report_with("66%", "101%") == refusal("a threshold can't be above 100%")
  expect report_with("2023", "2021") == refusal("Mill has two results for 2021")
  expect report_with(`"Di"`, `"Shop"`)
    == refusal("Shop is listed twice among the final owners and companies")
  expect report_with(`"Holdings": 100`, "") == refusal("Shop has no shares")
  expect report_with(": 200", ": {most}") == refusal("Holdings has too many shares to count")
  expect report_with(`"Holdings": 100`, `"Shop": 100`)
    == refusal("Shop is held only by a circle of companies with no final owner")
  expect report_with(`"seller": "Ann"`, `"seller": "Di"`) == refusal(
    "Di's sale of 100 shares in Holdings to Di on 2022-07-01 has the same seller and buyer"
  )
  expect report_with(`"taker": "Shop"`, `"taker": "Mill"`)
    == refusal("Mill has a group transfer to itself in 2022")
  expect report_with("-100000", "-{most / 100}") == refusal("Mill's losses are too large to add up")
}

test "several mistakes are named one at a time, in a fixed order" with scenarios {
  split = share_split("2022-01-01", "Mill", 10, 1)
  sales = [sold("2020-07-01", "Ann", "Ben", 101)]
  var case = mill_case(sales, [split, split], incomes: [(2021, -100_000), (2021, -100_000)])
  case.threshold = percent(101)
  expect run_on(case, "report case.json") == refusal("a threshold can't be above 100%")

  case.threshold = percent(49)
  expect run_on(case, "report case.json")
    == refusal("Mill's shares were split 10 for 1 on 2022-01-01, but that's listed twice")

  case.share_splits = [split]
  expect run_on(case, "report case.json") == refusal("Mill has two results for 2021")

  case.results.truncate(1)
  expect run_on(case, "report case.json") == refusal(
    "Ann's sale of 101 shares in Mill to Ben on 2020-07-01 is more than the 100 that the seller then holds"
  )
}

// Reports on a case where Ann holds all of Mill, and in one deal sells 60 to Ben, beside this sale.
pub fn report_deal(
  name: Str,
  seller: Str,
  buyer: Str,
  shares: Int,
  date: Str = "2022-07-01",
) -> CommandResult {
  sales = [sold("2022-07-01", "Ann", "Ben", 60), sold(date, seller, buyer, shares)]
  run_on(mill_case(deal(name, sales)), "report case.json")
}

test "a deal that's impossible is refused by its name" with scenarios {
  expect report_deal("Loop", "Ben", "Ann", 60)
    == refusal("in the deal Loop, Ben sells more shares in Mill than the 0 held before it")
  expect report_deal("Loop", "Ann", "Cy", 60)
    == refusal("in the deal Loop, Ann sells more shares in Mill than the 100 held before it")
  expect report_deal("Loop", "Ann", "Cy", 10, "2022-07-02")
    == refusal("the deal Loop has sales on both 2022-07-01 and 2022-07-02")
  expect report_deal("Loop", "Ann", "Ann", 1) == refusal(
    "in the deal Loop, Ann's sale of 1 share in Mill to Ann on 2022-07-01 has the same seller and buyer"
  )
  expect report_deal("", "Ann", "Cy", 10) == refusal(
    "Ann's sale of 60 shares in Mill to Ben on 2022-07-01 is in a deal with an empty name"
  )
}

// Reports on a case with one split, after which Ann sells 11 shares.
fn report_split(name: Str, new_shares: Shares, old_shares: Shares) -> CommandResult {
  sales = [sold("2022-07-01", "Ann", "Ben", 11)]
  splits = [share_split("2022-03-01", name, new_shares, old_shares)]
  run_on(mill_case(sales, splits), "report case.json")
}

test "a share split that's impossible, or makes a sale so, is refused" with scenarios {
  expect report_split("Mill", 1, 10) == refusal(
    "Ann's sale of 11 shares in Mill to Ben on 2022-07-01 is more than the 10 that the seller then holds"
  )
  expect report_split("Shop", 2, 1) == refusal("Shop isn't a listed company")
  expect report_split("Mill", 2, 2) == refusal(
    "Mill's shares were split 2 for 2 on 2022-03-01, but a split's two numbers must differ"
  )
  expect report_split("Mill", 100_000_000_000_000_000, 1) == refusal(
    "Mill's shares were split 100000000000000000 for 1 on 2022-03-01, which leaves too many shares to count"
  )

  expect report_with(`"new_shares": 1`, `"new_shares": 0`, share_splits_json)
    == refusal(`"share_splits[0].new_shares": must be at least 1`)
  expect report_with(`"old_shares": 2`, `"old_shares": 0`, share_splits_json)
    == refusal(`"share_splits[1].old_shares": must be at least 1`)
}

test "every command refuses a share split that's listed twice" with scenarios {
  again = share_split("2022-01-01", "Mill", 10, 1)
  between = share_split("2022-01-01", "Mill", 1, 2)
  proposal = "sale case.json --company Mill --seller Ann --buyer Ben --shares 1 --date 2023-01-01"
  for case in [ten_for_one_and([again]), ten_for_one_and([between, again])] {
    for command in [Text("report case.json"), "explain case.json Mill", proposal] {
      expect run_on(case, command)
        == refusal("Mill's shares were split 10 for 1 on 2022-01-01, but that's listed twice")
    }
  }
}
