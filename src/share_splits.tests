// What `share_splits` does to the sales around it, and to the losses.
import json
import ./assessment { assess }
import ./examples { company, deal, income, mill_case, percent, sale, share_split, sold, stakes }
import ./facts { Case, Cause, Dollars, GroupTransfer, Sale, ShareSplit, Shares }
import ./proposal { preview }

fn split(date: Str, new_shares: Shares, old_shares: Shares) -> ShareSplit {
  share_split(date, "Mill", new_shares, old_shares)
}

// What's available of Mill's one loss, its continuity, and what forfeited it.
fn fate(case: Case) -> (Dollars, Text, Cause?) {
  [loss] = assess(case).ledger.losses["Mill"].by_year else panic("Mill has one loss")
  (loss.available(), loss.continuity.kept.percent(), loss.continuity.broken_by)
}

fn ten_for_one(sales: [Sale]) -> Case { mill_case(sales, [split("2022-03-01", 10, 1)]) }

test "a sale after a split counts the new shares" {
  expect fate(ten_for_one([sold("2022-07-01", "Ann", "Ben", 510)])) == (100_000, "49%", none)

  more = sold("2022-07-01", "Ann", "Ben", 511)
  expect fate(ten_for_one([more])) == (0, "48.9%", :sale(more))
}

test "a split comes before its own day's sales, and after the day before's" {
  expect fate(ten_for_one([sold("2022-03-01", "Ann", "Ben", 60)])) == (100_000, "94%", none)

  sooner = sold("2022-02-28", "Ann", "Ben", 60)
  expect fate(ten_for_one([sooner])) == (0, "40%", :sale(sooner))
}

test "splits happen in order of time, however they're listed" {
  case = mill_case(
    [
      sold("2022-01-10", "Ann", "Ben", 20),
      sold("2023-05-01", "Ann", "Cy", 30),
      sold("2024-06-01", "Ann", "Ben", 3),
    ],
    [split("2024-01-01", 1, 5), split("2022-03-01", 3, 2)],
  )
  expect fate(case) == (100_000, "50%", none)
  expect assess(case).ownership.stakes["Mill"] == stakes([("Ann", 50), ("Ben", 30), ("Cy", 20)])
}

test "one day's splits happen as listed, and each must leave few enough shares" {
  up = split("2022-03-01", 100_000_000_000_000_000, 1)
  down = split("2022-03-01", 1, 100)
  expect assess(mill_case(share_splits: [down, up])).ownership.registers["Mill"].held_by("Ann")
    == up.new_shares
  expect assess(mill_case(share_splits: [up, down])) fails :split_too_large(up)
}

test "a split of a holding company leaves the shares that it holds alone" {
  sales = [
    sale("2022-07-01", "Holdings", "Ann", "Cy", 250),
    sold("2022-07-01", "Holdings", "Cy", 40),
  ]
  case = Case {
    ..mill_case(deal("Exit", sales), [share_split("2022-03-01", "Holdings", 5, 1)]),
    companies: [
      company("Mill", [("Holdings", 80), ("Cy", 20)]),
      company("Holdings", [("Ann", 60), ("Ben", 40)]),
    ],
  }

  expect fate(case) == (0, "40%", :deal("Exit", sales[0].date))
}

test "a share split doesn't split a year, but the sale after it does" {
  case = Case {
    ..mill_case([sold("2021-07-01", "Ann", "Ben", 200)], [split("2021-03-01", 2, 1)]),
    split_years: true,
    results: [income("Mill", 2021, -365_000)],
  }

  parts = assess(case).ledger.losses["Mill"].by_year
  expect parts.map(part => ("{part.days}", part.amount, part.forfeited(), part.available())) == [
    ("2021-01-01 to 2021-06-30", 181_000, 181_000, 0),
    ("2021-07-01 to 2021-12-31", 184_000, 0, 184_000),
  ]
}

test "nobody sells shares that a consolidation took away, alone or in a deal" {
  splits = [split("2022-03-01", 1, 10)]
  expect assess(mill_case([sold("2022-07-01", "Ann", "Ben", 11)], splits)) fails :oversold(_, 10)

  six = sold("2022-03-01", "Ann", "Ben", 6)
  expect assess(mill_case(deal("Exit", [six, six]), splits)) fails :oversold(_, 10)
}

test "a split must be of a listed company, and have two different numbers" {
  name = Text(each("Shop", "Ann"))
  expect assess(mill_case(share_splits: [
    share_split("2022-03-01", name, 2, 1),
  ])) fails :unknown_company(name)
  expect assess(mill_case(share_splits: [split("2022-03-01", 2, 2)])) fails :one_for_one(_)
}

test "no loss is saved or forfeited by rounding a holding that a split doesn't divide" {
  // Ann is left with 4.9 of the 10 shares, or else with 5.9 or 5.8, of which she sells one.
  tenth = [split("2022-03-01", 1, 10)]
  expect fate(mill_case([sold("2022-01-10", "Ann", "Ben", 51)], tenth)) == (100_000, "49%", none)

  last = sold("2022-07-01", "Ann", "Ben", 1)
  expect fate(mill_case([sold("2022-01-10", "Ann", "Ben", 41), last], tenth))
    == (100_000, "49%", none)
  expect fate(mill_case([sold("2022-01-10", "Ann", "Ben", 42), last], tenth))
    == (0, "48%", :sale(last))
}

test "a company that's left with only a fraction of a share is still looked through" {
  exit = sale("2022-07-01", "Holdings", "Ann", "Ben", 1)
  case = Case {
    ..mill_case([exit], [split("2022-03-01", 1, 100)]),
    companies: [company("Mill", [("Holdings", 60), ("Cy", 40)]), company("Holdings", [("Ann", 1)])],
  }

  expect fate(case) == (0, "40%", :sale(exit))
}

test "a split in the middle of a year doesn't interrupt a group" {
  var case = Case {
    ..mill_case(share_splits: [split("2022-03-01", 1, 7)]),
    threshold: percent(100),
  }

  case.companies.push(company("Shop", [("Mill", 1)]))
  case.results.push(income("Shop", 2022, 500))
  case.group_transfers.push(GroupTransfer { year: 2022, giver: "Mill", taker: "Shop", amount: 500 })
  expect fate(case) == (99_500, "100%", none)
}

test "a proposed sale may leave holdings that a later consolidation doesn't divide" {
  case = mill_case([sold("2022-07-01", "Ann", "Ben", 5)], [split("2022-03-01", 1, 10)])
  [effect] = preview(case, sold("2022-02-28", "Ann", "Cy", 1)) else panic("Mill has one loss")
  expect effect.with_sale.continuity.kept == percent(49) and effect.destroyed() == 0
  expect preview(case, sold("2022-02-28", "Ann", "Cy", 51)) fails :oversold(_, 4)
}

// Each Bool picks one of two companies, dates, new numbers and old numbers.
test "a case is refused just when two of its splits are alike in every way" (
  picks: List<(Bool, Bool, Bool, Bool)>,
) {
  splits = picks.map(
    ((in_shop, is_later, is_larger, is_from_more)) => share_split(
      if is_later { "2022-03-02" } else { "2022-03-01" },
      if in_shop { "Shop" } else { "Mill" },
      if is_larger { 4 } else { 2 },
      if is_from_more { 6 } else { 3 },
    )
  )
  var case = mill_case(share_splits: splits)
  case.companies.push(company("Shop", [("Ann", 100)]))
  if Set.of(picks).size == picks.size {
    expect assess(case).share_splits.size == picks.size
  } else {
    expect assess(case) fails :repeated_split(_)
  }
}

// Ann's 15 shares and Ben's 5 are consolidated 1 for 10, and later Cy buys them all.
const fractions: Str = embed "../examples/fractions.json"

test "unsold fractions keep a loss alive, and undoing the split for a day sells them" {
  case = json.decode_strict<Case>(fractions)
  expect fate(case) == (0, "0%", :deal("Takeover", case.sales[0].date))
  expect assess(case).ownership.registers["Mill"].held_by("Cy") == 2

  whole_share = sold("2022-07-01", "Ann", "Cy", 1)
  expect fate(Case { ..case, share_splits: case.share_splits[..1], sales: [whole_share] })
    == (100_000, "50%", none)
}
