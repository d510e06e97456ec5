import time { Year }
import ./assessment { assess }
import ./examples { company, income, percent, sale }
import ./facts { Amount, Case, Result, Sale }
import ./rulings { Shortfall }

// Ann owns Mill and Shop through Holdings, and Ben owns Farm.
fn group(results: [Result], transfers: [GroupTransfer], sales: [Sale] = []) -> Case {
  Case {
    threshold: percent(49),
    group_threshold: percent(66),
    final_owners: ["Ann", "Ben"],
    companies: [
      company("Holdings", [("Ann", 100)]),
      company("Mill", [("Holdings", 100)]),
      company("Shop", [("Holdings", 100)]),
      company("Farm", [("Ben", 100)]),
    ],
    results,
    sales,
    group_transfers: transfers,
  }
}

fn from_mill(year: Year, taker: Str, amount: Amount) -> GroupTransfer {
  GroupTransfer { year, giver: "Mill", taker, amount }
}

fn rulings(case: Case) -> List<(Amount, Shortfall?)> {
  assess(case).rulings.map(ruling => (ruling.allowed, ruling.shortfall))
}

// Mill loses 100 in 2020, and offers it to Shop in 2022.
fn offer(sales: [Sale]) -> Case {
  group(
    [income("Mill", 2020, -100), income("Shop", 2022, 500)],
    [from_mill(2022, "Shop", 100)],
    sales,
  )
}

test "a loss that was passed on can't be passed again, or used by its giver" {
  case = group(
    [
      income("Mill", 2020, -100),
      income("Shop", 2020, 70),
      income("Holdings", 2020, 70),
      income("Mill", 2021, 70),
    ],
    [from_mill(2020, "Shop", 70), from_mill(2020, "Holdings", 70)],
  )
  expect rulings(case) == [(70, none), (30, :no_more_losses)]
  expect assess(case).ledger.profits[("Mill", 2021)].deducted == 0
}

test "both companies use their own losses first" {
  case = group(
    [
      income("Mill", 2019, -100),
      income("Shop", 2020, -30),
      income("Mill", 2021, 10),
      income("Shop", 2021, 50),
    ],
    [from_mill(2021, "Shop", 100), from_mill(2021, "Holdings", 1)],
  )
  expect rulings(case) == [(20, :no_more_profit), (0, :no_more_profit)]
  expect assess(case).ledger.losses["Mill"].available() == 70
}

test "a company that joins can take only the losses that arose since" {
  results = [income("Mill", 2020, -100), income("Mill", 2021, -40), income("Farm", 2022, 500)]
  (date, allowed) = each(("2021-01-01", Amount(40)), ("2021-01-02", Amount(0)))
  bought = sale(date, "Farm", "Ben", "Holdings", 100)
  expect rulings(group(results, [from_mill(2022, "Farm", 140)], [bought]))
    == [(allowed, :older_losses)]
}

test "a company that's bought during a loss's year can't take that loss" {
  var case = group(
    [income("Mill", 2021, -100_000), income("Shop", 2022, 60_000)],
    [from_mill(2022, "Shop", 60_000)],
    [sale("2021-07-01", "Shop", "Ben", "Ann", 100)],
  )
  case.companies = [company("Mill", [("Ann", 100)]), company("Shop", [("Ben", 100)])]
  ruling = assess(case).rulings[0]
  expect ruling.allowed == 0
  expect ruling.shortfall?.reason == "the giver's other losses are older than the group"
}

test "exactly the group threshold is enough" {
  expect rulings(offer([sale("2022-12-31", "Shop", "Holdings", "Ben", 34)])) == [(100, none)]

  too_many = offer([sale("2022-12-31", "Shop", "Holdings", "Ben", 35)])
  expect rulings(too_many) == [(0, :not_a_group)]
  expect rulings(Case { ..too_many, group_threshold: none }) == [(100, none)]
}

test "a gap in the group isn't mended by buying back" {
  (year, why) = each((2021, Shortfall.older_losses), (2022, Shortfall.not_a_group))
  sold = sale("{year}-05-01", "Shop", "Holdings", "Ben", 50)
  back = sale("{year}-05-01", "Shop", "Ben", "Holdings", 50)
  expect rulings(offer([sold, back])) == [(0, why)]
}

test "a group that's sold together stays a group, but its losses still need continuity" {
  expect rulings(offer([sale("2021-05-01", "Holdings", "Ann", "Ben", 51)])) == [(100, none)]
  expect rulings(offer([sale("2021-05-01", "Holdings", "Ann", "Ben", 52)]))
    == [(0, :no_more_losses)]
}

test "a transfer that asks for nothing has nothing refused" {
  expect rulings(group([], [from_mill(2020, each("Shop", "Farm"), 0)])) == [(0, none)]
}

test "a group transfer is between two listed companies" {
  expect assess(group([], [from_mill(2020, "Ann", 1)])) fails :unknown_company("Ann")
  expect assess(
    group([], [GroupTransfer { ..from_mill(2020, "Shop", 1), giver: "Ann" }])
  ) fails :unknown_company("Ann")
  expect assess(group([], [from_mill(2020, "Mill", 1)])) fails :transfer_to_self("Mill", 2020)
  expect assess(Case { ..offer([]), group_threshold: percent(101) }) fails :threshold_too_high
}
