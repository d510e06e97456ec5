// What `split_years` does to the year in which the owners change.
import time { Year }
import ./assessment { assess }
import ./examples { company, deal, income, mill_case, percent, sale, sold, stakes }
import ./facts { Amount, Case, Cause, Dollars, GroupTransfer, Income, Sale }
import ./losses { Loss }
import ./rulings { Shortfall }

fn split_case(incomes: [(Year, Income)], sales: [Sale]) -> Case {
  mill_case(sales, incomes: incomes, split_years: true)
}

fn losses(case: Case) -> List<Loss> { assess(case).ledger.losses["Mill"].by_year }

// Each of Mill's losses by its days, with what's used, forfeited and available, and its continuity.
fn rows(case: Case) -> List<(Text, Dollars, Dollars, Dollars, Text)> {
  losses(case).map(loss => {
    ("{loss.days}", loss.used, loss.forfeited(), loss.available(), loss.continuity.kept.percent())
  })
}

fn blamed(case: Case) -> List<Cause?> { losses(case).map(loss => loss.continuity.broken_by) }

test "the rest of a loss opens after all of the day's sales, and can be split again" {
  sales = [
    sold("2024-03-01", "Ann", "Ben", 100),
    sold("2024-03-01", "Ben", "Cy", 100),
    sold("2024-12-31", "Cy", "Ann", 100),
  ]
  case = split_case([(2024, -100_000)], sales)
  expect rows(case) == [
    ("2024-01-01 to 2024-02-29", 0, 16_393.44, 0, "0%"),
    ("2024-03-01 to 2024-12-30", 0, 83_333.33, 0, "0%"),
    ("2024-12-31 to 2024-12-31", 0, 0, 273.23, "100%"),
  ]
  expect blamed(case) == [:sale(sales[0]), :sale(sales[2]), none]
}

test "even a small sale later that day is in the rest's opening stakes" {
  sales = [sold("2021-07-01", "Ann", "Ben", 100), sold("2021-07-01", "Ben", "Cy", 10)]
  rest = losses(split_case([(2021, -365)], sales))[1].continuity
  expect rest.opening == stakes([("Ben", 90), ("Cy", 10)]) and rest.kept == percent(100)
}

test "a loss is split only by a sale that forfeits it in its own year" {
  sales = [sold("2021-07-01", "Ann", "Ben", 40), sold("2022-07-01", "Ann", "Ben", 20)]
  expect rows(split_case([(2021, -365_000)], sales)) == [("2021", 0, 365_000, 0, "40%")]
  expect rows(split_case([(2021, -365_000)], [sold("2021-01-01", "Ann", "Ben", 100)]))
    == [("2021", 0, 0, 365_000, "100%")]
}

test "a deal splits a year as a whole, in every company under the one that's sold" {
  sales = [sale("2021-01-02", "Top", "Ann", "Ben", 60), sale("2021-01-02", "Top", "Ann", "Cy", 30)]
  case = Case {
    ..split_case([(2021, -365)], deal("Exit", sales)),
    companies: [company("Mill", [("Top", 100)]), company("Top", [("Ann", 100)])],
  }

  expect rows(case) == [
    ("2021-01-01 to 2021-01-01", 0, 1, 0, "10%"),
    ("2021-01-02 to 2021-12-31", 0, 0, 364, "100%"),
  ]
  expect blamed(case) == [:deal("Exit", sales[0].date), none]
}

test "a part of 0.00 isn't listed" {
  sales = [sold("2021-07-01", "Ann", "Ben", 100), sold("2021-12-31", "Ben", "Cy", 100)]
  expect rows(split_case([(2021, -0.01)], sales))
    == [("2021-12-31 to 2021-12-31", 0, 0, 0.01, "100%")]
  expect rows(split_case([(2021, -0.02)], sales)) == [
    ("2021-07-01 to 2021-12-30", 0, 0.01, 0, "0%"),
    ("2021-12-31 to 2021-12-31", 0, 0, 0.01, "100%"),
  ]
}

test "the largest loss is split to the cent, in the first year and the last" {
  (year, accrued) = each((0, 9_198_171_566_808_724_506), (9999, 9_198_102_524_425_036_695))
  most = Dollars.units(Int.max_value())
  case = split_case([(year, -most)], [sold("{year.zero_pad(4)}-12-31", "Ann", "Ben", 100)])
  expect losses(case).map(part => part.amount.units) == [accrued, most.units - accrued]
}

fn taxable(case: Case) -> Dollars { assess(case).ledger.profits[("Mill", 2022)].taxable() }

fn taken_over(loss: Amount, date: Str) -> Case {
  split_case([(2021, -loss), (2022, 365_000)], [sold(date, "Ann", "Ben", 100)])
}

test "a loss that's about to be forfeited is first set against the profit so far" {
  late = taken_over(400_000, "2022-12-31")
  expect rows(late) == [("2021", 364_000, 36_000, 0, "0%")] and taxable(late) == 1_000

  early = taken_over(400_000, "2022-01-01")
  expect rows(early) == [("2021", 0, 400_000, 0, "0%")] and taxable(early) == 365_000
  expect losses(early)[0].uses.is_empty()
}

test "a loss that's used up just before a sale isn't forfeited" {
  case = taken_over(100_000, "2022-12-31")
  expect rows(case) == [("2021", 100_000, 0, 0, "100%")] and taxable(case) == 265_000
  expect blamed(case) == [none]
}

test "a second sale finds only the profit that's left, and a survivor waits for the year's end" {
  results: List<(Year, Income)> = [(2020, -200_000), (2021, -200_000), (2022, 365_000)]
  sales = [sold("2021-01-01", "Ann", "Ben", 40), sold("2022-04-01", "Ann", "Cy", 20)]
  both = split_case(results, sales + [sold("2022-10-01", "Ben", "Cy", 40)])
  expect rows(both) == [("2020", 90_000, 110_000, 0, "40%"), ("2021", 183_000, 17_000, 0, "40%")]
  expect taxable(both) == 92_000

  one = split_case(results, sales)
  expect rows(one) == [("2020", 90_000, 110_000, 0, "40%"), ("2021", 200_000, 0, 0, "80%")]
  expect taxable(one) == 75_000
  expect losses(one).map(loss => loss.uses[0].before) == [sales[1].date, none]
}

test "one sale sets several losses against the profit, oldest first" {
  case = split_case(
    [(2019, -50), (2020, -50), (2021, -50), (2022, 365)],
    [sold("2022-03-02", "Ann", "Ben", 100)],
  )
  expect rows(case)
    == [("2019", 50, 0, 0, "100%"), ("2020", 10, 40, 0, "0%"), ("2021", 0, 50, 0, "0%")]
}

test "a group transfer can't rescue a loss that's forfeited during its year" {
  var case = split_case([(2021, -100)], [sold("2022-12-31", "Ann", "Ben", 100)])
  case.companies.push(company("Shop", [("Mill", 100)]))
  case.results.push(income("Shop", 2022, 500))
  case.group_transfers.push(GroupTransfer { year: 2022, giver: "Mill", taker: "Shop", amount: 100 })
  expect rows(case) == [("2021", 0, 100, 0, "0%")]
  expect assess(case).rulings[0].shortfall == :no_more_losses
}

// Mill's 2021 loss is split on 1 July, and it offers Shop all that Shop earns in 2021 and 2022.
fn rulings(shop_owner: Str, shop_sales: [Sale]) -> List<(Amount, Shortfall?)> {
  var case = split_case([(2021, -365_000)], [sold("2021-07-01", "Ann", "Ben", 100)] + shop_sales)
  case.companies.push(company("Shop", [(shop_owner, 100)]))
  for (year, amount) in [(2021, Amount(50_000)), (2022, Amount(300_000))] {
    case.results.push(income("Shop", year, amount))
    case.group_transfers.push(GroupTransfer { year, giver: "Mill", taker: "Shop", amount })
  }

  assess(case).rulings.map(ruling => (ruling.allowed, ruling.shortfall))
}

test "a part passes to a company that's been in the group since it opened, and all year" {
  expect rulings("Ben", []) == [(0, :not_a_group), (184_000, :no_more_losses)]
  expect rulings("Cy", [sale("2021-07-01", "Shop", "Cy", "Ben", 100)])
    == [(0, :not_a_group), (184_000, :no_more_losses)]
  expect rulings("Cy", [sale("2021-07-02", "Shop", "Cy", "Ben", 100)])
    == [(0, :not_a_group), (0, :older_losses)]
}

test "a group that's sold together can pass the rest of the loss in that same year" {
  var case = split_case([(2021, -365)], [sold("2021-07-01", "Ann", "Ben", 100)])
  case.companies.push(company("Shop", [("Mill", 100)]))
  case.results.push(income("Shop", 2021, 500))
  case.group_transfers.push(GroupTransfer { year: 2021, giver: "Mill", taker: "Shop", amount: 365 })
  expect rows(case).map(row => (row.1, row.2)) == [(0, 181), (184, 0)]
}
