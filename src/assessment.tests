import ./examples { company, income, percent, sale }
import ./facts { Dollars, Sale }

// Ann owns Mill through Holdings, and owns Newco.
fn mill(results: [(Year, Dollars)], sales: [Sale]) -> Case {
  Case {
    threshold: percent(49),
    final_owners: ["Ann", "Ben"],
    companies: [
      company("Mill", [("Holdings", 100)]),
      company("Holdings", [("Ann", 100)]),
      company("Newco", [("Ann", 100)]),
    ],
    results: results.map(((year, amount)) => income("Mill", year, amount)),
    sales,
  }
}

// What's used, forfeited and available of Mill's losses.
fn totals(case: Case) -> (Dollars, Dollars, Dollars) {
  losses = assess(case).ledger.losses["Mill"]
  (losses.used(), losses.forfeited(), losses.available())
}

fn takeover(date: Str) -> Sale { sale(date, "Holdings", "Ann", "Ben", 52) }

test "a loss is carried forward, and never back" {
  expect totals(mill([(2019, 40), (2020, -100), (2021, 0), (2025, 30)], [])) == (30, 0, 70)
  expect totals(mill([], [])) == (0, 0, 0)
}

test "selling the holding company forfeits what's left" {
  expect totals(mill([(2020, -100), (2021, 30), (2022, 50)], [takeover("2022-06-01")]))
    == (30, 70, 0)
}

test "a move between companies with the same final owner forfeits nothing" {
  moved = sale("2021-06-01", "Mill", "Holdings", "Newco", 100)
  expect totals(mill([(2020, -100)], [moved, takeover("2022-06-01")])) == (0, 0, 100)
}

test "each loss is measured from its own year" {
  sales = [
    sale("2020-06-01", "Holdings", "Ann", "Ben", 30),
    sale("2022-06-01", "Holdings", "Ann", "Ben", 30),
  ]
  expect totals(mill([(2020, -100), (2021, -7)], sales)) == (0, 100, 7)
}

test "buying back restores nothing, even on the same day" {
  back = sale(each("2021-06-01", "2021-09-01"), "Holdings", "Ben", "Ann", 52)
  expect totals(mill([(2020, -100), (2021, 30)], [takeover("2021-06-01"), back])) == (0, 100, 0)
}

test "a buyer on 1 January owns that year's loss, and a buyer the next day doesn't" {
  expect totals(mill([(2020, -100)], [takeover("2020-01-01")])) == (0, 0, 100)
  expect totals(mill([(2020, -100)], [takeover("2020-01-02")])) == (0, 100, 0)
}

test "continuity has to last through the last day of the profit's year" {
  expect totals(mill([(2020, -100), (2021, 30)], [takeover("2021-12-31")])) == (0, 100, 0)
  expect totals(mill([(2020, -100), (2021, 30)], [takeover("2022-01-01")])) == (30, 70, 0)
}

test "facts may be out of order, and ages apart" {
  sales = [
    sale("9999-12-31", "Holdings", "Ben", "Ann", 9),
    sale("0000-01-01", "Holdings", "Ann", "Ben", 9),
  ]
  expect totals(mill([(9999, 30), (0, -100)], sales)) == (30, 0, 70)
}

test "facts that make no sense are refused" {
  expect assess(Case { ..mill([], []), threshold: percent(101) }) fails :threshold_too_high
  expect assess(mill([(2020, -1), (2020, 1)], [])) fails :repeated_result("Mill", 2020)
  expect assess(Case { ..mill([], []), results: [income("Ann", 2020, 1)] }) fails :unknown_company(
    "Ann"
  )
  expect assess(mill([], [takeover("2020-06-01"), takeover("2021-06-01")])) fails :oversold(_, 48)
}
