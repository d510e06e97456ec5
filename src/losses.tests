import ./days { earliest_date }
import ./examples { day, percent, sale, stakes }

const any_loss: Source = :opened_since(earliest_date)

fn mill(amounts: [(Year, Amount)]) -> Losses {
  var losses = Losses.new("Mill")
  for (year, amount) in amounts {
    losses.add(year, amount, Continuity.new(percent(49), stakes([("Ann", 100)])))
  }

  losses
}

fn Losses.left(self) -> List<Amount> { @by_year.map(loss => loss.available()) }

test "the oldest loss is spent first, to the cent" {
  var losses = mill([(2020, 100), (2021, 50), (2022, 70)])
  var profit = Profit.new("Mill", 2023, 120.01)
  expect losses.deduct_from(edit profit, 1000, any_loss) == 120.01
  expect losses.left() == [0, 29.99, 70] and profit.taxable() == 0
}

test "a loss that's too old for the taker, or later than the profit, is passed over" {
  var losses = mill([(2020, 100), (2021, 50), (2022, 70)])
  var profit = Profit.new("Shop", 2021, 500)
  expect losses.deduct_from(edit profit, 500, :opened_since(day(each("2020-01-02", "2021-01-01"))))
    == 50
  expect losses.left() == [100, 0, 70] and profit.taxable() == 450
}

test "two companies that both ask for a whole loss only share it" {
  var losses = mill([(2020, 100)])
  var shop = Profit.new("Shop", 2020, 70), farm = Profit.new("Farm", 2020, 70)
  expect losses.deduct_from(edit shop, 100, any_loss) == 70
  expect losses.deduct_from(edit farm, 100, any_loss) == 30
  expect losses.by_year[0].uses == [
    Use { company: "Shop", year: 2020, amount: 70 },
    Use { company: "Farm", year: 2020, amount: 30 },
  ]
}

test "a break forfeits just what's unused, for good" {
  var losses = mill([(2020, 100), (2021, 50)])
  var profit = Profit.new("Mill", 2022, 500)
  _ = losses.deduct_from(edit profit, 110, any_loss)
  (ann, ben) = (stakes([("Ann", 100)]), stakes([("Ben", 100)]))
  losses.follow(:sale(sale("2023-05-01", "Mill", "Ann", "Ben", 1)), Shift.new(ann, ben))
  losses.follow(:sale(sale("2023-05-02", "Mill", "Ben", "Ann", 1)), Shift.new(ben, ann))
  expect losses.deduct_from(edit profit, 500, any_loss) == 0
  expect (losses.used(), losses.forfeited(), losses.available()) == (110, 40, 0)
  expect losses.by_year[0].continuity.broken_by is none
}

test "losses too large to add up are refused" {
  expect mill([(2020, Dollars.units(Int.max_value())), (2021, 0.01)]) fails :too_much_loss("Mill")
}
