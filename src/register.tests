import ./examples { company, sale }

test "a sale moves shares, and a holder who sells out leaves the register" {
  var register = Register.of(company("Mill", [("Ann", 2), ("Ben", 1)]))
  register.record(sale("2020-05-01", "Mill", "Ann", "Cy", 1))
  register.record(sale("2020-05-01", "Mill", "Ben", "Cy", 1))
  expect Map.of_pairs(register.parts())
    == Map.of_pairs([(Text("Ann"), Fraction.ratio(1, 3)), ("Cy", Fraction.ratio(2, 3))])
}

test "nobody sells shares that they don't hold, or sells to themselves" {
  var register = Register.of(company("Mill", [("Ann", 2)]))
  expect register.record(sale("2020-05-01", "Mill", "Ann", "Ben", 3)) fails :oversold(_, 2)
  expect register.record(sale("2020-05-01", "Mill", "Ben", "Ann", 1)) fails :oversold(_, 0)
  expect register.record(sale("2020-05-01", "Mill", "Ann", "Ann", 1)) fails :sale_to_self(_)
  expect register.held_by("Ann") == 2
}

test "a company has at least one share, and no more than can be counted" {
  expect Register.of(company("Mill", [])) fails :no_shares("Mill")
  expect Register.of(company("Mill", [
    ("Ann", Int.max_value()),
    ("Ben", 1),
  ])) fails :too_many_shares("Mill")
}
