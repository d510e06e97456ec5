import ./examples { company, sale }

fn sold(seller: Str, buyer: Str, shares: Shares) -> Sale {
  sale("2020-05-01", "Mill", seller, buyer, shares)
}

test "a sale moves shares, and a holder who sells out leaves the register" {
  register = Register.of(company("Mill", [("Ann", 2), ("Ben", 1)]))
    .after([sold("Ann", "Cy", 1)])
    .after([sold("Ben", "Cy", 1)])
  expect Map.of_pairs(register.parts())
    == Map.of_pairs([(Text("Ann"), Fraction.ratio(1, 3)), ("Cy", Fraction.ratio(2, 3))])
}

test "nobody sells shares that they don't hold, or sells to themselves" {
  register = Register.of(company("Mill", [("Ann", 2)]))
  expect register.after([sold("Ann", "Ben", 3)]) fails :oversold(_, 2)
  expect register.after([sold("Ben", "Ann", 1)]) fails :oversold(_, 0)
  expect register.after([sold("Ann", "Ann", 1)]) fails :sale_to_self(_)
  expect register.held_by("Ann") == 2
}

test "sales at one moment draw only on what each seller held before it" {
  register = Register.of(company("Mill", [("Ann", 2), ("Ben", 1)]))
  swapped = register.after([sold("Ann", "Ben", 2), sold("Ben", "Ann", 1)])
  expect (swapped.held_by("Ann"), swapped.held_by("Ben")) == (1, 2)
  expect register.after([sold("Ann", "Ben", 2), sold("Ben", "Cy", 2)]) fails :oversold(_, 1)
  expect register.after([sold("Ann", "Ben", 2), sold("Ann", "Cy", 1)]) fails :oversold(_, 2)
}

test "sales that are too large to add up are refused like any others" {
  most = Int.max_value()
  register = Register.of(company("Mill", [("Ann", most)]))
  expect register.after([sold("Ann", "Ben", most), sold("Ann", "Cy", most)]) fails :oversold(
    _, most,
  )
}

test "a company has at least one share, and no more than can be counted" {
  expect Register.of(company("Mill", [])) fails :no_shares("Mill")
  expect Register.of(company("Mill", [
    ("Ann", Int.max_value()),
    ("Ben", 1),
  ])) fails :too_many_shares("Mill")
}
