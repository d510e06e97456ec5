import ./examples { company, share_split, sold }

const today: Str = "2020-05-01"

fn Register.after(take self, sales: [Sale]) -> Register {
  @check(sales)
  @record(sales)
  self
}

test "a sale moves shares, and a holder who sells out leaves the register" {
  register = Register.of(company("Mill", [("Ann", 2), ("Ben", 1)]))
    .after([sold(today, "Ann", "Cy", 1)])
    .after([sold(today, "Ben", "Cy", 1)])
  expect register.stakes()
    == Map.of_pairs([(Text("Ann"), Fraction.ratio(1, 3)), ("Cy", Fraction.ratio(2, 3))])
}

test "nobody sells shares that they don't hold, or sells to themselves" {
  register = Register.of(company("Mill", [("Ann", 2)]))
  expect register.after([sold(today, "Ann", "Ben", 3)]) fails :oversold(_, 2)
  expect register.after([sold(today, "Ben", "Ann", 1)]) fails :oversold(_, 0)
  expect register.after([sold(today, "Ann", "Ann", 1)]) fails :sale_to_self(_)
  expect register.held_by("Ann") == 2
}

test "sales at one moment draw only on what each seller held before it" {
  register = Register.of(company("Mill", [("Ann", 2), ("Ben", 1)]))
  swapped = register.after([sold(today, "Ann", "Ben", 2), sold(today, "Ben", "Ann", 1)])
  expect (swapped.held_by("Ann"), swapped.held_by("Ben")) == (1, 2)
  expect register.after([
    sold(today, "Ann", "Ben", 2),
    sold(today, "Ben", "Cy", 2),
  ]) fails :oversold(_, 1)
  expect register.after([
    sold(today, "Ann", "Ben", 2),
    sold(today, "Ann", "Cy", 1),
  ]) fails :oversold(_, 2)
}

test "sales that are too large to add up are refused like any others" {
  most = Int.max_value()
  register = Register.of(company("Mill", [("Ann", most)]))
  expect register.after([
    sold(today, "Ann", "Ben", most),
    sold(today, "Ann", "Cy", most),
  ]) fails :oversold(_, most)
}

test "a company has at least one share, and no more than can be counted" {
  expect Register.of(company("Mill", [])) fails :no_shares("Mill")
  expect Register.of(company("Mill", [
    ("Ann", Int.max_value()),
    ("Ben", 1),
  ])) fails :too_many_shares("Mill")
}

fn Register.split(self, new_shares: Shares, old_shares: Shares) -> Register {
  @after_split(share_split(today, "Mill", new_shares, old_shares))
}

fn Register.stakes(self) -> Map<Text, Fraction> {
  Map.of(@holders(), holder => (holder, @part_of(holder)))
}

test "a split that doesn't divide a holding leaves a fraction, which can't be sold" {
  register = Register.of(company("Mill", [("Ann", 15), ("Ben", 4), ("Cy", 10)])).split(1, 10)
  expect register.holdings == Map.of_pairs([(Text("Ann"), Shares(1)), ("Cy", 1)])
  expect register.fractions
    == Map.of_pairs([(Text("Ann"), Fraction.ratio(1, 2)), ("Ben", Fraction.ratio(2, 5))])
  expect register.after([sold(today, "Ann", "Cy", 2)]) fails :oversold(_, 1)
  expect register.after([sold(today, "Ben", "Cy", 1)]) fails :oversold(_, 0)

  // A later split can make it whole again.
  later = register.after([sold(today, "Ann", "Ben", 1)]).split(10, 1)
  expect later.holdings == Map.of_pairs([(Text("Ann"), Shares(5)), ("Ben", 14), ("Cy", 10)])
  expect later.fractions.is_empty()
}

test "a split is refused, or leaves each holder's part as it was" (
  ann: Shares,
  ben: Shares,
  splits: List<(Shares, Shares)>,
) {
  var register = Register.of(company("Mill", [("Ann", ann / 2 + 1), ("Ben", ben / 4 + 1)]))
  opening = register.stakes()
  for (new_shares, old_shares) in splits {
    register = register.split(new_shares, old_shares) catch :split_too_large(_) { continue }
    expect register.stakes() == opening
  }
}

test "a split may leave any number of shares below 2^63" {
  most = Int.max_value()
  pair = Register.of(company("Mill", [("Ann", 1), ("Ben", 1)]))
  expect pair.split(most, 2).held_by("Ann") == most / 2
  expect pair.split(most / 2 + 1, 1) fails :split_too_large(_)

  // This leaves 2^63 - 1/2, since 2^64 - 1 is a multiple of 3.
  three = Register.of(company("Mill", [("Ann", 3)]))
  expect three.split(6_148_914_691_236_517_205, 2).held_by("Ann") == most

  // Only the result has to fit.
  full = Register.of(company("Mill", [("Ann", most)]))
  expect full.split(most - 1, most).held_by("Ann") == most - 1
  expect full.split(most, most - 1) fails :split_too_large(_)
}
