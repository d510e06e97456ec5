import ./examples { company, deal, income, percent, sale }
import ./facts { Amount, GroupTransfer }

// Mill's 2020 loss has 60% continuity left, and its 2022 loss has all of it.
fn mill() -> Case {
  Case {
    threshold: percent(49),
    final_owners: ["Ann", "Ben", "Cy"],
    companies: [company("Mill", [("Holdings", 100)]), company("Holdings", [("Ann", 100)])],
    results: [income("Mill", 2020, -100), income("Mill", 2021, 30), income("Mill", 2022, -50)],
    sales: [sale("2021-06-01", "Holdings", "Ann", "Ben", 40)],
  }
}

// What would be destroyed of each loss that the sale affects.
fn destroyed(date: Str, seller: Str, buyer: Str, shares: Int) -> List<(Int, Amount)> {
  preview(mill(), sale(date, "Holdings", seller, buyer, shares))
    .map(effect => (Int(effect.with_sale.year), effect.destroyed()))
}

test "one share more can destroy a subsidiary's loss" {
  expect destroyed("2023-06-01", "Ann", "Cy", 11) == [(2020, 0), (2022, 0)]
  expect destroyed("2023-06-01", "Ann", "Cy", 12) == [(2020, 70), (2022, 0)]
  expect destroyed("2023-06-01", "Ann", "Cy", 52) == [(2020, 70), (2022, 50)]
}

test "a seller who came after a loss can't harm it" {
  expect destroyed("2023-06-01", "Ben", "Cy", 40) == [(2022, 0)]
}

test "a sale in the past also destroys what has been used since" {
  expect destroyed("2021-02-01", "Ann", "Cy", 12) == [(2020, 100)]
}

test "a sale destroys a loss even if a later sale would have forfeited it" {
  takeover = sale("2024-06-01", "Mill", "Holdings", "Cy", 100)
  case = Case { ..mill(), sales: mill().sales + [takeover] }
  effects = preview(case, sale("2023-06-01", "Holdings", "Ann", "Cy", 12))
  expect effects.map(effect => (effect.with_sale.year, effect.destroyed())) == [(2020, 70)]
}

// Mill passes its loss to Shop in 2021 if it can, and is taken over in 2022.
fn mill_and_shop(shop_owner: Str) -> Case {
  Case {
    ..mill(),
    companies: [company("Mill", [("Ann", 100)]), company("Shop", [(shop_owner, 100)])],
    results: [income("Mill", 2020, -100), income("Shop", 2021, 70)],
    sales: [sale("2022-06-01", "Mill", "Ann", "Cy", 100)],
    group_transfers: [GroupTransfer { year: 2021, giver: "Mill", taker: "Shop", amount: 70 }],
  }
}

test "a sale in the past that ends a group leaves more for a later sale to forfeit" {
  effects = preview(mill_and_shop("Ann"), sale("2021-06-01", "Shop", "Ann", "Ben", 100))
  expect effects.map(effect => (effect.company, effect.destroyed())) == [("Mill", 70)]
}

test "a sale in the past that makes a group saves a loss, and destroys none" {
  effects = preview(mill_and_shop("Ben"), sale("2019-06-01", "Shop", "Ben", "Ann", 100))
  expect effects.map(effect => (effect.without_sale.forfeited(), effect.with_sale.forfeited()))
    == [(100, 30)]
  expect not destroys_any(effects)
}

test "a loss that's already forfeited isn't blamed on the sale" {
  case = Case { ..mill(), threshold: percent(61) }
  expect not destroys_any(preview(case, sale("2023-06-01", "Holdings", "Ann", "Cy", 12)))
}

test "a sale isn't blamed for what a recorded one just like it did" {
  (shares, is_fatal) = each((5, false), (6, true), (12, false))
  twin = sale("2023-06-01", "Holdings", "Ann", "Cy", shares)
  expect destroys_any(preview(Case { ..mill(), sales: mill().sales + [twin] }, twin)) == is_fatal
}

test "a sale that's impossible, or makes a later one so, is refused" {
  expect destroyed("2023-06-01", "Ann", "Cy", 61) fails :oversold(_, 60)
  expect destroyed("2020-06-01", "Ann", "Cy", 61) fails :oversold(_, 39)
}

test "a proposed sale can't name a deal, or make a later one impossible" {
  part = sale("2024-06-01", "Holdings", "Ann", "Cy", 30)
  case = Case { ..mill(), sales: deal("Exit", [part, part, part]) }
  expect preview(case, sale("2023-06-01", "Holdings", "Ann", "Ben", 11)) fails :oversold(_, 89)

  name = Text(each("Exit", "Other", ""))
  expect preview(case, Sale { ..part, shares: 1, deal: name }) fails :proposed_in_deal(name)
  expect "{Problem.proposed_in_deal(name)}"
    == "a proposed sale stands alone, so it can't be in the deal {name}"
}

test "a sale that closes a circle, or leaves a later deal to close it, is refused" {
  half = sale("2024-06-01", "Holdings", "Ann", "Mill", 50)
  case = Case { ..mill(), sales: deal("Buyback", [half]) }
  expect assess(case) succeeds
  expect preview(
    case,
    sale("2023-06-01", "Holdings", "Ann", "Mill", each(50, 100)),
  ) fails :no_final_owner(_)
}
