import ./assessment { assess }
import ./examples { company, day, deal, income, mill_case, percent, sale, sold }
import ./facts { Case, Company, Dollars, GroupTransfer, Shares }

const today: Str = "2022-07-01"

fn held_by(holder: Str, name: Str) -> Company { company(name, [(holder, 100)]) }

fn unmarked(case: Case) -> Case {
  Case { ..case, sales: case.sales.map(one => Sale { ..one, deal: none }) }
}

// What's used, forfeited and available of Mill's loss, and its continuity.
fn figures(case: Case) -> (Dollars, Dollars, Dollars, Text) {
  loss = assess(case).ledger.losses["Mill"].by_year[0]
  (loss.used, loss.forfeited(), loss.available(), loss.continuity.kept.percent())
}

fn blamed(case: Case) -> Cause? {
  assess(case).ledger.losses["Mill"].by_year[0].continuity.broken_by
}

test "owners who move their shares into their own holding company in one deal forfeit nothing" {
  owners = mill_case().final_owners
  quarters = owners.map(owner => (owner, Shares(25)))
  var case = mill_case(
    deal("Reorg", owners.map(owner => sold(today, owner, "Holdings", 25))),
    companies: [company("Mill", quarters), company("Holdings", quarters)],
  )
  case.threshold = percent(66)
  case.results.push(income("Mill", 2023, 60_000))
  expect figures(case) == (60_000, 0, 40_000, "100%")
  expect figures(unmarked(case)) == (0, 100_000, 0, "62.5%")
}

// Shop earns 60,000 in 2022, and asks for as much of Mill's loss.
fn with_transfer(case: Case) -> Case {
  Case {
    ..case,
    group_threshold: percent(66),
    results: case.results + [income("Shop", 2022, 60_000)],
    group_transfers: [GroupTransfer { year: 2022, giver: "Mill", taker: "Shop", amount: 60_000 }],
  }
}

test "a deal that changes nobody's stake does no harm, even at a threshold of 100%" {
  halves: List<(Text, Shares)> = [("Ann", 50), ("Ben", 50)]
  var case = with_transfer(
    mill_case(
      deal("Reorg", [sold(today, "Ann", "Holdings", 50), sold(today, "Ben", "Holdings", 50)]),
      companies: [company("Mill", halves), company("Shop", halves), company("Holdings", halves)],
    )
  )
  case.threshold = percent(100)
  case.group_threshold = percent(100)
  expect figures(case) == (60_000, 0, 40_000, "100%")
  expect assess(unmarked(case)).rulings[0].shortfall == :not_a_group
}

test "two companies that are sold alike in one deal stay a group" {
  sales = deal("Both", [sold(today, "Ann", "Ben", 40), sale(today, "Shop", "Ann", "Ben", 40)])
  case =
    with_transfer(mill_case(sales, companies: [held_by("Ann", "Mill"), held_by("Ann", "Shop")]))
  expect assess(case).rulings[0].allowed == 60_000
  expect figures(case) == (60_000, 0, 40_000, "60%")
  expect assess(unmarked(case)).rulings[0].allowed == 0
}

// Ann sells 30 in the deal Split, buys 60, and sells 30 in the deal that's named.
fn split(name: Str) -> Case {
  part = [sold(today, "Ann", "Ben", 30)]
  back = sold(today, "Ben", "Ann", 60)
  mill_case(deal("Split", part) + [back] + deal(name, part))
}

test "a whole deal happens where its first sale is listed" {
  expect figures(split("Split")) == (0, 100_000, 0, "40%")
  expect blamed(split("Split")) == Cause.deal("Split", day(today))
}

test "names that differ at all are different deals" {
  expect assess(split(each("split", "Split ", " "))) fails :oversold(_, 30)
}

test "a deal may have just one sale" {
  case = mill_case(deal("Alone", [sold(today, "Ann", "Ben", 52)]))
  expect blamed(case) == Cause.deal("Alone", day(today))
}

test "a circle with no final owner is refused after a deal, but not partway through it" {
  sales = deal("Flip", [sold(today, "Ann", "Shop", 100), sale(today, "Shop", "Mill", "Ann", 100)])
  case = mill_case(sales, companies: [held_by("Ann", "Mill"), held_by("Mill", "Shop")])
  expect figures(case) == (0, 0, 100_000, "100%")
  expect assess(unmarked(case)) fails :no_final_owner(_)
  expect assess(Case { ..case, sales: sales[..1] }) fails :no_final_owner(_)
}

fn loop_with(second: Sale) -> Case {
  mill_case(deal("Loop", [sold(today, "Ann", "Ben", 60), second]))
}

test "a deal has a name and one date, and sells only what was held before it" {
  expect assess(loop_with(sold(today, "Ben", "Ann", 60))) fails :oversold(_, 0)
  expect assess(loop_with(sold(today, "Ann", "Cy", 60))) fails :oversold(_, 100)
  expect assess(loop_with(sold(today, "Ann", "Cy", 40))) succeeds

  late = sold("2022-07-02", "Ann", "Cy", 10)
  expect assess(loop_with(late)) fails :deal_on_two_dates("Loop", _, _)
  expect assess(mill_case(deal("", [late]))) fails :unnamed_deal(_)
}
