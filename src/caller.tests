// Uses the library as another program does, by its name and with none of its private modules.
import tax_losses {
  Case, Cause, Company, Days, Dollars, Fraction, GroupTransfer, Ledger, Losses, Result, Sale,
  ShareSplit, Stakes, assess, destroys_any, forecast, preview,
}
import time { Date }

fn mill() -> Case {
  Case {
    threshold: Fraction.ratio(49, 100),
    final_owners: ["Ann", "Ben"],
    companies: [Company { name: "Mill", shares: Map.of_pairs([("Ann", 100)]) }],
    results: [Result { company: "Mill", year: 2020, income: -100 }],
  }
}

fn to_ben(shares: Int) -> Sale {
  date = Date { year: 2021, month: 6, day: 1 }
  Sale { date, company: "Mill", seller: "Ann", buyer: "Ben", shares }
}

// These two are README.md's example.
fn still_available(case: Case, company: Str) -> Dollars? {
  assess(case).ledger.losses.get(company)?.available()
}

fn is_harmless(case: Case, sale: Sale) -> Bool { not destroys_any(preview(case, sale)) }

test "another program can assess a case, preview a sale and tell why one is refused" {
  expect still_available(mill(), "Mill") == Dollars(100)
  expect is_harmless(mill(), to_ben(51)) and not is_harmless(mill(), to_ben(52))
  expect is_harmless(mill(), to_ben(101)) fails :oversold(_, 100)
}

test "another program can record a deal, and tell that it forfeited a loss" {
  part = Sale { ..to_ben(30), deal: "Takeover" }
  loss = assess(Case { ..mill(), sales: [part, part] }).ledger.losses["Mill"].by_year[0]
  expect loss.continuity.broken_by == Cause.deal("Takeover", part.date)
}

test "another program can split years, and tell a part's days and the date of a use" {
  first = Sale { ..to_ben(100), date: Date { year: 2020, month: 7, day: 1 } }
  back = Sale { ..to_ben(100), seller: "Ben", buyer: "Ann" }
  var case = Case { ..mill(), split_years: true, sales: [first, back] }
  case.results.push(Result { company: "Mill", year: 2021, income: 10 })
  rest = assess(case).ledger.losses["Mill"].by_year[1]
  expect rest.days == Days { first: first.date, last: Date { year: 2020, month: 12, day: 31 } }
  expect rest.uses.map(use => use.before) == [back.date]
}

test "another program can record a share split, and read the shares that it leaves" {
  split = ShareSplit { date: to_ben(1).date, company: "Mill", old_shares: 8, new_shares: 1 }
  case = Case { ..mill(), share_splits: [split] }
  expect is_harmless(case, to_ben(6)) and not is_harmless(case, to_ben(7))
  expect assess(case).share_splits == [split]

  shares = copy assess(case).ownership.registers["Mill"]
  expect shares.held_by("Ann") == 12 and shares.fractions["Ann"] == Fraction.ratio(1, 2)
}

test "another program can tell which group transfers a sale would change" {
  transfer = GroupTransfer { year: 2021, giver: "Mill", taker: "Shop", amount: 70 }
  var case = Case { ..mill(), group_transfers: [transfer] }
  case.companies.push(Company { name: "Shop", shares: Map.of_pairs([("Ann", 100)]) })
  case.results.push(Result { company: "Shop", year: 2021, income: 60 })
  expect forecast(case, to_ben(51)).transfers.is_empty()

  [effect] = forecast(case, to_ben(52)).transfers else panic("the sale ends the group")
  expect effect.with_sale.transfer == transfer
  expect (effect.without_sale.allowed, effect.with_sale.allowed) == (60, 0)
}

// The library's own claims no longer use these names, so only this keeps them compiling.
pub spec fn uses_former_names(ledger: Ledger, losses: Losses, now: Stakes, date: Date) -> Bool {
  ledger.can_follow("Mill", now, [])
    and losses.can_follow(now, [])
    and losses.by_year.all(loss => loss.continuity.can_follow(now, []))
    and losses.are_ready(none, losses, none, date, now)
    and losses.were_split(losses, date, now)
}
