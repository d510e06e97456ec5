// What difference a share sale would make to the losses and the group transfers in a case.
import time { Year }
import ./assessment { assess }
import ./facts { Amount, Case, Cause, Dollars, Sale }
import ./losses { Loss, Losses }
import ./problem { Problem }
import ./rulings { Ruling }

// One company's loss of one year as it stands at the end of the case, without the sale and with it.
// A loss that isn't split is its own only part.
pub data Effect {
  sale: Sale,
  company: Text,
  without_sale: Loss,  // The last part.
  with_sale: Loss,     // The part that the sale forfeits, or else the last.
  parts_without_sale: List<Loss>,
  parts_with_sale: List<Loss>,
}

// All that the sale itself forfeits, even if a later one would have, or if it's more, all the extra
// that ends up forfeited. One that's dated in the past can also lead to less, which destroys
// nothing.
pub fn Effect.destroyed(self) -> Amount {
  spec by_the_sale =
    forfeited_by(@sale, @parts_with_sale) - forfeited_by(@sale, @parts_without_sale)
  spec in_all = total_forfeited(@parts_with_sale) - total_forfeited(@parts_without_sale)

  claim result == max(max(by_the_sale, in_all), 0)
  claim (result > 0) == loses_more(@sale, @parts_with_sale, @parts_without_sale)

  itself = blamed_amount(@sale, @parts_without_sale, @parts_with_sale)
  max(max(itself, extra_forfeited(@parts_without_sale, @parts_with_sale)), 0)
}

// The rulings on one group transfer, without the sale and with it.
pub data TransferEffect { without_sale: Ruling, with_sale: Ruling }

pub data Forecast {
  // Each year's loss, in any company, that the sale would destroy, or whose continuity or forfeited
  // amount it would change.
  losses: List<Effect>,

  // Each group transfer that would be allowed more or less, in the order of the rulings.
  transfers: List<TransferEffect>,
}

// The sale may have any date, and comes after the case's own sales and deals of that day.
pub fn forecast(case: Case, sale: Sale) -> Forecast fails Problem {
  // It succeeds just when the sale names no deal and the case can be assessed both ways. It reports
  // harm just when recording the sale would forfeit more of some year's loss, in all or by that
  // sale.
  claim succeeds
    == (sale.deal is none
      and assess(case) succeeds
      and assess(after_recording(case, sale)) succeeds)
  claim if succeeds {
    destroys_any(result.losses) == forfeits_more(
      sale,
      assess(after_recording(case, sale)).ledger.losses,
      assess(case).ledger.losses,
    )
  }

  // A sale that's called harmless is never blamed for a forfeiture once it's recorded.
  claim if succeeds and not destroys_any(result.losses) {
    every company, losses in assess(case).ledger.losses {
      every was in losses.by_year {
        if assess(after_recording(case, sale)).ledger.losses.get(company) is some(changed) {
          forfeited_by(sale, parts_in(was.year, changed.by_year))
            <= forfeited_by(sale, parts_in(was.year, losses.by_year))
        }
      }
    }
  }

  // It lists just the rulings that would allow another amount once the sale was recorded.
  claim if succeeds {
    lists_changes(
      result.transfers,
      assess(case).rulings,
      assess(after_recording(case, sale)).rulings,
    )
  }

  if sale.deal is some(deal) { fail Problem.proposed_in_deal(deal) }
  without_sale = assess(case)
  with_sale = assess(after_recording(case, sale))
  Forecast {
    losses: compare(sale, without_sale.ledger.losses, with_sale.ledger.losses),
    transfers: compare_rulings(without_sale.rulings, with_sale.rulings),
  }
}

pub fn preview(case: Case, sale: Sale) -> List<Effect> fails Problem {
  claim succeeds == (forecast(case, sale) succeeds)
  claim if succeeds { identical(result, forecast(case, sale).losses) }

  forecast(case, sale).losses
}

spec fn lists_changes(
  effects: [TransferEffect],
  without_sale: [Ruling],
  with_sale: [Ruling],
) -> Bool {
  if with_sale.size != without_sale.size { return false }
  changed =
    range_list(0, with_sale.size).filter(at => with_sale[at].allowed != without_sale[at].allowed)
  effects == changed.map(at => TransferEffect {
    without_sale: without_sale[at],
    with_sale: with_sale[at],
  })
}

// A sale doesn't change which transfers are asked for, or their order.
fn compare_rulings(without_sale: [Ruling], with_sale: [Ruling]) -> List<TransferEffect> {
  require with_sale.size == without_sale.size
  claim lists_changes(result, without_sale, with_sale)

  var effects = List<TransferEffect>()
  for at, was in without_sale {
    if with_sale[at].allowed != was.allowed {
      effects.push(TransferEffect { without_sale: was, with_sale: with_sale[at] })
    }
  }

  effects
}

fn after_recording(case: Case, sale: Sale) -> Case {
  claim identical(Case { ..result, sales: case.sales }, case)
    and result.sales == case.sales + [sale]

  Case { ..case, sales: case.sales + [sale] }
}

spec fn parts_in(year: Year, losses: [Loss]) -> [Loss] { losses.filter(loss => loss.year == year) }

spec fn total_forfeited(parts: [Loss]) -> Dollars { parts.sum(part => part.forfeited()) }

spec fn forfeited_by(sale: Sale, parts: [Loss]) -> Dollars {
  itself = Cause.sale(sale)
  parts.sum(part => if part.continuity.broken_by == itself { part.forfeited() } else { 0 })
}

spec fn forfeits_more(
  sale: Sale,
  with_sale: Map<Text, Losses>,
  without_sale: Map<Text, Losses>,
) -> Bool {
  any company, losses in without_sale {
    with_sale.get(company) is some(changed) and is_harmed(sale, changed.by_year, losses.by_year)
  }
}

spec fn is_harmed(sale: Sale, with_sale: [Loss], without_sale: [Loss]) -> Bool {
  any was in without_sale {
    loses_more(sale, parts_in(was.year, with_sale), parts_in(was.year, without_sale))
  }
}

spec fn loses_more(sale: Sale, with_sale: [Loss], without_sale: [Loss]) -> Bool {
  opaque
  total_forfeited(with_sale) > total_forfeited(without_sale)
    or forfeited_by(sale, with_sale) > forfeited_by(sale, without_sale)
}

spec fn shows_harm(effects: [Effect]) -> Bool {
  any effect in effects {
    loses_more(effect.sale, effect.parts_with_sale, effect.parts_without_sale)
  }
}

fn compare(
  sale: Sale,
  without_sale: Map<Text, Losses>,
  with_sale: Map<Text, Losses>,
) -> List<Effect> {
  claim shows_harm(result) == forfeits_more(sale, with_sale, without_sale)

  var effects = List<Effect>()
  for company, losses in without_sale {
    invariant shows_harm(effects) == any done, had in without_sale {
      not _rest.has(done)
        and with_sale.get(done) is some(changed)
        and is_harmed(sale, changed.by_year, had.by_year)
    }

    effects.append(effects_on(sale, company, losses.by_year, with_sale[company].by_year))
  }

  effects
}

// The results are the same with the sale and without it, so the same years have losses.
fn effects_on(sale: Sale, company: Str, without_sale: [Loss], with_sale: [Loss]) -> List<Effect> {
  claim shows_harm(result) == is_harmed(sale, with_sale, without_sale)

  years = without_sale.group_by(loss => loss.year)
  var changed = with_sale.group_by(loss => loss.year)
  var effects = List<Effect>()
  for year, parts in years {
    invariant every other, group in changed { identical(group, parts_in(other, with_sale)) }
    invariant shows_harm(effects) == any was in without_sale {
      not _rest.has(was.year)
        and loses_more(sale, parts_in(was.year, with_sale), parts_in(was.year, without_sale))
    }

    prove identical(parts, parts_in(year, without_sale))
    prove parts[0].year == year and without_sale.has(parts[0])
    others = changed.swap_remove(year) else panic("the same years have losses")
    effect = effect_on(sale, company, parts, others)
    differs = effect.with_sale.continuity.kept != effect.without_sale.continuity.kept
      or extra_forfeited(effect.parts_without_sale, effect.parts_with_sale) != 0
    if differs or effect.destroyed() > 0 { effects.push(effect) }
  }

  effects
}

fn effect_on(
  sale: Sale,
  company: Str,
  take without_sale: List<Loss>,
  take with_sale: List<Loss>,
) -> Effect {
  claim result.sale == sale and result.company == company
  claim identical(result.parts_without_sale, without_sale)
    and identical(result.parts_with_sale, with_sale)

  shown = if blamed_amount(sale, without_sale, with_sale) > 0 {
    with_sale.find_where(part => is_blamed(sale, part)) else panic("the sale forfeits a part")
  } else {
    with_sale.size - 1
  }

  Effect {
    sale,
    company,
    without_sale: without_sale[without_sale.size - 1],
    with_sale: with_sale[shown],
    parts_without_sale: without_sale,
    parts_with_sale: with_sale,
  }
}

// What the sale itself forfeits. If it's blamed both ways, the blame is on a recorded sale that's
// just like it.
fn blamed_amount(sale: Sale, without_sale: [Loss], with_sale: [Loss]) -> Dollars {
  with_sale.sum(part => if is_blamed(sale, part) { part.forfeited() } else { 0 })
    - without_sale.sum(part => if is_blamed(sale, part) { part.forfeited() } else { 0 })
}

fn is_blamed(sale: Sale, part: Loss) -> Bool { part.continuity.broken_by == Cause.sale(sale) }

fn extra_forfeited(without_sale: [Loss], with_sale: [Loss]) -> Dollars {
  with_sale.sum(part => part.forfeited()) - without_sale.sum(part => part.forfeited())
}

pub fn destroys_any(effects: [Effect]) -> Bool {
  claim result == shows_harm(effects)

  effects.any(effect => effect.destroyed() > 0)
}
