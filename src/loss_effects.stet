// What difference a proposed sale would make to the losses in a case.
import time { Year }
import ./facts { Amount, Cause, Dollars, Sale }
import ./losses { Loss, Losses }

// One company's loss of one year as it stands at the end of the case, without the sale and with it.
// A loss that isn't split is its own only part.
pub data Effect {
  sale: Sale,
  company: Text,
  without_sale: Loss,  // The last part.
  with_sale: Loss,     // The part that the sale forfeits, or else the last.
  parts_without_sale: List<Loss>,
  parts_with_sale: List<Loss>,
}

// All that the sale itself forfeits, even if a later one would have, or if it's more, all the extra
// that ends up forfeited. One that's dated in the past can also lead to less, which destroys
// nothing.
pub fn Effect.destroyed(self) -> Amount {
  spec by_the_sale =
    forfeited_by(@sale, @parts_with_sale) - forfeited_by(@sale, @parts_without_sale)
  spec in_all = total_forfeited(@parts_with_sale) - total_forfeited(@parts_without_sale)

  claim result == max(max(by_the_sale, in_all), 0)
  claim (result > 0) == loses_more(@sale, @parts_without_sale, @parts_with_sale)

  itself = blamed_amount(@sale, @parts_without_sale, @parts_with_sale)
  max(max(itself, extra_forfeited(@parts_without_sale, @parts_with_sale)), 0)
}

pub fn destroys_any(effects: [Effect]) -> Bool {
  claim result == shows_harm(effects)

  effects.any(effect => effect.destroyed() > 0)
}

// Every company's losses, without the sale and with it. It lists the years that differ.
pub fn compare_losses(
  sale: Sale,
  without_sale: Map<Text, Losses>,
  with_sale: Map<Text, Losses>,
) -> List<Effect> {
  claim shows_harm(result) == forfeits_more(sale, without_sale, with_sale)

  var effects = List<Effect>()
  for company, losses in without_sale {
    invariant shows_harm(effects) == any done, had in without_sale {
      not _rest.has(done)
        and with_sale.get(done) is some(changed)
        and is_harmed(sale, had.by_year, changed.by_year)
    }

    effects.append(
      compare_company_losses(sale, company, losses.by_year, with_sale[company].by_year)
    )
  }

  effects
}

// One company's losses. Its results are the same both ways, so the same years have losses.
fn compare_company_losses(
  sale: Sale,
  company: Str,
  without_sale: [Loss],
  with_sale: [Loss],
) -> List<Effect> {
  claim shows_harm(result) == is_harmed(sale, without_sale, with_sale)

  years = without_sale.group_by(loss => loss.year)
  var changed = with_sale.group_by(loss => loss.year)
  var effects = List<Effect>()
  for year, parts in years {
    invariant every other, group in changed { identical(group, parts_in(other, with_sale)) }
    invariant shows_harm(effects) == any was in without_sale {
      not _rest.has(was.year)
        and loses_more(sale, parts_in(was.year, without_sale), parts_in(was.year, with_sale))
    }

    prove identical(parts, parts_in(year, without_sale))
    prove parts[0].year == year and without_sale.has(parts[0])
    others = changed.swap_remove(year) else panic("the same years have losses")
    effect = compare_year_of_loss(sale, company, parts, others)
    differs = effect.with_sale.continuity.kept != effect.without_sale.continuity.kept
      or extra_forfeited(effect.parts_without_sale, effect.parts_with_sale) != 0
    if differs or effect.destroyed() > 0 { effects.push(effect) }
  }

  effects
}

// The parts of one company's loss of one year, whether they differ or not.
fn compare_year_of_loss(
  sale: Sale,
  company: Str,
  take without_sale: List<Loss>,
  take with_sale: List<Loss>,
) -> Effect {
  claim result.sale == sale and result.company == company
  claim identical(result.parts_without_sale, without_sale)
    and identical(result.parts_with_sale, with_sale)

  shown = if blamed_amount(sale, without_sale, with_sale) > 0 {
    with_sale.find_where(part => is_blamed(sale, part)) else panic("the sale forfeits a part")
  } else {
    with_sale.size - 1
  }

  Effect {
    sale,
    company,
    without_sale: without_sale[without_sale.size - 1],
    with_sale: with_sale[shown],
    parts_without_sale: without_sale,
    parts_with_sale: with_sale,
  }
}

// What the sale itself forfeits. If it's blamed both ways, the blame is on a recorded sale that's
// just like it.
fn blamed_amount(sale: Sale, without_sale: [Loss], with_sale: [Loss]) -> Dollars {
  with_sale.sum(part => if is_blamed(sale, part) { part.forfeited() } else { 0 })
    - without_sale.sum(part => if is_blamed(sale, part) { part.forfeited() } else { 0 })
}

fn is_blamed(sale: Sale, part: Loss) -> Bool { part.continuity.broken_by == Cause.sale(sale) }

fn extra_forfeited(without_sale: [Loss], with_sale: [Loss]) -> Dollars {
  with_sale.sum(part => part.forfeited()) - without_sale.sum(part => part.forfeited())
}

spec fn shows_harm(effects: [Effect]) -> Bool {
  any effect in effects {
    loses_more(effect.sale, effect.parts_without_sale, effect.parts_with_sale)
  }
}

pub spec fn forfeits_more(
  sale: Sale,
  without_sale: Map<Text, Losses>,
  with_sale: Map<Text, Losses>,
) -> Bool {
  any company, losses in without_sale {
    with_sale.get(company) is some(changed) and is_harmed(sale, losses.by_year, changed.by_year)
  }
}

spec fn is_harmed(sale: Sale, without_sale: [Loss], with_sale: [Loss]) -> Bool {
  any was in without_sale {
    loses_more(sale, parts_in(was.year, without_sale), parts_in(was.year, with_sale))
  }
}

spec fn loses_more(sale: Sale, without_sale: [Loss], with_sale: [Loss]) -> Bool {
  opaque
  total_forfeited(with_sale) > total_forfeited(without_sale)
    or forfeited_by(sale, with_sale) > forfeited_by(sale, without_sale)
}

spec fn parts_in(year: Year, losses: [Loss]) -> [Loss] { losses.filter(loss => loss.year == year) }

spec fn total_forfeited(parts: [Loss]) -> Dollars { parts.sum(part => part.forfeited()) }

spec fn forfeited_by(sale: Sale, parts: [Loss]) -> Dollars {
  itself = Cause.sale(sale)
  parts.sum(part => if part.continuity.broken_by == itself { part.forfeited() } else { 0 })
}
