// What difference a share sale would make to the losses in a case.
import ./assessment { assess }
import ./facts { Amount, Case, Cause, Sale }
import ./losses { Loss, Losses }
import ./problem { Problem }

// One of a company's losses as it stands at the end of the case, without the sale and with it.
pub data Effect { sale: Sale, company: Text, without_sale: Loss, with_sale: Loss }

// All that the sale itself forfeits, even if a later one would have. Otherwise, how much more ends
// up forfeited with it. One that's dated in the past can also lead to less, which destroys nothing.
pub fn Effect.destroyed(self) -> Amount {
  spec by_the_sale = forfeited_by(@sale, @with_sale) - forfeited_by(@sale, @without_sale)
  spec in_all = @with_sale.forfeited() - @without_sale.forfeited()

  claim result == max(max(by_the_sale, in_all), 0)

  // If it's blamed both ways, the blame is on a recorded sale that's just like it.
  itself = Cause.sale(@sale)
  if @with_sale.continuity.broken_by == itself and @without_sale.continuity.broken_by != itself {
    return @with_sale.forfeited()
  }

  max(@with_sale.forfeited() - @without_sale.forfeited(), 0)
}

// Lists each loss, in any company, that the sale would destroy, or whose continuity or forfeited
// amount it would change. The sale may have any date, and comes after the case's own sales and
// deals of that day.
pub fn preview(case: Case, sale: Sale) -> List<Effect> fails Problem {
  // It succeeds just when the sale names no deal and the case can be assessed both ways. It reports
  // harm just when recording the sale would forfeit more of some loss, in all or by that sale.
  claim succeeds
    == (sale.deal is none
      and assess(case) succeeds
      and assess(after_recording(case, sale)) succeeds)
  claim if succeeds {
    destroys_any(result) == forfeits_more(
      sale,
      assess(after_recording(case, sale)).ledger.losses,
      assess(case).ledger.losses,
    )
  }

  // A sale that's called harmless is never blamed for a forfeiture once it's recorded.
  claim if succeeds and not destroys_any(result) {
    every company, losses in assess(case).ledger.losses {
      every at, was in losses.by_year {
        if assess(after_recording(case, sale)).ledger.losses.get(company) is some(changed)
            and changed.by_year.get(at) is some(now) {
          forfeited_by(sale, now) == 0 or was.continuity.broken_by == Cause.sale(sale)
        }
      }
    }
  }

  if sale.deal is some(deal) { fail Problem.proposed_in_deal(deal) }
  compare(sale, assess(case).ledger.losses, assess(after_recording(case, sale)).ledger.losses)
}

fn after_recording(case: Case, sale: Sale) -> Case {
  claim identical(Case { ..result, sales: case.sales }, case)
    and result.sales == case.sales + [sale]

  Case { ..case, sales: case.sales + [sale] }
}

spec fn forfeited_by(sale: Sale, loss: Loss) -> Amount {
  if loss.continuity.broken_by == Cause.sale(sale) { loss.forfeited() } else { 0 }
}

spec fn forfeits_more(
  sale: Sale,
  with_sale: Map<Text, Losses>,
  without_sale: Map<Text, Losses>,
) -> Bool {
  any company, losses in without_sale {
    with_sale.get(company) is some(changed) and is_harmed(sale, changed.by_year, losses.by_year)
  }
}

spec fn is_harmed(sale: Sale, with_sale: [Loss], without_sale: [Loss]) -> Bool {
  any at, was in without_sale {
    with_sale.get(at) is some(now)
      and (now.forfeited() > was.forfeited() or forfeited_by(sale, now) > forfeited_by(sale, was))
  }
}

fn compare(
  sale: Sale,
  without_sale: Map<Text, Losses>,
  with_sale: Map<Text, Losses>,
) -> List<Effect> {
  claim destroys_any(result) == forfeits_more(sale, with_sale, without_sale)

  var effects = List<Effect>()
  for company, losses in without_sale {
    invariant destroys_any(effects) == any done, had in without_sale {
      not _rest.has(done)
        and with_sale.get(done) is some(changed)
        and is_harmed(sale, changed.by_year, had.by_year)
    }

    effects.append(effects_on(sale, company, losses.by_year, with_sale[company].by_year))
  }

  effects
}

// The results are the same with the sale and without it, so the losses are in the same places.
fn effects_on(sale: Sale, company: Str, without_sale: [Loss], with_sale: [Loss]) -> List<Effect> {
  claim destroys_any(result) == is_harmed(sale, with_sale, without_sale)

  var effects = List<Effect>()
  for at, was in without_sale {
    invariant destroys_any(effects) == is_harmed(sale, with_sale, without_sale[..at])

    now = with_sale[at]
    effect = Effect { sale, company, without_sale: was, with_sale: now }
    differs = now.continuity.kept != was.continuity.kept or now.forfeited() != was.forfeited()
    if differs or effect.destroyed() > 0 { effects.push(effect) }
  }

  effects
}

pub fn destroys_any(effects: [Effect]) -> Bool { effects.any(effect => effect.destroyed() > 0) }
