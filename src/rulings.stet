// Decides how much of a group transfer is allowed, and passes those losses.
import ./days { first_day_of, last_day_of }
import ./facts { Amount, GroupTransfer }
import ./groups { Groups }
import ./ledger { Ledger }

// How much of a group transfer was allowed, and why if that wasn't all of it.
pub data Ruling { transfer: GroupTransfer, allowed: Amount, shortfall: Shortfall? }

pub table Shortfall | reason: Str {
  not_a_group       | "they weren't a group all year"
  no_more_profit    | "the taker has no more profit"
  no_more_losses    | "the giver has no more losses available"
  older_losses      | "the giver's other losses are older than the group"
}

pub fn pass_losses(edit ledger: Ledger, transfer: GroupTransfer, groups: Groups) -> Ruling {
  proved require groups.has_nothing_after(last_day_of(transfer.year))
  claim has_passed_losses(ledger, old ledger, transfer, groups, result)
  claim (result.shortfall is none) == (result.allowed == transfer.amount)
  claim (result.shortfall == :not_a_group)
    == (transfer.amount > 0
      and not groups.were_a_group(
        (transfer.giver, transfer.taker),
        first_day_of(transfer.year),
        transfer.year,
      ))

  GroupTransfer { year, giver, taker, amount } = transfer
  if amount == 0 { return Ruling { transfer, allowed: 0, shortfall: none } }
  since = groups.oldest_opening(transfer)
    else return Ruling { transfer, allowed: 0, shortfall: :not_a_group }
  allowed = ledger.deduct(giver, taker, year, amount, :opened_since(since))
  shortfall = if allowed < amount { some(what_ran_out(ledger, transfer)) } else { none }
  Ruling { transfer, allowed, shortfall }
}

fn what_ran_out(ledger: Ledger, transfer: GroupTransfer) -> Shortfall {
  profit = ledger.profits.get((transfer.taker, transfer.year)) else return :no_more_profit
  if profit.taxable() == 0 { return :no_more_profit }
  if ledger.losses[transfer.giver].available() == 0 { :no_more_losses } else { :older_losses }
}

// The ruling allows all that may pass, and just that has passed. Outside a group, that's nothing.
pub spec fn has_passed_losses(
  ledger: Ledger,
  before: Ledger,
  transfer: GroupTransfer,
  groups: Groups,
  ruling: Ruling,
) -> Bool {
  GroupTransfer { year, giver, taker, amount } = transfer
  ruling.transfer == transfer
    and (amount == 0 or groups.is_oldest_opening(groups.oldest_opening(transfer), transfer))
    and if amount > 0 and groups.oldest_opening(transfer) is some(since) {
      ruling.allowed
          == min(amount, before.most_deductible(giver, taker, year, :opened_since(since)))
        and ledger.has_deducted(before, giver, taker, year, :opened_since(since), ruling.allowed)
    } else {
      ruling.allowed == 0 and identical(ledger, before)
    }
}
