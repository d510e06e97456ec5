// The continuity test: how much of a company has stayed with the same final owners.
part former_names/continuity, proofs/continuity

import ./change { Shift }
import ./common {
  common_ownership, common_value, is_quicker_to_count_all, only_owners_change, recounted,
  smaller_stakes,
}
import ./facts { Cause }
import ./fraction { Fraction, is_less }
import ./stakes {
  Stakes, add_up_to_one, are_alike, has_less, held_among, stake_of, total_among, value_of,
}
import ./totals { are_distinct }
import ./rational

pub type Continuity {
  pub readonly threshold: Fraction,
  pub readonly opening: Stakes,
  pub readonly lowest: Stakes,  // The least that each opening owner has held since.
  pub readonly kept: Fraction,
  pub readonly broken_by: Cause? = none,
}
  claim @threshold.is_at_most_one()

  // It's broken exactly when the lowest stakes add up to less than the threshold.
  // The sum is stated in whole numbers first, since a test would take hours to run the second form
  // on generated values.
  claim @kept.equals(fraction.sum_top(@lowest.values()), fraction.sum_bottom(@lowest.values()))
  claim @kept.value() == fraction.total_value(@lowest.values())
  claim (@broken_by is not none) == is_less(@kept, @threshold)

internal fn Continuity.new(threshold: Fraction, opening: Stakes) -> Continuity {
  proved require add_up_to_one(opening), threshold.is_at_most_one()
  claim result.threshold == threshold and result.broken_by is none
  claim identical(result.opening, opening) and identical(result.lowest, opening)

  kept = Fraction.ratio(1, 1)
  proof fraction.is_the_school_sum(kept, opening.values())
  Continuity { threshold, opening, lowest: opening, kept }
}

// Takes note of the final owners' stakes just after a sale or a deal.
internal fn Continuity.follow(edit self, cause: Cause, shift: Shift) {
  proved require @broken_by is not none or shift.covers(@lowest)
  claim @threshold == old @threshold

  // No sale mends a break.
  claim if old @broken_by is not none { identical(self, old self) }

  // Until then, each lowest stake follows its owner down, but never back up. Newcomers don't count.
  claim if old @broken_by is none { @has_followed(old self, cause, shift.now) }

  if @broken_by is not none { return }
  (now, owners) = (shift.now, @owners_to_lower(shift))
  if owners.is_empty() {
    proof lowering_is_lowest(@lowest, @lowest, now, owners)
    return
  }

  @kept = @kept_after(owners, now)
  for at, owner in owners {
    invariant has_lowered(@lowest, old @lowest, now, owners[..at])

    @lowest[owner] = stake_of(now, owner)
  }

  proof lowest_values(@lowest, old @lowest, now)
  proof fraction.is_the_school_sum(@kept, @lowest.values())
  if @kept.is_below(@threshold) { @broken_by = cause }
}

spec fn are_below_lowest(owners: [Text], lowest: Stakes, now: Stakes) -> Bool {
  are_distinct(owners) and every name: Text {
    owners.has(name) == (lowest.has(name) and value_of(now, name).is_below(value_of(lowest, name)))
  }
}

fn Continuity.owners_to_lower(self, shift: Shift) -> List<Text> {
  proved require shift.covers(@lowest)
  claim are_below_lowest(result, @lowest, shift.now)

  proof unfold shift.covers(@lowest)
  proof rational.none_is_below_zero()
  shift.fallen.filter(owner => has_less(owner, shift.now, @lowest))
}

// The continuity once these owners are down to their stakes `now`. Lowest stakes from different
// days have different denominators, so it would be slow to add them all up again.
fn Continuity.kept_after(self, owners: [Text], now: Stakes) -> Fraction {
  proved require are_below_lowest(owners, @lowest, now)
  claim result.value() == common_value(@lowest, now)

  if is_quicker_to_count_all(@lowest, owners) { return common_ownership(@lowest, now) }
  proof only_the_lowered_change(owners, @lowest, now)
  recounted(@kept, held_among(@lowest, owners), held_among(now, owners))
}

// Whether it would be below the threshold, once it had followed the owners to these stakes.
pub spec fn Continuity.is_broken_by(self, now: Stakes) -> Bool {
  opaque
  common_value(@lowest, now).is_below(@threshold.value())
}

internal fn Continuity.would_break(self, shift: Shift) -> Bool {
  proved require shift.covers(@lowest)
  claim result == @is_broken_by(shift.now)

  @kept_after(@owners_to_lower(shift), shift.now).is_below(@threshold)
}

// Whether this is `before` with its lowest stakes brought up to date, and any break blamed on
// `cause`.
pub spec fn Continuity.has_followed(self, before: Continuity, cause: Cause, now: Stakes) -> Bool {
  are_lowest(@lowest, before.lowest, now)
    and @threshold == before.threshold
    and identical(@opening, before.opening)
    and (@broken_by is none or @broken_by == cause)
}

// Whether each owner still holds at least their lowest stake.
pub spec fn Continuity.is_within(self, now: Stakes) -> Bool {
  every owner, low in @lowest {
    if now.get(owner) is some(stake) { not is_less(stake, low) } else { low.top() == 0 }
  }
}

// Whether `lowest` has the same owners as `before`, each with the lesser of their two stakes.
pub spec fn are_lowest(lowest: Stakes, before: Stakes, now: Stakes) -> Bool {
  lowest.keys() == before.keys() and every owner, was in before {
    lowest.get(owner) is some(low) and match now.get(owner) {
      some(stake) => low == if is_less(stake, was) { stake } else { was }
      none => low.top() == 0
    }
  }
}

spec fn has_lowered(lowest: Stakes, before: Stakes, now: Stakes, owners: [Text]) -> Bool {
  lowest.keys() == before.keys() and every owner, was in before {
    lowest.get(owner) is some(low)
      and if not owners.has(owner) {
        low == was
      } else if now.get(owner) is some(stake) {
        low == stake
      } else {
        low.top() == 0
      }
  }
}
