// Who holds how much of one company, and the ways to restate that without changing what it means.
part proofs/stakes

import ./fraction { Fraction, total_value }
import ./problem { Problem }
import ./rational { Rational, total }
import ./totals { are_distinct, changed_terms, same_terms }

// Each owner's part of a company. An owner with no part has no entry.
pub type Stakes = Map<Text, Fraction>

pub fn stake_of(stakes: Stakes, owner: Str) -> Fraction { stakes.get(owner) else Fraction.zero() }

pub spec fn value_of(stakes: Stakes, owner: Text) -> Rational {
  if stakes.get(owner) is some(stake) { stake.value() } else { rational.zero() }
}

// Whether an owner has less in `stakes` than in `other`.
pub fn has_less(owner: Str, stakes: Stakes, other: Stakes) -> Bool {
  claim result == value_of(stakes, owner).is_below(value_of(other, owner)) by {
    fraction.order_of_values(stake_of(stakes, owner), stake_of(other, owner))
  }

  more = other.get(owner) else return false
  stake = stakes.get(owner) else return not more.is_zero()
  stake != more and stake.is_below(more)
}

// Whether every owner has the same stake in both, in whatever order they're listed.
pub spec fn are_alike(first: Stakes, second: Stakes) -> Bool {
  every owner: Text { value_of(first, owner) == value_of(second, owner) }
}

pub spec fn are_all_alike(now: Map<Text, Stakes>, before: Map<Text, Stakes>) -> Bool {
  every company, was in before { now.get(company) is some(stakes) and are_alike(stakes, was) }
}

pub spec fn add_up_to_one(stakes: Stakes) -> Bool { total_value(stakes.values()) == rational.one() }

// Someone whose interest is traced through a company's holders. A final owner has all of
// themselves, and their stake in each company. Everyone together has all of every holder.
pub spec type Interest =
  | everyone
  | owner(name: Text, stakes: Map<Text, Stakes>)
  | owners(names: [Text], stakes: Map<Text, Stakes>)  // Between them.

// What these owners have between them.
pub spec fn total_among(stakes: Stakes, names: [Text]) -> Rational {
  opaque
  total(names.map(name => value_of(stakes, name)))
}

pub fn held_among(stakes: Stakes, owners: [Text]) -> Fraction {
  claim result.value() == total_among(stakes, owners)

  held = owners.map(owner => stake_of(stakes, owner))
  prove held.map(stake => stake.value()) == owners.map(owner => value_of(stakes, owner))
  fraction.sum(held)
}

pub spec fn Interest.in_holder(self, holder: Text) -> Rational {
  match self {
    :everyone => rational.one()
    :owner(name, stakes) if stakes.get(holder) is some(theirs) => value_of(theirs, name)
    :owner(name, _) => if holder == name { rational.one() } else { rational.zero() }
    :owners(names, stakes) if stakes.get(holder) is some(theirs) => total_among(theirs, names)
    :owners(names, _) => if names.has(holder) { rational.one() } else { rational.zero() }
  }
}

// Each holder's part times the interest in that holder, added up.
pub spec fn Interest.through(self, holders: Stakes) -> Rational {
  opaque
  @through_entries(holders.entry_list())
}

// The same, through just some of the holders.
pub spec fn Interest.among(self, holders: Stakes, names: [Text]) -> Rational {
  opaque
  total(names.map(name => @through_part(name, value_of(holders, name))))
}

pub type Entry = MapEntry<Text, Fraction>

pub spec fn Interest.through_entries(self, entries: [Entry]) -> Rational {
  total(entries.map(entry => @through_part(entry.key, entry.value.value())))
}

pub spec fn Interest.through_part(self, holder: Text, part: Rational) -> Rational {
  part.times(@in_holder(holder))
}

pub fn add_stake(edit stakes: Stakes, holder: Str, stake: Fraction) {
  claim every name: Text {
    stakes.has(name) == ((old stakes).has(name) or name == holder)
  }

  claim every interest: Interest {
    interest.through(stakes)
      == interest.through(old stakes).plus(interest.through_part(holder, stake.value()))
  } by {
    through_after_adding(interest, old stakes, stakes, holder, stake.value())
  }

  stakes[holder] = if stakes.get(holder) is some(had) { had.plus(stake) } else { stake }
}

// Credits a holding company's `part` to its own holders.
pub fn add_part_of(edit stakes: Stakes, part: Fraction, holders: Stakes) {
  claim every name: Text {
    stakes.has(name) == ((old stakes).has(name) or holders.has(name))
  }

  claim every interest: Interest {
    interest.through(stakes)
      == interest.through(old stakes).plus(part.value().times(interest.through(holders)))
  }

  spec entries = holders.entry_list()
  spec var done = 0
  proof adds_nothing(stakes, part.value())
  for holder, stake in holders {
    // The holders that are done have been credited, and no others.
    invariant has_added(stakes, old stakes, part.value(), entries[..done])

    spec before = stakes
    add_stake(edit stakes, holder, part.times(stake))
    spec done += 1
    proof adds_one_more(stakes, before, old stakes, part.value(), entries[..done])
  }
}

// Whether `stakes` says what `before` did, of any interest that passes through `holders` to
// `company`, with those holders in the company's place.
pub spec fn has_replaced(stakes: Stakes, before: Stakes, company: Text, holders: Stakes) -> Bool {
  opaque
  (every name, _ in stakes { holders.has(name) or (before.has(name) and name != company) })
    and every interest: Interest {
      if not before.has(company) or interest.through(holders) == interest.in_holder(company) {
        interest.through(stakes) == interest.through(before)
      }
    }
}

// Replaces `company`, if it's among these holders, by its own holders.
pub fn replace_holder(edit stakes: Stakes, company: Str, holders: Stakes) {
  claim has_replaced(stakes, old stakes, company, holders)

  part = stakes.swap_remove(company) else return
  prove every interest: Interest {
    interest.through(old stakes)
      == interest.through(stakes).plus(interest.through_part(company, part.value()))
  } by {
    through_after_removing(interest, old stakes, stakes, company)
  }

  add_part_of(edit stakes, part, holders)
}

// What a company holds of itself belongs to its other holders, in proportion.
pub fn drop_own_shares(edit holders: Stakes, company: Str) {
  claim every name: Text {
    holders.has(name) == ((old holders).has(name) and name != company)
  }

  claim if succeeds {
    every interest: Interest {
      (interest.through(holders) == interest.in_holder(company))
        == (interest.through(old holders) == interest.in_holder(company))
    }
  }

  own = holders.swap_remove(company) else return
  spec others = holders
  outside = Fraction.ratio(1, 1).minus(own)
  if outside.is_zero() { fail Problem.no_final_owner(company) }
  for _, edit stake in holders { stake = stake.divided_by(outside) }

  prove every interest: Interest {
    (interest.through(holders) == interest.in_holder(company))
      == (interest.through(old holders) == interest.in_holder(company))
  } by {
    through_after_removing(interest, old holders, others, company)
    through_scaled(interest, others.entry_list(), holders.entry_list(), outside.value())
    own_part_cancels(
      value_of(old holders, company),
      outside.value(),
      interest.in_holder(company),
      interest.through(holders),
    )
  }
}

// Just these owners' stakes. Either may be far the larger, so it visits the smaller.
pub fn stakes_of(stakes: Stakes, owners: Set<Text>) -> Stakes {
  claim every name: Text {
    result.get(name) == if owners.has(name) { stakes.get(name) } else { none }
  }

  if stakes.size <= owners.size { return stakes.filter((owner, _) => owners.has(owner)) }
  var found = Stakes()
  for owner in owners {
    if stakes.get(owner) is some(stake) { found[owner] = stake }
  }

  found
}

// Puts `fresh` in place of these owners' stakes, and returns those that they had.
pub fn renew(edit stakes: Stakes, owners: Set<Text>, take fresh: Stakes) -> Stakes {
  proved require every owner, _ in fresh { owners.has(owner) }
  claim has_renewed(stakes, old stakes, owners, result)
  claim every name in owners { stakes.get(name) == (old fresh).get(name) }

  if stakes.size <= owners.size and stakes.all((owner, _) => owners.has(owner)) {
    return replace(edit stakes, fresh)
  }

  former = stakes_of(stakes, owners)
  for owner, _ in former {
    invariant every name: Text {
      stakes.get(name)
        == if former.has(name) and not _rest.has(name) and not fresh.has(name) {
          none
        } else {
          (old stakes).get(name)
        }
    }

    if not fresh.has(owner) { _ = stakes.swap_remove(owner) }
  }

  spec kept = stakes
  for owner, stake in fresh {
    invariant every name: Text {
      stakes.get(name)
        == if fresh.has(name) and not _rest.has(name) { fresh.get(name) } else { kept.get(name) }
    }

    stakes[owner] = stake
  }

  former
}

// Whether nobody else's stake has changed, and `former` has just what these owners had.
pub spec fn has_renewed(now: Stakes, before: Stakes, owners: Set<Text>, former: Stakes) -> Bool {
  every name: Text {
    if owners.has(name) {
      former.get(name) == before.get(name)
    } else {
      now.get(name) == before.get(name) and not former.has(name)
    }
  }
}
