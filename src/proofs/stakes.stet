// How each edit to a Map of stakes changes the interest that passes through it.
part of stakes

proof fn own_part_cancels(own: Rational, outside: Rational, x: Rational, y: Rational) {
  require outside.plus(own) == rational.one(), outside != rational.zero()
  claim (outside.times(y).plus(own.times(x)) == x) == (y == x)

  rational.distributes(x, outside, own)
  rational.zero_and_one(x)
  rational.plus_cancels(outside.times(y), outside.times(x), own.times(x))
  rational.times_cancels(outside, y, x)
}

pub proof fn through_last(interest: Interest, entries: [Entry]) {
  claim interest.through_entries(entries)
    == if entries.last() is some(last) {
      interest.through_entries(entries[..entries.size - 1])
        .plus(interest.through_part(last.key, last.value.value()))
    } else {
      rational.zero()
    }
}

proof fn through_with_item(interest: Interest, entries: [Entry], at: Int, item: Entry) {
  require 0 <= at < entries.size
  claim interest.through_entries(entries.with_item_at(at, item))
      .plus(interest.through_part(entries[at].key, entries[at].value.value()))
    == interest.through_entries(entries).plus(interest.through_part(item.key, item.value.value()))

  parts = entries.map(entry => interest.through_part(entry.key, entry.value.value()))
  part = interest.through_part(item.key, item.value.value())
  prove entries.with_item_at(at, item)
      .map(entry => interest.through_part(entry.key, entry.value.value()))
    == parts.with_item_at(at, part)
  rational.total_with_item(parts, at, part)
}

spec fn has_added(stakes: Stakes, start: Stakes, part: Rational, entries: [Entry]) -> Bool {
  opaque
  every interest: Interest {
    interest.through(stakes)
      == interest.through(start).plus(part.times(interest.through_entries(entries)))
  }
}

proof fn adds_nothing(stakes: Stakes, part: Rational) {
  claim has_added(stakes, stakes, part, [])

  unfold has_added(stakes, stakes, part, [])
  rational.zero_and_one(part)
}

proof fn adds_one_more(
  stakes: Stakes,
  before: Stakes,
  start: Stakes,
  part: Rational,
  entries: [Entry],
) {
  require entries.size > 0, has_added(before, start, part, entries[..entries.size - 1])

  spec last = entries[entries.size - 1]

  require every interest: Interest {
    interest.through(stakes) == interest.through(before)
      .plus(interest.through_part(last.key, part.times(last.value.value())))
  }

  claim has_added(stakes, start, part, entries)

  unfold has_added(before, start, part, entries[..entries.size - 1])
  prove every interest: Interest {
    interest.through(stakes)
      == interest.through(start).plus(part.times(interest.through_entries(entries)))
  } by {
    rest = interest.through_entries(entries[..entries.size - 1])
    added = interest.through_part(last.key, last.value.value())
    through_last(interest, entries)
    rational.distributes(part, rest, added)
    rational.times_associates(part, last.value.value(), interest.in_holder(last.key))
    rational.plus_associates(interest.through(start), part.times(rest), part.times(added))
  }
}

proof fn through_after_adding(
  interest: Interest,
  before: Stakes,
  now: Stakes,
  holder: Text,
  added: Rational,
) {
  require now.has(holder),
    identical(now.entry_list(), map_with_entry(before.entry_list(), holder, now[holder]))
  require now[holder].value()
    == if before.get(holder) is some(had) { had.value().plus(added) } else { added }
  claim interest.through(now) == interest.through(before).plus(interest.through_part(holder, added))

  at = map_index(before.entry_list(), holder)
  if at < 0 {
    through_last(interest, now.entry_list())
  } else {
    had = before[holder].value()
    weight = interest.in_holder(holder)
    prove now.entry_list() == before.entry_list().with_item_at(at, now.entry_list()[at])
    through_with_item(interest, before.entry_list(), at, now.entry_list()[at])
    rational.distributes(weight, had, added)
    rational.commutes(weight, had.plus(added))
    rational.plus_associates(interest.through(before), had.times(weight), added.times(weight))
    rational.plus_swaps(interest.through(before), had.times(weight), added.times(weight))
    rational.plus_cancels(
      interest.through(now),
      interest.through(before).plus(added.times(weight)),
      had.times(weight),
    )
  }
}

proof fn through_after_removing(interest: Interest, before: Stakes, now: Stakes, holder: Text) {
  require before.has(holder),
    identical(now.entry_list(), map_without_key(before.entry_list(), holder))
  claim interest.through(before)
    == interest.through(now).plus(interest.through_part(holder, value_of(before, holder)))

  unfold interest.through(now)
  entries = before.entry_list()
  at = map_index(entries, holder)
  last = entries[entries.size - 1]
  moved = interest.through_part(last.key, last.value.value())
  removed = interest.through_part(holder, value_of(before, holder))
  through_with_item(interest, entries, at, last)
  through_last(interest, entries.with_item_at(at, last))
  rational.plus_swaps(interest.through(now), moved, removed)
  rational.plus_cancels(interest.through(before), interest.through(now).plus(removed), moved)
}

proof fn through_scaled(interest: Interest, scaled: [Entry], entries: [Entry], factor: Rational) {
  require scaled.size == entries.size
  require every at, entry in entries {
    scaled[at].key == entry.key and scaled[at].value.value() == factor.times(entry.value.value())
  }

  claim interest.through_entries(scaled) == factor.times(interest.through_entries(entries))

  through_last(interest, scaled)
  through_last(interest, entries)
  rational.zero_and_one(factor)
  if entries.last() is some(last) {
    end = entries.size - 1
    through_scaled(interest, scaled[..end], entries[..end], factor)
    rational.distributes(
      factor,
      interest.through_entries(entries[..end]),
      interest.through_part(last.key, last.value.value()),
    )
    rational.times_associates(factor, last.value.value(), interest.in_holder(last.key))
  }
}

pub proof fn everyone_has_the_total(stakes: Stakes) {
  claim Interest.everyone.through(stakes) == total_value(stakes.values())

  prove every entry in stakes.entry_list() {
    Interest.everyone.through_part(entry.key, entry.value.value()) == entry.value.value()
  } by {
    rational.zero_and_one(entry.value.value())
  }

  prove stakes.entry_list()
      .map(entry => Interest.everyone.through_part(entry.key, entry.value.value()))
    == stakes.values().map(stake => stake.value())
}

// Through final owners alone, an owner has just their own stake.
pub proof fn through_final_owners(owners: Stakes, name: Text, stakes: Map<Text, Stakes>) {
  require every owner, _ in owners { not stakes.has(owner) }
  claim Interest.owner(name, stakes).through(owners) == value_of(owners, name)

  through_first_owners(owners, owners.size, name, stakes)
}

proof fn through_first_owners(owners: Stakes, count: Int, name: Text, stakes: Map<Text, Stakes>) {
  require 0 <= count <= owners.size, every owner, _ in owners { not stakes.has(owner) }
  claim Interest.owner(name, stakes).through_entries(owners.entry_list()[..count])
    == if 0 <= map_index(owners.entry_list(), name) < count {
      value_of(owners, name)
    } else {
      rational.zero()
    }

  through_last(:owner(name, stakes), owners.entry_list()[..count])
  if count > 0 {
    through_first_owners(owners, count - 1, name, stakes)
    rational.zero_and_one(owners.entry_list()[count - 1].value.value())
    rational.zero_and_one(value_of(owners, name))
    rational.zero_and_one(rational.zero())
  }
}

// It's enough to count the holders whose part passes on any of the interest.
pub proof fn through_is_among(interest: Interest, holders: Stakes, all: Stakes, names: [Text]) {
  require are_distinct(names)
  require every name in names { value_of(holders, name) == value_of(all, name) }
  require every name, _ in holders {
    names.has(name) or interest.in_holder(name) == rational.zero()
  }

  claim interest.through(holders) == interest.among(all, names)

  unfold interest.through(holders)
  unfold interest.among(all, names)
  rational.zero_and_one_for_all()
  prove holders.entry_list().map(entry => interest.through_part(entry.key, entry.value.value()))
    == holders.keys().map(name => interest.through_part(name, value_of(holders, name)))
  same_terms(
    holders.keys(),
    name => interest.through_part(name, value_of(holders, name)),
    names,
    name => interest.through_part(name, value_of(all, name)),
  )
}

pub proof fn among_final_owners(
  all: Stakes,
  names: [Text],
  owner: Text,
  stakes: Map<Text, Stakes>,
) {
  require are_distinct(names), names.has(owner), every name in names { not stakes.has(name) }
  claim Interest.owner(owner, stakes).among(all, names) == value_of(all, owner)

  interest = Interest.owner(owner, stakes)
  rational.zero_and_one_for_all()
  totals.one_term(names, name => interest.through_part(name, value_of(all, name)), owner)
}

pub proof fn among_themselves(all: Stakes, names: [Text], stakes: Map<Text, Stakes>) {
  require every name in names { not stakes.has(name) }
  claim Interest.owners(names, stakes).among(all, names) == total_among(all, names)

  interest = Interest.owners(names, stakes)
  rational.zero_and_one_for_all()
  prove names.map(name => interest.through_part(name, value_of(all, name)))
    == names.map(name => value_of(all, name))
}

pub proof fn total_among_all(stakes: Stakes, names: [Text]) {
  require are_distinct(names), every name, _ in stakes { names.has(name) }
  claim total_among(stakes, names) == total_value(stakes.values())

  prove stakes.values().map(stake => stake.value())
    == stakes.keys().map(name => value_of(stakes, name))

  same_terms(stakes.keys(), name => value_of(stakes, name), names, name => value_of(stakes, name))
}

pub proof fn one_more_owner(names: [Text], stakes: Map<Text, Stakes>, holder: Text) {
  require are_distinct(names)
  claim Interest.owners(names, stakes).in_holder(holder)
    == if names.last() is some(last) {
      Interest.owners(names[..names.size - 1], stakes)
        .in_holder(holder)
        .plus(Interest.owner(last, stakes).in_holder(holder))
    } else {
      rational.zero()
    }

  rational.zero_and_one(rational.one())
  rational.zero_and_one(rational.zero())
  if stakes.get(holder) is some(theirs) {
    unfold total_among(theirs, names)
    if names.size > 0 { unfold total_among(theirs, names[..names.size - 1]) }
  }
}

// If some owners have as much between them as they had, and the rest are as they were, so is the
// total.
pub proof fn total_is_kept(now: Stakes, before: Stakes, names: [Text]) {
  require are_distinct(names), total_among(now, names) == total_among(before, names)
  require every name: Text { names.has(name) or now.get(name) == before.get(name) }
  claim total_value(now.values()) == total_value(before.values())

  total_among_all(now, now.keys())
  total_among_all(before, before.keys())
  changed_terms(
    before.keys(),
    name => value_of(before, name),
    now.keys(),
    name => value_of(now, name),
    names,
  )
  rational.plus_cancels(
    total_value(now.values()),
    total_value(before.values()),
    total_among(now, names),
  )
}
