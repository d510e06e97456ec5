part of register

pub proof fn everyone_holds_all(register: Register) {
  claim register.traced(:everyone) == rational.one()

  traced_by_shares(register, :everyone)
  everyone_has_every_share(register.holdings, register.fractions)
}

proof fn one_of_so_many(issued: Int) {
  require issued > 0
  claim rational.ratio(1, issued).times(rational.ratio(issued, 1).plus(rational.zero()))
    == rational.one()

  rational.zero_and_one(rational.ratio(issued, 1))
  rational.product_of_ratios(1, issued, issued, 1)
  rational.equal_ratios(issued, issued, 1, 1)
}

type Holding = MapEntry<Text, Shares>

// Each holder's shares times the interest in that holder, added up.
spec fn through_shares(
  interest: Interest,
  holdings: Map<Text, Shares>,
  fractions: Map<Text, Fraction>,
) -> Rational {
  interest.through(fractions).plus(through_wholes(interest, holdings.entry_list()))
}

spec fn through_wholes(interest: Interest, entries: [Holding]) -> Rational {
  rational.total(
    entries.map(held => interest.through_part(held.key, rational.ratio(held.value, 1)))
  )
}

proof fn through_last_whole(interest: Interest, entries: [Holding]) {
  claim through_wholes(interest, entries)
    == if entries.last() is some(last) {
      through_wholes(interest, entries[..entries.size - 1])
        .plus(interest.through_part(last.key, rational.ratio(last.value, 1)))
    } else {
      rational.zero()
    }
}

proof fn counts_one_more(fractions: Map<Text, Fraction>, entries: [Holding]) {
  require entries.size > 0

  spec last = entries[entries.size - 1]

  claim every interest: Interest {
    interest.through(fractions).plus(through_wholes(interest, entries))
      == interest.through(fractions)
        .plus(through_wholes(interest, entries[..entries.size - 1]))
        .plus(interest.through_part(last.key, rational.ratio(last.value, 1)))
  } by {
    through_last_whole(interest, entries)
    rational.plus_associates(
      interest.through(fractions),
      through_wholes(interest, entries[..entries.size - 1]),
      interest.through_part(last.key, rational.ratio(last.value, 1)),
    )
  }
}

proof fn traced_by_shares(register: Register, interest: Interest) {
  spec one = register.per_share.value()

  claim register.traced(interest)
    == one.times(through_shares(interest, register.holdings, register.fractions))

  wholes = register.holdings.entry_list()
    .map(held => interest.through_part(held.key, rational.ratio(held.value, 1)))
  rests =
    register.fractions.entry_list().map(rest => interest.through_part(rest.key, rest.value.value()))
  prove every part: Rational, holder: Text {
    interest.through_part(holder, one.times(part)) == one.times(interest.through_part(holder, part))
  } by {
    rational.times_associates(one, part, interest.in_holder(holder))
  }

  rational.total_scaled(register.traced_by_holder(interest), wholes + rests, one)
  rational.total_of_both(wholes, rests)
}

proof fn everyone_has_every_share(holdings: Map<Text, Shares>, fractions: Map<Text, Fraction>) {
  claim through_shares(:everyone, holdings, fractions) == share_count(holdings, fractions)

  first_wholes_add_up(holdings, holdings.size)
  everyone_has_the_total(fractions)
}

proof fn first_wholes_add_up(holdings: Map<Text, Shares>, count: Int) {
  require 0 <= count <= holdings.size
  claim through_wholes(:everyone, holdings.entry_list()[..count])
    == rational.ratio(holdings.values()[..count].sum(), 1)

  through_last_whole(:everyone, holdings.entry_list()[..count])
  if count > 0 {
    first_wholes_add_up(holdings, count - 1)
    held = holdings.values()[count - 1]
    rational.zero_and_one(rational.ratio(held, 1))
    rational.sum_of_ratios(holdings.values()[..count - 1].sum(), 1, held, 1)
  }
}

// Whether the whole shares and the fractions together come to `ratio` times these exact holdings.
spec fn has_divided(
  holdings: Map<Text, Shares>,
  fractions: Map<Text, Fraction>,
  ratio: Rational,
  entries: [MapEntry<Text, Fraction>],
) -> Bool {
  opaque
  every interest: Interest {
    through_shares(interest, holdings, fractions) == ratio.times(interest.through_entries(entries))
  }
}

proof fn divides_nothing(
  holdings: Map<Text, Shares>,
  fractions: Map<Text, Fraction>,
  ratio: Rational,
) {
  require holdings.is_empty(), fractions.is_empty()
  claim has_divided(holdings, fractions, ratio, [])
}

proof fn divides_one_more(
  holdings: Map<Text, Shares>,
  fractions: Map<Text, Fraction>,
  had_wholes: Map<Text, Shares>,
  had_rests: Map<Text, Fraction>,
  ratio: Rational,
  entries: [MapEntry<Text, Fraction>],
  whole: Int,
  rest: Fraction,
) {
  require entries.size > 0, whole >= 0
  require has_divided(had_wholes, had_rests, ratio, entries[..entries.size - 1])

  spec last = entries[entries.size - 1]

  require rational.ratio(whole, 1).plus(rest.value()) == last.value.value().times(ratio)
  require if whole == 0 {
    identical(holdings, had_wholes)
  } else {
    holdings.entry_list()
      == had_wholes.entry_list() + [MapEntry { key: last.key, value: Shares(whole) }]
  }

  require if rest.value() == rational.zero() {
    identical(fractions, had_rests)
  } else {
    fractions.entry_list() == had_rests.entry_list() + [MapEntry { key: last.key, value: rest }]
  }

  claim has_divided(holdings, fractions, ratio, entries)

  prove every interest: Interest {
    through_shares(interest, holdings, fractions) == ratio.times(interest.through_entries(entries))
  } by {
    weight = interest.in_holder(last.key)
    (wholes, rests) =
      (through_wholes(interest, had_wholes.entry_list()), interest.through(had_rests))
    (of_whole, of_rest) = (rational.ratio(whole, 1).times(weight), rest.value().times(weight))
    rational.zero_and_one(weight)
    prove through_wholes(interest, holdings.entry_list()) == wholes.plus(of_whole) by {
      through_last_whole(interest, holdings.entry_list())
      rational.zero_and_one(wholes)
    }

    prove interest.through(fractions) == rests.plus(of_rest) by {
      through_last(interest, fractions.entry_list())
      rational.zero_and_one(rests)
    }

    regroups(rests, wholes, rational.ratio(whole, 1), rest.value(), weight)
    through_last(interest, entries)
    rational.commutes(ratio, last.value.value())
    rational.times_associates(ratio, last.value.value(), weight)
    rational.distributes(
      ratio,
      interest.through_entries(entries[..entries.size - 1]),
      last.value.value().times(weight),
    )
  }
}

proof fn regroups(
  rests: Rational,
  wholes: Rational,
  whole: Rational,
  rest: Rational,
  weight: Rational,
) {
  spec of_whole = whole.times(weight)
  spec of_rest = rest.times(weight)

  claim rests.plus(of_rest).plus(wholes.plus(of_whole))
    == rests.plus(wholes).plus(whole.plus(rest).times(weight))

  rational.distributes(weight, whole, rest)
  rational.plus_swaps(rests, of_rest, wholes.plus(of_whole))
  rational.plus_associates(rests.plus(wholes), of_whole, of_rest)
}

// There are `ratio` times as many shares, and each is that much smaller.
proof fn split_keeps_parts(
  before: Register,
  exact: Map<Text, Fraction>,
  ratio: Rational,
  holdings: Map<Text, Shares>,
  fractions: Map<Text, Fraction>,
  per_share: Rational,
) {
  require has_divided(holdings, fractions, ratio, exact.entry_list())
  require ratio.times(per_share) == before.per_share.value()
  require every interest: Interest {
    interest.through(exact) == through_shares(interest, before.holdings, before.fractions)
  }

  claim every interest: Interest {
    per_share.times(through_shares(interest, holdings, fractions)) == before.traced(interest)
  } by {
    traced_by_shares(before, interest)
    rational.commutes(ratio, per_share)
    rational.times_associates(per_share, ratio, interest.through(exact))
  }

  claim per_share.times(share_count(holdings, fractions)) == rational.one() by {
    everyone_holds_all(before)
    everyone_has_every_share(holdings, fractions)
  }
}

pub proof fn only_holders_matter(register: Register, first: Interest, second: Interest) {
  require every holder: Text {
    if register.has_holder(holder) { first.in_holder(holder) == second.in_holder(holder) }
  }

  claim register.traced(first) == register.traced(second)

  unfold register.traced(first)
  unfold register.traced(second)
  prove register.traced_by_holder(first) == register.traced_by_holder(second)
}

pub proof fn new_holders_are_buyers(register: Register, before: Register, sales: [Sale]) {
  require register.has_recorded(before, sales)
  claim every holder: Text {
    if register.has_holder(holder) {
      before.has_holder(holder) or any sale in sales { sale.buyer == holder }
    }
  }
}

spec fn Register.holder_list(self) -> [Text] {
  opaque

  claim are_distinct(result) and every name: Text { result.has(name) == @has_holder(name) }

  united(@holdings.keys(), @fractions.keys())
}

// It's enough to count the holders in whom there's any interest.
pub proof fn traced_through_some(register: Register, interest: Interest, names: [Text]) {
  require are_distinct(names)
  require every name: Text {
    if register.has_holder(name) {
      names.has(name) or interest.in_holder(name) == rational.zero()
    }
  }

  claim register.traced(interest) == register.traced_through(interest, names)

  (holdings, fractions, one) = (register.holdings, register.fractions, register.per_share.value())
  wholes =
    names.map(name => interest.through_part(name, rational.ratio(holdings.get(name) else 0, 1)))
  rests = names.map(name => interest.through_part(name, value_of(fractions, name)))
  shares = names.map(name => interest.through_part(name, register.exactly_held_by(name)))
  parts = names.map(name => interest.through_part(name, register.part_held_by(name)))
  wholes_among(holdings, interest, names)
  stakes.through_is_among(interest, fractions, fractions, names)
  prove every at, name in names {
    shares[at] == rests[at].plus(wholes[at]) and parts[at] == one.times(shares[at])
  } by {
    splits_a_part(
      one,
      rational.ratio(holdings.get(name) else 0, 1),
      value_of(fractions, name),
      interest.in_holder(name),
    )
  }

  rational.total_added(shares, rests, wholes)
  rational.total_scaled(parts, shares, one)
  traced_by_shares(register, interest)
}

proof fn splits_a_part(one: Rational, whole: Rational, rest: Rational, weight: Rational) {
  claim whole.plus(rest).times(weight) == rest.times(weight).plus(whole.times(weight))
  claim one.times(whole.plus(rest)).times(weight) == one.times(whole.plus(rest).times(weight))

  rational.distributes(weight, rest, whole)
  rational.times_associates(one, whole.plus(rest), weight)
}

proof fn wholes_among(holdings: Map<Text, Shares>, interest: Interest, names: [Text]) {
  require are_distinct(names)
  require every name, _ in holdings {
    names.has(name) or interest.in_holder(name) == rational.zero()
  }

  claim through_wholes(interest, holdings.entry_list()) == rational.total(
    names.map(name => interest.through_part(name, rational.ratio(holdings.get(name) else 0, 1)))
  )

  rational.zero_and_one_for_all()
  prove holdings.entry_list()
      .map(held => interest.through_part(held.key, rational.ratio(held.value, 1)))
    == holdings.keys()
      .map(name => interest.through_part(name, rational.ratio(holdings.get(name) else 0, 1)))
  same_terms(
    holdings.keys(),
    name => interest.through_part(name, rational.ratio(holdings.get(name) else 0, 1)),
    names,
    name => interest.through_part(name, rational.ratio(holdings.get(name) else 0, 1)),
  )
}

pub proof fn through_last_holder(register: Register, interest: Interest, names: [Text]) {
  claim register.traced_through(interest, names)
    == if names.last() is some(last) {
      register.traced_through(interest, names[..names.size - 1])
        .plus(interest.through_part(last, register.part_held_by(last)))
    } else {
      rational.zero()
    }

  if names.size > 0 {
    totals.last_term_adds(names, name => interest.through_part(name, register.part_held_by(name)))
  }
}

pub proof fn traces_nothing(register: Register, interest: Interest) {
  require every name: Text {
    if register.has_holder(name) { interest.in_holder(name) == rational.zero() }
  }

  claim register.traced(interest) == rational.zero()

  traced_through_some(register, interest, [])
}

// What's traced for some owners between them is what's traced for each, added up.
pub proof fn traced_for_each(register: Register, names: [Text], all: Map<Text, stakes.Stakes>) {
  require are_distinct(names)
  claim register.traced(:owners(names, all))
    == rational.total(names.map(name => register.traced(:owner(name, all))))

  together = Interest.owners(names, all)
  if names.last() is some(last) {
    rest = names[..names.size - 1]
    traced_for_each(register, rest, all)
    (others, own) = (Interest.owners(rest, all), Interest.owner(last, all))
    prove every holder: Text {
      together.in_holder(holder) == others.in_holder(holder).plus(own.in_holder(holder))
    } by {
      stakes.one_more_owner(names, all, holder)
    }

    traced_adds(register, together, others, own)
  } else {
    traces_nothing(register, together)
  }
}

spec fn Register.terms(self, interest: Interest, names: [Text]) -> [Rational] {
  claim result.size == names.size
  claim every at, name in names {
    result[at] == interest.through_part(name, @part_held_by(name))
  }

  names.map(name => interest.through_part(name, @part_held_by(name)))
}

proof fn traced_adds(register: Register, both: Interest, first: Interest, second: Interest) {
  require every holder: Text {
    both.in_holder(holder) == first.in_holder(holder).plus(second.in_holder(holder))
  }

  claim register.traced(both) == register.traced(first).plus(register.traced(second))

  names = register.holder_list()
  traced_through_some(register, both, names)
  traced_through_some(register, first, names)
  traced_through_some(register, second, names)
  prove every at, name in names {
    register.terms(both, names)[at]
      == register.terms(first, names)[at].plus(register.terms(second, names)[at])
  } by {
    rational.distributes(register.part_held_by(name), first.in_holder(name), second.in_holder(name))
  }

  rational.total_added(
    register.terms(both, names),
    register.terms(first, names),
    register.terms(second, names),
  )
}

// Each holder's part in one register times the interest in them, plus that in another times
// `level`.
spec fn mixed_terms(
  first: Register,
  second: Register,
  interest: Interest,
  level: Rational,
  names: [Text],
) -> [Rational] {
  claim result.size == names.size and every at, name in names {
    result[at] == interest.through_part(name, first.part_held_by(name))
      .plus(level.times(second.part_held_by(name)))
  }

  names.map(
    name => interest.through_part(name, first.part_held_by(name))
      .plus(level.times(second.part_held_by(name)))
  )
}

proof fn mixed_total(
  first: Register,
  second: Register,
  interest: Interest,
  level: Rational,
  names: [Text],
) {
  require are_distinct(names)
  require every name: Text {
    names.has(name) == (first.has_holder(name) or second.has_holder(name))
  }

  claim rational.total(mixed_terms(first, second, interest, level, names))
    == first.traced(interest).plus(level)

  traced_through_some(first, interest, names)
  traced_through_some(second, :everyone, names)
  everyone_holds_all(second)
  rational.zero_and_one_for_all()
  levels = names.map(name => level.times(second.part_held_by(name)))
  rational.total_scaled(levels, second.terms(:everyone, names), level)
  rational.total_added(
    mixed_terms(first, second, interest, level, names),
    first.terms(interest, names),
    levels,
  )
}

// Moving shares among holders in whom the interest is the same leaves it as it was.
proof fn moves_keep_traced(after: Register, before: Register, interest: Interest, level: Rational) {
  require every name: Text {
    after.part_held_by(name) == before.part_held_by(name) or interest.in_holder(name) == level
  }

  claim after.traced(interest) == before.traced(interest)

  names = united(after.holder_list(), before.holder_list())
  mixed_total(after, before, interest, level, names)
  mixed_total(before, after, interest, level, names)
  (ahead, behind) = (
    mixed_terms(after, before, interest, level, names),
    mixed_terms(before, after, interest, level, names),
  )
  prove every at, name in names { ahead[at] == behind[at] } by {
    (has, had) = (after.part_held_by(name), before.part_held_by(name))
    rational.commutes(level, has)
  }

  rational.plus_cancels(after.traced(interest), before.traced(interest), level)
}

pub proof fn sales_keep_traced(
  after: Register,
  before: Register,
  sales: [Sale],
  interest: Interest,
  level: Rational,
) {
  require after.has_recorded(before, sales)
  require every sale in sales {
    interest.in_holder(sale.seller) == level and interest.in_holder(sale.buyer) == level
  }

  claim after.traced(interest) == before.traced(interest)

  prove every name: Text {
    interest.in_holder(name) == level or (sold_by(name, sales) == 0 and bought_by(name, sales) == 0)
  }

  moves_keep_traced(after, before, interest, level)
}

pub proof fn no_sales_change_nothing(after: Register, before: Register) {
  require after.has_recorded(before, [])
  claim after == before
  claim every interest: Interest { after.traced(interest) == before.traced(interest) } by {
    sales_keep_traced(after, before, [], interest, rational.zero())
  }
}
