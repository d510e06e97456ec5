// Totals that have a term for each name, for claims only. Neither the order of the names matters,
// nor any name whose term is zero.
import ./rational { Rational, total, zero }

pub spec fn are_distinct(names: [Text]) -> Bool { names.all_distinct(name => name) }

pub proof fn same_terms(
  names: [Text],
  term: fn(Text) -> Rational,
  others: [Text],
  other_term: fn(Text) -> Rational,
) {
  require are_distinct(names), are_distinct(others)
  require every name in names {
    term(name) == if others.has(name) { other_term(name) } else { zero() }
  }

  require every name in others { names.has(name) or other_term(name) == zero() }
  decreases names.size + others.size
  claim total(names.map(term)) == total(others.map(other_term))

  if names.last() is some(name) {
    rest = names[..names.size - 1]
    last_term_adds(names, term)
    if others.find(name) is some(at) {
      same_terms(rest, term, others.without(at), other_term)
      prove others.without(at).map(other_term) == others.map(other_term).without(at)
      rational.total_without(others.map(other_term), at)
    } else {
      same_terms(rest, term, others, other_term)
    }
  } else if others.size > 0 {
    last_term_adds(others, other_term)
    same_terms(names, term, others[..others.size - 1], other_term)
  }
}

pub proof fn last_term_adds(names: [Text], term: fn(Text) -> Rational) {
  require names.size > 0

  spec end = names.size - 1
  spec rest = total(names[..end].map(term))

  claim total(names.map(term)) == rest.plus(term(names[end]))
  claim if term(names[end]) == zero() { total(names.map(term)) == rest }

  prove names.map(term)[..end] == names[..end].map(term)
  rational.zero_and_one(rest)
}

pub proof fn one_term(names: [Text], term: fn(Text) -> Rational, only: Text) {
  require are_distinct(names), every name in names { name == only or term(name) == zero() }
  claim total(names.map(term)) == if names.has(only) { term(only) } else { zero() }

  if names.size > 0 {
    last_term_adds(names, term)
    one_term(names[..names.size - 1], term, only)
    rational.zero_and_one(term(only))
  }
}

// The first list, and then whatever else the second has.
pub spec fn united(names: [Text], others: [Text]) -> [Text] {
  opaque

  claim every name: Text { result.has(name) == (names.has(name) or others.has(name)) }
  claim if are_distinct(names) and are_distinct(others) { are_distinct(result) }

  names + apart_from(others, names)
}

spec fn apart_from(names: [Text], others: [Text]) -> [Text] {
  opaque

  claim every name: Text {
    result.has(name) == (names.has(name) and not others.has(name))
  }

  claim if are_distinct(names) { are_distinct(result) }

  names.filter(name => not others.has(name))
}

// Two totals differ just as their `changed` terms do.
pub proof fn changed_terms(
  names: [Text],
  term: fn(Text) -> Rational,
  others: [Text],
  other_term: fn(Text) -> Rational,
  changed: [Text],
) {
  require are_distinct(names), are_distinct(others), are_distinct(changed)
  require every name: Text { names.has(name) or term(name) == zero() }
  require every name: Text { others.has(name) or other_term(name) == zero() }
  require every name: Text { changed.has(name) or term(name) == other_term(name) }
  claim total(names.map(term)).plus(total(changed.map(other_term)))
    == total(others.map(other_term)).plus(total(changed.map(term)))

  changed_and_rest(names, term, changed)
  changed_and_rest(others, other_term, changed)
  same_terms(apart_from(names, changed), term, apart_from(others, changed), other_term)
  regroups(
    total(changed.map(term)),
    total(apart_from(names, changed).map(term)),
    total(changed.map(other_term)),
  )
}

proof fn changed_and_rest(names: [Text], term: fn(Text) -> Rational, changed: [Text]) {
  require are_distinct(names), are_distinct(changed)
  require every name in changed { names.has(name) or term(name) == zero() }

  spec rest = apart_from(names, changed)

  claim total(names.map(term)) == total(changed.map(term)).plus(total(rest.map(term)))

  all = united(changed, names)
  same_terms(names, term, all, term)
  prove all.map(term) == changed.map(term) + rest.map(term)
  rational.total_of_both(changed.map(term), rest.map(term))
}

proof fn regroups(was: Rational, same: Rational, now: Rational) {
  claim was.plus(same).plus(now) == now.plus(same).plus(was)

  rational.plus_swaps(was, same, now)
  rational.plus_swaps(now, same, was)
}
