// Who holds a company's shares directly.
part proofs/register

import ./facts { Company, Sale, ShareSplit, Shares }
import ./fraction { Fraction, total_value }
import ./problem { Problem }
import ./rational { Rational }
import ./stakes { Interest, add_stake, everyone_has_the_total, through_last, value_of }
import ./totals { are_distinct, same_terms, united }

pub type Register {
  pub readonly holdings: Map<Text, Shares>,  // Whole shares, which are all that can be sold.

  // What a holder has besides, if a share split didn't divide their holding.
  pub readonly fractions: Map<Text, Fraction>,
  per_share: Fraction,  // The part of the company that one share is.
}
  // The shares add up to the whole company, so a sale never makes or loses one.
  claim @per_share.value().times(share_count(@holdings, @fractions)) == rational.one()
  claim every _, rest in @fractions { rest.top() < rest.bottom() }

spec fn share_count(holdings: Map<Text, Shares>, fractions: Map<Text, Fraction>) -> Rational {
  rational.ratio(holdings.values().sum(), 1).plus(total_value(fractions.values()))
}

internal fn Register.of(company: Company) -> Register {
  claim if succeeds {
    identical(result.holdings, company.shares) and result.fractions.is_empty()
  }

  var issued = 0
  for shares in company.shares.values() {
    issued = issued.checked_add(shares) else fail Problem.too_many_shares(company.name)
  }

  if issued == 0 { fail Problem.no_shares(company.name) }
  proof one_of_so_many(issued)
  Register { holdings: company.shares, fractions: Map(), per_share: Fraction.ratio(1, issued) }
}

// A holder's whole shares.
pub fn Register.held_by(self, holder: Str) -> Int {
  claim if @holdings.has(holder) { result == @holdings[holder] } else { result == 0 }

  @holdings.get(holder) else 0
}

// A holder's shares, with any fraction of one.
internal spec fn Register.exactly_held_by(self, holder: Text) -> Rational {
  shares_of(holder, @holdings, @fractions)
}

spec fn shares_of(
  holder: Text,
  holdings: Map<Text, Shares>,
  fractions: Map<Text, Fraction>,
) -> Rational {
  rational.ratio(holdings.get(holder) else 0, 1).plus(value_of(fractions, holder))
}

internal fn Register.has_holder(self, name: Str) -> Bool {
  @holdings.has(name) or @fractions.has(name)
}

internal fn Register.holders(self) -> List<Text> {
  claim every name: Text { result.has(name) == @has_holder(name) }
  claim are_distinct(result)

  @holdings.keys() + @fractions.keys().filter(name => not @holdings.has(name))
}

// A holder's part of the company.
internal fn Register.part_of(self, holder: Str) -> Fraction {
  claim result.value() == @part_held_by(holder) by {
    whole = rational.ratio(@held_by(holder), 1)
    rational.distributes(@per_share.value(), whole, value_of(@fractions, holder))
    rational.zero_and_one(whole)
  }

  whole = @per_share.times_whole(@held_by(holder))
  if @fractions.get(holder) is some(rest) { whole.plus(@per_share.times(rest)) } else { whole }
}

internal spec fn Register.part_held_by(self, holder: Text) -> Rational {
  opaque
  @per_share.value().times(@exactly_held_by(holder))
}

// Each of these holders' part of the shares, times the interest in that holder, added up.
internal spec fn Register.traced_through(self, interest: Interest, holders: [Text]) -> Rational {
  opaque
  rational.total(holders.map(holder => interest.through_part(holder, @part_held_by(holder))))
}

// Each holder's part of the shares, times the interest in that holder, added up.
internal spec fn Register.traced(self, interest: Interest) -> Rational {
  opaque
  rational.total(@traced_by_holder(interest))
}

spec fn Register.traced_by_holder(self, interest: Interest) -> [Rational] {
  one = @per_share.value()
  @holdings.entry_list()
      .map(held => interest.through_part(held.key, one.times(rational.ratio(held.value, 1))))
    + @fractions.entry_list()
      .map(rest => interest.through_part(rest.key, one.times(rest.value.value())))
}

pub spec fn sold_by(holder: Text, sales: [Sale]) -> Int {
  sales.sum(sale => if sale.seller == holder { Int(sale.shares) } else { 0 })
}

pub spec fn bought_by(holder: Text, sales: [Sale]) -> Int {
  sales.sum(sale => if sale.buyer == holder { Int(sale.shares) } else { 0 })
}

// Whether each seller already held all that they sold, and just those shares have moved.
pub spec fn Register.has_recorded(self, before: Register, sales: [Sale]) -> Bool {
  identical(@fractions, before.fractions)
    and @per_share == before.per_share
    and every holder: Text {
      unsold = before.held_by(holder) - sold_by(holder, sales)
      unsold >= 0 and @held_by(holder) == unsold + bought_by(holder, sales)
    }
}

// Whether some sales can all happen at one moment.
internal spec fn Register.allows(self, sales: [Sale]) -> Bool {
  every sale in sales {
    sale.seller != sale.buyer and sold_by(sale.seller, sales) <= @held_by(sale.seller)
  }
}

// Nobody can sell shares that they're only now buying.
internal fn Register.check(self, sales: [Sale]) fails Problem {
  claim succeeds == @allows(sales)

  var unsold = Map<Text, Int>()
  for at, sale in sales {
    invariant every earlier in sales[..at] { earlier.seller != earlier.buyer }
    invariant every holder: Text {
      left = unsold.get(holder) else @held_by(holder)
      left >= 0 and left == @held_by(holder) - sold_by(holder, sales[..at])
    }

    prove sold_by(sale.seller, sales[..at]) + sale.shares <= sold_by(sale.seller, sales)
    if sale.seller == sale.buyer { fail Problem.sale_to_self(sale) }
    edit left = unsold.get_or_insert(sale.seller, @held_by(sale.seller))
    if left < sale.shares { fail Problem.oversold(sale, @held_by(sale.seller)) }
    left -= sale.shares
  }
}

// Records some sales of its shares that all happen at one moment.
internal fn Register.record(edit self, sales: [Sale]) {
  proved require @allows(sales)
  claim @has_recorded(old self, sales)

  spec issued = @holdings.values().sum()

  // Every seller goes before any buyer, so that no holding overflows on the way.
  for at, sale in sales {
    invariant @holdings.values().sum() == issued - sales[..at].sum(earlier => Int(earlier.shares))
    invariant every holder: Text {
      (@holdings.get(holder) else 0) == (old self).held_by(holder) - sold_by(holder, sales[..at])
    }

    prove sold_by(sale.seller, sales[..at]) + sale.shares <= sold_by(sale.seller, sales)
    unsold = @holdings[sale.seller] - sale.shares
    if unsold == 0 {
      _ = @holdings.swap_remove(sale.seller)
    } else {
      @holdings[sale.seller] = unsold
    }
  }

  for at, sale in sales {
    invariant @holdings.values().sum() == issued - sales[at..].sum(later => Int(later.shares))
    invariant every holder: Text {
      (@holdings.get(holder) else 0)
        == (old self).held_by(holder) - sold_by(holder, sales) + bought_by(holder, sales[..at])
    }

    @holdings[sale.buyer] = (@holdings.get(sale.buyer) else 0) + sale.shares
  }
}

// Whether each holder has exactly the new shares for every so many old ones, and nobody's part of
// the company has changed.
internal spec fn Register.has_split_shares(self, before: Register, split: ShareSplit) -> Bool {
  ratio = rational.ratio(split.new_shares, split.old_shares)
  (every holder: Text {
    @exactly_held_by(holder) == before.exactly_held_by(holder).times(ratio)
  })
    and (every holder: Text { before.has_holder(holder) or not @has_holder(holder) })
    and every interest: Interest { @traced(interest) == before.traced(interest) }
}

// The register after a share split. Nothing is rounded, since that would move the holders' stakes.
internal fn Register.after_split(self, split: ShareSplit) -> Register {
  claim if succeeds { result.has_split_shares(self, split) }

  ratio = Fraction.ratio(split.new_shares, split.old_shares)
  issued = ratio.divided_by(@per_share)
  if issued.whole_and_rest() is none { fail Problem.split_too_large(split) }

  var holdings = Map<Text, Shares>(), fractions = Map<Text, Fraction>()
  exact = @exact_holdings()
  spec entries = exact.entry_list()
  spec var done = 0
  proof divides_nothing(holdings, fractions, ratio.value())
  for holder, held in exact {
    // The holders that are done have their new shares, and the others have none yet.
    invariant 0 <= done <= entries.size and _rest.size() == entries.size - done
    invariant has_divided(holdings, fractions, ratio.value(), entries[..done])
    invariant every _, rest in fractions { rest.top() < rest.bottom() }
    invariant every name: Text {
      if exact.has(name) and not _rest.has(name) {
        shares_of(name, holdings, fractions) == value_of(exact, name).times(ratio.value())
      } else {
        not holdings.has(name) and not fractions.has(name)
      }
    }

    spec (had_wholes, had_rests) = (holdings, fractions)
    (whole, rest) =
      held.times(ratio).whole_and_rest() else panic("nobody holds more than was issued")
    spec left = rest
    if whole > 0 { holdings[holder] = whole }
    if not rest.is_zero() { fractions[holder] = rest }
    spec done += 1
    proof divides_one_more(
      holdings,
      fractions,
      had_wholes,
      had_rests,
      ratio.value(),
      entries[..done],
      whole,
      left,
    )
  }

  per_share = @per_share.divided_by(ratio)
  proof split_keeps_parts(self, exact, ratio.value(), holdings, fractions, per_share.value())
  after = Register { holdings, fractions, per_share }
  prove every interest: Interest { after.traced(interest) == @traced(interest) } by {
    traced_by_shares(after, interest)
  }

  proof rational.zero_and_one(ratio.value())
  proof rational.zero_and_one(rational.zero())
  after
}

fn Register.exact_holdings(self) -> Map<Text, Fraction> {
  claim every name: Text {
    result.has(name) == @has_holder(name) and value_of(result, name) == @exactly_held_by(name)
  }

  claim every interest: Interest {
    interest.through(result) == through_shares(interest, @holdings, @fractions)
  }

  var exact = @fractions
  spec entries = @holdings.entry_list()
  spec var done = 0
  prove every number: Rational {
    number.plus(rational.zero()) == number and rational.zero().plus(number) == number
  } by {
    rational.zero_and_one(number)
  }

  for holder, held in @holdings {
    invariant 0 <= done <= entries.size and _rest.size() == entries.size - done
    invariant every name: Text {
      if @holdings.has(name) and not _rest.has(name) {
        exact.has(name) and value_of(exact, name) == @exactly_held_by(name)
      } else {
        exact.get(name) == @fractions.get(name)
      }
    }

    invariant every interest: Interest {
      interest.through(exact)
        == interest.through(@fractions).plus(through_wholes(interest, entries[..done]))
    }

    add_stake(edit exact, holder, Fraction.ratio(held, 1))
    spec done += 1
    proof rational.commutes(value_of(@fractions, holder), rational.ratio(held, 1))
    proof counts_one_more(@fractions, entries[..done])
  }

  exact
}
