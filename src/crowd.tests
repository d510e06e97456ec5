// Registers with many more owners than a sale changes. What the library keeps up to date is
// compared with working it all out afresh, at thresholds that leave no room for rounding.
import ./assessment { assess }
import ./examples { company, income, sale }
import ./facts { Case, Cause, Company, GroupTransfer, Sale, Shares }
import ./fraction { Fraction }
import ./ownership { Ownership }
import ./stakes { Stakes, stake_of }

const people: List<Text> = List.filled_by(12, at => "H{at}")
const firms: List<Text> = ["Mill", "Shop", "Family", "Trust"]
const everyone: List<Text> = firms + people

type Firm = Int where 0 <= it < 4
type Holder = Int where 0 <= it < 16
data Trade { firm: Firm, seller: Holder, buyer: Holder, shares: Shares }

fn opening() -> List<Company> {
  crowd = List.filled_by(9, at => (people[at], Shares(1_000_003 + 11 * at)))
  [
    company("Mill", crowd + [("Family", 700_001), ("Trust", 500_009)]),
    company("Shop", [("Mill", 900), ("H1", 70), ("H11", 31)]),
    company("Family", [("H0", 101), ("H9", 53)]),
    company("Trust", [("H10", 67), ("H2", 29)]),
  ]
}

// The sales, and every company's stakes before the first and after each.
data Past { sales: List<Sale>, states: List<Map<Text, Stakes>> }

// Leaves out a trade that would close a circle.
fn past_of(trades: [Trade]) -> Past {
  var companies = opening()
  var past = Past { sales: [], states: [Ownership.new(people, companies).stakes] }
  for Trade { firm, seller, buyer, shares } in trades {
    var next = companies
    edit held = next[firm].shares
    from = copy held.key_at(seller % held.size)
    to = everyone.filter(name => name != from)[buyer % 15]
    count = min(shares, held[from])
    if count == held[from] { _ = held.swap_remove(from) } else { held[from] -= count }
    held[to] = (held.get(to) else 0) + count

    afresh = Ownership.new(people, next) catch :no_final_owner(_) { continue }
    past.sales.push(sale("2021-07-01", firms[firm], from, to, count))
    past.states.push(afresh.stakes)
    companies = next
  }

  past
}

// Each owner's least stake in any of these, added up.
fn shared_by(all: [Stakes]) -> Fraction {
  var total = Fraction.zero()
  for owner in people {
    var least = stake_of(all[0], owner)
    for other in all {
      if stake_of(other, owner).is_below(least) { least = stake_of(other, owner) }
    }

    total = total.plus(least)
  }

  total
}

fn Past.case(self, threshold: Fraction) -> Case {
  Case {
    threshold,
    final_owners: people,
    companies: opening(),
    results: firms.map(name => income(name, 2020, -100)),
    sales: @sales,
  }
}

test "stakes, continuity and blame are exact, with the threshold met exactly on the way" (
  trades: List<Trade>,
  firm: Firm,
  turn: Size,
  split_years: Bool,
) {
  past = past_of(trades)
  states = past.states.map(state => state[firms[firm]])
  kept = List.filled_by(states.size, at => shared_by(states[..=at]))
  threshold = kept[turn % kept.size]
  fatal = kept.find_where(part => part.is_below(threshold))

  var case = Case { ..past.case(threshold), split_years }
  case.results.push(income(firms[firm], 2021, 50))
  assessment = assess(case)
  expect assessment.ownership.stakes == past.states[past.sales.size]

  loss = assessment.ledger.losses[firms[firm]].by_year[0]
  expect loss.continuity.kept == kept[fatal else past.sales.size]
  expect loss.continuity.broken_by == fatal.map(at => Cause.sale(past.sales[at - 1]))
  expect loss.uses.any(use => use.before is not none) == (split_years and fatal is not none)
}

test "two companies are a group at their least common ownership, and not a bit above it" (
  trades: List<Trade>,
  giver: Firm,
  taker: Firm,
) {
  if giver == taker { return }
  past = past_of(trades)
  common = past.states.map(state => shared_by([state[firms[giver]], state[firms[taker]]]))
  transfer = GroupTransfer { year: 2021, giver: firms[giver], taker: firms[taker], amount: 1 }
  tiny = Fraction.ratio(1, Int.max_value())
  for part in common {
    for threshold in [part, part.plus(tiny.times(tiny).times(tiny))] {
      if Fraction.ratio(1, 1).is_below(threshold) { continue }
      case = Case {
        ..past.case(Fraction.zero()),
        group_threshold: threshold,
        group_transfers: [transfer],
      }

      expect (assess(case).rulings[0].shortfall == :not_a_group)
        == common.any(other => other.is_below(threshold))
    }
  }
}
