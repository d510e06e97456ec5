// Compares the library with a slow model that shares none of its code. The model keeps every past
// state of ownership, looks back over them for each dollar, and counts in whole numbers.
import ./assessment { assess }
import ./examples { company, income, percent, sale }
import ./facts { Case, Dollars, GroupTransfer, Sale, Shares }
import ./proposal { preview }

// Three people, then three companies. A company is held only by those before it.
const names: List<Text> = ["Ann", "Ben", "Cy", "Top", "Mid", "Low"]
const shares_each = 12
const whole = shares_each * shares_each * shares_each
const opening = [[8, 4, 0, 0, 0, 0], [0, 0, 1, 11, 0, 0], [1, 0, 0, 2, 9, 0]]
const days: List<Text> = ["01-01", "06-15", "12-31"]

type Firm = Int where 0 <= it < 3
type Period = Int where 0 <= it < 4  // A year from 2020.
type Day = Int where 0 <= it < 12    // Each year has three days.
type Small = Int where 0 <= it <= 6
type Threshold = none_needed | quarter | half | three_quarters | all_needed

// Any numbers make a valid sale, since they choose among those that are possible on the day.
data Deal { day: Day, firm: Firm, seller: Small, buyer: Small, shares: Small }
data Offer { year: Period, giver: Firm, taker: Firm, amount: Small }

data World {
  threshold: Threshold,
  group_threshold: Threshold?,
  gains: [[Small; 4]; 3],  // Income is 3 less than this.
  deals: List<Deal>,
  offers: List<Offer>,
}

type Holdings = [[Int; 6]; 3]

data History { states: List<(Int, Holdings)>, sales: List<Sale> }

fn history(deals: [Deal]) -> History {
  var held: Holdings = opening
  var past = History { states: [(-1, held)], sales: [] }
  for deal in deals.sorted_by(deal => deal.day) {
    everyone = List.filled_by(3 + deal.firm, at => at)
    sellers = everyone.filter(holder => held[deal.firm][holder] > 0)
    seller = sellers[deal.seller % sellers.size]
    buyer = everyone.filter(holder => holder != seller)[deal.buyer % (everyone.size - 1)]
    shares = min(deal.shares + 1, held[deal.firm][seller])
    held[deal.firm][seller] -= shares
    held[deal.firm][buyer] += shares
    past.states.push((deal.day, held))

    date = "{2020 + deal.day / 3}-{days[deal.day % 3]}"
    past.sales.push(sale(date, names[3 + deal.firm], names[seller], names[buyer], shares))
  }

  past
}

// A person's stake in a company, out of `whole`.
fn stake(held: Holdings, firm: Int, person: Int) -> Int {
  var total = held[firm][person] * whole
  for holder in 0..firm {
    total += held[firm][3 + holder] * stake(held, holder, person)
  }

  total / shares_each
}

// Every state from the opening of one year to the end of another.
fn History.between(self, first: Int, last: Int) -> List<Holdings> {
  start = @states.count(state => state.0 <= 3 * first) - 1
  @states[start..].filter(state => state.0 <= 3 * last + 2).map(state => state.1)
}

fn meets(parts: Int, threshold: Threshold) -> Bool { parts * 4 >= whole * Int(threshold) }

fn is_continuous(states: [Holdings], firm: Int, threshold: Threshold) -> Bool {
  lowest = [0, 1, 2].map(person => states.map(held => stake(held, firm, person)).sorted()[0])
  meets(lowest.sum(), threshold)
}

fn is_group(states: [Holdings], a: Int, b: Int, threshold: Threshold) -> Bool {
  states.all(held => {
    meets([0, 1, 2].sum(person => min(stake(held, a, person), stake(held, b, person))), threshold)
  })
}

// Each line is a loss with what was used, forfeited and available, or a profit with what's taxable.
fn modeled(world: World) -> List<Text> {
  past = history(world.deals)
  group_threshold = world.group_threshold else world.threshold
  var left = world.gains.map(row => row.map(gain => Int(gain) - 3))
  for year in 0..4 {
    own = List.filled_by(3, firm => Offer { year, giver: firm, taker: firm, amount: 6 })
    for Offer { giver, taker, amount, .. } in own
        + world.offers.filter(offer => offer.year == year) {
      for _ in 0..amount {
        oldest = List.filled_by(year + 1, at => at).find_where(arose => {
          states = past.between(arose, year)
          left[giver][arose] < 0
            and is_continuous(states, giver, world.threshold)
            and is_group(states, giver, taker, group_threshold)
        })

        if left[taker][year] > 0 and oldest is some(arose) {
          left[giver][arose] += 1
          left[taker][year] -= 1
        }
      }
    }
  }

  var lines = List<Text>()
  for firm, gains in world.gains {
    for year, gain in gains {
      label = "{names[3 + firm]} {2020 + year}"
      rest = Dollars(left[firm][year].abs())
      if gain >= 3 {
        lines.push("{label} taxable {rest}")
      } else {
        forfeited = if is_continuous(past.between(year, 3), firm, world.threshold) {
          0
        } else {
          rest
        }

        lines.push("{label} {Dollars(3 - gain) - rest} {forfeited} {rest - forfeited}")
      }
    }
  }

  lines.sorted()
}

fn as_case(world: World) -> Case {
  var case = Case {
    threshold: percent(25 * Int(world.threshold)),
    group_threshold: world.group_threshold.map(threshold => percent(25 * Int(threshold))),
    final_owners: names[..3],
    companies: [],
    sales: history(world.deals).sales,
  }

  for firm in reverse 0..3 {
    var holders = List<(Text, Shares)>()
    for holder, shares in opening[firm] {
      if shares > 0 { holders.push((names[holder], shares)) }
    }

    case.companies.push(company(names[3 + firm], holders))
    for year in reverse 0..4 {
      case.results.push(income(names[3 + firm], 2020 + year, Dollars(world.gains[firm][year] - 3)))
    }
  }

  for Offer { year, giver, taker, amount } in world.offers {
    if giver == taker { continue }
    case.group_transfers.push(GroupTransfer {
      year: 2020 + year,
      giver: names[3 + giver],
      taker: names[3 + taker],
      amount: Dollars(amount),
    })
  }

  case
}

fn assessed(case: Case) -> List<Text> {
  ledger = assess(case).ledger
  var lines =
    ledger.profits.map((_, profit) => "{profit.company} {profit.year} taxable {profit.taxable()}")
  for name, losses in ledger.losses {
    for loss in losses.by_year {
      lines.push("{name} {loss.year} {loss.used} {loss.forfeited()} {loss.available()}")
    }
  }

  lines.sorted()
}

test "every loss and profit comes out as the model says" (world: World) {
  expect assessed(as_case(world)) == modeled(world)
}

test "a preview foretells what recording the sale forfeits" (world: World, last: Deal) {
  // On the last day, so that the other deals pick the same sales with it as without it.
  after = World { ..world, deals: world.deals + [Deal { ..last, day: 11 }] }
  proposed = as_case(after).sales[world.deals.size]
  foretold = preview(as_case(world), proposed)
    .filter(effect => effect.destroyed() > 0)
    .map(effect => "{effect.company} {effect.with_sale.year} {effect.destroyed()}")

  var expected = List<Text>()
  for at, line in modeled(after) {
    [name, year, _, forfeited, _] = line.words().list() else continue
    [_, _, _, before, _] = modeled(world)[at].words().list() else panic("both have the same losses")
    extra = dollars(forfeited) - dollars(before)
    if extra > 0 { expected.push("{name} {year} {extra}") }
  }

  expect foretold.sorted() == expected
}

fn dollars(text: Str) -> Dollars { Dollars.read(text) else panic("the model prints amounts") }

// Generated offers seldom fall just after two companies have become a group.
test "it agrees when every company offers every other its losses each year" (world: World) {
  var offers = List<Offer>()
  for year in 0..4 {
    for giver in 0..3 {
      for taker in 0..3 { offers.push(Offer { year, giver, taker, amount: 1 }) }
    }
  }

  busy = World { ..world, offers }
  expect assessed(as_case(busy)) == modeled(busy)
}
