// Compares the library with a slow model that shares none of its code. The model keeps every past
// state of ownership, looks back over them for each dollar, and counts in whole numbers.
import ./assessment { Shortfall, assess }
import ./examples { company, income, percent, sale }
import ./facts { Case, Cause, Company, Dollars, GroupTransfer, Sale, Shares }
import ./losses { Loss }
import ./stakes { Stakes }
import ./proposal { preview }

// Three people, then three companies. Any of the six may hold any company.
const names: List<Text> = ["Ann", "Ben", "Cy", "Top", "Mid", "Low"]
const shares_each = 12
const days: List<Text> = ["01-01", "06-15", "12-31"]

type Firm = Int where 0 <= it < 3
type Period = Int where 0 <= it < 4  // A year from 2020.
type Day = Int where 0 <= it < 12    // Each year has three days.
type Small = Int where 0 <= it <= 6
type Threshold = none_needed | quarter | half | three_quarters | all_needed

// How many of each company's shares each of the six holds.
type Holdings = [[Int; 6]; 3]

type Opening = chain | pair | circle

table opening_holdings(opening: Opening) -> Holdings {
  :chain  => [[8, 4, 0, 0, 0, 0], [0, 0, 1, 11, 0, 0], [1, 0, 0, 2, 9, 0]]
  :pair   => [[6, 3, 0, 0, 3, 0], [0, 0, 4, 8, 0, 0], [0, 1, 0, 0, 9, 2]]
  :circle => [[5, 0, 0, 0, 0, 7], [0, 2, 0, 10, 0, 0], [0, 0, 0, 0, 12, 0]]
}

// These numbers choose among the day's holders, so that few sales are impossible.
data Pick { firm: Firm, seller: Small, buyer: Small, shares: Small }

// A sale by itself, or the first sale of a deal and the rest of them.
data Plan { day: Day, first: Pick, rest_of_deal: List<Pick>? }
data Offer { year: Period, giver: Firm, taker: Firm, amount: Small }

data World {
  opening: Opening,
  threshold: Threshold,
  group_threshold: Threshold?,
  gains: [[Small; 4]; 3],  // Income is 3 less than this.
  plans: List<Plan>,
  offers: List<Offer>,
}

// The sale that a pick chose. Its seller and buyer are positions in `names`.
data Trade { firm: Firm, seller: Int, buyer: Int, shares: Shares }

// The trades of one moment.
data Step { day: Day, deal: Text? = none, trades: List<Trade> = [] }

fn Step.as_sales(self) -> List<Sale> {
  date = "{2020 + @day / 3}-{days[@day % 3]}"
  @trades.map(trade => Sale {
    ..sale(date, names[3 + trade.firm], names[trade.seller], names[trade.buyer], trade.shares),
    deal: @deal,
  })
}

fn Step.as_cause(self) -> Cause {
  first = @as_sales()[0]
  if @deal is some(name) { :deal(name, first.date) } else { :sale(first) }
}

fn Step.applied_to(self, before: Holdings) -> Holdings {
  var held = before
  for Trade { firm, seller, buyer, shares } in @trades {
    held[firm][seller] -= shares
    held[firm][buyer] += shares
  }

  held
}

fn left_to_sell(before: Holdings, trades: [Trade], firm: Int, seller: Int) -> Int {
  own = trades.filter(trade => trade.firm == firm and trade.seller == seller)
  before[firm][seller] - own.sum(trade => Int(trade.shares))
}

// The first sale that takes its seller past what they held before the step.
fn Step.oversold(self, before: Holdings) -> Sale? {
  for at, trade in @trades {
    if left_to_sell(before, @trades[..=at], trade.firm, trade.seller) < 0 { return @as_sales()[at] }
  }

  none
}

// The state at each position is the one just before the step at that position.
data History { states: List<Holdings>, steps: List<Step> = [] }

fn History.steps_through(self, day: Int) -> Int { @steps.count(step => step.day <= day) }

fn History.at_end_of(self, day: Int) -> Holdings { @states[@steps_through(day)] }

fn History.first_steps(self, count: Int) -> History {
  History { states: @states[..=count], steps: @steps[..count] }
}

// Leaves out a pick whose seller has nothing left to sell.
fn History.choose(self, day: Day, picks: [Pick]) -> Step {
  held = @at_end_of(day)
  everyone = List.filled_by(6, at => at)
  var step = Step { day }
  for pick in picks {
    sellers = everyone.filter(holder => held[pick.firm][holder] > 0)
    seller = sellers[pick.seller % sellers.size]
    buyer = everyone.filter(holder => holder != seller)[pick.buyer % 5]
    shares = min(pick.shares + 1, left_to_sell(held, step.trades, pick.firm, seller))
    if shares > 0 {
      step.trades.push(Trade { firm: pick.firm, seller, buyer, shares })
    }
  }

  step
}

// Leaves out a plan that would end in a circle with no final owner.
fn history(world: World) -> History {
  var past = History { states: [opening_holdings(world.opening)] }
  for at, plan in world.plans.sorted_by(plan => plan.day) {
    var step = past.choose(plan.day, [plan.first] + (plan.rest_of_deal else []))
    if plan.rest_of_deal is not none { step.deal = "Deal {at}" }
    held = step.applied_to(past.at_end_of(plan.day))
    if has_closed_circle(held) { continue }
    past.states.push(held)
    past.steps.push(step)
  }

  past
}

// Only a deal's first sale is listed in its turn. The rest follow all the other steps.
fn History.as_sales(self) -> List<Sale> {
  steps = @steps.map(step => step.as_sales())
  steps.map(sales => sales[0]) + steps.flat_map(sales => copy sales[1..])
}

// A fraction that's reduced only to be printed.
data Part { top: Int, bottom: Int } where bottom > 0

fn Part.is_below(self, other: Part) -> Bool { @top * other.bottom < other.top * @bottom }

fn Part.printed(self) -> Text { "{@top / @top.gcd(@bottom)}/{@bottom / @top.gcd(@bottom)}" }

fn least(parts: [Part]) -> Part {
  var found = parts[0]
  for part in parts {
    if part.is_below(found) { found = part }
  }

  found
}

fn total(parts: [Part]) -> Part {
  var top = 0, bottom = 1
  for part in parts {
    (top, bottom) = (top * part.bottom + part.top * bottom, bottom * part.bottom)
  }

  Part { top, bottom }
}

type Matrix = [[Int; 3]; 3]

fn determinant(rows: Matrix) -> Int {
  [0, 1, 2].sum(at => {
    (next, last) = ((at + 1) % 3, (at + 2) % 3)
    rows[0][at] * (rows[1][next] * rows[2][last] - rows[1][last] * rows[2][next])
  })
}

// A person's stake in all of a company's shares, less their stake in those that companies hold, is
// what they hold directly. These are the left sides of those three equations.
fn equations(held: Holdings) -> Matrix {
  var rows: Matrix = [[0; 3]; 3]
  for firm in 0..3 {
    rows[firm][firm] = shares_each
    for holder in 0..3 { rows[firm][holder] -= held[firm][3 + holder] }
  }

  rows
}

fn has_closed_circle(held: Holdings) -> Bool { determinant(equations(held)) == 0 }

// A person's stake in a company, by Cramer's rule.
fn stake(held: Holdings, firm: Int, person: Int) -> Part {
  var rows = equations(held)
  for at in 0..3 { rows[at][firm] = held[at][person] }
  Part { top: determinant(rows), bottom: determinant(equations(held)) }
}

// Every state from the opening of one year to the end of another.
fn History.between(self, first: Int, last: Int) -> List<Holdings> {
  @states[@steps_through(3 * first)..=@steps_through(3 * last + 2)]
}

fn meets(part: Part, threshold: Threshold) -> Bool {
  not part.is_below(Part { top: Int(threshold), bottom: 4 })
}

fn lowest_stakes(states: [Holdings], firm: Int) -> List<Part> {
  [0, 1, 2].map(person => least(states.map(held => stake(held, firm, person))))
}

fn is_continuous(states: [Holdings], firm: Int, threshold: Threshold) -> Bool {
  meets(total(lowest_stakes(states, firm)), threshold)
}

fn is_group(states: [Holdings], a: Int, b: Int, threshold: Threshold) -> Bool {
  states.all(held => {
    common = [0, 1, 2].map(person => least([stake(held, a, person), stake(held, b, person)]))
    meets(total(common), threshold)
  })
}

// All that an assessment says, in a form that the model can give too.
data Outcome {
  owners: Map<Text, Owners> = Map(),
  losses: Map<(Text, Int), Fate> = Map(),
  taxable: Map<(Text, Int), Dollars> = Map(),
  rulings: List<(Dollars, Shortfall?)> = [],
}

type Owners = Map<Text, Text>

data Fate {
  uses: List<(Text, Int)>,  // The company and year that deducted each dollar.
  forfeited: Dollars,
  available: Dollars,
  opening: Owners,
  lowest: Owners,
  continuity: Text,
  blamed: Cause?,
}

fn owners(stakes: [Part]) -> Owners {
  people = [0, 1, 2].filter(person => stakes[person].top > 0)
  Map.of(people, person => (names[person], stakes[person].printed()))
}

// One dollar of the loss that the giver made in `arose`, set against the taker's profit of `year`.
data Deduction { giver: Int, arose: Int, taker: Int, year: Int }

data Model { world: World, past: History, deductions: List<Deduction> = [] }

fn Model.uses_of(self, firm: Int, arose: Int) -> List<Deduction> {
  @deductions.filter(dollar => dollar.giver == firm and dollar.arose == arose)
}

fn Model.unused(self, firm: Int, arose: Int) -> Int {
  max(3 - @world.gains[firm][arose], 0) - @uses_of(firm, arose).size
}

fn Model.taxable(self, firm: Int, year: Int) -> Int {
  deducted = @deductions.count(dollar => dollar.taker == firm and dollar.year == year)
  max(@world.gains[firm][year] - 3, 0) - deducted
}

// The years of the giver's losses that are available for an offer, oldest first.
fn Model.available_years(self, offer: Offer) -> List<Int> {
  List.filled_by(offer.year + 1, at => at).filter(arose => {
    @unused(offer.giver, arose) > 0
      and is_continuous(@past.between(arose, offer.year), offer.giver, @world.threshold)
  })
}

fn Model.is_group_since(self, offer: Offer, first: Int) -> Bool {
  threshold = @world.group_threshold else @world.threshold
  is_group(@past.between(first, offer.year), offer.giver, offer.taker, threshold)
}

// Returns how many dollars passed, and why the next one couldn't.
fn Model.pass(edit self, offer: Offer) -> (Dollars, Shortfall?) {
  Offer { year, giver, taker, amount } = offer
  for passed in 0..amount {
    if not @is_group_since(offer, year) { return (Dollars(passed), :not_a_group) }
    if @taxable(taker, year) == 0 { return (Dollars(passed), :no_more_profit) }
    years = @available_years(offer)
    if years.is_empty() { return (Dollars(passed), :no_more_losses) }
    at = years.find_where(arose => @is_group_since(offer, arose))
      else return (Dollars(passed), :older_losses)
    @deductions.push(Deduction { giver, arose: years[at], taker, year })
  }

  (Dollars(amount), none)
}

fn Model.fate(self, firm: Int, arose: Int) -> Fate {
  uses = @uses_of(firm, arose)
  unused = Dollars(@unused(firm, arose))

  // Its continuity is followed until it's used up, or until the first state that breaks it.
  var states = @past.between(arose, if unused == 0 { uses[uses.size - 1].year } else { 3 })
  broken = List
    .filled_by(states.size, at => at)
    .find_where(at => not is_continuous(states[..=at], firm, @world.threshold))
  if broken is some(at) { states.truncate(at + 1) }

  Fate {
    uses: uses.map(dollar => (names[3 + dollar.taker], 2020 + dollar.year)),
    forfeited: if broken is none { 0 } else { unused },
    available: if broken is none { unused } else { 0 },
    opening: owners(lowest_stakes(states[..1], firm)),
    lowest: owners(lowest_stakes(states, firm)),
    continuity: total(lowest_stakes(states, firm)).printed(),
    blamed: broken.map(at => @past.steps[@past.steps_through(3 * arose) + at - 1].as_cause()),
  }
}

fn modeled(world: World, past: History) -> Outcome {
  var model = Model { world, past }, outcome = Outcome {}
  for year in 0..4 {
    for firm in 0..3 {
      _ = model.pass(Offer { year, giver: firm, taker: firm, amount: 6 })
    }

    for offer in world.offers {
      if offer.year == year and offer.giver != offer.taker {
        outcome.rulings.push(model.pass(offer))
      }
    }
  }

  for firm, gains in world.gains {
    outcome.owners[names[3 + firm]] = owners(lowest_stakes([model.past.at_end_of(11)], firm))
    for year, gain in gains {
      key = (names[3 + firm], 2020 + year)
      if gain < 3 {
        outcome.losses[key] = model.fate(firm, year)
      } else {
        outcome.taxable[key] = Dollars(model.taxable(firm, year))
      }
    }
  }

  outcome
}

fn as_company(held: Holdings, firm: Int) -> Company {
  var holders = List<(Text, Shares)>()
  for holder, shares in held[firm] {
    if shares > 0 { holders.push((names[holder], shares)) }
  }

  company(names[3 + firm], holders)
}

fn as_case(world: World) -> Case {
  var case = Case {
    threshold: percent(25 * Int(world.threshold)),
    group_threshold: world.group_threshold.map(threshold => percent(25 * Int(threshold))),
    final_owners: names[..3],
    companies: [],
    sales: history(world).as_sales(),
  }

  for firm in reverse 0..3 {
    case.companies.push(as_company(opening_holdings(world.opening), firm))
    for year in reverse 0..4 {
      case.results.push(income(names[3 + firm], 2020 + year, Dollars(world.gains[firm][year] - 3)))
    }
  }

  for Offer { year, giver, taker, amount } in world.offers {
    if giver == taker { continue }
    case.group_transfers.push(GroupTransfer {
      year: 2020 + year,
      giver: names[3 + giver],
      taker: names[3 + taker],
      amount: Dollars(amount),
    })
  }

  case
}

fn as_owners(stakes: Stakes) -> Owners {
  Map.of(
    stakes.keys().filter(owner => not stakes[owner].is_zero()),
    owner => (owner, "{stakes[owner]}"),
  )
}

fn as_fate(loss: Loss) -> Fate {
  Fate {
    uses: loss.uses.flat_map(
      use => List.filled(use.amount.units / 100, (use.company, Int(use.year)))
    ),
    forfeited: loss.forfeited(),
    available: loss.available(),
    opening: as_owners(loss.continuity.opening),
    lowest: as_owners(loss.continuity.lowest),
    continuity: "{loss.continuity.kept}",
    blamed: loss.continuity.broken_by,
  }
}

fn assessed(case: Case) -> Outcome {
  assessment = assess(case)
  var outcome = Outcome {}
  for name, losses in assessment.ledger.losses {
    outcome.owners[name] = as_owners(assessment.ownership.stakes_in(name))
    for loss in losses.by_year { outcome.losses[(name, loss.year)] = as_fate(loss) }
  }

  for _, profit in assessment.ledger.profits {
    outcome.taxable[(profit.company, profit.year)] = profit.taxable()
  }

  for ruling in assessment.rulings { outcome.rulings.push((ruling.allowed, ruling.shortfall)) }
  outcome
}

test "every loss and profit comes out as the model says" (world: World) {
  expect assessed(as_case(world)) == modeled(world, history(world))
}

// A loss's continuity without a sale and with it, and how much of it the sale destroys.
type Change = (Text, Text, Dollars)

// `changed` is `past` with one more step, at `turn`. That destroys what's forfeited as it happens,
// or if it's more, all the extra that's forfeited by the end.
fn changes(world: World, past: History, changed: History, turn: Int) -> Map<(Text, Int), Change> {
  just_before = modeled(world, changed.first_steps(turn))
  just_after = modeled(world, changed.first_steps(turn + 1))
  with_sale = modeled(world, changed)

  var found = Map<(Text, Int), Change>()
  for key, was in modeled(world, past).losses {
    now = with_sale.losses[key]
    at_once = just_after.losses[key].forfeited - just_before.losses[key].forfeited
    if at_once > 0 or now.continuity != was.continuity or now.forfeited != was.forfeited {
      found[key] = (was.continuity, now.continuity, max(now.forfeited - was.forfeited, at_once))
    }
  }

  found
}

fn foretold(case: Case, proposed: Sale) -> Map<(Text, Int), Change> {
  var found = Map<(Text, Int), Change>()
  for effect in preview(case, proposed) {
    (was, now) = (effect.without_sale.continuity.kept, effect.with_sale.continuity.kept)
    found[(effect.company, effect.with_sale.year)] = ("{was}", "{now}", effect.destroyed())
  }

  found
}

test "a preview foretells what recording the sale does, on any day" (world: World, pick: Pick) {
  past = history(world)
  added = past.choose(each(0..12), [pick])
  proposed = added.as_sales()[0]
  turn = past.steps_through(added.day)
  case = as_case(world)

  // The later sales stay as they were recorded, so the new one may make them impossible.
  var changed = past.first_steps(turn)
  for step in [added] + past.steps[turn..] {
    before = changed.at_end_of(step.day)
    if step.oversold(before) is some(impossible) {
      expect preview(case, proposed) fails :oversold(impossible, _)
      return
    }

    held = step.applied_to(before)
    if has_closed_circle(held) {
      expect preview(case, proposed) fails :no_final_owner(_)
      return
    }

    changed.states.push(held)
    changed.steps.push(step)
  }

  expect foretold(case, proposed) == changes(world, past, changed, turn)
}

test "swapping two sales of one deal changes nothing" (world: World, first: Size, second: Size) {
  case = as_case(world)
  in_deals = List.filled_by(case.sales.size, at => at).filter(at => case.sales[at].deal is not none)
  for _, places in in_deals.group_by(at => case.sales[at].deal) {
    var sales = case.sales
    sales.swap(places[first % places.size], places[second % places.size])
    expect assessed(Case { ..case, sales }) == assessed(case)
  }
}

// Generated offers seldom fall just after two companies have become a group.
test "it agrees when every company offers every other its losses each year" (world: World) {
  var offers = List<Offer>()
  for year in 0..4 {
    for giver in 0..3 {
      for taker in 0..3 { offers.push(Offer { year, giver, taker, amount: 1 }) }
    }
  }

  busy = World { ..world, offers }
  expect assessed(as_case(busy)) == modeled(busy, history(busy))
}

test "three companies are refused just when a circle of them has no final owner" {
  // Each is held by any choice of Ann and the three.
  var held: Holdings = [[0; 6]; 3]
  for firm in 0..3 {
    choice = each(1..16)
    holders = [0, 1, 2, 3].filter(bit => (choice >> bit) & 1 == 1).map(bit => [0, 3, 4, 5][bit])
    for holder in holders { held[firm][holder] = shares_each / holders.size }
  }

  companies = List.filled_by(3, firm => as_company(held, firm))
  case = Case { threshold: percent(50), final_owners: names[..3], companies }
  if has_closed_circle(held) {
    expect assess(case) fails :no_final_owner(_)
  } else {
    expect assess(case) succeeds
  }
}
