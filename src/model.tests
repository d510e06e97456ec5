// Compares the library with a slow model that shares none of its code. The model keeps every past
// state of ownership, looks back over them for each cent, and counts in whole numbers. It counts
// holdings in grains, which never split: a share split changes how many grains make a share.
import ./assessment { assess }
import ./examples { company, income, percent, sale, share_split }
import ./facts { Case, Cause, Company, Dollars, GroupTransfer, Sale, ShareSplit, Shares }
import ./losses { Loss, Use }
import ./stakes { Stakes }
import ./proposal { preview }
import ./rulings { Shortfall }

// Three people, then three companies. Any of the six may hold any company.
const names: List<Text> = ["Ann", "Ben", "Cy", "Top", "Mid", "Low"]
const grains_each = 24
const opening_size = 2  // The grains in a share, before any split.
const days: List<Text> = ["01-01", "06-15", "12-31"]
const incomes: List<Int> = [-9, -4, -1, 0, 1, 4, 9]  // In cents, so that rounding matters.

type Firm = Int where 0 <= it < 3
type Period = Int where 0 <= it < 4  // A year from 2020.
type Day = Int where 0 <= it < 12    // Each year has three days.
type Small = Int where 0 <= it <= 6
type ShareSize = Int where 1 <= it <= 4
type Threshold = none_needed | quarter | half | three_quarters | all_needed

// How many of each company's grains each of the six holds.
type Holdings = [[Int; 6]; 3]

type Opening = chain | pair | circle

table opening_holdings(opening: Opening) -> Holdings {
  :chain  => [[16, 8, 0, 0, 0, 0], [0, 0, 2, 22, 0, 0], [2, 0, 0, 4, 18, 0]]
  :pair   => [[12, 6, 0, 0, 6, 0], [0, 0, 8, 16, 0, 0], [0, 2, 0, 0, 18, 4]]
  :circle => [[10, 0, 0, 0, 0, 14], [0, 4, 0, 20, 0, 0], [0, 0, 0, 0, 24, 0]]
}

// These numbers choose among the day's holders, so that few sales are impossible.
data Pick { firm: Firm, seller: Small, buyer: Small, shares: Small }

// A sale by itself, or the first sale of a deal and the rest of them.
data Plan { day: Day, first: Pick, rest_of_deal: List<Pick>? }
data Offer { year: Period, giver: Firm, taker: Firm, amount: Small }

// From the start of this day, one of the company's shares is `size` grains.
data Resizing { day: Day, firm: Firm, size: ShareSize }

data World {
  opening: Opening,
  threshold: Threshold,
  group_threshold: Threshold?,
  split_years: Bool,
  gains: [[Small; 4]; 3],  // Positions in `incomes`.
  plans: List<Plan>,
  offers: List<Offer>,
  resizings: List<Resizing>,
}

fn World.income(self, firm: Int, year: Int) -> Int { incomes[@gains[firm][year]] }

fn World.share_size(self, firm: Int, day: Int) -> Int {
  earlier = @resizings.filter(change => change.firm == firm and change.day <= day)
  earlier.sorted_by(change => change.day).last()?.size else opening_size
}

// The latest day's are listed first.
fn World.share_splits(self) -> List<ShareSplit> {
  var sizes = [opening_size; 3], splits = List<(Int, ShareSplit)>()
  for Resizing { day, firm, size } in @resizings.sorted_by(change => change.day) {
    if size == sizes[firm] { continue }

    // A split can't be listed twice, so one that recurs on its day is put in larger numbers.
    var split = share_split(date_of(day), names[3 + firm], sizes[firm], size)
    while splits.has((day, split)) {
      split.new_shares += sizes[firm]
      split.old_shares += size
    }

    splits.push((day, split))
    sizes[firm] = size
  }

  splits.sorted_by(split => -split.0).map(split => split.1)
}

fn cents(count: Int) -> Dollars { Dollars.units(count) }

fn date_of(day: Int) -> Text { "{2020 + day / 3}-{days[day % 3]}" }

fn accrued(amount: Int, day: Int) -> Int {
  if day < 3 { amount * [0, 166, 365][day] / 366 } else { amount * [0, 165, 364][day % 3] / 365 }
}

// The sale that a pick chose. Its seller and buyer are positions in `names`.
data Trade { firm: Firm, seller: Int, buyer: Int, shares: Shares, grains: Int }

// The trades of one moment.
data Step { day: Day, deal: Text? = none, trades: List<Trade> = [] }

fn Step.as_sales(self) -> List<Sale> {
  date = date_of(@day)
  @trades.map(trade => Sale {
    ..sale(date, names[3 + trade.firm], names[trade.seller], names[trade.buyer], trade.shares),
    deal: @deal,
  })
}

fn Step.as_cause(self) -> Cause {
  first = @as_sales()[0]
  if @deal is some(name) { :deal(name, first.date) } else { :sale(first) }
}

fn Step.applied_to(self, before: Holdings) -> Holdings {
  var held = before
  for Trade { firm, seller, buyer, grains, .. } in @trades {
    held[firm][seller] -= grains
    held[firm][buyer] += grains
  }

  held
}

fn left_to_sell(before: Holdings, trades: [Trade], firm: Int, seller: Int) -> Int {
  own = trades.filter(trade => trade.firm == firm and trade.seller == seller)
  before[firm][seller] - own.sum(trade => trade.grains)
}

// The first sale that takes its seller past what they held before the step.
fn Step.oversold(self, before: Holdings) -> Sale? {
  for at, trade in @trades {
    if left_to_sell(before, @trades[..=at], trade.firm, trade.seller) < 0 { return @as_sales()[at] }
  }

  none
}

// The state at each position is the one just before the step at that position.
data History { states: List<Holdings>, steps: List<Step> = [] }

fn History.steps_through(self, day: Int) -> Int { @steps.count(step => step.day <= day) }

fn History.at_end_of(self, day: Int) -> Holdings { @states[@steps_through(day)] }

fn History.first_steps(self, count: Int) -> History {
  History { states: @states[..=count], steps: @steps[..count] }
}

// Leaves out a pick whose seller has no whole share left to sell.
fn History.choose(self, world: World, day: Day, picks: [Pick]) -> Step {
  held = @at_end_of(day)
  everyone = List.filled_by(6, at => at)
  var step = Step { day }
  for pick in picks {
    size = world.share_size(pick.firm, day)
    sellers = everyone.filter(holder => held[pick.firm][holder] >= size)
    seller = sellers[pick.seller % sellers.size]
    buyer = everyone.filter(holder => holder != seller)[pick.buyer % 5]
    shares = min(pick.shares + 1, left_to_sell(held, step.trades, pick.firm, seller) / size)
    if shares > 0 {
      step.trades.push(Trade { firm: pick.firm, seller, buyer, shares, grains: shares * size })
    }
  }

  step
}

// Leaves out a plan that would end in a circle with no final owner.
fn history(world: World) -> History {
  var past = History { states: [opening_holdings(world.opening)] }
  for at, plan in world.plans.sorted_by(plan => plan.day) {
    var step = past.choose(world, plan.day, [plan.first] + (plan.rest_of_deal else []))
    if plan.rest_of_deal is not none { step.deal = "Deal {at}" }
    held = step.applied_to(past.at_end_of(plan.day))
    if has_closed_circle(held) { continue }
    past.states.push(held)
    past.steps.push(step)
  }

  past
}

// Only a deal's first sale is listed in its turn. The rest follow all the other steps.
fn History.as_sales(self) -> List<Sale> {
  steps = @steps.map(step => step.as_sales())
  steps.map(sales => sales[0]) + steps.flat_map(sales => copy sales[1..])
}

// A fraction that's reduced only to be printed.
data Part { top: Int, bottom: Int } where bottom > 0

fn Part.is_below(self, other: Part) -> Bool { @top * other.bottom < other.top * @bottom }

fn Part.printed(self) -> Text { "{@top / @top.gcd(@bottom)}/{@bottom / @top.gcd(@bottom)}" }

fn least(parts: [Part]) -> Part {
  var found = parts[0]
  for part in parts {
    if part.is_below(found) { found = part }
  }

  found
}

fn total(parts: [Part]) -> Part {
  var top = 0, bottom = 1
  for part in parts {
    (top, bottom) = (top * part.bottom + part.top * bottom, bottom * part.bottom)
  }

  Part { top, bottom }
}

type Matrix = [[Int; 3]; 3]

fn determinant(rows: Matrix) -> Int {
  [0, 1, 2].sum(at => {
    (next, last) = ((at + 1) % 3, (at + 2) % 3)
    rows[0][at] * (rows[1][next] * rows[2][last] - rows[1][last] * rows[2][next])
  })
}

// A person's stake in all of a company's shares, less their stake in those that companies hold, is
// what they hold directly. These are the left sides of those three equations.
fn equations(held: Holdings) -> Matrix {
  var rows: Matrix = [[0; 3]; 3]
  for firm in 0..3 {
    rows[firm][firm] = grains_each
    for holder in 0..3 { rows[firm][holder] -= held[firm][3 + holder] }
  }

  rows
}

fn has_closed_circle(held: Holdings) -> Bool { determinant(equations(held)) == 0 }

// A person's stake in a company, by Cramer's rule.
fn stake(held: Holdings, firm: Int, person: Int) -> Part {
  var rows = equations(held)
  for at in 0..3 { rows[at][firm] = held[at][person] }
  Part { top: determinant(rows), bottom: determinant(equations(held)) }
}

// Every state from after one day's sales to the end of a year.
fn History.between(self, first: Int, last: Int) -> List<Holdings> {
  @states[@steps_through(first)..=@steps_through(3 * last + 2)]
}

fn meets(part: Part, threshold: Threshold) -> Bool {
  not part.is_below(Part { top: Int(threshold), bottom: 4 })
}

fn lowest_stakes(states: [Holdings], firm: Int) -> List<Part> {
  [0, 1, 2].map(person => least(states.map(held => stake(held, firm, person))))
}

fn is_continuous(states: [Holdings], firm: Int, threshold: Threshold) -> Bool {
  meets(total(lowest_stakes(states, firm)), threshold)
}

fn is_group(states: [Holdings], a: Int, b: Int, threshold: Threshold) -> Bool {
  states.all(held => {
    common = [0, 1, 2].map(person => least([stake(held, a, person), stake(held, b, person)]))
    meets(total(common), threshold)
  })
}

// All that an assessment says, in a form that the model can give too.
data Outcome {
  owners: Map<Text, Owners> = Map(),
  shares: Map<(Text, Text), (Int, Text?)> = Map(),  // Each holder's whole shares and fraction.
  losses: Map<(Text, Int), List<Fate>> = Map(),
  taxable: Map<(Text, Int), Dollars> = Map(),
  rulings: List<(Dollars, Shortfall?)> = [],
}

type Owners = Map<Text, Text>

data Fate {
  days: (Text, Text),
  uses: List<(Text, Int, Text?)>,  // Who deducted each cent, in what year and before what date.
  forfeited: Dollars,
  available: Dollars,
  opening: Owners,
  lowest: Owners,
  continuity: Text,
  blamed: Cause?,
}

fn owners(stakes: [Part]) -> Owners {
  people = [0, 1, 2].filter(person => stakes[person].top > 0)
  Map.of(people, person => (names[person], stakes[person].printed()))
}

// The position of the first step after a day that takes a company's continuity since then too low.
fn History.fatal_step(self, firm: Int, opens: Int, threshold: Threshold) -> Int? {
  start = @steps_through(opens)
  for at in start..@steps.size {
    if not is_continuous(@states[start..=at + 1], firm, threshold) { return at }
  }

  none
}

// A year's loss, or one part of it.
data Piece { firm: Int, opens: Int, last_day: Text, amount: Int, fatal_step: Int? }

fn pieces_of(world: World, past: History, firm: Int, year: Int) -> List<Piece> {
  whole = -world.income(firm, year)
  var pieces = List<Piece>(), opens = 3 * year
  loop {
    earlier = pieces.sum(piece => piece.amount)
    fatal_step = past.fatal_step(firm, opens, world.threshold)
    if world.split_years and fatal_step is some(at) and past.steps[at].day / 3 == year {
      day = past.steps[at].day
      last_day = "{2020 + year}-{if day % 3 == 1 { "06-14" } else { "12-30" }}"
      pieces.push(Piece {
        firm,
        opens,
        last_day,
        amount: accrued(whole, day) - earlier,
        fatal_step,
      })

      opens = day
    } else {
      last_day = date_of(3 * year + 2)
      pieces.push(Piece { firm, opens, last_day, amount: whole - earlier, fatal_step })
      return pieces.filter(piece => piece.amount > 0)
    }
  }
}

// One cent of a loss, set against the taker's profit of `year`: at its end, or just before a step.
data Deduction { piece: Piece, taker: Int, year: Int, before: Int? = none }

// Each company's pieces are oldest first.
data Model {
  world: World,
  past: History,
  pieces: List<Piece> = [],
  deductions: List<Deduction> = [],
}

fn Model.uses_of(self, piece: Piece) -> List<Deduction> {
  @deductions.filter(cent => cent.piece == piece)
}

fn Model.unused(self, piece: Piece) -> Int { piece.amount - @uses_of(piece).size }

fn Model.deducted(self, firm: Int, year: Int) -> Int {
  @deductions.count(cent => cent.taker == firm and cent.year == year)
}

fn Model.taxable(self, firm: Int, year: Int) -> Int {
  max(@world.income(firm, year), 0) - @deducted(firm, year)
}

// The giver's losses that are available for an offer, oldest first.
fn Model.available(self, offer: Offer) -> List<Piece> {
  @pieces.filter(piece => {
    piece.firm == offer.giver
      and piece.opens / 3 <= offer.year
      and @unused(piece) > 0
      and is_continuous(@past.between(piece.opens, offer.year), offer.giver, @world.threshold)
  })
}

fn Model.is_group_since(self, offer: Offer, day: Int) -> Bool {
  threshold = @world.group_threshold else @world.threshold
  is_group(@past.between(day, offer.year), offer.giver, offer.taker, threshold)
}

// Returns how much passed, and why the next cent couldn't.
fn Model.pass(edit self, offer: Offer) -> (Dollars, Shortfall?) {
  Offer { year, taker, amount, .. } = offer
  for passed in 0..amount {
    if not @is_group_since(offer, 3 * year) { return (cents(passed), :not_a_group) }
    if @taxable(taker, year) == 0 { return (cents(passed), :no_more_profit) }
    pieces = @available(offer)
    if pieces.is_empty() { return (cents(passed), :no_more_losses) }
    at = pieces.find_where(piece => @is_group_since(offer, piece.opens))
      else return (cents(passed), :older_losses)
    @deductions.push(Deduction { piece: pieces[at], taker, year })
  }

  (cents(amount), none)
}

// Sets the losses that a step is about to forfeit against their own companies' profits so far.
fn Model.use_before(edit self, at: Int) {
  day = @past.steps[at].day
  for piece in @pieces.filter(piece => piece.fatal_step == at) {
    earned = accrued(@world.income(piece.firm, day / 3), day)
    while @unused(piece) > 0 and @deducted(piece.firm, day / 3) < earned {
      @deductions.push(Deduction { piece, taker: piece.firm, year: day / 3, before: at })
    }
  }
}

fn Model.fate(self, piece: Piece) -> Fate {
  uses = @uses_of(piece)
  unused = cents(@unused(piece))

  // Its continuity is followed until it's used up, or until the first state that breaks it.
  broken = if unused == 0 { none } else { piece.fatal_step }
  end = if broken is some(at) {
    at + 1
  } else if unused == 0 {
    last = uses[uses.size - 1]
    last.before else @past.steps_through(3 * last.year + 2)
  } else {
    @past.steps.size
  }

  states = @past.states[@past.steps_through(piece.opens)..=end]
  Fate {
    days: (date_of(piece.opens), piece.last_day),
    uses: uses.map(cent => {
      (names[3 + cent.taker], 2020 + cent.year, cent.before.map(at => date_of(@past.steps[at].day)))
    }),
    forfeited: if broken is none { 0 } else { unused },
    available: if broken is none { unused } else { 0 },
    opening: owners(lowest_stakes(states[..1], piece.firm)),
    lowest: owners(lowest_stakes(states, piece.firm)),
    continuity: total(lowest_stakes(states, piece.firm)).printed(),
    blamed: broken.map(at => @past.steps[at].as_cause()),
  }
}

fn modeled(world: World, past: History) -> Outcome {
  var model = Model { world, past }, outcome = Outcome {}
  for year in 0..4 {
    for firm in 0..3 {
      if world.income(firm, year) < 0 { model.pieces.append(pieces_of(world, past, firm, year)) }
    }

    for at, step in past.steps {
      if world.split_years and step.day / 3 == year { model.use_before(at) }
    }

    for firm in 0..3 {
      while model.pass(Offer { year, giver: firm, taker: firm, amount: 6 }).1 is none {}
    }

    for offer in world.offers {
      if offer.year == year and offer.giver != offer.taker {
        outcome.rulings.push(model.pass(offer))
      }
    }
  }

  for piece in model.pieces {
    key = (names[3 + piece.firm], 2020 + piece.opens / 3)
    outcome.losses.get_or_insert(key, []).push(model.fate(piece))
  }

  for firm in 0..3 {
    outcome.owners[names[3 + firm]] = owners(lowest_stakes([model.past.at_end_of(11)], firm))
    size = world.share_size(firm, 11)
    for holder, grains in past.at_end_of(11)[firm] {
      rest = Part { top: grains % size, bottom: size }
      outcome.shares[(names[3 + firm], names[holder])] =
        (grains / size, if rest.top > 0 { rest.printed() } else { none })
    }

    for year in 0..4 {
      if world.income(firm, year) < 0 { continue }
      outcome.taxable[(names[3 + firm], 2020 + year)] = cents(model.taxable(firm, year))
    }
  }

  outcome
}

fn as_company(held: Holdings, firm: Int) -> Company {
  var holders = List<(Text, Shares)>()
  for holder, grains in held[firm] {
    if grains > 0 { holders.push((names[holder], grains / opening_size)) }
  }

  company(names[3 + firm], holders)
}

fn as_case(world: World) -> Case {
  var case = Case {
    threshold: percent(25 * Int(world.threshold)),
    group_threshold: world.group_threshold.map(threshold => percent(25 * Int(threshold))),
    split_years: world.split_years,
    final_owners: names[..3],
    companies: [],
    sales: history(world).as_sales(),
    share_splits: world.share_splits(),
  }

  for firm in reverse 0..3 {
    case.companies.push(as_company(opening_holdings(world.opening), firm))
    for year in reverse 0..4 {
      case.results.push(income(names[3 + firm], 2020 + year, cents(world.income(firm, year))))
    }
  }

  for Offer { year, giver, taker, amount } in world.offers {
    if giver == taker { continue }
    case.group_transfers.push(GroupTransfer {
      year: 2020 + year,
      giver: names[3 + giver],
      taker: names[3 + taker],
      amount: cents(amount),
    })
  }

  case
}

fn as_owners(stakes: Stakes) -> Owners {
  Map.of(
    stakes.keys().filter(owner => not stakes[owner].is_zero()),
    owner => (owner, "{stakes[owner]}"),
  )
}

fn as_fate(loss: Loss) -> Fate {
  Fate {
    days: ("{loss.days.first}", "{loss.days.last}"),
    uses: loss.uses.flat_map(use => {
      List.filled(use.amount.units, (use.company, Int(use.year), use.before.map(date => "{date}")))
    }),
    forfeited: loss.forfeited(),
    available: loss.available(),
    opening: as_owners(loss.continuity.opening),
    lowest: as_owners(loss.continuity.lowest),
    continuity: "{loss.continuity.kept}",
    blamed: loss.continuity.broken_by,
  }
}

fn assessed(case: Case) -> Outcome {
  assessment = assess(case)
  var outcome = Outcome {}
  for name, losses in assessment.ledger.losses {
    outcome.owners[name] = as_owners(assessment.ownership.stakes_in(name))
    shares = assessment.ownership.registers[name]
    for holder in names {
      outcome.shares[(name, holder)] =
        (shares.held_by(holder), shares.fractions.get(holder).map(rest => "{rest}"))
    }

    for loss in losses.by_year {
      outcome.losses.get_or_insert((name, loss.year), []).push(as_fate(loss))
    }
  }

  for _, profit in assessment.ledger.profits {
    outcome.taxable[(profit.company, profit.year)] = profit.taxable()
  }

  for ruling in assessment.rulings { outcome.rulings.push((ruling.allowed, ruling.shortfall)) }
  outcome
}

test "every loss and profit comes out as the model says" (world: World) {
  expect assessed(as_case(world)) == modeled(world, history(world))
}

// A loss's continuity without a sale and with it, and how much of it the sale destroys.
type Change = (Text, Text, Dollars)

fn forfeited(parts: [Fate]) -> Dollars { parts.sum(part => part.forfeited) }

// `changed` is `past` with one more step, at `turn`. That destroys what's forfeited as it happens,
// or if it's more, all the extra that's forfeited by the end.
fn changes(world: World, past: History, changed: History, turn: Int) -> Map<(Text, Int), Change> {
  just_before = modeled(world, changed.first_steps(turn))
  just_after = modeled(world, changed.first_steps(turn + 1))
  with_sale = modeled(world, changed)

  var found = Map<(Text, Int), Change>()
  for key, was in modeled(world, past).losses {
    now = with_sale.losses[key]
    at_once = forfeited(just_after.losses[key]) - forfeited(just_before.losses[key])
    in_all = forfeited(now) - forfeited(was)

    // A part that the step forfeits is the newest to be forfeited by then.
    shown = if at_once > 0 {
      just_after.losses[key].filter(part => part.forfeited > 0)
    } else {
      now
    }

    (before, after) = (was[was.size - 1].continuity, shown[shown.size - 1].continuity)
    if at_once > 0 or after != before or in_all != 0 {
      found[key] = (before, after, max(in_all, at_once))
    }
  }

  found
}

fn foretold(case: Case, proposed: Sale) -> Map<(Text, Int), Change> {
  var found = Map<(Text, Int), Change>()
  for effect in preview(case, proposed) {
    (was, now) = (effect.without_sale.continuity.kept, effect.with_sale.continuity.kept)
    found[(effect.company, effect.with_sale.year)] = ("{was}", "{now}", effect.destroyed())
  }

  found
}

test "a preview foretells what recording the sale does, on any day" (world: World, pick: Pick) {
  past = history(world)
  added = past.choose(world, each(0..12), [pick])
  proposed = added.as_sales()[0]
  turn = past.steps_through(added.day)
  case = as_case(world)

  // The later sales stay as they were recorded, so the new one may make them impossible.
  var changed = past.first_steps(turn)
  for step in [added] + past.steps[turn..] {
    before = changed.at_end_of(step.day)
    if step.oversold(before) is some(impossible) {
      expect preview(case, proposed) fails :oversold(impossible, _)
      return
    }

    held = step.applied_to(before)
    if has_closed_circle(held) {
      expect preview(case, proposed) fails :no_final_owner(_)
      return
    }

    changed.states.push(held)
    changed.steps.push(step)
  }

  expect foretold(case, proposed) == changes(world, past, changed, turn)
}

test "swapping two sales of one deal changes nothing" (world: World, first: Size, second: Size) {
  case = as_case(world)
  in_deals = List.filled_by(case.sales.size, at => at).filter(at => case.sales[at].deal is not none)
  for _, places in in_deals.group_by(at => case.sales[at].deal) {
    var sales = case.sales
    sales.swap(places[first % places.size], places[second % places.size])
    expect assessed(Case { ..case, sales }) == assessed(case)
  }
}

test "nobody can sell one share more than they hold, on any day" (world: World, firm: Firm) {
  (day, seller) = (each(0..12), each(0..6))
  held = history(world).at_end_of(day)[firm][seller] / world.share_size(firm, day)
  var case = as_case(world)
  extra = sale(date_of(day), names[3 + firm], names[seller], names[(seller + 1) % 6], held + 1)
  case.sales.push(extra)
  expect assess(case) fails :oversold(extra, held)
}

// Generated offers seldom fall just after two companies have become a group.
fn World.with_every_offer(self) -> World {
  var offers = List<Offer>()
  for year in 0..4 {
    for giver in 0..3 {
      for taker in 0..3 { offers.push(Offer { year, giver, taker, amount: 1 }) }
    }
  }

  World { ..self, offers: @offers + offers }
}

test "it agrees when every company offers every other its losses each year" (world: World) {
  busy = World { ..world, offers: [] }.with_every_offer()
  expect assessed(as_case(busy)) == modeled(busy, history(busy))
}

// A case with many group transfers, and a sale that's possible on its day, for the command's tests.
pub type Proposal { world: World, day: Day, pick: Pick }

pub fn Proposal.case(self) -> Case { as_case(@world.with_every_offer()) }

pub fn Proposal.sale(self) -> Sale { history(@world).choose(@world, @day, [@pick]).as_sales()[0] }

// These two look at the library's answer alone, and not at how the model spends a loss.
test "no loss is deducted from profit that accrued once its continuity had fallen" (world: World) {
  past = history(world)
  ledger = assess(as_case(World { ..world, split_years: true })).ledger
  for day in 0..12 {
    // The uses, in this day's year, of the losses that had fallen by then.
    var uses = List<Use>()
    for firm in 0..3 {
      for loss in ledger.losses[names[3 + firm]].by_year {
        opens =
          List.filled_by(12, date_of).find("{loss.days.first}") else panic("it's a sale's day")
        if past.fatal_step(firm, opens, world.threshold) is some(at) and past.steps[at].day <= day {
          uses.append(loss.uses.filter(use => use.year == 2020 + day / 3))
        }
      }
    }

    for firm in 0..3 {
      deducted = uses.filter(use => use.company == names[3 + firm]).sum(use => use.amount)
      expect deducted <= cents(accrued(max(world.income(firm, day / 3), 0), day))
    }
  }
}

test "a loss that's used before a sale never goes ahead of an older one" (world: World) {
  for _, losses in assess(as_case(World { ..world, split_years: true })).ledger.losses {
    for at, loss in losses.by_year {
      date = loss.uses.last()?.before else continue
      for older in losses.by_year[..at] {
        expect older.available() == 0
        expect older.uses.all(
          use => use.year < date.year or (use.before is some(day) and day <= date)
        )
      }
    }
  }
}

test "three companies are refused just when a circle of them has no final owner" {
  // Each is held by any choice of Ann and the three.
  var held: Holdings = [[0; 6]; 3]
  for firm in 0..3 {
    choice = each(1..16)
    holders = [0, 1, 2, 3].filter(bit => (choice >> bit) & 1 == 1).map(bit => [0, 3, 4, 5][bit])
    for holder in holders { held[firm][holder] = grains_each / holders.size }
  }

  companies = List.filled_by(3, firm => as_company(held, firm))
  case = Case { threshold: percent(50), final_owners: names[..3], companies }
  if has_closed_circle(held) {
    expect assess(case) fails :no_final_owner(_)
  } else {
    expect assess(case) succeeds
  }
}
