// Losses, and the profits that they're deducted from. The two share a module so that
// `Losses.deduct_from`, which moves the same amount on both sides, is the only way to spend one.
part former_names/losses, proofs/losses

import time { Date, Year }
import ./change { Shift, covers_its_own_stakes }
import ./continuity {
  Continuity, breaks_as_foreseen, following_leaves_within, only_the_fallen_are_below,
  same_stakes_break_nothing,
}
import ./days { Days, accrued_before, accrued_in, last_day_of }
import ./facts { Amount, Cause, Dollars }
import ./fraction { Fraction, is_less }
import ./stakes { Stakes, add_up_to_one, are_alike }
import ./totals { are_distinct }
import ./problem { Problem }

// Part of a loss that `company` deducted from its profit of `year`.
pub data Use {
  company: Text,
  year: Year,
  amount: Amount,
  before: Date? = none,  // The date of the sale or deal that it came just before, if any.
}

// Which of a company's losses a deduction may draw on. At a year's end, it's those that opened from
// some day on. Just before a sale or a deal, it's those that it would forfeit, named by their first
// days.
internal type Source = opened_since(Date) | at_risk(date: Date, first_days: Set<Date>)

internal fn Source.sale_date(self) -> Date? {
  if self is :at_risk(date, _) { date } else { none }
}

// A year's loss, or if a sale has split the year, one part of it.
pub type Loss {
  pub readonly year: Year,
  pub readonly days: Days,
  pub readonly whole: Amount,  // The whole year's loss.
  pub readonly amount: Amount,
  pub readonly used: Amount = 0,
  pub readonly uses: List<Use> = [],
  pub readonly continuity: Continuity,  // It's followed until nothing is available.
}
  claim @days.first.year == @year and @days.last.year == @year and @days.first <= @days.last

  // It's what had accrued by its end, less what had before it.
  claim @amount.units == @days.share_of(@whole)

  // All that any companies deduct comes to no more than the loss.
  claim @used == @uses.sum(use => use.amount) and @used <= @amount

  // Whatever is done to a loss, what was forfeited stays forfeited.
  claim every method {
    if old @continuity.broken_by is not none { @forfeited() == (old self).forfeited() }
  }

pub fn Loss.forfeited(self) -> Amount {
  claim result == if is_less(@continuity.kept, @continuity.threshold) { @amount - @used } else { 0 }

  if @continuity.broken_by is none { 0 } else { @amount - @used }
}

pub fn Loss.available(self) -> Amount {
  claim @used + @forfeited() + result == @amount
  claim if is_less(@continuity.kept, @continuity.threshold) { result == 0 }

  if @continuity.broken_by is none { @amount - @used } else { 0 }
}

// What can be set against a profit of `year`.
spec fn Loss.usable(self, source: Source, year: Year) -> Amount {
  claim if result > 0 { @year <= year and @continuity.broken_by is none }

  if @year > year { return 0 }
  match source {
    :opened_since(since) => if since <= @days.first { @available() } else { 0 }
    :at_risk(_, first_days) => if first_days.has(@days.first) { @available() } else { 0 }
  }
}

fn Loss.spendable(self, source: Source, year: Year) -> Amount {
  claim result == @usable(source, year)

  is_allowed = match source {
    :opened_since(since) => since <= @days.first
    :at_risk(_, first_days) => first_days.has(@days.first)
  }

  if is_allowed and @year <= year { @available() } else { 0 }
}

fn Loss.spend(edit self, use: Use) {
  require use.amount <= @available()

  @uses.push(use)
  @used += use.amount
}

// A sale or a deal moves the continuity of a loss that's still available, and changes nothing else.
pub spec fn Loss.has_followed(self, before: Loss, cause: Cause, now: Stakes) -> Bool {
  if before.available() == 0 { return identical(self, before) }
  @days == before.days
    and @whole == before.whole
    and @amount == before.amount
    and @uses == before.uses
    and @continuity.has_followed(before.continuity, cause, now)
}

fn Loss.follow(edit self, cause: Cause, shift: Shift) {
  proved require @available() == 0 or shift.covers(@continuity.lowest)
  claim @has_followed(old self, cause, shift.now)

  if @available() > 0 { @continuity.follow(cause, shift) }
}

// Whether a sale or a deal would forfeit any of it.
fn Loss.is_at_risk(self, shift: Shift) -> Bool {
  proved require @available() == 0 or shift.covers(@continuity.lowest)

  @available() > 0 and @continuity.would_break(shift)
}

spec fn Loss.cents_before(self, date: Date) -> Int {
  accrued_in(@whole, @year, date.day_of_year() - 1)
    - accrued_in(@whole, @year, @days.first.day_of_year() - 1)
}

// Whether this is the part of `loss` up to the day before a date, with the same continuity.
spec fn Loss.is_start_of(self, loss: Loss, date: Date) -> Bool {
  @days.first == loss.days.first
    and @days.last < date
    and @days.last.day_of_year() == date.day_of_year() - 1
    and @whole == loss.whole
    and @amount.units == loss.cents_before(date)
    and @uses.is_empty()
    and identical(@continuity, loss.continuity)
}

// Whether this is the rest of `loss`, and is measured afresh from these stakes.
spec fn Loss.is_rest_of(self, loss: Loss, date: Date, now: Stakes) -> Bool {
  @days == Days { first: date, last: loss.days.last }
    and @whole == loss.whole
    and @amount.units == loss.amount.units - loss.cents_before(date)
    and @uses.is_empty()
    and @continuity.threshold == loss.continuity.threshold
    and @continuity.broken_by is none
    and identical(@continuity.opening, now)
    and identical(@continuity.lowest, now)
}

// The part that accrued before a date, unless that's nothing.
fn Loss.part_before(self, date: Date) -> Loss? {
  require @uses.is_empty(), @days.first <= date <= @days.last
  claim (result is none) == (@cents_before(date) == 0)
  claim if result is some(part) { part.is_start_of(self, date) }

  amount = accrued_before(@whole, date) - accrued_before(@whole, @days.first)
  if amount == 0 { return none }
  Loss { ..self, days: @days.before(date), amount }
}

// The rest, as a new loss that opens on that date from these stakes.
fn Loss.part_from(self, date: Date, now: Stakes) -> Loss {
  require @days.last == last_day_of(date.year)
  proved require add_up_to_one(now)
  claim result.is_rest_of(self, date, now)

  Loss {
    year: @year,
    days: Days { first: date, last: @days.last },
    whole: @whole,
    amount: @whole - accrued_before(@whole, date),
    continuity: Continuity.new(@continuity.threshold, now),
  }
}

pub type Profit {
  pub readonly company: Text,
  pub readonly year: Year,
  pub readonly amount: Amount,
  pub readonly deducted: Amount = 0,
}
  claim @deducted <= @amount

internal fn Profit.new(company: Str, year: Year, amount: Amount) -> Profit {
  Profit { company, year, amount }
}

pub fn Profit.taxable(self) -> Amount {
  claim @deducted + result == @amount

  @amount - @deducted
}

// One company's losses.
pub type Losses {
  pub readonly company: Text,
  pub readonly by_year: List<Loss> = [],

  // How many of the oldest are known to have nothing available. A year can have 366 parts, so it
  // would be slow for every sale to visit them all.
  pub readonly closed: Size = 0,
}
  claim @closed <= @by_year.size and every at in 0..@closed { @by_year[at].available() == 0 }
  claim every later in 0..@by_year.size {
    every earlier in 0..later { @by_year[earlier].days.last < @by_year[later].days.first }
  }

  // A year's parts add up to its loss.
  claim every loss in @by_year { total_in(loss.year, @by_year) == loss.whole }

spec fn total_in(year: Year, losses: [Loss]) -> Dollars {
  losses.sum(loss => if loss.year == year { loss.amount } else { 0 })
}

internal fn Losses.new(company: Str) -> Losses { Losses { company } }

pub fn Losses.amount(self) -> Dollars { @by_year.sum(loss => loss.amount) }

pub fn Losses.used(self) -> Dollars { @by_year.sum(loss => loss.used) }

pub fn Losses.forfeited(self) -> Dollars { @by_year.sum(loss => loss.forfeited()) }

pub fn Losses.available(self) -> Dollars { @by_year.sum(loss => loss.available()) }

pub spec fn total_used(losses: [Loss]) -> Dollars { losses.sum(loss => loss.used) }

pub spec fn Losses.has_loss(self, year: Year, amount: Dollars) -> Bool {
  any loss in @by_year { loss.year == year and loss.whole == amount }
}

// Whether every earlier loss is still there, or a part of it in its place, with nothing restored or
// made unused again.
pub spec fn Losses.carry_on_from(self, before: Losses) -> Bool {
  @by_year.size >= before.by_year.size and every at, was in before.by_year {
    loss = @by_year[at]
    loss.year == was.year
      and loss.whole == was.whole
      and loss.used >= was.used
      and (was.forfeited() == 0 or loss.forfeited() == was.forfeited())
  }
}

// Whether every loss is held to this threshold, and none that's available counts on more than an
// owner holds now.
pub spec fn Losses.are_up_to_date(self, threshold: Fraction, now: Stakes) -> Bool {
  every loss in @by_year {
    loss.continuity.threshold == threshold
      and (loss.available() == 0 or loss.continuity.is_within(now))
  }
}

// Whether the available losses need visit only the owners whose stakes fell.
internal spec fn Losses.are_covered_by(self, shift: Shift) -> Bool {
  every loss in @by_year {
    loss.available() == 0 or shift.covers(loss.continuity.lowest)
  }
}

// Whether the earlier losses are just as they were, and are followed by this one, unused.
pub spec fn Losses.have_gained(
  self,
  before: Losses,
  year: Year,
  amount: Dollars,
  continuity: Continuity,
) -> Bool {
  count = before.by_year.size
  if @by_year.size != count + 1 { return false }
  added = @by_year[count]
  identical(@by_year[..count], before.by_year)
    and added.days == Days.of_year(year)
    and added.whole == amount
    and added.amount == amount
    and added.used == 0
    and added.uses.is_empty()
    and identical(added.continuity, continuity)
}

internal fn Losses.add(edit self, year: Year, amount: Amount, continuity: Continuity) {
  require @by_year.is_empty() or @by_year[@by_year.size - 1].year < year
  claim total_used(@by_year) == total_used(old @by_year)
  claim fails == ((old @by_year).sum(loss => loss.amount) + amount > Dollars.units(Int.max_value()))
  claim if succeeds {
    @have_gained(old self, year, amount, continuity)
  } else {
    identical(self, old self)
  }

  if @amount().checked_add(amount) is none { fail Problem.too_much_loss(@company) }
  @by_year.push(Loss { year, days: Days.of_year(year), whole: amount, amount, continuity })
}

// Whether the newest loss was cut in two at the date if it had to be, and nothing else changed.
internal spec fn Losses.have_cut_newest(self, before: Losses, date: Date, now: Stakes) -> Bool {
  was = before.by_year.last() else return identical(self, before)
  must_split = was.year == date.year
    and was.available() > 0
    and (was.days.first == date or was.continuity.is_broken_by(now))
  if not must_split { return identical(self, before) }

  at = before.by_year.size - 1
  has_start = was.cents_before(date) != 0
  @by_year.size == at + (if has_start { 2 } else { 1 })
    and was.uses.is_empty()
    and identical(@by_year[..at], before.by_year[..at])
    and (not has_start or @by_year[at].is_start_of(was, date))
    and @by_year[@by_year.size - 1].is_rest_of(was, date, now)
}

// Cuts this year's loss in two, if a sale or a deal is about to forfeit
// it. A part that opened earlier today has accrued nothing yet, so to cut it just opens it afresh,
// and that's how it comes to open from the stakes after all of the day's sales.
internal fn Losses.cut_newest(edit self, date: Date, shift: Shift) {
  proved require @are_covered_by(shift)
  claim @have_cut_newest(old self, date, shift.now)
  claim total_used(@by_year) == total_used(old @by_year)

  loss = @by_year.last() else return
  if loss.year != date.year or loss.available() == 0 { return }
  if loss.days.first != date and not loss.is_at_risk(shift) { return }

  (accrued, rest) = (loss.part_before(date), loss.part_from(date, shift.now))
  prove every earlier in @by_year[..@by_year.size - 1] {
    earlier.year < date.year or earlier.whole == loss.whole
  }

  prove (accrued?.amount else 0) + rest.amount == loss.amount
  _ = @by_year.pop()
  if accrued is some(part) { @by_year.push(part) }
  @by_year.push(rest)
}

pub spec fn Losses.have_followed(self, before: Losses, cause: Cause, now: Stakes) -> Bool {
  @by_year.size == before.by_year.size
    and every at, was in before.by_year { @by_year[at].has_followed(was, cause, now) }
}

// Takes note of the final owners' stakes in the company just after a sale or a deal.
internal fn Losses.follow(edit self, cause: Cause, shift: Shift) {
  proved require @are_covered_by(shift)
  claim total_used(@by_year) == total_used(old @by_year)

  // No sale restores a forfeited loss.
  claim @by_year.size == old @by_year.size
  claim every at, was in old @by_year {
    if was.forfeited() > 0 { @by_year[at].forfeited() == was.forfeited() }
  }

  // Every loss that's still available follows its owners' stakes down.
  claim @have_followed(old self, cause, shift.now)

  for at in @closed..@by_year.size { @by_year[at].follow(cause, shift) }
  while @closed < @by_year.size and @by_year[@closed].available() == 0 { @closed += 1 }
}

spec fn first_days_at_risk(losses: [Loss], now: Stakes) -> [Date] {
  losses
    .filter(loss => loss.available() > 0 and loss.continuity.is_broken_by(now))
    .map(loss => loss.days.first)
}

// The losses that a sale or a deal is about to forfeit.
internal fn Losses.at_risk(self, date: Date, shift: Shift) -> Source {
  proved require @are_covered_by(shift)
  claim identical(result, :at_risk(date, Set.of(first_days_at_risk(@by_year, shift.now))))

  // No two losses have the same first day, so that names no others.
  claim result is :at_risk(_, named) and every loss in @by_year {
    named.has(loss.days.first) == (loss.available() > 0 and loss.continuity.is_broken_by(shift.now))
  } by {
    first_days_name_no_others(self, shift.now)
  }

  var first_days = List<Date>()
  for at in @closed..@by_year.size {
    invariant first_days == first_days_at_risk(@by_year[..at], shift.now)

    if @by_year[at].is_at_risk(shift) { first_days.push(@by_year[at].days.first) }
  }

  :at_risk(date, Set.of(first_days))
}

internal spec fn Losses.usable(self, source: Source, year: Year) -> Dollars {
  @by_year.sum(loss => loss.usable(source, year))
}

// Whether only what was usable has been spent, and only once every older loss had nothing usable
// left. Spending changes no loss's days, amount or continuity.
internal spec fn Losses.were_spent_in_order(
  self,
  before: Losses,
  taker: Text,
  source: Source,
  year: Year,
) -> Bool {
  @by_year.size == before.by_year.size and every at, loss in @by_year {
    was = before.by_year[at]
    loss.days == was.days
      and loss.whole == was.whole
      and loss.amount == was.amount
      and identical(loss.continuity, was.continuity)
      and was.used <= loss.used <= was.used + was.usable(source, year)
      and loss.has_uses_of(was, taker, year, source.sale_date())
      and every older in @by_year {
        if older.days.first < loss.days.first and loss.used > was.used {
          older.usable(source, year) == 0
        }
      }
  }
}

// Whether a company's result for the year is split at a sale or a deal. With a profit, the losses
// at risk have gone against all that they can of what had accrued, and against no more.
internal spec fn Losses.have_split_year(
  self,
  profit: Profit?,
  had: Losses,
  was: Profit?,
  date: Date,
  now: Stakes,
) -> Bool {
  opaque
  before = was else return profit is none and @have_cut_newest(had, date, now)
  after = profit else return false
  source = Source.at_risk(date, Set.of(first_days_at_risk(had.by_year, now)))
  accrued = accrued_in(before.amount, date.year, date.day_of_year() - 1)
  @were_spent_in_order(had, before.company, source, date.year)
    and after.amount == before.amount
    and after.deducted.units
      == min(accrued, (before.deducted + had.usable(source, date.year)).units)
    and total_used(@by_year) - total_used(had.by_year) == after.deducted - before.deducted
}

// Whether the year was split, and then every loss followed the sale or deal.
internal spec fn Losses.have_split_year_and_followed(
  self,
  profit: Profit?,
  had: Losses,
  was: Profit?,
  cause: Cause,
  now: Stakes,
) -> Bool {
  opaque
  any split: Losses {
    split.have_split_year(profit, had, was, cause.date(), now) and @have_followed(split, cause, now)
  }
}

// Whether it lists the same uses as `before`, and then anything more that's used as the taker's.
pub spec fn Loss.has_uses_of(self, before: Loss, taker: Text, year: Year, date: Date?) -> Bool {
  if @used <= before.used { return @uses == before.uses }
  @uses == before.uses + [Use { company: taker, year, amount: @used - before.used, before: date }]
}

// Deducts up to `limit` from a profit, and returns how much that came to.
internal fn Losses.deduct_from(
  edit self,
  edit profit: Profit,
  limit: Amount,
  source: Source,
) -> Amount {
  spec before = old @by_year
  spec year = old profit.year
  spec wanted = min(limit, (old profit).taxable())

  // It deducts all that it may, and the losses give up just what the profit gains.
  claim result == min(wanted, (old self).usable(source, year))
  claim profit.deducted == old profit.deducted + result
  claim total_used(@by_year) == total_used(before) + result

  claim @were_spent_in_order(old self, old profit.company, source, year)
  claim every at, loss in @by_year { loss.forfeited() == before[at].forfeited() }

  goal = min(limit, profit.taxable())
  var left: Amount = goal
  for at in @closed..@by_year.size {
    invariant every done in 0..at {
      if left > 0 or any later in done + 1..at { @by_year[later].used > before[later].used } {
        @by_year[done].usable(source, year) == 0
      }
    }

    edit loss = @by_year[at]
    amount = min(left, loss.spendable(source, profit.year))
    if amount == 0 { continue }
    loss.spend(Use {
      company: profit.company,
      year: profit.year,
      amount,
      before: source.sale_date(),
    })

    left -= amount
  }

  profit.deducted += goal - left
  goal - left
}
