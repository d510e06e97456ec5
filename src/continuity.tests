import ./examples { percent, sale, stakes }

const first: Cause = :sale(sale("2020-05-01", "Mill", "Ann", "Ben", 1))
const second: Cause = :sale(sale("2021-05-01", "Mill", "Ben", "Ann", 1))

fn Continuity.move_to(edit self, cause: Cause, now: Stakes) {
  @follow(cause, Shift.new(@lowest, now))
}

test "exactly the threshold is enough, and the least bit less isn't" {
  var continuity = Continuity.new(percent(49), stakes([("Ann", 100)]))
  continuity.move_to(first, stakes([("Ann", 49), ("Ben", 51)]))
  expect continuity.broken_by is none

  almost_all = Fraction.ratio(Int.max_value() - 1, Int.max_value())
  continuity.move_to(second, Map.of_pairs([(Text("Ann"), percent(49).times(almost_all))]))
  expect continuity.broken_by == second
}

test "each owner's lowest stake counts, even if they were at different times" {
  var continuity = Continuity.new(percent(49), stakes([("Ann", 50), ("Ben", 50)]))
  continuity.move_to(first, stakes([("Ann", 20), ("Ben", 80)]))
  expect continuity.kept == percent(70)

  continuity.move_to(second, stakes([("Ann", 80), ("Ben", 20)]))
  expect continuity.kept == percent(40) and continuity.broken_by == second
}

test "buying back neither raises a lowest stake nor mends a break" {
  is_broken = each(true, false)
  left = if is_broken { 40 } else { 60 }
  var continuity = Continuity.new(percent(49), stakes([("Ann", 100)]))
  continuity.move_to(first, stakes([("Ann", left), ("Ben", 100 - left)]))
  continuity.move_to(second, stakes([("Ann", 100)]))
  expect continuity.kept == percent(left)
  expect continuity.broken_by == if is_broken { some(first) } else { none }
}

test "a threshold of zero survives a complete change of owners" {
  var continuity = Continuity.new(percent(0), stakes([("Ann", 100)]))
  continuity.move_to(first, stakes([("Ben", 100)]))
  expect continuity.kept == percent(0) and continuity.broken_by is none
}
