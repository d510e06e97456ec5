import ./examples { company, sale }
import ./facts { Shares }
import ./fraction { Fraction }
import ./stakes { stake_of }

const people: List<Text> = ["Ann", "Ben", "Cy"]

fn shown(ownership: Ownership, name: Str) -> Text {
  ownership.stakes_in(name).map((owner, stake) => "{owner} {stake}").sorted().join(", ")
}

test "stakes multiply along a chain, and add up across chains" {
  ownership = Ownership.new(people, [
    company("Mill", [("Holdings", 2), ("Ann", 1)]),
    company("Holdings", [("Trust", 1), ("Ann", 1)]),
    company("Trust", [("Ben", 6), ("Cy", 1)]),
  ])
  expect shown(ownership, "Mill") == "Ann 2/3, Ben 2/7, Cy 1/21"
}

test "a sale of a holding company reaches all that it holds" {
  var ownership = Ownership.new(people, [
    company("Holdings", [("Ann", 4)]),
    company("Mill", [("Holdings", 1), ("Ben", 1)]),
    company("Shop", [("Ann", 1)]),
  ])
  expect ownership.record([sale("2020-05-01", "Holdings", "Ann", "Cy", 1)]).affected_companies()
    == ["Holdings", "Mill"]
  expect shown(ownership, "Mill") == "Ann 3/8, Ben 1/2, Cy 1/8"
}

test "companies may hold each other" {
  ownership = Ownership.new(people, [
    company("Mill", [("Ann", 1), ("Shop", 1)]),
    company("Shop", [("Ben", 1), ("Mill", 1)]),
  ])
  expect shown(ownership, "Mill") == "Ann 2/3, Ben 1/3"
}

test "shares that a company buys back count for its other holders" {
  var ownership = Ownership.new(people, [company("Mill", [("Ann", 5), ("Ben", 3), ("Cy", 2)])])
  _ = ownership.record([sale("2020-05-01", "Mill", "Ann", "Mill", 5)])
  expect shown(ownership, "Mill") == "Ben 3/5, Cy 2/5"
}

test "a circle that nobody owns is refused" {
  var ownership =
    Ownership.new(people, [company("Mill", [("Shop", 1)]), company("Shop", [("Ann", 1)])])
  expect ownership.record([sale("2020-05-01", "Shop", "Ann", "Mill", 1)]) fails :no_final_owner(_)
  expect Ownership.new(people, [company("Mill", [("Mill", 1)])]) fails :no_final_owner("Mill")
}

test "a sale that would close a circle leaves the shares where they were" {
  var ownership = Ownership.new(people, [company("Mill", [("Ann", 1)])])
  expect ownership.record([sale("2020-05-01", "Mill", "Ann", "Mill", 1)]) fails :no_final_owner(_)
  _ = ownership.record([sale("2020-05-01", "Mill", "Ann", "Ben", 1)])
  expect shown(ownership, "Mill") == "Ben 1/1"
}

test "sales at one moment may turn a chain over, but not leave it a circle" {
  var ownership =
    Ownership.new(people, [company("Mill", [("Ann", 1)]), company("Shop", [("Mill", 2)])])
  mill = sale("2020-05-01", "Mill", "Ann", "Shop", 1)
  own = sale("2020-05-01", "Shop", "Mill", "Shop", 1)
  expect ownership.record([mill, own]) fails :no_final_owner(_)

  // This is possible only if the refusal left both registers as they were.
  _ = ownership.record([mill, sale("2020-05-01", "Shop", "Mill", "Ben", 2)])
  expect shown(ownership, each("Mill", "Shop")) == "Ben 1/1"
}

test "every name is listed, and only once" {
  mill = company("Mill", [("Ann", 1)])
  expect Ownership.new(people, [mill, mill]) fails :repeated_name("Mill")
  expect Ownership.new(["Ann", "Mill"], [mill]) fails :repeated_name("Mill")
  expect Ownership.new(["ann"], [mill]) fails :unknown_holder("Ann")

  var ownership = Ownership.new(people, [mill])
  expect ownership.record([sale("2020-05-01", "Mill", "Ann", "Di", 1)]) fails :unknown_holder("Di")
  expect ownership.record([sale("2020-05-01", "Ben", "Ann", "Cy", 1)]) fails :unknown_company("Ben")
}

const firms: List<Text> = ["W", "X", "Y", "Z"]
const everyone: List<Text> = people + firms

type Firm = Int where 0 <= it < 4
type Holder = Int where 0 <= it < 7
type Few = Shares where it <= 5

// The stakes are the one solution of these equations, so this needs no second way to solve them.
test "a stake in a company is the sum of the stakes through its holders" (
  trades: List<(Firm, Holder, Holder, Few)>,
) {
  // Only Cy's share is never for sale, so that every circle has a final owner.
  opening: List<(Text, Shares)> = [("Ann", 9), ("Ben", 7), ("Cy", 1), ("W", 3), ("Y", 2)]
  var ownership = Ownership.new(people, firms.map(name => company(name, opening)))
  for (firm, seller, buyer, shares) in trades {
    trade = sale("2020-05-01", firms[firm], everyone[seller], everyone[buyer], shares)
    held = ownership.registers[trade.company].held_by(trade.seller)
    if trade.seller == "Cy" or seller == buyer or held < shares { continue }
    _ = ownership.record([trade])

    for name in firms {
      expect fraction.sum(ownership.stakes_in(name).values()) == Fraction.ratio(1, 1)
      for owner in people {
        part = firms.map(
          holder => direct(ownership, name, holder)
            .times(stake_of(ownership.stakes_in(holder), owner))
        )
        expect stake_of(ownership.stakes_in(name), owner)
          == direct(ownership, name, owner).plus(fraction.sum(part))
      }
    }
  }
}

fn direct(ownership: Ownership, name: Str, holder: Str) -> Fraction {
  Fraction.ratio(ownership.registers[name].held_by(holder), 22)
}

test "a sale changes the stakes of just the owners behind its seller and its buyer" {
  var ownership = Ownership.new(people, [
    company("Mill", [("Ann", 1), ("Holdings", 2), ("Cy", 1)]),
    company("Holdings", [("Ben", 1)]),
  ])
  change = ownership.record([sale("2020-05-01", "Mill", "Ann", "Holdings", 1)])
  expect change.owners == Set.of([Text("Ann"), "Ben"])
  expect change.former["Mill"] == examples.stakes([("Ann", 25), ("Ben", 50)])
  expect shown(ownership, "Mill") == "Ben 3/4, Cy 1/4"
}
