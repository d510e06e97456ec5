#!/bin/sh
# Runs the built program, $PROGRAM, on companies with thousands of holders. Each case takes a second
# or so if a sale costs only what it changes, and minutes if it visits or adds up every holder.
set -eu
. "$(dirname "$0")/helpers.sh"

# Mill's holders are H0, H1 and so on. Hi has 1000 + i shares, and sells some once. Mill and each of
# its subsidiaries lose 100,000 a year for ten years. The arguments set awk's variables:
#   holders, subsidiaries, threshold
#   buyer        buys from every holder, who otherwise sell to each other. Ann owns Holdings.
#   families     puts each holder behind a company of their own, whose shares they sell to Ann
#   circle       gives S0 some of Mill's shares
#   deals        makes a deal of every two sales
#   transfers    asks Mill to pass a loss to each subsidiary
#   split_years  splits years, and has Mill break even from 2020 to 2023
write_case() {
  about="$*"
  awk -v threshold=49 -v subsidiaries=0 "$@" '
  function item(text) { printf "%s%s\n", (is_first ? "" : ","), text; is_first = 0 }
  function list(name) { printf "], \"%s\": [\n", name; is_first = 1 }
  function company(name, holder, shares) {
    item(sprintf("{ \"name\": \"%s\", \"shares\": { \"%s\": %d } }", name, holder, shares))
  }
  function result(name, year, income) {
    item(sprintf("{ \"company\": \"%s\", \"year\": %d, \"income\": %d }", name, year, income))
  }
  function sale(name, seller, to, shares) {
    item(sprintf("{ \"date\": \"%d-07-01\", \"company\": \"%s\", \"seller\": \"%s\", ",
      2015 + int(i * 10 / holders), name, seller))
    if (deals) printf "\"deal\": \"D%d\", ", i / 2
    printf "\"buyer\": \"%s\", \"shares\": %d }\n", to, shares
  }
  BEGIN {
    printf "{ \"threshold\": \"%d%%\", \"group_threshold\": \"100%%\", ", threshold
    printf "\"split_years\": %s, \"final_owners\": [\"Ann\"\n", split_years ? "true" : "false"
    for (i = 0; i < holders; i++) item("\"H" i "\"")

    list("companies")
    item("{ \"name\": \"Mill\", \"shares\": {")
    is_first = 1
    for (i = 0; i < holders; i++) item("\"" (families ? "F" : "H") i "\": " 1000 + i)
    if (circle) item("\"S0\": 5000")
    print "} }"
    company("Holdings", "Ann", 100)
    for (i = 0; families && i < holders; i++) company("F" i, "H" i, 100003 + 7 * i)
    for (s = 0; s < subsidiaries; s++) company("S" s, "Mill", 100)

    list("results")
    for (year = 2015; year <= 2024; year++) {
      result("Mill", year, split_years && year >= 2020 && year < 2024 ? 0 : -100000)
      for (s = 0; s < subsidiaries; s++) result("S" s, year, -100000)
    }

    list("group_transfers")
    for (s = 0; transfers && s < subsidiaries; s++)
      item("{ \"year\": 2024, \"giver\": \"Mill\", \"taker\": \"S" s "\", \"amount\": 1 }")

    list("sales")
    for (i = 0; i < holders; i++) {
      if (families) sale("F" i, "H" i, "Ann", 1000 + i)
      else if (buyer) sale("Mill", "H" i, buyer, 100 + i % 97)
      else sale("Mill", "H" i, "H" (7 * i + 1) % holders, 10)
    }
    print "] }"
  }' > case.json
}

# Each of $1 companies has every loss available, the first at $2...% and the last at $3...%.
expect_available() {
  run 10 0 report case.json
  expect_lines "$1" '^Total +[0-9,]+\.00 +0\.00 +0\.00 +[0-9,]+\.00$'
  expect_lines "$1" "^2015 .* $2\.\.\.%$"
  expect_lines "$1" "^2024 .* $3\.\.\.%$"
}

expect_harmless_sale() {
  run 20 0 sale case.json --company Mill --seller H0 --buyer Ann --shares 100 --date 2025-01-01
  expect_lines "$1" ' 20[12][0-9] .*% +0\.00$'
}

# Mill buys back shares from each holder.
write_case -v holders=1000 -v buyer=Mill
expect_available 1 95.09 98.99
expect_harmless_sale 10

write_case -v holders=1000 -v buyer=Mill -v threshold=96
run 10 0 report case.json
expect_lines 4 '^201[5-8] .* 100,000\.00 +0\.00 +95\.99\.\.\.%$'
expect_lines 1 '^2019 .* 100,000\.00 +96\.06\.\.\.%$'
for blame in 2015:H526 2016:H640 2017:H753 2018:H866; do
  expect_lines 1 "^The ${blame%:*} loss was forfeited by ${blame#*:}'s sale"
done

# The holders sell to each other.
write_case -v holders=10000
expect_available 1 99.91 99.98
expect_harmless_sale 10

write_case -v holders=2000 -v subsidiaries=20
expect_available 21 99.74 99.94
expect_harmless_sale 210

# Other kinds of case in which a sale changes little of a large register.
write_case -v holders=1000 -v buyer=S0 -v subsidiaries=1 -v split_years=1
expect_available 2 95.09 98.99

write_case -v holders=800 -v families=1
expect_available 1 98.60 99.78

write_case -v holders=10000 -v buyer=Holdings
expect_available 1 97.53 99.75

write_case -v holders=10000 -v split_years=1
expect_available 1 99.91 99.98

write_case -v holders=10000 -v subsidiaries=1 -v circle=1 -v deals=1
expect_available 2 99.91 99.98

write_case -v holders=2000 -v subsidiaries=20 -v transfers=1
expect_available 21 99.74 99.94
expect_lines 20 'was refused: the taker has no more profit'
