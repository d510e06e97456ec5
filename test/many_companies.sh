#!/bin/sh
# Runs the built program, $PROGRAM, on 100,000 companies. That takes a few seconds if each fact costs
# only what it touches, and minutes if any of them visits every company.
set -eu
. "$(dirname "$0")/helpers.sh"

# $1 holds every company, and sells a share in each. They're in pairs, where the first loses 100 and
# passes 60 to the second. Then Ann sells Top. The sales before hers are in any deal $2.
write_case() {
  awk -v holder="$1" -v deal="$2" -v count=100000 'BEGIN {
    print "{ \"threshold\": \"49%\", \"final_owners\": [\"Ann\", \"Ben\"], \"companies\": ["
    for (i = 0; i < count; i++)
      printf "{ \"name\": \"C%d\", \"shares\": { \"%s\": 100 } },\n", i, holder
    print "{ \"name\": \"Top\", \"shares\": { \"Ann\": 1 } }], \"results\": ["
    for (i = 0; i < count; i++) {
      printf "%s{ \"company\": \"C%d\", \"year\": 2020, ", i ? "," : "", i
      printf "\"income\": %d }\n", i % 2 ? 60 : -100
    }
    print "], \"group_transfers\": ["
    for (i = 0; i < count; i += 2) {
      printf "%s{ \"year\": 2020, \"amount\": 60, ", i ? "," : ""
      printf "\"giver\": \"C%d\", \"taker\": \"C%d\" }\n", i, i + 1
    }
    print "], \"sales\": ["
    sale = "{ %s\"date\": \"%s\", \"company\": \"%s\", \"seller\": \"%s\", "
    sale = sale "\"buyer\": \"Ben\", \"shares\": 1 }"
    named = deal ? "\"deal\": \"" deal "\", " : ""
    for (i = 0; i < count; i++) printf sale ",\n", named, "2020-06-01", "C" i, holder
    printf sale "] }\n", "", "2021-06-01", "Top", "Ann"
  }' > many.json
}

# With $1 as the holder and any $3 as the deal, every loss's totals have to match $2.
check() {
  about="$1 ${3-}"
  write_case "$1" "${3-}"
  run 40 0 report many.json
  expect_lines 50000 "^Total +$2\$"
}

check Ann '100\.00 +60\.00 +0\.00 +40\.00'
check Top '100\.00 +60\.00 +40\.00 +0\.00'
check Top '100\.00 +60\.00 +40\.00 +0\.00' Spread
