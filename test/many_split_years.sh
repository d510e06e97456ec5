#!/bin/sh
# Runs the built program, $PROGRAM, on a company that changes hands 224,000 times. That takes a few
# seconds if a sale visits only the losses that are still available, and minutes if it visits all.
set -eu
. "$(dirname "$0")/helpers.sh"

# For 1,000 years, Ann and Ben swap all of Mill on days 2 to 29 of the first eight months, or on days
# 1 to 28 of February. It loses 1,000 a year, except that it earns as much in every fourth.
awk 'BEGIN {
  print "{ \"threshold\": \"49%\", \"split_years\": true, \"final_owners\": [\"Ann\", \"Ben\"],"
  print "\"companies\": [{ \"name\": \"Mill\", \"shares\": { \"Ann\": 100 } }], \"results\": ["
  for (i = 0; i < 1000; i++) {
    printf "%s{ \"company\": \"Mill\", \"year\": %d, ", i ? "," : "", 2001 + i
    printf "\"income\": %d }\n", i % 4 == 3 ? 1000 : -1000
  }
  print "], \"sales\": ["
  for (i = 0; i < 224000; i++) {
    month = int(i / 28) % 8 + 1
    date = sprintf("%d-%02d-%02d", 2001 + int(i / 224), month, i % 28 + (month == 2 ? 1 : 2))
    printf "%s{ \"date\": \"%s\", \"company\": \"Mill\", \"shares\": 100, ", i ? "," : "", date
    printf "\"seller\": \"%s\", \"buyer\": \"%s\" }\n", i % 2 ? "Ben" : "Ann", i % 2 ? "Ann" : "Ben"
  }
  print "] }"
}' > swaps.json

run 40 0 report swaps.json

# Each year's loss has 225 parts.
expect_lines 168750 '^[0-9-]{10} to '

# Each profit's 1 January is all that takes a loss: 2.73, in a leap year or not.
expect_lines 1 '^Total +750,000\.00 +682\.50 +749,317\.50 +0\.00$'
