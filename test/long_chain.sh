#!/bin/sh
# Checks that stakes stay exact through a long chain of companies, where one share decides a loss.
set -eu
. "$(dirname "$0")/helpers.sh"

# A chain of 200 companies, each holding 999,999 of the next one's 1,000,000 shares, so that the
# last one's stakes have denominators of over a thousand digits. The last loses 100 a year for 25
# years, while Ann sells 510 of the first one's 1,000 shares to Ben, one at a time. Ann holds the
# odd share all the way down, and so she keeps just over 49%.
awk 'BEGIN {
  print "{ \"threshold\": \"49%\", \"final_owners\": [\"Ann\", \"Ben\"], \"companies\": ["
  print "{ \"name\": \"C1\", \"shares\": { \"Ann\": 1000 } }"
  for (i = 2; i <= 200; i++)
    printf ", { \"name\": \"C%d\", \"shares\": { \"C%d\": 999999, \"Ann\": 1 } }\n", i, i - 1
  print "], \"results\": ["
  for (i = 0; i < 25; i++)
    printf "%s{ \"company\": \"C200\", \"year\": %d, \"income\": -100 }\n", i ? "," : "", 2000 + i
  print "], \"sales\": ["
  for (i = 0; i < 510; i++) {
    printf "%s{ \"date\": \"%d-06-01\", \"company\": \"C1\", ", i ? "," : "", 2000 + int(i / 21)
    print "\"seller\": \"Ann\", \"buyer\": \"Ben\", \"shares\": 1 }"
  }
  print "] }"
}' > chain.json

run 40 0 report chain.json
expect_lines 1 '^2000 .* 49\.01\.\.\.%$'
expect_lines 1 '^Total +2,500\.00 +0\.00 +0\.00 +2,500\.00$'

# One share more destroys the oldest loss, and no other.
run 40 1 sale chain.json --company C1 --seller Ann --buyer Ben --shares 1 --date 2025-06-01
expect_lines 1 '^C200 +2000 .* 48\.91\.\.\.% +100\.00$'
expect_lines 24 ' 0\.00$'
