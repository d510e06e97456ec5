#!/bin/sh
# Runs the built program, $PROGRAM, on 200,000 share splits in 100,000 companies. That takes a few
# seconds if a split visits only its own company's register, and hours if it visits every company.
set -eu
. "$(dirname "$0")/helpers.sh"

# Top holds every company, and its own shares are split and consolidated on 100,000 days. Each
# company's 100 shares are consolidated 1 for 7, and then Top sells 7 of them, which is 49%. The last
# company has 8 sold, and forfeits its loss.
awk -v count=100000 'BEGIN {
  print "{ \"threshold\": \"49%\", \"final_owners\": [\"Ann\", \"Ben\"], \"companies\": ["
  for (i = 1; i <= count; i++) printf "{ \"name\": \"C%d\", \"shares\": { \"Top\": 100 } },\n", i
  print "{ \"name\": \"Top\", \"shares\": { \"Ann\": 1 } }], \"results\": ["
  for (i = 1; i <= count; i++)
    printf "%s{ \"company\": \"C%d\", \"year\": 2020, \"income\": -100 }\n", (i > 1 ? "," : ""), i
  print "], \"share_splits\": ["
  form = "%s{ \"date\": \"%s\", \"company\": \"%s\", \"old_shares\": %d, \"new_shares\": %d }\n"
  for (i = 1; i <= count; i++) {
    printf form, (i > 1 ? "," : ""), "2021-03-01", "C" i, 7, 1
    printf form, ",", sprintf("%d-03-%02d", 2021 + int(i / 31), i % 31 + 1), "Top", i % 2 ? 2 : 3, i % 2 ? 3 : 2
  }
  print "], \"sales\": ["
  for (i = 1; i <= count; i++) {
    printf "%s{ \"date\": \"2021-03-01\", \"company\": \"C%d\", ", (i > 1 ? "," : ""), i
    printf "\"seller\": \"Top\", \"buyer\": \"Ben\", \"shares\": %d }\n", i == count ? 8 : 7
  }
  print "] }"
}' > splits.json

run 40 0 report splits.json
expect_lines 99999 '^2020 +100\.00 +0\.00 +0\.00 +100\.00 +51%$'
expect_lines 1 '^2020 +100\.00 +0\.00 +100\.00 +0\.00 +44%$'

run 40 0 explain splits.json Top
expect_lines 50000 "^Top's shares were split 3 for 2 on [0-9]{4}-03-[0-9]{2}\.$"
expect_lines 50000 "^Top's shares were consolidated 2 for 3 on [0-9]{4}-03-[0-9]{2}\.$"

# Two of the old shares are 2%, which leaves exactly the threshold.
run 40 0 sale splits.json --company C1 --seller Top --buyer Ben --shares 2 --date 2021-02-28
expect_lines 1 '^C1 +2020 +51% +49% +0\.00$'
