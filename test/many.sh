#!/bin/sh
# Runs the built program, $PROGRAM, on 100,000 companies. That takes a few seconds if each fact costs
# only what it touches, and minutes if any of them visits every company.
set -eu

awk 'BEGIN {
  print "{ \"threshold\": \"49%\", \"final_owners\": [\"Ann\"], \"companies\": ["
  for (i = 0; i < 100000; i++)
    printf "%s{ \"name\": \"C%d\", \"shares\": { \"Ann\": 100 } }\n", i ? "," : "", i
  print "] }"
}' > many.json

timeout 40 "$PROGRAM" report many.json > out || { echo "failed, or took over 40 seconds"; exit 1; }
