#!/bin/sh
# Learns from 100,000 reviews in a built program, which fails unless it finds every planted habit.
. bench/timing.sh
build bench/main.stet
for conditions in 2 3; do
  run_within 60 100000 "$conditions"
done
exit $status
