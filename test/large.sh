#!/bin/sh
# Learns from 100,000 reviews in a built program, which fails unless it finds every planted habit.
set -e
folder=$(mktemp -d)
trap 'rm -r "$folder"' EXIT
stet build bench/main.stet -o "$folder/bench"
for conditions in 2 3; do
  timeout 60 "$folder/bench" 100000 "$conditions" > "$folder/report"
  tail -n 1 "$folder/report"
done
