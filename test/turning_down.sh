#!/bin/sh
# Turns down half of 2,000 rules in a built program, and then the one that the others rely on.
set -e
folder=$(mktemp -d)
trap 'rm -r "$folder"' EXIT
stet build bench/turning_down.stet -o "$folder/bench"
timeout 90 "$folder/bench" 100000
