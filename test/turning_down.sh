#!/bin/sh
# Turns down half of 2,000 rules in a built program, and then the one that the others rely on.
. bench/timing.sh
build bench/turning_down.stet
run_within 90 100000
exit $status
