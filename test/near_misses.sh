#!/bin/sh
# Learns from histories in which a great many rules come close. None should take over 10 s or so.
# The checksums are of the rules and their counts, which a change for speed mustn't alter.
. bench/timing.sh
build bench/near_misses.stet

# The arguments are the kind of history, its seed, the time limit and the checksum.
expect_rules() {
  run_within "$3" "$1" "$2" || return
  [ "$(cksum < "$output" | cut -d ' ' -f 1)" = "$4" ] || fail "$1 $2 gave other rules or counts"
}

# The same, for a history in which no rule is good enough.
expect_no_rule() {
  run_within "$3" "$1" "$2" || return
  [ ! -s "$output" ] || fail "$1 $2 gave a rule, where none is expected"
}

expect_rules tick_boxes 2 30 2021717617
expect_rules drawn_forms 1 60 4249054648
expect_no_rule drawn_forms 2 60
expect_rules drawn_forms 4 60 157127882
expect_rules abbreviations 2 30 1239599176
expect_rules drawn_orders 1 40 4108932462
expect_rules drawn_orders 3 40 462400522
expect_rules drawn_orders 5 40 4167130399
exit $status
