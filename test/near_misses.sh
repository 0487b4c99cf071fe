#!/bin/sh
# Learns from histories in which a great many rules come close. None should take over 10 s or so.
# The checksums are of the rules and their counts, which a change for speed mustn't alter.
folder=$(mktemp -d) || exit 1
trap 'rm -r "$folder"' EXIT
stet build bench/near_misses.stet -o "$folder/bench" || exit 1
status=0

# The arguments are the kind of history, its seed, the time limit and the checksum.
check() {
  if ! timeout "$3" "$folder/bench" "$1" "$2" > "$folder/rules"; then
    echo "$1 $2 failed, or took over $3 s"
    status=1
  elif [ "$(cksum < "$folder/rules" | cut -d ' ' -f 1)" != "$4" ]; then
    echo "$1 $2 gave other rules or counts"
    status=1
  fi
}

check tick_boxes 2 30 2021717617
check drawn_forms 1 60 4249054648
check drawn_forms 2 60 4294967295
check drawn_forms 4 60 157127882
check abbreviations 2 30 1239599176
check drawn_orders 1 40 4108932462
check drawn_orders 3 40 462400522
check drawn_orders 5 40 4167130399
exit $status
