#!/bin/sh
# Learns from histories that are each large in a different way. None should take over 15 s or so.
. bench/timing.sh
build bench/shapes.stet
for shape in shared_accounts own_accounts big_default stray_default missed_fixes many_fields \
  long_notes retyped_values typing_faults survey; do
  run_within 60 "$shape"
done
exit $status
