#!/bin/sh
# Learns from histories that are each large in a different way. None should take over 15 s or so.
folder=$(mktemp -d) || exit 1
trap 'rm -r "$folder"' EXIT
stet build bench/shapes.stet -o "$folder/shapes" || exit 1
status=0
for shape in shared_accounts own_accounts big_default stray_default missed_fixes many_fields \
  long_notes retyped_values typing_faults survey; do
  timeout 60 "$folder/shapes" "$shape" || { echo "$shape failed, or took over 60 s"; status=1; }
done
exit $status
