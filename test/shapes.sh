#!/bin/sh
# Learns from histories that are each large in a different way. Each should take a few seconds.
folder=$(mktemp -d) || exit 1
trap 'rm -r "$folder"' EXIT
stet build bench/shapes.stet -o "$folder/shapes" || exit 1
status=0
for shape in shared_accounts own_accounts missed_fixes many_fields long_notes; do
  timeout 45 "$folder/shapes" "$shape" || { echo "$shape failed, or took over 45 s"; status=1; }
done
exit $status
