#!/bin/sh
# Checks that a table is the same on any number of cores. `stet test` runs parallel loops in order,
# so only a built program can show that. It starts no more threads than the machine has CPUs.
set -eu

work=$(mktemp -d)
trap 'rm -rf "$work"' EXIT
stet build bench/fingerprint.stet -o "$work/fingerprint"

for cores in 1 2 3 4 7 16; do
  STET_CORES=$cores "$work/fingerprint" > "$work/on_$cores" 2> "$work/log" || {
    cat "$work/log"
    exit 1
  }

  grep -q "cores: $cores\$" "$work/log" || { echo "it didn't get $cores cores"; exit 1; }
  [ "$(wc -l < "$work/on_$cores")" -eq 3 ] || { echo "a table is missing on $cores cores"; exit 1; }
  diff "$work/on_1" "$work/on_$cores" || { echo "a table changed on $cores cores"; exit 1; }
done
