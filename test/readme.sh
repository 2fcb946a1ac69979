#!/bin/sh
# Checks that README.md's examples print what README.md says they do.
# test/image_firmware.sh runs the third, which is firmware.
set -eu

mkdir -p tmp
work=$(mktemp -d tmp/readme_XXXXXX)
trap 'rm -rf "$work"' EXIT

# Prints what's inside the nth fence for one language.
fenced() {
  awk -v start='```'"$1" -v n="$2" '/^```/ { is_in = $0 == start && ++seen == n; next } is_in' README.md
}

for n in 1 2; do
  fenced stet $n | sed 's,vending/tailtable,tailtable,' > "$work/main.stet"
  (cd "$work" && stet run main.stet > printed)
  fenced text $n | diff - "$work/printed"
done
