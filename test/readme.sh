#!/bin/sh
# Checks that README.md's example prints what README.md says it does.
set -eu

mkdir -p tmp
work=$(mktemp -d tmp/readme_XXXXXX)
trap 'rm -rf "$work"' EXIT

# Prints what's inside the fence for one language.
fenced() { sed -n '/^```'"$1"'$/,/^```$/p' README.md | grep -v '^```'; }

fenced stet | sed 's,vending/tailtable,tailtable,' > "$work/main.stet"
stet run "$work/main.stet" > "$work/printed"
fenced text | diff - "$work/printed"
