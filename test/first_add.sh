#!/bin/sh
# Checks that README.md's `stet add` is quick for a newcomer, whose cache is empty. It counts
# processor time, which depends less than the clock's on the cores and on what else is running.
set -eu

# It takes about 20, and over 200 if anything makes it prove the package's claims.
most_seconds=100

package=$PWD
work=$(mktemp -d)
trap 'rm -rf "$work"' EXIT
stet new "$work/machine" tool empty
cd "$work/machine"
mkdir "$work/cache"
STET_CACHE="$work/cache" stet add "$package" vending/tailtable

# The second line begins with the commands' time, as in 1m2.5s.
times > "$work/times"
seconds=$(awk -F '[ms]' 'NR == 2 { print int(60 * $1 + $2) }' "$work/times")
echo "$seconds s of processor time"
[ "$seconds" -le "$most_seconds" ]
