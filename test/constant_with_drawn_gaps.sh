#!/bin/sh
# Checks that half a million prompts fit in a constant at both of README.md's limits on entries,
# wherever the gaps are: between single prompts, between stretches, or between whole languages.
# Pass another seed to try more.
set -eu
. test/helpers/drawn.sh

texts='
fn draw_texts(edit rng: Rng) -> List<Text> {
  endings = List.filled_by(1 << rng.below(10), _ => rng.next().hex(16).repeat(2))
  List.filled_by(text_count, _ => {
    "{rng.next().hex(16)[..8]}{endings[rng.below(endings.size)][..longest - 8]}"
  })
}'

seed=${1:-1}
echo "$texts" | check "$seed" 40 6 1
echo "$texts" | check $((seed + 1)) 40 6 250_000
echo "$texts" | check $((seed + 2)) 20 12 1
echo "$texts" | check $((seed + 3)) 20 12 100
