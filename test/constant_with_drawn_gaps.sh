#!/bin/sh
# Checks that half a million prompts fit in a constant at both of README.md's limits on entries,
# wherever the gaps are: between single prompts, between stretches, or between whole languages.
# Pass another seed to try more.
set -eu
. test/helpers/constants.sh

# Takes the fields of a Drawing.
expect_gaps_fit() {
  expect_drawing_fits "$1" <<END
fn draw_texts(longest: Size, edit rng: Rng) -> List<Text> {
  endings = List.filled_by(1 << rng.below(10), _ => rng.next().hex(16).repeat(2))
  List.filled_by(text_count, _ => {
    "{rng.next().hex(16)[..8]}{endings[rng.below(endings.size)][..longest - 8]}"
  })
}
END
}

seed=${1:-1}
expect_gaps_fit "seed: $seed, longest: 40, entries_per_prompt: 6, in_a_row: 1"
expect_gaps_fit "seed: $((seed + 1)), longest: 40, entries_per_prompt: 6, in_a_row: 250_000"
expect_gaps_fit "seed: $((seed + 2)), longest: 20, entries_per_prompt: 12, in_a_row: 1"
expect_gaps_fit "seed: $((seed + 3)), longest: 20, entries_per_prompt: 12, in_a_row: 100"
