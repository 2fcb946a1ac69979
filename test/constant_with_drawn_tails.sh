#!/bin/sh
# Checks that half a million prompts fit in a constant, whichever are tails of others. They all have
# one long ending, which the tails keep the sort from skipping. Pass another seed to try more.
set -eu
. test/helpers/constants.sh

# Takes the fields of a Drawing, and then those of a Likeness.
expect_tails_fit() {
  expect_drawing_fits "$1" <<END
data Likeness {
  group_size: Size,  // How many prompts share five bytes more than the ending.
  tail_count: Size,  // How many are replaced by tails.
}

fn draw_texts(longest: Size, edit rng: Rng) -> List<Text> {
  Likeness { group_size, tail_count } = Likeness { $2 }
  ending = rng.next().hex(16).repeat(2)[..longest - 10]
  middles = List.filled_by(text_count.ceil_div(group_size), _ => rng.next().hex(16))
  var texts = List.filled_by(text_count, n => {
    "{rng.next().hex(16)[..5]}{middles[n / group_size][..5]}{ending}"
  })

  rng.shuffle(edit texts)
  for _ in 0..tail_count {
    tail: Text = texts[rng.below(text_count)].last_bytes(rng.below(longest))
    texts[rng.below(text_count)] = tail
  }

  texts
}
END
}

seed=${1:-1}
expect_tails_fit "seed: $seed, longest: 40" "group_size: 500_000, tail_count: 200"
expect_tails_fit "seed: $((seed + 1)), longest: 40" "group_size: 3, tail_count: 200"
expect_tails_fit "seed: $((seed + 2)), longest: 40" "group_size: 50, tail_count: 100_000"
expect_tails_fit "seed: $((seed + 3)), longest: 40, entries_per_prompt: 6" \
  "group_size: 17, tail_count: 200"
expect_tails_fit "seed: $((seed + 4)), longest: 20, entries_per_prompt: 12" \
  "group_size: 5, tail_count: 200"
