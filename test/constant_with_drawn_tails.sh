#!/bin/sh
# Checks that half a million prompts fit in a constant, whichever are tails of others. They all have
# one long ending, which the tails keep the sort from skipping. Pass another seed to try more.
set -eu
. test/helpers/drawn.sh

# Takes how many prompts share five bytes more than the ending, and how many are replaced by tails.
texts() {
  cat <<END
fn draw_texts(edit rng: Rng) -> List<Text> {
  ending = rng.next().hex(16).repeat(2)[..longest - 10]
  middles = List.filled_by(text_count.ceil_div($1), _ => rng.next().hex(16))
  var texts = List.filled_by(text_count, n => {
    "{rng.next().hex(16)[..5]}{middles[n / $1][..5]}{ending}"
  })

  rng.shuffle(edit texts)
  for _ in 0..$2 {
    tail: Text = texts[rng.below(text_count)].last_bytes(rng.below(longest))
    texts[rng.below(text_count)] = tail
  }

  texts
}
END
}

seed=${1:-1}
texts 500_000 200 | check "$seed" 40 1 1
texts 3 200 | check $((seed + 1)) 40 1 1
texts 50 100_000 | check $((seed + 2)) 40 1 1
texts 17 200 | check $((seed + 3)) 40 6 1
texts 5 200 | check $((seed + 4)) 20 12 1
