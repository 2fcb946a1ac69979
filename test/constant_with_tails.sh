#!/bin/sh
# Checks that a few prompts that are tails of all the others don't keep a table out of a constant,
# and that it takes no more than README.md's 730 million steps.
set -eu
. test/helpers/constants.sh

# Takes what every prompt ends in, and the tails that replace the very last ones.
with_tails() {
  cat <<END
const tails: [Str; _] = [$2]

// Spends the rest of the billion. Each time around takes five steps.
fn spend_steps() {
  var odd: u64 = 1
  for _ in 0..270_000_000 / 5 { odd = odd *% 3 }
  if odd == 0 { panic("zero isn't odd") }
}

fn pack() -> Table {
  spend_steps()
  var builder = Builder(41_667)
  for language in 0..12 {
    for number in 0..41_667 { builder.add(language, number, "{number}-{language}$1") }
  }

  for k, tail in tails { builder.replace(11, 41_667 - tails.size + k, tail) }
  builder.build()
}
END
}

with_tails ' is sold out, so try a new item.' '
  "item.", "new item.", "a new item.", "try a new item.", "so try a new item.",
  "out, so try a new item.", "sold out, so try a new item.",
' | check '500,004 added, 0 missing' \
  '19,449,999 of text, 14,883,210 in the block, 4,566,789 saved, 1,875,015 in the index'

with_tails ' is out of stock, so try a new' '
  "new", "a new", "try a new", "so try a new", "stock, so try a new", "of stock, so try a new",
  "out of stock, so try a new", "is out of stock, so try a new",
' | check '500,004 added, 0 missing' \
  '18,449,983 of text, 14,123,178 in the block, 4,326,805 saved, 1,875,015 in the index'
