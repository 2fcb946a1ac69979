#!/bin/sh
# Checks that a few prompts that are tails of all the others don't keep a table out of a constant,
# and that it takes no more than README.md's 730 million steps.
set -eu
. test/helpers/constants.sh

# Takes what every prompt ends in. Reads Stet code that defines `tails`, which replace the very last
# prompts, and `reported_bytes`, which is the second half of the report.
expect_ending_fits() {
  definitions=$(cat)
  expect_constant_fits <<END
$definitions

fn pack() -> Table {
  constants.spend_steps(270_000_000)
  var builder = Builder(41_667)
  for language in 0..12 {
    for number in 0..41_667 { builder.add(language, number, "{number}-{language}$1") }
  }

  for k, tail in tails { builder.replace(11, 41_667 - tails.size + k, tail) }
  builder.build()
}

fn check(prompts: Table) {
  constants.expect_report(prompts, "500,004 added, 0 missing", reported_bytes)
}
END
}

expect_ending_fits ' is sold out, so try a new item.' <<END
const tails: [Str; _] = [
  "item.", "new item.", "a new item.", "try a new item.", "so try a new item.",
  "out, so try a new item.", "sold out, so try a new item.",
]

const reported_bytes =
  "19,449,999 of text, 14,883,210 in the block, 4,566,789 saved, 1,875,015 in the index"
END

expect_ending_fits ' is out of stock, so try a new' <<END
const tails: [Str; _] = [
  "new", "a new", "try a new", "so try a new", "stock, so try a new", "of stock, so try a new",
  "out of stock, so try a new", "is out of stock, so try a new",
]

const reported_bytes =
  "18,449,983 of text, 14,123,178 in the block, 4,326,805 saved, 1,875,015 in the index"
END
