#!/bin/sh
# Checks that half a million prompts that follow a simple pattern fit in a constant.
set -eu
. test/helpers/constants.sh

# Takes an expression for a prompt's text.
expect_pattern_fits() {
  expect_constant_fits <<END
fn made_up(language: Int, number: Int) -> Text { $1 }
fn pack() -> Table { constants.full_table(made_up) }
fn check(prompts: Table) { constants.expect_full_table(prompts, made_up) }
END
}

expect_pattern_fits '"Please insert {language} coins for {number * 7919 % 100_003}"'

# They all end alike, so they're sorted in one bucket, and many are tails.
expect_pattern_fits '"{number} {language} is sold out"'

# All the same, nothing in common, and each a tail of the next.
expect_pattern_fits '"Please insert a coin or a card"'
expect_pattern_fits '(u64(12 * number + language) *% 0x9e37_79b9_7f4a_7c15).hex(16)'
expect_pattern_fits '"é".repeat(number % 16)'
