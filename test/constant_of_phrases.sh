#!/bin/sh
# Checks that half a million phrases from a few words fit in a constant, and that adding them in the
# opposite order, as the program runs, gives the same table.
set -eu
. test/helpers/constants.sh

# Takes the text of prompt n, and reads what else to expect of `prompts`.
expect_phrases_fit() {
  expectations=$(cat)
  expect_constant_fits <<END
const words: [Str; _] = [
  "insert", "coin", "card", "change", "tea", "please", "wait", "café", "Münze", "монета", "硬貨",
]

fn phrase(language: Int, number: Int) -> Text {
  n = 12 * number + language
  "$1"
}

fn pack() -> Table { constants.full_table(phrase) }

fn check(prompts: Table) {
  var builder = Builder(constants.prompt_count)
  for language in reverse 0..12 {
    for number in reverse 0..constants.prompt_count {
      builder.add(language, number, phrase(language, number))
    }
  }

  constants.expect_same_table(prompts, builder.build())
  constants.expect_full_table(prompts, phrase)
  constants.expect_prompt(prompts, 11, 41_667, none)
  constants.expect_prompt(prompts, 12, 0, none)
$expectations
}
END
}

three='{words[n % 11]} {words[n / 11 % 11]} {words[n / 121 % 11]}'
five="$three {words[n / 1331 % 11]} {words[n / 14_641 % 11]}"

expect_phrases_fit "$five" <<END
  constants.expect_prompt(prompts, 1, 1, "card coin insert insert insert")
  constants.expect_prompt(prompts, 11, 41_666, "монета card café coin coin")
  constants.expect_report(prompts, "500,004 added, 0 missing",
    "16,090,959 of text, 5,182,914 in the block, 10,908,045 saved, 1,875,015 in the index")
END

expect_phrases_fit "$five {words[n / 161_051 % 11]}" <<END
  constants.expect_prompt(prompts, 1, 1, "card coin insert insert insert insert")
  constants.expect_prompt(prompts, 11, 41_666, "монета card café coin coin change")
  constants.expect_report(prompts, "500,004 added, 0 missing",
    "18,946,783 of text, 18,946,783 in the block, 0 saved, 2,000,016 in the index")
END
