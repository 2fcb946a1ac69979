#!/bin/sh
# Checks that half a million phrases from a few words can be packed as a constant, and that adding
# them in the opposite order, as the program runs, gives the same table.
set -eu

mkdir -p tmp
work=$(mktemp -d tmp/phrases_XXXXXX)
trap 'rm -rf "$work"' EXIT

# Takes the text of prompt n, and reads what the program should print.
check() {
  cat > "$work/wanted"
  cat > "$work/main.stet" <<END
import tailtable { Builder, Table }

const prompt_count = 41_667
const words: [Str; _] = [
  "insert", "coin", "card", "change", "tea", "please", "wait", "café", "Münze", "монета", "硬貨",
]

fn phrase(language: Int, number: Int) -> Text {
  n = 12 * number + language
  "$1"
}

fn pack() -> Table {
  var builder = Builder(prompt_count)
  for language in 0..12 {
    for number in 0..prompt_count { builder.add(language, number, phrase(language, number)) }
  }

  builder.build()
}

const prompts = pack() catch refused { panic("{refused}") }

fn main() {
  var builder = Builder(prompt_count)
  for language in reverse 0..12 {
    for number in reverse 0..prompt_count {
      if prompts.get(language, number) != phrase(language, number) { panic("a prompt changed") }
      builder.add(language, number, phrase(language, number))
    }
  }

  packed_now = builder.build()
  if prompts.block != packed_now.block { panic("the constant has another block") }
  if prompts.report() != packed_now.report() { panic("the constant has another report") }
  for language in -1..=12 {
    for number in -1..=prompt_count {
      if prompts.get(language, number) != packed_now.get(language, number) {
        panic("the constant has another prompt")
      }
    }
  }

  Console.print("{prompts.report()}")
  for (language, number) in [(1, 1), (11, 41_666), (11, 41_667), (12, 0)] {
    Console.print(prompts.get(language, number) else "none")
  }
}
END
  stet run "$work/main.stet" > "$work/printed"
  diff "$work/wanted" "$work/printed"
}

three='{words[n % 11]} {words[n / 11 % 11]} {words[n / 121 % 11]}'
five="$three {words[n / 1331 % 11]} {words[n / 14_641 % 11]}"

check "$five" <<END
500,004 added, 0 missing; bytes: 16,090,959 of text, 5,182,914 in the block, 10,908,045 saved, 1,875,015 in the index
card coin insert insert insert
монета card café coin coin
none
none
END

check "$five {words[n / 161_051 % 11]}" <<END
500,004 added, 0 missing; bytes: 18,946,783 of text, 18,946,783 in the block, 0 saved, 2,000,016 in the index
card coin insert insert insert insert
монета card café coin coin change
none
none
END
