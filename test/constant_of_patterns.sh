#!/bin/sh
# Checks that half a million prompts that follow a simple pattern fit in a constant.
set -eu

mkdir -p tmp
work=$(mktemp -d tmp/large_constant_XXXXXX)
trap 'rm -rf "$work"' EXIT

# Takes an expression for a prompt's text.
check() {
  cat > "$work/main.stet" <<END
import tailtable { Builder, Table }

const prompt_count = 41_667

fn made_up(language: Int, number: Int) -> Text { $1 }

fn pack() -> Table {
  var builder = Builder(prompt_count)
  for language in 0..12 {
    for number in 0..prompt_count { builder.add(language, number, made_up(language, number)) }
  }

  builder.build()
}

const prompts = pack() catch refused { panic("{refused}") }

fn main() {
  packed_now = pack()
  if prompts.block != packed_now.block { panic("the constant has another block") }
  if prompts.report() != packed_now.report() { panic("the constant has another report") }
  for language in 0..12 {
    for number in 0..prompt_count {
      if prompts.get(language, number) != made_up(language, number) { panic("a prompt changed") }
    }
  }
}
END
  stet run "$work/main.stet"
}

check '"Please insert {language} coins for {number * 7919 % 100_003}"'

# They all end alike, so they're sorted in one bucket, and many are tails.
check '"{number} {language} is sold out"'

# All the same, nothing in common, and each a tail of the next.
check '"Please insert a coin or a card"'
check '(u64(12 * number + language) *% 0x9e37_79b9_7f4a_7c15).hex(16)'
check '"é".repeat(number % 16)'
