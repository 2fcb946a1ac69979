#!/bin/sh
# Checks that half a million prompts of up to 40 bytes fit in a constant with steps to spare,
# however they resemble each other. Each seed draws a vocabulary and a common ending, which between
# them decide how often the sort finds ties, how many, and how deep. Pass other seeds to try more.
set -eu
. test/helpers/constants.sh

[ $# -gt 0 ] || set -- 1 2 3 4 5
for seed in "$@"; do
  echo "seed $seed"
  expect_constant_fits <<END
import random { Rng }

const prompt_count = constants.prompt_count
const longest = 40

// Each prompt joins one of this many beginnings to one of as many ends, which takes few steps.
const half_count = 708

data Halves { beginnings: List<Text>, ends: List<Text> }

fn Halves.prompt(self, n: Int) -> Text { "{@beginnings[n % half_count]}{@ends[n / half_count]}" }

fn letters(size: Size, edit rng: Rng) -> Text {
  Text.from_chars(List.filled_by(size, _ => Char(u8('a' + rng.below(26)))))
}

fn phrase(words: [Text], room: Int, edit rng: Rng) -> Text {
  var text = ""
  loop {
    word = words[rng.below(words.size)]
    if text.size + word.size > room { return text }
    text.add(word)
  }
}

fn draw() -> Halves {
  var rng = random.new($seed)
  words = List.filled_by(2 + rng.below(2 << rng.below(7)), _ => {
    " {letters(1 + rng.below(6), edit rng)}"
  })

  ending = letters(4 * rng.below(4), edit rng)
  room = (longest - ending.size) / 2
  Halves {
    beginnings: List.filled_by(half_count, _ => phrase(words, room, edit rng)),
    ends: List.filled_by(half_count, _ => phrase(words, room, edit rng) + ending),
  }
}

const halves = draw()

fn pack() -> Table {
  constants.spend_steps(100_000_000)
  var builder = Builder(prompt_count)
  for n in 0..12 * prompt_count { builder.add(n % 12, n / 12, halves.prompt(n)) }
  builder.build()
}

fn check(prompts: Table) {
  constants.expect_full_table(prompts, (language, number) => halves.prompt(12 * number + language))
  Console.print("like \"{halves.prompt(0)}\": {prompts.report()}")
}
END
done
