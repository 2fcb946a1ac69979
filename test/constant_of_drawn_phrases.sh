#!/bin/sh
# Checks that half a million prompts of up to 40 bytes fit in a constant with steps to spare,
# however they resemble each other. Each seed draws a vocabulary and a common ending, which between
# them decide how often the sort finds ties, how many, and how deep. Pass other seeds to try more.
set -eu

mkdir -p tmp
work=$(mktemp -d tmp/drawn_constants_XXXXXX)
trap 'rm -rf "$work"' EXIT

[ $# -gt 0 ] || set -- 1 2 3 4 5
for seed in "$@"; do
  echo "seed $seed"
  cat > "$work/main.stet" <<END
import random { Rng }
import tailtable { Builder, Table }

const prompt_count = 41_667
const longest = 40

// Each prompt joins one of this many beginnings to one of as many ends, which takes few steps.
const half_count = 708

data Halves { beginnings: List<Text>, ends: List<Text> }

fn Halves.prompt(self, n: Int) -> Text { "{@beginnings[n % half_count]}{@ends[n / half_count]}" }

fn letters(size: Size, edit rng: Rng) -> Text {
  Text.from_chars(List.filled_by(size, _ => Char(u8('a' + rng.below(26)))))
}

fn phrase(words: [Text], room: Int, edit rng: Rng) -> Text {
  var text = ""
  loop {
    word = words[rng.below(words.size)]
    if text.size + word.size > room { return text }
    text.add(word)
  }
}

fn draw() -> Halves {
  var rng = random.new($seed)
  words = List.filled_by(2 + rng.below(2 << rng.below(7)), _ => {
    " {letters(1 + rng.below(6), edit rng)}"
  })

  ending = letters(4 * rng.below(4), edit rng)
  room = (longest - ending.size) / 2
  Halves {
    beginnings: List.filled_by(half_count, _ => phrase(words, room, edit rng)),
    ends: List.filled_by(half_count, _ => phrase(words, room, edit rng) + ending),
  }
}

const halves = draw()

// Stands for a caller's own work. Each time around takes five steps, so this is a tenth of the
// limit, and a change that only just fits fails here before it fails in someone's firmware.
fn spend_steps() {
  var odd: u64 = 1
  for _ in 0..20_000_000 { odd = odd *% 3 }
  if odd == 0 { panic("zero isn't odd") }
}

fn pack() -> Table {
  spend_steps()
  var builder = Builder(prompt_count)
  for n in 0..12 * prompt_count { builder.add(n % 12, n / 12, halves.prompt(n)) }
  builder.build()
}

const prompts = pack() catch refused { panic("{refused}") }

fn main() {
  packed_now = pack()
  if prompts.block != packed_now.block { panic("the constant has another block") }
  if prompts.report() != packed_now.report() { panic("the constant has another report") }
  for n in 0..12 * prompt_count {
    if prompts.get(n % 12, n / 12) != halves.prompt(n) { panic("a prompt changed") }
  }

  Console.print("like \"{halves.prompt(0)}\": {prompts.report()}")
}
END
  stet run "$work/main.stet"
done
