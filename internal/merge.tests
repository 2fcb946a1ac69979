import random
import ./samples { Sample, crowd, end_to_end, plainly_merged, room_needed }

data Outcome { block: Text, starts: List<Size> }

fn merged(texts: [Text]) -> Outcome {
  (joined, spans) = end_to_end(texts)
  plan = merge(joined, spans)
  Outcome { block: plan.kept.map(position => texts[position]).join(""), starts: plan.starts }
}

fn expect_every_text_in_the_least_room(texts: [Text]) {
  packed = merged(texts)
  for position, text in texts {
    start = packed.starts[position]
    expect packed.block.slice(start, start + text.size) == text[..]
  }

  expect packed.block.size == room_needed(texts)
  expect (packed.block, packed.starts) == plainly_merged(texts)
}

test "duplicates and a chain of tails are stored once" {
  expect merged(["tea", "iced tea", "a", "tea", ""])
    == Outcome { block: "iced tea", starts: [5, 0, 7, 5, 8] }
}

test "a text that only begins another, or is in its middle, has its own room" {
  expect merged(["iced", "iced tea", "d t"]).block == "d ticediced tea"
}

test "characters that only share their last byte aren't merged" {
  expect merged(["é", "ĩ", "thé"]).block == "ĩthé"
}

test "empty texts need no block" {
  expect merged([]).block == ""
  expect merged(["", ""]) == Outcome { block: "", starts: [0, 0] }
}

test "every text is there, and no tail takes room" (samples: List<Sample>) {
  expect_every_text_in_the_least_room(samples.map(sample => sample.text()))
}

test "every text of a crowd is there, and no tail takes room" {
  expect_every_text_in_the_least_room(crowd(each(1, 2, 3), 600))
}

test "neither order nor repetition changes the block" (samples: List<Sample>, seed: Int) {
  texts = samples.map(sample => sample.text())
  var shuffled = texts + texts[..texts.size / 2], rng = random.new(seed)
  rng.shuffle(edit shuffled)
  expect merged(shuffled).block == merged(texts).block
}
