// Why a block takes the least room that the spec allows, and depends only on which strings it has.
// None of this is compiled.
import ./blocks { is_block_for, total_size }
import ./tails

// A string takes no room if it's the tail of a longer one, or repeats an earlier one.
pub spec fn takes_room(texts: [List<u8>], at: Int) -> Bool {
  require 0 <= at < texts.size

  not any other in 0..texts.size {
    texts[other].ends_with(texts[at]) and (texts[other].size > texts[at].size or other < at)
  }
}

// The block's size by the spec's words.
pub spec fn room_needed(texts: [List<u8>]) -> Int { room_up_to(texts, texts.size) }

spec fn room_up_to(texts: [List<u8>], count: Int) -> Int {
  require 0 <= count <= texts.size
  decreases count

  if count == 0 { return 0 }
  room_up_to(texts, count - 1)
    + if takes_room(texts, count - 1) { texts[count - 1].size } else { 0 }
}

// Those of the first `count` strings that take some room.
spec fn takers(texts: [List<u8>], count: Int) -> List<List<u8>> {
  require 0 <= count <= texts.size
  decreases count
  claim total_size(result) == room_up_to(texts, count)
  claim every text in result {
    text.size > 0 and any at in 0..count { texts[at] == text and takes_room(texts, at) }
  }

  claim every at in 0..count {
    if takes_room(texts, at) and texts[at].size > 0 { result.has(texts[at]) }
  }

  claim result.all_distinct(text => text)

  if count == 0 { return [] }
  last = texts[count - 1]
  takers(texts, count - 1)
    + if takes_room(texts, count - 1) and last.size > 0 { [last] } else { [] }
}

// The string is one of these, and isn't empty or the tail of a different one.
spec fn is_longest(texts: [List<u8>], text: [u8]) -> Bool {
  text.size > 0
    and texts.has(text)
    and every other in texts { other == text or not other.ends_with(text) }
}

proof fn parts_are_the_longest(parts: [List<u8>], texts: [List<u8>], text: [u8]) {
  require is_block_for(parts, texts)
  claim parts.has(text) == is_longest(texts, text)
}

pub proof fn block_takes_least_room(parts: [List<u8>], texts: [List<u8>]) {
  require is_block_for(parts, texts)
  claim total_size(parts) == room_needed(texts)

  needed = takers(texts, texts.size)

  prove every part in parts { needed.has(part) } by { parts_are_the_longest(parts, texts, part) }

  blocks.tight_is_small(parts, needed)
  blocks.some_weigh_less(needed, parts, text => text.size)
}

pub proof fn same_strings_same_parts(
  a: [List<u8>],
  a_texts: [List<u8>],
  b: [List<u8>],
  b_texts: [List<u8>],
) {
  require is_block_for(a, a_texts), is_block_for(b, b_texts)
  require every text in a_texts { text.is_empty() or b_texts.has(text) }
  require every text in b_texts { text.is_empty() or a_texts.has(text) }
  claim a == b

  prove every part in a + b { a.has(part) and b.has(part) } by {
    parts_are_the_longest(b, b_texts, part)
  }

  tight_is_unique(a, b)
}

proof fn tight_is_unique(a: [List<u8>], b: [List<u8>]) {
  require blocks.is_tight(a), blocks.is_tight(b)
  require every part in a { b.has(part) }, every part in b { a.has(part) }
  decreases a.size
  claim a == b

  if a.size > 0 {
    // The first parts can't be apart, so each is a tail of the other.
    tails.is_tail_or_apart(a[0], b[0])
    tails.is_tail_or_apart(b[0], a[0])
    tight_is_unique(a[1..], b[1..])
  }
}
