import random
import ./samples { index_of }

fn expect_read_back(slots: [Span?]) {
  index = index_of(slots)
  for position, slot in slots {
    expect index.get(position) == slot
    expect index.format.reader().get(index.bytes, position) == slot
  }
}

test "every slot reads back as it was written" (slots: List<Span?>) { expect_read_back(slots) }

test "fields of every width read back, and leave their neighbors alone" {
  start = (1 << each(0..=56)) - 1
  size = each(0, 1, 254, 255, (1 << 32) - 1, 1 << 56)
  full = Span { start, size }
  empty = Span { start: 0, size: 0 }

  // Eight full entries in a row begin at every bit of a byte, if their width is odd.
  expect_read_back(List<Span?>.filled(8, full) + [none, full, empty, full, none])
}

test "an entry takes only the bits that the largest start and size need" {
  // 10 bits for the start, and 5 for the size.
  slots = List<Span?>.filled(1000, Span { start: 1023, size: 30 })
  expect index_of(slots).format.entry_bytes() == 1875
}

test "an index with only vacant slots takes no room" {
  index = index_of(List<Span?>.filled(100, none))
  expect index.format.entry_bytes() == 0 and index.get(99) is none
}

test "entries read back on both sides of the end of a page" {
  last_start = each(0, 6, 1 << 55)
  expect_read_back(List<Span?>.filled_by(slots_per_page + each(-1, 0, 1), slot => {
    if slot % 5 == 0 { none } else { Span { start: last_start / (1 + slot % 2), size: slot % 7 } }
  }))
}

test "entries can be written in any order, up to the very end of a chunk" (seed: Int) {
  (last_start, size) = (each(0, 6, (1 << 50) - 1, 1 << 56), each(0, 100))
  format = Format.new(64, last_start, size)
  var bytes = format.blank(), order = List<Size>.filled_by(64, slot => slot)
  var rng = random.new(seed)
  rng.shuffle(edit order)
  for slot in order {
    span = Span { start: last_start >> (slot % 3), size: size >> (slot % 2) }
    format.write(edit bytes[..format.entry_bytes()], slot, span)
  }

  for slot in order {
    expect format.reader().get(bytes, slot)
      == Span { start: last_start >> (slot % 3), size: size >> (slot % 2) }
  }
}

test "an index fits a block unless an entry cuts a character or runs past its end" {
  (span, is_whole) = each(
    (Span { start: 2, size: 2 }, true),
    (Span { start: 4, size: 0 }, true),
    (Span { start: 0, size: 3 }, false),
    (Span { start: 3, size: 0 }, false),
    (Span { start: 4, size: 1 }, false),
    (Span { start: 1 << 56, size: 0 }, false),
    (Span { start: 1 << 56, size: 3 }, false),
  )

  var slots: List<Span?> = [none, Span { start: 0, size: 0 }, none]
  slots.insert(each(0..=3), span)
  expect index_of(slots).fits("thé") == is_whole
}
