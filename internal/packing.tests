import ./samples { Sample, crowd, plainly_merged }

fn expect_the_plain_answers(slots: [Text?], levels: Levels) {
  var strings = Strings.new(slots.size), texts = List<Text>()
  for slot, held in slots {
    text = held else continue
    strings.put(slot, text)
    texts.push(text)
  }

  packed = pack(strings, levels)
  (block, starts) = plainly_merged(texts)
  expect packed.block == block and strings.count == texts.size

  var position = 0
  for slot, held in slots {
    expect packed.index.get(slot)
      == held.map(text => Span { start: starts[position], size: text.size })
    if held is not none { position += 1 }
  }

  start_width = (starts.max() else 0).bit_width()
  size_width = (texts.map(text => text.size + 1).max() else 0).bit_width()
  expect packed.index.format.entry_bytes() == (slots.size * (start_width + size_width)).ceil_div(8)
}

test "a tail takes no room when the string that holds it is in another bucket" {
  slots: List<Text?> = ["tea", "a", none, "", "iced tea", "ea", "tea", "b"]
  expect_the_plain_answers(slots, each(0..=6))
}

test "packing agrees with the plain version on any number of buckets" (
  samples: List<Sample?>,
  levels: Levels,
) {
  expect_the_plain_answers(samples.map(sample => sample?.text()), levels)
}

test "packing agrees with the plain version across pages, one of which is vacant" {
  var slots = List<Text?>.filled(3 * slots_per_page + 5, none)
  for i, text in crowd(1, 1500) {
    slots[i * 7] = text
    slots[slots.size - 1 - i * 3] = "{i % 3}{text}"
  }

  expect_the_plain_answers(slots, each(0, 4))
}

test "a string that's too large for a place holds its tails like any other" {
  large = "é{"x".repeat(70_000)}"
  expect_the_plain_answers(["xx", large, large[2..], "y", large], each(0, 3))
}
