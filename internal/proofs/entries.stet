// Why the bits that are written for an entry are the ones that are read.
part of index

// The two fields of a slot's entry.
spec fn start_field(slot: Span?) -> u64 {
  if slot is some(span) { u64(span.start) } else { 0 }
}

spec fn size_field_of(slot: Span?) -> u64 {
  if slot is some(span) { u64(span.size + 1) } else { 0 }
}

spec fn have_widths(slots: [Span?], start_width: Width, size_width: Width) -> Bool {
  every slot in slots {
    start_field(slot) < 1 << start_width and size_field_of(slot) < 1 << size_width
  }
}

// The slot's entry is in the bytes, from bit `at` on.
spec fn has_entry(bytes: [u8], at: Int, start_width: Int, size_width: Int, slot: Span?) -> Bool {
  number_at(bytes, at, start_width) == start_field(slot)
    and number_at(bytes, at + start_width, size_width) == size_field_of(slot)
}

// The bytes begin with the entries of a page's slots.
spec fn has_page(bytes: [u8], start_width: Int, size_width: Int, slots: [Span?]) -> Bool {
  opaque
  every offset, slot in slots {
    has_entry(bytes, offset * (start_width + size_width), start_width, size_width, slot)
  }
}

// Counts the bits that have been written, including those that are still in `word`.
spec fn BitWriter.position(self) -> Int { 8 * @at + @used }

spec fn BitWriter.bit(self, bytes: [u8], i: Int) -> Int {
  low_bits.written_bit(bytes, @at, @word, i)
}

spec fn BitWriter.is_clean(self) -> Bool { @word >> @used == 0 and @at % 8 == 0 }

spec fn BitWriter.has_field(self, bytes: [u8], at: Int, width: Int, value: u64) -> Bool {
  every i in at..at + width { @bit(bytes, i) == Int(has_bit(value, i - at)) }
}

spec fn BitWriter.has_entry(
  self,
  bytes: [u8],
  at: Int,
  start_width: Int,
  size_width: Int,
  slot: Span?,
) -> Bool {
  0 <= at
    and at + start_width + size_width <= @position()
    and @has_field(bytes, at, start_width, start_field(slot))
    and @has_field(bytes, at + start_width, size_width, size_field_of(slot))
}

proof fn bits_are_added(word: u64, used: Int, value: u64, i: Int) {
  require 0 <= used < 64, word >> used == 0, 0 <= i < 64
  claim has_bit(word | (value <<% used), i)
    == if i < used { has_bit(word, i) } else { has_bit(value, i - used) }
}

proof fn bits_are_carried(value: u64, shift: Int, i: Int) {
  require 0 < shift < 64, 0 <= i < 64
  claim has_bit(value >> shift, i) == has_bit(value, i + shift)
}

proof fn word_stays_clean(word: u64, used: Int, value: u64, width: Width) {
  require 0 <= used < 64, word >> used == 0, value < 1 << width
  claim if used + width < 64 {
    (word | (value <<% used)) >> (used + width) == 0
  } else {
    (value >> (64 - used)) >> (used + width - 64) == 0
  }
}

proof fn fields_share_a_word(low: u64, high: u64, low_width: Width, high_width: Width) {
  require low < 1 << low_width, high < 1 << high_width, low_width + high_width <= widest
  claim high << low_width < 1 << 57
  claim (low | (high <<% low_width)) < 1 << (low_width + high_width)
  claim every i in 0..64 {
    has_bit(low | (high <<% low_width), i)
      == if i < low_width { has_bit(low, i) } else { has_bit(high, i - low_width) }
  } by {
    bits_are_added(low, low_width, high, i)
  }
}

// Storing the word moves its bits to the bytes, and leaves the earlier ones alone.
proof fn word_is_stored(was: [u8], now: [u8], at: Int, word: u64) {
  require has_le64(now, at, word), was.size == now.size, every i in 0..at { now[i] == was[i] }
  claim every i in 0..8 * at + 64 { bit_at(now, i) == low_bits.written_bit(was, at, word, i) }

  low_bits.stored_word_matches(word, now, at)
  prove every i in 8 * at..8 * at + 64 { bit_at(now, i) == Int(has_bit(word, i - 8 * at)) }
  prove every i in 0..8 * at { bit_at(now, i) == bit_at(was, i) }
}

proof fn field_reads_back(
  writer: BitWriter,
  was: [u8],
  now: [u8],
  at: Int,
  width: Width,
  value: u64,
) {
  require 0 <= at, at + width <= writer.position(), value < 1 << width
  require writer.has_field(was, at, width, value)
  require every i in 0..writer.position() { bit_at(now, i) == writer.bit(was, i) }
  claim number_at(now, at, width) == value

  prove every i in 0..width { Int(has_bit(value, i)) == bit_at(now, at + i) } by {
    prove writer.bit(was, at + i) == Int(has_bit(value, i))
  }

  low_bits.field_is_number(value, now, at, 0, width)
  prove value & low_bits.low_mask(width) == value by bits
}

proof fn mask_gives_field(word: u64, bytes: [u8], at: Int, width: Width, mask: u64) {
  require low_bits.word_matches(word, bytes, at, 0, width), mask == (1 << width) - 1
  claim word & mask == number_at(bytes, at, width)

  low_bits.field_is_number(word, bytes, at, 0, width)
  prove low_bits.low_mask(width) == mask
}

proof fn widths_are_enough(
  slots: [Span?],
  last_start: Int,
  largest_size: Int?,
  start_width: Width,
  size_width: Width,
) {
  require are_within(slots, last_start, largest_size), 0 <= last_start < 1 << start_width
  require if largest_size is some(size) { size + 1 < 1 << size_width }
  claim have_widths(slots, start_width, size_width)
}

// The bytes that a page's entries are written in.
spec fn page_of(bytes: [u8], page: Int, page_bytes: Int) -> [u8] {
  from = page * page_bytes
  if 0 <= page_bytes and 0 <= from <= bytes.size {
    bytes[from..min(from + page_bytes, bytes.size)]
  } else {
    []
  }
}

// A page has whole words for its entries, thanks to the spare bytes if it's the last.
proof fn page_has_room(slot_count: Int, width: Int, byte_count: Int, page: Int) {
  spec page_bytes = slots_per_page / 8 * width

  require 0 <= page, page * slots_per_page < slot_count, 0 < width
  require slot_count * width <= (byte_count - spare_bytes) * 8

  claim page <= page * page_bytes <= byte_count
  claim slots_in(page, slot_count) * width
    <= 64 * (min(page_bytes, byte_count - page * page_bytes) / 8)

  scaling_keeps_order(page * slots_per_page, slot_count, width)
  scaling_keeps_order(slots_in(page, slot_count), slots_per_page, width)
  scaling_keeps_order(slots_in(page, slot_count), slot_count - page * slots_per_page, width)
}

proof fn page_is_held(index: Index, page: Int, slots: [Span?]) {
  spec (start_width, width) = (index.start_width, index.entry_width)
  spec part = page_of(index.bytes, page, slots_per_page / 8 * width)

  require 0 <= page, page * slots_per_page < index.slot_count
  require slots.size == slots_in(page, index.slot_count),
    have_widths(slots, start_width, width - start_width)
  require width == 0 or has_page(part, start_width, width - start_width, slots)

  claim every offset, slot in slots { index.holds(page * slots_per_page + offset, slot) } by {
    unfold index.holds(page * slots_per_page + offset, slot)
    if width > 0 {
      from = page * (slots_per_page / 8 * width)
      page_has_room(index.slot_count, width, index.bytes.size, page)
      unfold has_page(part, start_width, width - start_width, slots)
      prove has_entry(part, offset * width, start_width, width - start_width, slot)
      scaling_keeps_order(offset, slots.size, width)
      prove (page * slots_per_page + offset) * width == 8 * from + offset * width
      low_bits.slice_has_same_number(
        index.bytes,
        from,
        from + part.size,
        offset * width,
        start_width,
      )
      low_bits.slice_has_same_number(
        index.bytes,
        from,
        from + part.size,
        offset * width + start_width,
        width - start_width,
      )
    }
  }
}
