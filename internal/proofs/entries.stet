// Why the bits that are written for an entry are the ones that are read.
part of index

// The two fields of a slot's entry.
spec fn start_field(slot: Span?) -> u64 {
  if slot is some(span) { u64(span.start) } else { 0 }
}

spec fn size_field_of(slot: Span?) -> u64 {
  if slot is some(span) { u64(span.size + 1) } else { 0 }
}

// What the entry at this bit says.
spec fn entry_at(bytes: [u8], at: Int, start_width: Int, size_width: Int) -> Span? {
  (start, size_field) =
    (number_at(bytes, at, start_width), number_at(bytes, at + start_width, size_width))
  if start < 1 << widest and 0 < size_field < 1 << widest {
    Span { start, size: size_field - 1 }
  } else {
    none
  }
}

// Counts the bits that have been written, including those that are still in `word`.
spec fn BitWriter.position(self) -> Int { 8 * @at + @used }

spec fn BitWriter.bit(self, bytes: [u8], i: Int) -> Int {
  low_bits.written_bit(bytes, @at, @word, i)
}

spec fn BitWriter.is_clean(self) -> Bool { @word >> @used == 0 and @at % 8 == 0 }

spec fn BitWriter.has_field(self, bytes: [u8], at: Int, width: Int, value: u64) -> Bool {
  every i in at..at + width { @bit(bytes, i) == Int(has_bit(value, i - at)) }
}

spec fn BitWriter.has_entry(
  self,
  bytes: [u8],
  at: Int,
  start_width: Int,
  size_width: Int,
  slot: Span?,
) -> Bool {
  0 <= at
    and at + start_width + size_width <= @position()
    and @has_field(bytes, at, start_width, start_field(slot))
    and @has_field(bytes, at + start_width, size_width, size_field_of(slot))
}

proof fn bits_are_added(word: u64, used: Int, value: u64, i: Int) {
  require 0 <= used < 64, word >> used == 0, 0 <= i < 64
  claim has_bit(word | (value <<% used), i)
    == if i < used { has_bit(word, i) } else { has_bit(value, i - used) }
}

proof fn word_stays_clean(word: u64, used: Int, value: u64, width: Width) {
  require 0 <= used < 64, word >> used == 0, value < 1 << width
  claim if used + width < 64 {
    (word | (value <<% used)) >> (used + width) == 0
  } else {
    (value >> (64 - used)) >> (used + width - 64) == 0
  }
}

proof fn fields_share_a_word(low: u64, high: u64, low_width: Width, high_width: Width) {
  require low < 1 << low_width, high < 1 << high_width, low_width + high_width <= widest
  claim high << low_width < 1 << 57
  claim (low | (high <<% low_width)) < 1 << (low_width + high_width)
  claim every i in 0..64 {
    has_bit(low | (high <<% low_width), i)
      == if i < low_width { has_bit(low, i) } else { has_bit(high, i - low_width) }
  } by {
    bits_are_added(low, low_width, high, i)
  }
}

// Storing the word moves its bits to the bytes, and leaves the earlier ones alone.
proof fn word_is_stored(was: [u8], now: [u8], at: Int, word: u64) {
  require has_le64(now, at, word), was.size == now.size, every i in 0..at { now[i] == was[i] }
  claim every i in 0..8 * at + 64 { bit_at(now, i) == low_bits.written_bit(was, at, word, i) }

  low_bits.stored_word_matches(word, now, at)
}

proof fn field_reads_back(
  writer: BitWriter,
  was: [u8],
  now: [u8],
  at: Int,
  width: Width,
  value: u64,
) {
  require 0 <= at, at + width <= writer.position(), value < 1 << width
  require writer.has_field(was, at, width, value)
  require every i in 0..writer.position() { bit_at(now, i) == writer.bit(was, i) }
  claim number_at(now, at, width) == value

  low_bits.field_is_number(value, now, at, 0, width)
}

proof fn mask_gives_field(word: u64, bytes: [u8], at: Int, width: Width, mask: u64) {
  require low_bits.word_matches(word, bytes, at, 0, width), mask == (1 << width) - 1
  claim word & mask == number_at(bytes, at, width)

  low_bits.field_is_number(word, bytes, at, 0, width)
}

// A page has whole words for its entries, thanks to the spare bytes if it's the last.
pub proof fn page_has_room(format: Format, bytes: [u8], page: Int) {
  require 0 <= page, page * slots_per_page < format.slot_count
  require format.page_bytes() > 0, bytes.size == format.byte_count()
  claim page <= page * format.page_bytes() <= bytes.size
  claim format.fits_in(slots_in(page, format.slot_count), format.page_of(bytes, page).size)
}

proof fn entry_is_in_page(format: Format, index: Index, page: Int, offset: Int) {
  spec (start_width, width) = (index.start_width, index.entry_width)
  spec chunk = format.page_of(index.bytes, page)

  require start_width == format.start_width, width == start_width + format.size_width
  require index.bytes.size == format.byte_count()
  require 0 <= page, 0 <= offset < slots_in(page, format.slot_count)

  claim index.entry(page * slots_per_page + offset) == format.entry(chunk, offset)

  if width > 0 {
    (from, at) = (page * format.page_bytes(), offset * width)
    low_bits.slice_has_same_number(index.bytes, from, from + chunk.size, at, start_width)
    low_bits.slice_has_same_number(
      index.bytes,
      from,
      from + chunk.size,
      at + start_width,
      format.size_width,
    )
  }
}
