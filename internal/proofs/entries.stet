// Why the bits that are written for an entry are the ones that are read.
part of index

// What the entry at this bit says.
spec fn entry_at(bytes: [u8], at: Int, start_width: Int, size_width: Int) -> Span? {
  (start, size_field) =
    (number_at(bytes, at, start_width), number_at(bytes, at + start_width, size_width))
  if start < 1 << widest and 0 < size_field < 1 << widest {
    Span { start, size: size_field - 1 }
  } else {
    none
  }
}

proof fn bits_are_added(word: u64, used: Int, value: u64, i: Int) {
  require 0 <= used < 64, word >> used == 0, 0 <= i < 64
  claim has_bit(word | (value <<% used), i)
    == if i < used { has_bit(word, i) } else { has_bit(value, i - used) }
}

proof fn fields_share_a_word(low: u64, high: u64, low_width: Width, high_width: Width) {
  require low < 1 << low_width, high < 1 << high_width, low_width + high_width <= widest
  claim high << low_width < 1 << 57
  claim (low | (high <<% low_width)) < 1 << (low_width + high_width)
  claim every i in 0..64 {
    has_bit(low | (high <<% low_width), i)
      == if i < low_width { has_bit(low, i) } else { has_bit(high, i - low_width) }
  } by {
    bits_are_added(low, low_width, high, i)
  }
}

proof fn mask_gives_field(word: u64, bytes: [u8], at: Int, width: Width, mask: u64) {
  require low_bits.word_matches(word, bytes, at, 0, width), mask == (1 << width) - 1
  claim word & mask == number_at(bytes, at, width)

  low_bits.field_is_number(word, bytes, at, 0, width)
}

// A page has room for its entries, and a whole word, thanks to the spare bytes if it's the last.
pub proof fn page_has_room(format: Format, bytes: [u8], page: Int) {
  require 0 <= page, page * slots_per_page < format.slot_count
  require format.page_bytes() > 0, bytes.size == format.byte_count()
  claim page <= page * format.page_bytes() <= bytes.size
  claim format.fits_in(slots_in(page, format.slot_count), format.page_of(bytes, page).size)
}

proof fn entry_is_in_page(format: Format, index: Index, page: Int, offset: Int) {
  spec (start_width, width) = (index.start_width, index.entry_width)
  spec chunk = format.page_of(index.bytes, page)

  require start_width == format.start_width, width == start_width + format.size_width
  require index.bytes.size == format.byte_count()
  require 0 <= page, 0 <= offset < slots_in(page, format.slot_count)

  claim index.entry(page * slots_per_page + offset) == format.entry(chunk, offset)

  if width > 0 {
    (from, at) = (page * format.page_bytes(), offset * width)
    low_bits.slice_has_same_number(index.bytes, from, from + chunk.size, at, start_width)
    low_bits.slice_has_same_number(
      index.bytes,
      from,
      from + chunk.size,
      at + start_width,
      format.size_width,
    )
  }
}
