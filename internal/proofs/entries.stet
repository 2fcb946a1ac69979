// Why the bits that are written for an entry are the ones that are read.
part of index

// What the entry at this bit says.
spec fn entry_at(bytes: [u8], at: Int, start_width: Int, size_width: Int) -> Span? {
  (start, size_field) =
    (number_at(bytes, at, start_width), number_at(bytes, at + start_width, size_width))
  if start < 1 << widest and 0 < size_field < 1 << widest {
    Span { start, size: size_field - 1 }
  } else {
    none
  }
}

proof fn bits_are_added(word: u64, used: Int, value: u64, i: Int) {
  require 0 <= used < 64, word >> used == 0, 0 <= i < 64
  claim has_bit(word | (value <<% used), i)
    == if i < used { has_bit(word, i) } else { has_bit(value, i - used) }
}

proof fn fields_share_a_word(low: u64, high: u64, low_width: Width, high_width: Width) {
  require low < 1 << low_width, high < 1 << high_width, low_width + high_width <= widest
  claim high << low_width < 1 << 57
  claim (low | (high <<% low_width)) < 1 << (low_width + high_width)
  claim every i in 0..64 {
    has_bit(low | (high <<% low_width), i)
      == if i < low_width { has_bit(low, i) } else { has_bit(high, i - low_width) }
  } by {
    bits_are_added(low, low_width, high, i)
  }
}

spec fn has_field(bytes: [u8], at: Int, width: Int, value: u64) -> Bool {
  every i in at..at + width { bit_at(bytes, i) == Int(has_bit(value, i - at)) }
}

// Only the bits in from..to may differ.
spec fn are_same_but_for(was: [u8], now: [u8], from: Int, to: Int) -> Bool {
  was.size == now.size and every i: Int { from <= i < to or bit_at(now, i) == bit_at(was, i) }
}

spec fn with_field(word: u64, shift: Int, width: Width, value: u64) -> u64 {
  require 0 <= shift < 64

  (word & ~(((u64(1) << width) - 1) <<% shift)) | (value <<% shift)
}

proof fn bit_is_replaced(word: u64, shift: Int, width: Width, value: u64, i: Int) {
  require 0 <= shift < 64, value < 1 << width, 0 <= i < 64
  claim has_bit(with_field(word, shift, width, value), i)
    == if shift <= i < shift + width { has_bit(value, i - shift) } else { has_bit(word, i) }
}

proof fn field_is_stored(
  was: [u8],
  now: [u8],
  at: Int,
  shift: Int,
  width: Width,
  value: u64,
  word: u64,
) {
  require has_le64(now, at, word), was.size == now.size
  require every i in 0..was.size { at <= i < at + 8 or now[i] == was[i] }
  require 0 <= shift < shift + width <= 64, value < 1 << width
  require word == with_field(was.load_le64(at), shift, width, value)
  claim has_field(now, 8 * at + shift, width, value)
  claim are_same_but_for(was, now, 8 * at + shift, 8 * at + shift + width)

  low_bits.load_matches(was, at)
  low_bits.stored_word_matches(word, now, at)
  prove every i in 8 * at..8 * at + 64 {
    bit_at(now, i)
      == if shift <= i - 8 * at < shift + width {
        Int(has_bit(value, i - 8 * at - shift))
      } else {
        bit_at(was, i)
      }
  } by {
    bit_is_replaced(was.load_le64(at), shift, width, value, i - 8 * at)
  }
}

// An entry reads back as it was written, and the others are as they were.
proof fn entry_is_written(format: Format, was: [u8], now: [u8], offset: Size, span: Span) {
  spec (start_width, size_width) = (format.start_width, format.size_width)
  spec width = start_width + size_width

  require format.has_room_for(span),
    are_same_but_for(was, now, offset * width, offset * width + width)
  require has_field(now, offset * width, start_width, u64(span.start))
  require has_field(now, offset * width + start_width, size_width, u64(span.size + 1))

  claim format.entry(now, offset) == span
  claim every other: Size {
    other == offset or format.entry(now, other) == format.entry(was, other)
  } by {
    if other != offset {
      low_bits.same_bits_give_same_number(was, other * width, now, other * width, start_width)
      low_bits.same_bits_give_same_number(
        was,
        other * width + start_width,
        now,
        other * width + start_width,
        size_width,
      )
    }
  }

  low_bits.field_is_number(u64(span.start), now, offset * width, 0, start_width)
  low_bits.field_is_number(u64(span.size + 1), now, offset * width + start_width, 0, size_width)
  prove number_at(now, offset * width, start_width) == span.start
  prove number_at(now, offset * width + start_width, size_width) == span.size + 1
}

pub proof fn blank_is_vacant(format: Format, chunk: [u8]) {
  require every byte in chunk { byte == 0 }
  claim every offset: Size { format.entry(chunk, offset) is none } by {
    blank_is_zero(
      chunk,
      offset * (format.start_width + format.size_width) + format.start_width,
      format.size_width,
    )
  }
}

proof fn blank_is_zero(bytes: [u8], at: Int, width: Width) {
  require 0 <= at, every byte in bytes { byte == 0 }
  claim number_at(bytes, at, width) == 0
}

proof fn mask_gives_field(word: u64, bytes: [u8], at: Int, width: Width, mask: u64) {
  require low_bits.word_matches(word, bytes, at, 0, width), mask == (1 << width) - 1
  claim word & mask == number_at(bytes, at, width)

  low_bits.field_is_number(word, bytes, at, 0, width)
}

// A page has room for its entries, and a whole word, thanks to the spare bytes if it's the last.
pub proof fn page_has_room(format: Format, bytes: [u8], page: Int) {
  require 0 <= page, page * slots_per_page < format.slot_count
  require format.page_bytes() > 0, bytes.size == format.total_bytes()
  claim page <= page * format.page_bytes() <= bytes.size
  claim format.fits_in(slots_in(page, format.slot_count), format.page_of(bytes, page).size)
}

proof fn entry_is_in_page(index: Index, page: Int, offset: Int) {
  spec format = index.format
  spec (start_width, width) = (format.start_width, format.start_width + format.size_width)
  spec chunk = format.page_of(index.bytes, page)

  require 0 <= page, 0 <= offset < slots_in(page, format.slot_count)

  claim index.entry(page * slots_per_page + offset) == format.entry(chunk, offset)

  if width > 0 {
    (from, at) = (page * format.page_bytes(), offset * width)
    low_bits.slice_has_same_number(index.bytes, from, from + chunk.size, at, start_width)
    low_bits.slice_has_same_number(
      index.bytes,
      from,
      from + chunk.size,
      at + start_width,
      format.size_width,
    )
  }
}
