// Says where each prompt is in the block, in as few bits as the block's size allows.
//
// Each slot has an entry of two fields: the prompt's start, and then its size plus one, or zero if
// the slot is vacant. Entries all have one width and no padding, so finding one is a
// multiplication.
import cursor/low_bits { bit_at, number_at }
import ./limits { most_slots }

part proofs/entries

// A field may begin at any bit of a byte, so this is the widest that one 64-bit load always covers.
// It's also enough for any Size.
const widest = 57

type Width = Int where 0 <= it <= widest
type Mask = u64 where it < 1 << widest

// These ranges are all that the widest fields can hold, so that reading an entry needs no guard.
pub data Span {
  start: Int where 0 <= it < 1 << widest,
  size: Int where 0 <= it < (1 << widest) - 1,
}

pub fn Span.end(self) -> Int { @start + @size }

pub fn Span.of(self, bytes: [u8]) -> [u8] {
  require @start + @size <= bytes.size

  bytes[@start..@start + @size]
}

// The bytes that a span names, for claims.
pub spec fn Span.text(self, bytes: [u8]) -> [u8] {
  if @start + @size <= bytes.size { bytes[@start..@start + @size] } else { [] }
}

pub spec fn texts_at(bytes: [u8], spans: [Span]) -> List<List<u8>> {
  spans.map(span => span.text(bytes))
}

pub spec fn are_inside(bytes: [u8], spans: [Span]) -> Bool {
  every span in spans { span.start + span.size <= bytes.size }
}

// Says whether the span is inside the text, and cuts none of its characters in two.
pub fn Span.fits(self, text: Str) -> Bool {
  text.is_boundary(@start) and text.is_boundary(@start + @size)
}

// The spare bytes let the last fields be read and written as whole words, like the others.
pub const spare_bytes = 8

// The shape of an index, whose bytes may be a table's own or lie in an image. It says how many
// those are, gives the Reader for them, and writes entries in them.
pub type Format {
  pub readonly slot_count: Size,
  pub readonly start_width: Width,
  pub readonly size_width: Width,
} where slot_count <= most_slots

// `largest_size` is none if every slot is vacant.
internal fn Format.new(slot_count: Size, last_start: Int, largest_size: Int?) -> Format {
  proved require slot_count <= most_slots, 0 <= last_start <= 1 << 56
  proved require if largest_size is some(size) { 0 <= size <= 1 << 56 }
  claim result.slot_count == slot_count, largest_size is none or result.page_bytes() > 0
  claim every span: Span {
    if span.start <= last_start and span.size <= (largest_size else -1) {
      result.has_room_for(span)
    }
  }

  claim never panics

  Format {
    slot_count,
    start_width: last_start.bit_width(),
    size_width: if largest_size is some(size) { (size + 1).bit_width() } else { 0 },
  }
}

// The format that an image names, or none if no index can have it.
pub fn Format.of(slot_count: Size, start_width: u8, size_width: u8) -> Format? {
  if slot_count > most_slots or start_width > widest or size_width > widest { return none }
  Format { slot_count, start_width, size_width }
}

// The bytes that the entries take, which is what a report counts.
pub fn Format.entry_bytes(self) -> Size { (@slot_count * (@start_width + @size_width)).ceil_div(8) }

// The size of the whole index, with its spare bytes.
pub fn Format.total_bytes(self) -> Size { @entry_bytes() + spare_bytes }

// What the bits of all of an index's entries say.
pub spec fn entries_in(
  bytes: [u8],
  slot_count: Int,
  start_width: Int,
  size_width: Int,
) -> List<Span?> {
  range_list(0, slot_count)
    .map(slot => entry_at(bytes, slot * (start_width + size_width), start_width, size_width))
}

pub spec fn Format.entries(self, bytes: [u8]) -> List<Span?> {
  entries_in(bytes, @slot_count, @start_width, @size_width)
}

// Decodes entries, for tables and images alike. A Format implies all of its fields, but they're
// worked out ahead so that lookups are quick, and kept apart so that a Directory stays small.
pub type Reader {
  start_width: Width,
  entry_width: Int where 0 <= it <= 2 * widest,
  start_mask: Mask,
  size_mask: Mask,
}
  where 0 <= entry_width - start_width <= widest,
    start_mask == (1 << start_width) - 1,
    size_mask == (1 << (entry_width - start_width)) - 1

pub fn Format.reader(self) -> Reader {
  // Without this, an image's lookups would test what `get` requires.
  claim result.start_width == @start_width, result.entry_width == @start_width + @size_width

  Reader {
    start_width: @start_width,
    entry_width: @start_width + @size_width,
    start_mask: (u64(1) << @start_width) - 1,
    size_mask: (u64(1) << @size_width) - 1,
  }
}

// Returns none if the slot is vacant.
pub fn Reader.get(self, bytes: [u8], slot: Size) -> Span? {
  spec size_width = @entry_width - @start_width

  require (slot + 1) * @entry_width <= (bytes.size - spare_bytes) * 8
  claim result == entry_at(bytes, slot * @entry_width, @start_width, size_width)

  at = slot * @entry_width
  entry = bits_from(bytes, at)
  rest = if @entry_width <= widest {
    entry >> @start_width
  } else {
    bits_from(bytes, at + @start_width)
  }

  size_field = Int(rest & @size_mask)
  proof {
    low_bits.shifted_load_matches(bytes, at)
    mask_gives_field(entry, bytes, at, @start_width, @start_mask)
    if @entry_width <= widest {
      low_bits.right_shift_matches(entry, bytes, at, 64 - at % 8, @start_width)
    } else {
      low_bits.shifted_load_matches(bytes, at + @start_width)
    }

    mask_gives_field(rest, bytes, at + @start_width, size_width, @size_mask)
  }

  if size_field == 0 { return none }
  Span { start: Int(entry & @start_mask), size: size_field - 1 }
}

// Returns at least `widest` bits, with the given one lowest.
fn bits_from(bytes: [u8], bit: Size) -> u64 {
  require bit / 8 + 8 <= bytes.size

  bytes.load_le64(bit / 8) >> (bit % 8)
}

// To make an index, write each filled slot's entry in its page's chunk of `Format.blank`, and pass
// that to `Index.new`. Pages are written on several cores, so a page's entries fill whole words.
pub const slots_per_page = 1 << 14
pub const most_pages = most_slots / slots_per_page

// The slots of a page, which is short if it's the last.
pub spec fn slots_in(page: Int, slot_count: Int) -> Int {
  min(slots_per_page, slot_count - page * slots_per_page)
}

// The size of a page's chunk. If it's zero, there's nothing to write.
pub fn Format.page_bytes(self) -> Size { slots_per_page / 8 * (@start_width + @size_width) }

// An index in which every slot is vacant.
pub fn Format.blank(self) -> List<u8> {
  claim result.size == @total_bytes(), every byte in result { byte == 0 }
  claim never panics

  List.filled(@total_bytes(), u8(0))
}

// The chunk that a page is written in.
pub spec fn Format.page_of(self, bytes: [u8], page: Int) -> [u8] {
  from = page * @page_bytes()
  if 0 <= from <= bytes.size { bytes[from..min(from + @page_bytes(), bytes.size)] } else { [] }
}

// What the bits of an entry in that chunk say.
pub spec fn Format.entry(self, chunk: [u8], offset: Int) -> Span? {
  opaque

  claim if @page_bytes() == 0 { result is none }

  entry_at(chunk, offset * (@start_width + @size_width), @start_width, @size_width)
}

pub spec fn Format.has_room_for(self, span: Span) -> Bool {
  span.start < 1 << @start_width and span.size + 1 < 1 << @size_width
}

// Says whether a chunk has room for this many entries, and is at least a word long.
pub spec fn Format.fits_in(self, count: Int, chunk_size: Int) -> Bool {
  8 <= chunk_size and count * (@start_width + @size_width) <= 8 * chunk_size
}

// Writes one entry in a page's chunk.
internal inline fn Format.write(self, edit chunk: [u8], offset: Size, span: Span) {
  proved require @fits_in(offset + 1, chunk.size), @has_room_for(span)
  claim @entry(chunk, offset) == span
  claim every other: Size {
    other == offset or @entry(chunk, other) == @entry(old chunk, other)
  }

  claim never panics

  width = @start_width + @size_width
  start = u64(span.start)
  size_field = u64(span.size + 1)
  spec at = offset * width
  if width <= widest {
    proof fields_share_a_word(start, size_field, @start_width, @size_width)
    write_field(edit chunk, offset * width, width, start | (size_field << @start_width))
  } else {
    write_field(edit chunk, offset * width, @start_width, start)
    write_field(edit chunk, offset * width + @start_width, @size_width, size_field)
  }

  prove has_field(chunk, at + @start_width, @size_width, size_field)
  proof entry_is_written(self, old chunk, chunk, offset, span)
}

inline fn write_field(edit bytes: [u8], bit: Size, width: Width, value: u64) {
  proved require 8 <= bytes.size, bit < bit + width <= 8 * bytes.size, value < 1 << width
  claim has_field(bytes, bit, width, value), are_same_but_for(old bytes, bytes, bit, bit + width)
  claim never panics

  // Another core may have the next chunk, so the last few fields share this one's last word.
  at = min(bit / 8, bytes.size - 8)
  shift = bit - 8 * at
  word = (bytes.load_le64(at) & ~(((u64(1) << width) - 1) <<% shift)) | (value <<% shift)
  bytes.store_le64(at, word)
  proof field_is_stored(old bytes, bytes, at, shift, width, value, word)
}

// A table's own index.
pub type Index { pub readonly format: Format, pub readonly bytes: List<u8>, reader: Reader }
  where bytes.size == format.total_bytes(), reader == format.reader()

// What the bits of a slot's entry say.
pub spec fn Index.entry(self, slot: Int) -> Span? {
  opaque
  Format { start_width, size_width, .. } = @format
  entry_at(@bytes, slot * (start_width + size_width), start_width, size_width)
}

internal fn Index.new(format: Format, take bytes: List<u8>) -> Index {
  proved require bytes.size == format.total_bytes()
  claim result.format == format
  claim every slot in 0..format.slot_count {
    result.entry(slot)
      == format.entry(format.page_of(bytes, slot / slots_per_page), slot % slots_per_page)
  } by {
    entry_is_in_page(result, slot / slots_per_page, slot % slots_per_page)
  }

  claim never panics

  Index { format, bytes, reader: format.reader() }
}

// Returns none if the slot is vacant.
pub fn Index.get(self, slot: Size) -> Span? {
  require slot < @format.slot_count
  claim result == @entry(slot)

  @reader.get(@bytes, slot)
}

// Says whether every prompt is whole characters of the block. Its claim has to stay quick to prove,
// or `Table.get` checks each prompt again, which `stet check -v` would list as a guard.
pub fn Index.fits(self, block: Str) -> Bool {
  claim result == every slot in 0..@format.slot_count {
    if @get(slot) is some(span) { span.fits(block) }
  }

  Reader { start_width, entry_width, start_mask, size_mask } = @reader
  for slot in 0..@format.slot_count {
    // This repeats `Reader.get` for an entry that one load covers. A call would at least double the
    // steps that a vacant slot takes here (STEPS.md).
    at: Size = slot * entry_width
    entry = @bytes.load_le64(at / 8) >> (at % 8)
    if entry_width <= widest {
      size_field = Int((entry >> start_width) & size_mask)
      if size_field > 0 {
        span = Span { start: Int(entry & start_mask), size: size_field - 1 }
        prove @get(slot) == span
        if not span.fits(block) { return false }
      }
    } else if @get(slot) is some(span) and not span.fits(block) {
      return false
    }
  }

  true
}
