// Says where each prompt is in the block, in as few bits as the block's size allows.
//
// Each slot has an entry of two fields: the prompt's start, and then its size plus one, or zero if
// the slot is vacant. Entries all have one width and no padding, so finding one is a
// multiplication.
import parallel

// A field may begin at any bit of a byte, so this is the widest that one 64-bit load always covers.
// It's also enough for any Size.
const widest = 57

type Width = Int where 0 <= it <= widest
type Mask = u64 where it < 1 << widest

// These ranges are all that the widest fields can hold, so that reading an entry needs no guard.
pub data Span {
  start: Int where 0 <= it < 1 << widest,
  size: Int where 0 <= it < (1 << widest) - 1,
}

pub fn Span.of(self, bytes: [u8]) -> [u8] { bytes[@start..@start + @size] }

// The bytes that a span names, for claims.
pub spec fn Span.text(self, bytes: [u8]) -> [u8] {
  if @start + @size <= bytes.size { bytes[@start..@start + @size] } else { [] }
}

pub spec fn texts_at(bytes: [u8], spans: [Span]) -> List<List<u8>> {
  spans.map(span => span.text(bytes))
}

pub spec fn are_inside(bytes: [u8], spans: [Span]) -> Bool {
  every span in spans { span.start + span.size <= bytes.size }
}

// Says whether the span is inside the text, and cuts none of its characters in two.
pub fn Span.fits(self, text: Str) -> Bool {
  text.is_boundary(@start) and text.is_boundary(@start + @size)
}

// The spare bytes let the last fields be read and written as whole words, like the others.
const spare_bytes = 8

pub type Index {
  bytes: List<u8>,
  pub readonly slot_count: Size,
  start_width: Width,
  entry_width: Int where 0 <= it <= 2 * widest,
  start_mask: Mask,
  size_mask: Mask,
}
  where slot_count <= 1 << 48,
    start_width <= entry_width,
    slot_count * entry_width <= (bytes.size - spare_bytes) * 8

// An index is written a page at a time, on several cores. A page's entries fill whole words.
pub const slots_per_page = 1 << 14

// `largest_size` is none if every slot is vacant. `spans_in` returns the slots of a page.
pub fn Index.new(
  slot_count: Size,
  last_start: Int,
  largest_size: Int?,
  spans_in: pure fn(Size) -> List<Span?>,
) -> Index {
  tested claim every page in 0..slot_count.ceil_div(slots_per_page) {
    every offset, span in spans_in(page) { result.get(page * slots_per_page + offset) == span }
  }

  start_width: Width = last_start.bit_width()
  size_width: Width = if largest_size is some(size) { (size + 1).bit_width() } else { 0 }
  entry_width = start_width + size_width
  var bytes = List.filled((slot_count * entry_width).ceil_div(8) + spare_bytes, u8(0))
  page_bytes = slots_per_page / 8 * entry_width
  if entry_width > 0 {
    parallel.each_index(slot_count.ceil_div(slots_per_page), page => {
      write_page(edit bytes.chunk_up_to(page, page_bytes), spans_in(page), start_width, size_width)
    })
  }

  Index {
    bytes,
    slot_count,
    start_width,
    entry_width,
    start_mask: (u64(1) << start_width) - 1,
    size_mask: (u64(1) << size_width) - 1,
  }
}

// Returns none if the slot is vacant.
pub fn Index.get(self, slot: Size) -> Span? {
  require slot < @slot_count

  at = slot * @entry_width
  entry = bits_from(@bytes, at)
  rest = if @entry_width <= widest {
    entry >> @start_width
  } else {
    bits_from(@bytes, at + @start_width)
  }

  size_field = Int(rest & @size_mask)
  if size_field == 0 { return none }
  Span { start: Int(entry & @start_mask), size: size_field - 1 }
}

pub fn Index.byte_count(self) -> Size { @bytes.size - spare_bytes }

// Asks for the whole index in this core's cache. In order, that's far quicker than by random
// lookups.
pub fn Index.prefetch(self) {
  for at in 0..@bytes.size by 64 { @bytes.prefetch(at) }
}

fn write_page(edit bytes: [u8], spans: [Span?], start_width: Width, size_width: Width) {
  var writer = BitWriter {}
  for slot in spans {
    (start, size_field) = if slot is some(span) {
      (u64(span.start), u64(span.size + 1))
    } else {
      (0, 0)
    }

    if start_width + size_width <= widest {
      writer.write(edit bytes, start | (size_field << start_width), start_width + size_width)
    } else {
      writer.write(edit bytes, start, start_width)
      writer.write(edit bytes, size_field, size_width)
    }
  }

  if writer.used > 0 { bytes.store_le64(writer.at, writer.word) }
}

// Holds the `used` bits of the word that belongs at byte `at`, until it's full.
type BitWriter { at: Size = 0, word: u64 = 0, used: Int where 0 <= it < 64 = 0 }

inline fn BitWriter.write(edit self, edit bytes: [u8], value: u64, width: Width) {
  // Any bits that are shifted out here begin the next word.
  @word |= value <<% @used
  if @used + width >= 64 {
    bytes.store_le64(@at, @word)
    @at += 8
    @word = value >> (64 - @used)
  }

  @used = (@used + width) % 64
}

// Returns at least `widest` bits, with the given one lowest.
fn bits_from(bytes: [u8], bit: Size) -> u64 {
  require bit / 8 + 8 <= bytes.size

  bytes.load_le64(bit / 8) >> (bit % 8)
}
