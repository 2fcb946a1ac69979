// Says where each prompt is in the block, in as few bits as the block's size allows.
//
// Each slot has an entry of two fields: the prompt's start, and then its size plus one, or zero if
// the slot is vacant. Entries all have one width and no padding, so finding one is a
// multiplication.

// A field may begin at any bit of a byte, so this is the widest that one 64-bit load always covers.
// It's also enough for any Size.
const widest = 57

type Width = Int where 0 <= it <= widest
type Mask = u64 where it < 1 << widest

// These ranges are all that the widest fields can hold, so that reading an entry needs no guard.
pub data Span {
  start: Int where 0 <= it < 1 << widest,
  size: Int where 0 <= it < (1 << widest) - 1,
}

pub fn Span.of(self, bytes: [u8]) -> [u8] { bytes[@start..@start + @size] }

// Says whether the span is inside the text, and cuts none of its characters in two.
pub fn Span.fits(self, text: Str) -> Bool {
  text.is_boundary(@start) and text.is_boundary(@start + @size)
}

// The spare bytes let the last fields be read and written as whole words, like the others.
const spare_bytes = 8

pub type Index {
  bytes: List<u8>,
  pub readonly slot_count: Size,
  start_width: Width,
  entry_width: Int where 0 <= it <= 2 * widest,
  start_mask: Mask,
  size_mask: Mask,
}
  where slot_count <= 1 << 48,
    start_width <= entry_width,
    slot_count * entry_width <= (bytes.size - spare_bytes) * 8

pub fn Index.new(slots: [Span?]) -> Index {
  tested claim every position, slot in slots { result.get(position) == slot }

  var last_start = 0, largest_size_field = 0
  for slot in slots {
    span = slot else continue
    last_start = max(last_start, span.start)
    largest_size_field = max(largest_size_field, span.size + 1)
  }

  start_width = last_start.bit_width()
  size_width = largest_size_field.bit_width()
  entry_width = start_width + size_width
  byte_count = (slots.size * entry_width).ceil_div(8)

  var bytes = List.filled(byte_count + spare_bytes, u8(0))
  for position, slot in slots {
    span = slot else continue
    write_field(edit bytes, position * entry_width, span.start)
    write_field(edit bytes, position * entry_width + start_width, span.size + 1)
  }

  Index {
    bytes,
    slot_count: slots.size,
    start_width,
    entry_width,
    start_mask: (u64(1) << start_width) - 1,
    size_mask: (u64(1) << size_width) - 1,
  }
}

// Returns none if the slot is vacant.
pub fn Index.get(self, slot: Size) -> Span? {
  require slot < @slot_count

  at = slot * @entry_width
  entry = bits_from(@bytes, at)
  rest = if @entry_width <= widest {
    entry >> @start_width
  } else {
    bits_from(@bytes, at + @start_width)
  }

  size_field = Int(rest & @size_mask)
  if size_field == 0 { return none }
  Span { start: Int(entry & @start_mask), size: size_field - 1 }
}

pub fn Index.byte_count(self) -> Size { @bytes.size - spare_bytes }

// The field's bits have to be zero beforehand.
fn write_field(edit bytes: [u8], bit: Size, value: Int) {
  bytes.store_le64(bit / 8, bytes.load_le64(bit / 8) | (u64(value) << (bit % 8)))
}

// Returns at least `widest` bits, with the given one lowest.
fn bits_from(bytes: [u8], bit: Size) -> u64 {
  require bit / 8 + 8 <= bytes.size

  bytes.load_le64(bit / 8) >> (bit % 8)
}
