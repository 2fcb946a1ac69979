// Says where each prompt is in the block, in as few bits as the block's size allows.
//
// Each slot has an entry of two fields: the prompt's start, and then its size plus one, or zero if
// the slot is vacant. Entries all have one width and no padding, so finding one is a
// multiplication.

pub data Span { start: Size, size: Size }

// A field may begin at any bit of a byte, so this is the widest that one 64-bit load always covers.
// It's also enough for any Size.
type Width = Int where 0 <= it <= 57

pub type Index { bytes: List<u8>, slot_count: Size, start_width: Width, size_width: Width }

pub fn Index.new(slots: [Span?]) -> Index {
  tested claim every position, slot in slots { result.get(position) == slot }

  var last_start = 0, largest_size_field = 0
  for slot in slots {
    span = slot else continue
    last_start = max(last_start, span.start)
    largest_size_field = max(largest_size_field, span.size + 1)
  }

  start_width = last_start.bit_width()
  size_width = largest_size_field.bit_width()
  entry_width = start_width + size_width
  byte_count = (slots.size * entry_width).ceil_div(8)

  // The spare bytes let the last fields be written with whole words, like the others.
  var bytes = List.filled(byte_count + 8, u8(0))
  for position, slot in slots {
    span = slot else continue
    write_field(edit bytes, position * entry_width, span.start)
    write_field(edit bytes, position * entry_width + start_width, span.size + 1)
  }

  bytes.truncate(byte_count)
  Index { bytes, slot_count: slots.size, start_width, size_width }
}

// Returns none if the slot is vacant.
pub fn Index.get(self, slot: Size) -> Span? {
  require slot < @slot_count

  at = slot * (@start_width + @size_width)
  size_field = read_field(@bytes, at + @start_width, @size_width)
  if size_field == 0 { return none }
  Span { start: read_field(@bytes, at, @start_width), size: size_field - 1 }
}

pub fn Index.byte_count(self) -> Size { @bytes.size }

// The field's bits have to be zero beforehand.
fn write_field(edit bytes: [u8], bit: Size, value: Int) {
  bytes.store_le64(bit / 8, bytes.load_le64(bit / 8) | (u64(value) << (bit % 8)))
}

fn read_field(bytes: [u8], bit: Size, width: Width) -> Int {
  word = bytes[bit / 8..].load_le64_padded()
  Int((word >> (bit % 8)) & ((u64(1) << width) - 1))
}
