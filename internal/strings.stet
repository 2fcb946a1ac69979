// Holds at most one string in each of a number of slots. The strings are kept end to end, so that
// adding one seldom allocates.
import ./index { Span }

// Says in eight bytes where a slot's string is. It's zero if the slot is vacant, and otherwise
// usually `start * size_limit + size + 1`. A span that's too large for that is kept in `large`, and
// its place is negative: -1 for the first, -2 for the second and so on.
pub type Place = Int

const size_bits = 16
const size_limit = 1 << size_bits
const start_limit = 1 << 47

// How many strings ahead a loop asks for the memory that it will need.
pub const lookahead = 24

pub type Strings { pub readonly text: Text, places: List<Place>, large: List<Span> }
  claim every place in @places {
    place >= -@large.size
      and (place <= 0 or (place - 1) / size_limit + (place - 1) % size_limit <= @text.size)
  }
  claim every span in @large { span.start + span.size <= @text.size }

pub fn Strings.new(slot_count: Size) -> Strings {
  Strings { text: "", places: List.filled(slot_count, 0), large: [] }
}

pub fn Strings.slot_count(self) -> Size { @places.size }

pub fn Strings.place(self, slot: Size) -> Place {
  require slot < @slot_count()

  @places[slot]
}

// Returns where a string is in `text`.
pub inline fn Strings.span_at(self, place: Place) -> Span {
  require place != 0

  if place < 0 { return @large[-1 - place] }
  Span { start: (place - 1) / size_limit, size: (place - 1) % size_limit }
}

// Returns where a slot's string is in `text`, or none if the slot is vacant.
pub fn Strings.span(self, slot: Size) -> Span? {
  require slot < @slot_count()

  place = @places[slot]
  if place == 0 { none } else { @span_at(place) }
}

pub fn Strings.get(self, slot: Size) -> Str? {
  require slot < @slot_count()

  span = try @span(slot)
  @text[span.start..span.start + span.size]
}

pub fn Strings.put(edit self, slot: Size, string: Str) {
  require slot < @slot_count()

  if string.size < size_limit - 1 and @text.size < start_limit {
    @places[slot] = @text.size * size_limit + string.size + 1
  } else {
    @large.push(Span { start: @text.size, size: string.size })
    @places[slot] = -@large.size
  }

  @text.add(string)
}

// Asks for both ends of a string, which will soon be read. It's only a hint, so it does no harm
// that it's wrong for a large string.
pub inline fn Strings.prefetch(self, place: Place) {
  @text.bytes.prefetch(place >> size_bits)
  @text.bytes.prefetch(last_byte(place))
}

// The same for just a string's end. The slot may be vacant or out of range.
pub inline fn Strings.prefetch_end(self, slot: Int) {
  if @places.get(slot) is some(place) { @text.bytes.prefetch(last_byte(place)) }
}

fn last_byte(place: Place) -> Int { (place >> size_bits) + (place & (size_limit - 1)) - 2 }

const stride = 32

// Copies the strings end to end into `out`, which has their total size.
pub fn Strings.copy_to(self, edit out: [u8], places: [Place]) {
  var at = 0
  for i, place in places {
    if places.get(i + lookahead) is some(later) { @prefetch(later) }
    span = @span_at(place)
    if span.size <= 2 * stride
        and span.start + 2 * stride <= @text.size
        and at + 2 * stride <= out.size {
      // Two copies of a fixed size need no branches. The next string overwrites any excess.
      from = @text.bytes[span.start..span.start + 2 * stride]
      edit to = out[at..at + 2 * stride]
      rest = max(span.size - stride, 0)
      to[..stride].copy_from(from[..stride])
      to[rest..rest + stride].copy_from(from[rest..rest + stride])
    } else {
      out[at..at + span.size].copy_from(span.of(@text))
    }

    at += span.size
  }
}
