// Holds at most one string in each of a number of slots. The strings are kept end to end, so that
// adding one seldom allocates.
import ./index { Span }

// Says in eight bytes where a slot's string is. It's zero if the slot is vacant, and otherwise
// usually `start * size_limit + size + 1`. A span that's too large for that is kept in `large`, and
// its place is negative: -1 for the first, -2 for the second and so on.
type Place = Int

const size_limit = 1 << 16
const start_limit = 1 << 47

pub type Strings { pub readonly text: Text, places: List<Place>, large: List<Span> }
  claim every place in @places {
    place >= -@large.size
      and (place <= 0 or (place - 1) / size_limit + (place - 1) % size_limit <= @text.size)
  }
  claim every span in @large { span.start + span.size <= @text.size }

pub fn Strings.new(slot_count: Size) -> Strings {
  Strings { text: "", places: List.filled(slot_count, 0), large: [] }
}

pub fn Strings.slot_count(self) -> Size { @places.size }

// Returns where a slot's string is in `text`, or none if the slot is vacant.
pub fn Strings.span(self, slot: Size) -> Span? {
  require slot < @slot_count()

  place = @places[slot]
  if place > 0 {
    return Span { start: (place - 1) / size_limit, size: (place - 1) % size_limit }
  }

  if place == 0 { none } else { @large[-1 - place] }
}

pub fn Strings.get(self, slot: Size) -> Str? {
  require slot < @slot_count()

  span = try @span(slot)
  @text[span.start..span.start + span.size]
}

// These two only ask for memory that will soon be read, so the slot may be out of range.
pub fn Strings.prefetch_span(self, slot: Int) { @places.prefetch(slot) }

pub fn Strings.prefetch_end(self, slot: Int) {
  place = @places.get(slot) else return
  @text.bytes.prefetch((place >> 16) + (place & 0xffff) - 5)
}

pub fn Strings.put(edit self, slot: Size, string: Str) {
  require slot < @slot_count()

  if string.size < size_limit - 1 and @text.size < start_limit {
    @places[slot] = @text.size * size_limit + string.size + 1
  } else {
    @large.push(Span { start: @text.size, size: string.size })
    @places[slot] = -@large.size
  }

  @text.add(string)
}
