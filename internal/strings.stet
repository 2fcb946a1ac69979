// Holds at most one string in each of a number of slots. The strings are kept end to end, so that
// adding one seldom allocates.
import ./blocks { joined, total_size }
import ./index { Span }
import ./limits { most_slots }

// Says in eight bytes where a slot's string is. It's zero if the slot is vacant, and otherwise
// usually `start * size_limit + size + 1`. A span that's too large for that is kept in `large`, and
// its place is negative: -1 for the first, -2 for the second and so on.
pub type Place = Int

const place_bytes = 8
const size_bits = 16
const size_limit = 1 << size_bits
const start_limit = 1 << 47

// How many strings ahead a loop asks for the memory that it will need.
pub const lookahead = 24

pub type Strings {
  pub readonly text: Text,
  pub readonly count: Size,  // The slots that are filled.
  unused: Size,              // The bytes of `text` that removed strings have left behind.
  places: List<Place>,
  large: List<Span>,
}
  claim every place in @places { place == 0 or names_text(@text, @large, place) }
  claim @count == @places.count(place => place != 0)
  claim @text.size == @places.sum(place => span_in(@large, place).size) + @unused

// The span that a place stands for, which is empty if there's none.
spec fn span_in(large: [Span], place: Place) -> Span {
  if 0 < place <= Int.max_value() {
    Span { start: (place - 1) / size_limit, size: (place - 1) % size_limit }
  } else {
    large.get(-1 - place) else Span { start: 0, size: 0 }
  }
}

spec fn names_text(text: [u8], large: [Span], place: Place) -> Bool {
  span = span_in(large, place)
  place != 0
    and place >= -large.size
    and span.start + span.size <= text.size
    and text.is_boundary(span.start)
    and text.is_boundary(span.start + span.size)
}

pub spec fn Strings.has_place(self, place: Place) -> Bool {
  opaque
  names_text(@text, @large, place)
}

pub spec fn Strings.text_at(self, place: Place) -> [u8] {
  opaque
  span_in(@large, place).text(@text)
}

pub spec fn Strings.texts_at(self, places: [Place]) -> List<List<u8>> {
  places.map(place => @text_at(place))
}

pub spec fn Strings.is_filled(self, slot: Int) -> Bool { (@places.get(slot) else 0) != 0 }

// A slot's string, which is empty if the slot is vacant.
pub spec fn Strings.text_in(self, slot: Int) -> [u8] { @text_at(@places.get(slot) else 0) }

// The strings of all of the slots.
pub spec fn Strings.texts(self) -> List<List<u8>> { @texts_at(@places) }

pub proof fn texts_are_whole(strings: Strings) {
  claim strings.texts().size == strings.slot_count()
  claim every slot, text in strings.texts() { text == strings.text_in(slot) and is_utf8(text) }

  claim every slot: Int { strings.is_filled(slot) or strings.text_in(slot).is_empty() }

  claim total_size(strings.texts()) == strings.text_bytes() <= strings.text.size
  claim strings.count == range_list(0, strings.slot_count()).count(slot => strings.is_filled(slot))
}

pub fn Strings.new(slot_count: Size) -> Strings {
  claim result.slot_count() == slot_count, every slot: Int { not result.is_filled(slot) }

  Strings { text: "", count: 0, unused: 0, places: List.filled(slot_count, 0), large: [] }
}

pub fn Strings.slot_count(self) -> Size {
  claim result <= most_slots,
    every slot: Int {
      if @is_filled(slot) { 0 <= slot < result }
    }

  @places.size
}

// The total size of the strings that the slots hold.
pub fn Strings.text_bytes(self) -> Size { @text.size - @unused }

pub fn Strings.place(self, slot: Size) -> Place {
  require slot < @slot_count()
  claim @text_at(result) == @text_in(slot), if @is_filled(slot) { @has_place(result) }

  @places[slot]
}

// Returns those of `count` slots that are filled, as offsets from the first.
pub fn Strings.filled_offsets(self, first: Size, count: Size) -> List<u16> {
  require first + count <= @slot_count(), count <= 1 << 16
  claim result.size <= count,
    every offset in result { offset < count and @is_filled(first + offset) }
  claim every offset in 0..count {
    if @is_filled(first + offset) { result.has(u16(offset)) }
  }

  claim every j in 0..result.size {
    every i in 0..j { result[i] < result[j] }
  }

  claim never panics

  places = @places[first..first + count]
  var offsets = List<u16>()
  offsets.reserve(count)
  for offset in 0..count {
    if places[offset] != 0 { offsets.push(u16(offset)) }
  }

  offsets
}

// Returns where a string is in `text`.
internal inline fn Strings.span_at(self, place: Place) -> Span {
  require place != 0
  proved require @has_place(place)
  claim result.start + result.size <= @text.size, result.text(@text) == @text_at(place)
  claim result.fits(@text)
  claim never panics

  if place < 0 { return @large[-1 - place] }
  Span { start: (place - 1) / size_limit, size: (place - 1) % size_limit }
}

pub fn Strings.has(self, slot: Size) -> Bool {
  require slot < @slot_count()
  claim result == @is_filled(slot)

  @places[slot] != 0
}

pub fn Strings.get(self, slot: Size) -> Str? {
  require slot < @slot_count()
  claim (result is not none) == @is_filled(slot)
  claim if result is some(text) { text.bytes == @text_in(slot) }
  claim never panics

  if @places[slot] == 0 { return none }
  span = @span_at(@places[slot])
  @text[span.start..span.start + span.size]
}

pub fn Strings.put(edit self, slot: Size, string: Str) {
  require slot < @slot_count()
  require @place(slot) == 0
  claim @slot_count() == (old self).slot_count(), @is_filled(slot), @text_in(slot) == string.bytes
  claim every other: Int {
    other == slot
      or (@is_filled(other) == (old self).is_filled(other)
        and @text_in(other) == (old self).text_in(other))
  }

  claim never panics

  if string.size < size_limit - 1 and @text.size < start_limit {
    @places[slot] = @text.size * size_limit + string.size + 1
  } else {
    @large.push(Span { start: @text.size, size: string.size })
    @places[slot] = -@large.size
  }

  @text.add(string)
  @count += 1
  prove every place in old @places { span_in(@large, place) == span_in(old @large, place) }
  prove (old @places).sum(place => span_in(@large, place).size) == old @text.size - @unused
  prove span_in(@large, @places[slot]) == Span { start: old @text.size, size: string.size }
  prove every at in 0..=old @text.size {
    if (old @text).is_boundary(at) { @text.is_boundary(at) }
  }

  prove every place in old @places { place == 0 or names_text(@text, @large, place) }
}

// Leaves a slot vacant. Its string's bytes stay in `text` until more are unused than the strings
// and their places take. That bounds the waste, and spreads the cost of a pass over every slot.
pub fn Strings.remove(edit self, slot: Size) {
  require slot < @slot_count()
  require @place(slot) != 0
  claim @slot_count() == (old self).slot_count(), not @is_filled(slot)
  claim every other: Int {
    other == slot
      or (@is_filled(other) == (old self).is_filled(other)
        and @text_in(other) == (old self).text_in(other))
  }

  claim @text.size <= 2 * @text_bytes() + place_bytes * @slot_count()
  claim never panics

  @unused += @span_at(@places[slot]).size
  @places[slot] = 0
  @count -= 1
  if @unused > @text_bytes() + place_bytes * @slot_count() { self = @compacted() }
}

// The same strings in the same slots, with no unused bytes.
fn Strings.compacted(self) -> Strings {
  claim result.slot_count() == @slot_count(), result.unused == 0
  claim every slot: Int {
    result.is_filled(slot) == @is_filled(slot) and result.text_in(slot) == @text_in(slot)
  }

  claim never panics

  var fresh = Strings.new(@slot_count())
  for slot in 0..@slot_count() {
    invariant fresh.slot_count() == @slot_count(), fresh.unused == 0
    invariant every other: Int {
      fresh.is_filled(other) == (other < slot and @is_filled(other))
        and (other >= slot or fresh.text_in(other) == @text_in(other))
    }

    if @get(slot) is some(string) { fresh.put(slot, string) }
  }

  fresh
}

// Asks for both ends of a string, which will soon be read. It's only a hint, so it does no harm
// that it's wrong for a large string.
pub inline fn Strings.prefetch(self, place: Place) {
  @text.bytes.prefetch(place >> size_bits)
  @text.bytes.prefetch(last_byte(place))
}

// The same for just the end of a slot's string.
pub inline fn Strings.prefetch_end(self, slot: Size) {
  require slot < @slot_count()

  @text.bytes.prefetch(last_byte(@places[slot]))
}

fn last_byte(place: Place) -> Int { (place >> size_bits) + (place & (size_limit - 1)) - 2 }

const stride = 32

// Copies the strings end to end into `out`, which has their total size.
internal fn Strings.copy_to(self, edit out: [u8], places: [Place]) {
  proved require every place in places { @has_place(place) }
  proved require out.size == total_size(@texts_at(places))
  claim out == joined(@texts_at(places))
  claim never panics

  spec texts = @texts_at(places)
  var at = 0
  for i in 0..places.size {
    invariant at == total_size(texts[..i]), at <= out.size, out[..at] == joined(texts[..i])

    if i + lookahead < places.size { @prefetch(places[i + lookahead]) }
    span = @span_at(places[i])
    if span.size <= 2 * stride
        and span.start + 2 * stride <= @text.size
        and at + 2 * stride <= out.size {
      // Two copies of a fixed size need no branches. The next string overwrites any excess.
      from = @text.bytes[span.start..span.start + 2 * stride]
      edit to = out[at..at + 2 * stride]
      rest = max(span.size - stride, 0)
      to[..stride].copy_from(from[..stride])
      to[rest..rest + stride].copy_from(from[rest..rest + stride])
    } else {
      out[at..at + span.size].copy_from(span.of(@text))
    }

    at += span.size
  }
}
