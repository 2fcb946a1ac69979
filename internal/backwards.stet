// Sorts strings by their bytes read backwards.
//
// This is a radix sort that starts at the strings' ends. Each string's last few bytes become an
// integer key, and strings whose keys tie are sorted again by the bytes before those. So a tail
// that many strings share is read once for each of them, and not once for each comparison.
import sorted/numbers
import ./index { Span }

// An item is a single u64, which lets vector instructions sort it. From the top, it has a key of
// `key_bytes` bytes, a count, and the string's position. The count says how many of the key's bytes
// the string had, which keeps one that has run out apart from one that goes on with zero bytes. It
// is `key_bytes + 1` if more come before them.
type Layout { key_bytes: Int where 1 <= it <= 6, position_bits: Int where 0 <= it <= 53 }

const count_bits = 3

fn Layout.new(item_count: Size) -> Layout {
  key_bytes = min(6, (64 - count_bits - max(item_count - 1, 0).bit_width()) / 8)
  Layout { key_bytes, position_bits: 64 - count_bits - 8 * key_bytes }
}

fn Layout.position(self, item: u64) -> Size { Int(item & ((u64(1) << @position_bits) - 1)) }

fn Layout.continues(self, item: u64) -> Bool {
  Int((item >> @position_bits) % (1 << count_bits)) > @key_bytes
}

fn Layout.ties(self, item: u64, other: u64) -> Bool { (item ^ other) >> @position_bits == 0 }

// The items in from..to, whose strings all have the same last `depth` bytes.
type Run { from: Size, to: Size, depth: Size }

// `may_be_tail` is false if the sort saw enough of the string to tell it from all the others.
pub data Sorted { position: Size, may_be_tail: Bool }

// Returns the positions of the spans, in ascending order of their reversed bytes. If a string is
// the tail of any other, it's the tail of the one right after it.
pub fn sort(bytes: [u8], spans: [Span]) -> List<Sorted> {
  require spans.all(span => span.start + span.size <= bytes.size)
  tested claim result.size == spans.size
    and Set.of(result.map(item => item.position)).size == spans.size
  tested claim every i in 1..result.size {
    spans[result[i - 1].position].of(bytes).reversed()
      <= spans[result[i].position].of(bytes).reversed()
  }

  tested claim every i in 1..result.size {
    result[i - 1].may_be_tail
      or not spans[result[i].position].of(bytes).ends_with(spans[result[i - 1].position].of(bytes))
  }

  layout = Layout.new(spans.size)
  var items = List.filled_by(spans.size, position => u64(position))

  // A list takes the place of recursion, which a long shared tail would make too deep.
  var pending: List<Run> = [Run { from: 0, to: items.size, depth: 0 }]
  while pending.pop() is some(run) {
    edit part = items[run.from..run.to]
    if part.size == 2 {
      sort_pair(edit part, layout, bytes, spans, run.depth)
      continue
    }

    if set_keys(edit part, layout, bytes, spans, run.depth) {
      numbers.sort_u64s(edit part)
      push_ties(edit pending, part, layout, run)
    } else if part.size > 1 and layout.continues(part[0]) {
      depth = run.depth + layout.key_bytes
      pending.push(Run { ..run, depth: depth + shared_bytes(part, layout, bytes, spans, depth) })
    }
  }

  items.map(item => Sorted {
    position: layout.position(item),
    may_be_tail: not layout.continues(item),
  })
}

// Returns the `count` bytes before `end` as the top of a number, whose other bytes are zero. A
// little-endian load makes the last byte the most significant, so nothing has to be reversed.
pub inline fn key_before(bytes: [u8], end: Int, count: Int) -> u64 {
  word = if end >= 8 { bytes.load_le64(end - 8) } else { first_word(bytes[..end]) }
  word & top_bytes[count]
}

const top_bytes: [u64; 9] = [
  0x0000_0000_0000_0000,
  0xff00_0000_0000_0000,
  0xffff_0000_0000_0000,
  0xffff_ff00_0000_0000,
  0xffff_ffff_0000_0000,
  0xffff_ffff_ff00_0000,
  0xffff_ffff_ffff_0000,
  0xffff_ffff_ffff_ff00,
  0xffff_ffff_ffff_ffff,
]

fn first_word(bytes: [u8]) -> u64 { bytes.load_le64_padded().rotate_right(8 * bytes.size) }

// Gives each item the key that ends `depth` bytes before its string does. Returns false if they
// all tie.
fn set_keys(edit items: [u64], layout: Layout, bytes: [u8], spans: [Span], depth: Size) -> Bool {
  var in_any: u64 = 0, in_all = u64.max_value()
  for edit item in items {
    position = layout.position(item)
    span = spans[position]
    left = span.size - depth
    key = key_before(bytes, span.start + left, min(left, layout.key_bytes))
    count = u64(min(left, layout.key_bytes + 1))
    item = key | (count << layout.position_bits) | u64(position)
    in_any |= item
    in_all &= item
  }

  not layout.ties(in_any, in_all)
}

// Adds each stretch of a sorted run whose order depends on bytes that its keys don't hold.
fn push_ties(edit pending: List<Run>, items: [u64], layout: Layout, run: Run) {
  var next = 1
  while next < items.size {
    from = next - 1
    while next < items.size and layout.ties(items[from], items[next]) { next += 1 }
    if next - from > 1 and layout.continues(items[from]) {
      pending.push(Run {
        from: run.from + from,
        to: run.from + next,
        depth: run.depth + layout.key_bytes,
      })
    }

    next += 1
  }
}

// A search for shared bytes is wasted if the last string has none, so each one only goes this far.
const shared_step = 256

// Counts the further bytes that all of the strings share, which the sort can then skip.
fn shared_bytes(items: [u64], layout: Layout, bytes: [u8], spans: [Span], depth: Size) -> Size {
  first = spans[layout.position(items[0])]
  var shared = first.of(bytes)[..first.size - depth].last_items(shared_step)
  for item in items[1..] {
    if shared.is_empty() { break }
    span = spans[layout.position(item)]
    rest = span.of(bytes)[..span.size - depth]
    if not rest.ends_with(shared) { shared = shared.common_suffix(rest) }
  }

  shared.size
}

// Two strings are quicker to compare directly. If one of them runs out, both lose their keys, which
// leaves them marked as possible tails.
fn sort_pair(edit items: [u64], layout: Layout, bytes: [u8], spans: [Span], depth: Size) {
  require items.size == 2

  (a, b) = (spans[layout.position(items[0])], spans[layout.position(items[1])])
  shorter = min(a.size, b.size)
  for at in depth..shorter by 8 {
    count = min(shorter - at, 8)
    a_key = key_before(bytes, a.start + a.size - at, count)
    b_key = key_before(bytes, b.start + b.size - at, count)
    if a_key != b_key {
      items.swap(0, Int(a_key > b_key))
      return
    }
  }

  items.swap(0, Int(a.size > b.size))
  for edit item in items { item = u64(layout.position(item)) }
}
