// Merges duplicates and shared tails. This only plans a block, and leaves the bytes where they are.
import ./backwards { key_before }
import ./index { Span }

pub data Merged {
  kept: List<Size>,    // The positions of the strings that make up the block, in its order.
  starts: List<Size>,  // Where the string at each position starts in the block.
  size: Size,          // The block's size.
}

pub fn merge(bytes: [u8], spans: [Span]) -> Merged {
  require spans.all(span => span.start + span.size <= bytes.size)
  tested claim result.holds(bytes, spans)

  var starts = List<Size>.filled(spans.size, 0), kept = List<Size>()
  kept.reserve(spans.size)

  // In descending order, a string that ends any other comes right after one that it ends, and so
  // it's already at the end of the block.
  var size = 0, previous = Span { start: 0, size: 0 }
  for item in reverse backwards.sorted_positions(bytes, spans) {
    position = Int(item)
    span = spans[position]
    if not ends_with(bytes, previous, span) {
      kept.push(position)
      size += span.size
    }

    starts[position] = size - span.size
    previous = span
  }

  Merged { kept, starts, size }
}

spec fn Merged.holds(self, bytes: [u8], spans: [Span]) -> Bool {
  block = @kept.flat_map(position => spans[position].of(bytes).list())
  block.size == @size and every position, span in spans {
    block.slice(@starts[position], @starts[position] + span.size) == span.of(bytes)
  }
}

// Neighbors in the order nearly always end alike, so this looks first at where the tail would
// start. That settles most pairs with a single branch.
pub inline fn ends_with(bytes: [u8], whole: Span, tail: Span) -> Bool {
  at = whole.start + max(whole.size - tail.size, 0)
  count = min(min(tail.size, whole.size), 8)
  starts_alike =
    key_before(bytes, at + count, count) == key_before(bytes, tail.start + count, count)
  (starts_alike & (tail.size <= whole.size)) and bytes[at..at + tail.size] == tail.of(bytes)
}
