// Merges duplicates and shared tails. This only plans a block, and leaves the bytes where they are.
import ./backwards
import ./index { Span }

pub data Merged {
  kept: List<Size>,    // The positions of the strings that make up the block, in its order.
  starts: List<Size>,  // Where the string at each position starts in the block.
  size: Size,          // The block's size.
}

pub fn merge(bytes: [u8], spans: [Span]) -> Merged {
  require spans.all(span => span.start + span.size <= bytes.size)
  tested claim result.holds(bytes, spans)

  var starts = List<Size>.filled(spans.size, 0), kept = List<Size>()
  kept.reserve(spans.size)

  // In descending order, a string that ends any other comes right after one that it ends, and so
  // it's already at the end of the block.
  var size = 0, previous = Span { start: 0, size: 0 }
  for item in reverse backwards.sort(bytes, spans) {
    position = item.position
    span = spans[position]
    if not (item.may_be_tail and previous.of(bytes).ends_with(span.of(bytes))) {
      kept.push(position)
      size += span.size
    }

    starts[position] = size - span.size
    previous = span
  }

  Merged { kept, starts, size }
}

spec fn Merged.holds(self, bytes: [u8], spans: [Span]) -> Bool {
  block = @kept.flat_map(position => spans[position].of(bytes).list())
  block.size == @size and every position, span in spans {
    block.slice(@starts[position], @starts[position] + span.size) == span.of(bytes)
  }
}
