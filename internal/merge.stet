// Merges duplicates and shared tails into one block.
import ./backwards { key_before }
import ./index { Span }

// The text at each position is found in the block at the start with the same position.
pub data Merged {
  block: Text,
  starts: List<Size>,
  first_size: Size,
  last_start: Size,
  largest_size: Size,
}

pub fn merge(texts: Str, spans: [Span]) -> Merged {
  require spans.all(span => span.start + span.size <= texts.size)
  tested claim every position, span in spans {
    result.block.bytes.slice(result.starts[position], result.starts[position] + span.size)
      == span.of(texts)
  }

  order = backwards.sorted_positions(texts, spans)
  var starts = List<Size>.filled(spans.size, 0)
  var kept = List.filled(spans.size, Span { start: 0, size: 0 }), kept_count = 0
  var block_size = 0, previous = Span { start: 0, size: 0 }, largest_size = 0

  // In descending order, a text that ends any other comes right after one that it ends, and so it's
  // already at the end of the block.
  for position in reverse order {
    span = spans[Int(position)]
    if not ends_with(texts, previous, span) {
      kept[kept_count] = span
      kept_count += 1
      block_size += span.size
      largest_size = max(largest_size, span.size)
    }

    starts[Int(position)] = block_size - span.size
    previous = span
  }

  var block = ""
  block.reserve(block_size)
  for span in kept[..kept_count] { block.add(texts[span.start..span.start + span.size]) }
  Merged {
    block,
    starts,
    first_size: kept.first()?.size else 0,
    last_start: block_size - previous.size,
    largest_size,
  }
}

// Neighbors in the order nearly always end alike, so this looks first at where the tail would
// start.
inline fn ends_with(bytes: [u8], whole: Span, tail: Span) -> Bool {
  at = whole.start + max(whole.size - tail.size, 0)
  count = min(min(tail.size, whole.size), 8)
  starts_alike =
    key_before(bytes, at + count, count) == key_before(bytes, tail.start + count, count)
  (starts_alike & (tail.size <= whole.size)) and bytes[at..at + tail.size] == tail.of(bytes)
}
