// Merges duplicates and shared tails into one block.
import ./backwards
import ./index { Span }

// The text at each position is found in the block at the start with the same position.
pub data Merged { block: Text, starts: List<Size> }

pub fn merge(texts: Str, spans: [Span]) -> Merged {
  require spans.all(span => span.start + span.size <= texts.size)
  tested claim every position, span in spans {
    result.block.bytes.slice(result.starts[position], result.starts[position] + span.size)
      == span.of(texts)
  }

  var block = "", starts = List<Size>.filled(spans.size, 0)

  // In descending order, a text that ends any other comes right after one that it ends, and so it's
  // already at the end of the block.
  for position in reverse backwards.sorted_positions(texts, spans) {
    span = spans[Int(position)]
    text = texts[span.start..span.start + span.size]
    if not block.ends_with(text) { block.add(text) }
    starts[Int(position)] = block.size - text.size
  }

  Merged { block, starts }
}
