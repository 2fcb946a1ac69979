// Merges duplicates and shared tails into one block.
import ./backwards

// The text at each position is found in the block at the start with the same position.
pub data Merged { block: Text, starts: List<Size> }

pub fn merge(texts: [Str]) -> Merged {
  tested claim every position, text in texts {
    result.block.slice(result.starts[position], result.starts[position] + text.size) == text
  }

  var block = "", starts = List<Size>.filled(texts.size, 0)

  // In descending order, a text that ends any other comes right after one that it ends, and so it's
  // already at the end of the block.
  for position in reverse backwards.sorted_positions(texts) {
    text = texts[position]
    if not block.ends_with(text) { block.add(text) }
    starts[position] = block.size - text.size
  }

  Merged { block, starts }
}
