// Merges duplicates and shared tails. This only plans a block, and leaves the bytes where they are.
import ./backwards
import ./blocks { holds_at, is_tight, last_part, total_size }
import ./index { Span, are_inside, texts_at }
import ./limits { most_bytes }
import ./tails { in_order }

pub data Merged {
  kept: List<Size>,    // The positions of the strings that make up the block, in its order.
  starts: List<Size>,  // Where the string at each position starts in the block.
  size: Size,          // The block's size.
}

// Every string is held where `starts` says, by parts that share all that they can.
pub spec fn Merged.holds(self, texts: [List<u8>]) -> Bool {
  (every position in @kept { position < texts.size })
    and is_tight(@parts(texts))
    and @size == total_size(@parts(texts))
    and @starts.size == texts.size
    and every position, text in texts {
      holds_at(@parts(texts), text, @starts[position])
        and (@kept.is_empty() or @starts[position] + text.size > 0)
    }
}

pub spec fn Merged.parts(self, texts: [List<u8>]) -> List<List<u8>> { picked(texts, @kept) }

spec fn picked(texts: [List<u8>], positions: [Size]) -> List<List<u8>> {
  positions.map(position => texts.get(position) else [])
}

internal fn merge(bytes: [u8], spans: [Span]) -> Merged {
  spec texts = texts_at(bytes, spans)

  // This spells out `are_inside`, which could only be a `proved require`. One that runs lets the
  // compiler drop guards from the loop below, and going by index takes fewer steps (STEPS.md).
  require every i in 0..spans.size { spans[i].end() <= bytes.size }
  proved require total_size(texts) <= most_bytes
  claim result.holds(texts)
  claim never panics
  claim terminates

  var starts = List<Size>.filled(spans.size, 0), kept = List<Size>()
  kept.reserve(spans.size)

  sorted = backwards.sort(bytes, spans)
  spec order = sorted.map(item => Int(item.position))
  spec sizes = order.map(position => spans[position].size)
  proof sizes_add_up(bytes, spans, order)

  // In descending order, a string that ends any other comes right after one that it ends, and so
  // it's already at the end of the block.
  var size = 0, previous = Span { start: 0, size: 0 }
  for at, item in reverse sorted {
    invariant starts.size == spans.size, kept.size <= spans.size - at, size <= sizes[at..].sum()
    invariant every position in kept { position < spans.size }
    invariant is_tight(picked(texts, kept)), size == total_size(picked(texts, kept))
    invariant previous.text(bytes) == if at == spans.size { [] } else { texts[order[at]] }

    // So whatever ends `previous` also ends the block.
    invariant last_part(picked(texts, kept)).ends_with(previous.text(bytes))
    invariant every i in at..spans.size {
      holds_at(picked(texts, kept), texts[order[i]], starts[order[i]])
        and (kept.is_empty() or starts[order[i]] + texts[order[i]].size > 0)
    }

    position = item.position
    span = spans[position]
    spec (parts, text) = (picked(texts, kept), texts[position])
    prove text == span.text(bytes), order[at] == position, sizes[at] == span.size
    prove sizes[at..].sum() == span.size + sizes[at + 1..].sum() <= sizes.sum()
    proof {
      if at + 1 < spans.size { prove in_order(text, previous.text(bytes)) }
      blocks.neighbor_decides(parts, previous.text(bytes), text)
    }

    if not (item.may_be_tail and previous.of(bytes).ends_with(span.of(bytes))) {
      prove not previous.text(bytes).ends_with(text)
      kept.push(position)
      size += span.size
      prove picked(texts, kept) == parts + [text]
      proof blocks.stays_tight(parts, [text])
      prove every i in at + 1..spans.size {
        holds_at(parts + [text], texts[order[i]], starts[order[i]])
      } by {
        blocks.stays_held(parts, [text], texts[order[i]], starts[order[i]])
      }
    }

    proof blocks.tail_is_held(picked(texts, kept), text)
    proof blocks.held_is_in_block(picked(texts, kept), text, size - span.size)
    starts[position] = size - span.size
    previous = span
  }

  Merged { kept, starts, size }
}

proof fn sizes_add_up(bytes: [u8], spans: [Span], order: [Int]) {
  require are_inside(bytes, spans), is_permutation(order, range_list(0, spans.size))
  require every position in order { 0 <= position < spans.size }
  claim order.map(position => spans[position].size).sum() == total_size(texts_at(bytes, spans))
  claim every position in 0..spans.size { order.has(position) }
}
