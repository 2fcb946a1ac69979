// Packs strings into a block and its index. Each bucket is sorted and merged into a piece of the
// block, on whichever core is free, and then the pieces are joined.
import parallel
import ./buckets { Levels, Page, lookahead }
import ./index { Index, Span, slots_per_page }
import ./merge { Merged, merge }
import ./strings { Strings }

pub data Packed { block: Text, index: Index, string_count: Size }

// The result doesn't depend on `levels`, or on the number of cores.
pub fn pack(strings: Strings, levels: Levels) -> Packed {
  pages = buckets.deal(strings, levels)
  pieces =
    parallel.filled_by(1 << levels, bucket => merge(strings.text, spans_in(strings, pages, bucket)))

  var bases = List<Size>.filled(pieces.size, 0), block_size = 0, last_start = 0
  var largest_size: Int? = none, previous: Str = ""
  for bucket, piece in reverse pieces {
    if piece.starts.is_empty() { continue }
    first = piece.block[..piece.first_size]
    bases[bucket] = block_size - (if previous.ends_with(first) { first.size } else { 0 })
    block_size = bases[bucket] + piece.block.size
    last_start = max(last_start, bases[bucket] + piece.last_start)
    largest_size = max(largest_size else 0, piece.largest_size)
    previous = piece.block
  }

  (block, index) = parallel.both_complete(
    () => joined(pieces, bases, block_size),
    () => {
      var passed = List<Size>.filled(pieces.size, 0)
      for page in pages {
        for bucket in 0..pieces.size {
          passed.push(passed[passed.size - pieces.size] + page.offsets_in(bucket).size)
        }
      }

      Index.new(strings.slot_count(), last_start, largest_size, page => {
        first_slot = page * slots_per_page
        slot_count = min(slots_per_page, strings.slot_count() - first_slot)
        var spans = List.filled_by(slot_count, offset => strings.span(first_slot + offset))
        for bucket, piece in pieces {
          starts = piece.starts[passed[page * pieces.size + bucket]..]
          base = bases[bucket]
          for i, offset in pages[page].offsets_in(bucket) {
            if edit spans[offset] is some(span) { span.start = base + starts[i] }
          }
        }

        spans
      })
    },
  )

  Packed { block, index, string_count: pieces.sum(piece => piece.starts.size) }
}

fn joined(pieces: [Merged], bases: [Size], size: Size) -> Text {
  var block = ""
  block.reserve(size)
  for bucket, piece in reverse pieces {
    if not piece.starts.is_empty() { block.add(piece.block[block.size - bases[bucket]..]) }
  }

  block
}

fn spans_in(strings: Strings, pages: [Page], bucket: Size) -> List<Span> {
  var slots = List<Size>()
  slots.reserve(pages.sum(page => page.offsets_in(bucket).size))
  for number, page in pages {
    for offset in page.offsets_in(bucket) { slots.push(number * slots_per_page + offset) }
  }

  List.filled_by(slots.size, i => {
    if i + lookahead < slots.size { strings.prefetch_span(slots[i + lookahead]) }
    span = strings.span(slots[i]) else panic("only filled slots are in a bucket")
    strings.text.bytes.prefetch(span.start)
    strings.text.bytes.prefetch(span.start + span.size)
    span
  })
}
