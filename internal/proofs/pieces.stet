// Why the buckets' pieces make one block that holds every string.
part of packing

// The piece is made of these slots' strings, and holds each where `starts` says.
spec fn Piece.is_of(self, strings: Strings, slots: [Int]) -> Bool {
  opaque
  parts = strings.texts_at(@kept)
  (every place in @kept { strings.has_place(place) })
    and is_tight(parts)
    and (every part in parts {
      any slot in slots { strings.is_filled(slot) and strings.text_in(slot) == part }
    })
    and @size == total_size(parts)
    and @starts.size == slots.size
    and (@last_start else 0) <= @size
    and 0 <= (@largest_size else 0) <= most_bytes
    and every i, slot in slots {
      holds_at(parts, strings.text_in(slot), @starts[i])
        and (parts.is_empty() or @starts[i] + strings.text_in(slot).size > 0)
        and @starts[i] <= (@last_start else -1)
        and strings.text_in(slot).size <= (@largest_size else -1)
    }
}

spec fn are_pieces(strings: Strings, pages: [Page], pieces: [Piece]) -> Bool {
  0 < pieces.size <= most_buckets
    and are_dealt(strings, pages, pieces.size)
    and every bucket, piece in pieces { piece.is_of(strings, slots_of(pages, bucket)) }
}

// Different slots have no more text than the builder does.
proof fn slots_are_small(strings: Strings, slots: [Int]) {
  require is_ascending(slots), every slot in slots { strings.is_filled(slot) }
  claim slots.size <= strings.slot_count()
  claim slots.sum(slot => strings.text_in(slot).size) <= strings.text.size

  texts_are_whole(strings)
  all = range_list(0, strings.slot_count())
  prove every slot in slots { all[slot] == slot }
  pigeonhole_in_range(slots, slot => slot, 0, strings.slot_count())
  blocks.some_weigh_less(slots, all, slot => strings.text_in(slot).size)
}

// The parts of the block, as far as the first `count` pieces.
spec fn parts_of(strings: Strings, pieces: [Piece], count: Int) -> List<List<u8>> {
  require 0 <= count <= pieces.size
  decreases count

  if count == 0 { return [] }
  blocks.chained(parts_of(strings, pieces, count - 1), strings.texts_at(pieces[count - 1].kept))
}

// The parts are some of the strings, and share all that they can.
spec fn are_from(parts: [List<u8>], texts: [List<u8>]) -> Bool {
  is_tight(parts) and every part in parts { texts.has(part) }
}

spec fn Position.is_of(self, strings: Strings, pieces: [Piece], bucket: Int) -> Bool {
  0 <= bucket < pieces.size
    and @end == total_size(parts_of(strings, pieces, bucket + 1))
    and @base == @end - pieces[bucket].size
    and (every place in pieces[bucket].kept { strings.has_place(place) })
    and Int(@overlaps)
      == blocks.overlap(parts_of(strings, pieces, bucket), strings.texts_at(pieces[bucket].kept))
}

spec fn are_placed(strings: Strings, pieces: [Piece], positions: [Position]) -> Bool {
  positions.size == pieces.size and every bucket, position in positions {
    position.is_of(strings, pieces, bucket) and position.end <= strings.text.size
  }
}

// The first `count` pieces have been joined, and `previous` was their last string.
spec fn is_joined(
  strings: Strings,
  pages: [Page],
  pieces: [Piece],
  count: Int,
  previous: [u8],
) -> Bool {
  opaque
  0 <= count <= pieces.size
    and are_from(parts_of(strings, pieces, count), strings.texts())
    and blocks.last_part(parts_of(strings, pieces, count)).ends_with(previous)
    and (parts_of(strings, pieces, count).is_empty() or every later in count..pieces.size {
      every slot in slots_of(pages, later) { in_order(strings.text_in(slot), previous) }
    })
}

proof fn piece_joins(
  strings: Strings,
  pages: [Page],
  pieces: [Piece],
  bucket: Int,
  previous: [u8],
) {
  spec (piece, parts, whole) =
    (pieces[bucket], parts_of(strings, pieces, bucket), parts_of(strings, pieces, bucket + 1))
  spec own = strings.texts_at(piece.kept)

  require 0 <= bucket < pieces.size, piece.is_of(strings, slots_of(pages, bucket))
  require are_in_order(strings, pages, pieces.size),
    is_joined(strings, pages, pieces, bucket, previous)

  claim every place in piece.kept { strings.has_place(place) and place != 0 }
  claim total_size(whole) <= strings.text.size, previous.size <= total_size(parts)
  claim if own.is_empty() {
    whole == parts and piece.size == 0 and is_joined(strings, pages, pieces, bucket + 1, previous)
  } else {
    own[0].size > 0
      and blocks.overlap(parts, own) == Int(previous.ends_with(own[0]))
      and total_size(whole)
        == total_size(parts)
          + piece.size
          - (if previous.ends_with(own[0]) { own[0].size } else { 0 })
      and is_joined(strings, pages, pieces, bucket + 1, blocks.last_part(own))
  }

  texts_are_whole(strings)
  prove every part in own { strings.texts().has(part) }
  if not own.is_empty() { blocks.chain_is_tight(parts, own, previous) }

  blocks.tight_is_small(whole, strings.texts())
}

// A piece adds its own strings to the block, apart from one that overlaps.
proof fn piece_adds(strings: Strings, pieces: [Piece], positions: [Position], bucket: Int) {
  spec (kept, skipped) = (pieces[bucket].kept, Int(positions[bucket].overlaps))
  spec (parts, whole) = (parts_of(strings, pieces, bucket), parts_of(strings, pieces, bucket + 1))

  require are_placed(strings, pieces, positions), 0 <= bucket < pieces.size

  claim skipped <= kept.size, every place in kept { strings.has_place(place) }
  claim joined(whole) == joined(parts) + joined(strings.texts_at(kept[skipped..]))
  claim total_size(whole) == total_size(parts) + total_size(strings.texts_at(kept[skipped..]))

  blocks.joins(parts, strings.texts_at(kept[skipped..]))
}
