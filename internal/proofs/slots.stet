// Why each slot's entry in the index names that slot's own string.
part of packing

// The entry is none if the slot is vacant, and otherwise says where the parts hold its string.
pub spec fn is_entry_for(strings: Strings, parts: [List<u8>], slot: Int, entry: Span?) -> Bool {
  if entry is some(span) {
    strings.is_filled(slot)
      and span.size == strings.text_in(slot).size
      and holds_at(parts, strings.text_in(slot), span.start)
  } else {
    not strings.is_filled(slot)
  }
}

// The span's start and size are within those that some piece reports.
spec fn is_reported(pieces: [Piece], positions: [Position], start: Int, size: Int) -> Bool {
  opaque
  any bucket in 0..min(pieces.size, positions.size) {
    pieces[bucket].last_start is some(last)
      and start <= positions[bucket].base + last
      and size <= (pieces[bucket].largest_size else -1)
  }
}

// The chunk has the entries of this page's slots.
spec fn is_written(
  strings: Strings,
  parts: [List<u8>],
  format: Format,
  chunk: [u8],
  page: Int,
) -> Bool {
  opaque
  every offset in 0..slots_in(page, strings.slot_count()) {
    is_entry_for(strings, parts, page * slots_per_page + offset, format.entry(chunk, offset))
  }
}

// For each page and bucket, `earlier` counts the bucket's strings in the earlier pages.
spec fn are_counts(earlier: [Size], pages: [Page], bucket_count: Int) -> Bool {
  bucket_count > 0
    and earlier.size <= (pages.size + 1) * bucket_count
    and every at, count in earlier {
      count == count_before(pages, at / bucket_count, at % bucket_count)
    }
}

spec fn count_before(pages: [Page], page: Int, bucket: Int) -> Int {
  opaque
  if 0 <= page <= pages.size { slots_of(pages[..page], bucket).size } else { 0 }
}

// A page's share of a bucket comes right after the earlier pages' shares.
proof fn page_is_in_bucket(pages: [Page], page: Int, bucket: Int) {
  spec (from, held) = (count_before(pages, page, bucket), pages[page].held(bucket))

  require 0 <= page < pages.size
  decreases pages.size

  claim count_before(pages, page + 1, bucket) == from + held.size
  claim 0 <= from, from + held.size <= slots_of(pages, bucket).size
  claim every i, offset in held {
    slots_of(pages, bucket)[from + i] == page * slots_per_page + offset
  }

  if page < pages.size - 1 {
    fewer = pages[..pages.size - 1]
    page_is_in_bucket(fewer, page, bucket)
  }
}

proof fn later_pieces_hold(
  strings: Strings,
  pieces: [Piece],
  from: Int,
  to: Int,
  text: [u8],
  start: Int,
) {
  require 0 <= from <= to <= pieces.size, holds_at(parts_of(strings, pieces, from), text, start)
  decreases to
  claim holds_at(parts_of(strings, pieces, to), text, start)

  if from < to {
    later_pieces_hold(strings, pieces, from, to - 1, text, start)
  }
}

// A bucket's string is in the block where it is in its piece, counting from the piece's base.
proof fn string_is_placed(
  strings: Strings,
  pages: [Page],
  pieces: [Piece],
  positions: [Position],
  bucket: Int,
  i: Int,
) {
  spec text = strings.text_in(slots_of(pages, bucket)[i])
  spec start = positions[bucket].base + pieces[bucket].starts[i]

  require are_pieces(strings, pages, pieces),
    are_placed(strings, pieces, positions),
    0 <= bucket < pieces.size
  require 0 <= i < slots_of(pages, bucket).size, i < pieces[bucket].starts.size

  claim holds_at(parts_of(strings, pieces, pieces.size), text, start), start <= most_bytes
  claim is_reported(pieces, positions, start, text.size)

  own = strings.texts_at(pieces[bucket].kept)
  blocks.chain_holds(parts_of(strings, pieces, bucket), own, text, pieces[bucket].starts[i])
  later_pieces_hold(strings, pieces, bucket + 1, pieces.size, text, start)
}

proof fn pieces_are_small(strings: Strings, pages: [Page], pieces: [Piece]) {
  require are_pieces(strings, pages, pieces)
  claim every bucket, piece in pieces {
    piece.starts.size == slots_of(pages, bucket).size <= most_slots
      and (piece.last_start else 0) <= piece.size
      and 0 <= (piece.largest_size else 0) <= most_bytes
      and every page in pages { page.has_buckets(bucket + 1) }
  }
}

proof fn filled_slot_is_reported(strings: Strings, pages: [Page], pieces: [Piece], slot: Int) {
  require are_pieces(strings, pages, pieces), strings.is_filled(slot)
  claim any piece in pieces { piece.largest_size is not none }

  (page, offset) = (slot / slots_per_page, slot % slots_per_page)
  prove every bucket, piece in pieces {
    if pages[page].held(bucket).size > 0 { piece.largest_size is not none }
  } by {
    page_is_in_bucket(pages, page, bucket)
    prove strings.text_in(slots_of(pages, bucket)[0]).size <= (piece.largest_size else -1)
  }
}

// What an entry says of the block itself.
pub proof fn entry_reads_back(strings: Strings, parts: [List<u8>], slot: Int, span: Span) {
  require blocks.is_block_for(parts, strings.texts()), is_entry_for(strings, parts, slot, span)
  claim joined(parts).is_boundary(span.start) and joined(parts).is_boundary(span.start + span.size)
  claim span.start + span.size <= joined(parts).size,
    span.text(joined(parts)) == strings.text_in(slot)

  texts_are_whole(strings)
  blocks.held_is_in_block(parts, strings.text_in(slot), span.start)
  blocks.held_is_whole(parts, strings.text_in(slot), span.start)
}

proof fn entries_cover_all(strings: Strings, parts: [List<u8>], index: Index) {
  require are_from(parts, strings.texts())
  require every slot in 0..strings.slot_count() {
    is_entry_for(strings, parts, slot, index.entry(slot))
  }

  claim blocks.is_block_for(parts, strings.texts())
}
