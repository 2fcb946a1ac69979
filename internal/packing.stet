// Packs strings into a block and its index. Each bucket is sorted and merged into a plan for one
// piece of the block. Once every piece's size is known, the strings are copied straight to where
// they belong. All of that is shared among the cores.
import parallel
import ./blocks { holds_at, is_tight, joined, total_size }
import ./buckets {
  Levels, Page, are_dealt, are_in_order, is_ascending, is_bucket, most_buckets, slots_of,
}
import ./index { Format, Index, Span, most_pages, slots_in, slots_per_page, texts_at }
import ./limits { most_bytes, most_slots }
import ./merge { Merged, merge }
import ./strings { Place, Strings, texts_are_whole }
import ./tails { in_order }

part proofs/pieces, proofs/slots

// `parts` are the strings that the block is made of.
pub data Packed { block: Text, index: Index, parts: ProofOnly<List<List<u8>>> }

// One bucket's part of the block.
type Piece {
  kept: List<Place>,   // The strings that it's made of, in order.
  starts: List<Size>,  // Where each of the bucket's strings starts in it, in order of slot.
  size: Size,
  last_start: Size?,
  largest_size: Int?,
}

// A piece starts at `base` in the block. If it overlaps, its first string is a tail of the piece
// before it, and so is already there.
type Position { base: Size, overlaps: Bool, end: Size }

// The result doesn't depend on `levels`, or on the number of cores.
pub fn pack(strings: Strings, levels: Levels) -> Packed {
  claim blocks.is_block_for(result.parts, strings.texts()),
    result.block.bytes == joined(result.parts)
  claim result.index.format.slot_count == strings.slot_count()
  claim every slot in 0..strings.slot_count() {
    is_entry_for(strings, result.parts, slot, result.index.entry(slot))
  }

  claim never panics
  claim terminates

  pages = buckets.deal(strings, levels)
  pieces = parallel.filled_by(1 << levels, bucket => piece_of(strings, pages, bucket))
  positions = positions_of(strings, pieces, proof_only(pages))

  // A small table isn't worth starting a thread for.
  (block, index) = if levels == 0 {
    (block_of(strings, pieces, positions), index_of(strings, pages, pieces, positions))
  } else {
    parallel.both_complete(
      () => block_of(strings, pieces, positions),
      () => index_of(strings, pages, pieces, positions),
    )
  }

  proof entries_cover_all(strings, parts_of(strings, pieces, pieces.size), index)
  Packed { block, index, parts: proof_only(parts_of(strings, pieces, pieces.size)) }
}

fn piece_of(strings: Strings, pages: [Page], bucket: Size) -> Piece {
  proved require is_bucket(strings, pages, bucket)
  claim result.is_of(strings, slots_of(pages, bucket))
  claim never panics
  claim terminates

  proof unfold is_bucket(strings, pages, bucket)
  slots = slots_in_bucket(pages, bucket)
  proof slots_are_small(strings, slots)
  places = slots.map(slot => strings.place(slot))
  spans = places.map(place => {
    strings.prefetch(place)
    strings.span_at(place)
  })

  spec texts = texts_at(strings.text, spans)
  prove texts == slots.map(slot => strings.text_in(slot))
  Merged { kept, starts, size } = merge(strings.text, spans)
  spec parts = Merged { kept, starts, size }.parts(texts)
  prove every i, start in starts { start <= size } by {
    blocks.held_is_in_block(parts, texts[i], start)
  }

  // `max` and `max_by` would take several times the steps (STEPS.md).
  var last_start = 0, largest_size = -1
  for i in 0..spans.size {
    invariant 0 <= last_start <= size, -1 <= largest_size <= most_bytes
    invariant every done in 0..i {
      starts[done] <= last_start and spans[done].size <= largest_size
    }

    last_start = max(last_start, starts[i])
    largest_size = max(largest_size, spans[i].size)
  }

  piece = Piece {
    kept: kept.map(position => places[position]),
    last_start: if slots.is_empty() { none } else { last_start },
    starts,
    size,
    largest_size: if slots.is_empty() { none } else { largest_size },
  }

  prove strings.texts_at(piece.kept) == parts
  prove every k, part in parts { strings.text_in(slots[kept[k]]) == part }
  prove every i, slot in slots {
    strings.text_in(slot).size == spans[i].size <= (piece.largest_size else -1)
  }

  proof unfold piece.is_of(strings, slots)
  piece
}

inline fn slots_in_bucket(pages: [Page], bucket: Size) -> List<Size> {
  proved require pages.size <= most_pages, every page in pages { page.has_buckets(bucket + 1) }
  claim result == slots_of(pages, bucket)
  claim never panics

  var slots = List<Size>()
  slots.reserve(pages.sum(page => page.offsets_in(bucket).size))
  for number, page in pages {
    invariant slots == slots_of(pages[..number], bucket), slots.size <= number * slots_per_page

    // Looping by index takes fewer steps (STEPS.md).
    spec earlier = slots
    offsets = page.offsets_in(bucket)
    for done in 0..offsets.size {
      invariant slots
        == earlier + page.held(bucket)[..done].map(held => number * slots_per_page + held)

      slots.push(number * slots_per_page + offsets[done])
    }
  }

  slots
}

// Finishes the merge, for the neighbors that are in different buckets.
fn positions_of(strings: Strings, pieces: [Piece], pages: ProofOnly<List<Page>>) -> List<Position> {
  proved require are_pieces(strings, pages, pieces), are_in_order(strings, pages, pieces.size)
  claim are_placed(strings, pieces, result)
  claim are_from(parts_of(strings, pieces, pieces.size), strings.texts())
  claim never panics

  var positions = List<Position>(), end = 0, previous = Span { start: 0, size: 0 }
  positions.reserve(pieces.size)
  for bucket, piece in pieces {
    invariant positions.size == bucket, end == total_size(parts_of(strings, pieces, bucket))

    // The parts so far share all that they can, and the later buckets all sort below `previous`.
    invariant is_joined(strings, pages, pieces, bucket, previous.text(strings.text))

    proof piece_joins(strings, pages, pieces, bucket, previous.text(strings.text))
    var base = end
    if not piece.kept.is_empty() {
      first = strings.span_at(piece.kept[0])
      if previous.of(strings.text).ends_with(first.of(strings.text)) { base -= first.size }
      previous = strings.span_at(piece.kept[piece.kept.size - 1])
    }

    overlaps = base < end
    end = base + piece.size
    positions.push(Position { base, overlaps, end })
  }

  positions
}

fn block_of(strings: Strings, pieces: [Piece], positions: [Position]) -> Text {
  spec parts = parts_of(strings, pieces, pieces.size)

  proved require are_placed(strings, pieces, positions), are_from(parts, strings.texts())
  claim result.bytes == joined(parts)
  claim never panics
  claim terminates

  var bounds: List<Int> = [0]
  for done, position in positions {
    invariant bounds.size == done + 1,
      every i, bound in bounds { bound == total_size(parts_of(strings, pieces, i)) }

    bounds.push(position.end)
  }

  prove every bucket in 0..pieces.size { bounds[bucket] <= bounds[bucket + 1] } by {
    piece_adds(strings, pieces, positions, bucket)
  }

  prove every bucket in reverse 0..pieces.size + 1 { bounds[bucket] <= bounds[pieces.size] }
  var block = List.filled(bounds[positions.size], u8(0))
  parallel.parts(edit block, bounds, (bucket, edit part) => {
    invariant block[..bounds[bucket]] == joined(parts_of(strings, pieces, bucket))

    proof piece_adds(strings, pieces, positions, bucket)
    strings.copy_to(edit part, pieces[bucket].kept[Int(positions[bucket].overlaps)..])
  })

  prove block == joined(parts)
  proof texts_are_whole(strings)
  proof blocks.joined_is_utf8(parts)
  block.into_text() else panic("the block is made of whole strings")
}

fn index_of(strings: Strings, pages: [Page], pieces: [Piece], positions: [Position]) -> Index {
  spec parts = parts_of(strings, pieces, pieces.size)

  proved require are_pieces(strings, pages, pieces), are_placed(strings, pieces, positions)
  claim result.format.slot_count == strings.slot_count()
  claim every slot in 0..strings.slot_count() {
    is_entry_for(strings, parts, slot, result.entry(slot))
  }

  claim never panics
  claim terminates

  proof pieces_are_small(strings, pages, pieces)
  var last_start = 0
  for bucket, piece in pieces {
    invariant every done in 0..bucket {
      if pieces[done].last_start is some(start) { positions[done].base + start <= last_start }
    }

    if piece.last_start is some(start) {
      last_start = max(last_start, positions[bucket].base + start)
    }
  }

  earlier = earlier_counts(pages, pieces.size)
  largest_size = pieces.filter_map(piece => piece.largest_size).max()
  prove every piece in pieces { (piece.largest_size else -1) <= (largest_size else -1) }
  format = Format.new(strings.slot_count(), last_start, largest_size)

  var bytes = format.blank()
  page_bytes = format.page_bytes()
  if page_bytes > 0 {
    parallel.each_index(pages.size, page => {
      invariant every done in 0..page {
        is_written(strings, parts, format, format.page_of(bytes, done), done)
      }

      invariant every at in page * page_bytes..bytes.size { bytes[at] == 0 }

      spec was = bytes
      proof index.page_has_room(format, bytes, page)
      edit chunk = bytes.chunk_up_to(page, page_bytes)
      write_page(edit chunk, format, page, strings, pages, pieces, positions, earlier)
      prove is_written(strings, parts, format, format.page_of(bytes, page), page)
      prove every done in 0..page { format.page_of(bytes, done) == format.page_of(was, done) }
    })
  }

  prove every slot in 0..strings.slot_count() {
    is_entry_for(
      strings,
      parts,
      slot,
      format.entry(format.page_of(bytes, slot / slots_per_page), slot % slots_per_page),
    )
  } by {
    // An index with no bytes has only vacant slots.
    if page_bytes == 0 and strings.is_filled(slot) {
      filled_slot_is_reported(strings, pages, pieces, slot)
    }
  }

  Index.new(format, bytes)
}

// For each page and bucket, this counts the bucket's strings in the earlier pages.
fn earlier_counts(pages: [Page], bucket_count: Size) -> List<Size> {
  proved require 0 < bucket_count <= most_buckets, pages.size <= most_pages
  proved require every bucket in 0..bucket_count {
    slots_of(pages, bucket).size <= most_slots
      and every page in pages { page.has_buckets(bucket + 1) }
  }

  claim are_counts(result, pages, bucket_count), result.size == (pages.size + 1) * bucket_count
  claim never panics

  var earlier = List<Size>.filled(bucket_count, 0)

  for number, page in pages {
    invariant are_counts(earlier, pages, bucket_count), earlier.size == (number + 1) * bucket_count

    for bucket in 0..bucket_count {
      proof { page_is_in_bucket(pages, number, bucket) }

      earlier.push(earlier[earlier.size - bucket_count] + page.offsets_in(bucket).size)
    }
  }

  earlier
}

// Writes where in the block each of a page's strings is. The chunk is blank, so vacant slots need
// no work, however many there are.
fn write_page(
  edit chunk: [u8],
  format: Format,
  page: Size,
  strings: Strings,
  pages: [Page],
  pieces: [Piece],
  positions: [Position],
  earlier: [Size],
) {
  spec parts = parts_of(strings, pieces, pieces.size)
  spec is_blank = every byte in old chunk { byte == 0 }

  proved require are_pieces(strings, pages, pieces),
    are_placed(strings, pieces, positions),
    page < pages.size
  proved require are_counts(earlier, pages, pieces.size),
    earlier.size == (pages.size + 1) * pieces.size
  proved require format.fits_in(slots_in(page, strings.slot_count()), chunk.size)
  proved require every span: Span {
    if is_reported(pieces, positions, span.start, span.size) { format.has_room_for(span) }
  }

  claim if is_blank { is_written(strings, parts, format, chunk, page) }
  claim never panics
  claim terminates

  proof unfold pages[page].has_just_filled(strings, page, pieces.size)
  proof {
    if is_blank { index.blank_is_vacant(format, chunk) }
  }

  first_slot = page * slots_per_page
  for bucket in 0..pieces.size {
    invariant every at: Size {
      format.entry(chunk, at) == format.entry(old chunk, at)
        or is_entry_for(strings, parts, first_slot + at, format.entry(chunk, at))
    }

    invariant every done in 0..bucket {
      every offset in pages[page].held(done) {
        is_entry_for(strings, parts, first_slot + offset, format.entry(chunk, offset))
      }
    }

    spec (held, from) = (pages[page].held(bucket), count_before(pages, page, bucket))
    proof page_is_in_bucket(pages, page, bucket)

    offsets = pages[page].offsets_in(bucket)
    starts = pieces[bucket].starts[earlier[page * pieces.size + bucket]..]
    base = positions[bucket].base
    spec was = chunk
    for i in 0..offsets.size {
      invariant every at: Size {
        format.entry(chunk, at) == format.entry(was, at)
          or is_entry_for(strings, parts, first_slot + at, format.entry(chunk, at))
      }

      invariant every done in 0..i {
        is_entry_for(strings, parts, first_slot + held[done], format.entry(chunk, held[done]))
      }

      // `starts[i]` is about this very slot, and not some other in the bucket.
      prove slots_of(pages, bucket)[from + i] == first_slot + offsets[i]
      proof string_is_placed(strings, pages, pieces, positions, bucket, from + i)
      size = strings.span_at(strings.place(first_slot + offsets[i])).size
      format.write(edit chunk, offsets[i], Span { start: base + starts[i], size })
    }
  }
}
