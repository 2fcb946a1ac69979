// Why the buckets' pieces make one block that holds every string.
part of packing

// The piece is made of these slots' strings, and holds each where `starts` says.
spec fn Piece.is_of(self, strings: Strings, slots: [Int]) -> Bool {
  opaque
  parts = strings.texts_at(@kept)
  (every place in @kept { strings.has_place(place) })
    and is_tight(parts)
    and (every part in parts {
      any slot in slots { strings.is_filled(slot) and strings.text_in(slot) == part }
    })
    and @size == total_size(parts)
    and @starts.size == slots.size
    and (@last_start else 0) <= @size
    and 0 <= (@largest_size else 0) <= 1 << 48
    and every i, slot in slots {
      holds_at(parts, strings.text_in(slot), @starts[i])
        and (parts.is_empty() or @starts[i] + strings.text_in(slot).size > 0)
        and @starts[i] <= (@last_start else -1)
        and strings.text_in(slot).size <= (@largest_size else -1)
    }
}

spec fn are_pieces(strings: Strings, pages: [Page], pieces: [Piece]) -> Bool {
  0 < pieces.size <= 1024
    and are_dealt(strings, pages, pieces.size)
    and every bucket, piece in pieces { piece.is_of(strings, slots_of(pages, bucket)) }
}

// Different slots have no more text than the builder does.
proof fn slots_are_small(strings: Strings, slots: [Int]) {
  require is_ascending(slots), every slot in slots { strings.is_filled(slot) }
  claim slots.size <= strings.slot_count()
  claim slots.sum(slot => strings.text_in(slot).size) <= strings.text.size

  texts_are_whole(strings)
  all = range_list(0, strings.slot_count())
  prove every slot in slots { all[slot] == slot }
  pigeonhole_in_range(slots, slot => slot, 0, strings.slot_count())
  blocks.some_weigh_less(slots, all, slot => strings.text_in(slot).size)
  prove all.map(slot => strings.text_in(slot)) == strings.texts()
}
