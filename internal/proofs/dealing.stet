// Why each string gets into one bucket, and the buckets are in order.
part of buckets

// Where a search has got to after some levels.
spec fn node_after(tree: [u64], key: u64, levels: Int) -> Int {
  require 0 <= levels <= most_levels
  decreases levels
  claim 1 << levels <= result < 2 << levels

  if levels == 0 { return 1 }
  node = node_after(tree, key, levels - 1)
  2 * node + Int((tree.get(node) else 0) < key)
}

spec fn bucket_for(tree: [u64], levels: Levels, key: u64) -> Int {
  claim 0 <= result < 1 << levels

  (2 << levels) - 1 - node_after(tree, key, levels)
}

// A vacant slot's home is past the last bucket.
spec fn home(strings: Strings, tree: [u64], levels: Levels, slot: Int) -> Int {
  opaque

  claim 0 <= result <= 1 << levels, (result < 1 << levels) == strings.is_filled(slot)

  if not strings.is_filled(slot) { return 1 << levels }
  bucket_for(tree, levels, last_key(strings.text_in(slot)))
}

// The filled offsets, from position `from` on, whose bucket is this one.
spec fn offsets_with(filled: [u16], buckets: [u16], bucket: Int, from: Int) -> List<Int> {
  require 0 <= from <= buckets.size, filled.size == buckets.size
  decreases buckets.size - from
  claim every offset in result {
    any at in from..buckets.size { filled[at] == offset and buckets[at] == bucket }
  }

  claim every at in from..buckets.size {
    if buckets[at] == bucket { result.has(filled[at]) }
  }

  claim if is_ascending(filled.map(offset => Int(offset))) { is_ascending(result) }

  if from == buckets.size { return [] }
  later = offsets_with(filled, buckets, bucket, from + 1)
  if buckets[from] == bucket { [Int(filled[from])] + later } else { later }
}

spec fn count_below(buckets: [u16], bucket: Int) -> Int {
  opaque

  claim 0 <= result <= buckets.size

  buckets.count(other => other < bucket)
}

spec fn count_in(buckets: [u16], bucket: Int, to: Int) -> Int {
  require 0 <= to <= buckets.size
  decreases to
  claim 0 <= result <= to

  if to == 0 {
    0
  } else {
    count_in(buckets, bucket, to - 1) + Int(buckets[to - 1] == bucket)
  }
}

// The page has each of its filled slots in that slot's own bucket, and has nothing else.
spec fn Page.is_dealt(self, strings: Strings, number: Int, tree: [u64], levels: Levels) -> Bool {
  opaque
  first = number * slots_per_page
  @has_buckets(1 << levels) and every bucket in 0..1 << levels {
    is_ascending(@held(bucket))
      and (every offset in @held(bucket) {
        0 <= offset < slots_per_page and home(strings, tree, levels, first + offset) == bucket
      })
      and every offset in 0..slots_per_page {
        if home(strings, tree, levels, first + offset) == bucket { @held(bucket).has(offset) }
      }
  }
}

proof fn counts_add_up(buckets: [u16], bucket: Int) {
  decreases buckets.size
  claim count_below(buckets, bucket + 1)
    == count_below(buckets, bucket) + count_in(buckets, bucket, buckets.size)
  claim count_below(buckets, 0) == 0
}

proof fn counts_grow(buckets: [u16], low: Int, high: Int) {
  require low <= high
  claim count_below(buckets, low) <= count_below(buckets, high)
}

// Any tree will do, since a larger key never turns left where a smaller one turns right.
proof fn searches_keep_order(tree: [u64], low: u64, high: u64, levels: Int) {
  require 0 <= levels <= most_levels, low <= high
  decreases levels
  claim node_after(tree, low, levels) <= node_after(tree, high, levels)

  if levels > 0 { searches_keep_order(tree, low, high, levels - 1) }
}

proof fn homes_keep_order(strings: Strings, tree: [u64], levels: Levels, a: Int, b: Int) {
  require home(strings, tree, levels, a) < home(strings, tree, levels, b) < 1 << levels
  claim in_order(strings.text_in(b), strings.text_in(a))

  (a_text, b_text) = (strings.text_in(a), strings.text_in(b))
  if in_order(a_text, b_text) {
    backwards.keys_follow_order(last_key(a_text), last_key(b_text), a_text, b_text)
    searches_keep_order(tree, last_key(a_text), last_key(b_text), levels)
  }
}

proof fn pages_are_dealt(strings: Strings, pages: [Page], tree: [u64], levels: Levels) {
  require pages.size == strings.slot_count().ceil_div(slots_per_page)
  require every number, page in pages { page.is_dealt(strings, number, tree, levels) }
  claim are_dealt(strings, pages, 1 << levels), are_in_order(strings, pages, 1 << levels)

  prove every number, page in pages { page.has_just_filled(strings, number, 1 << levels) } by {
    prove every offset in 0..slots_per_page {
      if strings.is_filled(number * slots_per_page + offset) {
        page.held(home(strings, tree, levels, number * slots_per_page + offset)).has(offset)
      }
    }
  }

  prove every bucket in 0..1 << levels {
    every slot in slots_of(pages, bucket) { home(strings, tree, levels, slot) == bucket }
  } by {
    slots_are_at_home(strings, pages, tree, levels, bucket)
  }

  prove every later in 0..1 << levels {
    every bucket in 0..later {
      every a in slots_of(pages, bucket) {
        every b in slots_of(pages, later) { in_order(strings.text_in(b), strings.text_in(a)) }
      }
    }
  } by {
    homes_keep_order(strings, tree, levels, a, b)
  }

  prove every bucket in 0..1 << levels { is_bucket(strings, pages, bucket) } by {
    slots_are_filled(strings, pages, 1 << levels, bucket)
  }
}

proof fn slots_are_at_home(
  strings: Strings,
  pages: [Page],
  tree: [u64],
  levels: Levels,
  bucket: Int,
) {
  require 0 <= bucket < 1 << levels
  require every number, page in pages { page.is_dealt(strings, number, tree, levels) }
  decreases pages.size
  claim every slot in slots_of(pages, bucket) { home(strings, tree, levels, slot) == bucket }

  if pages.size > 0 {
    slots_are_at_home(strings, pages[..pages.size - 1], tree, levels, bucket)
  }
}

proof fn slots_are_filled(strings: Strings, pages: [Page], count: Int, bucket: Int) {
  require 0 <= bucket < count,
    every number, page in pages { page.has_just_filled(strings, number, count) }
  decreases pages.size
  claim is_ascending(slots_of(pages, bucket)),
    slots_of(pages, bucket).size <= pages.size * slots_per_page
  claim every slot in slots_of(pages, bucket) {
    strings.is_filled(slot) and slot < pages.size * slots_per_page
  }

  claim every page in pages { page.has_buckets(count) }

  if pages.size > 0 {
    slots_are_filled(strings, pages[..pages.size - 1], count, bucket)
  }
}
