// Deals strings into buckets by their last eight bytes. In descending order of reversed bytes, each
// bucket comes wholly before the next. So they can be sorted separately: on several cores, and with
// few enough strings at a time that they stay in a core's cache.
import parallel
import ./backwards { key_before, last_key }
import ./index { Span, most_pages, slots_per_page }
import ./strings { Strings, lookahead }
import ./tails { in_order }

part proofs/dealing

const slots_per_bucket = 4096
const samples_per_bucket = 8

// Every page has a bound for each bucket, so in a huge table the buckets grow instead of
// multiplying.
const most_levels = 10
pub const most_buckets = 1 << most_levels

const batch_size = 8

// There are `1 << levels` buckets.
pub type Levels = Int where 0 <= it <= most_levels

pub fn levels_for(slot_count: Size) -> Levels {
  min((slot_count / slots_per_bucket).bit_width(), most_levels)
}

// The filled slots of one page, as offsets from its first slot. They're in order of bucket, and
// then of slot.
pub type Page { offsets: List<u16>, bounds: List<u16> }

internal fn Page.offsets_in(self, bucket: Size) -> [u16] {
  proved require @has_buckets(bucket + 1)
  claim result.map(offset => Int(offset)) == @held(bucket),
    result.size == @held(bucket).size <= slots_per_page
  claim never panics

  @offsets[@bounds[bucket]..@bounds[bucket + 1]]
}

pub spec fn Page.has_buckets(self, count: Int) -> Bool {
  count < @bounds.size
    and @offsets.size <= slots_per_page
    and every bucket in 0..count { @bounds[bucket] <= @bounds[bucket + 1] <= @offsets.size }
}

// The offsets in a bucket, for claims.
pub spec fn Page.held(self, bucket: Int) -> List<Int> {
  opaque
  if not (0 <= bucket and @has_buckets(bucket + 1)) { return [] }
  @offsets[@bounds[bucket]..@bounds[bucket + 1]].map(offset => Int(offset))
}

// All of a bucket's slots, page after page.
pub spec fn slots_of(pages: [Page], bucket: Int) -> List<Int> {
  decreases pages.size

  last = pages.last() else return []
  slots_of(pages[..pages.size - 1], bucket)
    + last.held(bucket).map(offset => (pages.size - 1) * slots_per_page + offset)
}

pub spec fn is_ascending(numbers: [Int]) -> Bool {
  every j in 0..numbers.size {
    every i in 0..j { numbers[i] < numbers[j] }
  }
}

// The page's buckets have each of its filled slots, and no others.
pub spec fn Page.has_just_filled(self, strings: Strings, number: Int, count: Int) -> Bool {
  opaque
  first = number * slots_per_page
  @has_buckets(count)
    and (every bucket in 0..count {
      is_ascending(@held(bucket)) and every offset in @held(bucket) {
        0 <= offset < slots_per_page and strings.is_filled(first + offset)
      }
    })
    and every offset in 0..slots_per_page {
      if strings.is_filled(first + offset) {
        any bucket in 0..count { @held(bucket).has(offset) }
      }
    }
}

pub spec fn are_dealt(strings: Strings, pages: [Page], count: Int) -> Bool {
  pages.size == strings.slot_count().ceil_div(slots_per_page)
    and (every number, page in pages { page.has_just_filled(strings, number, count) })
    and every bucket in 0..count { is_bucket(strings, pages, bucket) }
}

// Every page has this bucket, whose slots are all filled and all different.
pub spec fn is_bucket(strings: Strings, pages: [Page], bucket: Int) -> Bool {
  opaque
  pages.size <= most_pages
    and (every page in pages { page.has_buckets(bucket + 1) })
    and is_ascending(slots_of(pages, bucket))
    and every slot in slots_of(pages, bucket) { strings.is_filled(slot) }
}

// Read backwards, no string comes after one that's in an earlier bucket.
pub spec fn are_in_order(strings: Strings, pages: [Page], count: Int) -> Bool {
  opaque
  every later in 0..count {
    every bucket in 0..later {
      every a in slots_of(pages, bucket) {
        every b in slots_of(pages, later) { in_order(strings.text_in(b), strings.text_in(a)) }
      }
    }
  }
}

pub fn deal(strings: Strings, levels: Levels) -> List<Page> {
  claim are_dealt(strings, result, 1 << levels), are_in_order(strings, result, 1 << levels)
  claim never panics
  claim terminates

  tree = search_tree(strings, levels)
  page_count = strings.slot_count().ceil_div(slots_per_page)
  pages = parallel.filled_by(page_count, page => deal_page(strings, page, tree, levels))
  proof pages_are_dealt(strings, pages, tree, levels)
  pages
}

inline fn key_of(strings: Strings, span: Span) -> u64 {
  proved require span.start + span.size <= strings.text.size
  claim result == last_key(span.text(strings.text))
  claim never panics

  key = key_before(strings.text, span.start + span.size, min(span.size, 8))
  proof backwards.last_key_is_unique(key, span.text(strings.text))
  key
}

// Chooses the keys that divide the buckets, from a sample. A poor choice only costs time. They form
// a binary tree whose root is at 1, and in which n's children are at 2n and 2n + 1.
fn search_tree(strings: Strings, levels: Levels) -> List<u64> {
  claim result.size == 1 << levels
  claim never panics

  var keys: List<u64> = [0]
  if levels > 0 and strings.slot_count() > 0 {
    for i in 0..samples_per_bucket << levels {
      // Steps of the golden ratio don't fall into step with any pattern of vacant slots.
      slot = Int((u64(i) *% 0x9e37_79b9_7f4a_7c15).mul_high(u64(strings.slot_count())))
      if strings.has(slot) {
        keys.push(key_of(strings, strings.span_at(strings.place(slot))))
      }
    }
  }

  keys.sort()
  var tree: List<u64> = [0]
  for level in 0..levels {
    for i in 0..1 << level { tree.push(keys[((2 * i + 1) * keys.size) >> (level + 1)]) }
  }

  tree
}

fn deal_page(strings: Strings, page: Size, tree: [u64], levels: Levels) -> Page {
  proved require tree.size == 1 << levels, page * slots_per_page < strings.slot_count()
  claim result.is_dealt(strings, page, tree, levels)
  claim never panics

  first_slot = page * slots_per_page
  slot_count = min(slots_per_page, strings.slot_count() - first_slot)

  // Most slots may be vacant, so those are set aside first (STEPS.md).
  filled = strings.filled_offsets(first_slot, slot_count)
  var buckets = List.filled(filled.size.round_up(batch_size), u16(0))
  for from in 0..filled.size by batch_size {
    invariant buckets.size == filled.size.round_up(batch_size), from % batch_size == 0
    invariant every i in 0..min(from, filled.size) {
      buckets[i] == home(strings, tree, levels, first_slot + filled[i])
    }

    var keys = [u64(0); batch_size]
    for i in from..min(from + batch_size, filled.size) {
      invariant every done in from..i {
        keys[done - from] == last_key(strings.text_in(first_slot + filled[done]))
      }

      if i + lookahead < filled.size { strings.prefetch_end(first_slot + filled[i + lookahead]) }
      keys[i - from] = key_of(strings, strings.span_at(strings.place(first_slot + filled[i])))
    }

    buckets[from..from + batch_size].copy_from(buckets_of(keys, tree, levels))
  }

  sort_offsets(filled, buckets[..filled.size], tree.size)
}

// This is a counting sort. Each bound starts at its bucket's end, and is counted down to its start.
// The one extra bound is the end of them all.
inline fn sort_offsets(filled: [u16], buckets: [u16], bucket_count: Size) -> Page {
  proved require filled.size == buckets.size <= slots_per_page,
    bucket_count <= most_buckets,
    every bucket in buckets { bucket < bucket_count }
  claim result.has_buckets(bucket_count)
  claim every bucket in 0..bucket_count {
    result.held(bucket) == offsets_with(filled, buckets, bucket, 0)
  }

  claim never panics

  prove every b in 0..bucket_count + 1 {
    count_below(buckets, b + 1) == count_below(buckets, b) + count_in(buckets, b, buckets.size)
  } by {
    counts_add_up(buckets, b)
  }

  proof counts_add_up(buckets, 0)

  var bounds = List.filled(bucket_count + 1, u16(0)), offsets = List.filled(buckets.size, u16(0))
  for done in 0..buckets.size {
    invariant bounds.size == bucket_count + 1,
      every b in 0..bucket_count + 1 { bounds[b] == count_in(buckets, b, done) }

    bounds[buckets[done]] += 1
  }

  for bucket in 1..bounds.size {
    invariant bounds.size == bucket_count + 1
    invariant every b in 0..bucket_count + 1 {
      bounds[b]
        == if b < bucket { count_below(buckets, b + 1) } else { count_in(buckets, b, buckets.size) }
    }

    bounds[bucket] += bounds[bucket - 1]
  }

  for at in reverse 0..buckets.size {
    invariant bounds.size == bucket_count + 1, offsets.size == buckets.size
    invariant every b in 0..bucket_count + 1 {
      bounds[b] == count_below(buckets, b) + count_in(buckets, b, at) <= count_below(buckets, b + 1)
    }

    invariant every b in 0..bucket_count + 1 {
      offsets[bounds[b]..count_below(buckets, b + 1)].map(held => Int(held))
        == offsets_with(filled, buckets, b, at)
    }

    bucket = buckets[at]
    spec (was, earlier) = (offsets, bounds)
    prove count_in(buckets, bucket, at + 1) == count_in(buckets, bucket, at) + 1
    bounds[bucket] -= 1
    offsets[bounds[bucket]] = filled[at]
    prove every b in 0..bucket_count + 1 {
      offsets[bounds[b]..count_below(buckets, b + 1)].map(held => Int(held))
        == offsets_with(filled, buckets, b, at)
    } by {
      end = count_below(buckets, b + 1)
      if b < bucket { counts_grow(buckets, b + 1, bucket) }
      if b > bucket { counts_grow(buckets, bucket + 1, b) }
      if b == bucket {
        prove offsets[bounds[b]..end] == [filled[at]] + was[earlier[b]..end]
      } else {
        prove offsets[bounds[b]..end] == was[earlier[b]..end]
      }
    }
  }

  Page { offsets, bounds }
}

// Runs several searches side by side, and without branches, so that none waits for its last step.
inline fn buckets_of(keys: [u64; batch_size], tree: [u64], levels: Levels) -> [u16; batch_size] {
  proved require tree.size == 1 << levels
  claim every k in 0..batch_size { result[k] == bucket_for(tree, levels, keys[k]) }
  claim never panics

  var nodes = [1; batch_size]
  for _level in 0..levels {
    invariant every k in 0..batch_size { nodes[k] == node_after(tree, keys[k], _level) }

    for k in 0..batch_size { nodes[k] = 2 * nodes[k] + Int(tree[nodes[k]] < keys[k]) }
  }

  var buckets = [u16(0); batch_size]
  for k in 0..batch_size { buckets[k] = u16(2 * tree.size - 1 - nodes[k]) }
  buckets
}
