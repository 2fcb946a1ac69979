// Deals strings into buckets by their last eight bytes. In descending order of reversed bytes, each
// bucket comes wholly before the next. So they can be sorted separately: on several cores, and with
// few enough strings at a time that they stay in a core's cache.
import parallel
import ./backwards { key_before }
import ./index { Span, slots_per_page }
import ./strings { Strings, lookahead }

const slots_per_bucket = 4096
const samples_per_bucket = 8

// Every page has a bound for each bucket, so in a huge table the buckets grow instead of
// multiplying.
const most_levels = 10

const batch_size = 8

// No text has this key, since UTF-8 never uses the byte 0xff.
const vacant_key = u64.max_value()

// There are `1 << levels` buckets.
pub type Levels = Int where 0 <= it <= most_levels

pub fn levels_for(slot_count: Size) -> Levels {
  min((slot_count / slots_per_bucket).bit_width(), most_levels)
}

// The filled slots of one page, as offsets from its first slot. They're in order of bucket, and
// then of slot.
pub type Page { offsets: List<u16>, bounds: List<u16> }

pub fn Page.offsets_in(self, bucket: Size) -> [u16] {
  @offsets[@bounds[bucket]..@bounds[bucket + 1]]
}

pub fn deal(strings: Strings, levels: Levels) -> List<Page> {
  tree = search_tree(strings, levels)
  page_count = strings.slot_count().ceil_div(slots_per_page)
  parallel.filled_by(page_count, page => deal_page(strings, page, tree, levels))
}

inline fn key_of(strings: Strings, span: Span) -> u64 {
  key_before(strings.text, span.start + span.size, min(span.size, 8))
}

// Chooses the keys that divide the buckets, from a sample. A poor choice only costs time. They form
// a binary tree whose root is at 1, and in which n's children are at 2n and 2n + 1.
fn search_tree(strings: Strings, levels: Levels) -> List<u64> {
  var keys: List<u64> = [0]
  if levels > 0 and strings.slot_count() > 0 {
    for i in 0..samples_per_bucket << levels {
      // Steps of the golden ratio don't fall into step with any pattern of vacant slots.
      slot = Int((u64(i) *% 0x9e37_79b9_7f4a_7c15).mul_high(u64(strings.slot_count())))
      if strings.span(slot) is some(span) { keys.push(key_of(strings, span)) }
    }
  }

  keys.sort()
  var tree: List<u64> = [0]
  for level in 0..levels {
    for i in 0..1 << level { tree.push(keys[((2 * i + 1) * keys.size) >> (level + 1)]) }
  }

  tree
}

fn deal_page(strings: Strings, page: Size, tree: [u64], levels: Levels) -> Page {
  first_slot = page * slots_per_page
  slot_count = min(slots_per_page, strings.slot_count() - first_slot)

  // Vacant slots go in one more bucket, which is never read.
  vacant = tree.size
  var buckets = List.filled(slot_count.round_up(batch_size), u16(0))
  for from in 0..slot_count by batch_size {
    var keys = [vacant_key; batch_size]
    for k in 0..min(batch_size, slot_count - from) {
      strings.prefetch_end(first_slot + from + k + lookahead)
      if strings.span(first_slot + from + k) is some(span) { keys[k] = key_of(strings, span) }
    }

    buckets[from..from + batch_size].copy_from(buckets_of(keys, tree, levels))
  }

  // This is a counting sort. Each bound starts at its bucket's end, and is counted down to its
  // start.
  var bounds = List.filled(vacant + 1, u16(0)), offsets = List.filled(buckets.size, u16(0))
  for bucket in buckets { bounds[bucket] += 1 }
  for bucket in 1..bounds.size { bounds[bucket] += bounds[bucket - 1] }
  for offset, bucket in reverse buckets {
    bounds[bucket] -= 1
    offsets[bounds[bucket]] = u16(offset)
  }

  Page { offsets, bounds }
}

// Runs several searches side by side, and without branches, so that none waits for its last step.
inline fn buckets_of(keys: [u64; batch_size], tree: [u64], levels: Levels) -> [u16; batch_size] {
  var nodes = [1; batch_size]
  for _ in 0..levels {
    for k in 0..batch_size { nodes[k] = 2 * nodes[k] + Int(tree[nodes[k]] < keys[k]) }
  }

  var buckets = [u16(0); batch_size]
  for k in 0..batch_size {
    buckets[k] = u16(if keys[k] == vacant_key { tree.size } else { 2 * tree.size - 1 - nodes[k] })
  }

  buckets
}
