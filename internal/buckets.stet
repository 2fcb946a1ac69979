// Deals strings into buckets by their last eight bytes. In the order of reversed bytes, each bucket
// comes wholly before the next, so they can be sorted separately: on several cores, and with one
// bucket's strings small enough to stay in a core's cache.
import parallel
import ./backwards { key_before }
import ./index { Span, slots_per_page }
import ./strings { Strings }

const slots_per_bucket = 4096
const samples_per_bucket = 8

// Every page has a bound for each bucket, so in a huge table the buckets grow instead of
// multiplying.
const most_levels = 10

// How many strings ahead a loop asks for the memory that it will need.
pub const lookahead = 24

// There are `1 << levels` buckets.
pub type Levels = Int where 0 <= it <= most_levels

pub fn levels_for(slot_count: Size) -> Levels {
  min((slot_count / slots_per_bucket).bit_width(), most_levels)
}

// The filled slots of one page, as offsets from its first slot. They're in order of bucket, and
// then of slot.
pub type Page { offsets: List<u16>, bounds: List<u16> }

pub fn Page.offsets_in(self, bucket: Size) -> [u16] {
  @offsets[@bounds[bucket]..@bounds[bucket + 1]]
}

pub fn deal(strings: Strings, levels: Levels) -> List<Page> {
  least_keys = sampled_keys(strings, levels)
  page_count = strings.slot_count().ceil_div(slots_per_page)
  parallel.filled_by(page_count, page => deal_page(strings, page, least_keys, levels))
}

inline fn key_of(strings: Strings, span: Span) -> u64 {
  key_before(strings.text, span.start + span.size, min(span.size, 8))
}

// Chooses the key that each bucket starts at, from a sample. A poor choice only costs time.
fn sampled_keys(strings: Strings, levels: Levels) -> List<u64> {
  var keys: List<u64> = [0]
  if levels > 0 and strings.slot_count() > 0 {
    for i in 0..samples_per_bucket << levels {
      // Steps of the golden ratio don't fall into step with any pattern of vacant slots.
      slot = Int((u64(i) *% 0x9e37_79b9_7f4a_7c15).mul_high(u64(strings.slot_count())))
      if strings.span(slot) is some(span) { keys.push(key_of(strings, span)) }
    }
  }

  keys.sort()
  List.filled_by(1 << levels, bucket => keys[(bucket * keys.size) >> levels])
}

fn deal_page(strings: Strings, page: Size, least_keys: [u64], levels: Levels) -> Page {
  first_slot = page * slots_per_page
  slot_count = min(slots_per_page, strings.slot_count() - first_slot)

  // Vacant slots go in one more bucket, which is never read.
  vacant = least_keys.size
  var buckets = List.filled(slot_count, u16(vacant))
  for offset, edit bucket in buckets {
    strings.prefetch_end(first_slot + offset + lookahead)
    span = strings.span(first_slot + offset) else continue
    bucket = u16(bucket_of(key_of(strings, span), least_keys, levels))
  }

  // This is a counting sort. Each bound starts at its bucket's end, and is counted down to its
  // start.
  var bounds = List.filled(vacant + 1, u16(0)), offsets = List.filled(slot_count, u16(0))
  for bucket in buckets { bounds[bucket] += 1 }
  for bucket in 1..bounds.size { bounds[bucket] += bounds[bucket - 1] }
  for offset, bucket in reverse buckets {
    bounds[bucket] -= 1
    offsets[bounds[bucket]] = u16(offset)
  }

  Page { offsets, bounds }
}

// A binary search without branches, which would be mispredicted half the time.
inline fn bucket_of(key: u64, least_keys: [u64], levels: Levels) -> Int {
  var bucket = 0
  for level in reverse 0..levels {
    bucket |= Int(least_keys[bucket | (1 << level)] <= key) << level
  }

  bucket
}
