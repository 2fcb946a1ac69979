// Sorts strings by their bytes read backwards.
//
// This is a radix sort that starts at the strings' ends. Each string's last few bytes become an
// integer key, and strings whose keys tie are sorted again by the bytes before those. So a tail
// that many strings share is read once for each of them, and not once for each comparison.
//
// Those rounds can take more of a constant's steps than anything else. Read STEPS.md before you add
// to one.
import sorted/numbers
import ./index { Span, are_inside, texts_at }
import ./limits { most_bytes, most_slots }
import ./quicksort
import ./tails { byte_back, in_order, is_apart }

part proofs/keys, proofs/runs

// How a string is encoded as an item, which is a single u64 so that vector instructions can sort
// it. From the top, an item has a key of `key_bytes` bytes, a count, and the string's position. The
// count says how many of the key's bytes the string had, which keeps one that has run out apart
// from one that goes on with zero bytes. It is `key_bytes + 1` if more come before them.
type Scheme { key_bytes: Int where 1 <= it <= 6, position_bits: Int where 0 <= it <= 53 }
  claim @position_bits == 64 - count_bits - 8 * @key_bytes

const count_bits = 3

fn Scheme.new(item_count: Size) -> Scheme {
  proved require item_count <= most_slots
  claim item_count <= 1 << result.position_bits
  claim never panics

  key_bytes = min(6, (64 - count_bits - max(item_count - 1, 0).bit_width()) / 8)
  Scheme { key_bytes, position_bits: 64 - count_bits - 8 * key_bytes }
}

fn Scheme.position(self, item: u64) -> Size { Int(item & ((u64(1) << @position_bits) - 1)) }

fn Scheme.continues(self, item: u64) -> Bool {
  Int((item >> @position_bits) % (1 << count_bits)) > @key_bytes
}

fn Scheme.ties(self, item: u64, other: u64) -> Bool { (item ^ other) >> @position_bits == 0 }

// The items in from..to, whose strings all have the same last `depth` bytes.
type Run { from: Size, to: Size, depth: Size }

// `may_be_tail` is false if the sort saw enough of the string to tell it from all the others.
pub data Sorted { position: Size, may_be_tail: Bool }

// Returns the positions of the spans, in ascending order of their reversed bytes. If a string is
// the tail of any other, it's the tail of the one right after it.
internal fn sort(bytes: [u8], spans: [Span]) -> List<Sorted> {
  spec texts = texts_at(bytes, spans)

  // This spells out `are_inside`, for the reasons that `merge` gives.
  require every i in 0..spans.size { spans[i].end() <= bytes.size }
  claim is_permutation(result.map(item => item.position), range_list(0, spans.size))
  claim result.size == spans.size, every item in result { item.position < spans.size }
  claim every j in 0..result.size {
    every i in 0..j {
      in_order(texts[result[i].position], texts[result[j].position])
    }
  }

  claim every j in 0..result.size {
    every i in 0..j {
      result[i].may_be_tail or is_apart(texts[result[i].position], texts[result[j].position])
    }
  }

  claim every item in result { item.may_be_tail or texts[item.position].size > 0 }

  // The same order in std's words, so that a slip in tails.stet would show.
  claim every i in 1..result.size {
    texts[result[i - 1].position].reversed() <= texts[result[i].position].reversed()
  } by {
    tails.order_is_of_reversed(texts[result[i - 1].position], texts[result[i].position])
  }

  claim every i in 1..result.size {
    result[i - 1].may_be_tail
      or not texts[result[i].position].ends_with(texts[result[i - 1].position])
  } by {
    tails.is_tail_or_apart(texts[result[i - 1].position], texts[result[i].position])
  }

  claim never panics
  claim terminates

  scheme = Scheme.new(spans.size)
  var items = List.filled_by(spans.size, position => u64(position))

  // A list takes the place of recursion, which a long shared tail would make too deep.
  var pending: List<Run> = [Run { from: 0, to: items.size, depth: 0 }]
  proof start_is_under_way(scheme, texts, items, pending[0])
  while pending.pop() is some(run) {
    invariant scheme.is_under_way(texts, items, pending), items.size == spans.size
    invariant is_permutation(scheme.positions(items), range_list(0, spans.size))
    decreases (next_end(pending), max(bytes.size - next_depth(pending), 0))

    spec (was, rest) = (items, pending)
    proof next_run_is_ready(scheme, texts, was, rest, run)
    sort_run(edit items[run.from..run.to], edit pending, scheme, bytes, spans, run)
    proof split_is_under_way(scheme, texts, was, items, rest, pending[rest.size..], run)
    prove pending == rest + pending[rest.size..]
    proof split_makes_progress(
      scheme,
      texts,
      items[run.from..run.to],
      pending[rest.size..],
      run,
      bytes.size,
    )
  }

  proof end_is_sorted(scheme, texts, items)
  items.map(item => Sorted {
    position: scheme.position(item),
    may_be_tail: not scheme.continues(item),
  })
}

// Sorts a run's items by their next few bytes, and adds the runs that this leaves unsorted.
inline fn sort_run(
  edit items: [u64],
  edit pending: List<Run>,
  scheme: Scheme,
  bytes: [u8],
  spans: [Span],
  run: Run,
) {
  spec texts = texts_at(bytes, spans)

  proved require are_inside(bytes, spans), items.size == run.to - run.from
  proved require scheme.are_valid(texts, items), scheme.agree(texts, items, run.depth)
  claim is_permutation(scheme.positions(items), scheme.positions(old items))
  claim (old pending).is_prefix_of(pending)
  claim scheme.is_split(texts, items, pending[old pending.size..], run)
  claim never panics
  claim terminates

  if items.size == 2 {
    sort_pair(edit items, scheme, bytes, spans, run.depth)
    return
  }

  differ = set_keys(edit items, scheme, bytes, spans, run.depth)
  spec keyed = items
  prove scheme.positions(items) == scheme.positions(old items)
  proof agreement_is_kept(scheme, texts, items, old items, run.depth)
  if differ {
    sort_items(edit items, scheme)
    proof sorted_keys_are_ranked(scheme, texts, items, keyed, run.depth)
    prove if items.size > 0 { run.depth <= scheme.text(texts, items[0]).size <= bytes.size }
    push_ties(edit pending, items, scheme, run)

    // The sorted keys have settled every two items that don't tie.
    proof ties_are_left(scheme, texts, items, pending[old pending.size..], run)
  } else if items.size > 1 and scheme.continues(items[0]) {
    depth = run.depth + scheme.key_bytes
    proof all_tie(scheme, texts, items, run)
    deeper = Run { ..run, depth: depth + shared_bytes(items, scheme, bytes, spans, depth) }
    pending.push(deeper)
  } else {
    proof ties_are_left(scheme, texts, items, [], run)
  }
}

// A constant has no vectors, and gets the quicksort (STEPS.md). That's quick here, since a run's
// items come to it in order of position.
fn sort_items(edit items: [u64], scheme: Scheme) {
  claim is_permutation(items, old items), every i in 1..items.size { items[i - 1] <= items[i] }
  claim items == numbers.sorted_copy(old items)
  claim never panics
  claim terminates

  if has_vectors() {
    numbers.sort_u64s(edit items)
  } else {
    quicksort.sort(edit items, (u64(1) << scheme.position_bits) - 1)
    proof permutation_sorted(items, numbers.sorted_copy(old items), (a, b) => a < b)
  }
}

// Returns the `count` bytes before `end` as the top of a number, whose other bytes are zero. A
// little-endian load makes the last byte the most significant, so nothing has to be reversed.
internal inline fn key_before(bytes: [u8], end: Int, count: Int) -> u64 {
  proved require 0 <= count <= 8, count <= end <= bytes.size
  claim every k in 0..8 {
    byte_down(result, k) == if k < count { bytes[end - 1 - k] } else { 0 }
  }

  claim never panics

  if end < 8 { return first_word(bytes[..end]) & top_bytes[count] }
  bytes.load_le64(end - 8) & top_bytes[count]
}

const top_bytes: [u64; 9] = [
  0x0000_0000_0000_0000,
  0xff00_0000_0000_0000,
  0xffff_0000_0000_0000,
  0xffff_ff00_0000_0000,
  0xffff_ffff_0000_0000,
  0xffff_ffff_ff00_0000,
  0xffff_ffff_ffff_0000,
  0xffff_ffff_ffff_ff00,
  0xffff_ffff_ffff_ffff,
]

fn first_word(bytes: [u8]) -> u64 {
  proved require bytes.size < 8
  claim every k in 0..bytes.size { byte_down(result, k) == bytes[bytes.size - 1 - k] }

  bytes.load_le64_padded().rotate_right(8 * bytes.size)
}

// Gives each item the key that ends `depth` bytes before its string does. Returns false if they
// all tie.
fn set_keys(edit items: [u64], scheme: Scheme, bytes: [u8], spans: [Span], depth: Size) -> Bool {
  spec texts = texts_at(bytes, spans)

  proved require are_inside(bytes, spans)
  proved require scheme.are_valid(texts, items), scheme.agree(texts, items, depth)
  claim every i, item in items { scheme.position(item) == scheme.position((old items)[i]) }
  claim scheme.have_keys(texts, items, depth), scheme.are_valid(texts, items)
  claim result or every item in items { scheme.rank(item) == scheme.rank(items[0]) }
  claim never panics

  // Looping by index takes fewer steps (STEPS.md).
  var in_any: u64 = 0, in_all = u64.max_value()
  for done in 0..items.size {
    invariant every i in 0..done { in_all <= items[i] <= in_any }

    position = scheme.position(items[done])
    span = spans[position]
    left = span.size - depth
    prove texts[position] == span.text(bytes), left >= 0
    key = key_before(bytes, span.start + left, min(left, scheme.key_bytes))
    count = u64(min(left, scheme.key_bytes + 1))
    item = key | (count << scheme.position_bits) | u64(position)
    proof parts_read_back(scheme, key, count, u64(position), item)
    prove scheme.encodes(item, span.text(bytes), depth)
    items[done] = item
    in_any |= item
    in_all &= item
  }

  prove every item in items {
    scheme.rank(in_all) <= scheme.rank(item) <= scheme.rank(in_any)
  } by {
    ranks_compare(scheme, in_all, item)
    ranks_compare(scheme, item, in_any)
  }

  proof ranks_compare(scheme, in_any, in_all)
  not scheme.ties(in_any, in_all)
}

// Adds each stretch of a sorted run whose order depends on bytes that its keys don't hold.
fn push_ties(edit pending: List<Run>, items: [u64], scheme: Scheme, run: Run) {
  proved require items.size == run.to - run.from, scheme.are_ranked(items)
  proved require items.is_empty() or run.depth <= most_bytes
  claim (old pending).is_prefix_of(pending)
  claim scheme.are_ties(items, pending[old pending.size..], run, items.size)
  claim never panics
  claim terminates

  prove every x in items {
    every y in items {
      scheme.ties(x, y) == (scheme.rank(x) == scheme.rank(y))
        and if scheme.ties(x, y) { scheme.continues(x) == scheme.continues(y) }
    }
  } by {
    ranks_compare(scheme, x, y)
    ranks_compare(scheme, y, x)
  }

  spec var added = List<Run>()
  var next = 1
  while next < items.size {
    invariant 1 <= next <= items.size + 1, pending == old pending + added
    invariant scheme.are_ties(items, added, run, next - 1)

    // This writes out `scheme.ties`, since a call for each item would cost steps (STEPS.md).
    from = next - 1
    while next < items.size and (items[from] ^ items[next]) >> scheme.position_bits == 0 {
      invariant from < next <= items.size, scheme.rank(items[from]) == scheme.rank(items[next - 1])

      next += 1
    }

    spec earlier = added
    if next - from > 1 and scheme.continues(items[from]) {
      pending.push(Run {
        from: run.from + from,
        to: run.from + next,
        depth: run.depth + scheme.key_bytes,
      })

      spec added += [pending[pending.size - 1]]
    }

    proof ties_grow(scheme, items, earlier, added, run, from, next)
    next += 1
  }

  prove pending[old pending.size..] == added
}

// A search for shared bytes is wasted if the last string has none, so each one only goes this far.
const shared_step = 256

// Counts the further bytes that all of the strings share, which the sort can then skip.
fn shared_bytes(items: [u64], scheme: Scheme, bytes: [u8], spans: [Span], depth: Size) -> Size {
  spec texts = texts_at(bytes, spans)

  proved require are_inside(bytes, spans), items.size > 0
  proved require scheme.are_valid(texts, items), scheme.agree(texts, items, depth)
  claim scheme.agree(texts, items, depth + result), depth + result <= bytes.size
  claim never panics

  prove every item in items {
    scheme.text(texts, item) == spans[scheme.position(item)].text(bytes)
      and scheme.text(texts, item).size >= depth
  }

  first = spans[scheme.position(items[0])]
  var common = first.of(bytes)[..first.size - depth].last_items(shared_step)
  for done, item in items[1..] {
    invariant first.text(bytes)[..first.size - depth].ends_with(common)
    invariant every i in 0..done + 1 {
      tails.shared(first.text(bytes), scheme.text(texts, items[i])) >= depth + common.size
    }

    if common.is_empty() { break }
    span = spans[scheme.position(item)]
    rest = span.of(bytes)[..span.size - depth]
    if not rest.ends_with(common) { common = common.common_suffix(rest) }
  }

  prove every x in items {
    every y in items {
      tails.shared(scheme.text(texts, x), scheme.text(texts, y)) >= depth + common.size
    }
  } by {
    tails.shared_is_symmetric(first.text(bytes), scheme.text(texts, x))
    tails.shared_is_transitive(scheme.text(texts, x), first.text(bytes), scheme.text(texts, y))
  }

  common.size
}

// Two strings are quicker to compare directly. If one of them runs out, both lose their keys, which
// leaves them marked as possible tails.
fn sort_pair(edit items: [u64], scheme: Scheme, bytes: [u8], spans: [Span], depth: Size) {
  spec texts = texts_at(bytes, spans)

  require items.size == 2
  proved require are_inside(bytes, spans)
  proved require scheme.are_valid(texts, items), scheme.agree(texts, items, depth)
  claim is_permutation(scheme.positions(items), scheme.positions(old items))
  claim scheme.are_valid(texts, items), scheme.is_before(texts, items[0], items[1])
  claim never panics

  (a, b) = (spans[scheme.position(items[0])], spans[scheme.position(items[1])])
  shorter = min(a.size, b.size)
  spec (a_text, b_text) = (a.text(bytes), b.text(bytes))
  prove a_text == scheme.text(texts, items[0]), b_text == scheme.text(texts, items[1])
  proof {
    tails.shared_is_symmetric(a_text, b_text)
    tails.is_tail_or_apart(a_text, b_text)
    tails.is_tail_or_apart(b_text, a_text)
    tails.tail_is_all_shared(a_text, b_text)
    tails.tail_is_all_shared(b_text, a_text)
  }

  for at in depth..shorter by 8 {
    invariant items == old items, tails.shared(a_text, b_text) >= min(at, shorter)

    count = min(shorter - at, 8)
    a_key = key_before(bytes, a.start + a.size - at, count)
    b_key = key_before(bytes, b.start + b.size - at, count)
    proof full_keys_follow_order(a_key, b_key, a_text, b_text, at, count)
    proof full_keys_follow_order(b_key, a_key, b_text, a_text, at, count)
    if a_key != b_key {
      items.swap(0, Int(a_key > b_key))
      proof permutation_map(items, old items, item => scheme.position(item))
      return
    }
  }

  items.swap(0, Int(a.size > b.size))
  spec swapped = items
  proof permutation_map(items, old items, item => scheme.position(item))
  proof bare_position(scheme, u64(scheme.position(items[0])))
  proof bare_position(scheme, u64(scheme.position(items[1])))
  for edit item in items { item = u64(scheme.position(item)) }
  prove scheme.positions(items) == scheme.positions(swapped)
}
