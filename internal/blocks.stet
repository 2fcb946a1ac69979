// The words that claims use for a block, which is a list of strings end to end. Those are its
// parts. None of this is compiled.
import ./tails { in_order, is_apart }

pub spec fn joined(parts: [List<u8>]) -> List<u8> {
  decreases parts.size
  claim result.size == total_size(parts)

  last = parts.last() else return []
  joined(parts[..parts.size - 1]) + last
}

pub spec fn total_size(texts: [List<u8>]) -> Int {
  claim result >= 0

  texts.sum(text => text.size)
}

pub spec fn last_part(parts: [List<u8>]) -> [u8] { parts.last() else [] }

// The parts are in descending order, and none is empty, repeats another or is the tail of another.
pub spec fn is_tight(parts: [List<u8>]) -> Bool {
  (every part in parts { part.size > 0 }) and every j in 0..parts.size {
    every i in 0..j { is_apart(parts[j], parts[i]) }
  }
}

// The parts are some of the strings, and have all of the others as their tails.
pub spec fn is_block_for(parts: [List<u8>], texts: [List<u8>]) -> Bool {
  is_tight(parts) and (every part in parts { texts.has(part) }) and every text in texts {
    text.is_empty() or any part in parts { part.ends_with(text) }
  }
}

// The string is at `start` in the block, where it ends the first `count` parts.
spec fn ends_parts(parts: [List<u8>], count: Int, text: [u8], start: Int) -> Bool {
  0 <= count <= parts.size
    and last_part(parts[..count]).ends_with(text)
    and total_size(parts[..count]) == start + text.size
}

// The string is at `start` in the block, as the tail of a part.
pub spec fn holds_at(parts: [List<u8>], text: [u8], start: Int) -> Bool {
  opaque
  any count in 0..parts.size + 1 { ends_parts(parts, count, text, start) }
}

// Counts the parts up to the one that holds the string.
spec fn holder(parts: [List<u8>], text: [u8], start: Int) -> Int {
  opaque

  require holds_at(parts, text, start)
  claim ends_parts(parts, result, text, start) by { unfold holds_at(parts, text, start) }

  range_list(0, parts.size + 1).find_where(count => ends_parts(parts, count, text, start)) else 0
}

pub proof fn tail_is_held(parts: [List<u8>], text: [u8]) {
  require last_part(parts).ends_with(text)
  claim holds_at(parts, text, total_size(parts) - text.size)
}

pub proof fn stays_held(parts: [List<u8>], more: [List<u8>], text: [u8], start: Int) {
  require holds_at(parts, text, start)
  claim holds_at(parts + more, text, start)
}

pub proof fn joins(parts: [List<u8>], more: [List<u8>]) {
  decreases more.size
  claim joined(parts + more) == joined(parts) + joined(more)

  if more.size > 0 { joins(parts, more[..more.size - 1]) }
}

// What's held can be read from the block.
pub proof fn held_is_in_block(parts: [List<u8>], text: [u8], start: Int) {
  require holds_at(parts, text, start)
  claim 0 <= start and start + text.size <= total_size(parts)
  claim joined(parts)[start..start + text.size] == text
  claim text.is_empty() or any part in parts { part.ends_with(text) }

  // The text ends the first few parts, and the block begins with those.
  count = holder(parts, text, start)
  joins(parts[..count], parts[count..])
}

// A string that doesn't end the one before it ends none of the earlier parts either.
pub proof fn stays_tight(parts: [List<u8>], more: [List<u8>]) {
  require is_tight(parts), is_tight(more)
  require parts.is_empty() or more.is_empty() or is_apart(more[0], last_part(parts))
  claim is_tight(parts + more)
}

// `next` comes after `previous`, which is a tail of the last part. If it's a tail of that, it's
// already in the block. Otherwise it can be the next part.
pub proof fn neighbor_decides(parts: [List<u8>], previous: [u8], next: [u8]) {
  require last_part(parts).ends_with(previous), parts.is_empty() or in_order(next, previous)
  claim if previous.ends_with(next) {
    last_part(parts).ends_with(next)
  } else {
    parts.is_empty() or is_apart(next, last_part(parts))
  }
}

// Different items of a list weigh no more than all of it.
pub proof fn some_weigh_less<T: Exact>(some_items: [T], all: [T], weight: fn(T) -> Int) {
  require some_items.all_distinct(item => item), every item in all { weight(item) >= 0 }
  require every item in some_items {
    any other in all { identical(other, item) }
  }

  decreases some_items.size
  claim some_items.sum(weight) <= all.sum(weight)

  if some_items.last() is some(last)
      and all.find_where(other => identical(other, last)) is some(at) {
    some_weigh_less(some_items[..some_items.size - 1], all.without(at), weight)
  }
}

// Counts the parts of `more` that aren't needed after `parts`, which can only be its first.
pub spec fn overlap(parts: [List<u8>], more: [List<u8>]) -> Int {
  Int(more.size > 0 and last_part(parts).ends_with(more[0]))
}

pub spec fn chained(parts: [List<u8>], more: [List<u8>]) -> List<List<u8>> {
  parts + more[overlap(parts, more)..]
}

// `previous` is the string that was merged last.
pub proof fn chain_is_tight(parts: [List<u8>], more: [List<u8>], previous: [u8]) {
  require is_tight(parts), is_tight(more), more.size > 0
  require last_part(parts).ends_with(previous), parts.is_empty() or in_order(more[0], previous)
  claim previous.ends_with(more[0]) == last_part(parts).ends_with(more[0])
  claim is_tight(chained(parts, more)), last_part(chained(parts, more)).ends_with(last_part(more))
  claim total_size(chained(parts, more))
    == total_size(parts) + total_size(more) - overlap(parts, more) * more[0].size

  stays_tight(parts, more[overlap(parts, more)..])
}

// What `more` holds is still held, as far from the end as it was.
pub proof fn chain_holds(parts: [List<u8>], more: [List<u8>], text: [u8], start: Int) {
  spec whole = chained(parts, more)

  require holds_at(more, text, start), more.is_empty() or start + text.size > 0

  claim holds_at(whole, text, total_size(whole) - total_size(more) + start)

  (count, skipped) = (holder(more, text, start), overlap(parts, more))
  prove whole[..parts.size + count - skipped] == parts + more[skipped..count]
  prove last_part(whole[..parts.size + count - skipped]).ends_with(text)
}

// Tight parts are all different, so they're no larger than the strings that they're taken from.
pub proof fn tight_is_small(parts: [List<u8>], texts: [List<u8>]) {
  require is_tight(parts), every part in parts { texts.has(part) }
  claim total_size(parts) <= total_size(texts)

  some_weigh_less(parts, texts, text => text.size)
}

pub proof fn joined_is_utf8(parts: [List<u8>]) {
  require every part in parts { is_utf8(part) }
  decreases parts.size
  claim is_utf8(joined(parts))

  if parts.last() is some(last) {
    joined_is_utf8(parts[..parts.size - 1])
    utf8_join(joined(parts[..parts.size - 1]), last)
  }
}

// A string that's held cuts none of the block's characters in two, even if it's empty.
pub proof fn held_is_whole(parts: [List<u8>], text: [u8], start: Int) {
  require holds_at(parts, text, start), is_utf8(text), every part in parts { is_utf8(part) }
  claim joined(parts).is_boundary(start) and joined(parts).is_boundary(start + text.size)

  count = holder(parts, text, start)
  held_is_in_block(parts, text, start)
  prove parts == parts[..count] + parts[count..]
  joins(parts[..count], parts[count..])
  joined_is_utf8(parts[count..])
  if text.size > 0 { prove joined(parts)[start] == text[0] }
}
