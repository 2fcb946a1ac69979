// The words that claims use to compare strings from their ends. None of this is compiled.

// Returns the byte that has `depth` others after it, or -1 if the string is too short.
pub spec fn byte_back(text: [u8], depth: Int) -> Int {
  claim -1 <= result <= 255, (result >= 0) == (0 <= depth < text.size)

  if 0 <= depth < text.size { Int(text[text.size - 1 - depth]) } else { -1 }
}

// Counts the bytes that two strings share at their ends, given that they share `from` of them.
spec fn shared_from(a: [u8], b: [u8], from: Int) -> Int {
  require 0 <= from <= a.size, from <= b.size
  decreases a.size - from
  claim from <= result <= a.size, result <= b.size
  claim every depth in from..result { byte_back(a, depth) == byte_back(b, depth) }
  claim byte_back(a, result) != byte_back(b, result) or (result == a.size and result == b.size)

  if from == a.size or byte_back(a, from) != byte_back(b, from) { return from }
  shared_from(a, b, from + 1)
}

// The size of the longest tail that both strings have.
pub spec fn shared(a: [u8], b: [u8]) -> Int {
  opaque

  claim 0 <= result <= a.size, result <= b.size

  shared_from(a, b, 0)
}

// Read backwards, `a` comes no later than `b`.
pub spec fn in_order(a: [u8], b: [u8]) -> Bool {
  opaque
  byte_back(a, shared(a, b)) <= byte_back(b, shared(a, b))
}

// Read backwards, `a` comes before `b` and isn't its tail.
pub spec fn is_apart(a: [u8], b: [u8]) -> Bool {
  opaque
  in_order(a, b) and shared(a, b) < a.size
}

pub proof fn shared_is_first_difference(a: [u8], b: [u8]) {
  claim every depth in 0..shared(a, b) { byte_back(a, depth) == byte_back(b, depth) }
  claim byte_back(a, shared(a, b)) != byte_back(b, shared(a, b))
    or (shared(a, b) == a.size and shared(a, b) == b.size)
}

pub proof fn shared_is_symmetric(a: [u8], b: [u8]) { claim shared(a, b) == shared(b, a) }

pub proof fn shared_is_transitive(a: [u8], b: [u8], c: [u8]) {
  claim shared(a, c) >= min(shared(a, b), shared(b, c))
}

pub proof fn tail_is_all_shared(tail: [u8], text: [u8]) {
  claim text.ends_with(tail) == (shared(tail, text) == tail.size)
}

// Two strings in order are apart unless the first is a tail of the second.
pub proof fn is_tail_or_apart(a: [u8], b: [u8]) {
  claim in_order(a, b) == (b.ends_with(a) or is_apart(a, b))
  claim not (b.ends_with(a) and is_apart(a, b))
}

pub proof fn order_is_total(a: [u8], b: [u8]) {
  claim in_order(a, b) or in_order(b, a)
  claim if in_order(a, b) and in_order(b, a) { a == b }
}

// Whatever is apart from one string is apart from all later ones. That's why a merge only has to
// compare neighbors.
pub proof fn order_is_transitive(a: [u8], b: [u8], c: [u8]) {
  require in_order(a, b), in_order(b, c)
  claim in_order(a, c)
  claim if is_apart(a, b) { is_apart(a, c) }
}

// This is std's order, of the strings reversed.
pub proof fn order_is_of_reversed(a: [u8], b: [u8]) {
  require in_order(a, b)
  claim a.reversed() <= b.reversed()
}

// Strings that share `depth` bytes share any that both have just before those, too.
pub proof fn shares_more(a: [u8], b: [u8], depth: Int, more: [u8]) {
  require 0 <= depth <= shared(a, b)
  require a[..a.size - depth].ends_with(more), b[..b.size - depth].ends_with(more)
  claim shared(a, b) >= depth + more.size
}

// Only an empty string comes as early as an empty one.
pub proof fn nothing_is_first(text: [u8]) { claim in_order(text, []) == text.is_empty() }
