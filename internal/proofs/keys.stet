// Why comparing keys compares strings.
part of backwards

// Returns the byte of a word that has `depth` others above it.
pub spec fn byte_down(word: u64, depth: Int) -> u8 {
  require 0 <= depth < 8

  byte_of(word, 7 - depth)
}

// The word's top `count` bytes are the string's, going back from `depth`, and then zeros.
pub spec fn spells(word: u64, count: Int, text: [u8], depth: Int) -> Bool {
  0 <= count <= 8
    and every k in 0..count { byte_down(word, k) == max(byte_back(text, depth + k), 0) }
}

// The key of a string's last eight bytes.
pub spec fn last_key(text: [u8]) -> u64 {
  opaque

  claim every k in 0..8 { byte_down(result, k) == max(byte_back(text, k), 0) } by { cases k }

  (key_byte(text, 0) <<% 56)
    | (key_byte(text, 1) <<% 48)
    | (key_byte(text, 2) <<% 40)
    | (key_byte(text, 3) <<% 32)
    | (key_byte(text, 4) <<% 24)
    | (key_byte(text, 5) <<% 16)
    | (key_byte(text, 6) <<% 8)
    | key_byte(text, 7)
}

spec fn key_byte(text: [u8], depth: Int) -> u64 { u64(u8(max(byte_back(text, depth), 0))) }

pub proof fn last_key_is_unique(word: u64, text: [u8]) {
  require spells(word, 8, text, 0)
  claim word == last_key(text)
}

proof fn top_bytes_agree(x: u64, y: u64, count: Int) {
  require 0 <= count <= 8
  decreases count
  claim (x & top_bytes[count] == y & top_bytes[count])
    == (every k in 0..count { byte_down(x, k) == byte_down(y, k) })

  if count > 0 {
    top_bytes_agree(x, y, count - 1)
    next_byte_decides(x, y, count - 1)
  }
}

proof fn next_byte_decides(x: u64, y: u64, count: Int) {
  require 0 <= count < 8

  spec agree = x & top_bytes[count] == y & top_bytes[count]
  claim (x & top_bytes[count + 1] == y & top_bytes[count + 1])
    == (agree and byte_down(x, count) == byte_down(y, count))

  claim if agree and byte_down(x, count) < byte_down(y, count) { x < y }
}

proof fn top_bytes_decide(x: u64, y: u64, count: Int) {
  require 0 <= count <= 8, every k in 0..count { byte_down(x, k) == byte_down(y, k) }
  claim if count == 8 { x == y } else if byte_down(x, count) < byte_down(y, count) { x < y }

  top_bytes_agree(x, y, count)
}

// The first byte at which two keys differ is in the order of their strings.
proof fn first_difference_follows_order(x: u64, y: u64, a: [u8], b: [u8], depth: Int, count: Int) {
  require spells(x, count, a, depth), spells(y, count, b, depth)
  require 0 <= depth <= tails.shared(a, b), in_order(a, b)
  decreases count
  claim x < y or every k in 0..count { byte_down(x, k) == byte_down(y, k) }

  if count > 0 {
    first_difference_follows_order(x, y, a, b, depth, count - 1)
    if not x < y { top_bytes_decide(x, y, count - 1) }
  }
}

// Keys of eight bytes are in the order of their strings, though different strings may tie.
pub proof fn keys_follow_order(x: u64, y: u64, a: [u8], b: [u8]) {
  require spells(x, 8, a, 0), spells(y, 8, b, 0), in_order(a, b)
  claim x <= y
}

spec fn Scheme.key(self, item: u64) -> Int {
  opaque
  Int(item >> (@position_bits + count_bits))
}

spec fn Scheme.count(self, item: u64) -> Int {
  opaque

  claim 0 <= result < 8

  Int((item >> @position_bits) % 8)
}

// All of an item that's above its position.
spec fn Scheme.rank(self, item: u64) -> Int { 8 * @key(item) + @count(item) }

// The item has the key and the count that the string has at this depth.
spec fn Scheme.encodes(self, item: u64, text: [u8], depth: Int) -> Bool {
  0 <= depth <= text.size
    and spells(item, @key_bytes, text, depth)
    and @count(item) == min(text.size - depth, @key_bytes + 1)
}

proof fn ranks_compare(scheme: Scheme, x: u64, y: u64) {
  claim if x <= y { scheme.rank(x) <= scheme.rank(y) }
  claim scheme.ties(x, y) == (scheme.rank(x) == scheme.rank(y))
  claim scheme.continues(x) == (scheme.count(x) > scheme.key_bytes)
}

proof fn keys_compare(scheme: Scheme, x: u64, y: u64) {
  claim (scheme.key(x) == scheme.key(y))
    == (every k in 0..scheme.key_bytes { byte_down(x, k) == byte_down(y, k) })
}

proof fn parts_read_back(scheme: Scheme, key: u64, count: u64, position: u64, item: u64) {
  require every k in scheme.key_bytes..8 { byte_down(key, k) == 0 }
  require count < 8, position < 1 << scheme.position_bits
  require item == key | (count <<% scheme.position_bits) | position
  claim scheme.position(item) == position
  claim scheme.count(item) == count
  claim every k in 0..scheme.key_bytes { byte_down(item, k) == byte_down(key, k) }
}

// Either two items tie and more bytes must decide, or their strings are in the items' order.
proof fn items_follow_order(scheme: Scheme, x: u64, y: u64, a: [u8], b: [u8], depth: Int) {
  require scheme.encodes(x, a, depth), scheme.encodes(y, b, depth)
  require depth <= tails.shared(a, b), scheme.rank(x) <= scheme.rank(y)
  claim if not scheme.continues(x) {
    in_order(a, b)
  } else if scheme.rank(x) == scheme.rank(y) {
    tails.shared(a, b) >= depth + scheme.key_bytes
  } else {
    is_apart(a, b)
  }

  ranks_compare(scheme, x, y)
  keys_compare(scheme, x, y)
  if scheme.key(x) != scheme.key(y) {
    if in_order(b, a) {
      first_difference_follows_order(y, x, b, a, depth, scheme.key_bytes)
    }
  }
}

proof fn bare_position(scheme: Scheme, item: u64) {
  require item < 1 << scheme.position_bits
  claim scheme.position(item) == item and not scheme.continues(item)
}

// The word has just these `count` bytes of the string.
spec fn is_key(word: u64, text: [u8], depth: Int, count: Int) -> Bool {
  spells(word, count, text, depth) and every k in count..8 { byte_down(word, k) == 0 }
}

// If both strings have all of a key's bytes, it needs no count.
proof fn full_keys_follow_order(x: u64, y: u64, a: [u8], b: [u8], depth: Int, count: Int) {
  require is_key(x, a, depth, count), is_key(y, b, depth, count)
  require 0 <= depth <= tails.shared(a, b), depth + count <= min(a.size, b.size)
  claim if x == y { tails.shared(a, b) >= depth + count } else if x < y { is_apart(a, b) }

  at = tails.shared(a, b) - depth
  if at < count {
    if in_order(b, a) { first_difference_follows_order(y, x, b, a, depth, count) }
  } else {
    top_bytes_decide(x, y, 8)
  }
}
