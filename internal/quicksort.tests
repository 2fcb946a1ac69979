import random

const low_bits: u64 = 0xffff

// Gives each key its position in the low bits, so that those which tie are in order.
fn numbered(keys: [Int]) -> List<u64> {
  List.filled_by(keys.size, position => (u64(keys[position]) << 48) | u64(position))
}

type Pattern = rising | falling | sawtooth | organ_pipe | scattered

fn patterned(pattern: Pattern, size: Size, key_count: Size) -> List<u64> {
  var rng = random.new(size)
  numbered(List.filled_by(size, i => match pattern {
    :rising => i * key_count / size
    :falling => (size - 1 - i) * key_count / size
    :sawtooth => 12 * i % size * key_count / size
    :organ_pipe => min(i, size - i) * key_count / size
    :scattered => rng.below(key_count)
  }))
}

test "the quicksort agrees with std's, whichever bits are low" (words: List<u64>, mask: u64) {
  var sorted = copy words
  sort(edit sorted, mask)
  expect sorted == words.sorted()
}

test "the quicksort agrees with std's on patterns of few keys or many, even with ties out of order" {
  size = each(0, 1, short_list, short_list + 1, 1000)
  var words = patterned(each(Pattern.all), size, each(1, 11, 65_536))
  if each(false, true) { words.reverse() }
  wanted = words.sorted()
  sort(edit words, low_bits)
  expect words == wanted
}

// `sort` would hide a mistake here, and only be slower for it.
test "splitting leaves std's sort nothing to do if ties are in order" {
  var words = patterned(each(Pattern.all), each(short_list + 1, 5000), each(2, 11, 65_536))
  wanted = words.sorted()
  split(edit words, low_bits, most_passes * words.size)
  expect words == wanted
}

test "running out of budget loses no word" {
  var words = patterned(:scattered, 1000, 65_536)
  wanted = words.sorted()
  split(edit words, low_bits, each(0, 1000, 3000))
  expect words != wanted and words.sorted() == wanted
}
