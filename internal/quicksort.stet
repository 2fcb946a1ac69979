// Sorts words in few of a constant's steps (STEPS.md), and in fewest if many of them tie. Words tie
// if they differ only in their `low_bits`.
//
// One pass sets aside all the words that tie with the pivot, so the work grows with the number of
// different keys.

// Lists up to this size are sorted by insertion.
const short_list = 16

// Only a long run of bad pivots takes this many passes over the average word.
const most_passes = 64

type Stretch { from: Size, to: Size }

// Room for the words that a pass moves out of the way.
type Scratch { ties: List<u64>, above: List<u64> }

spec fn Scratch.room(self) -> Int { min(@ties.size, @above.size) }

// It sorts any words, but is only quick if those that tie are already in order among themselves.
pub fn sort(edit words: [u64], low_bits: u64) {
  claim is_permutation(words, old words), every i in 1..words.size { words[i - 1] <= words[i] }
  claim never panics
  claim terminates

  if words.size <= short_list { return insertion_sort(edit words) }

  // Prompts with numbers in them often come in order, or in the opposite one.
  if is_in_order(words, ~u64(0)) { words.reverse() }
  if is_in_order(words, 0) { return }

  split(edit words, low_bits, most_passes * words.size)
  if not is_in_order(words, 0) { words.sort() }
}

// Says whether the words ascend once those bits are flipped. std's `is_sorted` takes more steps
// than a whole pass of the sort does (STEPS.md).
fn is_in_order(words: [u64], flipped: u64) -> Bool {
  claim result == every i in 1..words.size { words[i - 1] ^ flipped <= words[i] ^ flipped }
  claim never panics
  claim terminates

  var next = 1
  while next < words.size and words[next - 1] ^ flipped <= words[next] ^ flipped { next += 1 }
  next >= words.size
}

// Sorts the words, unless its passes would read more than `budget` of them in all. Those that tie
// may stay in the order they had.
fn split(edit words: [u64], low_bits: u64, budget: Int) {
  claim is_permutation(words, old words)
  claim never panics
  claim terminates

  var scratch = Scratch { ties: copy words, above: copy words }, left = budget
  var pending: List<Stretch> = [Stretch { from: 0, to: words.size }]
  while pending.pop() is some(Stretch { from, to }) {
    // A pass only moves words about within its own stretch.
    invariant is_permutation(words, old words), scratch.room() == words.size
    invariant every stretch in pending { stretch.from <= stretch.to <= words.size }
    decreases (max(left, 0), pending.size)

    if to - from <= short_list {
      insertion_sort(edit words[from..to])
    } else if to - from <= left {
      left -= to - from
      pivot = pivot_of(words[from..to], u64(left))
      (start, end) =
        partition(edit words[from..to], edit scratch, pivot & ~low_bits, pivot | low_bits)
      pending.push(Stretch { from, to: from + start })
      pending.push(Stretch { from: from + end, to })
    }
  }
}

// Returns the median of a word from each third. Their places move with the seed, so that they don't
// fall into step with a pattern in the words.
fn pivot_of(words: [u64], seed: u64) -> u64 {
  proved require words.size >= 3
  claim never panics

  third = words.size / 3
  at = Int((seed *% 0x9e37_79b9_7f4a_7c15).mul_high(u64(third)))
  (a, b, c) = (words[at], words[2 * third - 1 - at], words[2 * third + at / 2])
  max(min(a, b), min(max(a, b), c))
}

// Puts the words in least..=most between the lower and the higher ones, and returns where they
// start and end. Each of the three groups keeps its order.
fn partition(edit words: [u64], edit scratch: Scratch, least: u64, most: u64) -> (Size, Size) {
  proved require words.size <= scratch.room()
  claim is_permutation(words, old words), scratch.room() == (old scratch).room()
  claim result.0 <= result.1 <= words.size
  claim never panics

  edit ties = scratch.ties[..words.size]
  edit above = scratch.above[..words.size]
  var below_count = 0, tie_count = 0, above_count = 0
  for done in 0..words.size {
    invariant below_count + tie_count + above_count == done, words[done..] == (old words)[done..]
    invariant every word: u64 {
      words[..below_count].count_of(word)
          + ties[..tie_count].count_of(word)
          + above[..above_count].count_of(word)
        == (old words)[..done].count_of(word)
    }

    word = words[done]
    if word < least {
      words[below_count] = word
      below_count += 1
    } else if word > most {
      above[above_count] = word
      above_count += 1
    } else {
      ties[tie_count] = word
      tie_count += 1
    }
  }

  (from, to) = (below_count, below_count + tie_count)
  words[from..to].copy_from(ties[..tie_count])
  words[to..].copy_from(above[..above_count])
  (from, to)
}

fn insertion_sort(edit words: [u64]) {
  claim is_permutation(words, old words), every i in 1..words.size { words[i - 1] <= words[i] }
  claim never panics
  claim terminates

  for next in 1..words.size {
    word = words[next]
    var at = next
    while at > 0 and words[at - 1] > word {
      words[at] = words[at - 1]
      at -= 1
    }

    words[at] = word
  }
}
