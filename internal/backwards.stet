// Sorts strings by their bytes read backwards.
//
// This is a radix sort that starts at the strings' ends. Each string's last seven bytes become an
// integer key, and strings whose keys tie are sorted again by the seven bytes before those. So a
// tail that many strings share is read once for each of them, and not once for each comparison.

const key_bytes = 7

// A key's low four bits count the bytes that it holds, or have this value if more come before them.
const continues = key_bytes + 1

// Runs up to this size are sorted by insertion, which needs no scratch memory.
const short_run = 24

type Item { key: Int, position: Size }

// The items in from..to, whose strings all have the same last `depth` bytes.
type Run { from: Size, to: Size, depth: Size }

// Returns the positions of the texts, in ascending order of their reversed bytes. If a text is the
// tail of any other, it's the tail of the one right after it.
pub fn sorted_positions(texts: [Str]) -> List<Size> {
  tested claim result.size == texts.size and Set.of(result).size == texts.size
  tested claim every i in 1..result.size {
    texts[result[i - 1]].bytes.reversed() <= texts[result[i]].bytes.reversed()
  }

  var items = List.filled_by(texts.size, position => Item { key: 0, position })

  // A list takes the place of recursion, which a long shared tail would make too deep.
  var pending: List<Run> = [Run { from: 0, to: items.size, depth: 0 }]
  while pending.pop() is some(run) {
    edit part = items[run.from..run.to]
    for edit item in part { item.key = key_at(texts[item.position].bytes, run.depth) }
    sort_by_key(edit part)
    push_ties(edit pending, items, run)
  }

  items.map(item => item.position)
}

// Returns a key for up to seven bytes, which end `depth` bytes before the text does. A
// little-endian load makes the last byte the most significant, so nothing has to be reversed. The
// count keeps a text that has run out apart from one that goes on with zero bytes.
fn key_at(text: [u8], depth: Size) -> Int {
  require depth <= text.size

  left = text.size - depth
  if left > key_bytes { return Int(text.load_le64(left - 8) >> 8) * 16 + continues }
  Int(text[..left].load_le64_padded() << (8 * (key_bytes - left))) * 16 + left
}

fn sort_by_key(edit items: [Item]) {
  if items.size > short_run {
    items.sort_by_int(item => item.key)
    return
  }

  for next in 1..items.size {
    item = items[next]
    var at = next
    while at > 0 and items[at - 1].key > item.key {
      items[at] = items[at - 1]
      at -= 1
    }

    items[at] = item
  }
}

// Adds each stretch of a sorted run whose order depends on bytes that its keys don't hold.
fn push_ties(edit pending: List<Run>, items: [Item], run: Run) {
  var from = run.from
  while from < run.to {
    key = items[from].key
    var to = from + 1
    while to < run.to and items[to].key == key { to += 1 }
    if to - from > 1 and key % 16 == continues {
      pending.push(Run { from, to, depth: run.depth + key_bytes })
    }

    from = to
  }
}
