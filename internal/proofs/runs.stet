// Why sorting one run after another sorts all of the items. `texts` has the string at each
// position.
part of backwards

spec fn Scheme.text(self, texts: [List<u8>], item: u64) -> [u8] {
  texts.get(@position(item)) else []
}

spec fn Scheme.positions(self, items: [u64]) -> List<Int> { items.map(item => @position(item)) }

// Each item names a string, and only one that isn't empty continues.
spec fn Scheme.are_valid(self, texts: [List<u8>], items: [u64]) -> Bool {
  texts.size <= 1 << @position_bits and every item in items {
    @position(item) < texts.size and if @continues(item) { @text(texts, item).size > 0 }
  }
}

// The items' strings all have the same last `depth` bytes.
spec fn Scheme.agree(self, texts: [List<u8>], items: [u64], depth: Int) -> Bool {
  every x in items {
    every y in items { tails.shared(@text(texts, x), @text(texts, y)) >= depth }
  }
}

// `x` may stay before `y` for good.
spec fn Scheme.is_before(self, texts: [List<u8>], x: u64, y: u64) -> Bool {
  if @continues(x) {
    is_apart(@text(texts, x), @text(texts, y))
  } else {
    in_order(@text(texts, x), @text(texts, y))
  }
}

spec fn is_pending(runs: [Run], i: Int, j: Int) -> Bool {
  any run in runs { run.from <= i and j < run.to }
}

// The runs are in from..to and in order, and none overlaps another.
spec fn are_separate(runs: [Run], from: Int, to: Int) -> Bool {
  (every run in runs { from <= run.from <= run.to <= to }) and every later in 0..runs.size {
    every k in 0..later { runs[k].to <= runs[later].from < runs[later].to }
  }
}

// Every two items are in their final order, unless one run has both. `items` start at `base`.
spec fn Scheme.is_sorted_but_for(
  self,
  texts: [List<u8>],
  items: [u64],
  runs: [Run],
  base: Int,
) -> Bool {
  are_separate(runs, base, base + items.size)
    and (every run in runs {
      @agree(texts, items[run.from - base..run.to - base], run.depth)
    })
    and every j in 0..items.size {
      every i in 0..j {
        @is_before(texts, items[i], items[j]) or is_pending(runs, base + i, base + j)
      }
    }
}

// What the sort's loop keeps true. Since a run's items all continue, they're all apart from what
// comes after it, and so can be put in any order.
spec fn Scheme.is_under_way(self, texts: [List<u8>], items: [u64], pending: [Run]) -> Bool {
  opaque
  @are_valid(texts, items)
    and @is_sorted_but_for(texts, items, pending, 0)
    and every run in pending {
      run.to == items.size or every i in run.from..run.to { @continues(items[i]) }
    }
}

// `added` are the runs that are left to sort in `run`, whose items are `part`.
spec fn Scheme.is_split(self, texts: [List<u8>], part: [u64], added: [Run], run: Run) -> Bool {
  opaque
  @are_valid(texts, part)
    and @is_sorted_but_for(texts, part, added, run.from)
    and every inner in added {
      inner.from < inner.to
        and inner.depth > run.depth
        and every i in inner.from - run.from..inner.to - run.from { @continues(part[i]) }
    }
}

// The runs are the stretches of items that tie and continue.
spec fn Scheme.are_ties(self, part: [u64], added: [Run], run: Run, done: Int) -> Bool {
  are_separate(added, run.from, run.from + done)
    and done <= part.size
    and (every inner in added {
      inner.from < inner.to
        and inner.depth == run.depth + @key_bytes
        and @continues(part[inner.from - run.from])
        and @rank(part[inner.from - run.from]) == @rank(part[inner.to - 1 - run.from])
    })
    and every j in 0..part.size {
      every i in 0..min(j, done) {
        if @continues(part[i]) and @rank(part[i]) == @rank(part[j]) {
          is_pending(added, run.from + i, run.from + j)
        }
      }
    }
}

spec fn Scheme.are_ranked(self, items: [u64]) -> Bool {
  every j in 0..items.size {
    every i in 0..j { @rank(items[i]) <= @rank(items[j]) }
  }
}

spec fn Scheme.have_keys(self, texts: [List<u8>], items: [u64], depth: Int) -> Bool {
  every item in items { @encodes(item, @text(texts, item), depth) }
}

// The next run ends earlier than the last one did, or is deeper.
spec fn next_end(pending: [Run]) -> Int {
  if pending.last() is some(run) { run.to + 1 } else { 0 }
}

spec fn next_depth(pending: [Run]) -> Int { pending.last()?.depth else 0 }

proof fn start_is_under_way(scheme: Scheme, texts: [List<u8>], items: [u64], whole: Run) {
  require texts.size <= 1 << scheme.position_bits, items.size == texts.size
  require every i, item in items { item == i }
  require whole.from == 0, whole.to == items.size, whole.depth == 0
  claim scheme.is_under_way(texts, items, [whole])
  claim scheme.positions(items) == range_list(0, items.size)
}

proof fn next_run_is_ready(scheme: Scheme, texts: [List<u8>], items: [u64], rest: [Run], run: Run) {
  require scheme.is_under_way(texts, items, rest + [run])
  claim run.from <= run.to <= items.size
  claim scheme.are_valid(texts, items[run.from..run.to])
  claim scheme.agree(texts, items[run.from..run.to], run.depth)
  claim next_end(rest) <= run.to
}

proof fn same_positions(scheme: Scheme, new: [u64], old_items: [u64]) {
  require is_permutation(scheme.positions(new), scheme.positions(old_items))
  claim new.size == old_items.size
  claim every x in new {
    any y in old_items { scheme.position(x) == scheme.position(y) }
  }
}

// Keys that are in order leave only their ties to be sorted.
proof fn ties_are_left(scheme: Scheme, texts: [List<u8>], part: [u64], added: [Run], run: Run) {
  require scheme.are_valid(texts, part), scheme.agree(texts, part, run.depth)
  require scheme.have_keys(texts, part, run.depth), scheme.are_ranked(part)
  require scheme.are_ties(part, added, run, part.size)
  claim scheme.is_split(texts, part, added, run)

  prove every inner in added {
    every i in inner.from - run.from..inner.to - run.from {
      scheme.rank(part[i]) == scheme.rank(part[inner.from - run.from]) and scheme.continues(part[i])
    }
  }

  prove every inner in added {
    every i in inner.from - run.from..inner.to - run.from {
      every j in inner.from - run.from..inner.to - run.from {
        tails.shared(scheme.text(texts, part[i]), scheme.text(texts, part[j])) >= inner.depth
      }
    }
  } by {
    items_follow_order(
      scheme,
      part[i],
      part[j],
      scheme.text(texts, part[i]),
      scheme.text(texts, part[j]),
      run.depth,
    )
  }

  prove every j in 0..part.size {
    every i in 0..j {
      scheme.is_before(texts, part[i], part[j]) or is_pending(added, run.from + i, run.from + j)
    }
  } by {
    items_follow_order(
      scheme,
      part[i],
      part[j],
      scheme.text(texts, part[i]),
      scheme.text(texts, part[j]),
      run.depth,
    )
  }
}

proof fn split_is_under_way(
  scheme: Scheme,
  texts: [List<u8>],
  was: [u64],
  now: [u64],
  rest: [Run],
  added: [Run],
  run: Run,
) {
  require scheme.is_under_way(texts, was, rest + [run]), run.from <= run.to <= was.size
  require now.size == was.size,
    every i in 0..was.size { run.from <= i < run.to or now[i] == was[i] }
  require is_permutation(
    scheme.positions(now[run.from..run.to]),
    scheme.positions(was[run.from..run.to]),
  )
  require scheme.is_split(texts, now[run.from..run.to], added, run)
  claim scheme.is_under_way(texts, now, rest + added)
  claim is_permutation(scheme.positions(now), scheme.positions(was))

  (part, pending) = (now[run.from..run.to], rest + added)
  prove every k in 0..rest.size { (rest + [run])[k] == rest[k] and rest[k].to <= run.from }
  prove every i in run.from..run.to {
    any k in run.from..run.to { scheme.position(now[i]) == scheme.position(was[k]) }
  }

  prove scheme.are_valid(texts, now)

  prove every j in run.from..was.size {
    every i in 0..j {
      scheme.is_before(texts, was[i], was[j]) or (run.from <= i and j < run.to)
    }
  }

  prove every j in 0..now.size {
    every i in 0..j {
      scheme.is_before(texts, now[i], now[j]) or is_pending(pending, i, j)
    }
  } by {
    if j < run.from {
      prove scheme.is_before(texts, was[i], was[j]) or is_pending(rest, i, j)
    } else if run.from <= i < run.to <= j {
      prove every k in run.from..run.to {
        is_apart(scheme.text(texts, was[k]), scheme.text(texts, now[j]))
      }
    }
  }

  prove scheme.positions(now)
    == scheme.positions(was[..run.from]) + scheme.positions(part) + scheme.positions(was[run.to..])
  prove scheme.positions(was)
    == scheme.positions(was[..run.from])
      + scheme.positions(was[run.from..run.to])
      + scheme.positions(was[run.to..])
}

proof fn split_makes_progress(
  scheme: Scheme,
  texts: [List<u8>],
  part: [u64],
  added: [Run],
  run: Run,
  longest: Int,
) {
  require scheme.is_split(texts, part, added, run), part.size == run.to - run.from
  require every text in texts { text.size <= longest }
  claim every inner in added { inner.to <= run.to and run.depth < inner.depth <= longest }
}

proof fn end_is_sorted(scheme: Scheme, texts: [List<u8>], items: [u64]) {
  require scheme.is_under_way(texts, items, [])
  claim scheme.are_valid(texts, items)
  claim every j in 0..items.size {
    every i in 0..j {
      scheme.is_before(texts, items[i], items[j])
        and in_order(scheme.text(texts, items[i]), scheme.text(texts, items[j]))
    }
  }
}

proof fn agreement_is_kept(scheme: Scheme, texts: [List<u8>], now: [u64], was: [u64], depth: Int) {
  require is_permutation(scheme.positions(now), scheme.positions(was)),
    scheme.agree(texts, was, depth)
  claim scheme.agree(texts, now, depth)

  same_positions(scheme, now, was)
}

proof fn sorted_keys_are_ranked(
  scheme: Scheme,
  texts: [List<u8>],
  now: [u64],
  was: [u64],
  depth: Int,
) {
  require is_permutation(now, was), every i in 1..now.size { now[i - 1] <= now[i] }
  require scheme.are_valid(texts, was),
    scheme.agree(texts, was, depth),
    scheme.have_keys(texts, was, depth)
  claim scheme.are_valid(texts, now),
    scheme.agree(texts, now, depth),
    scheme.have_keys(texts, now, depth)
  claim scheme.are_ranked(now), is_permutation(scheme.positions(now), scheme.positions(was))

  prove every j in 0..now.size {
    every i in 0..j { now[i] <= now[j] }
  }

  prove every j in 0..now.size {
    every i in 0..j { scheme.rank(now[i]) <= scheme.rank(now[j]) }
  }
}

proof fn all_tie(scheme: Scheme, texts: [List<u8>], part: [u64], run: Run) {
  require scheme.agree(texts, part, run.depth), scheme.have_keys(texts, part, run.depth)
  require every item in part { scheme.rank(item) == scheme.rank(part[0]) }
  claim every item in part { scheme.continues(item) == scheme.continues(part[0]) }

  claim if part.size > 0 and scheme.continues(part[0]) {
    scheme.agree(texts, part, run.depth + scheme.key_bytes)
  }

  prove every x in part {
    every y in part {
      if scheme.continues(part[0]) {
        tails.shared(scheme.text(texts, x), scheme.text(texts, y)) >= run.depth + scheme.key_bytes
      }
    }
  } by {
    items_follow_order(scheme, x, y, scheme.text(texts, x), scheme.text(texts, y), run.depth)
  }
}

// The items in from..to tie, and the next one doesn't.
proof fn ties_grow(
  scheme: Scheme,
  part: [u64],
  was: [Run],
  now: [Run],
  run: Run,
  from: Int,
  to: Int,
) {
  require scheme.are_ranked(part),
    0 <= from < to <= part.size,
    scheme.are_ties(part, was, run, from)
  require scheme.rank(part[from]) == scheme.rank(part[to - 1])
  require to == part.size or scheme.rank(part[from]) != scheme.rank(part[to])
  require if to - from > 1 and scheme.continues(part[from]) {
    now.size == was.size + 1
      and was.is_prefix_of(now)
      and now[was.size].from == run.from + from
      and now[was.size].to == run.from + to
      and now[was.size].depth == run.depth + scheme.key_bytes
  } else {
    now == was
  }

  claim scheme.are_ties(part, now, run, to)
}
