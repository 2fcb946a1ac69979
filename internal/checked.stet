// Checks on all cores that an index fits its block.
//
// The compiler carries no facts out of a parallel loop, except in the types of its results. So each
// job makes a `Checked`, whose `where` says what it found, and those are then joined.
import parallel
import ./index { Index, slots_per_page }

const most_jobs = 16

// Shows that the spans in slots from..to name whole characters of the block.
pub data Checked { block: Str, index: read Index, from: Size, to: Size }
  where to <= index.slot_count,
    every slot in from..to {
      if index.get(slot) is some(span) { span.fits(block) }
    }

pub spec fn spans_fit(block: Str, index: Index, from: Int, to: Int) -> Bool {
  every slot in from..to {
    if index.entry(slot) is some(span) { span.fits(block) }
  }
}

// Returns none if any span doesn't fit.
pub fn check(block: Str, index: Index) -> Checked? {
  claim (result is not none) == spans_fit(block, index, 0, index.slot_count)
  claim if result is some(whole) {
    whole.is_of(block, index) and whole.from == 0 and whole.to == index.slot_count
  }

  claim never panics
  claim terminates

  count = index.slot_count
  jobs = min(count / slots_per_page + 1, most_jobs)
  prove every job in 0..jobs + 1 { 0 <= count * job / jobs <= count } by { cases jobs }
  parts = parallel.filled_by(
    jobs,
    job => check_slots(block, index, count * job / jobs, count * (job + 1) / jobs),
  )

  var whole = Checked { block, index, from: 0, to: 0 }
  for job, part in parts {
    invariant whole.is_of(block, index), whole.from == 0, whole.to == count * job / jobs

    whole = whole.joined(try part)
  }

  whole
}

fn check_slots(block: Str, index: Index, from: Size, to: Size) -> Checked? {
  require to <= index.slot_count
  claim (result is not none) == spans_fit(block, index, from, to)
  claim if result is some(part) {
    part.is_of(block, index) and part.from == from and part.to == to
  }

  if all_fit(block, index, from, to) { Checked { block, index, from, to } } else { none }
}

fn all_fit(block: Str, index: Index, from: Size, to: Size) -> Bool {
  require to <= index.slot_count
  claim if result {
    every slot in from..to {
      if index.get(slot) is some(span) { span.fits(block) }
    }
  }

  claim result == spans_fit(block, index, from, to)

  for next in from..to {
    if index.get(next) is some(span) and not span.fits(block) { return false }
  }

  true
}

// Both sides are always the same memory, so native code doesn't have to read them.
pub inline fn Checked.is_of(self, block: Str, index: Index) -> Bool {
  @block == block and @index == index
}

fn Checked.joined(self, next: Checked) -> Checked {
  if not (next.is_of(@block, @index) and next.from == @to) { panic("the parts are in order") }
  Checked { block: @block, index: @index, from: @from, to: next.to }
}
