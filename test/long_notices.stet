// Times half a million long strings that are nearly all the same. One parts from the rest at every
// depth, so the sort can never skip ahead.
import tailtable { Builder }

const string_count = 500_000
const size = 1000

// This leaves room for a slow machine, and anything quadratic would still miss it by far.
const time_limit = 40s

const wanted_report = "500,000 added, 4 missing; bytes: 499,500,500 of text, 501,500 in the block, "
  + "498,999,000 saved, 1,812,515 in the index"

fn notice(n: Int) -> Text {
  if n < size { "b{"a".repeat(n)}" } else { "a".repeat(size) }
}

fn main() {
  var builder = Builder(41_667)
  for n in 0..string_count { builder.add(n % 12, n / 12, notice(n)) }

  started = Clock.monotonic()
  notices = builder.build()
  took = Clock.monotonic() - started
  Console.print("built in {took}: {notices.report()}")

  if took > time_limit { panic("the build was too slow") }
  if "{notices.report()}" != wanted_report { panic("the report is wrong") }
  for n in 0..string_count {
    if notices.get(n % 12, n / 12) != notice(n) { panic("string {n} changed") }
  }
}
