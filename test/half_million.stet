// Builds tables of half a million made-up strings, checks them, and prints their times and savings.
import random
import tailtable { Builder, Table }

const string_count = 500_000
const language_count = 12

// The spec asks for "seconds". This leaves room for a slow machine and an unoptimized build, and
// anything quadratic would still miss it by far.
const time_limit = 20s

// Reading every prompt back takes milliseconds. Lookups that scanned the table would take minutes.
const lookups_time_limit = 5s

table Workload | title: Str {
  phrases      | "phrases"
  unrelated    | "nothing in common"
  identical    | "all the same"
  long_tail    | "one 200-byte tail"
  nested       | "each a tail of the next"
  strays       | "the same but for a few"
}

const words: List<Text> = [
  "insert", "coin", "card", "change", "sold out", "tea", "please", "wait", "café", "monnaie",
  "Münze", "wählen", "año", "obrigado", "reszta", "içecek", "монета", "спасибо", "硬貨", "ください",
  "谢谢", "동전", "شكرا", "🥤",
]

fn made_up(workload: Workload, position: Int, edit rng: random.Rng) -> Text {
  match workload {
    :phrases => List.filled_by(rng.below(9), _ => words[rng.below(words.size)]).join(" ")
    :unrelated => "{rng.next().hex(16)}{rng.next().hex(16)}"
    :identical => "Please insert a coin, or hold your card to the reader."
    :long_tail => "{position}:{"0123456789".repeat(20)}"
    :nested => "a".repeat(position % 500)
    // One string parts from the rest at every depth, so the sort can never skip ahead.
    :strays => if position < 120 { "b{"a".repeat(position)}" } else { "a".repeat(120) }
  }
}

fn table_of(texts: [Text], order: [Int]) -> Table {
  var builder = Builder(texts.size.ceil_div(language_count))
  for i in order {
    builder.add(i % language_count, i / language_count, texts[i])
  }

  builder.build()
}

// Finds the block's right size by another route, with std's sort on reversed copies.
fn room_needed(texts: [Text]) -> Int {
  reversed = texts.map(text => text.bytes.reversed()).sorted()
  var room = 0
  for i, text in reversed {
    if i + 1 == reversed.size or not reversed[i + 1].starts_with(text) { room += text.size }
  }

  room
}

// The plain version of the merge, which gives the block's exact bytes.
fn plain_block(texts: [Text]) -> Text {
  var block = ""
  for text in reverse texts.sorted_by(text => text.bytes.reversed()) {
    if not block.ends_with(text) { block.add(text) }
  }

  block
}

// The strings don't fill the last number's languages, so a few prompts are missing.
fn check_the_rest(prompts: Table, texts: [Text]) {
  slot_count = texts.size.round_up(language_count)
  for i in texts.size..slot_count {
    if prompts.get(i % language_count, i / language_count) is not none { panic("{i} appeared") }
  }

  report = prompts.report()
  text_bytes = texts.sum(text => text.size)
  if report.added != texts.size or report.missing != slot_count - texts.size {
    panic("the report miscounts the prompts")
  }

  if report.text_bytes != text_bytes or report.saved_bytes != text_bytes - prompts.block.size {
    panic("the report miscounts the bytes")
  }
}

fn run(workload: Workload) {
  var rng = random.new(1)
  texts = List.filled_by(string_count, position => made_up(workload, position, edit rng))
  var order = List.filled_by(string_count, i => i)

  started = Clock.monotonic()
  prompts = table_of(texts, order)
  built = Clock.monotonic()
  for i, text in texts {
    if prompts.get(i % language_count, i / language_count) != text { panic("string {i} changed") }
  }

  read_back = Clock.monotonic()
  Console.print("{workload.title}: built in {built - started}, read back in {read_back - built}")
  Console.print("  {prompts.report()}")

  if built - started > time_limit { panic("the build was too slow") }
  if read_back - built > lookups_time_limit { panic("the lookups were too slow") }
  if prompts.block.size != room_needed(texts) { panic("the block has the wrong size") }
  if prompts.block != plain_block(texts) { panic("the block isn't the plain version's") }
  check_the_rest(prompts, texts)
  rng.shuffle(edit order)
  if table_of(texts, order).block != prompts.block { panic("the order changed the block") }
}

fn main() {
  for workload in Workload.all { run(workload) }
}
