// image.tests uses the helpers at the top of this file too.
import random
import ./internal/samples { Sample, crowd, plainly_merged, room_needed }

data Prompt { language: Int, number: Int, text: Text }

fn table_of(prompts: [Prompt], prompt_count: Size, language_count: Size = 12) -> Table {
  var builder = Builder(prompt_count, language_count)
  for prompt in prompts { builder.add(prompt.language, prompt.number, prompt.text) }
  builder.build()
}

// Deals the texts out to the twelve languages in turn.
fn dealt(texts: [Text]) -> List<Prompt> {
  List.filled_by(texts.size, i => Prompt { language: i % 12, number: i / 12, text: texts[i] })
}

// The set that each operator starts from. Language 1 has no third prompt.
fn standard() -> Builder {
  var builder = Builder(3, 2)
  for number, text in ["tea", "pay by card", "sold out"] { builder.add(0, number, text) }
  for number, text in ["thé", "payez par carte"] { builder.add(1, number, text) }
  builder
}

const standard_report =
  "5 added, 1 missing; bytes: 41 of text, 41 in the block, 0 saved, 9 in the index"

// One language's three prompts, with a dash for one that's missing.
fn listed(prompts: Table, language: Int) -> Text {
  List<Text>.filled_by(3, number => prompts.get(language, number) else "-").join("|")
}

fn refusal_from(action: fn() fails Refused | ChangeRefused) -> Text {
  action() catch refused { return "{refused}" }
  "accepted"
}

test "a tail is stored inside the prompt that ends with it, even in another language" {
  var builder = Builder(2)
  builder.add(0, 0, "café")
  builder.add(11, 1, "Choisissez un café")
  prompts = builder.build()
  expect prompts.block == "Choisissez un café"
  expect prompts.get(0, 0) == "café" and prompts.get(11, 1) == "Choisissez un café"
}

test "an empty prompt isn't a missing one" {
  prompts = table_of([Prompt { language: 3, number: 1, text: "" }], 2)
  expect prompts.get(3, 1) == ""
  expect prompts.get(3, 0) is none and prompts.get(0, 1) is none
}

test "neither case nor the spelling of an accent is folded" {
  var builder = Builder(4, 1)
  texts = ["iced tea", "Tea", "caf\u{e9}", "cafe\u{301}"]
  for number, text in texts { builder.add(0, number, text) }
  prompts = builder.build()
  for number, text in texts { expect prompts.get(0, number) == text }
  expect "{prompts.report()}"
    == "4 added, 0 missing; bytes: 22 of text, 22 in the block, 0 saved, 5 in the index"
  expect refusal_from(() => builder.add(0, 2, texts[3]))
    == "can't add prompt 2 in language 0: it already has a different text"
}

test "a table may have no prompts, or no languages" {
  prompts = Builder(each(0, 5), each(0, 12)).build()
  expect prompts.block == "" and prompts.get(0, 0) is none
}

test "a language or number that's out of range never finds a neighbor's prompt" {
  prompts = table_of(dealt(List<Text>.filled(144, "tea")), 12)
  outside = each(Int.min_value(), -1, 12, Int.max_value())
  expect prompts.get(outside, 1) is none and prompts.get(1, outside) is none
}

test "a refusal names the prompt and the reason" {
  var builder = Builder(3)
  builder.add(1, 2, "tea")
  expect builder.add(12, 0, "x") fails Refused {
    language: 12,
    number: 0,
    reason: :unknown_language,
  }

  expect builder.add(0, 3, "x") fails Refused { language: 0, number: 3, reason: :unknown_number }
  expect builder.add(1, 2, "x") fails Refused { language: 1, number: 2, reason: :has_other_text }
  expect "{Refused { language: 1, number: 2, reason: :has_other_text }}"
    == "can't add prompt 2 in language 1: it already has a different text"
}

test "a prompt that isn't added is given the first reason, and changes nothing" {
  var builder = standard()
  expect refusal_from(() => builder.add(2, 3, "x"))
    == "can't add prompt 3 in language 2: the table has no such language"
  expect refusal_from(() => builder.add(1, -1, "x"))
    == "can't add prompt -1 in language 1: the table has no such number"
  expect refusal_from(() => builder.add(0, 0, ""))
    == "can't add prompt 0 in language 0: it already has a different text"
  expect "{builder.build().report()}" == standard_report
}

test "a table isn't changed by what's added after it was built" {
  var builder = Builder(2)
  builder.add(0, 0, "tea")
  first = builder.build()
  builder.add(0, 1, "iced tea")
  expect first.block == "tea" and first.get(0, 1) is none
  expect builder.build().block == "iced tea"
}

test "the report counts duplicates and tails as saved, but not a prompt that was added twice" {
  added = dealt(["iced tea", "tea", "tea", "", "thé"])

  // Starts go up to 12 and sizes up to 8, so each of the 24 entries takes 4 + 4 bits.
  expect "{table_of(added + added, 2).report()}"
    == "5 added, 19 missing; bytes: 18 of text, 12 in the block, 6 saved, 24 in the index"
}

// With so few values, steps often name the same prompt, or one just outside the table.
type Near = Int where -1 <= it <= 3
data Step { language: Near, number: Near, sample: Sample }

test "adding behaves like a Map that keeps each prompt's first text" (steps: List<Step>) {
  var builder = Builder(3, 2), model = Map<(Int, Int), Text>()
  for step in steps {
    key: (Int, Int) = (step.language, step.number)
    text = step.sample.text()
    is_inside = 0 <= step.language < 2 and 0 <= step.number < 3
    if is_inside and not model.has(key) { model[key] = text }
    if model.get(key) == text {
      builder.add(step.language, step.number, text)
    } else {
      expect builder.add(step.language, step.number, text) fails Refused { .. }
    }
  }

  prompts = builder.build()
  report = prompts.report()
  expect prompts.block.size == room_needed(model.values())
  expect report.added == model.size and report.missing == 6 - model.size
  expect report.saved_bytes == model.values().sum(text => text.size) - prompts.block.size
  for language in -1..=3 {
    for number in -1..=3 {
      expect prompts.get(language, number) == model.get((language, number))
    }
  }
}

test "every prompt of a full table comes back byte for byte" {
  added = dealt(crowd(each(1, 2, 3), 12 * 200))
  prompts = table_of(added, 200)
  for prompt in added {
    expect prompts.get(prompt.language, prompt.number) == prompt.text[..]
  }
}

// Compares every slot of a table, and all of its report, with what the prompts alone say.
fn expect_just(added: [Prompt], prompt_count: Size) {
  prompts = table_of(added, prompt_count)
  model = Map.of(added, prompt => ((prompt.language, prompt.number), prompt.text))
  for language in -1..=12 {
    for number in -1..=prompt_count {
      expect prompts.get(language, number) == model.get((language, number))
    }
  }

  texts = model.values()
  (block, starts) = plainly_merged(texts)
  text_bytes = texts.sum(text => text.size)
  start_bits = (starts.max() else 0).bit_width()
  size_bits = (texts.map(text => text.size + 1).max() else 0).bit_width()
  expect prompts.block == block
  expect prompts.report() == Report {
    added: model.size,
    missing: 12 * prompt_count - model.size,
    text_bytes,
    block_bytes: room_needed(texts),
    saved_bytes: text_bytes - room_needed(texts),
    index_bytes: (12 * prompt_count * (start_bits + size_bits)).ceil_div(8),
  }
}

// The most numbers for one bucket, the fewest for two, a second page of 8 slots, and three pages.
const prompt_counts = [341, 342, 1366, 3000]

test "missing prompts and the report are right on several buckets and pages" {
  prompt_count = prompt_counts[each(0..prompt_counts.size)]
  texts = crowd(prompt_count, 500)
  added = List.filled_by(texts.size, i => {
    slot = i * (12 * prompt_count - 1) / (texts.size - 1)
    Prompt { language: slot / prompt_count, number: slot % prompt_count, text: texts[i] }
  })

  expect_just(added, prompt_count)
}

test "missing prompts and the report are right if nearly every bucket is empty" {
  last = Prompt { language: 11, number: 2999, text: each("", "thé") }
  expect_just(each([], [last], [last, Prompt { language: 0, number: 0, text: "é" }]), 3000)
}

test "the order of adding changes neither block nor index" (samples: List<Sample>, seed: Int) {
  added = dealt(samples.map(sample => sample.text()))
  var shuffled = copy added, rng = random.new(seed)
  rng.shuffle(edit shuffled)
  expect table_of(shuffled, added.size) == table_of(added, added.size)
}

const built_early = table_of(dealt(["tea", "iced tea"]), 1) catch _ { panic("both are in range") }

test "a table can be a constant, which is packed when the program is built" {
  expect built_early.block == "iced tea" and built_early.get(0, 0) == "tea"
}

fn numbered(count: Size) -> List<Prompt> { dealt(List.filled_by(count, i => "{i} thé")) }

const large_early = table_of(numbered(600), 2000) catch _ { panic("all are in range") }

test "a constant with several buckets and pages is the table that's packed at run time" {
  expect large_early == table_of(numbered(600), 2000)
}

test "withdrawing every prompt from a copy leaves it as new, and the original as it was" {
  original = standard()
  var emptied = copy original
  for slot in 0..5 { emptied.withdraw(slot / 3, slot % 3) }
  empty = emptied.build()
  expect "{empty.report()}"
    == "0 added, 6 missing; bytes: 0 of text, 0 in the block, 0 saved, 0 in the index"
  expect empty.image(7).size == 60 and empty.image(7) == Builder(3, 2).build().image(7)

  prompts = original.build()
  expect listed(prompts, 0) == "tea|pay by card|sold out"
  expect listed(prompts, 1) == "thé|payez par carte|-"
  expect "{prompts.report()}" == standard_report
}

test "a withdrawn prompt is missing, and can be added again with any text" {
  var builder = standard()
  builder.withdraw(0, 1)
  prompts = builder.build()
  expect listed(prompts, 0) == "tea|-|sold out" and listed(prompts, 1) == "thé|payez par carte|-"
  expect prompts.report().added == 4 and prompts.report().missing == 2
  expect refusal_from(() => builder.withdraw(0, 1))
    == "can't withdraw prompt 1 in language 0: it has no text"

  builder.add(0, 1, "coins only")
  expect builder.build().get(0, 1) == "coins only"
}

test "an empty text can be withdrawn" {
  var builder = standard()
  builder.add(1, 2, "")
  builder.withdraw(1, 2)
  expect builder.build().get(1, 2) is none
}

test "a tail outlives the prompt that held it, which is neither stored nor counted as saved" {
  var builder = Builder(2, 1)
  builder.add(0, 0, "iced tea")
  builder.add(0, 1, "tea")
  first = builder.build()
  builder.withdraw(0, 0)
  second = builder.build()
  expect first.get(0, 0) == "iced tea"
  expect second.block == "tea" and second.get(0, 1) == "tea"
  expect "{second.report()}"
    == "1 added, 1 missing; bytes: 3 of text, 3 in the block, 0 saved, 1 in the index"
}

test "a replaced prompt has its new text, and the others keep theirs" {
  var builder = standard()
  builder.replace(0, 0, "cocoa")
  builder.replace(1, 0, "chocolat chaud à emporter")
  prompts = builder.build()
  expect listed(prompts, 0) == "cocoa|pay by card|sold out"
  expect listed(prompts, 1) == "chocolat chaud à emporter|payez par carte|-"
  expect prompts.report().added == 5 and prompts.report().missing == 1
}

test "the latest text stands, and earlier tables keep theirs" {
  var builder = standard(), tables = List<Table>()
  for text in ["sold out", "", "売り切れ"] {
    builder.replace(0, 2, text)
    tables.push(builder.build())
  }

  expect tables[0].get(0, 2) == "sold out"
  expect tables[1].get(0, 2) == ""
  expect tables[2].get(0, 2) == "売り切れ"
}

test "a change that's refused names the prompt and the first reason, and changes nothing" {
  var builder = standard()
  expect refusal_from(() => builder.replace(1, 2, "épuisé"))
    == "can't replace prompt 2 in language 1: it has no text"
  expect refusal_from(() => builder.replace(2, 3, "épuisé"))
    == "can't replace prompt 3 in language 2: the table has no such language"
  expect refusal_from(() => builder.withdraw(0, -1))
    == "can't withdraw prompt -1 in language 0: the table has no such number"

  prompts = builder.build()
  expect listed(prompts, 0) == "tea|pay by card|sold out"
  expect listed(prompts, 1) == "thé|payez par carte|-"
}

test "a change that's far out of range never reaches a neighbor's prompt" {
  var builder = standard()
  outside = each(Int.min_value(), -1, 3, Int.max_value())
  expect builder.replace(outside, 0, "x") fails ChangeRefused { reason: :unknown_language, .. }
  expect builder.withdraw(0, outside) fails ChangeRefused { reason: :unknown_number, .. }
  expect builder == standard()
}

test "adding compares with the text that a prompt has now" {
  var builder = standard()
  builder.replace(0, 0, "cocoa")
  replaced = builder.build()
  builder.add(0, 0, "cocoa")
  expect refusal_from(() => builder.add(0, 0, "tea"))
    == "can't add prompt 0 in language 0: it already has a different text"
  expect builder.build() == replaced
}

fn for_operator() -> Table {
  var builder = standard()
  builder.replace(0, 0, "cocoa")
  builder.withdraw(1, 1)
  builder.build()
}

const changed_early = for_operator() catch refused { panic("{refused}") }

test "prompts can be replaced and withdrawn in a constant" {
  expect listed(changed_early, 0) == "cocoa|pay by card|sold out"
  expect listed(changed_early, 1) == "thé|-|-"
  expect changed_early == for_operator()
}

type Action = add | replace | withdraw
type Model = Map<(Int, Int), Text>

// The plain version of a builder of three prompts in two languages. Returns its reason for
// refusing.
fn plainly_done(edit model: Model, action: Action, step: Step) -> Str? {
  key: (Int, Int) = (step.language, step.number)
  text = step.sample.text()
  if not (0 <= step.language < 2) { return "the table has no such language" }
  if not (0 <= step.number < 3) { return "the table has no such number" }
  if action != :add and not model.has(key) { return "it has no text" }
  if action == :add and model.has(key) and model[key] != text {
    return "it already has a different text"
  }

  if action == :withdraw { _ = model.swap_remove(key) } else { model[key] = text }
  none
}

test "after any steps, it's as if only the prompts that stand had been added" (
  steps: List<(Action, Step)>,
) {
  var builder = standard()
  var model: Model = Map.of_pairs([
    ((0, 0), "tea"),
    ((0, 1), "pay by card"),
    ((0, 2), "sold out"),
    ((1, 0), "thé"),
    ((1, 1), "payez par carte"),
  ])

  for (action, step) in steps {
    Step { language, number, sample } = step
    answer = refusal_from(() => match action {
      :add => builder.add(language, number, sample.text())
      :replace => builder.replace(language, number, sample.text())
      :withdraw => builder.withdraw(language, number)
    })

    why = plainly_done(edit model, action, step)
    expect answer
      == (why.map(reason => "can't {action.name} prompt {number} in language {language}: {reason}")
        else "accepted")

    standing = model.map((key, text) => Prompt { language: key.0, number: key.1, text })
    (prompts, afresh) = (builder.build(), table_of(standing, 3, 2))
    expect prompts == afresh and prompts.image(7) == afresh.image(7)
  }
}
