// What the programs that constants.sh writes have in common.
import tailtable { Builder, Image, Table }

// In twelve languages, this many numbers make just over half a million prompts.
pub const prompt_count = 41_667

// Stands for a caller's own work, out of the billion steps that Stet allows a constant. So a change
// that only just fits fails here before it fails in someone's firmware.
pub fn spend_steps(steps: Size) {
  var odd: u64 = 1
  for _ in 0..steps / 5 { odd = odd *% 3 }  // Each time around takes five.
  if odd == 0 { panic("zero isn't odd") }
}

// Packs a text for every language and number.
pub fn full_table(text_of: fn(Int, Int) -> Text) -> Table {
  var builder = Builder(prompt_count)
  for language in 0..12 {
    for number in 0..prompt_count { builder.add(language, number, text_of(language, number)) }
  }

  builder.build()
}

pub fn expect_full_table(prompts: Table, text_of: fn(Int, Int) -> Text) {
  for language in 0..12 {
    for number in 0..prompt_count {
      expect_prompt(prompts, language, number, text_of(language, number))
    }
  }
}

pub fn expect_prompt(prompts: Table, language: Int, number: Int, wanted: Str?) {
  if prompts.get(language, number) != wanted {
    panic("prompt {number} in language {language} changed")
  }
}

// Takes the two halves of the report's text.
pub fn expect_report(prompts: Table, counts: Str, bytes: Str) {
  if "{prompts.report()}" != "{counts}; bytes: {bytes}" {
    panic("the report is {prompts.report()}")
  }
}

// Compares all that a caller can see, including the lookups that are just out of range.
pub fn expect_same_table(constant: Table, other: Table) {
  bytes = other.image(7)
  if constant.block != other.block { panic("the constant has another block") }
  if constant.report() != other.report() { panic("the constant has another report") }
  if constant.image(7) != bytes { panic("the constant has another image") }

  image = Image.open(bytes, 7)
  for language in -1..=image.language_count() {
    for number in -1..=image.prompt_count() {
      expect_prompt(constant, language, number, other.get(language, number))
    }
  }
}
