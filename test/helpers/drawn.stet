// Spreads half a million drawn texts over a builder's entries, with drawn gaps between them.
import random { Rng }
import tailtable { Builder, Table }
import ./constants { expect_prompt, spend_steps }

pub const text_count = 500_000

pub data Drawing {
  seed: Int,
  longest: Size,                 // The most bytes in a prompt.
  entries_per_prompt: Size = 1,  // With more than one, the rest are gaps.
  in_a_row: Size = 1,            // How many prompts have no gap between them.
}

pub data Prompt { language: Int, number: Int, text: Text }

fn Drawing.prompt_count(self) -> Size { (text_count * @entries_per_prompt).ceil_div(12) }

// `draw_texts` is given `longest`, and returns the texts in order of language and number. Keep the
// result in a constant of its own, so that drawing takes none of the table's steps.
pub fn Drawing.prompts(self, draw_texts: fn(Size, edit Rng) -> List<Text>) -> List<Prompt> {
  var rng = random.new(@seed), prompts = List<Prompt>(), gap = 0
  count = @prompt_count()
  for n, text in draw_texts(@longest, edit rng) {
    if text.size > @longest { panic("a text is too long") }
    if n % @in_a_row == 0 {
      gap = n * (@entries_per_prompt - 1) + @in_a_row * rng.below(@entries_per_prompt)
    }

    slot = gap + n
    prompts.push(Prompt { language: slot / count, number: slot % count, text })
  }

  prompts
}

// It first spends the steps that README.md's figures leave for a caller.
pub fn Drawing.pack(self, prompts: [Prompt]) -> Table {
  spend_steps(if @entries_per_prompt == 1 { 380_000_000 } else { 300_000_000 })
  var builder = Builder(@prompt_count())
  for prompt in prompts { builder.add(prompt.language, prompt.number, prompt.text) }
  builder.build()
}

pub fn expect_just(packed: Table, prompts: [Prompt]) {
  if packed.report().added != text_count { panic("the constant has another count") }
  for prompt in prompts {
    expect_prompt(packed, prompt.language, prompt.number, prompt.text)
  }
}
