// Builds large tables, and prints a hash of all that a caller can see of each: its block, its
// image, every lookup and its report. test/cores.sh compares these on different numbers of cores.
import codec
import cores
import random
import sha256 { Sha256 }
import tailtable { Builder, Table }

const language_count = 12
const words: List<Text> = ["", "a", "tea", "thé", "iced ", "change", "монета", "硬貨", "🥤", "\0"]

// About a tenth of the prompts are missing, and many are repeats or tails of others.
fn made_up_table(prompt_count: Size) -> Table {
  var builder = Builder(prompt_count, language_count), rng = random.new(prompt_count)
  for language in 0..language_count {
    for number in 0..prompt_count {
      if rng.below(10) == 0 { continue }
      text = List.filled_by(rng.below(9), _ => words[rng.below(words.size)]).join("")
      builder.add(language, number, text)
    }
  }

  builder.build()
}

fn fingerprint(prompts: Table, prompt_count: Size) -> Text {
  var hash = Sha256.new()
  hash.add(prompts.block)
  hash.add(prompts.image(7))
  for language in 0..language_count {
    for number in 0..prompt_count {
      hash.add(if prompts.get(language, number) is some(text) { "{text.size}:{text}" } else { "-" })
    }
  }

  "{codec.hex(hash.digest())} {prompts.report()}"
}

fn main() {
  Log.line("cores: {cores.count()}")
  for prompt_count in [342, 3000, 45_000] {
    Console.print(fingerprint(made_up_table(prompt_count), prompt_count))
  }
}
