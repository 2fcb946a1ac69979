// A caller whose constant table is too large for a proof to work through. `stet prove` fails here
// if a table, or any part of one, has a claim that its callers would have to prove of such a
// constant.
import tailtable { Builder, Table }

const prompt_count = 500

fn pack() -> Table {
  var builder = Builder(prompt_count)
  for language in 0..12 {
    for number in 0..prompt_count {
      builder.add(language, number, "insert {language} coins for {number}")
    }
  }

  builder.build()
}

const prompts = pack() catch refused { panic("{refused}") }

fn main() {
  if prompts.get(11, 499) != "insert 11 coins for 499" { panic("the last prompt changed") }
  if prompts.report().missing != 0 { panic("the report miscounts the prompts") }
}
