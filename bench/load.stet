// Times a caller that adds half a million prompts in shuffled order, builds the table, reads its
// report and looks up a million prompts, for thirty tables in a row.
//
// An optional argument says how many words each language has. With fewer, more prompts end alike.
// The answers go to standard output and the times to standard error, so builds can be compared.
import random { Rng }
import tailtable { Builder }

const language_count = 12
const prompt_count = 42_955  // With 3 in 100 missing, this leaves half a million.
const lookup_count = 1_000_000
const table_count = 30
const longest_prompt = 120

table Script | letters: Str                                | longest_word: Int                        | space: Str {
  latin      | "aaabcdeeeefghiiijklmnnoooprrssttuuvwzéüñç" | 9                                        | " "
  cyrillic   | "аабвгдеежзииклмннооопрссттуфхцчшыьюя"      | 7                                        | " "
  east_asian | "のをにはがでしてくださいますコーヒ硬貨投入商品選択售罄请币谢咖啡茶水동전커피확인" | 3 | ""
}

data Prompt { language: Int, number: Int, text: Text }

fn script_of(language: Int) -> Script {
  if language < 7 { :latin } else if language < 9 { :cyrillic } else { :east_asian }
}

fn made_up_words(script: Script, count: Size, edit rng: Rng) -> List<Text> {
  letters = script.letters.char_list()
  List.filled_by(count, _ => {
    size = 1 + rng.below(script.longest_word)
    Text.from_chars(List.filled_by(size, _ => letters[rng.below(letters.size)]))
  })
}

fn made_up_phrase(script: Script, words: [Text], edit rng: Rng) -> Text {
  wanted = if rng.below(10) == 0 { rng.below(longest_prompt + 1) } else { 8 + rng.below(32) }
  var phrase = ""
  while phrase.size < wanted {
    if not phrase.is_empty() { phrase.add(script.space) }
    phrase.add(words[rng.below(words.size)])
  }

  phrase.first_bytes(longest_prompt)
}

fn made_up_prompts(word_count: Size, edit rng: Rng) -> List<Prompt> {
  var prompts = List<Prompt>()
  for language in 0..language_count {
    script = script_of(language)
    words = made_up_words(script, word_count, edit rng)
    for number in 0..prompt_count {
      if rng.below(100) < 3 { continue }
      text: Text = if prompts.is_empty() or rng.below(10) > 0 {
        made_up_phrase(script, words, edit rng)
      } else {
        other = prompts[rng.below(prompts.size)].text
        other.last_bytes(if rng.below(2) == 0 { other.size } else { rng.below(other.size + 1) })
      }

      prompts.push(Prompt { language, number, text })
    }
  }

  rng.shuffle(edit prompts)
  prompts
}

fn main() {
  word_count = Env.args().first()?.to_int() else 2000
  var rng = random.new(1)
  prompts = made_up_prompts(word_count, edit rng)

  var adding = 0s, building = 0s, looking_up = 0s
  for _ in 0..table_count {
    started = Clock.monotonic()
    var builder = Builder(prompt_count, language_count)
    for prompt in prompts { builder.add(prompt.language, prompt.number, prompt.text) }

    added = Clock.monotonic()
    packed = builder.build()
    report = packed.report()

    built = Clock.monotonic()
    var checksum = 0
    for _ in 0..lookup_count {
      text = packed.get(rng.below(language_count), rng.below(prompt_count)) else continue
      checksum += text.size + (text.get(0) else 0)
    }

    adding += added - started
    building += built - added
    looking_up += Clock.monotonic() - built
    Console.print("{report}; checksum {checksum}")
  }

  total = adding + building + looking_up
  Log.line("{total.ms()} ms: add {adding.ms()}, build {building.ms()}, get {looking_up.ms()}")
}
