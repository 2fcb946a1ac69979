// A vending machine's prompts in twelve languages, packed when the program is built.
import tailtable { Builder, Table }

type Prompt = coffee | iced_coffee | sold_out | ok | idle

// The Korean for "sold out" hasn't come back from the translator yet.
table Language | texts: [Str?; 5] {
  english      | ["coffee", "iced coffee", "sold out", "OK", ""]
  french       | ["café", "café glacé", "épuisé", "OK", ""]
  german       | ["Kaffee", "Eiskaffee", "ausverkauft", "OK", ""]
  spanish      | ["café", "café con hielo", "agotado", "OK", ""]
  portuguese   | ["café", "café gelado", "esgotado", "OK", ""]
  dutch        | ["koffie", "ijskoffie", "uitverkocht", "OK", ""]
  polish       | ["kawa", "mrożona kawa", "wyprzedane", "OK", ""]
  turkish      | ["kahve", "buzlu kahve", "tükendi", "Tamam", ""]
  russian      | ["кофе", "холодный кофе", "нет в наличии", "OK", ""]
  japanese     | ["コーヒー", "アイスコーヒー", "売り切れ", "OK", ""]
  chinese      | ["咖啡", "冰咖啡", "售罄", "确定", ""]
  korean       | ["커피", "아이스 커피", none, "확인", ""]
}

// Since this is a constant, a prompt that's refused stops the build, and the machine never sorts.
const prompts = pack() catch refused { panic("{refused}") }

fn pack() -> Table {
  var builder = Builder(Prompt.all.size, Language.all.size)
  for language in Language.all {
    for number, translation in language.texts {
      if translation is some(text) { builder.add(Int(language), number, text) }
    }
  }

  builder.build()
}

// This machine shows English where a translation is missing.
fn shown(language: Language, prompt: Prompt) -> Str {
  prompts.get(Int(language), Int(prompt))
    else prompts.get(Int(Language.english), Int(prompt))
    else panic("every prompt has an English text")
}

fn main() {
  for language in Language.all {
    texts = [Prompt.coffee, :iced_coffee, :sold_out].map(prompt => shown(language, prompt))
    Console.print("{language.name.pad_end(10)} {texts.join(" / ")}")
  }

  Console.print("\n{prompts.block}\n\n{prompts.report()}")
}
