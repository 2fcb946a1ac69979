# For scripts that pack half a million drawn prompts as a constant, with steps to spare.

mkdir -p tmp
work=$(mktemp -d tmp/drawn_XXXXXX)
trap 'rm -rf "$work"' EXIT

# Takes a seed, the most bytes in a prompt, the builder's entries for each prompt, and how many
# prompts in a row have no gap between them. Reads Stet code that defines
# `fn draw_texts(edit rng: Rng) -> List<Text>`, which gives them in order of language and number.
check() {
  echo "seed $1, up to $2 bytes, 1 entry in $3 filled, $4 in a row"
  cat > "$work/main.stet" <<END
import random { Rng }
import tailtable { Builder, Table }

const text_count = 500_000
const longest = $2
const spread = $3
const stretch = $4
const prompt_count = (text_count * spread + 11) / 12

$(cat)

data Prompt { language: Int, number: Int, text: Text }

fn draw() -> List<Prompt> {
  var rng = random.new($1), prompts = List<Prompt>(), gap = 0
  for n, text in draw_texts(edit rng) {
    if text.size > longest { panic("a text is too long") }
    if n % stretch == 0 { gap = n * (spread - 1) + stretch * rng.below(spread) }
    slot = gap + n
    prompts.push(Prompt { language: slot / prompt_count, number: slot % prompt_count, text })
  }

  prompts
}

// This constant has a billion steps of its own, so drawing takes none of the table's.
const drawn = draw()

// Stands for a caller's own work, with the steps that README.md's figures leave for it. Each time
// around takes five.
const spare_steps = if spread == 1 { 380_000_000 } else { 300_000_000 }

fn spend_steps() {
  var odd: u64 = 1
  for _ in 0..spare_steps / 5 { odd = odd *% 3 }
  if odd == 0 { panic("zero isn't odd") }
}

fn pack(prompts: [Prompt]) -> Table {
  spend_steps()
  var builder = Builder(prompt_count)
  for prompt in prompts { builder.add(prompt.language, prompt.number, prompt.text) }
  builder.build()
}

const packed = pack(drawn) catch refused { panic("{refused}") }

fn main() {
  prompts = draw()
  if packed.image(7) != pack(prompts).image(7) { panic("the constant has another image") }
  if packed.report().added != text_count { panic("the constant has another count") }
  for prompt in prompts {
    if packed.get(prompt.language, prompt.number) != prompt.text { panic("a prompt changed") }
  }
}
END
  stet run "$work/main.stet"
}
