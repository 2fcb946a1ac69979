#!/bin/sh
# Checks that one program can write the image of half a million prompts, the same whether it's a
# constant or not, and that another opens it in under a second, without the runtime for threads.
set -eu

mkdir -p tmp
work=$(mktemp -d tmp/large_image_XXXXXX)
trap 'rm -rf "$work"' EXIT

cat > "$work/phrases.stet" <<'END'
pub const prompt_count = 41_667
const words: [Str; _] = [
  "insert", "coin", "card", "change", "tea", "please", "wait", "café", "Münze", "монета", "硬貨",
]

pub fn phrase(language: Int, number: Int) -> Text {
  n = 12 * number + language
  "{words[n % 11]} {words[n / 11 % 11]} {words[n / 121 % 11]} {words[n / 1331 % 11]} {words[n / 14_641 % 11]} {words[n / 161_051 % 11]}"
}
END

cat > "$work/desk.stet" <<'END'
import io
import tailtable { Builder }
import ./phrases { phrase, prompt_count }

fn make_image() -> List<u8> {
  var builder = Builder(prompt_count)
  for language in 0..12 {
    for number in 0..prompt_count { builder.add(language, number, phrase(language, number)) }
  }

  builder.build().image(7)
}

const made_early = make_image() catch refused { panic("{refused}") }

fn main() {
  [path] = Env.args() else panic("it needs a path")
  image = make_image()
  if image != made_early { panic("the constant is another image") }
  if image.size > 20_946_863 { panic("the image has {image.size} bytes") }
  io.save("{path}", image)
}
END

cat > "$work/machine.stet" <<'END'
import io
import tailtable { Image }
import ./phrases { phrase, prompt_count }

fn main() {
  [path] = Env.args() else panic("it needs a path")
  flash = io.read("{path}")
  started = Clock.monotonic()
  image = Image.open(flash, 7)
  took = Clock.monotonic() - started
  Log.line("opened in {took}")
  if took >= 1s { panic("opening is too slow") }

  for language in 0..12 {
    for number in 0..prompt_count {
      if image.get(language, number) != phrase(language, number) { panic("a prompt changed") }
    }
  }

  Console.print(image.get(11, 41_666) else "none")
  Console.print("{image.report()}")
}
END

stet run "$work/desk.stet" -- "$work/prompts.bin"
stet build "$work/machine.stet" -o "$work/machine"
"$work/machine" "$work/prompts.bin" > "$work/printed"
diff - "$work/printed" <<END
монета card café coin coin change
500,004 added, 0 missing; bytes: 18,946,783 of text, 18,946,783 in the block, 0 saved, 2,000,016 in the index
END

# The runtime for threads takes about 900 KB by itself.
size=$(wc -c < "$work/machine")
echo "the program that opens it has $size bytes"
[ "$size" -le 400000 ]
