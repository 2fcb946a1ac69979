#!/bin/sh
# Checks that firmware with a large constant table and a claim of its own can be released. Its
# release proves what this package requires of its calls, which takes about a minute.
# Run it from the project's top.
set -eu

package=$PWD
work=$(mktemp -d)
trap 'rm -rf "$work"' EXIT
stet new "$work/machine" tool empty
cd "$work/machine"
stet add "$package" vending/tailtable

cat > src/firmware.stet <<'END'
import vending/tailtable { Builder, Table }

fn pack() -> Table {
  var builder = Builder(500)
  for language in 0..12 {
    for number in 0..500 { builder.add(language, number, "insert {language} coins for {number}") }
  }

  builder.build()
}

const prompts = pack() catch refused { panic("{refused}") }

export fn shown(language: Int, number: Int) -> Str {
  claim result.size > 0

  if prompts.get(language, number) is some(text) and text.size > 0 { text } else { "?" }
}
END
stet release src/firmware.stet --lib c --freestanding -o out
