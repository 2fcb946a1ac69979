# For scripts that pack a large table as a constant.

mkdir -p tmp
work=$(mktemp -d tmp/constants_XXXXXX)
trap 'rm -rf "$work"' EXIT

# Reads Stet code that defines `fn pack() -> Table`. That table has to fit in a constant, and have
# the same image as when it's packed as the program runs. Takes the two halves of its report, and
# optionally a condition on it, in which it's called `prompts`.
check() {
  cat > "$work/main.stet" <<END
import tailtable { Builder, Table }

$(cat)

const prompts = pack() catch refused { panic("{refused}") }

fn main() {
  if prompts.image(7) != pack().image(7) { panic("the constant has another image") }
  if "{prompts.report()}" != "$1; bytes: $2" { panic("its report is {prompts.report()}") }
  if not (${3:-true}) { panic("a prompt changed") }
}
END
  stet run "$work/main.stet"
}
