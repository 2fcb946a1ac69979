# The harness of the constant_*.sh scripts, which pack large tables as constants.

mkdir -p tmp
work=$(mktemp -d tmp/constants_XXXXXX)
trap 'rm -rf "$work"' EXIT

# Reads Stet code that defines `fn pack() -> Table` and `fn check(prompts: Table)`, and that can use
# constants.stet. The table has to fit in a constant, be the same as when it's packed as the program
# runs, and pass `check`.
expect_constant_fits() {
  cat > "$work/main.stet" <<END
import tailtable { Builder, Table }
import /test/helpers/constants
$(cat)

const packed_early = pack() catch refused { panic("{refused}") }

fn main() {
  constants.expect_same_table(packed_early, pack())
  check(packed_early)
}
END
  stet run "$work/main.stet"
}

# Does the same for drawn prompts. Takes the fields of a Drawing in drawn.stet, and reads Stet code
# that defines `fn draw_texts(longest: Size, edit rng: Rng) -> List<Text>`.
expect_drawing_fits() {
  echo "$1"
  draw_texts=$(cat)
  expect_constant_fits <<END
import random { Rng }
import /test/helpers/drawn { Drawing, text_count }

$draw_texts

const drawing = Drawing { $1 }
const drawn_early = drawing.prompts(draw_texts)

fn pack() -> Table { drawing.pack(drawn_early) }
fn check(prompts: Table) { drawn.expect_just(prompts, drawing.prompts(draw_texts)) }
END
}
