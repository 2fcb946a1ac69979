#!/bin/sh
# Checks, from C, what no claim can say of a constant table in freestanding firmware: each prompt is
# a pointer into the block, and the firmware holds little more than the report counts.
set -eu

if ! command -v cc > /dev/null || ! command -v size > /dev/null; then
  echo "it needs cc and size" > "$SKIP_FILE"
  exit 0
fi

mkdir -p tmp
work=$(mktemp -d tmp/firmware_XXXXXX)
trap 'rm -rf "$work"' EXIT

cat > "$work/machine.stet" <<'END'
import tailtable { Builder, Table }

// Number 499 is missing in every language.
fn pack() -> Table {
  var builder = Builder(500)
  for language in 0..12 {
    for number in 0..499 { builder.add(language, number, "{number} thé\0{language}") }
  }

  builder.build()
}

const prompts = pack() catch refused { panic("{refused}") }

export fn prompt(language: Int, number: Int) -> Str? { prompts.get(language, number) }
export fn block() -> Str { prompts.block }
export fn reported_bytes() -> Int { prompts.report().block_bytes + prompts.report().index_bytes }
END

cat > "$work/host.c" <<'END'
#include "machine.h"
#include <assert.h>
#include <stdio.h>
#include <string.h>

int main(void) {
  machine_Str block = machine_block();
  for (int language = -1; language <= 12; language++) {
    for (int number = -1; number <= 500; number++) {
      machine_StrOrNone found = machine_prompt(language, number);
      assert(found.is_some == (0 <= language && language < 12 && 0 <= number && number < 499));
      if (!found.is_some) continue;

      char wanted[32];
      size_t size = snprintf(wanted, sizeof wanted, "%d thé%c%d", number, 0, language);
      machine_Str text = found.value;
      assert(text.size == size && memcmp(text.data, wanted, size) == 0);
      assert(block.data <= text.data && text.data + size <= block.data + block.size);
    }
  }

  printf("%lld\n", (long long)machine_reported_bytes());
}
END

stet build "$work/machine.stet" --lib c --freestanding -o "$work/out"
cc -O2 -ffreestanding -c "$work/out/machine_rt.c" -o "$work/runtime.o"
cc -O2 -iquote "$work/out" "$work/host.c" "$work/runtime.o" "$work/out/libmachine.a" -o "$work/host"
reported=$("$work/host")

# The code and the table's own fields take about 1 KB.
total=$(size -t "$work/out/libmachine.a" | awk 'END { print $4 }')
echo "$reported bytes reported, and $total in the firmware"
[ "$reported" -le "$total" ] && [ "$total" -le $((reported + 2048)) ]
