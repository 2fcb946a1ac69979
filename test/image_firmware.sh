#!/bin/sh
# Checks, from C, README.md's firmware that only opens images: it needs no heap, takes at most
# 20 KB, returns pointers into its host's bytes, and never reads outside them.
set -eu

if ! command -v cc > /dev/null || ! command -v size > /dev/null; then
  echo "it needs cc and size" > "$SKIP_FILE"
  exit 0
fi

# It's a project of its own, since what an export may pass depends on whose type it is.
. test/helpers/readme.sh

cat > src/main.stet <<'END'
import vending/tailtable { Builder }

fn main() {
  var builder = Builder(2)
  builder.add(0, 0, "coffee")
  builder.add(0, 1, "iced coffee")
  builder.add(1, 0, "café")
  Stdout.write(builder.build().image(7))
}
END

fenced 'Images in firmware' stet > src/machine.stet

cat > host.c <<'END'
#include "machine.h"
#include <assert.h>
#include <stdio.h>
#include <string.h>
#include <sys/mman.h>
#include <unistd.h>

static uint8_t image[200], *page;
static size_t page_size;

// Copies a beginning of the image to one end of a page whose neighbors can't be read.
static uint8_t *placed(size_t size, int is_at_end) {
  return memcpy(is_at_end ? page + page_size - size : page, image, size);
}

static void look_everything_up(const machine_Prompts *prompts, machine_Bytes flash) {
  for (int language = -1; language <= 12; language++) {
    for (int number = -1; number <= 2; number++) {
      machine_BytesOrNone found = machine_prompt(prompts, flash, language, number);
      if (!found.is_some) continue;
      assert(flash.data <= found.value.data);
      assert(found.value.data + found.value.size <= flash.data + flash.size);
    }
  }
}

int main(void) {
  size_t size = fread(image, 1, sizeof image, stdin);
  page_size = sysconf(_SC_PAGESIZE);
  page = (uint8_t *)mmap(0, 3 * page_size, PROT_NONE, MAP_PRIVATE | MAP_ANON, -1, 0) + page_size;
  assert(mprotect(page, page_size, PROT_READ | PROT_WRITE) == 0);

  // It's at an odd address, and padded.
  memset(page, 0xff, page_size);
  machine_Bytes flash = {memcpy(page + 1, image, size), page_size - 1};
  machine_PromptsOrUnusable other = machine_open(flash, 8), opened = machine_open(flash, 7);
  assert(other.kind == machine_PromptsOrUnusable_failed);
  assert(other.failed.kind == machine_Unusable_another_edition);
  assert(other.failed.another_edition == 7);
  assert(opened.kind == machine_PromptsOrUnusable_ok);

  machine_BytesOrNone coffee = machine_prompt(&opened.ok, flash, 0, 0);
  assert(coffee.is_some && coffee.value.size == 6 && memcmp(coffee.value.data, "coffee", 6) == 0);
  assert(flash.data <= coffee.value.data && coffee.value.data + 6 <= flash.data + size);
  assert(!machine_prompt(&opened.ok, flash, 1, 1).is_some);

  for (int is_at_end = 0; is_at_end <= 1; is_at_end++) {
    for (size_t fewer = 0; fewer <= size; fewer++) {
      flash = (machine_Bytes){placed(fewer, is_at_end), fewer};
      assert((machine_open(flash, 7).kind == machine_PromptsOrUnusable_ok) == (fewer == size));
      look_everything_up(&opened.ok, flash);
    }

    for (size_t at = 0; at < size; at++) {
      for (int flipped = 1; flipped <= 255; flipped++) {
        uint8_t *worn = placed(size, is_at_end);
        worn[at] ^= flipped;
        flash = (machine_Bytes){worn, size};
        assert(machine_open(flash, 7).kind == machine_PromptsOrUnusable_failed);
        look_everything_up(&opened.ok, flash);
      }
    }
  }
}
END

stet run src/main.stet > prompts.bin
stet build src/machine.stet --lib c --freestanding -o out
cc -O2 -ffreestanding -c out/machine_rt.c -o runtime.o
cc -O2 -iquote out host.c runtime.o out/libmachine.a -o host
./host < prompts.bin

# The header has these lines only if neither call can stop, recurse or use a heap.
grep -q machine_stet_finishes_open out/machine.h
grep -q machine_stet_finishes_prompt out/machine.h

total=$(size -t out/libmachine.a runtime.o | awk 'END { print $4 }')
echo "$total bytes in the firmware"
[ "$total" -le 20000 ]
