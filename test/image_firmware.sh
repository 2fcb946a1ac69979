#!/bin/sh
# Checks, from C, firmware that only opens an image and looks prompts up: it needs no heap, takes at
# most 20 KB, returns pointers into its host's bytes, and never reads outside them.
set -eu

if ! command -v cc > /dev/null || ! command -v size > /dev/null; then
  echo "it needs cc and size" > "$SKIP_FILE"
  exit 0
fi

mkdir -p tmp
work=$(mktemp -d tmp/image_firmware_XXXXXX)
trap 'rm -rf "$work"' EXIT

cat > "$work/desk.stet" <<'END'
import io
import tailtable { Builder }

fn main() {
  [path] = Env.args() else panic("it needs a path")
  var builder = Builder(2)
  builder.add(0, 0, "coffee")
  builder.add(0, 1, "iced coffee")
  builder.add(1, 0, "café")
  io.save("{path}", builder.build().image(7))
}
END

cat > "$work/machine.stet" <<'END'
import tailtable { Directory, Image, Unusable }

export fn open(flash: [u8], edition: u32) -> Directory fails Unusable {
  Image.open(flash, edition).directory()
}

export fn prompt(directory: Directory, flash: [u8], language: Int, number: Int) -> [u8]? {
  directory.get(flash, language, number)
}
END

cat > "$work/host.c" <<'END'
#include "machine.h"
#include <assert.h>
#include <stdio.h>
#include <string.h>
#include <sys/mman.h>
#include <unistd.h>

static uint8_t image[200], *page;
static size_t page_size;

// Copies a beginning of the image to one end of a page whose neighbors can't be read.
static uint8_t *placed(size_t size, int is_at_end) {
  return memcpy(is_at_end ? page + page_size - size : page, image, size);
}

static void look_everything_up(const machine_Directory *directory, machine_Bytes flash) {
  for (int language = -1; language <= 12; language++) {
    for (int number = -1; number <= 2; number++) {
      machine_BytesOrNone found = machine_prompt(directory, flash, language, number);
      if (!found.is_some) continue;
      assert(flash.data <= found.value.data);
      assert(found.value.data + found.value.size <= flash.data + flash.size);
    }
  }
}

int main(void) {
  size_t size = fread(image, 1, sizeof image, stdin);
  page_size = sysconf(_SC_PAGESIZE);
  page = (uint8_t *)mmap(0, 3 * page_size, PROT_NONE, MAP_PRIVATE | MAP_ANON, -1, 0) + page_size;
  assert(mprotect(page, page_size, PROT_READ | PROT_WRITE) == 0);

  // It's at an odd address, and padded.
  memset(page, 0xff, page_size);
  machine_Bytes flash = {memcpy(page + 1, image, size), page_size - 1};
  machine_DirectoryOrUnusable other = machine_open(flash, 8), opened = machine_open(flash, 7);
  assert(other.kind == machine_DirectoryOrUnusable_failed);
  assert(other.failed.kind == machine_Unusable_another_edition);
  assert(other.failed.another_edition == 7);
  assert(opened.kind == machine_DirectoryOrUnusable_ok);

  machine_BytesOrNone coffee = machine_prompt(&opened.ok, flash, 0, 0);
  assert(coffee.is_some && coffee.value.size == 6 && memcmp(coffee.value.data, "coffee", 6) == 0);
  assert(flash.data <= coffee.value.data && coffee.value.data + 6 <= flash.data + size);
  assert(!machine_prompt(&opened.ok, flash, 1, 1).is_some);

  for (int is_at_end = 0; is_at_end <= 1; is_at_end++) {
    for (size_t fewer = 0; fewer <= size; fewer++) {
      flash = (machine_Bytes){placed(fewer, is_at_end), fewer};
      assert((machine_open(flash, 7).kind == machine_DirectoryOrUnusable_ok) == (fewer == size));
      look_everything_up(&opened.ok, flash);
    }

    for (size_t at = 0; at < size; at++) {
      for (int flipped = 1; flipped <= 255; flipped++) {
        uint8_t *worn = placed(size, is_at_end);
        worn[at] ^= flipped;
        flash = (machine_Bytes){worn, size};
        assert(machine_open(flash, 7).kind == machine_DirectoryOrUnusable_failed);
        look_everything_up(&opened.ok, flash);
      }
    }
  }
}
END

stet run "$work/desk.stet" -- "$work/prompts.bin"
stet build "$work/machine.stet" --lib c --freestanding -o "$work/out"
cc -O2 -ffreestanding -c "$work/out/machine_rt.c" -o "$work/runtime.o"
cc -O2 -iquote "$work/out" "$work/host.c" "$work/runtime.o" "$work/out/libmachine.a" -o "$work/host"
"$work/host" < "$work/prompts.bin"

total=$(size -t "$work/out/libmachine.a" "$work/runtime.o" | awk 'END { print $4 }')
echo "$total bytes in the firmware"
[ "$total" -le 20000 ]
