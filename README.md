# tailtable
Packs a vending machine's prompts, in twelve languages, into one read-only block. A string that repeats another, or is the tail of another, takes no room of its own: "coffee" is stored inside "iced coffee". Prompts are UTF-8, and the machine must have a 64-bit processor.

Add it to your project with `stet add PATH_TO_THIS_FOLDER vending/tailtable`, which takes about 7 seconds on four cores with an empty cache. It doesn't run the package's proofs, so it reports a `panic`, some guards and a loop that those rule out. `stet prove deps` runs them, in about a minute. Then write:

```stet
import vending/tailtable { Builder, Table }

const english = 0
const french = 1

fn pack() -> Table {
  var builder = Builder(2)  // Prompts 0 and 1, in languages 0 to 11.
  builder.add(english, 0, "coffee")
  builder.add(english, 1, "iced coffee")
  builder.add(french, 0, "café")
  builder.build()
}

// As a constant, the table is packed when your program is built. You can also call pack as it runs.
const prompts = pack() catch refused { panic("{refused}") }

fn main() {
  Console.print(prompts.get(french, 0) else "?")
  Console.print(prompts.get(french, 1) else prompts.get(english, 1) else "?")
  Console.print("{prompts.report()}")
}
```
```text
café
iced coffee
3 added, 21 missing; bytes: 22 of text, 16 in the block, 6 saved, 24 in the index
```

| Call | What it does |
|-|-|
| `Builder(prompt_count, language_count = 12)` | Makes a builder. Languages and prompts are numbered from zero. |
| `builder.add(language, number, text)` | Adds a prompt. It fails with `Refused` if the language or number is out of range, or the prompt already has a different text. |
| `builder.replace(language, number, text)` | Makes the text that prompt's, any number of times. It fails with `ChangeRefused` for an unknown language, then for an unknown number, and then for a prompt that has no text. An empty text counts as a text. |
| `builder.withdraw(language, number)` | Makes the prompt missing, so that it can be added again with any text. Nothing is renumbered. It fails as `replace` does. |
| `builder.build()` | Returns the `Table`. The same strings give the same block, in whatever order they were added. |
| `table.get(language, number)` | Returns a slice of the block, in constant time. It's none if the prompt was never added or was withdrawn, so any fallback is your choice. An empty prompt is `""`. |
| `table.block` | The block. It has no terminators. |
| `table.report()` | Counts the prompts that have a text (`added`) and that are missing, and the bytes of text, of the block, saved, and of the index. |

A `ChangeRefused` has the `change`, `language`, `number` and `reason`, and prints as in "can't replace prompt 2 in language 1: it has no text". Replacing and withdrawing work in a constant too, and don't change tables that were built earlier. An old text takes no room in the next table, and isn't counted in its report.

The index has an entry for every language and number, filled or not, so number your prompts without large gaps. An entry takes just the bits that the largest start and size need, such as 14 in the demo. After the entries come 8 spare bytes, which the report doesn't count.

demo/main.stet is a machine in twelve languages, which `stet run demo/main.stet` builds and runs.

## Images
A table's *image* is one run of bytes that you can flash to a partition of its own, and that the machine uses where it lies. So correcting a translation needs no new firmware. This example writes and reads prompts.bin, which your package.stet has to allow if it sets limits.

```stet
import io
import vending/tailtable { Builder, Image, Table }

const edition = 7  // Change this whenever you renumber the prompts.
const french = 1

fn pack(coffee: Str) -> Table {
  var builder = Builder(2)
  builder.add(french, 0, coffee)
  builder.build()
}

const built_in = pack("cafe") catch refused { panic("{refused}") }

fn run_machine(flash: [u8]) {
  image = Image.open(flash, edition) catch unusable {
    Console.print("{built_in.get(french, 0) else "?"} (built in, since {unusable})")
    return
  }

  Console.print(image.get(french, 0) else "?")
}

fn main() {
  // At your desk.
  io.save("prompts.bin", pack("café").image(edition))

  // In the machine, and then after an update that didn't finish.
  flash = io.read("prompts.bin")
  run_machine(flash)
  run_machine(flash[..flash.size - 1])
}
```
```text
café
cafe (built in, since the image is cut short)
```

| Call | What it does |
|-|-|
| `table.image(edition)` | Returns the image, which is 60 bytes larger than the block and the index. The edition is a u32. The same counts, edition and prompts give the same bytes. |
| `table.image_size()` | Returns its exact size, without making it. |
| `Image.open(bytes, edition)` | Checks the image that the bytes begin with, at any address, and ignores what follows it. It returns an `Image` that borrows them, and needs no heap. |
| `image.get(language, number)`, `image.block`, `image.report()` | Answer as the table did. A prompt is a slice of the bytes, found in constant time. |
| `image.size()`, `image.language_count()`, `image.prompt_count()` | Return its size without any padding, and the counts that its builder had. |
| `image.directory()` | Returns a `Directory`, which borrows nothing, so a host can keep it between calls. |
| `directory.get(bytes, language, number)` | Looks a prompt up in the image's bytes, in constant time, without opening it again. |

`open` fails with an `Unusable`, which can be printed. It's the first of these that applies:

| Reason | The bytes |
|-|-|
| `:not_an_image` | don't begin with the whole mark. |
| `:unknown_version` | name a version other than 1. |
| `:cut_short` | end inside the header, or before the size that it gives. |
| `:damaged` | break any other rule of the layout, below. An update that stopped early in a padded partition usually gets this. |
| `:another_edition(n)` | are a good image of edition n. |

### Firmware that's called afresh for each prompt
A C host can't keep an `Image`, so it keeps a `Directory` inside a type of yours, and hands over the bytes again:

```stet
import vending/tailtable { Directory, Image, Unusable }

// The host gets this as a handle, which it can store anywhere.
pub type Prompts { directory: Directory }

export fn open(flash: [u8], edition: u32) -> Prompts fails Unusable {
  Prompts { directory: Image.open(flash, edition).directory() }
}

export fn prompt(prompts: Prompts, flash: [u8], language: Int, number: Int) -> [u8]? {
  prompts.directory.get(flash, language, number)
}
```
Built with `--lib c --freestanding`, that's about 15 KB on x86-64, most of it Stet's check of UTF-8. test/image_firmware.sh has a host for it.

`directory.get` reads nothing outside the bytes that it's given. It returns none if they're too few. Once a different image has been written whole at their start, it finds nothing until you open that one and keep its directory, whatever the new image's size and edition, and whether or not the rest was erased. The one exception is an image of the same size that happens to have the same checksum, as about one in four billion does. Writing the same image again does no harm, and nor does any change past its end.

In constant time, a directory can't be sure to notice a byte that wears after opening, or an update that's only partly written. It may then return wrong text, which is why it returns bytes and not a Str. `open` checks for both.

### The layout
Numbers are unsigned and little-endian, and nothing is aligned.

| Offset | Bytes | Contents |
|-:|-:|-|
| 0 | 9 | The mark, `TAILTABLE` in ASCII |
| 9 | 1 | The layout's version, 1 |
| 10 | 1 | S, the bits in an entry's first field, at most 57 |
| 11 | 1 | Z, the bits in its second field, at most 57 |
| 12 | 4 | The edition |
| 16 | 8 | The image's size, which must be 60 + B + I |
| 24 | 8 | L, the count of languages, at most 2^56 |
| 32 | 8 | P, the count of prompts in each, at most 2^56. L × P is at most 2^48 |
| 40 | 8 | B, the block's size |
| 48 | B | The block, which must be UTF-8 |
| 48 + B | I | The index. I is L × P × (S + Z) ÷ 8, rounded up |
| 48 + B + I | 8 | Spare bytes, so that any field can be read by one 64-bit load |
| 56 + B + I | 4 | The CRC-32 of all the bytes before it, as in zip and PNG (0xCBF43926 for `123456789`) |

Bit k of the index is bit k mod 8 of its byte k ÷ 8, where bit 0 is the lowest. A prompt's entry begins at bit (language × P + number) × (S + Z), and has two fields, each with its lowest bit first: the prompt's start in the block, and then its size plus one. If the second field is zero the prompt is missing, and the first is ignored. A field of no bits is zero. We write zeros in ignored fields, after the last entry and in the spare bytes, but only the checksum covers those.

Every prompt, even an empty one, must start and end at the start of one of the block's characters, or at the block's end. The prompts' sizes must total at least B, and at most 2^56. The report isn't stored, and is counted from the entries.

## A built-in table in firmware
Make the table a constant, and build with `--lib c --freestanding`, as test/firmware.sh does. The firmware then holds the block, the index and about 1 KB more.
- Half a million prompts of up to 40 bytes fit in a builder of up to three million entries, and those of up to 20 bytes in up to six million, whichever are tails of others. A builder's entries are its languages times its numbers, filled or not, so missing translations and gaps in the numbering count alike. A larger builder may not fit.
- Stet gives up on a constant after a billion steps. In the four dozen shapes that we measured, adding and building half a million such prompts took 290 to 610 million with none missing, and up to 700 million at those limits on entries. The most is for a long common ending whose tails are prompts too. Making each text by one interpolation takes about 80 to 120 million more, which comes to at most 730 million with none missing. Phrases of five words (32 bytes on average) fit up to about a million prompts, and those of six (38 bytes) up to about 900,000. Longer prompts take more steps, and your own code's count too, as does each replacement or withdrawal. A table that doesn't fit has to be packed as the program runs.
- Your own code can say `must only panic explicitly`, but not `must not panic`, since Stet doesn't use a package's claims to meet that line. Nor can it say `must terminate` if it calls `build` as it runs.
- Your first release also proves some of this package's claims, which takes up to a minute.

## Speed
`stet build bench/load.stet -o tmp/load && tmp/load` adds half a million prompts in shuffled order (15 MB of text), builds the table and looks up a million prompts at random, thirty times over. On a server with four cores, it peaks at 95 MB, counting the caller's own copy of the prompts, and each table takes:

| Adding | Building | Building on one core | Looking up |
|-:|-:|-:|-:|
| 17 ms | 24 ms | 63 ms | 40 ms, or 11 ms if the caller doesn't read the text |

`build` uses several cores once a table has 4,096 entries, and more as it grows. The table is the same on any number of them. A native program that calls `build` therefore links Stet's runtime for threads, about 0.9 MB, even if its table is a constant. One that only opens images doesn't, and nor does firmware that's built with `--lib c --freestanding`.

`stet build test/half_million.stet -o tmp/half_million && tmp/half_million` makes these tables of 500,000 strings each. The times include adding the strings. Strings that share their last eight bytes are sorted on one core, in a time that grows with their total size. Half a million nearly identical notices of 1,000 bytes take about 4 s (test/long_notices.stet), and twice that at 2,000 bytes. The worst that we've seen at 1,000 bytes is 9 s.

| The strings | Text | Saved | Index | Time to build |
|-|-:|-:|-:|-:|
| Made-up phrases | 14.8 MB | 3.3 MB | 1.9 MB | 0.04 s |
| Nothing in common | 16.0 MB | 0 | 1.9 MB | 0.02 s |
| All the same | 27.0 MB | all but 54 bytes | 0.4 MB | 0.06 s |
| All ending in the same 200 bytes | 103.4 MB | 20.6 MB | 2.2 MB | 0.22 s |
| Each a tail of the next, up to 499 bytes | 124.8 MB | all but 499 bytes | 1.1 MB | 0.9 s |
| The same 120 bytes, but for a few | 60.0 MB | all but 7,380 bytes | 1.3 MB | 0.45 s |

## What's proved, and what's tested
**Proved,** for tables of any size, on the tuned code itself:
- A new builder is empty. `add` refuses a prompt exactly when it's out of range or already has a different text, and then changes nothing, names that prompt and gives a reason that's true of it. Otherwise the builder holds exactly its bytes, and every other prompt is as it was.
- `replace` and `withdraw` refuse a prompt exactly when it's out of range or has no text, and then change nothing, name that prompt and give the first reason that applies. Otherwise the next table has the new text, or lacks that prompt, and every other prompt is as it was. A withdrawn prompt can be added again with any text.
- After `build`, `get` returns each prompt byte for byte, under its own language and number. It returns none for every other language and number.
- A string that repeats another, or is the tail of another, takes no room in the block. The block's size is exactly the total of the other strings.
- The same strings give the same block, whatever order they were added in, and whichever prompts have them.
- The report's counts are right: the prompts that have a text and that are missing, and the bytes of text, of the block and saved. Texts that were replaced or withdrawn count for nothing.
- `add`, `replace`, `withdraw`, `build`, `get` and `report` never panic. `build` and `get` always end, and `get` never allocates.

And of images:
- A built table's image opens, whatever follows it, and has the table's prompts, missing ones, block and report. Its directory finds the same prompts in the same bytes.
- A directory finds nothing in bytes that begin with another image that opens, unless that has the same size and checksum as its own. While they begin with its own image, it finds the same prompts, whatever follows.
- An image is just the size that its table told, and at most 64 bytes larger than the block and the index, as the report counts them.
- Any image that opens is refused if `open` is given only part of it, or if any one byte is changed. An update that stopped early in a padded partition can leave many bytes wrong. Catching that isn't proved, and rests on the checksum, which misses about one such change in four billion.
- `open` accepts exactly the bytes that keep the layout's rules and have the expected edition, and otherwise gives the first reason that applies.
- Whoever wrote an image, its report counts just the prompts and the bytes of text that its lookups return.
- Whatever the bytes, `open` and both lookups never panic or allocate, and always end.

Those claims are at the top of each function in tailtable.stet and image.stet. The ones about several calls are in proved.stet, and so is the line `must not panic`, which covers the whole package. `room_needed` in internal/room.stet says what "no room" means, and `refusal_of` in proofs/images.stet gives the layout's rules. The rest of the proof is there for the prover, and `stet prove --thorough` checks it all.

**Where the proofs stop.** They're about the source, so they trust the compiler, and the claims of Stet's own libraries, such as its sort of integers. They assume that memory doesn't run out, and that a parallel loop gives a plain loop's result. They say nothing about time.

**Only tested:**
- That the table is the same on any number of cores. test/cores.sh builds three tables with 1 to 16 cores allowed, and compares their blocks, images, lookups and reports. It gets no more threads than the machine has CPUs.
- That half a million strings are packed in seconds, for the six shapes above and the long notices.
- That half a million short prompts fit in a constant, whichever are missing or are tails, and that it's the same table as one that's packed as the program runs. The tests try thirteen fixed shapes and fourteen drawn ones. They include missing translations and gaps at both limits on entries, and tails of a common ending. The drawn gaps and tails have to leave 380 million steps unused in a full builder, and 300 million at those limits.
- That replacing and withdrawing work in a constant, and leave the same index and image as adding just the prompts that stand.
- That millions of changes to half a million prompts take seconds at most (test/many_changes.stet), and that old texts don't pile up in a builder's memory.
- That `stet add` is quick with an empty cache.
- That a lookup is quick at half a million prompts, and returns a pointer into the block. Its constant time is by design: one read of the index, or two for a very wide entry, and no search.
- That firmware holds little more than the report counts.
- That a project with claims of its own and a large constant table can be released. The gate doesn't run that test, which is slow/importer.sh.
- That the index takes only the bits that it needs, and the report's count of its bytes.
- That an image is the same in any order of adding, and as a constant.
- That the header's fields are at the offsets above. The proofs, even the one of which bytes `open` accepts, only show that they're read as they were written.
- That the image of half a million prompts (21 MB) opens in under a second, in a program that has no runtime for threads. It takes about 0.1 s (test/large_image.sh).
- That an image which claims huge counts is opened or refused at once. The time's bound is by design: `open` checks the sizes first, and then makes one pass each for the checksum, the block and any entries that take room. A lookup has no loop.
- That firmware for images takes at most 20 KB, and that its prompts are pointers into the host's bytes.
- That a directory finds nothing in just part of its own image, and that different images of one size get different checksums.
- The wording of a refusal and of a report.

The tests also compare whole tables with a plain version, from no prompts to half a million, which covers the compiled code.

**Checked at run time:** `Builder` panics if a count is negative, or the two multiply to more than 2^48, which no list can hold. Every other check in the package is proved never to fail, though many still run. For example, each `build` checks that the block is UTF-8 and that every entry of the index names whole characters of it, which lets the compiler leave all such checks out of `get`.
