# tailtable
This package packs a vending machine's prompts, in twelve languages, into one read-only block, for firmware that has very little memory. A string that repeats another, or is the tail of another, takes no room of its own, so "coffee" is stored inside "iced coffee". You ask for a prompt by language and number, and get a slice of the block in constant time. Prompts are UTF-8, and the machine must have a 64-bit processor.

There are two ways to get the prompts into a machine, and neither needs a heap there.
- **Choose a built-in table** if the prompts only change when the firmware does. It's packed as the firmware is compiled, adds about 1 KB of code, and can hold half a million short prompts.
- **Choose an image** if you want to correct a translation without new firmware, or if the table is too large to build in. You pack it at your desk and flash it to a partition of its own. The code that checks it and reads it takes about 15 KB.

You can also use both, and fall back on the built-in table when the image is damaged.

## Getting started
Make a project and add this package to it:

```sh
stet new machine tool empty
cd machine
stet add PATH_TO_THIS_FOLDER vending/tailtable
```
`stet add` doesn't run the package's proofs, so it reports a `panic`, some guards and a loop that those rule out. `stet prove deps` runs them.

Put this in src/main.stet, and `stet run` prints the three lines below it.

```stet
import vending/tailtable { Builder, Table }

const english = 0
const french = 1

fn pack() -> Table {
  var builder = Builder(2)  // Prompts 0 and 1, in languages 0 to 11.
  builder.add(english, 0, "coffee")
  builder.add(english, 1, "iced coffee")
  builder.add(french, 0, "café")
  builder.build()
}

// As a constant, the table is packed when your program is built. You can also call pack as it runs.
const prompts = pack() catch refused { panic("{refused}") }

fn main() {
  Console.print(prompts.get(french, 0) else "?")
  Console.print(prompts.get(french, 1) else prompts.get(english, 1) else "?")
  Console.print("{prompts.report()}")
}
```
```text
café
iced coffee
3 added, 21 missing; bytes: 22 of text, 16 in the block, 6 saved, 24 in the index
```

`get` returns none for a missing translation, so any fallback is your choice. The table's index has an entry for every language and number, filled or not, so number your prompts without large gaps.

For a machine in all twelve languages, run `stet run demo/main.stet` in this folder.

## A built-in table in firmware
Keep the table as a constant, and export a function that looks a prompt up:

```stet
import vending/tailtable { Builder, Table }

fn pack() -> Table {
  var builder = Builder(2)
  builder.add(0, 0, "coffee")
  builder.add(0, 1, "iced coffee")
  builder.build()
}

const prompts = pack() catch refused { panic("{refused}") }

export fn prompt(language: Int, number: Int) -> Str? { prompts.get(language, number) }
```
Save that as src/machine.stet, and run `stet build src/machine.stet --lib c --freestanding -o out`. You get a C library that holds the block, the index and about 1 KB more, and a header that declares `machine_prompt`. test/firmware.sh has a C host for such a library. If your table is very large, see [the limits](#limits).

## Images
A table's *image* is one run of bytes, which the machine checks once and then uses where it lies. This program plays both the desk that makes one and the machine that opens it.

```stet
import vending/tailtable { Builder, Image, Table }

const edition = 7  // Change this whenever you renumber the prompts.
const french = 1

fn pack(coffee: Str) -> Table {
  var builder = Builder(2)
  builder.add(french, 0, coffee)
  builder.build()
}

const built_in = pack("cafe") catch refused { panic("{refused}") }

fn run_machine(flash: [u8]) {
  image = Image.open(flash, edition) catch unusable {
    Console.print("{built_in.get(french, 0) else "?"} (built in, since {unusable})")
    return
  }

  Console.print(image.get(french, 0) else "?")
}

fn main() {
  // At your desk, you'd save these bytes with io.save, and flash the file.
  flash = pack("café").image(edition)

  // In the machine, and then after an update that didn't finish.
  run_machine(flash)
  run_machine(flash[..flash.size - 1])
}
```
```text
café
cafe (built in, since the image is cut short)
```

## Images in firmware
A C host can't keep an `Image` between calls. So it keeps a `Directory` inside a type of yours, and hands over the image's bytes again for each prompt:

```stet
import vending/tailtable { Directory, Image, Unusable }

// The host gets this as a handle, which it can store anywhere.
pub type Prompts { directory: Directory }

export fn open(flash: [u8], edition: u32) -> Prompts fails Unusable {
  Prompts { directory: Image.open(flash, edition).directory() }
}

export fn prompt(prompts: Prompts, flash: [u8], language: Int, number: Int) -> [u8]? {
  prompts.directory.get(flash, language, number)
}
```
Build it in the same way as a built-in table. On x86-64 it takes about 15 KB, most of which is Stet's check of UTF-8. test/image_firmware.sh has a C host for it.

Open the image again after each update, and keep its new directory. The reference says [what an old one finds](#directories).

## What's proved, and what's tested
**These are proved,** for tables of any size, on the tuned code itself:
- A new builder is empty. `add` refuses a prompt exactly when it's out of range or already has a different text, and then changes nothing, names that prompt and gives a reason that's true of it. Otherwise the builder holds exactly its bytes, and every other prompt is as it was.
- `replace` and `withdraw` refuse a prompt exactly when it's out of range or has no text, and then change nothing, name that prompt and give the first reason that applies. Otherwise the next table has the new text, or lacks that prompt, and every other prompt is as it was. A withdrawn prompt can be added again with any text.
- After `build`, `get` returns each prompt byte for byte, under its own language and number. It returns none for every other language and number.
- A string that repeats another, or is the tail of another, takes no room in the block. The block's size is exactly the total of the other strings.
- The same strings give the same block, whatever order they were added in, and whichever prompts have them.
- The report's counts are right: the prompts that have a text and that are missing, and the bytes of text, of the block and saved. Texts that were replaced or withdrawn count for nothing.
- `add`, `replace`, `withdraw`, `build`, `get` and `report` never panic. `build` and `get` always end, and `get` never allocates.

**These are proved of images:**
- A built table's image opens, whatever follows it, and has the table's prompts, missing ones, block and report. Its directory finds the same prompts in the same bytes.
- A directory finds nothing in bytes that begin with another image that opens, unless that has the same size and checksum as its own. While they begin with its own image, it finds the same prompts, whatever follows.
- An image is just the size that its table told, which is 60 bytes more than the block and the index, as the report counts them.
- Any image that opens is refused if `open` is given only part of it, or if any one byte is changed. An update that stopped early in a padded partition can leave many bytes wrong. Catching that isn't proved, and rests on the checksum, which misses about one such change in four billion.
- `open` accepts exactly the bytes that keep the layout's rules and have the expected edition, and otherwise gives the first reason that applies.
- Whoever wrote an image, its report counts just the prompts and the bytes of text that its lookups return.
- Whatever the bytes, `open` and both lookups never panic or allocate, and always end.

The proofs are about the source, so they trust the compiler, and the claims of Stet's own libraries, such as its sort of integers. They assume that memory doesn't run out, and that a parallel loop gives a plain loop's result. They say nothing about time.

**These are only tested:**
- A table and its image are the same in any order of adding, as a constant, and on 1 to 16 cores, as far as the test's machine has them.
- Replacing and withdrawing work in a constant, and leave the same index and image as adding just the prompts that stand. Old texts don't pile up in a builder's memory.
- Half a million strings are packed in seconds, in each of seven shapes, and millions of changes to them take seconds at most.
- Half a million short prompts fit in a constant, whichever are missing or are tails. The tests try 27 shapes.
- A lookup is quick at half a million prompts, and returns a pointer into the block or the image. Its constant time is by design, since it reads one entry of the index and has no loop.
- The image of half a million prompts opens in under a second, in a program that has no runtime for threads, and one that claims huge counts is opened or refused at once. By design, `open` checks the sizes first, and then makes one pass each for the checksum, the block and any entries that take room.
- The index takes only the bits that it needs. Firmware holds little more than the report counts for a built-in table, and at most 20 KB for opening images.
- The header's fields are at the offsets below. The proofs, even the one of which bytes `open` accepts, only show that they're read as they were written.
- A directory finds nothing in just part of its own image, and different images of one size get different checksums.
- Refusals and reports are worded as shown, `add` blames an unknown language before an unknown number, and the examples above work.
- `stet add` is quick with an empty cache, and a project with claims of its own and a large constant table can be released.

The tests also compare whole tables with a plain version, from no prompts to half a million, which covers the compiled code.

**One rule is checked at run time.** `Builder` panics if a count is negative, or the two multiply to more than 2^48. Every other check in the package is proved never to fail, though many still run.

## Reference
### Builders and tables
| Call | What it does |
|-|-|
| `Builder(prompt_count, language_count = 12)` | Makes a builder. Languages and prompts are numbered from zero. |
| `builder.add(language, number, text)` | Adds a prompt. It fails with `Refused` if the language or number is out of range, or the prompt already has a different text. |
| `builder.replace(language, number, text)` | Makes the text that prompt's, any number of times. It fails with `ChangeRefused` for an unknown language, then for an unknown number, and then for a prompt that has no text. An empty text counts as a text. |
| `builder.withdraw(language, number)` | Makes the prompt missing, so that it can be added again with any text. Nothing is renumbered. It fails as `replace` does. |
| `builder.build()` | Returns the `Table`, which later changes to the builder don't affect. |
| `table.get(language, number)` | Returns a slice of the block, in constant time. It's none if the prompt was never added or was withdrawn. An empty prompt is `""`. |
| `table.block` | The block. It has no terminators. |
| `table.report()` | Counts the prompts that have a text (`added`) and that are missing, and the bytes of text, of the block, saved, and of the index. |

A `ChangeRefused` has the `change`, `language`, `number` and `reason`, and prints as in "can't replace prompt 2 in language 1: it has no text". Replacing and withdrawing work in a constant too.

An entry of the index takes just the bits that the largest start and size need, such as 14 in the demo. After the entries come 8 spare bytes, which the report doesn't count.

### Opening and reading images
| Call | What it does |
|-|-|
| `table.image(edition)` | Returns the image, which is 60 bytes larger than the block and the index. The edition is a u32. The same counts, edition and prompts give the same bytes. |
| `table.image_size()` | Returns its exact size, without making it. |
| `Image.open(bytes, edition)` | Checks the image that the bytes begin with, at any address, and ignores what follows it. It returns an `Image` that borrows them, and needs no heap. |
| `image.get(language, number)`, `image.block`, `image.report()` | Answer as the table did. A prompt is a slice of the bytes, found in constant time. |
| `image.size()`, `image.language_count()`, `image.prompt_count()` | Return its size without any padding, and the counts that its builder had. |
| `image.directory()` | Returns a `Directory`, which borrows nothing, so a host can keep it between calls. |
| `directory.get(bytes, language, number)` | Looks a prompt up in the image's bytes, in constant time, without opening it again. |

`open` fails with an `Unusable`, which can be printed. It's the first of these that applies:

| Reason | The bytes |
|-|-|
| `:not_an_image` | don't begin with the whole mark. |
| `:unknown_version` | name a version other than 1. |
| `:cut_short` | end inside the header, or before the size that it gives. |
| `:damaged` | break any other rule of the layout, below. An update that stopped early in a padded partition usually gets this. |
| `:another_edition(n)` | are a good image of edition n. |

### Directories
`directory.get` reads nothing outside the bytes that it's given. It returns none if they're too few. Once a different image has been written whole at their start, it finds nothing until you open that one and keep its directory, whatever the new image's size and edition, and whether or not the rest was erased. The one exception is an image of the same size that happens to have the same checksum, as about one in four billion does. Writing the same image again does no harm, and nor does any change past its end.

In constant time, a directory can't be sure to notice a byte that wears after opening, or an update that's only partly written. It may then return wrong text, which is why it returns bytes and not a Str. `open` checks for both.

### Limits
A builder's *entries* are its languages times its numbers, filled or not, so missing translations and gaps in the numbering count alike. It can have at most 2^48.

Stet gives up on a constant after a billion steps, which limits a built-in table. These fit, whichever prompts are tails of others, if your own code spends few steps on making them:

| Prompts | Longest prompt | Entries |
|-:|-:|-:|
| 500,000 | 40 bytes | 3 million |
| 500,000 | 20 bytes | 6 million |

A larger builder may not fit. Longer prompts take more steps, and so does each replacement or withdrawal. A table that doesn't fit has to be packed as a program runs, which can save it as an image.

Your own code can say `must only panic explicitly`, but not `must not panic`, since Stet doesn't use a package's claims to meet that line. Nor can it say `must terminate` if it calls `build` as it runs.

`build` uses several cores once a table has 4,096 entries, and more as it grows. A native program that calls `build` therefore links Stet's runtime for threads, about 0.9 MB, even if its table is a constant. One that only opens images doesn't, and nor does firmware that's built with `--lib c --freestanding`.

### The image's layout
Numbers are unsigned and little-endian, and nothing is aligned.

| Offset | Bytes | Contents |
|-:|-:|-|
| 0 | 9 | The mark, `TAILTABLE` in ASCII |
| 9 | 1 | The layout's version, 1 |
| 10 | 1 | S, the bits in an entry's first field, at most 57 |
| 11 | 1 | Z, the bits in its second field, at most 57 |
| 12 | 4 | The edition |
| 16 | 8 | The image's size, which must be 60 + B + I |
| 24 | 8 | L, the count of languages, at most 2^56 |
| 32 | 8 | P, the count of prompts in each, at most 2^56. L × P is at most 2^48 |
| 40 | 8 | B, the block's size |
| 48 | B | The block, which must be UTF-8 |
| 48 + B | I | The index. I is L × P × (S + Z) ÷ 8, rounded up |
| 48 + B + I | 8 | Spare bytes, so that any field can be read by one 64-bit load |
| 56 + B + I | 4 | The CRC-32 of all the bytes before it, as in zip and PNG (0xCBF43926 for `123456789`) |

Bit k of the index is bit k mod 8 of its byte k ÷ 8, where bit 0 is the lowest. A prompt's entry begins at bit (language × P + number) × (S + Z), and has two fields, each with its lowest bit first: the prompt's start in the block, and then its size plus one. If the second field is zero the prompt is missing, and the first is ignored. A field of no bits is zero. We write zeros in ignored fields, after the last entry and in the spare bytes, but only the checksum covers those.

Every prompt, even an empty one, must start and end at the start of one of the block's characters, or at the block's end. The prompts' sizes must total at least B, and at most 2^56. The report isn't stored, and is counted from the entries.

## Measurements
### A constant's steps
These figures are for half a million prompts within the limits above, over four dozen shapes. The dearest shape is a long common ending whose tails are prompts too.

| The work | Millions of steps, out of 1,000 |
|-|-:|
| Adding and building, with none missing | About 290 to 610 |
| The same, at the limits on entries | Up to 700 |
| Making each text by one interpolation | About 80 to 120 |
| Making, adding and building, with none missing | Up to 730 |

Phrases of five words (32 bytes on average) fit up to about a million prompts, and those of six (38 bytes) up to about 900,000.

### Speed
On four cores, half a million made-up phrases take about 40 ms to add and build, in under 100 MB, and a million lookups take another 40 ms. Strings that share long endings take longer, in step with their total size. The worst that we've seen for half a million strings of 1,000 bytes is 9 s. bench/README.md has the benchmarks and all their figures.

The image of half a million prompts (21 MB) opens in about 0.1 s. With an empty cache on four cores, `stet add` takes about 7 seconds, and `stet prove deps` about a minute. Your first release also proves some of this package's claims, which takes up to a minute.

## Working on the package
`stet prove --thorough` checks every proof, and `stet test --thorough --scripts` runs the tests and the scripts in test/. Run slow/importer.sh too, which releases a project that uses the package. NOTES.md has the rules that must always hold, and internal/STEPS.md says what to know before you change `add` or `build`.

The claims are at the top of each function in tailtable.stet and image.stet, and proofs/ defines their words. The ones about several calls are in proved.stet, and so is the line `must not panic`, which covers the whole package. `room_needed` in internal/room.stet says what "no room" means, and `refusal_of` in proofs/images.stet gives the layout's rules. The rest of the proof is there for the prover.
