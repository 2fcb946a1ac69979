# Reviews

## 2027-01-07, at dce5113
One bug, which stops a build with an error, and one documented gap for the owner to decide.

### Bug: half a million short prompts don't fit in a constant if most translations are missing
**Input.** 500,000 prompts of at most 18 bytes. Three of the twelve languages are translated, and the numbers have no gaps:

```stet
import vending/tailtable { Builder, Table }

fn pack() -> Table {
  var builder = Builder(166_667)
  for n in 0..500_000 { builder.add(n % 3, n / 3, "{n} is sold out") }
  builder.build()
}

const prompts = pack() catch refused { panic("{refused}") }

fn main() { Console.print("{prompts.report()}") }
```

**The right answer.** It builds, and reports 500,000 added and 1,500,004 missing. NOTES.md says "Half a million prompts of up to about 40 bytes fit in a constant, if the caller spends few steps on making them", with no exception for missing translations, which SPEC.md expects. Firmware without a heap has no other way to have a table built in.

**What it did.** `stet run` gave "const-not-computable: Can't compute the constant `prompts` because it takes more than a billion steps".
- The same texts fail in one or two of the twelve languages too, and fit in four.
- In two languages they fit if the builder has just those two, as `Builder(250_000, 2)`. With all twelve, they pack as the program runs.
- One set of 40-byte phrases already failed in four of the twelve languages, and fitted in six.
- `Builder(330_000)` fails with a single prompt in it, and `Builder(250_000)` fits.

### For the owner: a directory that's kept across an update can give a wrong prompt
README.md says to open the image again after an update, and that `directory.get` can only notice a changed checksum. So this isn't counted as a bug, but a host that forgets gets no warning.

**Input.** Three prompts in two languages. Language 0 has "tea", "pay by card" and "sold out", and language 1 has "thé" and "payez par carte". Put that table's image (110 bytes) in a padded partition, open it and keep its directory. Withdraw (0, 1), and write the new image (98 bytes, the same edition) at the partition's start, without erasing the rest. The old checksum is still in its place.

**What it did.** The old directory gave "thésold outpayez p" for (1, 0), and none for the other prompts. The new image opens without complaint. Likewise, a byte of the block that wears after opening comes back as it is, such as "Xhé".

**To decide.** Is that acceptable, or should a directory find nothing once a shorter image has been written over its own?

### What else was tried, with no fault found
All of it was from a separate project that added the package, and nothing of it is committed.
- 600 random histories of adding, replacing and withdrawing, on 1, 2 and 4 cores, against a plain model and a reader written from README.md's layout. They had zero bytes, multibyte and empty texts, long shared endings, texts of about 65,535 bytes, and counts at the edges of a bucket and a page. Every refusal, lookup, block, report and image agreed.
- 200,000 images from another writer, with odd widths, huge counts, bad UTF-8, changed bytes and cuts. Each opened, or got the reason, that README.md gives. An update that stopped at any byte, over a longer image, a shorter one or erased flash, never opened as a mixture.
- 24 more shapes of half a million prompts of up to 40 bytes as constants, with none missing. All fitted, and gave the same image as at run time.
- A standard set kept as a constant builder, then copied and changed, in a released program and in released freestanding firmware.
- Half a million nearly identical or nested strings of 1,000 to 2,000 bytes (under 4 s), six million short ones (2 s), three of 100 MB, and one of 600 MB among short ones.

## 2027-01-07, at 59c9202
A second look, at what the review above didn't try. One more bug, which also stops a build with an error. No wrong prompt, lost data or panic was found. The code hasn't changed since that review, so its bug and its question are still open.

### Bug: a few shared tails keep half a million short prompts out of a constant
**Input.** 500,004 prompts of at most 40 bytes. Nearly all end in the same sentence, and seven in the last language are tails of that sentence. Unlike in the bug above, no translation is missing.

```stet
import vending/tailtable { Builder, Table }

const tails: [Str; _] = [
  "item.", "new item.", "a new item.", "try a new item.", "so try a new item.",
  "out, so try a new item.", "sold out, so try a new item.",
]

fn pack() -> Table {
  var builder = Builder(41_667)
  for language in 0..12 {
    for number in 0..41_667 {
      builder.add(language, number, "{number}-{language} is sold out, so try a new item.")
    }
  }

  for k, tail in tails { builder.replace(11, 41_660 + k, tail) }
  builder.build()
}

const prompts = pack() catch refused { panic("{refused}") }

fn main() { Console.print("{prompts.report()}") }
```

**The right answer.** It builds, and prints what `pack` gives as the program runs, in 0.2 s: "500,004 added, 0 missing; bytes: 19,449,999 of text, 14,883,210 in the block, 4,566,789 saved, 1,875,015 in the index". NOTES.md says "Half a million prompts of up to about 40 bytes fit in a constant, if the caller spends few steps on making them". This caller spends about 120 million of the billion, on one interpolation for each prompt, as the project's own tests do. Tails of other prompts are what the package is for.

**What it did.** `stet run`, `stet build` and `stet build --lib c --freestanding` (with an export in place of `main`) all gave "const-not-computable: Can't compute the constant `prompts` because it takes more than a billion steps".
- It fits without the seven tails, in about 730 million steps. It also fits if those seven prompts are "tea", or if the same tails go in language 0 in place of 11.
- It isn't about `replace`. Adding the tails to empty slots fails too.
- Prompts of at most 38 bytes failed too, with the ending " is out of stock, so try a new" and its eight whole-word tails.
- Fourteen like shapes that did fit took from about 890 million steps to nearly the billion, where README.md has measured 400 to 730 million.

### What else was tried, with no fault found
All of it was from a separate project that added the package, and nothing of it is committed.
- **Other hosts.** 60 random histories of adding, replacing and withdrawing through a Python library, against a plain model, with zero bytes, byte order marks, CR LF and four-byte characters. WebAssembly and JavaScript libraries gave the same prompts, reports and images. A lookup through a handle took about as long at half a million prompts as at 120.
- **Several callers.** One builder was built from 8 Python threads, in a forked child, in 16 tasks, inside a parallel loop, and after 56 builds that a CPU limit stopped partway. Every image was the same.
- **Sizes.** A block of 4.5 GB, with every prompt read back from the table, its image and its directory. Builders of 2^56 languages and no prompts, and the reverse.
- **Firmware,** built for x86-64 and arm64 and measured, but not run: README.md's, one that keeps an `Image`, one that falls back on a built-in table, a constant table, and a constant image with a constant directory. Those that open images took about 15 KB and 9 KB, and a constant's block was in read-only memory.
- **Constants of half a million prompts** in Russian, Japanese and emoji, parsed from an embedded file, added twice, with 50,000 replacements, and as an image that's opened in another constant. All fitted.
- **Releases** of freestanding firmware with half a million prompts, and of a program that replaces, withdraws and opens an image under `must only panic explicitly`.
