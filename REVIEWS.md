# Reviews

## 2027-01-07, at dce5113
One bug, which stops a build with an error, and one documented gap for the owner to decide.

### Bug: half a million short prompts don't fit in a constant if most translations are missing
**Input.** 500,000 prompts of at most 18 bytes. Three of the twelve languages are translated, and the numbers have no gaps:

```stet
import vending/tailtable { Builder, Table }

fn pack() -> Table {
  var builder = Builder(166_667)
  for n in 0..500_000 { builder.add(n % 3, n / 3, "{n} is sold out") }
  builder.build()
}

const prompts = pack() catch refused { panic("{refused}") }

fn main() { Console.print("{prompts.report()}") }
```

**The right answer.** It builds, and reports 500,000 added and 1,500,004 missing. NOTES.md says "Half a million prompts of up to about 40 bytes fit in a constant, if the caller spends few steps on making them", with no exception for missing translations, which SPEC.md expects. Firmware without a heap has no other way to have a table built in.

**What it did.** `stet run` gave "const-not-computable: Can't compute the constant `prompts` because it takes more than a billion steps".
- The same texts fail in one or two of the twelve languages too, and fit in four.
- In two languages they fit if the builder has just those two, as `Builder(250_000, 2)`. With all twelve, they pack as the program runs.
- One set of 40-byte phrases already failed in four of the twelve languages, and fitted in six.
- `Builder(330_000)` fails with a single prompt in it, and `Builder(250_000)` fits.

### For the owner: a directory that's kept across an update can give a wrong prompt
README.md says to open the image again after an update, and that `directory.get` can only notice a changed checksum. So this isn't counted as a bug, but a host that forgets gets no warning.

**Input.** Three prompts in two languages. Language 0 has "tea", "pay by card" and "sold out", and language 1 has "thé" and "payez par carte". Put that table's image (110 bytes) in a padded partition, open it and keep its directory. Withdraw (0, 1), and write the new image (98 bytes, the same edition) at the partition's start, without erasing the rest. The old checksum is still in its place.

**What it did.** The old directory gave "thésold outpayez p" for (1, 0), and none for the other prompts. The new image opens without complaint. Likewise, a byte of the block that wears after opening comes back as it is, such as "Xhé".

**To decide.** Is that acceptable, or should a directory find nothing once a shorter image has been written over its own?

### What else was tried, with no fault found
All of it was from a separate project that added the package, and nothing of it is committed.
- 600 random histories of adding, replacing and withdrawing, on 1, 2 and 4 cores, against a plain model and a reader written from README.md's layout. They had zero bytes, multibyte and empty texts, long shared endings, texts of about 65,535 bytes, and counts at the edges of a bucket and a page. Every refusal, lookup, block, report and image agreed.
- 200,000 images from another writer, with odd widths, huge counts, bad UTF-8, changed bytes and cuts. Each opened, or got the reason, that README.md gives. An update that stopped at any byte, over a longer image, a shorter one or erased flash, never opened as a mixture.
- 24 more shapes of half a million prompts of up to 40 bytes as constants, with none missing. All fitted, and gave the same image as at run time.
- A standard set kept as a constant builder, then copied and changed, in a released program and in released freestanding firmware.
- Half a million nearly identical or nested strings of 1,000 to 2,000 bytes (under 4 s), six million short ones (2 s), three of 100 MB, and one of 600 MB among short ones.
