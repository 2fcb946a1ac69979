# What costs a constant its steps
Firmware builds a table in by making it a constant. Stet then interprets the caller's code, `add` and `build` as it compiles, and gives up after a billion steps. README.md promises that half a million prompts fit, in up to six million entries. So ten more steps for each prompt cost 5 million, and ten more for each entry cost 60 million. In a round of the sort they cost 40 million, since a short prompt may go through eight rounds.

## What things cost
Steps count statements and calls, and not the time that they'd take once compiled. Reading a field is free, and plain arithmetic nearly so. `inline` saves nothing, a `require`'s calls and loops count even if it's proved, and there are no vectors. Claims, proofs and a `proved require` cost nothing.

| For each item of a list | Steps |
|-|-:|
| `for i in 0..xs.size`, with one statement | 5 |
| `for x in xs`, with the same statement | 11 |
| The first loop, with a call of a small function | 11 |
| `all` | 17 |
| `map` | 19 |
| `is_sorted` | 23 |
| `max` or `max_by` | 37 to 39 |

A new toolchain could move these figures.

## What the code does about it
- A loop that runs for each prompt or entry goes over a range, and not over a list's items. The hottest ones write a small function's body out in place of calling it.
- A vacant entry is only looked at twice: by `Strings.filled_offsets`, and by `Index.fits`. It takes about 21 steps in all.
- A constant is sorted by quicksort.stet, whose work grows with the number of different keys. std's sorts take about as many steps for a dozen keys as for thousands.

Code that would look like a slip without this page has a comment that points here.

## Checking a change
The scripts test/constant_*.sh pack large constants. Those with drawn gaps and tails first spend the steps that README.md leaves for a caller, which is 380 million in a full builder and 300 million at the limits on entries. constant_with_drawn_tails.sh tries the sort's rounds hardest.

Stet doesn't print a constant's steps, but it does print a note for one that takes over 50 million. To count a small table's, call `spend_steps` from test/helpers/constants.stet before packing it, and search for the amount at which that note appears.
