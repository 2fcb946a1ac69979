# Notes

## Rules that must always hold
1. Every prompt comes back byte for byte, under its own language and number, even if it's empty or has multibyte characters.
2. A prompt that was never added, or has been withdrawn, comes back as missing, and never as an empty or somebody else's prompt.
3. A string that repeats another, or is the tail of another, takes no room in the block.
4. The same strings give the same block, whatever order they were added in.
5. A lookup takes constant time, copies nothing, and can't crash the machine, whatever it's asked for.
6. The bytes that the report calls saved really were saved.
7. Half a million strings are packed in seconds, however alike they are. The time may grow in step with their total size.
8. A table is the same whether it's packed as a constant or as the program runs.
9. Freestanding firmware never links the runtime for threads. A native program that calls `build` may, even for a constant. No program that only opens images and looks prompts up does.
10. An image that a table gave opens, and gives back exactly that table's prompts, block and report.
11. An image that's cut short, or has any one byte changed, is refused.
12. No bytes whatever can crash or hang the machine, at opening or in a lookup. Opening needs no heap, copies neither the block nor the index, and takes a time that grows only in step with the image's size.
13. The same counts, edition and prompts give the same image, in any order of adding, on any number of cores, and as a constant or as the program runs.
14. An image is at most 64 bytes larger than its block and its index.
15. Freestanding firmware that only opens images and looks prompts up holds at most 20 KB of code and data for that.
16. A replaced prompt comes back as its latest text.
17. Replacing or withdrawing a prompt changes no other prompt, and if it's refused, it changes nothing.
18. Once a different image has been written whole over its own, a directory finds nothing, short of a chance match of size and checksum.
19. Half a million short prompts fit in a constant, whichever are missing and whichever are tails of others, if the caller spends few steps on making them. Those of up to 40 bytes fit in up to three million entries, and those of up to 20 bytes in up to six million. A builder's entries are its languages times its numbers, filled or not. A constant needn't hold more.

## Other rules
- The machine has a 64-bit processor.
- Prompts are UTF-8.
- `get` returns none for a missing translation, and never picks another language by itself.
- Adding a prompt again with the same text does nothing, and the report counts it once.
- Strings are compared as bytes. Case isn't folded and Unicode isn't normalized, and a prompt may hold zero bytes.
- Only whole strings are shared. Two that merely end alike, such as "hot tea" and "iced tea", each take their full size.
- The bytes saved are the texts' total size less the block's. The index is reported separately, and isn't subtracted.
- A builder's prompts can be added to, replaced or withdrawn and then built again, which doesn't change the tables that it has already built.
- A text that was replaced or withdrawn leaves no trace. The block, the report and the image are those of a builder that was only ever given the prompts that stand.
- A builder's memory doesn't grow with the number of times that its prompts are replaced, or withdrawn and added again.
- An image ends where its header says that it does. So if wear makes that size reach past the bytes that were handed over, the reason is "cut short", and an update that stopped early in a padded partition is usually "damaged".
- Bytes that end inside the mark aren't an image. Those that have just the mark are cut short.
- An image is damaged if it claims counts that no table could have, or texts that total more than 2^56 bytes, which a report can't hold.
- An empty prompt in an image has to be inside the block and between characters, like any other.
