# Notes

## Rules that must always hold
1. Every prompt comes back byte for byte as its latest text, under its own language and number, even if it's empty or has multibyte characters. One that was never added, or has been withdrawn, comes back as missing, and never as an empty or somebody else's prompt.
2. Replacing or withdrawing a prompt changes no other prompt, and if it's refused, it changes nothing.
3. A string that repeats another, or is the tail of another, takes no room in the block. The bytes that the report calls saved really were saved.
4. The same strings give the same block, and the same counts, edition and prompts give the same table and image. That holds in any order of adding, whatever was replaced or withdrawn on the way, on any number of cores, and as a constant or as the program runs.
5. An image that a table gave opens, and gives back exactly that table's prompts, block and report. It's at most 64 bytes larger than its block and its index.
6. An image that's cut short, or has any one byte changed, is refused.
7. Once a different image has been written whole over its own, a directory finds nothing, short of a chance match of size and checksum.
8. No lookup and no opening can crash or hang the machine, whatever it's asked for and whatever the bytes. A lookup takes constant time and copies nothing. Opening needs no heap, copies neither the block nor the index, and takes a time that grows only in step with the image's size.
9. Half a million strings are packed in seconds, however alike they are. The time may grow in step with their total size.
10. Half a million short prompts fit in a constant, whichever are missing and whichever are tails of others, if the caller spends few steps on making them. Those of up to 40 bytes fit in up to three million entries, and those of up to 20 bytes in up to six million. A builder's entries are its languages times its numbers, filled or not.
11. Freestanding firmware never links the runtime for threads, and nor does any program that only opens images and looks prompts up. Freestanding firmware that does only that holds at most 20 KB of code and data for it.

## Other rules
- Adding a prompt again with the same text does nothing, and the report counts it once.
- Strings are compared as bytes. Case isn't folded and Unicode isn't normalized, and a prompt may hold zero bytes.
- Only whole strings are shared. Two that merely end alike, such as "hot tea" and "iced tea", each take their full size.
- The bytes saved are the texts' total size less the block's. The index is reported separately, and isn't subtracted.
- A builder's memory doesn't grow with the number of times that its prompts are replaced, or withdrawn and added again.
