# Notes

## Rules that must always hold
1. Every prompt comes back byte for byte, under its own language and number, even if it's empty or has multibyte characters.
2. A prompt that was never added comes back as missing, and never as an empty or somebody else's prompt.
3. A string that repeats another, or is the tail of another, takes no room in the block.
4. The same strings give the same block, whatever order they were added in.
5. A lookup takes constant time, copies nothing, and can't crash the machine, whatever it's asked for.
6. The bytes that the report calls saved really were saved.
7. Half a million strings are packed in seconds, however alike they are. The time may grow in step with their total size.
8. A table is the same whether it's packed as a constant or as the program runs.
9. Freestanding firmware never links the runtime for threads. A native program that calls `build` may, even for a constant.

## Other rules
- Half a million prompts of up to about 40 bytes fit in a constant, if the caller spends few steps on making them. A constant needn't hold more.
- The machine has a 64-bit processor.
- Prompts are UTF-8.
- `get` returns none for a missing translation, and never picks another language by itself.
- Adding a prompt again with the same text does nothing, and the report counts it once.
- Strings are compared as bytes. Case isn't folded and Unicode isn't normalized, and a prompt may hold zero bytes.
- Only whole strings are shared. Two that merely end alike, such as "hot tea" and "iced tea", each take their full size.
- The bytes saved are the texts' total size less the block's. The index is reported separately, and isn't subtracted.
- A builder can be added to and built again, which doesn't change the tables that it has already built.
