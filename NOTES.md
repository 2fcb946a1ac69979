# Notes

## Open questions
- **Should a missing translation fall back on another language?** The spec leaves it to us. The lookup returns none, so that a machine never shows the wrong language unless its author asked for that.
- **Are prompts always UTF-8?** We assume so, which lets a lookup return text without checking its bytes. A display that wants another encoding has to convert it.
- **Is a faster build worth a larger program?** The tuning ticket puts time first, so `build` uses every core, which makes it nearly three times as fast on four. That adds about 0.9 MB to a native program, even one whose table is a constant, though nothing to freestanding firmware.
- **Should the bytes saved allow for the index?** They don't, since the spec only speaks of the block. So a small table can report a saving that its index outweighs: the demo saves 79 bytes, and its index takes 105, plus 8 spare ones that the report leaves out.
- **Does firmware need a table that's too large to be a constant?** The limit is around half a million prompts, and a little under that for some texts. We assume that's enough. More would take a way to save a built table and embed it.
- **Does the machine have a 64-bit processor?** Stet has no target yet for a microcontroller, and the index is private, so only code that Stet compiles can look a prompt up.

## Rules that must always hold
1. Every prompt comes back byte for byte, under its own language and number, even if it's empty or has multibyte characters.
2. A prompt that was never added comes back as missing, and never as an empty or somebody else's prompt.
3. A string that repeats another, or is the tail of another, takes no room in the block.
4. The same strings give the same block, whatever order they were added in.
5. A lookup takes constant time, copies nothing, and can't crash the machine, whatever it's asked for.
6. The bytes that the report calls saved really were saved.
7. Half a million strings of a prompt's size are packed in seconds, however alike they are.

## Other rules
- Adding a prompt again with the same text does nothing, and the report counts it once.
- Strings are compared as bytes. Case isn't folded and Unicode isn't normalized, and a prompt may hold zero bytes.
- Only whole strings are shared. Two that merely end alike, such as "hot tea" and "iced tea", each take their full size.
- The bytes saved are the texts' total size less the block's. The index is reported separately, and isn't subtracted.
- A builder can be added to and built again, which doesn't change the tables that it has already built.
