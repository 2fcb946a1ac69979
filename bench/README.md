# Benchmarks
Run these from the project's top.

`stet build bench/load.stet -o tmp/load && tmp/load` adds half a million prompts in shuffled order (15 MB of text), builds the table and looks up a million prompts at random, thirty times over. On a server with four cores, it peaks at 95 MB, counting the caller's own copy of the prompts, and each table takes:

| Adding | Building | Building on one core | Looking up |
|-:|-:|-:|-:|
| 17 ms | 24 ms | 63 ms | 40 ms, or 11 ms if the caller doesn't read the text |

`stet build test/half_million.stet -o tmp/half_million && tmp/half_million` makes these tables of 500,000 strings each. The times include adding the strings. Strings that share their last eight bytes are sorted on one core, in a time that grows with their total size. Half a million nearly identical notices of 1,000 bytes take about 4 s (test/long_notices.stet), and twice that at 2,000 bytes. The worst that we've seen at 1,000 bytes is 9 s.

| The strings | Text | Saved | Index | Time to build |
|-|-:|-:|-:|-:|
| Made-up phrases | 14.8 MB | 3.3 MB | 1.9 MB | 0.04 s |
| Nothing in common | 16.0 MB | 0 | 1.9 MB | 0.02 s |
| All the same | 27.0 MB | all but 54 bytes | 0.4 MB | 0.06 s |
| All ending in the same 200 bytes | 103.4 MB | 20.6 MB | 2.2 MB | 0.22 s |
| Each a tail of the next, up to 499 bytes | 124.8 MB | all but 499 bytes | 1.1 MB | 0.9 s |
| The same 120 bytes, but for a few | 60.0 MB | all but 7,380 bytes | 1.3 MB | 0.45 s |
