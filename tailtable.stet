// Packs prompts in several languages into one read-only block, in which a string that ends another
// takes no room of its own.

pub module

import crc
import ./internal/blocks { is_block_for, joined, total_size }
import ./internal/buckets
import ./internal/checksum { small_crc32 }
import ./internal/header { Header, checksum_size, header_size, mark, version }
import ./internal/index { Format, Index, Span, entries_in }
import ./internal/limits { most_slots }
import ./internal/packing { Packed, pack }
import ./internal/room
import ./internal/strings { Strings, texts_are_whole }

part image, refusals, proofs/images, proofs/prompts

// Each language has a slot for each number. Both count from zero.
type Grid { language_count: Size, prompt_count: Size }
  where language_count * prompt_count <= most_slots

fn Grid.slot(self, language: Int, number: Int) -> Size? {
  claim (result is not none) == (0 <= language < @language_count and 0 <= number < @prompt_count)
  claim if result is some(slot) { slot < @language_count * @prompt_count }

  if not (0 <= language < @language_count and 0 <= number < @prompt_count) { return none }
  language * @prompt_count + number
}

// Collects prompts.
pub type Builder { grid: Grid, strings: Strings }
  where strings.slot_count() == grid.language_count * grid.prompt_count

// Makes a builder for prompts numbered 0..prompt_count, in languages numbered 0..language_count.
// The two may multiply to at most 2^48.
pub fn Builder.new(prompt_count: Size, language_count: Size = 12) -> Builder {
  require language_count * prompt_count <= most_slots, "no list can have a slot for every prompt"
  claim never panics
  claim result.grid.language_count == language_count and result.grid.prompt_count == prompt_count
  claim every language: Int {
    every number: Int { result.bytes_of(language, number) is none }
  }

  Builder {
    grid: Grid { language_count, prompt_count },
    strings: Strings.new(language_count * prompt_count),
  }
}

// Adds a prompt, or fails and changes nothing. Adding the same one again does no harm. A different
// text for it is refused, since keeping either would make the table depend on their order.
pub fn Builder.add(edit self, language: Int, number: Int, text: Str) fails Refused {
  spec grid = old @grid
  spec is_inside = 0 <= language < grid.language_count and 0 <= number < grid.prompt_count
  spec earlier = (old self).bytes_of(language, number)

  claim never panics
  claim succeeds == (is_inside and (earlier is none or earlier == text.bytes))
  claim if succeeds { @bytes_of(language, number) == text.bytes } else { identical(self, old self) }
  claim @keeps_others(old self, language, number)

  // A refusal names the prompt, and gives a reason that's true of it.
  claim if fails Refused(refused) {
    refused.language == language and refused.number == number and match refused.reason {
      :unknown_language => not (0 <= language < grid.language_count)
      :unknown_number => not (0 <= number < grid.prompt_count)
      :has_other_text => earlier is not none and earlier != text.bytes
    }
  }

  slot = @grid.slot(language, number)
    else fail Refused { language, number, reason: @grid.unknown(language).reason }

  if not @strings.has(slot) {
    @strings.put(slot, text)
  } else if @strings.get(slot) != text {
    fail Refused { language, number, reason: :has_other_text }
  }
}

// Gives a prompt another text in place of the one that it has, or fails and changes nothing.
pub fn Builder.replace(edit self, language: Int, number: Int, text: Str) fails ChangeRefused {
  claim never panics
  claim succeeds == ((old self).bytes_of(language, number) is not none)
  claim if succeeds { @bytes_of(language, number) == text.bytes } else { identical(self, old self) }
  claim if fails ChangeRefused(refused) { refused == @refusal(:replace, language, number) }
  claim @keeps_others(old self, language, number)

  slot = @slot_to_change(:replace, language, number)
  @strings.remove(slot)
  @strings.put(slot, text)
}

// Makes a prompt missing, or fails and changes nothing. It can then be added again with any text.
pub fn Builder.withdraw(edit self, language: Int, number: Int) fails ChangeRefused {
  claim never panics
  claim succeeds == ((old self).bytes_of(language, number) is not none)
  claim if succeeds { @bytes_of(language, number) is none } else { identical(self, old self) }
  claim if fails ChangeRefused(refused) { refused == @refusal(:withdraw, language, number) }
  claim @keeps_others(old self, language, number)

  slot = @slot_to_change(:withdraw, language, number)
  @strings.remove(slot)
}

// A prompt that has no text is refused, since that's most likely a mistyped number.
fn Builder.slot_to_change(self, change: Change, language: Int, number: Int) -> Size
    fails ChangeRefused {
  slot = @grid.slot(language, number) else {
    reason = @grid.unknown(language).change_reason
    fail ChangeRefused { change, language, number, reason }
  }

  if not @strings.has(slot) {
    fail ChangeRefused { change, language, number, reason: :has_no_text }
  }

  slot
}

// Packs the prompts as they stand. The table doesn't depend on the builder afterward.
pub fn Builder.build(self) -> Table {
  // Every prompt comes back byte for byte, and one that has no text is missing.
  claim every language: Int {
    every number: Int {
      result.get(language, number)?.bytes == @bytes_of(language, number)
    }
  }

  // A string that repeats another, or is the tail of another, takes no room.
  claim result.block.size == room.room_needed(@texts())

  // The block is just the strings that do take room, in an order that depends on nothing else.
  claim any parts: List<List<u8>> {
    is_block_for(parts, @texts()) and result.block.bytes == joined(parts)
  }

  // The report counts the prompts that stand, and what it calls saved is the text that takes no
  // room.
  claim result.report().added == @prompts().count(prompt => prompt is not none)
  claim result.report().missing == @prompts().count(prompt => prompt is none)
  claim result.report().text_bytes == total_size(@texts())
  claim result.report().saved_bytes == total_size(@texts()) - result.block.size

  claim result.grid == @grid
  claim never panics
  claim terminates

  Packed { block, index, parts } = pack(@strings, buckets.levels_for(@strings.slot_count()))
  prove every slot in 0..index.format.slot_count {
    if index.entry(slot) is some(span) {
      span.fits(block) and span.text(block) == @strings.text_in(slot)
    }
  } by {
    if index.entry(slot) is some(span) { packing.entry_reads_back(@strings, parts, slot, span) }
  }

  proof prompts_are_slots(self)
  proof texts_are_whole(@strings)
  proof room.block_takes_least_room(parts, @texts())

  totals = Totals { added: @strings.count, text_bytes: @strings.text_bytes() }
  Table { block, grid: @grid, index, totals }
}

// Packed prompts, which nothing can change. The block has no separators or terminators.
//
// Its rules and its parts' are `where`s, and not claims. A caller's release would have to prove a
// claim afresh for a constant table, and can't for a large one.
pub type Table { pub readonly block: Text, grid: Grid, index: Index, totals: Totals }
  where index.format.slot_count == grid.language_count * grid.prompt_count,
    index.fits(block),
    totals.added <= index.format.slot_count,
    block.size <= totals.text_bytes

// Returns a prompt as a slice of the block, in constant time. Returns none if it was never added
// or was withdrawn, and for any language or number that the table doesn't have.
pub fn Table.get(self, language: Int, number: Int) -> Str? {
  claim never panics
  claim never allocates
  claim terminates
  claim if result is not none {
    0 <= language < @grid.language_count and 0 <= number < @grid.prompt_count
  }

  claim result?.bytes == @bytes_of(language, number)

  slot = try @grid.slot(language, number)
  span = try @span_at(slot)
  @block[span.start..span.start + span.size]
}

// Every span was checked when the table was made. This claim passes that on to `get`, which then
// has no need to read the block, and so saves a cache miss or two.
fn Table.span_at(self, slot: Size) -> Span? {
  require slot < @index.format.slot_count
  claim if result is some(span) { span.fits(@block) }
  claim result == @index.entry(slot)

  @index.get(slot)
}

// What a table holds, and the memory that it takes.
pub data Report {
  added: Size,       // The prompts that have a text, counting each language.
  missing: Size,     // Those that have none.
  text_bytes: Size,  // What the texts would take if each were stored separately.
  block_bytes: Size,
  saved_bytes: Size,  // The difference of those two. It leaves out the index.
  index_bytes: Size,
}

Report is Shown {
  fn text(self) -> Text {
    "{@added.with_commas()} added, {@missing.with_commas()} missing; "
      + "bytes: {@text_bytes.with_commas()} of text, {@block_bytes.with_commas()} in the block, "
      + "{@saved_bytes.with_commas()} saved, {@index_bytes.with_commas()} in the index"
  }
}

pub fn Table.report(self) -> Report {
  claim result.block_bytes == @block.size
  claim never panics

  @totals.report(@index.format, @block)
}

// The prompts that have a text, and the sum of their sizes.
type Totals { added: Size, text_bytes: Size }

// The report of a table or an image that has these totals.
fn Totals.report(self, format: Format, block: Str) -> Report {
  require @added <= format.slot_count, block.size <= @text_bytes

  Report {
    added: @added,
    missing: format.slot_count - @added,
    text_bytes: @text_bytes,
    block_bytes: block.size,
    saved_bytes: @text_bytes - block.size,
    index_bytes: format.entry_bytes(),
  }
}
