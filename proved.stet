// Rules about several calls. These functions are only here to be proved.

// This covers the whole package, since this file imports it. In tailtable.stet, the same line would
// have every user's `stet add` prove it again, which takes over a minute.
must not panic

import ./internal/blocks { is_block_for }
import ./internal/room
import ./tailtable { Builder, ChangeRefused, Image, Refused, Unusable }

// README.md's limit on a builder. It isn't taken from the code, so that a lower one there would
// show.
const most_entries = 1 << 48

pub data Prompt { language: Int, number: Int, text: Text }

// The same strings give the same block, whatever order they were added in. It doesn't even matter
// which prompts have them, or how many do.
pub fn blocks_match(
  first: [Prompt],
  second: [Prompt],
  prompt_count: Size,
  language_count: Size,
) -> Bool fails Refused {
  require language_count * prompt_count <= most_entries
  claim if succeeds and has_texts_of(first, second) and has_texts_of(second, first) { result }

  a = builder_of(first, prompt_count, language_count)
  b = builder_of(second, prompt_count, language_count)
  prove every a_parts: List<List<u8>> {
    every b_parts: List<List<u8>> {
      if has_texts_of(first, second)
          and has_texts_of(second, first)
          and is_block_for(a_parts, a.texts())
          and is_block_for(b_parts, b.texts()) {
        a_parts == b_parts
      }
    }
  } by {
    room.same_strings_same_parts(a_parts, a.texts(), b_parts, b.texts())
  }

  a.build().block == b.build().block
}

spec fn has_texts_of(prompts: [Prompt], others: [Prompt]) -> Bool {
  every other in others {
    any prompt in prompts { prompt.text == other.text }
  }
}

fn builder_of(prompts: [Prompt], prompt_count: Size, language_count: Size) -> Builder
    fails Refused {
  require language_count * prompt_count <= most_entries
  claim if succeeds {
    (every prompt in prompts { result.texts().has(prompt.text.bytes) })
      and every text in result.texts() {
        text.is_empty() or any prompt in prompts { prompt.text.bytes == text }
      }
  }

  var builder = Builder(prompt_count, language_count)
  for done, prompt in prompts {
    invariant has_just(builder, prompts[..done])

    builder.add(prompt.language, prompt.number, prompt.text)
  }

  proof tailtable.texts_are_prompts(builder)
  builder
}

spec fn has_just(builder: Builder, prompts: [Prompt]) -> Bool {
  (every prompt in prompts {
    builder.bytes_of(prompt.language, prompt.number) == prompt.text.bytes
  })
    and every language: Int {
      every number: Int {
        builder.bytes_of(language, number) is none
          or any prompt in prompts { prompt.language == language and prompt.number == number }
      }
    }
}

// What a machine shows after a change: the one prompt is its new text, or is missing if there's
// none, and any other prompt is what it would have been.
pub fn table_shows_change(
  builder: Builder,
  language: Int,
  number: Int,
  text: Str?,
  other_language: Int,
  other_number: Int,
) -> Bool fails ChangeRefused {
  claim if succeeds { result }

  var changed = copy builder
  if text is some(wording) {
    changed.replace(language, number, wording)
  } else {
    changed.withdraw(language, number)
  }

  (earlier, later) = (builder.build(), changed.build())
  later.get(language, number) == text
    and ((other_language == language and other_number == number)
      or later.get(other_language, other_number) == earlier.get(other_language, other_number))
}

// A prompt that was withdrawn can be added again with any text.
pub fn withdrawn_is_added_again(
  edit builder: Builder,
  language: Int,
  number: Int,
  text: Str,
) -> Bool fails ChangeRefused {
  claim if succeeds { result }

  builder.withdraw(language, number)
  builder.add(language, number, text) catch _ { return false }
  builder.build().get(language, number) == text
}

// An image that a table gave opens, whatever follows it, and answers just as the table does.
pub fn image_answers_alike(
  builder: Builder,
  edition: u32,
  padding: [u8],
  language: Int,
  number: Int,
) -> Bool fails Unusable {
  claim succeeds and result

  packed = builder.build()
  flash = packed.image(edition) + padding
  proof tailtable.built_table_is_sound(builder, packed)

  // The padded bytes still begin with its image.
  proof tailtable.padding_is_ignored(packed, packed.image(edition), padding, edition)

  // So none of the reasons for refusing it applies.
  proof tailtable.own_image_is_intact(packed, flash, edition)

  image = Image.open(flash, edition)
  proof tailtable.image_agrees(image, packed, flash, edition, language, number)
  proof tailtable.directory_agrees(image, flash, language, number)
  image.get(language, number) == packed.get(language, number)
    and image.directory().get(flash, language, number) == packed.get(language, number)?.bytes
    and image.block == packed.block
    and image.report() == packed.report()
    and image.size() == packed.image_size()
}

// An image that's cut short is refused, whoever wrote it and whichever edition is expected.
pub fn cut_image_is_refused(bytes: [u8], edition: u32, expected: u32, size: Size) -> Bool
    fails Unusable {
  claim if succeeds { result }

  image = Image.open(bytes, edition)
  size >= image.size() or is_refused(bytes[..size], expected)
}

// So is one that has any one byte changed, whatever follows it.
pub fn worn_image_is_refused(bytes: [u8], edition: u32, expected: u32, at: Size, byte: u8) -> Bool
    fails Unusable {
  claim if succeeds { result }

  image = Image.open(bytes, edition)
  if at >= image.size() or bytes[at] == byte { return true }
  var worn = copy bytes
  worn[at] = byte
  proof tailtable.change_breaks_seal(image, bytes, worn, at)
  is_refused(worn, expected)
}

// Once another image is at the start of the bytes, a directory finds nothing in them, whatever
// follows that image and however few of them it's handed. The exception is an image of the same
// size that has the same checksum, in its last four bytes.
pub fn stale_directory_finds_nothing(
  earlier: [u8],
  earlier_edition: u32,
  later: [u8],
  later_edition: u32,
  handed: Size,
  language: Int,
  number: Int,
) -> Bool fails Unusable {
  claim if succeeds { result }

  image = Image.open(earlier, earlier_edition)
  size = Image.open(later, later_edition).size()
  (size == image.size() and later.le32(size - 4) == earlier.le32(size - 4))
    or image.directory().get(later.first_items(handed), language, number) is none
}

// While the bytes begin with its own image, it finds every prompt, whatever has come to follow it.
pub fn directory_outlasts_padding(
  earlier: [u8],
  edition: u32,
  later: [u8],
  language: Int,
  number: Int,
) -> Bool fails Unusable {
  claim if succeeds { result }

  image = Image.open(earlier, edition)
  proof tailtable.directory_agrees(image, earlier, language, number)
  not later.starts_with(earlier[..image.size()])
    or image.directory().get(later, language, number) == image.get(language, number)?.bytes
}

fn is_refused(bytes: [u8], edition: u32) -> Bool {
  _ = Image.open(bytes, edition) catch _ { return true }
  false
}
