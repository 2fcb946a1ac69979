import codec
import ./internal/samples { Sample, crowd }

const coffees: List<Prompt> = [
  Prompt { language: 0, number: 0, text: "coffee" },
  Prompt { language: 0, number: 1, text: "iced coffee" },
  Prompt { language: 1, number: 0, text: "café" },
]

const teas: List<Prompt> = [
  Prompt { language: 0, number: 0, text: "tea" },
  Prompt { language: 0, number: 1, text: "hot tea" },
  Prompt { language: 0, number: 2, text: "iced tea" },
  Prompt { language: 1, number: 0, text: "" },
  Prompt { language: 1, number: 1, text: "thé" },
]

const small = table_of(coffees, 2) catch refused { panic("{refused}") }
const tea_image = table_of(teas, 3, 2).image(7) catch refused { panic("{refused}") }

// The standard set's image takes 110 bytes, and the one that lacks "pay by card" takes 98.
fn standard_image(edition: u32) -> List<u8> { standard().build().image(edition) }

fn shorter_image(edition: u32) -> List<u8> {
  var builder = standard()
  builder.withdraw(0, 1)
  builder.build().image(edition)
}

fn image_of(samples: [Sample], edition: u32) -> List<u8> {
  table_of(dealt(samples.map(sample => sample.text())), samples.size.ceil_div(12)).image(edition)
}

fn changed(bytes: [u8], at: Int, byte: u8) -> List<u8> {
  var result = copy bytes
  result[at] = byte
  result
}

fn padded(bytes: [u8]) -> List<u8> { bytes + List.filled(64, u8(0xff)) }

// Writes an image at the partition's start, and erases nothing else.
fn updated(flash: [u8], bytes: [u8]) -> List<u8> { bytes + flash[min(bytes.size, flash.size)..] }

fn expect_same_answers(bytes: [u8], edition: u32, packed: Table) {
  image = Image.open(bytes, edition)
  expect image.block == packed.block and image.report() == packed.report()
  expect image.size() == packed.image_size()
  for language in -1..=image.language_count() {
    for number in -1..=image.prompt_count() {
      expect image.get(language, number) == packed.get(language, number)
      expect image.directory().get(bytes, language, number) == packed.get(language, number)?.bytes
    }
  }
}

fn expect_no_standard_prompt(directory: Directory, flash: [u8]) {
  for language in 0..2 {
    for number in 0..3 { expect directory.get(flash, language, number) is none }
  }
}

test "the small table's image, worked by hand" {
  header = "5441494c5441424c45"
    + "01"
    + "04"
    + "04"
    + "07000000"
    + "6400000000000000"
    + "0c00000000000000"
    + "0200000000000000"
    + "1000000000000000"

  // Each entry is a byte, whose low half is the start and whose high half is the size plus one.
  index = "7ac560" + "00".repeat(21 + 8)
  var wanted = concat([try codec.from_hex(header), "caféiced coffee", try codec.from_hex(index)])
  wanted.put_le32(crc.crc32(0, wanted))
  expect small.image(7) == wanted
  expect small.image_size() == wanted.size <= 104
}

test "all 120 orders of adding give one image, and so does a constant" {
  var left = copy teas
  order = [
    left.remove(each(0..5)),
    left.remove(each(0..4)),
    left.remove(each(0..3)),
    left.remove(each(0..2)),
    left[0],
  ]
  expect table_of(order, 3, 2).image(7) == tea_image and tea_image.size <= 90
}

test "a table with nothing added has a tiny image" {
  empty = Builder(each(0, 1_000_000)).build()
  expect empty.image(7).size == empty.image_size() <= 64
}

test "the small table's image opens at any address, whatever follows it, in any edition" {
  (offset, edition) = (each(0, 1, 3), each(u32(7), 0, 4_294_967_295))
  flash = List.filled(offset, u8(0)) + small.image(edition) + List.filled(each(0, 4096), u8(0xff))
  image = Image.open(flash[offset..], edition)
  expect image.language_count() == 12 and image.prompt_count() == 2
  expect image.get(1, 0) == "café" and image.get(0, 0) == "coffee"
  expect image.get(1, 1) is none and image.get(12, 0) is none and image.get(0, -1) is none
  expect image.get(Int.max_value(), Int.max_value()) is none
  expect "{image.report()}"
    == "3 added, 21 missing; bytes: 22 of text, 16 in the block, 6 saved, 24 in the index"
  expect_same_answers(flash[offset..], edition, small)
  expect Image.open(flash[offset..], 8) fails Unusable.another_edition(edition)
}

test "an image's empty prompt isn't a missing one" {
  image = Image.open(tea_image, 7)
  expect image.get(1, 0) == "" and image.get(1, 2) is none
  expect "{image.report()}"
    == "5 added, 1 missing; bytes: 22 of text, 19 in the block, 3 saved, 7 in the index"
}

test "an image of nothing but empty prompts has them all" {
  var builder = Builder(3, 2)
  for slot in 0..6 { builder.add(slot / 3, slot % 3, "") }
  packed = builder.build()
  expect "{packed.report()}"
    == "6 added, 0 missing; bytes: 0 of text, 0 in the block, 0 saved, 1 in the index"

  bytes = packed.image(7)
  image = Image.open(bytes, 7)
  expect bytes.size == 61 and image.report() == packed.report()
  for slot in 0..6 { expect image.get(slot / 3, slot % 3) == "" }
}

test "an image answers as its table did" (samples: List<Sample?>, edition: u32, padding: List<u8>) {
  var builder = Builder(samples.size.ceil_div(3), 3)
  for i, slot in samples {
    if slot is some(sample) { builder.add(i % 3, i / 3, sample.text()) }
  }

  packed = builder.build()
  expect_same_answers(packed.image(edition) + padding, edition, packed)
}

test "an image whose index has several pages answers as its table did" {
  packed = table_of(dealt(crowd(1, 20_000)), 3000)
  expect_same_answers(packed.image(7), 7, packed)
}

test "an image with nothing added opens, and has nothing" {
  (prompt_count, language_count) = each((0, 12), (1_000_000, 12), (1 << 56, 0), (0, 1 << 56))
  bytes = Builder(prompt_count, language_count).build().image(7)
  image = Image.open(bytes, 7)
  expect image.prompt_count() == prompt_count and image.language_count() == language_count
  expect image.get(0, 0) is none and image.get(11, prompt_count - 1) is none
  expect image.report().missing == prompt_count * language_count and image.report().added == 0
}

// Where README.md says that these are in the small table's image.
const version_at = 9
const coffee_at = 58

test "a refusal gives the first reason that applies" {
  (bytes, edition) = (small.image(7), each(u32(7), 8))
  next_version = changed(bytes, version_at, 2)
  toffee = changed(bytes, coffee_at, 't')
  expect Image.open([], edition) fails :not_an_image
  expect Image.open(List.filled(4096, u8(0xff)), edition) fails :not_an_image
  expect Image.open(changed(next_version, 8, 'e'), edition) fails :not_an_image
  expect Image.open(next_version, edition) fails :unknown_version
  expect Image.open(next_version[..version_at + 1], edition) fails :unknown_version
  expect Image.open(toffee[..toffee.size - 1], edition) fails :cut_short
  expect Image.open(toffee, edition) fails :damaged
}

test "a refusal can be printed" {
  expect "{Unusable.not_an_image}" == "the bytes aren't an image of prompts"
  expect "{Unusable.unknown_version}" == "the image's layout is of an unknown version"
  expect "{Unusable.cut_short}" == "the image is cut short"
  expect "{Unusable.damaged}" == "the image is damaged"
  expect "{Unusable.another_edition(7)}" == "the image is of another edition, 7"
}

test "every shorter beginning of an image is refused" {
  bytes = small.image(7)
  for size in 0..version_at { expect Image.open(bytes[..size], 7) fails :not_an_image }
  for size in version_at..bytes.size { expect Image.open(bytes[..size], 7) fails :cut_short }
}

test "an image with any one byte changed is refused, with or without padding" {
  flash = small.image(7) + List.filled(each(0, 4096), u8(0xff))
  for at in 0..small.image_size() {
    for flipped in 1..=255 {
      worn = changed(flash, at, flash[at] ^ u8(flipped))
      wanted: Unusable = if at < version_at {
        :not_an_image
      } else if at == version_at {
        :unknown_version
      } else if worn.load_le64(16) > worn.size {
        :cut_short
      } else {
        :damaged
      }

      expect Image.open(worn, 7) fails wanted
    }
  }
}

test "of two images end to end, each opens from its own start" {
  flash = standard_image(7) + shorter_image(8)
  expect flash.size == 208

  first = Image.open(flash, 7)
  expect first.size() == 110 and first.get(0, 1) == "pay by card"
  expect Image.open(flash, 8) fails Unusable.another_edition(7)

  second = Image.open(flash[110..], 8)
  expect second.size() == 98 and second.get(0, 1) is none and second.get(1, 0) == "thé"
}

test "an update in a padded partition is damaged until its last byte is written" {
  (flash, later) = (padded(standard_image(7)), shorter_image(7))
  expect Image.open(updated(flash, later[..each(60, 97)]), 7) fails :damaged
  expect "{Image.open(updated(flash, later), 7).report()}"
    == "4 added, 2 missing; bytes: 30 of text, 30 in the block, 0 saved, 8 in the index"
}

// An image as another tool might write it, from README.md's layout and with a right checksum.
data Foreign {
  language_count: u64 = 12,
  prompt_count: u64 = 2,
  start_width: u8 = 4,
  size_width: u8 = 4,
  block: List<u8> = copy "caféiced coffee".bytes,
  entries: List<(Int, Int)> = [(10, 7), (5, 12), (0, 6)],  // The two fields. The rest are zero.
  index_size: Size = 24,
}

fn Foreign.bytes(self) -> List<u8> {
  var index = List.filled(@index_size + 8, u8(0)), at = 0
  for (start, size_field) in @entries {
    for (field, width) in [(start, @start_width), (size_field, @size_width)] {
      for bit in 0..Int(width) {
        if bit < 63 and (field >> bit) & 1 == 1 { index[at / 8] |= u8(1) << (at % 8) }
        at += 1
      }
    }
  }

  var bytes = concat(["TAILTABLE", [1, @start_width, @size_width, 7, 0, 0, 0]])
  size = 48 + @block.size + index.size + 4
  for field in [u64(size), @language_count, @prompt_count, u64(@block.size)] {
    bytes.put_le64(field)
  }

  resealed(concat([bytes, @block, index, [0, 0, 0, 0]]))
}

fn resealed(take bytes: List<u8>) -> List<u8> {
  bytes.store_le32(bytes.size - 4, crc.crc32(0, bytes[..bytes.size - 4]))
  bytes
}

expect Foreign {}.bytes() == small.image(7)

test "a right checksum isn't enough" {
  altered = each(
    Foreign { entries: [(10, 7), (5, 13), (0, 6)] },          // "iced coffee" ends past the block.
    Foreign { entries: [(10, 7), (5, 12), (0, 5)] },          // "café" ends inside its "é".
    Foreign { entries: [(10, 7), (5, 12), (4, 2)] },          // This begins inside it.
    Foreign { entries: [(10, 7), (5, 12), (0, 6), (4, 1)] },  // So does an empty prompt.
    Foreign { entries: [(10, 7), (5, 12), (0, 6), (17, 1)], start_width: 5, index_size: 27 },
    Foreign { entries: [(10, 7), (0, 6)] },  // The block is larger than the texts.
    Foreign { entries: [], start_width: 0, size_width: 0, index_size: 0 },
    Foreign { block: changed(Foreign {}.block, each(0, 4, 15), 0xff) },
    Foreign { index_size: each(23, 25) },
    Foreign { start_width: 58, index_size: 186 },
    Foreign { size_width: 58, index_size: 186 },
  )

  expect Image.open(altered.bytes(), each(u32(7), 8)) fails :damaged
}

test "a corrected text opens, once its checksum is right" {
  bytes = resealed(changed(small.image(7), coffee_at, 't'))
  image = Image.open(bytes, 7)
  expect image.get(0, 0) == "toffee" and image.get(0, 1) == "iced toffee"
}

test "an image needn't be packed as tightly as ours" {
  bytes = Foreign {
    start_width: 57,
    size_width: 57,
    block: copy "coffeecaféiced coffee".bytes,
    entries: [(0, 7), (11, 12), (6, 6), (999, 0)],
    index_size: 342,
  }.bytes()

  image = Image.open(bytes, 7)
  expect image.get(0, 0) == "coffee" and image.get(0, 1) == "iced coffee"
  expect image.get(1, 0) == "café" and image.get(1, 1) is none
  expect "{image.report()}"
    == "3 added, 21 missing; bytes: 22 of text, 22 in the block, 0 saved, 342 in the index"
}

const nothing = Foreign { start_width: 0, size_width: 0, block: [], entries: [], index_size: 0 }

test "huge counts are opened or refused at once" {
  vast = Foreign { ..nothing, language_count: 1 << 24, prompt_count: 1 << 24 }
  bytes = vast.bytes()
  image = Image.open(bytes, 7)
  expect image.report().missing == 1 << 48 and image.get((1 << 24) - 1, (1 << 24) - 1) is none

  most = u64.max_value()
  impossible = each(
    Foreign { ..vast, prompt_count: (1 << 24) + 1 },
    Foreign { ..vast, start_width: 1 },
    Foreign { ..vast, size_width: 1 },
    Foreign { ..nothing, language_count: 1 << 32, prompt_count: 1 << 32 },
    Foreign { ..nothing, language_count: most, prompt_count: each(0, most) },
  )

  expect Image.open(impossible.bytes(), 7) fails :damaged
}

// Few enough values that many drawn images hold together, and many just fail to.
type Field = Int where 0 <= it < 8
type Slack = u8 where it <= 54

test "just the images that hold together are opened" (
  sample: Sample,
  entries: List<(Field, Field)>,
  start_slack: Slack,
  size_slack: Slack,
) {
  block = copy sample.text().bytes.first_items(6)
  (start_width, size_width) = (3 + start_slack, 3 + size_slack)
  index_size = (entries.size * (start_width + size_width)).ceil_div(8)
  bytes = Foreign {
    language_count: 1,
    prompt_count: u64(entries.size),
    start_width,
    size_width,
    block,
    entries: entries.map(((start, size_field)) => (Int(start), Int(size_field))),
    index_size,
  }.bytes()

  spans = entries.filter(entry => entry.1 > 0).map(((start, field)) => (start, start + field - 1))
  text_bytes = spans.sum(((start, end)) => end - start)
  cuts = [block.size] + spans.flat_map(((start, end)) => [Int(start), end])
  if block.size > text_bytes or cuts.any(at => block.slice(0, at)?.utf8() is none) {
    expect Image.open(bytes, 7) fails :damaged
    return
  }

  image = Image.open(bytes, 7)
  expect image.report().added == spans.size and image.report().text_bytes == text_bytes
  for number, (start, field) in entries {
    wanted = if field == 0 { none } else { block.slice(start, start + field - 1) }
    expect image.get(0, number)?.bytes == wanted
  }
}

test "a directory finds nothing in fewer bytes, or in another image" {
  bytes = small.image(7)
  directory = Image.open(bytes, 7).directory()
  for size in 0..bytes.size { expect directory.get(bytes[..size], 0, 0) is none }
  expect directory.get(small.image(8), 0, 0) is none
  expect directory.get(tea_image + bytes, 0, 0) is none
}

test "a directory finds nothing once a shorter image is written over its own" {
  edition = each(u32(7), 8)
  (earlier, later) = (standard_image(7), shorter_image(edition))
  expect earlier.size == 110 and later.size == 98

  directory = Image.open(padded(earlier), 7).directory()
  flash = updated(padded(earlier), later)
  expect_no_standard_prompt(directory, flash)
  image = Image.open(flash, edition)
  expect image.get(1, 0) == "thé" and image.get(0, 1) is none
}

test "a directory finds nothing once an image that's as long or longer is written over its own" {
  var builder = standard()
  flash = padded(builder.build().image(7))
  directory = Image.open(flash, 7).directory()

  (number, text, size) = each((2, "all gone", 110), (0, "hot cocoa", 116))
  builder.replace(0, number, text)
  later = builder.build().image(7)
  expect later.size == size
  expect_no_standard_prompt(directory, updated(flash, later))
}

test "a directory still works once the same image is written again, whatever then follows it" {
  directory = Image.open(padded(standard_image(7)), 7).directory()
  flash = standard_image(7) + List.filled(64, u8(0))
  for number, text in ["tea", "pay by card", "sold out"] {
    expect directory.get(flash, 0, number) == text.bytes
  }

  expect directory.get(flash, 1, 0) == "thé".bytes
  expect directory.get(flash, 1, 1) == "payez par carte".bytes
  expect directory.get(flash, 1, 2) is none
}

test "a directory finds its prompts again once its own image is written back" {
  flash = padded(standard_image(7))
  directory = Image.open(flash, 7).directory()
  overwritten = updated(flash, shorter_image(7))
  expect directory.get(overwritten, 1, 0) is none

  restored = updated(overwritten, standard_image(7))
  expect directory.get(restored, 1, 0) == "thé".bytes
  expect directory.get(restored, 0, 1) == "pay by card".bytes
}

// The claims in proved.stet leave out checksums that match, so this would show one that did so by
// more than chance.
test "after any update, a directory finds all of its own image's prompts, or else nothing" (
  earlier: List<Sample>,
  later: List<Sample>,
) {
  own = image_of(earlier, 7)
  image = Image.open(own, 7)
  update = image_of(each(earlier, earlier.reversed(), later), each(u32(7), 8))
  flash = updated(padded(own), update)
  for i in 0..earlier.size {
    wanted = if update == own { image.get(i % 12, i / 12)?.bytes } else { none }
    expect image.directory().get(flash, i % 12, i / 12) == wanted
  }
}
