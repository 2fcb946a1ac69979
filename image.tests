import codec
import ./internal/samples { Sample, crowd }

const coffees: List<Prompt> = [
  Prompt { language: 0, number: 0, text: "coffee" },
  Prompt { language: 0, number: 1, text: "iced coffee" },
  Prompt { language: 1, number: 0, text: "café" },
]

const teas: List<Prompt> = [
  Prompt { language: 0, number: 0, text: "tea" },
  Prompt { language: 0, number: 1, text: "hot tea" },
  Prompt { language: 0, number: 2, text: "iced tea" },
  Prompt { language: 1, number: 0, text: "" },
  Prompt { language: 1, number: 1, text: "thé" },
]

const small = table_of(coffees, 2) catch refused { panic("{refused}") }
const tea_image = table_of(teas, 3, 2).image(7) catch refused { panic("{refused}") }

test "the small table's image, worked by hand" {
  header = "5441494c5441424c45"
    + "01"
    + "04"
    + "04"
    + "07000000"
    + "6400000000000000"
    + "0c00000000000000"
    + "0200000000000000"
    + "1000000000000000"

  // Each entry is a byte, whose low half is the start and whose high half is the size plus one.
  index = "7ac560" + "00".repeat(21 + 8)
  var wanted = concat([try codec.from_hex(header), "caféiced coffee", try codec.from_hex(index)])
  wanted.put_le32(crc.crc32(0, wanted))
  expect small.image(7) == wanted
  expect small.image_size() == wanted.size <= 104
}

test "all 120 orders of adding give one image, and so does a constant" {
  var left = copy teas
  order = [
    left.remove(each(0..5)),
    left.remove(each(0..4)),
    left.remove(each(0..3)),
    left.remove(each(0..2)),
    left[0],
  ]
  expect table_of(order, 3, 2).image(7) == tea_image and tea_image.size <= 90
}

test "a table with nothing added has a tiny image" {
  empty = Builder(each(0, 1_000_000)).build()
  expect empty.image(7).size == empty.image_size() <= 64
}

fn expect_same_answers(image: Image, packed: Table) {
  expect image.block == packed.block and image.report() == packed.report()
  expect image.size() == packed.image_size()
  for language in -1..=image.language_count() {
    for number in -1..=image.prompt_count() {
      expect image.get(language, number) == packed.get(language, number)
    }
  }
}

test "the small table's image opens at any address, whatever follows it, in any edition" {
  (offset, edition) = (each(0, 1, 3), each(u32(7), 0, 4_294_967_295))
  flash = List.filled(offset, u8(0)) + small.image(edition) + List.filled(each(0, 4096), u8(0xff))
  image = Image.open(flash[offset..], edition)
  expect image.language_count() == 12 and image.prompt_count() == 2
  expect image.get(1, 0) == "café" and image.get(0, 0) == "coffee"
  expect image.get(1, 1) is none and image.get(12, 0) is none and image.get(0, -1) is none
  expect image.get(Int.max_value(), Int.max_value()) is none
  expect "{image.report()}"
    == "3 added, 21 missing; bytes: 22 of text, 16 in the block, 6 saved, 24 in the index"
  expect_same_answers(image, small)
  expect Image.open(flash[offset..], 8) fails Unusable.another_edition(edition)
}

test "an image's empty prompt isn't a missing one" {
  image = Image.open(tea_image, 7)
  expect image.get(1, 0) == "" and image.get(1, 2) is none
  expect "{image.report()}"
    == "5 added, 1 missing; bytes: 22 of text, 19 in the block, 3 saved, 7 in the index"
}

test "an image answers as its table did" (samples: List<Sample?>, edition: u32, padding: List<u8>) {
  var builder = Builder(samples.size.ceil_div(3), 3)
  for i, slot in samples {
    if slot is some(sample) { builder.add(i % 3, i / 3, sample.text()) }
  }

  packed = builder.build()
  flash = packed.image(edition) + padding
  expect_same_answers(Image.open(flash, edition), packed)
}

test "so does one whose index has several pages" {
  packed = table_of(dealt(crowd(1, 20_000)), 3000)
  bytes = packed.image(7)
  expect_same_answers(Image.open(bytes, 7), packed)
}

test "an image with nothing added opens, and has nothing" {
  (prompt_count, language_count) = each((0, 12), (1_000_000, 12), (1 << 56, 0), (0, 1 << 56))
  bytes = Builder(prompt_count, language_count).build().image(7)
  image = Image.open(bytes, 7)
  expect image.prompt_count() == prompt_count and image.language_count() == language_count
  expect image.get(0, 0) is none and image.get(11, prompt_count - 1) is none
  expect image.report().missing == prompt_count * language_count and image.report().added == 0
}

// Where README.md says that these are in the small table's image.
const version_at = 9
const coffee_at = 58

fn changed(bytes: [u8], at: Int, byte: u8) -> List<u8> {
  var result = copy bytes
  result[at] = byte
  result
}

test "a refusal gives the first reason that applies" {
  (bytes, edition) = (small.image(7), each(u32(7), 8))
  next_version = changed(bytes, version_at, 2)
  toffee = changed(bytes, coffee_at, 't')
  expect Image.open([], edition) fails :not_an_image
  expect Image.open(List.filled(4096, u8(0xff)), edition) fails :not_an_image
  expect Image.open(changed(next_version, 8, 'e'), edition) fails :not_an_image
  expect Image.open(next_version, edition) fails :unknown_version
  expect Image.open(next_version[..version_at + 1], edition) fails :unknown_version
  expect Image.open(toffee[..toffee.size - 1], edition) fails :cut_short
  expect Image.open(toffee, edition) fails :damaged
}

test "a refusal can be printed" {
  expect "{Unusable.not_an_image}" == "the bytes aren't an image of prompts"
  expect "{Unusable.unknown_version}" == "the image's layout is of an unknown version"
  expect "{Unusable.cut_short}" == "the image is cut short"
  expect "{Unusable.damaged}" == "the image is damaged"
  expect "{Unusable.another_edition(7)}" == "the image is of another edition, 7"
}

test "every shorter beginning of an image is refused" {
  bytes = small.image(7)
  for size in 0..version_at { expect Image.open(bytes[..size], 7) fails :not_an_image }
  for size in version_at..bytes.size { expect Image.open(bytes[..size], 7) fails :cut_short }
}

test "so is each byte changed to each other value, with or without padding" {
  flash = small.image(7) + List.filled(each(0, 4096), u8(0xff))
  for at in 0..small.image_size() {
    for flipped in 1..=255 {
      worn = changed(flash, at, flash[at] ^ u8(flipped))
      wanted: Unusable = if at < version_at {
        :not_an_image
      } else if at == version_at {
        :unknown_version
      } else if worn.load_le64(16) > worn.size {
        :cut_short
      } else {
        :damaged
      }

      expect Image.open(worn, 7) fails wanted
    }
  }
}
