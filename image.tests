import codec

const coffees: List<Prompt> = [
  Prompt { language: 0, number: 0, text: "coffee" },
  Prompt { language: 0, number: 1, text: "iced coffee" },
  Prompt { language: 1, number: 0, text: "café" },
]

const teas: List<Prompt> = [
  Prompt { language: 0, number: 0, text: "tea" },
  Prompt { language: 0, number: 1, text: "hot tea" },
  Prompt { language: 0, number: 2, text: "iced tea" },
  Prompt { language: 1, number: 0, text: "" },
  Prompt { language: 1, number: 1, text: "thé" },
]

const small = table_of(coffees, 2) catch refused { panic("{refused}") }
const tea_image = table_of(teas, 3, 2).image(7) catch refused { panic("{refused}") }

test "the small table's image, worked by hand" {
  header = "5441494c5441424c45"
    + "01"
    + "04"
    + "04"
    + "07000000"
    + "6400000000000000"
    + "0c00000000000000"
    + "0200000000000000"
    + "1000000000000000"

  // Each entry is a byte, whose low half is the start and whose high half is the size plus one.
  index = "7ac560" + "00".repeat(21 + 8)
  var wanted = concat([try codec.from_hex(header), "caféiced coffee", try codec.from_hex(index)])
  wanted.put_le32(crc.crc32(0, wanted))
  expect small.image(7) == wanted
  expect small.image_size() == wanted.size <= 104
}

test "all 120 orders of adding give one image, and so does a constant" {
  var left = copy teas
  order = [
    left.remove(each(0..5)),
    left.remove(each(0..4)),
    left.remove(each(0..3)),
    left.remove(each(0..2)),
    left[0],
  ]
  expect table_of(order, 3, 2).image(7) == tea_image and tea_image.size <= 90
}

test "a table with nothing added has a tiny image" {
  empty = Builder(each(0, 1_000_000)).build()
  expect empty.image(7).size == empty.image_size() <= 64
}
