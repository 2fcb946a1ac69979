test "an empty string at the very start isn't a vacant slot" {
  var strings = Strings.new(2)
  strings.put(1, "")
  expect strings.get(0) is none and strings.get(1) == ""
}

test "strings come back whether or not their size fits in a place" {
  size = size_limit + each(-2..=1)
  texts: List<Text> = ["tea", "a".repeat(size), "thé", "b".repeat(size), ""]
  var strings = Strings.new(texts.size)
  for slot, text in reverse texts { strings.put(slot, text) }
  for slot, text in texts { expect strings.get(slot) == text[..] }
}

test "strings of every size are copied exactly, even near the end of the text or the output" {
  size = each(0..=2 * stride + 1)
  texts =
    List<Text>.filled_by(5, i => "0123456789abcdefghijklmnopqrstuvwxyz".repeat(2)[i..i + size])
  var strings = Strings.new(texts.size), out = List.filled(texts.size * size, u8(0))
  for slot, text in reverse texts { strings.put(slot, text) }
  strings.copy_to(edit out, strings.places)
  expect out == texts.join("").bytes
}

test "a removed string isn't counted, whether or not its size fits in a place" {
  var strings = Strings.new(3)
  for slot, text in ["tea", "a".repeat(each(0, 1, size_limit)), "thé"] { strings.put(slot, text) }
  strings.remove(1)
  expect strings.get(0) == "tea" and strings.get(1) is none and strings.get(2) == "thé"
  expect strings.count == 2 and strings.text_bytes() == 7
}

test "the bytes of removed strings don't pile up, and the others survive being moved" {
  large = "é".repeat(size_limit)
  var strings = Strings.new(5)
  for slot, text in ["tea", "", large[..], "thé"] { strings.put(slot, text) }
  for round in 0..20 {
    strings.remove(0)
    expect strings.text.size <= 2 * (large.size + 4) + 5 * 8 and strings.large.size <= 4

    text = "{round}".repeat(round * 3000)
    strings.put(0, text)
    expect strings.get(0) == text[..] and strings.get(1) == "" and strings.get(2) == large[..]
    expect strings.get(3) == "thé" and strings.get(4) is none
    expect strings.count == 4 and strings.text_bytes() == text.size + large.size + 4
  }
}
