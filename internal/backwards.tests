import ./samples { Sample, crowd }

fn sorted_texts(texts: [Text]) -> List<Text> {
  sorted_positions(texts.map(text => text[..])).map(position => texts[position])
}

// The plain version, which really does reverse each text.
fn plainly_sorted(texts: [Text]) -> List<Text> { texts.sorted_by(text => text.bytes.reversed()) }

test "a tail comes right before a text that ends with it" {
  expect sorted_texts(["no change", "tea", "change", "", "iced tea", "exact change"])
    == ["", "tea", "iced tea", "change", "no change", "exact change"]
}

test "no texts need no sorting" { expect sorted_positions([]).is_empty() }

test "a zero byte isn't mistaken for the start of a text" {
  tail = "x".repeat(each(0..17))
  texts: List<Text> = ["\0\0{tail}", "a{tail}", tail, "\0{tail}"]
  expect sorted_texts(texts) == [tail, "\0{tail}", "\0\0{tail}", "a{tail}"]
}

test "a byte decides the order wherever it falls in a key" {
  tail = "x".repeat(each(0..24))
  expect sorted_texts(["aé{tail}", "zb{tail}", "za{tail}"]) == ["za{tail}", "zb{tail}", "aé{tail}"]
}

test "a very long shared tail doesn't use up the stack" {
  tail = "x".repeat(500_000)
  expect sorted_positions(["b{tail}", tail, "a{tail}"]) == [1, 2, 0]
}

test "it agrees with the plain version" (samples: List<Sample>) {
  texts = samples.map(sample => sample.text())
  expect sorted_texts(texts) == plainly_sorted(texts)
}

test "it agrees with the plain version on runs that are too long for insertion" {
  texts = crowd(each(1, 2, 3), each(short_run, short_run + 1, 3000))
  expect sorted_texts(texts) == plainly_sorted(texts)
}
