import ./samples { Sample, crowd, end_to_end }

fn positions(texts: [Text]) -> List<Size> {
  (joined, spans) = end_to_end(texts)
  sort(joined, spans).map(item => item.position)
}

fn sorted_texts(texts: [Text]) -> List<Text> { positions(texts).map(position => texts[position]) }

// The plain version, which really does reverse each text.
fn plainly_sorted(texts: [Text]) -> List<Text> { texts.sorted_by(text => text.bytes.reversed()) }

test "a tail comes right before a text that ends with it" {
  expect sorted_texts(["no change", "tea", "change", "", "iced tea", "exact change"])
    == ["", "tea", "iced tea", "change", "no change", "exact change"]
}

test "no texts need no sorting" { expect positions([]).is_empty() }

test "a zero byte isn't mistaken for the start of a text" {
  tail = "x".repeat(each(0..17))
  texts: List<Text> = ["\0\0{tail}", "a{tail}", tail, "\0{tail}"]
  expect sorted_texts(texts) == [tail, "\0{tail}", "\0\0{tail}", "a{tail}"]
}

test "a byte decides the order wherever it falls in a key" {
  tail = "x".repeat(each(0..24))
  expect sorted_texts(["aé{tail}", "zb{tail}", "za{tail}"]) == ["za{tail}", "zb{tail}", "aé{tail}"]
}

test "a very long shared tail doesn't use up the stack" {
  tail = "x".repeat(500_000)
  expect positions(["b{tail}", tail, "a{tail}"]) == [1, 2, 0]
}

test "the sort agrees with the plain version" (samples: List<Sample>) {
  texts = samples.map(sample => sample.text())
  expect sorted_texts(texts) == plainly_sorted(texts)
}

test "the sort agrees with the plain version on long runs, and with keys of fewer bytes" {
  texts = crowd(each(1, 2, 3), each(24, 25, 3000, 8192, 8193))
  expect sorted_texts(texts) == plainly_sorted(texts)
}

test "two texts that tie are ordered by whichever byte differs, or else by size" {
  tail = "x".repeat(each(0..33))
  (low, high) = each(("", "\0"), ("za", "ab"), ("a-long-way-back", "b-long-way-back"))
  texts: List<Text> = ["{low}{tail}", "{high}{tail}"]
  expect sorted_texts(texts) == texts and sorted_texts(texts.reversed()) == texts
}

test "skipping a shared tail stops where any text differs or runs out" {
  tail = "x".repeat(shared_step + each(0..20))
  odd: Text = each("", "a", "z") + tail
  var texts: List<Text> = ["bxxx{tail}", "axxx{tail}", "xxx{tail}"]
  texts.insert(each(0..=3), odd)
  expect sorted_texts(texts) == plainly_sorted(texts)
}
