import system { FakeLog, FakeStdout }

test "the machine shows each language, and English for the missing prompt" {
  var stdout = FakeStdout.new()
  with Console = edit stdout, Log = FakeLog.new() { main() }
  printed = stdout.out.utf8_lossy()
  expect printed.contains("japanese   コーヒー / アイスコーヒー / 売り切れ\n")
  expect printed.contains("korean     커피 / 아이스 커피 / sold out\n")
  expect printed.contains(
    "59 added, 1 missing; bytes: 385 of text, 306 in the block, 79 saved, 105 in the index"
  )
}

test "the word for coffee is stored once, inside the word for iced coffee" {
  expect prompts.block.count(each("coffee", "koffie", "кофе", "コーヒー", "咖啡", "커피")) == 1
}
