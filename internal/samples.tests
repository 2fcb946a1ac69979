// Texts for the tests. Random ones would seldom share a tail, so these are made of just a few
// pieces.
import random

// "é" and "ĩ" have the same last byte, and the long pieces carry a tail past the end of a sort key.
pub table Piece | text: Str {
  letter        | "a"
  zero          | "\0"
  acute         | "é"
  tilde         | "ĩ"
  kanji         | "茶"
  emoji         | "🥤"
  seven_bytes   | "aaaaaaa"
  sixteen_bytes | " insert a coin. "
}

pub data Sample { pieces: List<Piece> } where pieces.size <= 5

pub fn Sample.text(self) -> Text { @pieces.map(piece => piece.text).join("") }

// Returns more texts than a generated list would have.
pub fn crowd(seed: Int, count: Size) -> List<Text> {
  var rng = random.new(seed)
  List.filled_by(count, _ => {
    pieces = List.filled_by(rng.below(6), _ => Piece.all[rng.below(Piece.all.size)])
    Sample { pieces }.text()
  })
}

// The block's size by the spec's words: each different text counts once, unless it ends another.
pub fn room_needed(texts: [Text]) -> Int {
  different = Set.of(texts).keys()
  different
    .filter(text => not different.any(other => other != text and other.ends_with(text)))
    .sum(text => text.size)
}
