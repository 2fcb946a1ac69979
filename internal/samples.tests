// Texts for the tests. Random ones would seldom share a tail, so these are made of just a few
// pieces.
import random
import ./index { Format, Index, Span, slots_per_page }

// "é" and "ĩ" have the same last byte, and the long pieces carry a tail past the end of a sort key.
pub table Piece | text: Str {
  letter        | "a"
  zero          | "\0"
  acute         | "é"
  tilde         | "ĩ"
  kanji         | "茶"
  emoji         | "🥤"
  seven_bytes   | "aaaaaaa"
  sixteen_bytes | " insert a coin. "
}

pub data Sample { pieces: List<Piece> } where pieces.size <= 5

pub fn Sample.text(self) -> Text { @pieces.map(piece => piece.text).join("") }

// Returns more texts than a generated list would have.
pub fn crowd(seed: Int, count: Size) -> List<Text> {
  var rng = random.new(seed)
  List.filled_by(count, _ => {
    pieces = List.filled_by(rng.below(6), _ => Piece.all[rng.below(Piece.all.size)])
    Sample { pieces }.text()
  })
}

// The block's size by the spec's words: each different text counts once, unless it ends another.
pub fn room_needed(texts: [Text]) -> Int {
  different = Set.of(texts).keys()
  different
    .filter(text => not different.any(other => other != text and other.ends_with(text)))
    .sum(text => text.size)
}

// The plain version of the sort and the merge. Returns the block, and where each text starts in it.
pub fn plainly_merged(texts: [Text]) -> (Text, List<Size>) {
  order = List.filled_by(texts.size, i => i).sorted_by(i => texts[i].bytes.reversed())
  var block = "", starts = List<Size>.filled(texts.size, 0)
  for i in reverse order {
    if not block.ends_with(texts[i]) { block.add(texts[i]) }
    starts[i] = block.size - texts[i].size
  }

  (block, starts)
}

// Joins the texts, and says where each one is.
pub fn end_to_end(texts: [Text]) -> (Text, List<Span>) {
  var joined = "", spans = List<Span>()
  for text in texts {
    spans.push(Span { start: joined.size, size: text.size })
    joined.add(text)
  }

  (joined, spans)
}

// Writes an index of these slots.
pub fn index_of(slots: [Span?]) -> Index {
  last_start = slots.filter_map(slot => slot?.start).max() else 0
  format = Format.new(slots.size, last_start, slots.filter_map(slot => slot?.size).max())
  var bytes = format.blank()
  for slot, entry in slots {
    span = entry else continue
    edit chunk = bytes.chunk_up_to(slot / slots_per_page, format.page_bytes())
    format.write(edit chunk, slot % slots_per_page, span)
  }

  Index.new(format, bytes)
}
