import ./index { Span }
import ./samples { index_of }

const slot_count = 2 * slots_per_page

fn index_with(slot: Size, span: Span) -> Index {
  var spans = List<Span?>.filled(slot_count, none)
  spans[slot] = span
  index_of(spans)
}

test "the jobs cover every slot" {
  index = index_with(7, Span { start: 1, size: 3 })
  expect check("thé", index) is some(whole) and whole.from == 0 and whole.to == slot_count
}

test "a span that cuts a character or leaves the block is caught, whichever job has it" {
  (start, size) = each((0, 3), (3, 1), (2, 3))
  index = index_with(each(0, slots_per_page, slot_count - 1), Span { start, size })
  expect check("thé", index) is none
}
