// The words that the claims in tailtable.stet use, and why the prompts, as a caller numbers them,
// are the strings in the builder's slots.
part of tailtable

// The bytes that a prompt has now, which is what the claims are stated in.
internal spec fn Builder.bytes_of(self, language: Int, number: Int) -> [u8]? {
  if not (0 <= language < @grid.language_count and 0 <= number < @grid.prompt_count) { return none }
  slot = language * @grid.prompt_count + number
  if @strings.is_filled(slot) { @strings.text_in(slot) } else { none }
}

// Every prompt's bytes, language after language, with none for one that's missing.
spec fn Builder.prompts(self) -> List<List<u8>?> {
  count = @grid.prompt_count
  range_list(0, @grid.language_count * count).map(at => @bytes_of(at / count, at % count))
}

// The same, with an empty text for one that's missing.
internal spec fn Builder.texts(self) -> List<List<u8>> { @prompts().map(prompt => prompt else []) }

// The counts are the same as in `earlier`, and so is every prompt but this one.
spec fn Builder.keeps_others(self, earlier: Builder, language: Int, number: Int) -> Bool {
  @grid == earlier.grid and every other_language: Int {
    every other_number: Int {
      (other_language == language and other_number == number)
        or @bytes_of(other_language, other_number) == earlier.bytes_of(other_language, other_number)
    }
  }
}

// The refusal to change a missing prompt, which gives the first reason that applies.
spec fn Builder.refusal(self, change: Change, language: Int, number: Int) -> ChangeRefused {
  reason: ChangeReason = if not (0 <= language < @grid.language_count) {
    :unknown_language
  } else if not (0 <= number < @grid.prompt_count) {
    :unknown_number
  } else {
    :has_no_text
  }

  ChangeRefused { change, language, number, reason }
}

// The bytes of the block that a prompt's entry names.
spec fn Table.bytes_of(self, language: Int, number: Int) -> [u8]? {
  span = try @index.entry(try @grid.slot(language, number))
  span.text(@block)
}

// `texts` has every prompt's text, and no other that isn't empty.
internal proof fn texts_are_prompts(builder: Builder) {
  claim every text in builder.texts() {
    text.is_empty() or any language: Int {
      any number: Int { builder.bytes_of(language, number) == text }
    }
  }

  claim every language: Int {
    every number: Int {
      if builder.bytes_of(language, number) is some(text) { builder.texts().has(text) }
    }
  } by {
    count = builder.grid.prompt_count
    prove builder.texts()[language * count + number] == builder.bytes_of(language, number)
  }
}

proof fn prompts_are_slots(builder: Builder) {
  claim builder.texts() == builder.strings.texts()
  claim builder.prompts().count(prompt => prompt is not none) == builder.strings.count

  (strings, count) = (builder.strings, builder.grid.prompt_count)
  prove every slot in 0..strings.slot_count() {
    builder.prompts()[slot] == if strings.is_filled(slot) { strings.text_in(slot) } else { none }
  }
}
