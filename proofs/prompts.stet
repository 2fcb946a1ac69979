// Why the prompts, as a caller numbers them, are the strings in the builder's slots.
part of tailtable

// `texts` has every prompt's text, and no other that isn't empty.
internal proof fn texts_are_prompts(builder: Builder) {
  claim every text in builder.texts() {
    text.is_empty() or any language: Int {
      any number: Int { builder.bytes_of(language, number) == text }
    }
  }

  claim every language: Int {
    every number: Int {
      if builder.bytes_of(language, number) is some(text) { builder.texts().has(text) }
    }
  } by {
    count = builder.grid.prompt_count
    prove builder.texts()[language * count + number] == builder.bytes_of(language, number)
  }
}

proof fn prompts_are_slots(builder: Builder) {
  claim builder.texts() == builder.strings.texts()
  claim builder.prompts().count(prompt => prompt is not none) == builder.strings.count

  (strings, count) = (builder.strings, builder.grid.prompt_count)
  prove every slot in 0..strings.slot_count() {
    builder.prompts()[slot] == if strings.is_filled(slot) { strings.text_in(slot) } else { none }
  }
}
