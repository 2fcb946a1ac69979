// What an image is, in README.md's words, and why a table's own is one.
part of tailtable

spec fn text_size(entries: [Span?]) -> Int { entries.sum(entry => entry?.size else 0) }

// Every prompt is whole characters of the block, and a report can count their bytes.
spec fn are_sound(entries: [Span?], block: [u8]) -> Bool {
  text_size(entries) <= 1 << 56 and every entry in entries {
    if entry is some(span) {
      block.is_boundary(span.start) and block.is_boundary(span.start + span.size)
    }
  }
}

spec fn Totals.are_of(self, entries: [Span?]) -> Bool {
  @added == entries.count(entry => entry is not none) and @text_bytes == text_size(entries)
}

// The checksum is where the header says, and is right.
spec fn is_sealed(bytes: [u8], header: Header) -> Bool {
  header.adds_up()
    and header.image_size <= bytes.size
    and bytes.load_le32(header.checksum_at()) == crc.crc32_of(0, bytes[..header.checksum_at()])
}

spec fn is_intact(bytes: [u8], header: Header) -> Bool {
  if not is_sealed(bytes, header) { return false }
  block = bytes[48..header.index_at()]
  index = bytes[header.index_at()..header.checksum_at()]
  entries = entries_in(index, header.slot_count(), header.start_width, header.size_width)
  is_utf8(block) and are_sound(entries, block) and block.size <= text_size(entries)
}

spec fn refusal_of(bytes: [u8], edition: u32) -> Unusable? {
  if not bytes.starts_with("TAILTABLE") { return :not_an_image }
  if bytes.size > 9 and bytes[9] != 1 { return :unknown_version }
  if bytes.size < 48 { return :cut_short }
  header = header_of(bytes)
  if bytes.size < header.image_size { return :cut_short }
  if not is_intact(bytes, header) { return :damaged }
  if header.edition != edition { :another_edition(header.edition) } else { none }
}

spec fn header_of(bytes: [u8]) -> Header {
  require bytes.size >= 48

  Header.read(bytes[..48])
}

// The image's parts are the ones in the bytes.
spec fn Image.lies_in(self, bytes: [u8]) -> Bool {
  if bytes.size < 48 or not is_sealed(bytes, header_of(bytes)) { return false }
  header = header_of(bytes)
  @layout.is_of(header)
    and @block.bytes == bytes[48..header.index_at()]
    and @index == bytes[header.index_at()..header.checksum_at()]
    and @checksum == bytes.load_le32(header.checksum_at())
}

spec fn Layout.is_of(self, header: Header) -> Bool {
  @grid.language_count == header.language_count
    and @grid.prompt_count == header.prompt_count
    and @format.start_width == header.start_width
    and @format.size_width == header.size_width
    and @block_size == header.block_size
}

spec fn Image.entries(self) -> List<Span?> { @layout.format.entries(@index) }

// This is true of every image that `open` returns, and there's no other way to get one.
spec fn Image.is_sound(self) -> Bool {
  are_sound(@entries(), @block) and @totals.are_of(@entries())
}

// The bytes of the block that a prompt's entry names.
spec fn Image.bytes_of(self, language: Int, number: Int) -> [u8]? {
  grid = @layout.grid
  if not (0 <= language < grid.language_count and 0 <= number < grid.prompt_count) { return none }
  span = try @entries()[language * grid.prompt_count + number]
  span.text(@block)
}

// Every prompt's bytes, language after language, with none for one that's missing.
spec fn Image.prompts(self) -> List<List<u8>?> {
  count = @layout.grid.prompt_count
  range_list(0, @layout.grid.language_count * count).map(at => @bytes_of(at / count, at % count))
}

proof fn prompts_are_entries(image: Image) {
  require image.is_sound()
  claim image.prompts().size == image.entries().size
  claim every slot, entry in image.entries() { image.prompts()[slot]?.size == entry?.size }
}
