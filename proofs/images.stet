// What an image is, in README.md's words, and why a table's own is one.
part of tailtable

spec fn text_size(entries: [Span?]) -> Int { entries.sum(entry => entry?.size else 0) }

// Every prompt is whole characters of the block, and a report can count their bytes.
spec fn are_sound(entries: [Span?], block: [u8]) -> Bool {
  text_size(entries) <= 1 << 56 and every entry in entries {
    if entry is some(span) {
      block.is_boundary(span.start) and block.is_boundary(span.start + span.size)
    }
  }
}

spec fn Totals.are_of(self, entries: [Span?]) -> Bool {
  @added == entries.count(entry => entry is not none) and @text_bytes == text_size(entries)
}

// The checksum is where the header says, and is right.
spec fn is_sealed(bytes: [u8], header: Header) -> Bool {
  header.adds_up()
    and header.image_size <= bytes.size
    and bytes.load_le32(header.checksum_at()) == crc.crc32_of(0, bytes[..header.checksum_at()])
}

spec fn is_intact(bytes: [u8], header: Header) -> Bool {
  if not is_sealed(bytes, header) { return false }
  block = bytes[48..header.index_at()]
  index = bytes[header.index_at()..header.checksum_at()]
  entries = entries_in(index, header.slot_count(), header.start_width, header.size_width)
  is_utf8(block) and are_sound(entries, block) and block.size <= text_size(entries)
}

spec fn refusal_of(bytes: [u8], edition: u32) -> Unusable? {
  if not bytes.starts_with("TAILTABLE") { return :not_an_image }
  if bytes.size > 9 and bytes[9] != 1 { return :unknown_version }
  if bytes.size < 48 { return :cut_short }
  header = header_of(bytes)
  if bytes.size < header.image_size { return :cut_short }
  if not is_intact(bytes, header) { return :damaged }
  if header.edition != edition { :another_edition(header.edition) } else { none }
}

spec fn header_of(bytes: [u8]) -> Header {
  require bytes.size >= 48

  Header.read(bytes[..48])
}

// The image's parts are the ones in the bytes.
spec fn Image.lies_in(self, bytes: [u8]) -> Bool {
  if bytes.size < 48 or not is_sealed(bytes, header_of(bytes)) { return false }
  header = header_of(bytes)
  @layout.is_of(header)
    and @block.bytes == bytes[48..header.index_at()]
    and @index == bytes[header.index_at()..header.checksum_at()]
    and @checksum == bytes.load_le32(header.checksum_at())
}

spec fn Layout.is_of(self, header: Header) -> Bool {
  @grid.language_count == header.language_count
    and @grid.prompt_count == header.prompt_count
    and @format.start_width == header.start_width
    and @format.size_width == header.size_width
    and @block_size == header.block_size
}

spec fn Image.entries(self) -> List<Span?> { @layout.format.entries(@index) }

// This is true of every image that `open` returns, and there's no other way to get one.
spec fn Image.is_sound(self) -> Bool {
  are_sound(@entries(), @block) and @totals.are_of(@entries())
}

// The bytes of the block that a prompt's entry names.
spec fn Image.bytes_of(self, language: Int, number: Int) -> [u8]? {
  grid = @layout.grid
  if not (0 <= language < grid.language_count and 0 <= number < grid.prompt_count) { return none }
  span = try @entries()[language * grid.prompt_count + number]
  span.text(@block)
}

// Every prompt's bytes, language after language, with none for one that's missing.
spec fn Image.prompts(self) -> List<List<u8>?> {
  count = @layout.grid.prompt_count
  range_list(0, @layout.grid.language_count * count).map(at => @bytes_of(at / count, at % count))
}

proof fn prompts_are_entries(image: Image) {
  require image.is_sound()
  claim image.prompts().size == image.entries().size
  claim every slot, entry in image.entries() { image.prompts()[slot]?.size == entry?.size }
}

// The bytes begin with this table's image.
internal spec fn Table.is_written_in(self, bytes: [u8], edition: u32) -> Bool {
  header = @header(edition)
  bytes.size >= 48
    and bytes.starts_with("TAILTABLE")
    and bytes[9] == 1
    and header_of(bytes) == header
    and is_sealed(bytes, header)
    and bytes[48..header.index_at()] == @block.bytes
    and bytes[header.index_at()..header.checksum_at()] == @index.bytes
}

spec fn Table.entries(self) -> List<Span?> { @index.format.entries(@index.bytes) }

spec fn Table.is_sound(self) -> Bool {
  are_sound(@entries(), @block) and @totals.are_of(@entries())
}

// What `build` claims of a table makes it sound.
internal proof fn built_table_is_sound(builder: Builder, packed: Table) {
  require packed.grid == builder.grid
  require every language: Int {
    every number: Int {
      packed.get(language, number)?.bytes == builder.bytes_of(language, number)
    }
  }

  require packed.totals.added == builder.prompts().count(prompt => prompt is not none)
  require packed.totals.text_bytes == total_size(builder.texts())
  claim packed.is_sound()

  count = builder.grid.prompt_count
  prove every slot, entry in packed.entries() {
    (builder.prompts()[slot] is none) == (entry is none)
      and builder.texts()[slot].size == (entry?.size else 0)
      and if entry is some(span) { span.fits(packed.block) }
  } by {
    prove packed.get(slot / count, slot % count)?.bytes == builder.prompts()[slot]
    prove packed.grid.slot(slot / count, slot % count) == slot
    prove packed.index.get(slot) == entry
  }
}

internal proof fn own_image_is_intact(packed: Table, bytes: [u8], edition: u32) {
  require packed.is_sound(), packed.is_written_in(bytes, edition)
  claim refusal_of(bytes, edition) is none
}

internal proof fn padding_is_ignored(packed: Table, bytes: [u8], padding: [u8], edition: u32) {
  require packed.is_written_in(bytes, edition)
  claim packed.is_written_in(bytes + padding, edition)
}

internal proof fn directory_agrees(image: Image, bytes: [u8], language: Int, number: Int) {
  require image.lies_in(bytes), image.is_sound()
  claim image.directory().get(bytes, language, number) == image.bytes_of(language, number)
}

internal proof fn image_agrees(
  image: Image,
  packed: Table,
  bytes: [u8],
  edition: u32,
  language: Int,
  number: Int,
) {
  require image.lies_in(bytes),
    image.is_sound(),
    packed.is_written_in(bytes, edition),
    packed.is_sound()
  claim image.bytes_of(language, number) == packed.bytes_of(language, number)
  claim image.block == packed.block,
    image.report() == packed.report(),
    image.size() == packed.image_size()
  claim image.language_count() == packed.grid.language_count,
    image.prompt_count() == packed.grid.prompt_count

  prove image.entries() == packed.entries()
}

// The checksum can't move unless the size changes along with a field that implies it. Where it
// stays, a CRC catches any one changed byte.
internal proof fn change_breaks_seal(image: Image, bytes: [u8], worn: [u8], at: Int) {
  require image.lies_in(bytes), 0 <= at < image.size(), worn.size == bytes.size
  require worn == bytes.with_item_at(at, worn[at]), worn[at] != bytes[at]
  claim not is_sealed(worn, header_of(worn))

  (header, other) = (header_of(bytes), header_of(worn))
  end = header.checksum_at()
  if is_sealed(worn, other) {
    prove other.checksum_at() == end
    if at < end { crc.crc32_shows_change(0, bytes[..end], at, worn[at]) }
  }
}
