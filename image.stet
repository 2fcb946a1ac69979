// A table as one run of bytes, which another program can use where it lies.
part of tailtable

// The exact size of the table's image, in any edition.
pub fn Table.image_size(self) -> Size {
  claim result == @report().block_bytes + @report().index_bytes + 60

  @layout().image_size()
}

// Returns all that's needed for lookups and the report, stamped with an edition. Change the edition
// whenever you renumber the prompts.
pub fn Table.image(self, edition: u32) -> List<u8> {
  claim result.size == @image_size(), @is_written_in(result, edition)

  var bytes = @header(edition).bytes()
  bytes.reserve(@image_size() - header_size)
  bytes.extend(@block)
  bytes.extend(@index.bytes)
  bytes.put_le32(crc.crc32(0, bytes))
  bytes
}

fn Table.header(self, edition: u32) -> Header {
  format = @index.format
  Header {
    start_width: u8(format.start_width),
    size_width: u8(format.size_width),
    edition,
    image_size: u64(@image_size()),
    language_count: u64(@grid.language_count),
    prompt_count: u64(@grid.prompt_count),
    block_size: u64(@block.size),
  }
}

// Says why `Image.open` refused some bytes. It gives the first of these that applies.
pub type Unusable = not_an_image | unknown_version | cut_short | damaged | another_edition(u32)

Unusable is Shown {
  fn text(self) -> Text {
    match self {
      :not_an_image => "the bytes aren't an image of prompts"
      :unknown_version => "the image's layout is of an unknown version"
      :cut_short => "the image is cut short"
      :damaged => "the image is damaged"
      :another_edition(edition) => "the image is of another edition, {edition}"
    }
  }
}

// Says where an image's parts are, and so how large it is.
type Layout { grid: Grid, format: Format, block_size: Size }
  where format.slot_count == grid.language_count * grid.prompt_count

fn Table.layout(self) -> Layout {
  Layout { grid: @grid, format: @index.format, block_size: @block.size }
}

// Returns none if no table could have the header's counts or widths.
fn Layout.of(header: Header) -> Layout? {
  claim if result is some(layout) { layout.is_of(header) }
  claim if header.adds_up() and header.image_size <= 1 << 56 { result is not none }

  language_count = try Size.of(header.language_count)
  prompt_count = try Size.of(header.prompt_count)
  slot_count = try Size.of(try language_count.checked_mul(prompt_count))
  format = try Format.of(slot_count, header.start_width, header.size_width)
  block_size = try Size.of(header.block_size)
  Layout { grid: Grid { language_count, prompt_count }, format, block_size }
}

fn Layout.index_at(self) -> Int { header_size + @block_size }
fn Layout.checksum_at(self) -> Int { @index_at() + @format.total_bytes() }
fn Layout.image_size(self) -> Int { @checksum_at() + checksum_size }

fn Layout.span(self, index: [u8], language: Int, number: Int) -> Span? {
  require index.size == @format.total_bytes()
  claim result
    == if @grid.slot(language, number) is some(slot) { @format.entries(index)[slot] } else { none }

  @format.reader().get(index, try @grid.slot(language, number))
}

// An image that has been checked. It borrows the bytes that it was opened in.
pub type Image {
  pub readonly block: Str,
  index: [u8],
  layout: Layout,
  checksum: u32,
  totals: Totals,
}
  where block.size == layout.block_size,
    index.size == layout.format.total_bytes(),
    totals.added <= layout.format.slot_count,
    block.size <= totals.text_bytes

// Checks the image that the bytes begin with, and ignores whatever follows it. It copies nothing.
pub fn Image.open(bytes: [u8], edition: u32) -> Image fails Unusable {
  // It gives the first reason that applies, and opens any image that has none.
  claim if refusal_of(bytes, edition) is some(reason) {
    fails Unusable(given) and given == reason
  } else {
    succeeds
  }

  claim if succeeds { result.lies_in(bytes) and result.is_sound() }

  claim never panics
  claim never allocates
  claim terminates

  if not bytes.starts_with(mark) { fail :not_an_image }
  if bytes.get(mark.size) is some(named) and named != version { fail :unknown_version }
  if bytes.size < header_size { fail :cut_short }
  header = Header.read(bytes)
  if bytes.size < header.image_size { fail :cut_short }

  layout = Layout.of(header) else fail :damaged
  if layout.image_size() != header.image_size { fail :damaged }
  (index_at, checksum_at) = (layout.index_at(), layout.checksum_at())
  checksum = bytes.load_le32(checksum_at)
  if small_crc32(bytes[..checksum_at]) != checksum { fail :damaged }
  block = bytes[header_size..index_at].utf8() else fail :damaged
  index = bytes[index_at..checksum_at]
  totals = Totals.of(layout.format, index, block) else fail :damaged
  if block.size > totals.text_bytes { fail :damaged }

  if header.edition != edition { fail :another_edition(header.edition) }
  Image { block, index, layout, checksum, totals }
}

// Counts them from the entries. An image doesn't store them, so they can't disagree with its
// lookups. Returns none if an entry doesn't fit the block, or the texts are too large for a report.
fn Totals.of(format: Format, index: [u8], block: Str) -> Totals? {
  require index.size == format.total_bytes()
  claim if result is some(totals) { totals.added <= format.slot_count }
  claim (result is not none) == are_sound(format.entries(index), block)
  claim if result is some(totals) { totals.are_of(format.entries(index)) }

  var totals = Totals { added: 0, text_bytes: 0 }

  // Entries with no bits take no room, so a tiny image can have 2^48 of them. They're all vacant.
  if format.size_width == 0 { return totals }

  reader = format.reader()
  for slot in 0..format.slot_count {
    invariant are_sound(format.entries(index)[..slot], block)
    invariant totals.are_of(format.entries(index)[..slot]), totals.added <= slot

    span = reader.get(index, slot) else continue
    if not span.fits(block) { return none }
    totals.added += 1
    totals.text_bytes = try Size.of(totals.text_bytes + span.size)
  }

  totals
}

// Does what `Table.get` does. The prompt is a slice of the bytes that the image was opened in.
pub fn Image.get(self, language: Int, number: Int) -> Str? {
  claim if @is_sound() { result?.bytes == @bytes_of(language, number) }
  claim never panics
  claim never allocates
  claim terminates

  span = try @layout.span(@index, language, number)

  // `open` found that every span fits. A `where` that said so would go through even 2^48 slots.
  @block.slice(span.start, span.start + span.size)
}

pub fn Image.report(self) -> Report {
  // It's true of the lookups, whoever wrote the image.
  claim if @is_sound() {
    result.added == @prompts().count(prompt => prompt is not none)
      and result.missing == @prompts().count(prompt => prompt is none)
      and result.text_bytes == @prompts().sum(prompt => prompt?.size else 0)
  } by {
    prompts_are_entries(self)
  }

  claim result.block_bytes == @block.size, result.saved_bytes == result.text_bytes - @block.size

  @totals.report(@layout.format, @block)
}

// The image's own size, without whatever followed it.
pub fn Image.size(self) -> Size { @layout.image_size() }

pub fn Image.language_count(self) -> Size { @layout.grid.language_count }
pub fn Image.prompt_count(self) -> Size { @layout.grid.prompt_count }

// Finds prompts in an image that was opened earlier. Unlike an Image, it borrows nothing, so a host
// can keep it between calls.
pub type Directory { layout: Layout, checksum: u32 }

pub fn Image.directory(self) -> Directory { Directory { layout: @layout, checksum: @checksum } }

// Returns a prompt as a slice of the image's bytes, in constant time. It's none if the prompt is
// missing, if the bytes are too few, or if they begin with an image of another size or checksum.
//
// The result isn't a Str, since the bytes may have changed, and checking that they're still UTF-8
// would take longer for a longer prompt.
pub fn Directory.get(self, bytes: [u8], language: Int, number: Int) -> [u8]? {
  from bytes
  claim never panics
  claim never allocates
  claim terminates

  (index_at, checksum_at) = (@layout.index_at(), @layout.checksum_at())
  if bytes.le32(checksum_at) != @checksum { return none }

  // A shorter image that's written over this one can leave its checksum in place.
  if Header.read(bytes).image_size != @layout.image_size() { return none }
  span = try @layout.span(bytes[index_at..checksum_at], language, number)
  bytes[header_size..index_at].slice(span.start, span.start + span.size)
}
