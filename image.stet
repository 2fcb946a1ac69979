// A table as one run of bytes, which another program can use where it lies.
part of tailtable

// The exact size of the table's image, in any edition.
pub fn Table.image_size(self) -> Size {
  claim result <= @report().block_bytes + @report().index_bytes + 64

  header_size + @block.size + @index.bytes.size + checksum_size
}

// Returns all that's needed for lookups and the report, stamped with an edition. Change the edition
// whenever you renumber the prompts.
pub fn Table.image(self, edition: u32) -> List<u8> {
  claim result.size == @image_size()

  var bytes = @header(edition).bytes()
  bytes.reserve(@image_size() - header_size)
  bytes.extend(@block)
  bytes.extend(@index.bytes)
  bytes.put_le32(crc.crc32(0, bytes))
  bytes
}

fn Table.header(self, edition: u32) -> Header {
  format = @index.format()
  Header {
    start_width: u8(format.start_width),
    size_width: u8(format.size_width),
    edition,
    image_size: u64(@image_size()),
    language_count: u64(@grid.language_count),
    prompt_count: u64(@grid.prompt_count),
    block_size: u64(@block.size),
  }
}
