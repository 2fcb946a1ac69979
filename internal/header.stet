// The header of an image. The block follows it, then the index with its spare bytes, and last a
// checksum of all that. README.md gives the layout for other readers, so any change to it needs a
// new version.

pub const mark = "TAILTABLE"
pub const version: u8 = 1

pub const header_size = 48
pub const checksum_size = 4

// The fields that follow the mark and the version.
pub data Header {
  start_width: u8,
  size_width: u8,
  edition: u32,

  // The other fields imply this. It's stored so that a changed byte can't move the checksum
  // unnoticed, to a place where it might happen to match.
  image_size: u64,
  language_count: u64,
  prompt_count: u64,
  block_size: u64,
}

pub fn Header.bytes(self) -> List<u8> {
  claim result.size == header_size, result.starts_with(mark), result[mark.size] == version
  claim Header.read(result) == self

  var bytes = copy mark.bytes
  bytes.extend([version, @start_width, @size_width])
  bytes.put_le32(@edition)
  bytes.put_le64(@image_size)
  bytes.put_le64(@language_count)
  bytes.put_le64(@prompt_count)
  bytes.put_le64(@block_size)
  bytes
}

pub fn Header.read(bytes: [u8]) -> Header {
  require bytes.size >= header_size

  Header {
    start_width: bytes[10],
    size_width: bytes[11],
    edition: bytes.load_le32(12),
    image_size: bytes.load_le64(16),
    language_count: bytes.load_le64(24),
    prompt_count: bytes.load_le64(32),
    block_size: bytes.load_le64(40),
  }
}

// What the fields imply, in README.md's words. These are for claims, and their arithmetic is exact.
// Their numbers are written out, so that a slip in the code's own constants would show.
pub spec fn Header.slot_count(self) -> Int { @language_count * @prompt_count }
pub spec fn Header.index_at(self) -> Int { 48 + @block_size }

pub spec fn Header.checksum_at(self) -> Int {
  @index_at() + (@slot_count() * (@start_width + @size_width)).ceil_div(8) + 8
}

pub spec fn Header.adds_up(self) -> Bool {
  @language_count <= 1 << 56
    and @prompt_count <= 1 << 56
    and @slot_count() <= 1 << 48
    and @start_width <= 57
    and @size_width <= 57
    and @image_size == @checksum_at() + 4
}
