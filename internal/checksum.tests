// The check value that catalogs of CRCs give.
expect small_crc32("123456789") == 0xcbf4_3926

test "the small checksum agrees with std's" (bytes: List<u8>) {
  expect small_crc32(bytes) == crc.crc32(0, bytes)
}
