// The CRC-32 of zip and PNG, in about 1 KB. std's is faster, but would add 34 KB to firmware.
import crc { Crc, crc32_of }

const polynomial: u32 = 0xedb8_8320

// What eight shifts make of each low byte of the register.
const shifted_bytes: [u32; 256] = shift_each_byte()

fn shift_each_byte() -> [u32; 256] {
  var shifted = [u32(0); 256]
  for byte in 0..256 {
    var register = u32(byte)
    for _ in 0..8 { register = (register >> 1) ^ (polynomial * (register & 1)) }
    shifted[byte] = register
  }

  shifted
}

pub fn small_crc32(bytes: [u8]) -> u32 {
  claim result == crc32_of(0, bytes)

  var register = ~u32(0)
  for done, byte in bytes {
    invariant register == Crc.register_after(~u32(0), polynomial, bytes, done)

    // Only the low byte meets the polynomial, so one table does for all eight shifts.
    proof crc.shift_byte_splits(register ^ u32(byte), polynomial)
    register = (register >> 8) ^ shifted_bytes[u8.wrap(register ^ u32(byte))]
  }

  ~register
}
