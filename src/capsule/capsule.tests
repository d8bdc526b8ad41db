import codec

// Version 7 with the payload "hello". Its checksum was worked out with zlib.
fn sample() -> List<u8> {
  codec.from_hex("46574350070000000500000045db663d68656c6c6f") else panic("it's hex")
}

fn packed(version: u32, payload: [u8]) -> List<u8> {
  pack(version, payload) else panic("the payload is small")
}

test "the format matches a capsule that was made elsewhere" {
  expect packed(7, "hello") == sample()
  expect parse(sample()) == Header { version: 7, length: 5, checksum: 0x3d66_db45 }
}

test "what's packed parses" (version: u32, payload: List<u8>) {
  header = parse(packed(version, payload))
  expect header.version == version and Int(header.length) == payload.size
}

test "a capsule that's cut short or too long is rejected" {
  size = each(0..21)
  expect parse(sample()[..size]) fails defect
    and defect == if size < 16 { :short_header } else { :bad_length }
  expect parse(concat([sample(), "!"])) fails :bad_length
}

test "a flipped bit is caught in every field" {
  at = each(0..21)
  var bytes = sample()
  bytes[at] ^= u8(1) << each(0..8)
  expected: Defect = match at {
    0..=3 => :bad_magic
    8..=11 => :bad_length
    else => :bad_checksum
  }

  expect parse(bytes) fails defect and defect == expected
}

test "the largest declared length isn't followed" {
  var bytes = sample()
  bytes[8..12].fill(0xff)
  expect parse(bytes) fails :bad_length
}
