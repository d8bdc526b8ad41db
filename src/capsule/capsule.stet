// The capsule file format. Numbers are little-endian.
//
//     offset  size  field
//          0     4  the magic, "FWCP"
//          4     4  version
//          8     4  payload length
//         12     4  CRC-32 of the 12 bytes above and then the payload
//         16     …  payload
//
// The checksum covers the version too, or one flipped bit could pass a downgrade off as an upgrade.
pub module
must not panic

import crc
import json { Json }
import sha256

const magic: u32 = 0x5043_5746
const version_at = 4
const length_at = 8
const checksum_at = 12
const header_size = 16

pub data Header is Json { version: u32, length: u32, checksum: u32 }

// Two builds can have the same header, so it takes this hash of a whole capsule to tell them apart.
pub type Digest = [u8; 32]

pub fn digest_of(bytes: [u8]) -> Digest { sha256.sha256(bytes) }

// Why some bytes aren't a capsule.
pub type Defect = short_header | bad_magic | bad_length | bad_checksum
pub Defect is Json

// The format again, for the claims. It shares no constant or helper with the code.
pub spec fn is_intact(bytes: [u8]) -> Bool {
  bytes.size >= 16
    and bytes[0] == 'F'
    and bytes[1] == 'W'
    and bytes[2] == 'C'
    and bytes[3] == 'P'
    and number_at(bytes, 8) == bytes.size - 16
    and number_at(bytes, 12) == crc.crc32_of(crc.crc32_of(0, bytes[..12]), bytes[16..])
}

pub spec fn has_header(bytes: [u8], header: Header) -> Bool {
  header.version == number_at(bytes, 4)
    and header.length == number_at(bytes, 8)
    and header.checksum == number_at(bytes, 12)
}

// The reason that's given for bytes that aren't intact.
pub spec fn is_first_defect(bytes: [u8], defect: Defect) -> Bool {
  defect
    == if bytes.size < 16 {
      :short_header
    } else if bytes[0] != 'F' or bytes[1] != 'W' or bytes[2] != 'C' or bytes[3] != 'P' {
      :bad_magic
    } else if number_at(bytes, 8) != bytes.size - 16 {
      :bad_length
    } else {
      :bad_checksum
    }
}

spec fn number_at(bytes: [u8], at: Int) -> Int {
  if at < 0 or at + 4 > bytes.size { return -1 }
  Int(bytes[at])
    + 256 * (Int(bytes[at + 1]) + 256 * (Int(bytes[at + 2]) + 256 * Int(bytes[at + 3])))
}

// Checks a whole capsule, and returns its header.
pub fn parse(bytes: [u8]) -> Header fails Defect {
  claim succeeds == is_intact(bytes)
  claim if succeeds { has_header(bytes, result) }
  claim if fails defect { is_first_defect(bytes, defect) }
  claim never panics

  if bytes.size < header_size { fail Defect.short_header }
  if bytes.load_le32(0) != magic { fail Defect.bad_magic }
  header = Header {
    version: bytes.load_le32(version_at),
    length: bytes.load_le32(length_at),
    checksum: bytes.load_le32(checksum_at),
  }

  payload = bytes[header_size..]
  if Int(header.length) != payload.size { fail Defect.bad_length }
  if header.checksum != checksum_of(bytes[..checksum_at], payload) { fail Defect.bad_checksum }
  header
}

// Returns none if the payload's length doesn't fit in the header.
pub fn pack(version: u32, payload: [u8]) -> List<u8>? {
  claim (result is none) == (payload.size >= 1 << 32)
  claim if result is some(bytes) {
    is_intact(bytes) and number_at(bytes, 4) == version and bytes[16..] == payload
  }

  length = try u32.of(payload.size)
  var bytes = List<u8>()
  bytes.put_le32(magic)
  bytes.put_le32(version)
  bytes.put_le32(length)
  checksum = checksum_of(bytes, payload)
  bytes.put_le32(checksum)
  bytes.extend(payload)
  bytes
}

fn checksum_of(fields: [u8], payload: [u8]) -> u32 { crc.crc32(crc.crc32(0, fields), payload) }
