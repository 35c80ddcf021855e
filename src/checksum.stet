// Everything that's saved ends in a checksum, so that damage is found when it's read.
import crc

pub const size = 4

// The checksum also covers `label`, which says what the bytes are, so that good bytes in the wrong
// place count as damage.
fn of(label: Str, body: [u8]) -> u32 { crc.crc32c(crc.crc32c(0, label), body) }

pub fn seal(label: Str, take body: List<u8>) -> List<u8> {
  body.put_le32(of(label, body))
  body
}

// Returns the body that was sealed, or none if it's damaged.
pub fn unseal(label: Str, sealed: [u8]) -> [u8]? {
  body = try sealed.slice(0, sealed.size - size)
  if sealed.le32(body.size) == of(label, body) { body } else { none }
}

// Returns the checksum that `sealed` ends in, without testing it.
pub fn stored_in(sealed: [u8]) -> u32 { sealed.load_le32(sealed.size - size) }
