// Everything that's saved ends in a checksum, so that damage is found when it's read.
import crc

pub const size = 4

// The checksum also covers `label`, which says what the bytes are, so that good bytes in the wrong
// place count as damage.
fn of(label: Str, body: [u8]) -> u32 { crc.crc32c(crc.crc32c(0, label), body) }

// Whether the bytes end in the checksum of the rest.
pub spec fn is_sealed(label: Str, sealed: [u8]) -> Bool {
  sealed.size >= size
    and sealed.le32(sealed.size - size) == crc.crc32c_of(crc.crc32c_of(0, label), body_of(sealed))
}

pub spec fn body_of(sealed: [u8]) -> [u8] { sealed[..max(sealed.size - size, 0)] }

pub fn seal(label: Str, take body: List<u8>) -> List<u8> {
  claim is_sealed(label, result) and body_of(result) == body

  body.put_le32(of(label, body))
  body
}

// Returns the body that was sealed, or none if it's damaged.
pub fn unseal(label: Str, sealed: [u8]) -> [u8]? {
  claim (result is not none) == is_sealed(label, sealed)
  claim if result is some(body) { body == body_of(sealed) }

  body = try sealed.slice(0, sealed.size - size)
  if sealed.le32(body.size) == of(label, body) { body } else { none }
}

// Returns the checksum that `sealed` ends in, without testing it.
pub fn stored_in(sealed: [u8]) -> u32 { sealed.load_le32(sealed.size - size) }
