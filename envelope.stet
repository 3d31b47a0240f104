// Wraps a save's contents, so that damage shows before any of them are read.
//
// An envelope is the signature, the size of the contents in 8 bytes, the contents, and a CRC-32 of
// all of that in 4 bytes. Both numbers have their lowest byte first.

must not panic

import crc

// The last byte numbers the format. A later format takes the next number, and this one is still
// read. A new field with a default needs no new number, since the contents name their fields.
const signature: [u8; 8] = ['p', 'o', 'o', 'l', 'i', 'n', 'g', 1]

const header_size = 16
const checksum_size = 4

pub fn wrap(contents: [u8]) -> List<u8> {
  claim is_envelope(result) and contents_of(result) == contents

  var wrapped = List<u8>()
  wrapped.reserve(header_size + contents.size + checksum_size)
  wrapped.extend(signature)
  wrapped.put_le64(u64(contents.size))
  wrapped.extend(contents)
  wrapped.put_le32(crc.crc32(0, wrapped))
  wrapped
}

// Returns the contents, or none unless these bytes are one whole envelope with no damage.
pub fn unwrap(wrapped: [u8]) -> [u8]? {
  claim (result is not none) == is_envelope(wrapped)
  claim if result is some(contents) { contents == contents_of(wrapped) }

  end = wrapped.size - checksum_size
  if end < header_size or not wrapped.starts_with(signature) { return none }
  if wrapped.le64(signature.size) != u64(end - header_size) { return none }
  if wrapped.le32(end) != crc.crc32(0, wrapped[..end]) { return none }
  wrapped[header_size..end]
}

// The claims above are written in these terms.

pub spec fn is_envelope(wrapped: [u8]) -> Bool {
  end = wrapped.size - 4
  end >= 16
    and wrapped[..8] == signature
    and wrapped.le64(8) is some(size)
    and size == end - 16
    and wrapped.le32(end) == crc.crc32_of(0, wrapped[..end])
}

spec fn contents_of(wrapped: [u8]) -> [u8] {
  if wrapped.size >= 20 { wrapped[16..wrapped.size - 4] } else { [] }
}

// Whether these bytes are the others cut short, added to at the end, or changed in any one byte.
pub spec fn is_damaged(damaged: [u8], whole: [u8]) -> Bool {
  damaged != whole
    and (whole.starts_with(damaged)
      or damaged.starts_with(whole)
      or (damaged.size == whole.size
        and any at in 0..whole.size { damaged == whole.with_item_at(at, damaged[at]) }))
}

pub proof fn damage_shows(damaged: [u8], whole: [u8]) {
  require is_envelope(whole)
  claim if is_damaged(damaged, whole) { not is_envelope(damaged) }

  prove every at in 0..whole.size {
    if damaged.size == whole.size
        and damaged[at] != whole[at]
        and damaged == whole.with_item_at(at, damaged[at]) {
      not is_envelope(damaged)
    }
  } by {
    if damaged.size == whole.size { a_changed_byte_shows(whole, at, damaged[at]) }
  }
}

proof fn a_changed_byte_shows(whole: [u8], at: Int, byte: u8) {
  require is_envelope(whole) and 0 <= at < whole.size
  claim byte == whole[at] or not is_envelope(whole.with_item_at(at, byte))

  end = whole.size - 4
  if at < end { crc.crc32_shows_change(0, whole[..end], at, byte) }
}
