// Wraps a save's contents, so that damage shows before any of them are read.
//
// An envelope is the signature, the size of the contents in 8 bytes, the contents, and a CRC-32 of
// all of that in 4 bytes. Both numbers have their lowest byte first.

must not panic

import crc

// The last byte numbers the format. A later format takes the next number, and this one is still
// read.
const signature: [u8; 8] = ['p', 'o', 'o', 'l', 'i', 'n', 'g', 1]

const header_size = 16
const checksum_size = 4

pub fn wrap(contents: [u8]) -> List<u8> {
  var wrapped = List<u8>()
  wrapped.reserve(header_size + contents.size + checksum_size)
  wrapped.extend(signature)
  wrapped.put_le64(u64(contents.size))
  wrapped.extend(contents)
  wrapped.put_le32(crc.crc32(0, wrapped))
  wrapped
}

// Returns the contents, or none unless these bytes are one whole envelope with no damage.
pub fn unwrap(wrapped: [u8]) -> [u8]? {
  end = wrapped.size - checksum_size
  if end < header_size or not wrapped.starts_with(signature) { return none }
  if wrapped.le64(signature.size) != u64(end - header_size) { return none }
  if wrapped.le32(end) != crc.crc32(0, wrapped[..end]) { return none }
  wrapped[header_size..end]
}
