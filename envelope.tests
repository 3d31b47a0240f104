test "an envelope gives back its contents" (contents: List<u8>) {
  expect unwrap(wrap(contents)) is some(found) and found == contents
}

test "an envelope that's cut short, added to or changed is refused" (contents: List<u8>, byte: u8) {
  wrapped = wrap(contents)
  expect unwrap(wrapped + [byte]) is none
  for at in 0..wrapped.size {
    var changed = copy wrapped
    changed[at] = byte
    expect unwrap(wrapped[..at]) is none and (unwrap(changed) is none) == (byte != wrapped[at])
  }
}

test "another format is refused, though its checksum is right" {
  format = each(u8(0), u8(1), u8(2))
  var wrapped = concat(["pooling", [format], u64(2).le_bytes(), "hi"])
  wrapped.put_le32(crc.crc32(0, wrapped))
  expect (unwrap(wrapped) is not none) == (format == 1)
}
