test "contents come back as they were" (contents: List<u8>) {
  expect unwrap(wrap(contents)) == contents[..]
}

test "an envelope that's cut short, added to or changed is refused" (contents: List<u8>, flip: u8) {
  save = wrap(contents)
  expect unwrap(save + [flip]) is none
  for at, byte in save {
    var changed = copy save
    changed[at] = byte ^ flip
    expect unwrap(save[..at]) is none
    expect (unwrap(changed) is none) == (flip != 0)
  }
}

test "other bytes are refused, even with the right checksum" {
  var other = concat([each("", "some other kind of file")])
  other.put_le64(crc.crc64(0, other))
  expect unwrap(other) is none
}
