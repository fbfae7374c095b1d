// Wraps a save's contents, so that one that was damaged on its way back is noticed. Anyone can work
// out a checksum, so what's inside still has to be checked.
import crc

const label = "headline trial\n"
const checksum_size = 8

pub fn wrap(contents: [u8]) -> List<u8> {
  claim unwrap(result) == contents

  var save = concat([label, contents])
  save.put_le64(crc.crc64(0, save))
  save
}

// Returns none unless the label and the checksum are both right.
pub fn unwrap(save: [u8]) -> [u8]? {
  end = save.size - checksum_size
  checksum = try save.le64(end)
  if crc.crc64(0, save[..end]) != checksum { return none }
  save[..end].strip_prefix(label)
}

// Whichever one byte of a save is changed, it's refused.
pub fn shows_change(save: [u8], at: Int, byte: u8) -> Bool {
  require 0 <= at < save.size, byte != save[at]

  claim result

  var changed = copy save
  changed[at] = byte
  spec end = save.size - checksum_size
  prove if at < end {
    crc.crc64_of(0, changed[..end]) != crc.crc64_of(0, save[..end])
  } by {
    crc.crc64_shows_change(0, save[..end], at, byte)
  }

  unwrap(save) is none or unwrap(changed) is none
}
