// How whole words that are loaded and stored relate to the bytes of one column.

part of column

pub proof fn load_gives_stored(bytes: [u8], at: Int, width: Width) {
  claim if 0 <= at and at + 8 <= bytes.size {
    bytes.load_le64(at) & mask(width) == stored(bytes, at, width)
  }

  if 0 <= at and at + 8 <= bytes.size {
    prove has_le64(bytes, at, bytes.load_le64(at))
    unfold stored(bytes, at, width)
    cases width
  }
}

proof fn low_bytes_changed(before: [u8], after: [u8], at: Int, width: Width) {
  require 0 <= at, at + 8 <= before.size, same_outside(after, before, at, at + 8)
  require before.load_le64(at) & ~mask(width) == after.load_le64(at) & ~mask(width)
  claim same_outside(after, before, at, at + width)

  prove every k in 0..8 {
    if k >= width {
      byte_of(before.load_le64(at), k) == byte_of(after.load_le64(at), k)
    }
  } by bits
}

pub proof fn no_bytes_store_zero(bytes: [u8], at: Int, width: Int) {
  about stored(bytes, at, width)
  claim if width == 0 { stored(bytes, at, width) == 0 }
}
