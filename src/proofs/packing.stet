// Why packing entries again leaves them standing for the same rows.

part of entries

// Whether a record has only a head and a value.
spec fn Entries.has_even_records(self) -> Bool {
  @even_size >= 0 and @is_even() and @tail_starts.width == 0
}

spec fn Entries.takes_evenly(self, row: Row) -> Bool {
  @pattern.fits(row.key) and row.key.size == @pattern.end and @values.fits(row.value)
}

spec fn differs_within(head: u64, sample: u64, differences: u64) -> Bool {
  (head ^ sample) & ~differences == 0
}

proof fn differences_add_up(head: u64, rough: u64, sample: u64, differences: u64, top: u64) {
  require sample & ~top == 0
  require differs_within(head, sample, differences & top) or head == rough & top
  claim differs_within(head, sample, (differences | (rough ^ sample)) & top) by bits
}

proof fn turned_head_is_stored(bytes: [u8], at: Int, head: u64, width: Width) {
  require 0 <= at, at + 8 <= bytes.size, head & ~top_bytes(width) == 0
  require bytes.load_le64(at) == head.rotate_left(8 * width)
  claim stored_head(bytes, at, width) == head

  loaded_word_has_bytes(bytes, at)
  prove every k in 0..8 {
    head_byte(bytes, at, width, k) == u64(byte_of(head, k)) <<% (8 * k)
  } by {
    turned_byte(head, width, k)
  }

  unfold stored_head(bytes, at, width)
}

proof fn turned_byte(head: u64, width: Width, k: Int) {
  require 0 <= k < 8, head & ~top_bytes(width) == 0
  claim byte_of(head, k)
    == if k < 8 - width { 0 } else { byte_of(head.rotate_left(8 * width), k + width - 8) }
}
