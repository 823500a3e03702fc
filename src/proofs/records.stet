// What a record's bytes stand for, and how that follows them when they're written or moved.

part of entries

spec data Record { head: u64, value: Int, size: Int, tail_start: Int }

spec fn Entries.start_of(self, at: Int) -> Int { @origin + at * @stride }

spec fn Entries.record_at(self, at: Int) -> Record {
  Record {
    head: stored_head(@records, @start_of(at), @pattern.head_width),
    value: @values.number_at(@records, @start_of(at)),
    size: @sizes.number_at(@records, @start_of(at)),
    tail_start: @tail_starts.number_at(@records, @start_of(at)),
  }
}

spec fn stored_head(bytes: [u8], at: Int, width: Int) -> u64 {
  opaque

  head_byte(bytes, at, width, 0)
    | head_byte(bytes, at, width, 1)
    | head_byte(bytes, at, width, 2)
    | head_byte(bytes, at, width, 3)
    | head_byte(bytes, at, width, 4)
    | head_byte(bytes, at, width, 5)
    | head_byte(bytes, at, width, 6)
    | head_byte(bytes, at, width, 7)
}

spec fn head_byte(bytes: [u8], at: Int, width: Int, k: Int) -> u64 {
  require 0 <= k < 8

  place = at + width - 8 + k
  if at <= place and 0 <= place < bytes.size { u64(bytes[place]) <<% (8 * k) } else { 0 }
}

proof fn load_gives_head(bytes: [u8], at: Int, width: Width) {
  claim if 8 <= at + width <= bytes.size {
    bytes.load_le64(at + width - 8) & top_bytes(width) == stored_head(bytes, at, width)
  }

  if 8 <= at + width <= bytes.size {
    prove has_le64(bytes, at + width - 8, bytes.load_le64(at + width - 8))
    unfold stored_head(bytes, at, width)
    cases width
  }
}

spec fn Entries.has_columns(self) -> Bool {
  @values.offset == @pattern.head_width
    and @sizes.offset == @values.offset + @values.width
    and @tail_starts.offset == @sizes.offset + @sizes.width
    and @stride == @tail_starts.offset + @tail_starts.width
}

spec fn Entries.is_laid_out(self) -> Bool {
  @pattern.is_valid()
    and @has_columns()
    and @tail_starts.base == 0
    and (@count == 0 or @start_of(@count) <= @records.size)
    and (@even_size < 0 or @is_even())
}

spec fn Entries.is_even(self) -> Bool {
  @pattern.start == 0
    and @pattern.end == @even_size
    and @sizes.width == 0
    and @sizes.base == @even_size
}

spec fn has_prefix_in(spill: [u8], size: Int, key: [u8]) -> Bool {
  0 <= size <= spill.size and size <= key.size and key[..size] == spill[..size]
}

spec fn stands_for(pattern: Pattern, spill: [u8], record: Record, row: Row) -> Bool {
  opaque

  has_prefix_in(spill, pattern.start, row.key)
    and pattern.fits(row.key)
    and record.head == pattern.head_of(row.key)
    and record.value == row.value
    and record.size == row.key.size
    and (row.key.size <= pattern.end or has_tail_at(spill, pattern, record.tail_start, row.key))
}

spec fn has_tail_at(spill: [u8], pattern: Pattern, tail_start: Int, key: [u8]) -> Bool {
  start = pattern.start + tail_start
  0 <= tail_start
    and start + pattern.rest_of(key).size <= spill.size
    and spill[start..start + pattern.rest_of(key).size] == pattern.rest_of(key)
}

spec fn Entries.stores(self, at: Int, row: Row) -> Bool {
  stands_for(@pattern, @spill, @record_at(at), row)
}
