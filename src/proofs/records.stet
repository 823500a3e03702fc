// What a record's bytes stand for, and how that follows them when they're written or moved.

part of entries

spec data Record { head: u64, value: Int, size: Int, tail_start: Int }

spec fn Entries.start_of(self, at: Int) -> Int { @origin + at * @stride }

spec fn Entries.record_at(self, at: Int) -> Record {
  Record {
    head: stored_head(@records, @start_of(at), @pattern.head_width),
    value: @values.number_at(@records, @start_of(at)),
    size: @sizes.number_at(@records, @start_of(at)),
    tail_start: @tail_starts.number_at(@records, @start_of(at)),
  }
}

spec fn stored_head(bytes: [u8], at: Int, width: Int) -> u64 {
  opaque

  head_byte(bytes, at, width, 0)
    | head_byte(bytes, at, width, 1)
    | head_byte(bytes, at, width, 2)
    | head_byte(bytes, at, width, 3)
    | head_byte(bytes, at, width, 4)
    | head_byte(bytes, at, width, 5)
    | head_byte(bytes, at, width, 6)
    | head_byte(bytes, at, width, 7)
}

spec fn head_byte(bytes: [u8], at: Int, width: Int, k: Int) -> u64 {
  require 0 <= k < 8

  place = at + width - 8 + k
  if at <= place and 0 <= place < bytes.size { u64(bytes[place]) <<% (8 * k) } else { 0 }
}

proof fn load_gives_head(bytes: [u8], at: Int, width: Width) {
  claim if 8 <= at + width <= bytes.size {
    bytes.load_le64(at + width - 8) & top_bytes(width) == stored_head(bytes, at, width)
  }

  if 8 <= at + width <= bytes.size {
    prove has_le64(bytes, at + width - 8, bytes.load_le64(at + width - 8))
  }
}

spec fn Entries.has_columns(self) -> Bool {
  @values.offset == @pattern.head_width
    and @sizes.offset == @values.offset + @values.width
    and @tail_starts.offset == @sizes.offset + @sizes.width
    and @stride == @tail_starts.offset + @tail_starts.width
}

spec fn Entries.is_laid_out(self) -> Bool {
  @pattern.is_valid()
    and @has_columns()
    and @tail_starts.base == 0
    and @origin >= lead
    and (@count == 0 or @start_of(@count) <= @records.size)
    and (@even_size < 0 or @is_even())
}

spec fn Entries.is_even(self) -> Bool {
  @pattern.start == 0
    and @pattern.end == @even_size
    and @sizes.width == 0
    and @sizes.base == @even_size
}

spec fn has_prefix_in(spill: [u8], size: Int, key: [u8]) -> Bool {
  0 <= size <= spill.size and size <= key.size and key[..size] == spill[..size]
}

spec fn stands_for(pattern: Pattern, spill: [u8], record: Record, row: Row) -> Bool {
  opaque

  has_prefix_in(spill, pattern.start, row.key)
    and pattern.fits(row.key)
    and record.head == pattern.head_of(row.key)
    and record.value == row.value
    and record.size == row.key.size
    and (row.key.size <= pattern.end or has_tail_at(spill, pattern, record.tail_start, row.key))
}

spec fn has_tail_at(spill: [u8], pattern: Pattern, tail_start: Int, key: [u8]) -> Bool {
  start = pattern.start + tail_start
  0 <= tail_start
    and start + pattern.rest_of(key).size <= spill.size
    and spill[start..start + pattern.rest_of(key).size] == pattern.rest_of(key)
}

spec fn Entries.stores(self, at: Int, row: Row) -> Bool {
  stands_for(@pattern, @spill, @record_at(at), row)
}

spec fn Entries.has_room_for(self, key: [u8]) -> Bool {
  @has_room_in_head(key)
    and @sizes.fits(key.size)
    and (key.size <= @pattern.end or @tail_starts.width > 0)
}

spec fn Entries.has_columns_of(self, other: Entries) -> Bool {
  @has_columns()
    and @pattern.head_width == other.pattern.head_width
    and @stride == other.stride
    and @values == other.values
    and @sizes == other.sizes
    and @tail_starts == other.tail_starts
}

// Whether these have the other records, with a gap at `at`.
spec fn Entries.has_all_but(self, other: Entries, at: Int) -> Bool {
  (every i in 0..at { @record_at(i) == other.record_at(i) })
    and every i in at..other.count { @record_at(i + 1) == other.record_at(i) }
}

spec fn Entries.has_other_records(self, other: Entries, at: Int) -> Bool {
  every i in 0..@count { i == at or @record_at(i) == other.record_at(i) }
}

proof fn head_alike(a: [u8], i: Int, b: [u8], j: Int, width: Width) {
  require 0 <= i, i + width <= a.size, 0 <= j, j + width <= b.size
  require every k in 0..width { a[i + k] == b[j + k] }
  claim stored_head(a, i, width) == stored_head(b, j, width)
}

// Whether the `size` bytes of `a` from `i` on are those of `b` from `j` on.
spec fn has_run(a: [u8], i: Int, b: [u8], j: Int, size: Int) -> Bool {
  0 <= i
    and i + size <= a.size
    and 0 <= j
    and j + size <= b.size
    and every at in i..i + size { a[at] == b[at - i + j] }
}

proof fn column_alike(column: Column, a: [u8], i: Int, b: [u8], j: Int) {
  require has_run(a, i + column.offset, b, j + column.offset, column.width)
  claim column.number_at(a, i) == column.number_at(b, j)
}

proof fn record_alike(a: Entries, i: Int, b: Entries, j: Int) {
  require a.has_columns_of(b), has_run(a.records, a.start_of(i), b.records, b.start_of(j), a.stride)
  claim a.record_at(i) == b.record_at(j)

  head_alike(a.records, a.start_of(i), b.records, b.start_of(j), a.pattern.head_width)
  column_alike(a.values, a.records, a.start_of(i), b.records, b.start_of(j))
  column_alike(a.sizes, a.records, a.start_of(i), b.records, b.start_of(j))
  column_alike(a.tail_starts, a.records, a.start_of(i), b.records, b.start_of(j))
}

// The records from `first` to just before `stop` are found `shift` positions further on in `b`.
proof fn records_move(a: Entries, b: Entries, first: Int, stop: Int, shift: Int) {
  require a.has_columns_of(b)
  require first >= stop
    or has_run(
      a.records,
      a.start_of(first),
      b.records,
      b.start_of(first + shift),
      (stop - first) * a.stride,
    )
  claim every i in first..stop { b.record_at(i + shift) == a.record_at(i) } by {
    record_alike(a, i, b, i + shift)
  }
}

proof fn one_record_changes(a: Entries, b: Entries, at: Int) {
  require a.has_columns_of(b),
    a.origin == b.origin,
    0 <= at < b.count,
    b.start_of(b.count) <= b.records.size
  require same_outside(b.records, a.records, a.start_of(at), a.start_of(at) + a.stride)
  claim b.has_other_records(a, at)

  prove every i in 0..b.count { i == at or b.record_at(i) == a.record_at(i) } by {
    record_alike(a, i, b, i)
  }
}

// Writing one column of a record leaves its other columns and the other records as they were.
proof fn column_is_written(a: Entries, b: Entries, at: Int, written: Column) {
  spec start = a.start_of(at) + written.offset
  spec (was, now) = (a.record_at(at), b.record_at(at))

  require a.has_columns_of(b),
    a.origin == b.origin,
    0 <= at < b.count,
    b.start_of(b.count) <= b.records.size
  require written == a.values or written == a.sizes or written == a.tail_starts
  require same_outside(b.records, a.records, start, start + written.width)

  claim b.has_other_records(a, at) and now.head == was.head
  claim if is_apart(written, a.values) { now.value == was.value }
  claim if is_apart(written, a.sizes) { now.size == was.size }
  claim if is_apart(written, a.tail_starts) { now.tail_start == was.tail_start }

  record = a.start_of(at)
  one_record_changes(a, b, at)
  head_alike(a.records, record, b.records, record, a.pattern.head_width)
  if is_apart(written, a.values) { column_alike(a.values, a.records, record, b.records, record) }
  if is_apart(written, a.sizes) { column_alike(a.sizes, a.records, record, b.records, record) }
  if is_apart(written, a.tail_starts) {
    column_alike(a.tail_starts, a.records, record, b.records, record)
  }
}

spec fn is_apart(a: Column, b: Column) -> Bool {
  a.offset + a.width <= b.offset or b.offset + b.width <= a.offset
}

proof fn high_bytes_changed(before: [u8], after: [u8], at: Int, width: Width) {
  require 0 <= at, at + 8 <= before.size, same_outside(after, before, at, at + 8)
  require before.load_le64(at) & ~top_bytes(width) == after.load_le64(at) & ~top_bytes(width)
  claim same_outside(after, before, at + 8 - width, at + 8)

  prove every k in 0..8 {
    if k < 8 - width {
      byte_of(before.load_le64(at), k) == byte_of(after.load_le64(at), k)
    }
  } by bits
}

proof fn stored_head_has_its_width(bytes: [u8], at: Int, width: Width) {
  claim stored_head(bytes, at, width) & ~top_bytes(width) == 0
}
