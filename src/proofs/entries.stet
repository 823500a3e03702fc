// Why reading and searching the records gives the same as it would with their rows.

part of entries

spec fn Entries.heads(self) -> [u64] { heads_of(@pattern, @rows) }

spec fn heads_of(pattern: Pattern, rows: [Row]) -> [u64] {
  opaque

  claim result.size == rows.size
  claim every i in 0..rows.size { result[i] == pattern.head_of(rows[i].key) }

  rows.map(row => pattern.head_of(row.key))
}

spec fn Entries.has_room_in_head(self, key: [u8]) -> Bool {
  @pattern.fits(key) and has_prefix_in(@spill, @pattern.start, key)
}

proof fn row_fits(entries: Entries, at: Int) {
  require entries.is_readable(), 0 <= at < entries.count
  claim entries.has_room_in_head(entries.rows[at].key)
  claim entries.record_at(at).head == entries.heads()[at]
  claim entries.record_at(at).size == entries.rows[at].key.size
  claim entries.even_size < 0 or entries.rows[at].key.size == entries.even_size

  unfold stands_for(entries.pattern, entries.spill, entries.record_at(at), entries.rows[at])
}

proof fn rows_fit(entries: Entries) {
  require entries.is_readable()
  claim every i in 0..entries.count {
    entries.has_room_in_head(entries.rows[i].key)
      and entries.record_at(i).head == entries.heads()[i]
      and entries.record_at(i).size == entries.rows[i].key.size
  }
}

pub spec fn begins_with(buffer: [u8], size: Int, key: [u8]) -> Bool {
  size == key.size and size <= buffer.size and buffer[..size] == key
}

// Whether the buffer has the bytes that all of these keys have.
pub spec fn Entries.has_frame(self, buffer: [u8]) -> Bool {
  has_prefix_in(@spill, @pattern.start, buffer)
    and @pattern.has_fixed_words(buffer[@pattern.start..])
}

proof fn key_is_written(entries: Entries, at: Int, head: u64, buffer: [u8]) {
  spec (start, end, size) = (entries.pattern.start, entries.pattern.end, entries.record_at(at).size)

  require entries.is_readable(), 0 <= at < entries.count
  require head == entries.record_at(at).head
    or head & top_bytes(entries.pattern.head_width) == entries.record_at(at).head
  require has_prefix_in(entries.spill, start, buffer),
    entries.pattern.has_window(buffer[start..], head)
  require size <= end
    or (size <= buffer.size and buffer[end..size] == entries.pattern.rest_of(entries.rows[at].key))

  claim begins_with(buffer, size, entries.rows[at].key) and entries.has_frame(buffer)

  key = entries.rows[at].key
  row_fits(entries, at)
  pattern.head_has_its_width(entries.pattern, key)
  pattern.head_gives_key(entries.pattern, key, head)
  pattern.window_has_fixed_words(entries.pattern, buffer[start..], head)
}

proof fn heads_rise(entries: Entries) {
  require entries.is_readable(), in_order(entries.rows)
  claim buckets.is_rising(entries.heads())

  prove every j in 0..entries.count {
    every i in 0..j { entries.heads()[i] <= entries.heads()[j] }
  } by {
    row_fits(entries, i)
    row_fits(entries, j)
    pattern.heads_sort_as_keys(entries.pattern, entries.rows[i].key, entries.rows[j].key)
  }
}

// How a key that fits compares with a row, as far as their heads and sizes can tell.
spec fn Entries.sorts_by_head(self, key: [u8], i: Int) -> Bool {
  require 0 <= i < @rows.size

  if @heads()[i] < @pattern.head_of(key) {
    @rows[i].key.less(key)
  } else if @heads()[i] > @pattern.head_of(key) {
    key.less(@rows[i].key)
  } else {
    key.size > @pattern.end or key.size != @rows[i].key.size or key == @rows[i].key
  }
}

proof fn keys_sort_by_head(entries: Entries, key: [u8]) {
  require entries.is_readable(), entries.has_room_in_head(key)
  claim every i in 0..entries.count { entries.sorts_by_head(key, i) } by {
    pattern.heads_sort_as_keys(entries.pattern, entries.rows[i].key, key)
    pattern.heads_sort_as_keys(entries.pattern, key, entries.rows[i].key)
  }
}

proof fn even_keys_sort_by_head(entries: Entries, key: [u8]) {
  require entries.is_valid(), key.size == entries.even_size, entries.pattern.fits(key)

  spec head = entries.pattern.head_of(key)
  claim every i in 0..entries.count {
    entries.rows[i].key.less(key) == (entries.heads()[i] < head)
      and key.less(entries.rows[i].key) == (entries.heads()[i] > head)
      and entries.record_at(i).head == entries.heads()[i]
  } by {
    row_fits(entries, i)
    keys_sort_by_head(entries, key)
  }
}

proof fn prefix_decides(entries: Entries, key: [u8]) {
  require entries.is_readable(), entries.pattern.start <= entries.spill.size

  spec prefix = entries.spill[..entries.pattern.start]

  require not prefix.is_prefix_of(key)

  claim every i in 0..entries.count {
    entries.rows[i].key.less(key) == not key.less(prefix) and entries.rows[i].key != key
  } by {
    rows.prefix_decides_one(prefix, key, entries.rows[i].key)
  }
}

spec fn count_up_to(heads: [u64], head: u64) -> Int {
  opaque

  claim 0 <= result <= heads.size and every i in 0..result { heads[i] <= head }
  claim result == heads.size or heads[result] > head

  heads.find_where(other => other > head) else heads.size
}

// Whether a search's load of this record tells it rightly if the record is before `answer`.
spec fn Entries.loads_up_to(self, heads: [u8], at: Int, limit: u64, answer: Int) -> Bool {
  not (0 <= at * @stride <= heads.size - 8)
    or (heads.load_le64(at * @stride) <= limit) == (at < answer)
}

proof fn low_bytes_dont_count(loaded: u64, head: u64, width: Width) {
  claim (loaded <= head | column.mask(8 - width)) == (loaded & top_bytes(width) <= head)
}

proof fn loads_compare_as_heads(entries: Entries, head: u64) {
  spec (width, answer) = (entries.pattern.head_width, count_up_to(entries.heads(), head))
  spec offset = entries.origin + width - 8

  require entries.is_valid(), 0 <= offset <= entries.records.size

  claim every i in 0..entries.count { (entries.heads()[i] <= head) == (i < answer) } by {
    heads_rise(entries)
  }

  claim every i in 0..entries.count {
    entries.loads_up_to(entries.records[offset..], i, head | column.mask(8 - width), answer)
  } by {
    if 0 <= i * entries.stride <= entries.records.size - offset - 8 {
      row_fits(entries, i)
      load_gives_head(entries.records, entries.start_of(i), width)
      low_bytes_dont_count(entries.records.load_le64(offset + i * entries.stride), head, width)
    }
  }
}
