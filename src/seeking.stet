// Finds where a skip ends in a scan's copy. That's usually close to where it began, so each search
// here works outward from that entry, and takes time by how far it goes.

part of entries

// Whether this is the first row after `from` that isn't short of the key, in that direction. It's
// just outside the rows if there's none.
pub spec fn is_landing(rows: [Row], key: [u8], from: Int, is_backward: Bool, at: Int) -> Bool {
  if is_backward {
    -1 <= at < from and every i in 0..from { key.less(rows[i].key) == (i > at) }
  } else {
    from < at <= rows.size and every i in from + 1..rows.size { rows[i].key.less(key) == (i < at) }
  }
}

pub inline fn Entries.seek(self, key: [u8], from: u16, is_backward: Bool) -> Int {
  proved require @is_valid() and from < @count
  claim is_landing(@rows, key, from, is_backward, result)

  head = @even_head(key) else return @seek_uneven(key, from, is_backward)
  proof even_keys_sort_by_head(self, key)
  count = @count_heads_up_to(head, :near(from))
  if is_backward { return min(count, from) - 1 }
  max(count - Int(count > 0 and @head(count - 1) == head), from + 1)
}

fn Entries.seek_uneven(self, key: [u8], from: u16, is_backward: Bool) -> Int {
  proved require @is_valid() and from < @count
  claim is_landing(@rows, key, from, is_backward, result)

  proof rows_fit(self)
  at = if not @has_prefix(key) {
    proof prefix_decides(self, key)
    if key.less(@prefix()) { 0 } else { @count }
  } else {
    prove every i in 0..@count { @pattern.begin_alike(key, @rows[i].key) }
    match @pattern.place(key) {
      :at(head) if is_backward => return @seek_down(head, key, from)
      :at(head) => return @seek_up(head, key, from)
      :below(0) => 0
      :below(next) => @count_heads_up_to(next - 1, :near(from))
      :above_all => @count
    }
  }

  // The key doesn't fit the layout, so it's none of these, and belongs just before `at`.
  if is_backward { min(at, from) - 1 } else { max(at, from + 1) }
}

// Any number of keys may share a head, so this only searches by heads if the next one is too low.
inline fn Entries.seek_up(self, head: u64, key: [u8], from: u16) -> Int {
  proved require @is_valid() and from < @count
  proved require @has_room_in_head(key) and head == @pattern.head_of(key)
  claim is_landing(@rows, key, from, false, result)

  proof rows_fit(self)
  proof heads_rise(self)
  proof keys_sort_by_head(self, key)
  var low = Int(from) + 1, high = Int(@count)
  if low < high and @head(low) < head { low = @count_heads_up_to(head - 1, :near(from)) }
  first = low
  while low < high {
    invariant from < first <= low <= high <= @count
    invariant every i in from + 1..low { @rows[i].key.less(key) }
    invariant every i in high..@count { not @rows[i].key.less(key) }

    // It looks close to the first, and further each time, before it halves the rest.
    middle = low + min(high - low, low - first) / 2
    proof sorts_around(@rows, middle)
    if @head(middle) == head and @ends_below(middle, key) {
      low = middle + 1
    } else {
      high = middle
    }
  }

  low
}

inline fn Entries.seek_down(self, head: u64, key: [u8], from: u16) -> Int {
  proved require @is_valid() and from < @count
  proved require @has_room_in_head(key) and head == @pattern.head_of(key)
  claim is_landing(@rows, key, from, true, result)

  proof rows_fit(self)
  proof heads_rise(self)
  proof keys_sort_by_head(self, key)
  var low = 0, high = Int(from)
  if high > 0 and @head(high - 1) > head { high = @count_heads_up_to(head, :near(from)) }
  first = high
  while low < high {
    invariant 0 <= low <= high <= first <= from
    invariant every i in 0..low { not key.less(@rows[i].key) }
    invariant every i in high..from { key.less(@rows[i].key) }

    middle = high - 1 - min(high - low, first - high) / 2
    proof sorts_around(@rows, middle)
    if @head(middle) == head and @ends_above(middle, key) {
      high = middle
    } else {
      low = middle + 1
    }
  }

  low - 1
}

// These two compare a row with a key that has the same head.
inline fn Entries.ends_below(self, at: Int, key: [u8]) -> Bool {
  proved require @is_readable() and 0 <= at < @count
  proved require @has_room_in_head(key) and @heads()[at] == @pattern.head_of(key)
  claim result == @rows[at].key.less(key)

  proof row_fits(self, at)
  proof pattern.heads_sort_as_keys(@pattern, key, @rows[at].key)
  proof pattern.heads_sort_as_keys(@pattern, @rows[at].key, key)
  if key.size > @pattern.end {
    @tail(at).less(key[@pattern.end..])
  } else {
    @size_of(at) < key.size
  }
}

inline fn Entries.ends_above(self, at: Int, key: [u8]) -> Bool {
  proved require @is_readable() and 0 <= at < @count
  proved require @has_room_in_head(key) and @heads()[at] == @pattern.head_of(key)
  claim result == key.less(@rows[at].key)

  proof row_fits(self, at)
  proof pattern.heads_sort_as_keys(@pattern, key, @rows[at].key)
  if key.size > @pattern.end {
    key[@pattern.end..].less(@tail(at))
  } else {
    @size_of(at) > key.size
  }
}
