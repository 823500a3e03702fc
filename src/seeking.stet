// Finds where a skip ends in a scan's copy. That's usually close to where it began, so each search
// here works outward from that entry, and takes time by how far it goes.

part of entries

// Up to so many entries are quicker to pass one by one than to search.
pub const few = 6

pub inline fn Entries.seek(self, key: [u8], from: u16, is_backward: Bool) -> Int {
  proved require @is_valid() and from < @count
  claim is_landing(@rows, key, from, is_backward, result)

  head = @even_head(key) else return @seek_uneven(key, from, is_backward)
  proof even_keys_sort_by_head(self, key)
  count = @count_heads_near(from, head)
  if is_backward { return min(count, from) - 1 }
  max(count - Int(count > 0 and @head(count - 1) == head), from + 1)
}

fn Entries.seek_uneven(self, key: [u8], from: u16, is_backward: Bool) -> Int {
  proved require @is_valid() and from < @count
  claim is_landing(@rows, key, from, is_backward, result)

  at = match @place(key) {
    // Each direction gets its own copy of the loops, with no test of `is_backward` in them.
    :at(head) if is_backward => return @seek_head(head, key, from, is_backward: true)
    :at(head) => return @seek_head(head, key, from, is_backward: false)
    :below(0) => 0
    :below(next) => @count_heads_near(from, next - 1)
    :above_all => @count
  }

  // The key doesn't fit the layout, so it's none of these, and belongs just before `at`.
  if is_backward { min(at, from) - 1 } else { max(at, from + 1) }
}

// The skip may be in a long run of equal heads, so this only searches by heads if the next row's is
// short of the key's.
inline fn Entries.seek_head(self, head: u64, key: [u8], from: u16, is_backward: Bool) -> Int {
  proved require @is_valid() and from < @count
  proved require @has_room_in_head(key) and head == @pattern.head_of(key)
  claim is_landing(@rows, key, from, is_backward, result)

  proof rows_fit(self)
  proof heads_rise(self)
  proof keys_sort_by_head(self, key)
  var passed = Int(from)
  if is_backward {
    if passed > 0 and @head(passed - 1) > head { passed = @count_heads_near(from, head) }
  } else if passed + 1 < @count and @head(passed + 1) < head {
    passed = @count_heads_near(from, head - 1) - 1
  }

  @search_equal_heads(head, key, passed, is_backward, seeks_match: false).row
}

// The same as `count_heads_up_to`, but it walks from this row if the answer is only a few away.
inline fn Entries.count_heads_near(self, at: Int, head: u64) -> Position {
  proved require @is_valid() and at >= 0
  claim result <= @count and every i in 0..@count { (@heads()[i] <= head) == (i < result) }

  (low, high) = (max(at - few, 0), min(at + few, Int(@count) - 1))
  if at > high or head < @head(low) or @head(high) <= head {
    return @count_heads_up_to(head, :look_up)
  }

  proof rows_fit(self)
  proof heads_rise(self)
  var count = at
  while @head(count) <= head {
    invariant low <= count <= high

    count += 1
  }

  while @head(count - 1) > head {
    invariant low < count <= high and @heads()[count] > head

    count -= 1
  }

  count
}
