pub data Row { key: List<u8>, value: Int }

// Whether the keys strictly increase.
pub spec fn in_order(rows: [Row]) -> Bool {
  opaque

  every j in 0..rows.size {
    every i in 0..j { rows[i].key.less(rows[j].key) }
  }
}

// Whether just the rows before `at` have keys that are below this one.
pub spec fn is_spot_of(rows: [Row], key: [u8], at: Int) -> Bool {
  0 <= at <= rows.size and every i in 0..rows.size { rows[i].key.less(key) == (i < at) }
}

pub spec fn has_key_at(rows: [Row], key: [u8], at: Int) -> Bool {
  0 <= at < rows.size and rows[at].key == key
}

// Whether a row with this key could go in at `at`, and keep them in order.
pub spec fn is_gap_for(rows: [Row], key: [u8], at: Int) -> Bool {
  0 <= at <= rows.size
    and (every i in 0..at { rows[i].key.less(key) })
    and (every i in at..rows.size { key.less(rows[i].key) })
}

// The value of the row that has this key.
pub spec fn value_of(rows: [Row], key: [u8]) -> Int? {
  opaque

  claim (result is none) == every row in rows { row.key != key }
  claim if result is some(value) {
    any row in rows { row.key == key and row.value == value }
  }

  if rows.find_where(row => row.key == key) is some(at) { rows[at].value } else { none }
}

// A key's spot says whether it has a value, and which.
pub proof fn spot_gives_value(rows: [Row], key: [u8], at: Int) {
  require in_order(rows), is_spot_of(rows, key, at)
  claim if has_key_at(rows, key, at) {
    value_of(rows, key) == rows[at].value
  } else {
    value_of(rows, key) is none and is_gap_for(rows, key, at)
  }

  if at < rows.size { sorts_around(rows, at) }
}

pub proof fn value_in_joined(lower: [Row], upper: [Row], key: [u8]) {
  claim value_of(lower + upper, key) == (value_of(lower, key) else value_of(upper, key))

  unfold value_of(lower + upper, key)
  unfold value_of(lower, key)
  unfold value_of(upper, key)
}

// A row only affects the value of its own key.
proof fn row_gives_value(lower: [Row], row: Row, upper: [Row], key: [u8]) {
  require in_order(lower + [row] + upper)
  claim if key == row.key {
    value_of(lower + [row] + upper, key) == row.value and value_of(lower + upper, key) is none
  } else {
    value_of(lower + [row] + upper, key) == value_of(lower + upper, key)
  }

  all = lower + [row] + upper
  sorts_around(all, lower.size)
  prove every i in 0..lower.size { lower[i].key != row.key } by { prove all[i] == lower[i] }
  prove every i in 0..upper.size { upper[i].key != row.key } by {
    prove all[lower.size + 1 + i] == upper[i]
  }

  value_in_joined(lower + [row], upper, key)
  value_in_joined(lower, [row], key)
  value_in_joined(lower, upper, key)
}

pub proof fn one_key_differs(more: [Row], fewer: [Row], at: Int) {
  require in_order(more), 0 <= at < more.size, fewer == more[..at] + more[at + 1..]
  claim value_of(more, more[at].key) == more[at].value and value_of(fewer, more[at].key) is none
  claim every key: List<u8> {
    key == more[at].key or value_of(more, key) == value_of(fewer, key)
  } by {
    row_gives_value(more[..at], more[at], more[at + 1..], key)
  }

  prove more == more[..at] + [more[at]] + more[at + 1..]

  row_gives_value(more[..at], more[at], more[at + 1..], more[at].key)
}

// One row's key is below those after it, and above those before it.
pub proof fn sorts_around(rows: [Row], at: Int) {
  require in_order(rows), 0 <= at < rows.size
  claim every i in 0..at { rows[i].key.less(rows[at].key) }
  claim every i in at + 1..rows.size { rows[at].key.less(rows[i].key) }

  unfold in_order(rows)
}

pub proof fn adding_keeps_order(rows: [Row], row: Row, at: Int) {
  require in_order(rows), is_gap_for(rows, row.key, at)
  claim in_order(rows[..at] + [row] + rows[at..])

  unfold in_order(rows)
  unfold in_order(rows[..at] + [row] + rows[at..])
}

pub proof fn removing_keeps_order(rows: [Row], at: Int) {
  require in_order(rows), 0 <= at < rows.size
  claim in_order(rows[..at] + rows[at + 1..])

  unfold in_order(rows)
  unfold in_order(rows[..at] + rows[at + 1..])
}

pub proof fn part_keeps_order(rows: [Row], first: Int, stop: Int) {
  require in_order(rows), 0 <= first <= stop <= rows.size
  claim in_order(rows[first..stop])

  unfold in_order(rows)
  unfold in_order(rows[first..stop])
}

pub proof fn joining_keeps_order(lower: [Row], upper: [Row]) {
  require in_order(lower), in_order(upper)
  require every a in lower {
    every b in upper { a.key.less(b.key) }
  }

  claim in_order(lower + upper)

  unfold in_order(lower)
  unfold in_order(upper)
  unfold in_order(lower + upper)
}

// What the first and the last keys begin with, so do those between them.
pub proof fn share_prefix(rows: [Row], size: Int) {
  require in_order(rows), rows.size > 0

  spec (first, last) = (rows[0].key, rows[rows.size - 1].key)

  require 0 <= size <= first.size, size <= last.size, first[..size] == last[..size]

  claim every i in 0..rows.size {
    size <= rows[i].key.size and rows[i].key[..size] == first[..size]
  } by {
    sorts_around(rows, i)
    if not first[..size].is_prefix_of(rows[i].key) {
      prefix_decides_one(first[..size], rows[i].key, first)
      prefix_decides_one(first[..size], rows[i].key, last)
    }
  }
}

// A key that lacks a prefix is on the same side of all those that have it.
pub proof fn prefix_decides_one(prefix: [u8], key: [u8], other: [u8]) {
  require prefix.is_prefix_of(other), not prefix.is_prefix_of(key)
  claim other.less(key) == not key.less(prefix), other != key

  shared = min(key.size, prefix.size)
  if key[..shared] == prefix[..shared] {
    less_past(key, prefix, shared)
    less_past(key, other, shared)
  } else {
    less_before(key, prefix, shared)
    less_before(key, other, shared)
  }
}

// Entries with their keys written out in full, on their way from one layout to another.
pub type Rows {
  bytes: List<u8> = [],
  ends: List<Int> = [],
  values: List<Int> = [],
  pub readonly list: ProofOnly<List<Row>> = proof_only([]),
}
  claim @ends.size == @list.size and @values.size == @list.size
  claim @bytes.size == start_of(@ends, @ends.size)
  claim every at in 0..@list.size {
    0 <= start_of(@ends, at) <= @ends[at] <= @bytes.size
      and @bytes[start_of(@ends, at)..@ends[at]] == @list[at].key
      and @values[at] == @list[at].value
  }

spec fn start_of(ends: [Int], at: Int) -> Int {
  if 0 < at <= ends.size { ends[at - 1] } else { 0 }
}

pub fn Rows.new() -> Rows { Rows {} }

pub fn Rows.size(self) -> Size {
  claim result == @list.size

  @values.size
}

pub fn Rows.key(self, at: Int) -> [u8] {
  claim 0 <= at < @list.size and result == @list[at].key

  @bytes[(if at == 0 { 0 } else { @ends[at - 1] })..@ends[at]]
}

pub fn Rows.value(self, at: Int) -> Int {
  claim 0 <= at < @list.size and result == @list[at].value

  @values[at]
}

pub fn Rows.push(edit self, key: [u8], value: Int) {
  claim @list == old @list + [Row { key, value }]

  @bytes.extend(key)
  @ends.push(@bytes.size)
  @values.push(value)
  @list = proof_only(@list + [Row { key, value }])
}
