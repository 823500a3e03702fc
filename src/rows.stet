// Entries in their plain form, in which the claims about packed ones are made.

pub data Row { key: List<u8>, value: Int }

// Whether the keys strictly increase.
pub spec fn in_order(rows: [Row]) -> Bool {
  opaque

  every j in 0..rows.size {
    every i in 0..j { rows[i].key.less(rows[j].key) }
  }
}

// Whether just the rows before `at` have keys that are below this one.
pub spec fn is_spot_of(rows: [Row], key: [u8], at: Int) -> Bool {
  0 <= at <= rows.size and every i in 0..rows.size { rows[i].key.less(key) == (i < at) }
}

// Whether a scan in that direction comes to the first of these keys before the second.
pub spec fn is_short_of(found: [u8], key: [u8], is_backward: Bool) -> Bool {
  if is_backward { key.less(found) } else { found.less(key) }
}

// Whether this is the first row after `from` that isn't short of the key, in that direction. It's
// just outside the rows if there's none.
pub spec fn is_landing(rows: [Row], key: [u8], from: Int, is_backward: Bool, at: Int) -> Bool {
  if is_backward {
    -1 <= at < from and every i in 0..from { key.less(rows[i].key) == (i > at) }
  } else {
    from < at <= rows.size and every i in from + 1..rows.size { rows[i].key.less(key) == (i < at) }
  }
}

pub spec fn has_key_at(rows: [Row], key: [u8], at: Int) -> Bool {
  0 <= at < rows.size and rows[at].key == key
}

// Whether a row with this key could go in at `at`, and keep them in order.
pub spec fn is_gap_for(rows: [Row], key: [u8], at: Int) -> Bool {
  0 <= at <= rows.size
    and (every i in 0..at { rows[i].key.less(key) })
    and (every i in at..rows.size { key.less(rows[i].key) })
}

// The value of the row that has this key.
pub spec fn value_of(rows: [Row], key: [u8]) -> Int? {
  opaque

  claim (result is none) == every row in rows { row.key != key }
  claim if result is some(value) {
    any row in rows { row.key == key and row.value == value }
  }

  if rows.find_where(row => row.key == key) is some(at) { rows[at].value } else { none }
}

// A key's spot says whether it has a value, and which.
pub proof fn spot_gives_value(rows: [Row], key: [u8], at: Int) {
  require in_order(rows), is_spot_of(rows, key, at)
  claim if has_key_at(rows, key, at) {
    value_of(rows, key) == rows[at].value
  } else {
    value_of(rows, key) is none and is_gap_for(rows, key, at)
  }
}

// A row only affects the value of its own key.
pub proof fn one_key_differs(more: [Row], fewer: [Row], at: Int) {
  require in_order(more), 0 <= at < more.size, fewer == more[..at] + more[at + 1..]
  claim value_of(more, more[at].key) == more[at].value and value_of(fewer, more[at].key) is none
  claim every key: List<u8> {
    key == more[at].key or value_of(more, key) == value_of(fewer, key)
  }
}

// One row's key is below those after it, and above those before it.
pub proof fn sorts_around(rows: [Row], at: Int) {
  require in_order(rows), 0 <= at < rows.size
  claim every i in 0..at { rows[i].key.less(rows[at].key) }
  claim every i in at + 1..rows.size { rows[at].key.less(rows[i].key) }
}

// What the first and the last keys begin with, so do those between them.
pub proof fn share_prefix(rows: [Row], size: Int) {
  require in_order(rows), rows.size > 0

  spec (first, last) = (rows[0].key, rows[rows.size - 1].key)

  require 0 <= size <= first.size, size <= last.size, first[..size] == last[..size]

  claim every i in 0..rows.size {
    size <= rows[i].key.size and rows[i].key[..size] == first[..size]
  } by {
    if not first[..size].is_prefix_of(rows[i].key) {
      prefix_decides_one(first[..size], rows[i].key, first)
    }
  }
}

// A key that lacks a prefix is on the same side of all those that have it.
pub proof fn prefix_decides_one(prefix: [u8], key: [u8], other: [u8]) {
  require prefix.is_prefix_of(other), not prefix.is_prefix_of(key)
  claim other.less(key) == not key.less(prefix), other != key
}

// Entries with their keys written out in full, on their way from one layout to another.
pub type Rows {
  bytes: List<u8> = [],
  ends: List<Int> = [],
  values: List<Int> = [],
  pub readonly list: ProofOnly<List<Row>> = proof_only([]),
}
  claim @ends.size == @list.size and @values.size == @list.size
  claim @bytes.size == start_of(@ends, @ends.size)
  claim every at in 0..@list.size {
    0 <= start_of(@ends, at) <= @ends[at] <= @bytes.size
      and @bytes[start_of(@ends, at)..@ends[at]] == @list[at].key
      and @values[at] == @list[at].value
  }

spec fn start_of(ends: [Int], at: Int) -> Int {
  if 0 < at <= ends.size { ends[at - 1] } else { 0 }
}

pub fn Rows.new() -> Rows { Rows {} }

pub fn Rows.size(self) -> Size {
  claim result == @list.size

  @values.size
}

pub fn Rows.key(self, at: Int) -> [u8] {
  claim 0 <= at < @list.size and result == @list[at].key

  @bytes[(if at == 0 { 0 } else { @ends[at - 1] })..@ends[at]]
}

pub fn Rows.value(self, at: Int) -> Int {
  claim 0 <= at < @list.size and result == @list[at].value

  @values[at]
}

pub fn Rows.push(edit self, key: [u8], value: Int) {
  claim @list == old @list + [Row { key, value }]

  @bytes.extend(key)
  @ends.push(@bytes.size)
  @values.push(value)
  @list = proof_only(@list + [Row { key, value }])
}
