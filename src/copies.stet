// What a scan copies out of a leaf while it holds the lock.

import ./entries { Entries }
import ./limit { Limit, is_before }
import ./link { Link }
import ./node { Node }
import ./rows { Row }

// Whether these are entries that a scan may return: in order, and all within its range.
pub spec fn is_copy(rows: Entries, start: [u8], end: [u8]?) -> Bool {
  rows.is_valid() and every row in rows.rows { not row.key.less(start) and is_before(row.key, end) }
}

// Where a scan goes on after it has copied some of a leaf. With `by_key` it has to search for that.
pub type Onward = by_key | next_leaf(Link) | nowhere

// Whether a scan that has copied the entries before `stop` can go on in this way and miss nothing.
pub spec fn leads_on(leaf: Node, onward: Onward, stop: Int, end: [u8]?) -> Bool {
  match onward {
    :by_key => true
    :next_leaf(link) => stop == leaf.rows().size and leaf.right?.link == link
    :nowhere => (every i in 0..leaf.rows().size {
      i < stop or not is_before(leaf.rows()[i].key, end)
    }) and not (leaf.right is some(right) and is_before(right.low, end))
  }
}

// Copies out a leaf's entries from position `first` on, and none from the key `end` on.
pub fn copy_entries(leaf: Node, first: Int, end: [u8]?, edit into: Entries) -> Onward {
  claim 0 <= first and first + into.count <= leaf.rows().size
  claim into.is_valid() and into.rows == leaf.rows()[first..first + into.count]
  claim every row in into.rows { is_before(row.key, end) }
  claim leads_on(leaf, result, first + into.count, end)
    and (result is not :by_key or into.count > 0)

  stop = if end is some(key) { leaf.entries.find(key).at } else { leaf.entries.count }
  into.load(leaf.entries, first, stop)
  if first + into.count < stop { return :by_key }
  right = leaf.right else return :nowhere
  if Limit.before(end).admits(right.low) { :next_leaf(right.link) } else { :nowhere }
}

// Whether the rows are just those of the leaf's entries before `stop` that are below neither of
// the two keys.
pub spec fn has_last_rows(leaf: Node, rows: [Row], stop: Int, start: [u8], cut: [u8]) -> Bool {
  rows.size <= stop <= leaf.rows().size
    and rows == leaf.rows()[stop - rows.size..stop]
    and every i in 0..stop {
      (leaf.rows()[i].key.less(start) or leaf.rows()[i].key.less(cut)) == (i < stop - rows.size)
    }
}

// Copies out a leaf's last entries before position `stop`, and none below the key `start`. It sets
// `cut` to the key below which a backward scan has to go on.
pub fn copy_last_entries(
  leaf: Node,
  start: [u8],
  stop: Int,
  edit cut: List<u8>,
  edit into: Entries,
) {
  claim into.is_valid() and has_last_rows(leaf, into.rows, stop, start, cut)
  claim cut == leaf.low or (into.count > 0 and cut == into.rows[0].key)

  first = if leaf.low.less(start) { leaf.entries.find(start).at } else { 0 }
  into.load_last(leaf.entries, first, stop)
  if first + into.count < stop {
    cut.truncate(into.write_key(0, edit cut))
  } else {
    cut.clear()
    cut.extend(leaf.low)
  }
}
