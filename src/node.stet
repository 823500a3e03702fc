// One node of the tree, as a plain value that knows nothing of locks.
//
// Leaves and branches have the same layout: sorted keys, each with an Int. In a leaf that's the
// user's value, and in a branch it's the link to a child.

import ./keys

const max_capacity = 64

// A search compares one head from each group, and then the heads of one group.
const group_size = 8

// Fills the unused heads. It's above every real head, so a search needn't look at the count.
const no_head = u64.max_value()

// How many entries fit in a node. Below 4, a quarter of a node would be nothing.
pub type Capacity = Int where 4 <= it <= max_capacity
type Count = Int where 0 <= it <= max_capacity

// Where a key is in a node, or else where it would go.
pub data Spot { at: Count, is_present: Bool }

pub type Node {
  pub readonly capacity: Capacity,
  pub readonly count: Count = 0,

  // How many bytes all keys in the node's range begin with. The heads start after those.
  prefix_size: Size = 0,

  // The keys, end to end and in order. Key i stops at ends[i].
  bytes: List<u8> = [],
  heads: [u64; max_capacity] = [no_head; max_capacity],
  ends: [Int; max_capacity] = [0; max_capacity],
  values: [Int; max_capacity] = [0; max_capacity],
}

pub fn Node.new(capacity: Capacity) -> Node { Node { capacity } }

pub fn Node.is_full(self) -> Bool { @count >= @capacity }

pub fn Node.key(self, at: Int) -> [u8] {
  require 0 <= at < @count

  @bytes[@start(at)..@ends[at]]
}

pub fn Node.value(self, at: Int) -> Int {
  require 0 <= at < @count

  @values[at]
}

pub fn Node.find(self, key: [u8]) -> Spot {
  head = @head_of(key)
  first = @count_heads_below(head)
  if first == @count or @heads[first] != head { return Spot { at: first, is_present: false } }
  if not keys.is_partial(head) { return Spot { at: first, is_present: true } }

  // Only the whole keys can tell apart the entries that have this head.
  var low = first, high = @count_heads_below(head + 1)
  while low < high {
    middle = (low + high) / 2
    stored = @key(middle)
    if stored == key { return Spot { at: middle, is_present: true } }
    if stored.less(key) { low = middle + 1 } else { high = middle }
  }

  Spot { at: low, is_present: false }
}

// Adds an entry at the spot that `find` gave for its key.
pub fn Node.insert(edit self, at: Int, key: [u8], value: Int) {
  require 0 <= at <= @count, not @is_full()

  start = @start(at)
  bytes_after = @bytes.size - start
  @bytes.grow_by(key.size, 0)
  @bytes.copy_items(start, start + key.size, bytes_after)
  @bytes[start..start + key.size].copy_from(key)

  @move_entries(at, at + 1, key.size)
  @heads[at] = @head_of(key)
  @ends[at] = start + key.size
  @values[at] = value
  @count += 1
}

// Changes an entry's value, and returns the one that it had.
pub fn Node.replace(edit self, at: Int, value: Int) -> Int {
  require 0 <= at < @count

  replace(edit @values[at], value)
}

// Removes an entry, and returns its value.
pub fn Node.remove(edit self, at: Int) -> Int {
  require 0 <= at < @count

  value = @values[at]
  start = @start(at)
  end = @ends[at]
  @bytes.remove_range(start, end)
  @move_entries(at + 1, at, start - end)
  @count -= 1
  @heads[@count] = no_head
  value
}

fn Node.start(self, at: Int) -> Int {
  if at == 0 { 0 } else { @ends[at - 1] }
}

fn Node.head_of(self, key: [u8]) -> u64 { keys.head(key[@prefix_size..]) }

// Unlike a binary search, this has no branches, and the first loop's cache misses all overlap.
fn Node.count_heads_below(self, head: u64) -> Count {
  var first = 0
  for last in group_size - 1..max_capacity - 1 by group_size {
    first += group_size * Int(@heads[last] < head)
  }

  var below = first
  for other in @heads[first..first + group_size] { below += Int(other < head) }
  below
}

// Moves the entries from `source` on, whose keys have just moved by `byte_shift`.
fn Node.move_entries(edit self, source: Int, target: Int, byte_shift: Int) {
  moved = @count - source
  @heads.copy_items(source, target, moved)
  @values.copy_items(source, target, moved)
  @ends.copy_items(source, target, moved)

  // An end is an offset in `bytes`, so it can't wrap. Without a guard, the loop is vectorized.
  for edit end in @ends[target..target + moved] { end = end +% byte_shift }
}
