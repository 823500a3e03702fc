// One node of the tree, as a plain value that knows nothing of locks.
//
// Leaves and branches have the same layout: sorted keys, each with an Int. In a leaf that's the
// user's value, and in a branch it's the link to a child whose range begins at that key.
//
// A node covers the keys from its `low` up to its neighbor's. A split gives away the upper part of
// that range and a merge takes in the neighbor's, so `low` never changes. That's why a thread with
// an outdated link only ever has to step to the right.

import ./keys
import ./link { Link }
import ./rows { Rows }

const max_capacity = 64

const cache_line = 64
const words_per_line = cache_line / 8

// Fills the unused heads. It's above every real head, so a search needn't look at the count.
const no_head = u64.max_value()

// How many entries fit in a node. Below 4, a quarter of a node would be nothing.
pub type Capacity = Int where 4 <= it <= max_capacity
pub type Count = Int where 0 <= it <= max_capacity

// Where a key is in a node, or else where it would go.
pub data Spot { at: Count, is_present: Bool }

// The next node on the same level, and the key at which its range begins.
pub data Neighbor { low: List<u8>, link: Link }

pub type Node {
  // Leaves are on level 0.
  pub readonly level: Size,
  pub readonly low: List<u8> = [],

  // This is none for the last node of a level, whose range has no upper limit.
  pub readonly right: Neighbor? = none,
  pub readonly capacity: Capacity,
  pub readonly count: Count = 0,

  // How many bytes all keys in the node's range begin with. The heads start after those.
  prefix_size: Size = 0,

  // The keys, end to end and in order. Key i stops at ends[i].
  bytes: List<u8> = [],
  heads: [u64; max_capacity] = [no_head; max_capacity],
  ends: [Int; max_capacity] = [0; max_capacity],
  values: [Int; max_capacity] = [0; max_capacity],
}

pub table Problem  | description: Str {
  overfull         | "a node has more entries than fit in it"
  bad_layout       | "a node's offsets or heads don't match its keys"
  keys_unsorted    | "a node's keys aren't strictly increasing"
  key_out_of_range | "a key is outside its node's range"
  no_first_child   | "a branch has no child for the start of its range"
  wrong_range      | "the nodes' ranges don't cover each key exactly once"
  wrong_level      | "a link leads to another level than it should"
  dangling_link    | "a link leads to no node"
  stray_child      | "a branch has an entry that matches no node along the side links"
  unreachable_node | "a node can't be reached from the root"
}

// Returns an empty leaf that covers every key.
pub fn Node.leaf(capacity: Capacity) -> Node { Node { level: 0, capacity } }

// Returns a branch that covers every key with one child.
pub fn Node.branch(level: Size, capacity: Capacity, child: Link) -> Node {
  var branch = Node { level, capacity }
  branch.insert(0, [], child.to_int())
  branch
}

pub fn Node.is_full(self) -> Bool { @count >= @capacity }

// The most entries that a sparse node has.
pub fn sparse_limit(capacity: Capacity) -> Int { capacity / 4 }

// A merged node keeps a quarter of its room free, so that the next few inserts don't split it
// again.
pub fn should_merge(count: Count, other_count: Count, capacity: Capacity) -> Bool {
  // Nodes only merge if their contents fit in one, and two sparse nodes always do.
  claim if result { count + other_count < capacity }
  claim if 4 * count <= capacity and 4 * other_count <= capacity { result }

  min(count, other_count) <= sparse_limit(capacity) and count + other_count <= capacity * 3 / 4
}

// Starts to load what a search reads, so that the cache misses overlap instead of queuing up.
pub inline fn Node.prefetch(self) {
  for at in 0..max_capacity by words_per_line {
    @heads.prefetch(at)
    @values.prefetch(at)
  }
}

// The same, for a leaf whose keys are about to be moved or copied.
pub inline fn Node.prefetch_all(self) {
  @prefetch()
  for at in 0..max_capacity by words_per_line { @ends.prefetch(at) }
  for at in 0..min(@bytes.size, 32 * cache_line) by cache_line { @bytes.prefetch(at) }
}

// Returns the neighbor to step to, if a split has moved this key out of the node's range.
pub fn Node.side_step(self, key: [u8]) -> Link? {
  if @right is some(right) and not key.less(right.low) { right.link } else { none }
}

pub fn Node.key(self, at: Int) -> [u8] {
  require 0 <= at < @count

  @bytes[@start(at)..@ends[at]]
}

pub fn Node.value(self, at: Int) -> Int {
  require 0 <= at < @count

  @values[at]
}

pub fn Node.child(self, at: Int) -> Link { Link.from_int(@value(at)) }

pub fn Node.position_of_child(self, link: Link) -> Int? { @values[..@count].find(link.to_int()) }

// Returns the position of the child to look in for a key in this branch's range.
pub fn Node.find_child(self, key: [u8]) -> Int {
  spot = @find(key)
  if spot.is_present { spot.at } else { spot.at - 1 }
}

// The key has to be in the node's range, and so has the prefix that the heads skip. Only its size
// is checked, since comparing the bytes would cost each search a cache miss.
pub fn Node.find(self, key: [u8]) -> Spot {
  require key.size >= @prefix_size

  head = @head_of(key)
  first = @count_heads_below(head)
  if first == @count or @heads[first] != head { return Spot { at: first, is_present: false } }
  if not keys.is_partial(head) { return Spot { at: first, is_present: true } }

  // Only the whole keys can tell apart the entries that have this head.
  var low = first, high = @count_heads_below(head + 1)
  while low < high {
    middle = (low + high) / 2
    stored = @key(middle)
    if stored == key { return Spot { at: middle, is_present: true } }
    if stored.less(key) { low = middle + 1 } else { high = middle }
  }

  Spot { at: low, is_present: false }
}

// Copies out the entries from `start`, which has to be in the node's range, to just before `end`.
pub fn Node.copy_rows(self, start: [u8], end: [u8]?, edit rows: Rows) {
  first = @find(start).at
  stop = if end is some(key) and @side_step(key) is none { @find(key).at } else { @count }
  offset = @start(first)
  rows.load(@bytes[offset..@start(stop)], offset, @ends[first..stop], @values[first..stop])
}

// Adds an entry at the spot that `find` gave for its key.
pub fn Node.insert(edit self, at: Int, key: [u8], value: Int) {
  require 0 <= at <= @count, not @is_full()

  start = @start(at)
  bytes_after = @bytes.size - start
  @bytes.grow_by(key.size, 0)
  @bytes.copy_items(start, start + key.size, bytes_after)
  @bytes[start..start + key.size].copy_from(key)

  @move_entries(at, at + 1, key.size)
  @heads[at] = @head_of(key)
  @ends[at] = start + key.size
  @values[at] = value
  @count += 1
}

// Changes an entry's value, and returns the one that it had.
pub fn Node.replace(edit self, at: Int, value: Int) -> Int {
  require 0 <= at < @count

  replace(edit @values[at], value)
}

// Removes an entry, and returns its value.
pub fn Node.remove(edit self, at: Int) -> Int {
  require 0 <= at < @count

  value = @values[at]
  start = @start(at)
  end = @ends[at]
  @bytes.remove_range(start, end)
  @move_entries(at + 1, at, start - end)
  @count -= 1
  @heads[@count] = no_head
  value
}

// Makes room for `key` by moving the upper entries to a new node, which the caller has to store
// under `link`.
pub fn Node.split(edit self, key: [u8], link: Link) -> Node {
  require @is_full()
  claim @count + result.count == old @count and @count > 0 and result.count > 0

  kept = @split_point(key)

  // A branch's range has to begin exactly where its first child's does.
  low: List<u8> = if @level == 0 { keys.separator(@key(kept - 1), @key(kept)) } else { @key(kept) }

  var upper = Node { level: @level, low, right: @right.take(), capacity: @capacity }
  upper.append_entries(self, kept)
  upper.rebuild_heads()

  @bytes.truncate(@start(kept))
  @count = kept
  @right = Neighbor { low, link }
  @rebuild_heads()
  upper
}

// Takes over the right neighbor's entries and range.
pub fn Node.absorb(edit self, upper: Node) {
  require @count + upper.count <= @capacity, @right?.low == upper.low
  claim @count == old @count + upper.count

  @append_entries(upper, 0)
  @right = upper.right
  @rebuild_heads()
}

// Keys that arrive in order never come back to the lower node, so it's left nearly full.
fn Node.split_point(self, key: [u8]) -> Int {
  is_appending = @right is none and @key(@count - 1).less(key)
  if is_appending { @count - @count.ceil_div(8) } else { @count / 2 }
}

// Copies in the other node's entries from `first` on, without their heads.
fn Node.append_entries(edit self, other: Node, first: Int) {
  start = other.start(first)
  shift = @bytes.size - start
  @bytes.extend(other.bytes[start..])
  for at in first..other.count {
    @ends[@count] = other.ends[at] + shift
    @values[@count] = other.values[at]
    @count += 1
  }
}

// The heads depend on the node's range, so this has to follow any change to that.
fn Node.rebuild_heads(edit self) {
  @prefix_size = if @right is some(right) { @low.common_prefix(right.low).size } else { 0 }
  for at in 0..@count { @heads[at] = @head_of(@key(at)) }
  @heads[@count..].fill(no_head)
}

// Returns the first thing that's wrong with this node, as far as can be told without the others.
pub fn Node.problem(self) -> Problem? {
  if @count > @capacity { return :overfull }
  ends = @ends[..@count]
  if not ends.is_sorted() or ends.any(end => end < 0) or @start(@count) != @bytes.size {
    return :bad_layout
  }

  if @right is some(right) and not @low.less(right.low) { return :wrong_range }
  if @level > 0 and (@count == 0 or @key(0) != @low) { return :no_first_child }
  for at in 0..@count {
    if at > 0 and not @key(at - 1).less(@key(at)) { return :keys_unsorted }
    if @key(at).less(@low) or @side_step(@key(at)) is not none { return :key_out_of_range }
  }

  shared = if @right is some(right) { @low.common_prefix(right.low).size } else { 0 }
  if @prefix_size > shared { return :bad_layout }
  for at, head in @heads {
    if head != (if at < @count { @head_of(@key(at)) } else { no_head }) { return :bad_layout }
  }

  none
}

fn Node.start(self, at: Int) -> Int {
  if at == 0 { 0 } else { @ends[at - 1] }
}

fn Node.head_of(self, key: [u8]) -> u64 { keys.head(key[@prefix_size..]) }

// Each round narrows the search to a quarter, with three loads that overlap and no branch.
inline fn Node.count_heads_below(self, head: u64) -> Count {
  var below = 0
  for step in [16, 4, 1] {
    below += step * (
      Int(@heads[below + step - 1] < head) + Int(@heads[below + 2 * step - 1] < head)
        + Int(@heads[below + 3 * step - 1] < head)
    )
  }

  below + Int(@heads[below] < head)
}

// Moves the entries from `source` on, whose keys have just moved by `byte_shift`.
fn Node.move_entries(edit self, source: Int, target: Int, byte_shift: Int) {
  moved = @count - source
  @heads.copy_items(source, target, moved)
  @values.copy_items(source, target, moved)
  @ends.copy_items(source, target, moved)

  // An end is an offset in `bytes`, so it can't wrap. Without a guard, the loop is vectorized.
  for edit end in @ends[target..target + moved] { end = end +% byte_shift }
}
