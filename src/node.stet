// One node of the tree, as a plain value that knows nothing of locks.
//
// Leaves and branches both have sorted keys, each with an Int. In a leaf that's the user's value,
// and in a branch it's the link to a child whose range begins at that key.
//
// A node covers the keys from its `low` up to its neighbor's. A split gives away the upper part of
// that range and a merge takes in the neighbor's, so `low` never changes. That's why a thread with
// an outdated link only ever has to step to the right.

import ./entries { Entries, Purpose, Spot }
import ./keys
import ./link { Link }

pub const max_capacity = 256

// How many entries fit in a node. Below 4, a quarter of a node would be nothing.
pub type Capacity = Int where 4 <= it <= max_capacity
pub type Count = Int where 0 <= it <= max_capacity

// The next node on the same level, and the key at which its range begins.
pub data Neighbor { low: List<u8>, link: Link }

pub type Node {
  // Leaves are on level 0.
  pub readonly level: Size,
  pub readonly low: List<u8> = [],

  // This is none for the last node of a level, whose range has no upper limit.
  pub readonly right: Neighbor? = none,
  pub readonly capacity: Capacity,

  // A branch's first entry, whose key is `low`. That's often unlike the other keys, and would spoil
  // their packing.
  first_child: Link? = none,
  entries: Entries = Entries.empty(),

  // The position just after the entry that was added last. It only guides the next split.
  after_newest: Count = 0,
}

pub table Problem  | description: Str {
  overfull         | "a node has more entries than fit in it"
  bad_layout       | "a node's records don't match their layout"
  keys_unsorted    | "a node's keys aren't strictly increasing"
  key_out_of_range | "a key is outside its node's range"
  no_first_child   | "a branch has no child for the start of its range"
  wrong_range      | "the nodes' ranges don't cover each key exactly once"
  wrong_level      | "a link leads to another level than it should"
  dangling_link    | "a link leads to no node"
  stray_child      | "a branch has an entry that matches no node along the side links"
  unreachable_node | "a node can't be reached from the root"
}

// Returns an empty leaf that covers every key.
pub fn Node.leaf(capacity: Capacity) -> Node { Node { level: 0, capacity } }

// Returns a branch that covers every key with one child.
pub fn Node.branch(level: Size, capacity: Capacity, child: Link) -> Node {
  Node { level, capacity, first_child: child }
}

pub inline fn Node.count(self) -> Size { @entries.count + @unpacked() }

pub fn Node.is_full(self) -> Bool { @count() >= @capacity }

// The most entries that a sparse node has.
pub fn sparse_limit(capacity: Capacity) -> Int { capacity / 4 }

// A merged node keeps a quarter of its room free, so that the next few inserts don't split it
// again.
pub fn should_merge(count: Count, other_count: Count, capacity: Capacity) -> Bool {
  // Nodes only merge if their contents fit in one, and two sparse nodes always do.
  claim if result { count + other_count < capacity }
  claim if 4 * count <= capacity and 4 * other_count <= capacity { result }

  min(count, other_count) <= sparse_limit(capacity) and count + other_count <= capacity * 3 / 4
}

// Returns the neighbor to step to, if a split has moved this key out of the node's range.
pub fn Node.side_step(self, key: [u8]) -> Link? {
  if @right is some(right) and not key.less(right.low) { right.link } else { none }
}

pub fn Node.key(self, at: Int) -> List<u8> {
  if at < @unpacked() { @low } else { @entries.key(at - @unpacked()) }
}

pub inline fn Node.value(self, at: Int) -> Int {
  if at == 0 and @first_child is some(link) {
    link.to_int()
  } else {
    @entries.value(at - @unpacked())
  }
}

pub inline fn Node.child(self, at: Int) -> Link { Link.from_int(@value(at)) }

pub fn Node.position_of_child(self, link: Link) -> Int? {
  for at in 0..@count() {
    if @child(at) == link { return at }
  }

  none
}

// Where a key is in this node or would go, or else the neighbor that a split has moved it to.
pub type Search = here(Spot) | beyond(Link)

// The key mustn't be below the node's range. One that's below an entry is in the range, so most
// searches needn't read the upper limit.
pub inline fn Node.find(self, key: [u8], purpose: Purpose = :look_up) -> Search {
  spot = @entries.find(key, purpose)
  if spot.at == @entries.count and @side_step(key) is some(right) { return :beyond(right) }
  if @first_child is none { return :here(spot) }
  if key == @low { return :here(Spot { at: 0, is_present: true }) }
  :here(Spot { ..spot, at: spot.at + 1 })
}

// The same for a branch, but with the position of the child to look in.
pub inline fn Node.find_child(self, key: [u8]) -> Search {
  spot = @entries.find(key)
  if spot.at == @entries.count and @side_step(key) is some(right) { return :beyond(right) }
  :here(Spot { at: spot.at + Int(spot.is_present), is_present: true })
}

// Copies out a leaf's entries from position `first` to just before the key `end`.
pub fn Node.copy_entries(self, first: Int, end: [u8]?, edit into: Entries) {
  into.load(@entries, first, if end is some(key) { @entries.find(key).at } else { @entries.count })
}

// Adds an entry at the spot that `find` gave for its key.
pub inline fn Node.insert(edit self, at: Int, key: [u8], value: Int) {
  require not @is_full()

  @entries.insert(at - @unpacked(), key, value)
  @after_newest = at + 1
}

// Changes an entry's value, and returns the one that it had.
pub inline fn Node.replace(edit self, at: Int, value: Int) -> Int {
  if at == 0 and edit @first_child is some(link) {
    return replace(edit link, Link.from_int(value)).to_int()
  }

  @entries.replace(at - @unpacked(), value)
}

// Removes an entry, which can't be a branch's first, and returns its value.
pub inline fn Node.remove(edit self, at: Int) -> Int { @entries.remove(at - @unpacked()) }

// Makes room for `key` by moving the upper entries to a new node, which the caller has to store
// under `link`.
pub fn Node.split(edit self, key: [u8], link: Link) -> Node {
  require @is_full()
  tested claim @count() + result.count() == old @count() and @count() > 0 and result.count() > 0

  kept = @split_point(key)

  // A branch's range has to begin exactly where its first child's does.
  above = @key(kept)
  low: List<u8> = if @level == 0 { keys.separator(@key(kept - 1), above) } else { above }
  first_child: Link? = if @level == 0 { none } else { @child(kept) }
  if @level > 0 { _ = @remove(kept) }

  entries = @entries.split_off(kept - @unpacked())
  right = replace(edit @right, Neighbor { low, link })
  Node { level: @level, low, right, capacity: @capacity, first_child, entries }
}

// Takes over the right neighbor's entries and range.
pub fn Node.absorb(edit self, upper: Node) {
  require @count() + upper.count() <= @capacity, @right?.low == upper.low
  tested claim @count() == old @count() + upper.count()

  if upper.first_child is some(child) { @entries.insert(@entries.count, upper.low, child.to_int()) }
  @entries.append(upper.entries)
  @right = upper.right
}

// Keys that arrive in rising order never come back to the lower node, so it's left nearly full. If
// they arrive in the middle, as one tenant's do before the next tenant's, the node is cut there.
fn Node.split_point(self, key: [u8]) -> Int {
  count = @count()
  at = @entries.find(key).at + @unpacked()
  if at == count and (@right is none or at == @after_newest) { return count - count.ceil_div(8) }
  if at == @after_newest { max(at, count / 2) } else { count / 2 }
}

// Returns the first thing that's wrong with this node, as far as can be told without the others.
pub fn Node.problem(self) -> Problem? {
  if @count() > @capacity { return :overfull }
  if not @entries.is_well_formed() or (@level == 0 and @first_child is not none) {
    return :bad_layout
  }

  if @right is some(right) and not @low.less(right.low) { return :wrong_range }
  if @level > 0 and @first_child is none { return :no_first_child }
  if @entries.count == 0 { return none }
  if not @entries.is_sorted() or (@level > 0 and not @low.less(@key(1))) { return :keys_unsorted }
  if @key(0).less(@low) or @side_step(@key(@count() - 1)) is not none { return :key_out_of_range }
  none
}

// How many entries come before the packed ones.
inline fn Node.unpacked(self) -> Int { Int(@first_child is not none) }
