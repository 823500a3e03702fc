// One node of the tree, as a plain value that knows nothing of locks.
//
// Leaves and branches both have sorted keys, each with an Int. In a leaf that's the user's value,
// and in a branch it's the link to a child whose range begins at that key.
//
// A node covers the keys from its `low` up to its neighbor's. A split gives away the upper part of
// that range and a merge takes in the neighbor's, so `low` never changes. That's why a thread with
// an outdated link only ever has to step to the right.

import ./entries { Entries, Purpose, Spot }
import ./keys
import ./link { Link }

// Larger nodes make a change move more records. Smaller ones need another level sooner: three
// levels of these hold 31 million keys when they're half full.
pub const max_capacity = 500

// How many entries fit in a node. Below 4, a quarter of a node would be nothing.
pub type Capacity = Int where 4 <= it <= max_capacity
pub type Count = Int where 0 <= it <= max_capacity

// The next node on the same level, and the key at which its range begins.
pub data Neighbor { low: List<u8>, link: Link }

pub type Node {
  // Leaves are on level 0.
  pub readonly level: u16,
  pub readonly capacity: u16,

  // The position just after the entry that was added last. It only guides the next split.
  after_newest: u16 = 0,
  entries: Entries = Entries.empty(),

  // A branch's first child has no entry. Its key would be `low`, which is often unlike the others
  // and would spoil their packing.
  first_child: Link? = none,

  // This is none for the last node of a level, whose range has no upper limit.
  pub readonly right: Neighbor? = none,
  pub readonly low: List<u8> = [],
} where 4 <= capacity <= max_capacity

pub table Problem  | description: Str {
  overfull         | "a node has more entries than fit in it"
  bad_layout       | "a node's records don't match their layout"
  keys_unsorted    | "a node's keys aren't strictly increasing"
  key_out_of_range | "a key is outside its node's range"
  no_first_child   | "a branch has no child for the start of its range"
  wrong_range      | "the nodes' ranges don't cover each key exactly once"
  wrong_level      | "a link leads to another level than it should"
  dangling_link    | "a link leads to no node"
  stray_child      | "a branch has an entry that matches no node along the side links"
  unreachable_node | "a node can't be reached from the root"
}

// Returns an empty leaf that covers every key.
pub fn Node.leaf(capacity: Capacity) -> Node { Node { level: 0, capacity: u16(capacity) } }

// Returns a branch that covers every key with one child.
pub fn Node.branch(level: Size, capacity: Capacity, child: Link) -> Node {
  Node { level: u16(level), capacity: u16(capacity), first_child: child }
}

// The number of keys in a leaf, or of children in a branch.
pub inline fn Node.count(self) -> Size { @entries.count + Int(@level > 0) }

pub fn Node.is_full(self) -> Bool { @count() >= @capacity }

// The most entries that a sparse node has.
pub fn sparse_limit(capacity: Capacity) -> Int { capacity / 4 }

// A merged node keeps a quarter of its room free, so that the next few inserts don't split it
// again.
pub fn should_merge(count: Count, other_count: Count, capacity: Capacity) -> Bool {
  // Nodes only merge if their contents fit in one, and two sparse nodes always do.
  claim if result { count + other_count < capacity }
  claim if 4 * count <= capacity and 4 * other_count <= capacity { result }

  min(count, other_count) <= sparse_limit(capacity) and count + other_count <= capacity * 3 / 4
}

// Returns the neighbor to step to, if a split has moved this key out of the node's range.
pub fn Node.side_step(self, key: [u8]) -> Link? {
  if @right is some(right) and not key.less(right.low) { right.link } else { none }
}

pub inline fn Node.value(self, at: Int) -> Int { @entries.value(at) }

pub inline fn Node.child(self, number: Int) -> Link {
  if number > 0 { return Link.from_int(@value(number - 1)) }
  @first_child else panic("a branch has a first child")
}

// The key at which a child's range begins.
pub fn Node.low_of_child(self, number: Int) -> List<u8> {
  if number > 0 { @entries.key(number - 1) } else { @low }
}

pub fn Node.number_of_child(self, link: Link) -> Int? {
  for number in 0..@count() {
    if @child(number) == link { return number }
  }

  none
}

// Where a key is in this node or would go, or else the neighbor that a split has moved it to.
pub type Search<T> = here(T) | beyond(Link)

// A key that isn't above every entry can't be beyond the node, so most searches needn't read the
// upper limit.
pub inline fn Node.find(self, key: [u8], purpose: Purpose = :look_up) -> Search<Spot> {
  spot = @entries.find(key, purpose)
  if spot.at == @entries.count and @side_step(key) is some(right) { return :beyond(right) }
  :here(spot)
}

// The same for a branch, but with the number of the child to look in.
pub inline fn Node.find_child(self, key: [u8]) -> Search<Int> {
  number = @entries.count_up_to(key)
  if number == @entries.count and @side_step(key) is some(right) { return :beyond(right) }
  :here(number)
}

// Where a scan goes on after it has copied some of a leaf. With `by_key` it has to search for that.
pub type Onward = by_key | next_leaf(Link) | nowhere

// Copies out a leaf's entries from position `first` on, and none from the key `end` on.
pub fn Node.copy_entries(self, first: Int, end: [u8]?, edit into: Entries) -> Onward {
  stop = if end is some(key) { @entries.find(key).at } else { @entries.count }
  into.load(@entries, first, stop)
  if first + into.count < stop { return :by_key }
  right = @right else return :nowhere
  if end is some(key) and not right.low.less(key) { :nowhere } else { :next_leaf(right.link) }
}

// Adds an entry at the spot that `find` gave for its key.
pub inline fn Node.insert(edit self, at: Int, key: [u8], value: Int) {
  require not @is_full()

  @entries.insert(at, key, value)
  @after_newest = u16(at + 1)
}

// Changes an entry's value, and returns the one that it had.
pub inline fn Node.replace(edit self, at: Int, value: Int) -> Int { @entries.replace(at, value) }

// Removes an entry, and returns its value.
pub inline fn Node.remove(edit self, at: Int) -> Int { @entries.remove(at) }

// Makes room for `key` by moving the upper entries to a new node, which the caller has to store
// under `link`.
pub fn Node.split(edit self, key: [u8], link: Link) -> Node {
  require @is_full()
  claim @count() + result.count() == old @count() and @count() > 0 and result.count() > 0

  kept = @split_point(key) - Int(@level > 0)
  var low = @entries.key(kept), first_child: Link? = none
  if @level == 0 {
    low = keys.separator(@entries.key(kept - 1), low)
  } else {
    // A branch's range has to begin exactly where its first child's does.
    first_child = Link.from_int(@remove(kept))
  }

  entries = @entries.split_off(kept)
  right = replace(edit @right, Neighbor { low, link })
  Node { level: @level, low, right, capacity: @capacity, first_child, entries }
}

// Takes over the right neighbor's entries and range.
pub fn Node.absorb(edit self, upper: Node) {
  require @count() + upper.count() <= @capacity, @right?.low == upper.low
  claim @count() == old @count() + upper.count()

  if upper.level > 0 {
    @entries.insert(@entries.count, upper.low, upper.child(0).to_int())
  }

  @entries.append(upper.entries)
  @right = upper.right
}

// Keys that arrive in rising order never come back to the lower node, so it's left nearly full. If
// they arrive in the middle, as one tenant's do before the next tenant's, the node is cut there.
fn Node.split_point(self, key: [u8]) -> Int {
  count = @count()
  at = @entries.find(key).at
  is_rising = at == @after_newest
  if at == @entries.count and (@right is none or is_rising) { return count - count.ceil_div(8) }
  if is_rising { max(at + Int(@level > 0), count / 2) } else { count / 2 }
}

// Returns the first thing that's wrong with this node, as far as can be told without the others.
pub fn Node.problem(self) -> Problem? {
  if @count() > @capacity { return :overfull }
  if not @entries.is_well_formed() or (@level == 0 and @first_child is not none) {
    return :bad_layout
  }

  if @right is some(right) and not @low.less(right.low) { return :wrong_range }
  if @level > 0 and @first_child is none { return :no_first_child }
  if @entries.count == 0 { return none }
  first = @entries.key(0)
  if not @entries.is_sorted() or (@level > 0 and first == @low) { return :keys_unsorted }
  if first.less(@low) or @side_step(@entries.key(@entries.count - 1)) is not none {
    return :key_out_of_range
  }

  none
}
