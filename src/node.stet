// One node of the tree, as a plain value that knows nothing of locks.
//
// Leaves and branches both have sorted keys, each with an Int. In a leaf that's the user's value,
// and in a branch it's the link to a child whose range begins at that key.
//
// A node covers the keys from its `low` up to its neighbor's. A split gives away the upper part of
// that range and a merge takes in the neighbor's, so `low` never changes. That's why a thread with
// an outdated link only ever has to step to the right.

import ./arrivals { Arrivals }
import ./entries { Entries, Purpose, Spot }
import ./keys
import ./limit { Limit, is_before }
import ./link { Link }
import ./rows { Row, in_order, is_gap_for, sorts_around, value_of }

// Larger nodes make a change move more records. Smaller ones need another level sooner: three
// levels of these hold 31 million keys when they're half full.
pub const max_capacity = 500

// How many entries fit in a node. Below 4, a quarter of a node would be nothing.
pub type Capacity = Int where 4 <= it <= max_capacity
pub type Count = Int where 0 <= it <= max_capacity

// The next node on the same level, and the key at which its range begins.
pub data Neighbor { low: List<u8>, link: Link }

pub type Node {
  // Leaves are on level 0.
  pub readonly level: u16,
  pub readonly capacity: u16,

  // The position just after the entry that was added last. It only guides the next split.
  after_newest: u16 = 0,
  pub readonly entries: Entries = Entries.empty(),

  // A branch's first child has no entry. Its key would be `low`, which is often unlike the others
  // and would spoil their packing.
  first_child: Link? = none,

  // The node's range ends where this one's begins. The last node of a level has none, and no end.
  pub readonly right: Neighbor? = none,
  pub readonly low: List<u8> = [],
  pub readonly arrivals: Arrivals = Arrivals.new(),
} where 4 <= capacity <= max_capacity
  // The keys can be read back, strictly increase, and are all in the node's range.
  claim @entries.is_valid()
  claim every row in @entries.rows { not row.key.less(@low) and is_before(row.key, @right?.low) }
  claim is_before(@low, @right?.low)
  claim @level == 0 or every row in @entries.rows { row.key != @low }
  claim @entries.count + Int(@level > 0) <= @capacity

  // No change gets past a lookup that asks about the arrivals since it was here.
  claim every method { @admits_changes_since(old self) }

pub spec fn Node.rows(self) -> [Row] { @entries.rows }

pub spec fn Node.covers(self, key: [u8]) -> Bool {
  not key.less(@low) and is_before(key, @right?.low)
}

// Whether the node has no entry at or below the key.
spec fn Node.is_clear_up_to(self, key: [u8]) -> Bool {
  every row in @rows() { key.less(row.key) }
}

// Whether the node has the same part of the range up to the key as the other.
spec fn Node.has_range_of(self, other: Node, key: [u8]) -> Bool {
  @low == other.low
    and (@right == other.right
      or (is_before(key, @right?.low) and is_before(key, other.right?.low)))
}

// Whether the arrivals are only said to be above a key if they were before this change too, and it
// has neither moved the range up to that key nor put a first entry there.
spec fn Node.admits_changes_since(self, was: Node) -> Bool {
  was.arrivals.count <= @arrivals.count and every key: List<u8> {
    every seen in 0..=was.arrivals.count {
      if @arrivals.are_above(key, seen) {
        was.arrivals.are_above(key, seen)
          and @has_range_of(was, key)
          and (@is_clear_up_to(key) or not was.is_clear_up_to(key))
      }
    }
  }
}

// The value that the key has in this node.
pub spec fn Node.lookup(self, key: [u8]) -> Int? { value_of(@rows(), key) }

// Whether this is the other node, except that the key now has this value, or none.
pub spec fn Node.only_sets(self, other: Node, key: [u8], value: Int?) -> Bool {
  @level == other.level
    and @low == other.low
    and @right == other.right
    and @first_child == other.first_child
    and @lookup(key) == value
    and every asked: List<u8> { asked == key or @lookup(asked) == other.lookup(asked) }
}

// Whether the limit admits keys above the node's range, and the link is to its neighbor. The limit
// of a search for a key is `:up_to` that key.
pub spec fn Node.sends_on(self, limit: Limit, link: Link) -> Bool {
  @right is some(right) and right.link == link and limit.admits(right.low)
}

pub table Problem  | description: Str {
  overfull         | "a node has more entries than fit in it"
  bad_layout       | "a node's records don't match their layout"
  keys_unsorted    | "a node's keys aren't strictly increasing"
  key_out_of_range | "a key is outside its node's range"
  no_first_child   | "a branch has no child for the start of its range"
  wrong_range      | "the nodes' ranges don't cover each key exactly once"
  wrong_level      | "a link leads to another level than it should"
  dangling_link    | "a link leads to no node"
  stray_child      | "a branch has an entry that matches no node along the side links"
  unreachable_node | "a node can't be reached from the root"
}

// Returns an empty leaf that covers every key.
pub fn Node.leaf(capacity: Capacity) -> Node { Node { level: 0, capacity: u16(capacity) } }

// Returns a branch that covers every key with one child.
pub fn Node.branch(level: Size, capacity: Capacity, child: Link) -> Node {
  Node { level: u16(level), capacity: u16(capacity), first_child: child }
}

// The number of keys in a leaf, or of children in a branch.
pub inline fn Node.count(self) -> Size { @entries.count + Int(@level > 0) }

pub fn Node.is_full(self) -> Bool { @count() >= @capacity }

// The most entries that a sparse node has.
pub fn sparse_limit(capacity: Capacity) -> Int { capacity / 4 }

// Whether a leaf that has just lost a key should look for a merge. A look costs more than the
// removal, so it only looks as it becomes sparse and as it empties, and not if it's the only leaf.
pub fn Node.is_due_for_merge(self) -> Bool {
  has_neighbor = @right is not none or not @low.is_empty()
  has_neighbor and (@count() == sparse_limit(@capacity) or @count() == 0)
}

// A merged node keeps a quarter of its room free, so that the next few inserts don't split it
// again.
pub fn should_merge(count: Count, other_count: Count, capacity: Capacity) -> Bool {
  // Nodes only merge if their contents fit in one, and two sparse nodes always do.
  claim if result { count + other_count < capacity }
  claim if 4 * count <= capacity and 4 * other_count <= capacity { result }

  min(count, other_count) <= sparse_limit(capacity) and count + other_count <= capacity * 3 / 4
}

// Returns the neighbor to step to, if a split has moved this key out of the node's range.
pub fn Node.side_step(self, key: [u8]) -> Link? {
  if @right is some(right) and not key.less(right.low) { right.link } else { none }
}

pub inline fn Node.value(self, at: Int) -> Int {
  claim 0 <= at < @rows().size and result == @rows()[at].value

  @entries.value(at)
}

pub fn Node.row(self, at: Int) -> Row {
  claim 0 <= at < @rows().size and result == @rows()[at]

  Row { key: @entries.key(at), value: @value(at) }
}

pub spec fn Node.has_child(self, number: Int, link: Link) -> Bool {
  if number > 0 {
    number <= @rows().size and link.to_int() == @rows()[number - 1].value
  } else {
    link == @first_child
  }
}

pub inline fn Node.child(self, number: Int) -> Link {
  claim @has_child(number, result)

  if number > 0 { return Link.from_int(@value(number - 1)) }
  @first_child else panic("a branch has a first child")
}

// The key at which a child's range begins.
pub fn Node.low_of_child(self, number: Int) -> List<u8> {
  if number > 0 { @entries.key(number - 1) } else { @low }
}

pub fn Node.number_of_child(self, link: Link) -> Int? {
  claim if result is some(number) { 0 <= number < @count() and @has_child(number, link) }

  for number in 0..@count() {
    if @child(number) == link { return number }
  }

  none
}

// Where a key is in this node or would go, or else the neighbor that a split has moved it to.
pub type Search<T> = here(T) | beyond(Link)

// A key that isn't above every entry can't be beyond the node, so most searches needn't read the
// upper limit. Nor can a key be below the node unless it's below every entry. Only a scan may ask
// for such a key, since any other call would give a wrong answer or lose the key.
pub inline fn Node.find(self, key: [u8], purpose: Purpose = :look_up) -> Search<Spot> {
  claim match result {
    :here(spot) =>
      spot.is_right(@rows(), key) and (@covers(key) or (purpose is :scan and key.less(@low)))
    :beyond(right) => @sends_on(:up_to(key), right)
  }

  claim if result is :here(spot) {
    if spot.is_present {
      @lookup(key) == @rows()[spot.at].value
    } else {
      @lookup(key) is none and is_gap_for(@rows(), key, spot.at)
    }
  }

  spot = @entries.find(key, purpose)
  proof rows.spot_gives_value(@rows(), key, spot.at)
  if spot.at == 0 and purpose is not :scan and key.less(@low) {
    panic("a thread never gets to the right of its key")
  }

  if spot.at == @entries.count and @side_step(key) is some(right) { return :beyond(right) }
  :here(spot)
}

// Whether the key is below the end of this child's range, and not below its start. The first child
// begins where the branch does, which a search doesn't look at.
pub spec fn Node.is_child_for(self, key: [u8], number: Int) -> Bool {
  0 <= number <= @rows().size
    and is_before(key, @right?.low)
    and every i in 0..@rows().size { key.less(@rows()[i].key) == (i >= number) }
}

// The same for a branch, but with the number of the child to look in.
pub inline fn Node.find_child(self, key: [u8]) -> Search<Int> {
  claim match result {
    :here(number) => @is_child_for(key, number)
    :beyond(right) => @sends_on(:up_to(key), right)
  }

  number = @entries.count_up_to(key)
  if number == @entries.count and @side_step(key) is some(right) { return :beyond(right) }
  :here(number)
}

// Whether the node's range has the highest keys that the limit admits.
pub spec fn Node.is_last_within(self, limit: Limit) -> Bool {
  limit.admits(@low) and not (@right is some(right) and limit.admits(right.low))
}

// Whether the limit admits just so many of the node's keys.
pub spec fn Node.has_within(self, limit: Limit, count: Int) -> Bool {
  0 <= count <= @rows().size
    and every i in 0..@rows().size { limit.admits(@rows()[i].key) == (i < count) }
}

// Counts the keys that the limit admits, which in a branch is also the number of the child to look
// in.
pub inline fn Node.find_last(self, limit: Limit) -> Search<Int> {
  claim match result {
    :here(count) => @is_last_within(limit) and @has_within(limit, count)
    :beyond(right) => @sends_on(limit, right)
  }

  count = match limit {
    :below(end) => Int(@entries.find(end).at)
    :up_to(last) => @entries.count_up_to(last)
    :unlimited => Int(@entries.count)
  }

  if count == 0 and not limit.admits(@low) {
    panic("a thread never gets to the right of its limit")
  }

  if count == @entries.count and @right is some(right) and limit.admits(right.low) {
    return :beyond(right.link)
  }

  :here(count)
}

// Adds an entry at the spot that `find` gave for its key.
pub inline fn Node.insert(edit self, at: Int, key: [u8], value: Int) {
  require not @is_full()
  proved require @covers(key) and is_gap_for(@rows(), key, at)
  claim @rows() == (old self).rows()[..at] + [Row { key, value }] + (old self).rows()[at..]
  claim @only_sets(old self, key, value)

  if at == 0 and @level > 0 and key == @low {
    panic("a node that's split off begins above its parent")
  }

  if at == 0 { @arrivals.note(key) }
  @entries.insert(at, key, value)
  @after_newest = u16(at + 1)
  proof rows.one_key_differs(@rows(), (old self).rows(), at)
}

// Changes an entry's value, and returns the one that it had.
pub inline fn Node.replace(edit self, at: Int, value: Int) -> Int {
  spec before = (old self).rows()
  claim 0 <= at < before.size and result == before[at].value
  claim @rows() == before.with_item_at(at, Row { key: before[at].key, value })
  claim @only_sets(old self, before[at].key, value)

  replaced = @entries.replace(at, value)
  proof rows.one_key_differs(before, before[..at] + before[at + 1..], at)
  proof rows.one_key_differs(@rows(), before[..at] + before[at + 1..], at)
  replaced
}

// Removes an entry, and returns its value.
pub inline fn Node.remove(edit self, at: Int) -> Int {
  spec before = (old self).rows()
  claim 0 <= at < before.size and result == before[at].value
  claim @rows() == before[..at] + before[at + 1..]
  claim @only_sets(old self, before[at].key, none)

  removed = @entries.remove(at)
  proof rows.one_key_differs(before, @rows(), at)
  removed
}

// A branch's first child counts too, as the entry that it has in any node that joins or splits
// there.
pub spec fn Node.all_rows(self) -> [Row] {
  if @level > 0 and @first_child is some(child) {
    [Row { key: @low, value: child.to_int() }] + @rows()
  } else {
    @rows()
  }
}

// Whether each key in this leaf's range is in the range of just one of the two, with the same
// value.
pub spec fn Node.is_shared_out(self, lower: Node, upper: Node) -> Bool {
  every key: List<u8> {
    Int(lower.covers(key)) + Int(upper.covers(key)) == Int(@covers(key))
      and @lookup(key) == if lower.covers(key) { lower.lookup(key) } else { upper.lookup(key) }
  }
}

proof fn keys_follow_ranges(whole: Node, lower: Node, upper: Node) {
  require whole.rows() == lower.rows() + upper.rows()
  require whole.low == lower.low, lower.right?.low == upper.low, upper.right == whole.right
  claim whole.is_shared_out(lower, upper)
}

// Makes room for `key` by moving the upper entries to a new node, which the caller has to store
// under `link`.
pub fn Node.split(edit self, key: [u8], link: Link) -> Node {
  require @is_full()
  claim @count() + result.count() == old @count() and @count() > 0 and result.count() > 0

  // The range is cut in two, and the entries are too. Each is in the node whose range has its key.
  claim @low == old @low
    and @right == Neighbor { low: result.low, link }
    and result.right == old @right
  claim result.level == @level and result.capacity == @capacity
  claim @rows() + result.all_rows() == (old self).rows()
  claim if @level == 0 { (old self).is_shared_out(self, result) }

  kept = @split_point(key) - Int(@level > 0)
  proof sorts_around(@rows(), kept)
  var low = @entries.key(kept), first_child: Link? = none
  if @level == 0 {
    low = keys.separator(@entries.key(kept - 1), low)
  } else {
    // A branch's range has to begin exactly where its first child's does.
    first_child = Link.from_int(@remove(kept))
  }

  @arrivals.note(low)
  entries = @entries.split_off(kept)
  right = replace(edit @right, Neighbor { low, link })
  upper = Node { level: @level, low, right, capacity: @capacity, first_child, entries }
  proof if @level == 0 { keys_follow_ranges(old self, self, upper) }
  upper
}

// Takes over the right neighbor's entries and range.
pub fn Node.absorb(edit self, upper: Node) {
  require @count() + upper.count() <= @capacity, @right?.low == upper.low, @level == upper.level
  claim @count() == old @count() + upper.count()
  claim @rows() == (old self).rows() + upper.all_rows()
    and @low == old @low
    and @right == upper.right
  claim if @level == 0 { @is_shared_out(old self, upper) }

  if upper.level > 0 {
    @entries.insert(@entries.count, upper.low, upper.child(0).to_int())
  }

  @arrivals.note(upper.low)
  @entries.append(upper.entries)
  @right = upper.right
}

// Keys that arrive in rising order never come back to the lower node, so it's left nearly full. If
// they arrive in the middle, as one tenant's do before the next tenant's, the node is cut there.
fn Node.split_point(self, key: [u8]) -> Int {
  claim if @is_full() { @count() / 2 <= result <= @count() }

  count = @count()
  at = @entries.find(key).at
  is_rising = at == @after_newest
  if at == @entries.count and (@right is none or is_rising) { return count - count.ceil_div(8) }
  if is_rising { max(at + Int(@level > 0), count / 2) } else { count / 2 }
}

// Returns the first thing that's wrong with this node, as far as can be told without the others.
pub fn Node.problem(self) -> Problem? {
  if @count() > @capacity { return :overfull }
  if not @entries.is_well_formed() or (@level == 0 and @first_child is not none) {
    return :bad_layout
  }

  if @right is some(right) and not @low.less(right.low) { return :wrong_range }
  if @level > 0 and @first_child is none { return :no_first_child }
  if @entries.count == 0 { return none }
  first = @entries.key(0)
  if not @entries.is_sorted() or (@level > 0 and first == @low) { return :keys_unsorted }
  if first.less(@low) or @side_step(@entries.key(@entries.count - 1)) is not none {
    return :key_out_of_range
  }

  none
}
