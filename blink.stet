// An ordered index that many threads can search and change at once: an in-memory B-link tree from
// byte-string keys to Ints.

pub module

import cores
import tasks
import ./src/checker
import ./src/lookup
import ./src/merges
import ./src/node
import ./backlog { Backlog, Queue }
import ./scan
import ./shelves { Nodes, Shelf }
import ./src/tree { Tree }
import ./src/upkeep { Leftovers }

// Nodes are only ever merged by the function that checks the fit under their locks.
claim never uses Nodes.absorb except [merges.merge_under_locks]
claim never uses Nodes.take_out except [merges.merge_under_locks]

// Only `store_in_leaf` gives a leaf an entry, even in the cleanup after a call that's stopped.
claim never uses Nodes.store except [tree.store_in_leaf, tree.add_child]

// Holds the nodes of any number of indexes. Provide it around the call that starts the threads:
//
//     with blink.Store = blink.new_store() { … }
pub port Store {}

// What provides `Store`. The fields are only public so that `with` can lend them.
pub type Memory { pub shelves: List<Shelf>, pub queue: Queue }

pub Memory is Store {
  with Nodes = edit @shelves
  with Backlog = edit @queue
}

pub fn new_store() -> Memory uses tasks {
  changed = tasks.Notify.new()
  Memory { shelves: shelves.new_shelves(changed), queue: Queue.new(changed) }
}

// Runs `work(0)` to `work(workers - 1)`, each on a thread of its own, with the background thread
// beside them. It's `cores.each` with one thread more, so only main's own task can call it.
pub fn run_threads<E: Copy>(workers: Size, work: concurrent fn(Int) fails E) fails E
    uses Nodes, Backlog, tasks {
  require workers <= 255

  // Only these workers' sign-offs count for this background thread, and they count for no other.
  Backlog.forget_sign_offs()
  _run = Run {}
  cores.each(workers + 1, thread => {
    if thread == workers { return maintain(workers) }
    work(thread)
    sign_off()
  })
}

// After a failure or a cancel, the background thread may end before some of the workers sign off.
unique type Run {} cleanup Backlog.forget_sign_offs()

// This is for a program that starts its own threads. It makes the calling one the store's
// background thread, which finishes splits and merges sparse leaves for all of its indexes. It
// returns, with nothing left undone, once `sign_off` has been called `workers` times or its task is
// canceled. It panics if there already is such a thread. While there's none, writers do that work.
// If a limit stops it, it can be started again, and the sign-offs so far still count.
pub fn maintain(workers: Size) uses Nodes, Backlog, tasks { upkeep.maintain(workers) }

// Tells the background thread that one of the workers has finished.
pub fn sign_off() uses Backlog { Backlog.sign_off() }

// How many entries fit in a node, from 4 to 500.
pub type Capacity = node.Capacity

// A handle, which every thread may have a copy of. It panics if it's used with another store than
// the one that it was made in.
pub type Index { internal tree: Tree }

// Makes an empty index. Smaller nodes are slower, but let a test split and merge with few keys.
pub fn Index.new(capacity: Capacity = node.max_capacity) -> Index uses Nodes, tasks {
  Index { tree: Tree.new(capacity) }
}

pub fn Index.get(self, key: [u8]) -> Int? uses Nodes {
  // Both steps only read, so searches share their locks and never wait for each other.
  claim never uses Nodes except [Nodes.find_child, Nodes.get]

  @tree.get(key)
}

// Returns the entry with the greatest key that isn't above this one. Beside writers, the answer is
// the right one for some moment during the call, as a search's is.
pub fn Index.at_or_below(self, key: [u8]) -> Entry? uses Nodes {
  // These steps only read, so it shares its locks with other readers.
  claim never uses Nodes except [
    Nodes.find_last_child,
    Nodes.last_entry,
    Nodes.has_no_arrival_since,
  ]

  row = try lookup.at_or_below(@tree, key)
  Entry { key: take row.key, value: row.value }
}

// Adds a key and returns true, or returns false and changes nothing if the key is already there.
pub fn Index.insert(self, key: [u8], value: Int) -> Bool uses Nodes, Backlog {
  // Wherever it's stopped, neither it nor its chores give a leaf any other entry.
  claim before tree.store_in_leaf(_, stored_key, stored_value, choice) {
    stored_key == key and stored_value == value and choice is :keep
  }

  @change((edit left) => @tree.put(key, value, :keep, edit left)) is none
}

// Adds a key or changes its value. Returns the value that it had.
pub fn Index.put(self, key: [u8], value: Int) -> ignorable Int? uses Nodes, Backlog {
  // Wherever it's stopped, neither it nor its chores give a leaf any other entry.
  claim before tree.store_in_leaf(_, stored_key, stored_value, choice) {
    stored_key == key and stored_value == value and choice is :replace
  }

  @change((edit left) => @tree.put(key, value, :replace, edit left))
}

// Removes a key, and returns the value that it had.
pub fn Index.remove(self, key: [u8]) -> ignorable Int? uses Nodes, Backlog {
  @change((edit left) => @tree.remove(key, edit left))
}

// Makes a change to one leaf, and sees to the chores that it leaves.
fn Index.change(self, make: fn(edit Leftovers) -> Int?) -> Int? {
  var left = Leftovers {}
  before = make(edit left)
  upkeep.hand_over(take left)
  before
}

pub type Scan = scan.Scan
pub type Entry = scan.Entry

// Returns the entries from `start` to just before `end`, in order. They're read a leaf at a time,
// and aren't a snapshot: one that's added, changed or removed meanwhile may be seen either way.
pub fn Index.scan(self, start: [u8] = [], end: [u8]? = none) -> Scan { Scan.new(@tree, start, end) }

// Returns the same entries as `scan`, from the highest key down.
pub fn Index.scan_backward(self, start: [u8] = [], end: [u8]? = none) -> Scan {
  Scan.backward(@tree, start, end)
}

pub type Shape = checker.Shape
pub type Flaw = checker.Flaw
pub type Problem = node.Problem

// Verifies the whole structure, and returns what it counted. It may be called at any time, but
// every other thread that uses the store waits until it's done.
pub fn Index.check(self) -> Shape fails Flaw uses Nodes { checker.check(@tree) }
