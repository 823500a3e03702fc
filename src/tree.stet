// Searching and changing a tree. A thread lets go of each node before it locks the next, so the
// tree may change between any two calls of `Nodes` that aren't in the same `atomic` block.

import tasks
import ./link { Link }
import ./node { Capacity, Node }
import ./slots { TreeId }
import ../shelves { IfPresent, Nodes, Visit }

// The root is always a branch, and stays in its slot as the tree grows.
pub data Tree { id: TreeId, root: Link }

// A node that has been split off. Until its parent has an entry for it, it's only reached sideways.
pub data Split { level: Size, low: List<u8>, link: Link }

pub fn Tree.new(capacity: Capacity) -> Tree {
  id = tasks.Notify.new()
  leaf = Nodes.add(Nodes.pick_shelf(0, 0), id, Box.of(Node.leaf(capacity)))
  root = Nodes.add(Nodes.pick_shelf(leaf.shelf(), 1), id, Box.of(Node.branch(1, capacity, leaf)))
  Tree { id, root }
}

pub fn Tree.get(self, key: [u8]) -> Int? {
  @visit(0, key, leaf => Nodes.get(leaf.shelf(), leaf, key))
}

// Returns the value that the key had.
pub fn Tree.put(self, key: [u8], value: Int, if_present: IfPresent) -> Int? {
  var splits = List<Split>()
  before = @store(0, key, value, if_present, edit splits)
  @finish_splits(splits)
  before
}

pub fn Tree.remove(self, key: [u8]) -> Int? {
  @visit(0, key, leaf => Nodes.remove(leaf.shelf(), leaf, key))
}

// Gives each node an entry in its parent, which may have to split in turn.
pub fn Tree.finish_splits(self, take splits: List<Split>) {
  var unfinished = take splits
  while unfinished.pop() is some(split) {
    before = @store(split.level + 1, split.low, split.link.to_int(), :keep, edit unfinished)
    if before is not none { panic("a split is only finished once") }
  }
}

// Takes a step on the node of this level whose range has the key, and returns the step's result.
pub inline fn Tree.visit<T: Owned>(self, level: Size, key: [u8], step: fn(Link) -> Visit<T>) -> T {
  @visit_from(@descend(level, key), level, key, step)
}

// The same, but starting at a node of that level whose range doesn't begin above the key.
pub inline fn Tree.visit_from<T: Owned>(
  self,
  first: Link,
  level: Size,
  key: [u8],
  step: fn(Link) -> Visit<T>,
) -> T {
  var link = first
  loop {
    match take step(link) {
      :done(result) => return result
      :go_to(right) => link = right
      :start_over => link = @descend(level, key)
    }
  }
}

// Returns a node of this level whose range doesn't begin above the key.
pub fn Tree.descend(self, level: Size, key: [u8]) -> Link {
  var link = @root
  loop {
    match Nodes.find_child(link.shelf(), @id, link, key) {
      :done(child) if child.level == level => return child.link
      :done(child) if child.level < level => return link
      :done(child) => link = child.link
      :go_to(right) => link = right
      :start_over if link == @root => panic("this index was made in another store")
      :start_over => link = @root
    }
  }
}

// Stores an entry on any level, and returns the value that its key had. The caller has to finish
// the splits that this adds to the list.
fn Tree.store(
  self,
  level: Size,
  key: [u8],
  value: Int,
  if_present: IfPresent,
  edit splits: List<Split>,
) -> Int? {
  @visit(level, key, link => match Nodes.store(link.shelf(), link, level, key, value, if_present) {
    :done(:added) => :done(none)
    :done(:was_present(before)) => :done(before)
    :done(:no_room) => {
      @make_room(link, level, key, edit splits)
      :go_to(link)
    }
    :go_to(right) => :go_to(right)
    :start_over => :start_over
  })
}

// Splits a full node, unless another thread gets there first.
fn Tree.make_room(self, link: Link, level: Size, key: [u8], edit splits: List<Split>) {
  shelf = link.shelf()
  new_shelf = Nodes.pick_shelf(shelf, level)
  atomic Nodes[shelf, new_shelf] {
    if Nodes.needs_split(shelf, link, level, key) {
      new_link = Nodes.next_link(new_shelf)
      if link == @root {
        // The root has no parent to split into. It moves down a level, and is split on the next
        // try.
        _ = Nodes.add(new_shelf, @id, Nodes.raise_root(shelf, link, new_link))
      } else {
        upper = Nodes.split(shelf, link, key, new_link)
        splits.push(Split { level, low: upper.low, link: new_link })
        _ = Nodes.add(new_shelf, @id, upper)
      }
    }
  }
}
