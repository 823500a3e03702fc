// Searching and changing a tree. A thread lets go of each node before it locks the next, so the
// tree may change between any two calls of `Nodes` that aren't in the same `atomic` block.

import tasks
import ./chores { Chore, Duty }
import ./limit { Limit }
import ./link { Link }
import ./node { Capacity, Node }
import ./slots { TreeId }
import ./upkeep { Leftovers }
import ../shelves { IfPresent, Nodes, Stored, Visit, Write }

// The root is always a branch, and stays in its slot as the tree grows.
pub data Tree { id: TreeId, root: Link, capacity: Capacity }

pub fn Tree.new(capacity: Capacity) -> Tree {
  id = tasks.Notify.new()
  leaf = Nodes.add(Nodes.pick_shelf(0, 0), id, Node.leaf(capacity))
  root = Nodes.add(Nodes.pick_shelf(leaf.shelf(), 1), id, Node.branch(1, capacity, leaf))
  Tree { id, root, capacity }
}

pub fn Tree.get(self, key: [u8]) -> Int? {
  // The answer is the one that a leaf gave for this key.
  claim last Nodes.get(_, _, key) returned :done(value) and value == result

  @visit(0, key, leaf => Nodes.get(leaf.shelf(), leaf, key))
}

// Returns the value that the key had. Like each function here that changes the tree, it hands
// back the work that's left over.
pub fn Tree.put(self, key: [u8], value: Int, if_present: IfPresent, edit left: Leftovers) -> Int? {
  // It goes on until a leaf has taken this very entry, or said what the key had.
  claim if succeeds {
    every Nodes.store(_, _, level, stored_key, stored_value, choice) returned _ {
      level == 0 and stored_key == key and stored_value == value and choice == if_present
    }
  }

  // Even if it's stopped partway, no leaf is given another entry.
  claim before store_in_leaf(_, stored_key, stored_value, choice) {
    stored_key == key and stored_value == value and choice == if_present
  }

  claim last Nodes.store returned write and write.visit is :done(stored) and match stored {
    :added => result is none
    :was_present(before) => result == before
    :no_room => false
  }

  @store(0, key, edit left.duties, leaf => {
    write = store_in_leaf(leaf, key, value, if_present)
    left.is_reminded = write.is_reminded
    write.visit
  })
}

// A claim that covers stopped calls can only name a function that no cleanup calls, as none does
// this one.
inline fn store_in_leaf(leaf: Link, key: [u8], value: Int, if_present: IfPresent) -> Write<Stored> {
  claim before Nodes.store(_, _, level, stored_key, stored_value, choice) {
    level == 0 and stored_key == key and stored_value == value and choice == if_present
  }

  Nodes.store(leaf.shelf(), leaf, 0, key, value, if_present)
}

pub fn Tree.remove(self, key: [u8], edit left: Leftovers) -> Int? {
  claim before Nodes.remove(_, _, asked) { asked == key }
  claim last Nodes.remove returned write
    and write.visit is :done(removed)
    and removed?.value == result

  removed = try @visit(0, key, leaf => {
    write = Nodes.remove(leaf.shelf(), leaf, key)
    left.is_reminded = write.is_reminded
    write.visit
  })

  if removed.may_merge {
    left.duties.push(Duty.new(self, Chore { link: removed.leaf, task: :merge }, is_original: true))
  }

  removed.value
}

// Finishes a split, by giving the new node an entry in the level above. It's safe to repeat.
pub fn Tree.add_to_parent(self, level: Size, low: [u8], link: Link, edit duties: List<Duty>) {
  // The only entry that it stores is this one.
  claim if succeeds {
    every Nodes.store(_, _, on_level, key, value, choice) returned _ {
      on_level == level + 1 and key == low and value == link.to_int() and choice is :keep
    }
  }

  listed = @store(level + 1, low, edit duties, parent => add_child(parent, level, low, link))
  if listed is some(other) and other != link.to_int() {
    panic("only one node on a level begins at a key")
  }
}

// If the child has been given an entry before, it may since have become a first child, which needs
// none, or been merged away. Its lock is held so that it can't be merged away after this looks.
fn add_child(parent: Link, level: Size, low: [u8], child: Link) -> Visit<Stored> {
  // A node refuses an entry that's meant for another level, so no leaf takes this one.
  claim before Nodes.store(_, _, on_level, _, _, _) { on_level > 0 }

  atomic Nodes[parent.shelf(), child.shelf()] {
    visit = Nodes.find_family(parent.shelf(), parent, level, low)
    is_listed = visit is :done(family) and family.child == child
    if is_listed or Nodes.outline(child.shelf(), child) is none {
      return :done(:was_present(child.to_int()))
    }

    Nodes.store(parent.shelf(), parent, level + 1, low, child.to_int(), :keep).visit
  }
}

// Takes a step on the node of this level whose range has the key, and returns the step's result.
pub inline fn Tree.visit<T: Owned>(self, level: Size, key: [u8], step: fn(Link) -> Visit<T>) -> T {
  @visit_from(@descend(level, key), level, key, step)
}

// The same, but starting at a node of that level whose range doesn't begin above the key.
pub inline fn Tree.visit_from<T: Owned>(
  self,
  first: Link,
  level: Size,
  key: [u8],
  step: fn(Link) -> Visit<T>,
) -> T {
  var link = first
  loop {
    match take step(link) {
      :done(result) => return result
      :go_to(right) => link = right
      :start_over => link = @descend(level, key)
    }
  }
}

// Returns a node of this level whose range doesn't begin above the key.
pub fn Tree.descend(self, level: Size, key: [u8]) -> Link {
  var link = @root
  loop {
    match Nodes.find_child(link.shelf(), @id, link, key) {
      :done(child) if child.level == level => return child.link
      :done(child) if child.level < level => return link
      :done(child) => link = child.link
      :go_to(right) => link = right
      :start_over if link == @root => panic("this index was made in another store")
      :start_over => link = @root
    }
  }
}

// Returns the last leaf that begins within the limit, or one to the left of that. The limit has to
// admit some key.
//
// No link leads to the left, so a backward search gets each leaf from its parent. `path` keeps the
// branches on its way down that have children further left, so the next call needn't start at the
// root. That call's limit mustn't be lower than the start of the leaf that was read last, unless
// the path has been trimmed for it.
pub fn Tree.descend_backward(self, limit: Limit, edit path: List<Link>) -> Link {
  var link = path.pop() else @root
  loop {
    match Nodes.find_last_child(link.shelf(), @id, link, limit) {
      :done(child) => {
        if not child.is_leftmost { path.push(link) }
        if child.level == 0 { return child.link }
        link = child.link
      }
      :go_to(right) => link = right
      :start_over if link == @root => panic("this index was made in another store")
      :start_over => link = path.pop() else @root
    }
  }
}

// Drops the branches of a path that begin beyond this limit. If the lowest two both do, it drops
// them all, since the root is then about as near.
pub fn Tree.trim_path(self, limit: Limit, edit path: List<Link>) {
  // The next descent starts at the root, or at a branch that was found to begin within the limit.
  claim if path.last() is some(lowest) {
    last Nodes.begins_within(_, _, lowest, limit) returned true
  }

  for _ in 0..2 {
    branch = path.last() else return
    if Nodes.begins_within(branch.shelf(), @id, branch, limit) { return }
    path.pop()
  }

  path.clear()
}

// Takes a step that stores an entry, splitting its node if that's full. Returns the value that the
// key had.
inline fn Tree.store(
  self,
  level: Size,
  key: [u8],
  edit duties: List<Duty>,
  step: fn(Link) -> Visit<Stored>,
) -> Int? {
  first = @descend(level, key)
  @visit_from(first, level, key, link => match step(link) {
    :done(:added) => :done(none)
    :done(:was_present(before)) => :done(before)
    :done(:no_room) => {
      if @make_room(link, level, key) is some(chore) {
        // The node was reached sideways. Putting this split off too would start a chain of side
        // steps, just where keys are arriving.
        duties.push(
          Duty.new(self, Chore { ..chore, is_urgent: link != first }, is_original: level == 0)
        )
      }

      :go_to(link)
    }
    :go_to(right) => :go_to(right)
    :start_over => :start_over
  })
}

// Splits a full node, unless another thread gets there first. Returns the chore that finishes that.
fn Tree.make_room(self, link: Link, level: Size, key: [u8]) -> Chore? {
  // The part that's split off is stored, on the shelf whose next link its neighbor was given.
  claim after Nodes.split(_, _, _, _) returned _ { Nodes.add called }
  claim before Nodes.split(_, _, _, upper) { last Nodes.next_link returned next and next == upper }
  claim before Nodes.add(on_shelf, _, added) {
    last Nodes.next_link(on_shelf) returned _
      and ((last Nodes.split returned upper and identical(upper, added))
        or (last Nodes.raise_root returned lower and identical(lower, added)))
  }

  shelf = link.shelf()
  new_shelf = Nodes.pick_shelf(shelf, level)
  atomic Nodes[shelf, new_shelf] {
    if not Nodes.needs_split(shelf, link, level, key) { return none }
    new_link = Nodes.next_link(new_shelf)

    // The root has no parent to split into. It moves down a level, and is split on the next try.
    if link == @root {
      _ = Nodes.add(new_shelf, @id, Nodes.raise_root(shelf, link, new_link))
      return none
    }

    _ = Nodes.add(new_shelf, @id, Nodes.split(shelf, link, key, new_link))
    Chore { link: new_link, task: :finish_split }
  }
}
