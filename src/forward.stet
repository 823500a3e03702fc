// Finds the leaves that a forward scan copies.
//
// A leaf's range never loses its lower end, so the neighbor that a leaf named begins just where
// that copy ended, however the two have split since. If the neighbor has been merged away, the scan
// searches for the key after the last one that it returned. Either way it leaves no gap, and never
// goes back.

import ./copies { Onward, is_copy }
import ./entries { Entries }
import ./limit { Limit, is_before }
import ./link { Link }
import ./tree { Tree }
import ../shelves { Nodes }

pub type Forward { pub readonly onward: Onward }

pub fn Forward.new() -> Forward { Forward { onward: :by_key } }

pub spec fn Forward.has_copied_all(self) -> Bool { @onward is :nowhere }

// Has a skip to this key search from the root, unless it should try the neighbor first.
pub inline fn Forward.prepare_skip(edit self, key: [u8], end: [u8]?, looks_nearby: Bool) {
  tries_neighbor = looks_nearby and Limit.before(end).admits(key)
  if @onward is :next_leaf(_) and not tries_neighbor { @onward = :by_key }
}

// Reads leaves until one has entries in this range, and copies the first of those.
pub inline fn Forward.copy_next(
  edit self,
  tree: Tree,
  start: [u8],
  end: [u8]?,
  edit rows: Entries,
) {
  proved require rows.count == 0
  claim if rows.count == 0 { @has_copied_all() } else { is_copy(rows, start, end) }
  claim if (old self).has_copied_all() { rows.count == 0 }

  while rows.count == 0 {
    invariant if old @onward is :nowhere { @onward is :nowhere and rows.count == 0 }

    @onward = match @onward {
      :by_key => search(tree, start, end, edit rows)
      :next_leaf(leaf) => read_leaf(tree, leaf, start, end, edit rows)
      :nowhere => return
    }
  }
}

// Copies rows from a leaf, if it's still there, and returns where the next ones are. A skip may
// start above that leaf. It then tries one more, since a few entries can fill a small one.
fn read_leaf(tree: Tree, leaf: Link, start: [u8], end: [u8]?, edit rows: Entries) -> Onward {
  proved require rows.count == 0
  claim rows.count == 0 or is_copy(rows, start, end)

  // It goes where this leaf sends it, and searches again if the leaf is gone.
  claim before Nodes.copy_rows(_, _, asked, _, _, _) {
    if Nodes.copy_rows called {
      last Nodes.copy_rows returned :go_to(right) and asked == right
    } else {
      asked == leaf
    }
  }

  claim last Nodes.copy_rows returned answer
    and result == if answer is :done(onward) { onward } else { :by_key }

  var visit = Nodes.copy_rows(leaf.shelf(), tree.id, leaf, start, end, edit rows)
  if visit is :go_to(right) {
    visit = Nodes.copy_rows(right.shelf(), tree.id, right, start, end, edit rows)
  }

  if visit is :done(onward) { onward } else { :by_key }
}

// Copies rows from the leaf that has `start`, and returns where the next ones are.
fn search(tree: Tree, start: [u8], end: [u8]?, edit rows: Entries) -> Onward {
  proved require rows.count == 0
  claim rows.count == 0 or is_copy(rows, start, end)

  // Unless the range is empty, only a leaf decides where it goes.
  claim if is_before(start, end) {
    last Nodes.copy_rows returned :done(onward) and result == onward
  }

  if not Limit.before(end).admits(start) { return :nowhere }
  tree.visit(0, start, leaf => Nodes.copy_rows(leaf.shelf(), tree.id, leaf, start, end, edit rows))
}
