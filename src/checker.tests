// These tests damage a tree by taking steps on its nodes that the package never would.

import tasks
import ./chores
import ./upkeep { Leftovers }
import ../shelves

with Nodes = shelves.new_shelves(tasks.Notify.new())

const nowhere = Link { slot: 5000, generation: 0 }

// The root has two leaves, with "a" to "c" and "d" to "g". The second is full.
fn small_tree() -> Tree {
  tree = Tree.new(4)
  var left = Leftovers {}
  for key in ["a", "b", "c", "d", "e", "f", "g"] { _ = tree.put(key, 0, :keep, edit left) }
  for duty in take left.duties { chores.finish(take duty) }
  tree
}

fn leaf_for(tree: Tree, key: Str) -> Link { tree.visit(0, key, link => :done(link)) }

fn set_child(tree: Tree, key: Str, child: Link) {
  _ = Nodes.store(tree.root.shelf(), tree.root, 1, key, child.to_int(), :replace)
}

test "a sound tree is counted" {
  expect check(Tree.new(4)) == Shape { leaves: 1, branches: 1, levels: 2 }
  expect check(small_tree()) == Shape { keys: 7, leaves: 2, branches: 1, levels: 2 }
}

test "a split is sound before its parent knows of it, but not before its new node is stored" {
  tree = small_tree()
  leaf = leaf_for(tree, "d")
  upper = Nodes.split(leaf.shelf(), leaf, "d", Nodes.next_link(100))
  expect check(tree) fails Flaw { problem: :dangling_link, level: 0, .. }
  _ = Nodes.add(100, tree.id, upper)
  expect check(tree) == Shape { keys: 7, leaves: 3, branches: 1, levels: 2, unfinished_splits: 1 }
}

test "a branch's entry has to have both its child's link and its child's first key" {
  tree = small_tree()
  (key, child) = each(("d", nowhere), ("d", leaf_for(tree, "a")), ("e", leaf_for(tree, "d")))
  set_child(tree, key, child)
  expect check(tree) fails Flaw { problem: :stray_child, level: 0, .. }
}

// Returns the tree with another root, whose only child is the one that `pick` makes of its link.
fn with_first_child(tree: Tree, pick: fn(Link) -> Link) -> Tree {
  Tree { ..tree, root: Nodes.add(9, tree.id, Node.branch(1, 4, pick(Nodes.next_link(9)))) }
}

test "a level has to begin with its first node" {
  tree = small_tree()
  expect check(with_first_child(tree, _ => leaf_for(tree, "d"))) fails Flaw {
    problem: :wrong_range,
    ..,
  }

  expect check(with_first_child(tree, root => root)) fails Flaw { problem: :wrong_level, .. }
  expect check(with_first_child(tree, _ => leaf_for(small_tree(), "a"))) fails Flaw {
    problem: :dangling_link,
    ..,
  }
}

test "side links that go round in a circle are noticed" {
  tree = small_tree()
  leaf = leaf_for(tree, "d")
  _ = Nodes.split(leaf.shelf(), leaf, "d", leaf_for(tree, "a"))
  expect check(tree) fails Flaw { problem: :wrong_range, .. }
}

test "a key in the wrong leaf is noticed" {
  tree = small_tree()
  leaf = leaf_for(tree, "d")
  var upper = Nodes.split(leaf.shelf(), leaf, "d", Nodes.next_link(100))
  upper.insert(0, "cc", 0)
  _ = Nodes.add(100, tree.id, upper)
  expect check(tree) fails Flaw { problem: :key_out_of_range, level: 0, .. }
}

test "the root has to be there, and cover every key" {
  tree = Tree.new(4)
  expect check(Tree { ..tree, root: nowhere }) fails Flaw { problem: :dangling_link, .. }
  for key in ["a", "b", "c"] { set_child(tree, key, nowhere) }
  _ = Nodes.split(tree.root.shelf(), tree.root, "a", nowhere)
  expect check(tree) fails Flaw { problem: :wrong_range, level: 1, .. }
}

test "a node that nothing links to is noticed" {
  tree = small_tree()
  _ = Nodes.add(100, tree.id, Node.leaf(4))
  expect check(tree) fails Flaw { problem: :unreachable_node, .. }
}

expect "{Flaw { problem: :dangling_link, level: 2, near: [] }}"
  == "the index is broken on level 2: a link leads to no node"
