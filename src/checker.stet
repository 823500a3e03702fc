// Verifies a tree's structure, one level at a time from the root down.

import ./link { Link, shelf_count }
import ./node { Node, Problem }
import ./tree { Tree }
import ../shelves { Nodes }

// What the checker counted in a sound tree.
pub data Shape {
  keys: Int = 0,
  leaves: Int = 0,
  branches: Int = 0,
  levels: Int = 0,

  // Nodes that have no entry in a parent yet, and are only reached by a side link.
  unfinished_splits: Int = 0,
}

// The first thing that the checker found wrong. `near` is the key at which the node should begin.
pub data Flaw { problem: Problem, level: Int, near: List<u8> }

Flaw is Shown {
  // The key is left out, since it's the user's data.
  fn text(self) -> Text {
    "the index is broken on level {@level}: {@problem.description}"
  }
}

// A link, and the key at which whoever holds it expects that node's range to begin.
data Reference { low: List<u8>, link: Link }

// This holds every lock until it's done, so that it sees the tree at a single moment.
pub fn check(tree: Tree) -> Shape fails Flaw {
  // This comes first, since a panic in the `atomic` block would end the whole process.
  if Nodes.copy_of(tree.root.shelf(), tree.id, tree.root) is none and count_nodes(tree) == 0 {
    panic("this index was made in another store")
  }

  atomic Nodes {
    root = Nodes.copy_of(tree.root.shelf(), tree.id, tree.root)
      else fail Flaw { problem: :dangling_link, level: 0, near: [] }
    if root.right is not none {
      fail Flaw { problem: :wrong_range, level: root.level, near: [] }
    }

    var shape = Shape { levels: root.level + 1 }
    var references: List<Reference> = [Reference { low: [], link: tree.root }]
    for level in reverse 0..=root.level {
      references = check_level(tree, level, references, edit shape)
    }

    if count_nodes(tree) != shape.leaves + shape.branches {
      fail Flaw { problem: :unreachable_node, level: root.level, near: [] }
    }

    shape
  }
}

fn count_nodes(tree: Tree) -> Int {
  var stored = 0
  for shelf in 0..shelf_count { stored += Nodes.count(shelf, tree.id) }
  stored
}

// Follows one level's side links, and matches its nodes with the entries of the level above.
// Returns the entries that refer to the level below.
fn check_level(tree: Tree, level: Int, parents: [Reference], edit shape: Shape) -> List<Reference> {
  var children = List<Reference>(), matched = 0, next = copy parents.first()

  // Each sound node ends above where it begins, so this can't go round in a circle.
  while next.take() is some(reference) {
    node = load_sound_node(tree, level, reference)
    if parents.get(matched) == reference { matched += 1 } else { shape.unfinished_splits += 1 }

    if level == 0 {
      shape.leaves += 1
      shape.keys += node.count()
    } else {
      shape.branches += 1
      for number in 0..node.count() {
        children.push(Reference { low: node.low_of_child(number), link: node.child(number) })
      }
    }

    if node.right is some(right) { next = Reference { low: right.low, link: right.link } }
  }

  if parents.get(matched) is some(stray) {
    fail Flaw { problem: :stray_child, level, near: stray.low }
  }

  children
}

fn load_sound_node(tree: Tree, level: Int, reference: Reference) -> Node {
  node = Nodes.copy_of(reference.link.shelf(), tree.id, reference.link)
    else fail Flaw { problem: :dangling_link, level, near: reference.low }
  problem: Problem? = if node.level != level {
    :wrong_level
  } else if node.low != reference.low {
    :wrong_range
  } else {
    node.problem()
  }

  if problem is some(found) { fail Flaw { problem: found, level, near: reference.low } }
  node
}
