import ../blink { Index }
import ../shelves { Nodes }
import ../src/link { Link }
import ../src/node { Node }

// Expects that an index whose nodes hold four entries is sound, and has no chore left to do.
pub fn expect_settled(index: Index) {
  expect index.check().unfinished_splits == 0
  expect_merged(index, index.tree.root)
}

fn node_at(index: Index, link: Link) -> Node {
  Nodes.copy_of(link.shelf(), index.tree.id, link) else panic("the checker found this node")
}

// Expects that no two sparse nodes are side by side under one parent, from this node down.
fn expect_merged(index: Index, link: Link) {
  branch = node_at(index, link)
  if branch.level == 0 { return }
  children = List.filled_by(branch.count(), number => branch.child(number))
  counts = children.map(child => node_at(index, child).count())
  for number in 1..counts.size { expect counts[number - 1] > 1 or counts[number] > 1 }
  for child in children { expect_merged(index, child) }
}
