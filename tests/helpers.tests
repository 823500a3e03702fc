// What the tests of whole indexes share.

import ../backlog { Backlog }
import ../blink { Entry, Index, Scan }
import ../shelves { Nodes }
import ../src/link { Link }
import ../src/node { Node }

pub fn key_of(n: Int) -> Text { n.zero_pad(3) }

pub fn up_to(count: Int) -> List<Int> { List.filled_by(count, n => n) }

pub fn entry_of(key: [u8], value: Int) -> Entry { Entry { key, value } }

// Returns an index in which each number is the value of its own key.
pub fn index_of(numbers: [Int], capacity: blink.Capacity = 4) -> Index {
  index = Index.new(capacity)
  for n in numbers { index.put(key_of(n), n) }
  index
}

pub fn values(take rows: Scan) -> List<Int> { (take rows).map(entry => entry.value) }

// From now on chores are accepted, as if by a background thread, but only done if the test calls
// `finish_next`.
pub fn stall_the_background() { _ = Backlog.open() }

// Expects that an index whose nodes hold four entries is sound, and has no chore left to do.
pub fn expect_settled(index: Index) {
  expect index.check().unfinished_splits == 0
  expect_merged(index, index.tree.root)
}

fn node_at(index: Index, link: Link) -> Node {
  Nodes.copy_of(link.shelf(), index.tree.id, link) else panic("the checker found this node")
}

// Expects that no two sparse nodes are side by side under one parent, from this node down.
fn expect_merged(index: Index, link: Link) {
  branch = node_at(index, link)
  if branch.level == 0 { return }
  children = List.filled_by(branch.count(), number => branch.child(number))
  counts = children.map(child => node_at(index, child).count())
  for number in 1..counts.size { expect counts[number - 1] > 1 or counts[number] > 1 }
  for child in children { expect_merged(index, child) }
}
