// A thread can be held up for any time between two locks. The simulator seldom holds one up for
// long, so these tests hand a thread what it would have read long ago.
//
// Where a test supplies both a link and a key, it does so inside `simulate`. Elsewhere the runner
// would damage the key alone, and no thread ever holds a link that it got for another key.

import cores
import sim
import tasks
import ../scan { Scan }
import ../shelves { Child, Family, LastChild, Nodes, Outline }
import ../src/checker
import ../src/chores { Chore, Duty }
import ../src/link { Link }
import ../src/lookup
import ../src/tree { Tree }
import ../src/upkeep { Leftovers }

with Nodes = shelves.new_shelves(tasks.Notify.new())

fn key_of(n: Int) -> Text { n.zero_pad(4) }

fn Tree.add(self, low: Int, high: Int, step: Int = 1) {
  for n in low..high by step {
    var left = Leftovers {}
    _ = @put(key_of(n), n, :keep, edit left)
    for duty in take left.duties { chores.finish(take duty) }
  }
}

fn Tree.drop_range(self, low: Int, high: Int) {
  for n in low..high {
    var left = Leftovers {}
    _ = @remove(key_of(n), edit left)
    for duty in take left.duties { chores.finish(take duty) }
  }
}

// Returns the chores undone, since a duty that's just dropped isn't forgotten.
fn put_off(take duties: List<Duty>) -> List<Chore> {
  chores = duties.map(duty => duty.chore)
  for duty in take duties { duty.release() }
  chores
}

fn low_of(chore: Chore) -> List<u8> {
  Nodes.address_of(chore.link.shelf(), chore.link)?.low else panic("the node has just been made")
}

fn Tree.node_for(self, level: Size, n: Int) -> Link { @descend(level, key_of(n)) }

fn Tree.family_of(self, n: Int) -> Family {
  @visit(1, key_of(n), parent => Nodes.find_family(parent.shelf(), parent, 0, key_of(n)))
}

test "a search recovers from any node that it was on its way to" {
  simulate(only: [], () => {
    tree = Tree.new(4)
    tree.add(0, 200, 5)
    level = each(0, 1, 2)
    old_links = List.filled_by(200, n => tree.node_for(level, n))

    // Most nodes are merged away, and their slots go to nodes with higher keys. Others split.
    tree.drop_range(20, 180)
    tree.add(1000, 1600)
    tree.add(0, 200, 3)
    for n in 0..200 by 3 {
      Nodes.find_child.answer_next(:done(Child { link: old_links[n], level }))
      expect tree.get(key_of(n)) == n
    }
  })
}

test "a backward search recovers from any node that it was on its way to" {
  simulate(only: [], () => {
    tree = Tree.new(4)
    tree.add(0, 200, 5)
    level = each(0, 1, 2)
    old_links = List.filled_by(200, n => tree.node_for(level, n))

    tree.drop_range(20, 180)
    tree.add(1000, 1600)
    tree.add(0, 200, 3)
    for n in 0..200 by 3 {
      child = LastChild { link: old_links[n], level, is_leftmost: false }
      Nodes.find_last_child.answer_next(:done(child))
      expect lookup.at_or_below(tree, key_of(n))?.value == n

      Nodes.find_last_child.answer_next(:done(child))
      var rows = Scan.backward(tree, [], "{key_of(n)}x")
      expect rows.advance() and rows.value() == n
    }
  })
}

test "a search steps sideways from a branch that has split" {
  tree = Tree.new(4)
  for n in 0..200 {
    // The branches' own splits are never finished.
    var left = Leftovers {}
    _ = tree.put(key_of(n), n, :keep, edit left)
    for chore in put_off(take left.duties) {
      var ignored = List<Duty>()
      tree.add_to_parent(0, low_of(chore), chore.link, edit ignored)
      _ = put_off(take ignored)
    }
  }

  expect checker.check(tree).unfinished_splits > 10

  // The side steps are taken among the branches, and not the leaves, of which there are more.
  for n in 0..200 { expect tree.get(key_of(n)) == n }
  expect Nodes.get.calls.size == 200
  expect tree.family_of(199).child == tree.node_for(0, 199)

  for n in 0..200 { expect lookup.at_or_below(tree, key_of(n))?.value == n }
  expect Nodes.last_entry.calls.size == 200
  expect Scan.backward(tree, [], none).map(entry => entry.value)
    == List.filled_by(200, n => 199 - n)
}

test "finishing a split again changes nothing, whatever has become of its node" {
  tree = Tree.new(4)
  var splits = List<(List<u8>, Link)>()
  for n in 0..60 {
    var left = Leftovers {}
    _ = tree.put(key_of(n), n, :keep, edit left)
    splits.extend(left.duties.map(duty => (low_of(duty.chore), duty.chore.link)))
    for duty in take left.duties { chores.finish(take duty) }
  }

  // Some of the nodes are now first children, and some have been merged away.
  tree.drop_range(20, 40)
  shape = checker.check(tree)
  stores = Nodes.store.calls.size
  for (low, link) in splits {
    var duties = List<Duty>()
    tree.add_to_parent(0, low, link, edit duties)
  }

  expect splits.size > 15 and Nodes.store.calls.size == stores and checker.check(tree) == shape
}

test "threads may finish one split at the same time, even if its node is then merged away" {
  tree = Tree.new(4)
  tree.add(0, 4)
  var left = Leftovers {}
  _ = tree.put(key_of(4), 4, :keep, edit left)
  for n in 1..4 { _ = tree.remove(key_of(n), edit left) }
  split = put_off(take left.duties)[0]
  simulate(only: [], () => cores.each(3, _ => chores.finish(Duty.new(tree, split))))
  expect checker.check(tree) == checker.Shape { keys: 2, leaves: 1, branches: 1, levels: 2 }
}

test "a merge is called off if its nodes fill up just before it locks them" {
  tree = Tree.new(4)
  tree.add(0, 7)
  Nodes.outline.answer_next(Outline { count: 1, capacity: 4, right: tree.node_for(0, 6) })
  Nodes.outline.answer_next(Outline { count: 1, capacity: 4, right: none })
  chores.finish(Duty.new(tree, Chore { link: tree.node_for(0, 0), task: :merge }))
  expect checker.check(tree).leaves == 2 and Nodes.absorb never called
}

test "a merge is called off if a split of their parent has come between its nodes" {
  simulate(only: [], () => {
    tree = Tree.new(4)
    tree.add(0, 12)
    family = tree.family_of(11)
    expect family.parent == tree.root
    tree.add(12, 15)
    new_family = tree.family_of(11)
    expect new_family.child == family.child and new_family.left is none

    // The two leaves are sparse, but the second is now the first child of another branch.
    for n in [6, 7, 9, 10] {
      var ignored = Leftovers {}
      _ = tree.remove(key_of(n), edit ignored)
      _ = put_off(take ignored.duties)
    }

    parent = each(tree.root, tree.family_of(8).parent, new_family.parent)
    Nodes.find_family.answer_next(:done(Family { ..family, parent }))
    chores.finish(Duty.new(tree, Chore { link: family.child, task: :merge }))
    expect checker.check(tree) succeeds
    expect Nodes.absorb never called
  })
}

test "a merge starts over if the parent that it was on its way to is gone" {
  tree = Tree.new(4)
  tree.add(0, 100)
  parent = tree.node_for(1, 50)
  tree.drop_range(0, 100)
  expect Nodes.find_family(parent.shelf(), parent, 0, key_of(50)) is :start_over
}

test "a step that was meant for the root isn't taken once the root has grown" {
  tree = Tree.new(4)
  tree.add(0, 39)
  root = tree.root
  expect Nodes.needs_split(root.shelf(), root, 2, "z")

  expect not Nodes.needs_split(root.shelf(), root, 1, "z")
  expect Nodes.store(root.shelf(), root, 1, "z", 0, :keep).visit is :start_over
  expect Nodes.find_family(root.shelf(), root, 0, "z") is :start_over
}

test "a step on a leaf that begins above its key panics, instead of missing the key" {
  sim.allow_panics(1)
  tree = Tree.new(4)
  tree.add(0, 7)
  leaf = tree.node_for(0, 6)
  expect tasks.isolated(() => Nodes.get(leaf.shelf(), leaf, key_of(0))) fails tasks.StopReport {
    ..,
  }
}
