// Merges sparse nodes with a neighbor under the same parent. Branches merge as leaves do, since
// otherwise each would keep one empty leaf forever.

import ./chores { Chore, Duty }
import ./link { Link }
import ./node { should_merge }
import ./tree { Tree }
import ../shelves { Nodes }

type Attempt =
  | not_needed
  | outdated  // The nodes have changed since they were picked.
  | merged(Merged)

// If the two were branches, `seam` is the child that the right one began with.
data Merged { node: Link, seam: Link?, is_parent_sparse: Bool }

// Tries one merge of a node, which is on this level and begins at this key. It adds whatever should
// be tried next.
pub fn merge_near(tree: Tree, link: Link, level: Size, key: [u8], edit duties: List<Duty>) {
  family =
    tree.visit(level + 1, key, parent => Nodes.find_family(parent.shelf(), parent, level, key))

  var attempt = Attempt.not_needed
  if family.left is some(left) { attempt = try_merge(family.parent, left, family.child) }
  if attempt is :not_needed and family.right is some(right) {
    attempt = try_merge(family.parent, family.child, right)
  }

  match attempt {
    :not_needed => {}
    :outdated => try_later(tree, link, edit duties)
    :merged(merged) => {
      try_later(tree, merged.node, edit duties)

      // The children on either side of the seam have just become siblings.
      if merged.seam is some(child) { try_later(tree, child, edit duties) }
      if merged.is_parent_sparse and family.parent != tree.root {
        try_later(tree, family.parent, edit duties)
      }
    }
  }
}

// Adds the chore of trying to merge this node.
pub fn try_later(tree: Tree, link: Link, edit duties: List<Duty>) {
  duties.push(Duty.new(tree, Chore { link, task: :merge }))
}

fn try_merge(parent: Link, left: Link, right: Link) -> Attempt {
  // Most attempts end at this first look, which doesn't lock the parent.
  obstacle(left, right) else merge_under_locks(parent, left, right)
}

// The whole body has to stay in the `atomic` block. The claims only see this function's own calls,
// so an earlier look can't satisfy them.
fn merge_under_locks(parent: Link, left: Link, right: Link) -> Attempt {
  // Nothing changes until the nodes have been seen to fit in one.
  claim before Nodes.unlink(_, _, _, _) { last obstacle(left, right) returned none }

  // The right node is only taken out once its parent has let go of it, and it's never dropped.
  claim before Nodes.take_out(_, taken) {
    taken == right and last Nodes.unlink(_, parent, left, right) returned some(_)
  }

  claim before Nodes.absorb(_, into, upper) {
    into == left
      and last obstacle(left, right) returned none
      and last Nodes.take_out returned taken
      and identical(taken, upper)
  }

  claim after Nodes.take_out(_, _) returned _ { Nodes.absorb called }

  atomic Nodes[parent.shelf(), left.shelf(), right.shelf()] {
    if obstacle(left, right) is some(reason) { return reason }
    is_parent_sparse = Nodes.unlink(parent.shelf(), parent, left, right) else return :outdated
    upper = Nodes.take_out(right.shelf(), right)
    Nodes.absorb(left.shelf(), left, upper)
    seam = if upper.level > 0 { upper.child(0) } else { none }
    :merged(Merged { node: left, seam, is_parent_sparse })
  }
}

fn obstacle(left: Link, right: Link) -> Attempt? {
  // A merge only goes ahead if these very nodes were seen to fit in one.
  claim if result is none {
    any Nodes.outline(_, a) returned some(lower) {
      a == left
        and any Nodes.outline(_, b) returned some(upper) {
          b == right and lower.count + upper.count < lower.capacity
        }
    }
  }

  lower = Nodes.outline(left.shelf(), left) else return :outdated
  upper = Nodes.outline(right.shelf(), right) else return :outdated

  // There's an unfinished split between the two. Whoever finishes it looks for merges again.
  if lower.right != right { return :not_needed }
  if should_merge(lower.count, upper.count, lower.capacity) { none } else { :not_needed }
}
