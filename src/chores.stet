// The work that a change leaves behind. Searches are right without it, only slower.

import ./link { Link }
import ./merges
import ./recovery
import ./tree { Tree }
import ../backlog { Backlog }
import ../shelves { Nodes }

// Work on one node. If it's urgent, it can't wait for the background thread.
//
// It has no key, since a thread that's over its limit could be stopped while it copied one. If the
// link leads nowhere, the node has been merged away, and whoever did that has taken on the rest.
pub data Chore { link: Link, task: Task, is_urgent: Bool = false }

pub type Task =
  | finish_split  // The node is only reached sideways so far.
  | merge

pub data Job { tree: Tree, chore: Chore }

// A chore that a thread has taken on. It may be stopped halfway, so every chore is safe to repeat.
//
// An original chore is one that a change to a leaf left. It's held until all that it leads to are
// done, so it's the last that a stopped thread gives up.
// allow(may-not-terminate): only an original's cleanup does chores, and none of those is original.
pub unique type Duty { pub readonly tree: Tree, pub readonly chore: Chore, is_original: Bool }
  cleanup recovery.give_up(Job { tree, chore }, is_last: is_original)

pub fn Duty.new(tree: Tree, chore: Chore, is_original: Bool = false) -> Duty {
  Duty { tree, chore, is_original }
}

// Ends the duty, once its chore is done or has been passed on.
pub fn Duty.release(take self) { @cancel_cleanup() }

// Does the oldest chore that's waiting, or returns false if there's none.
pub fn finish_next() -> Bool {
  job = Backlog.next() else return false
  finish(Duty.new(job.tree, job.chore))
  true
}

// Does this chore, and all that it leads to.
pub fn finish(take first: Duty) {
  var pending = List<Duty>()
  perform(first.tree, first.chore, edit pending)
  while pending.pop() is some(duty) {
    perform(duty.tree, duty.chore, edit pending)
    duty.release()
  }

  first.release()
}

// Does one chore, and adds those that it leads to.
fn perform(tree: Tree, chore: Chore, edit pending: List<Duty>) {
  link = chore.link
  address = Nodes.address_of(link.shelf(), link) else return
  match chore.task {
    :finish_split => {
      // Until now the new node has kept its neighbors from merging, and couldn't merge itself.
      merges.try_later(tree, link, edit pending)
      tree.add_to_parent(address.level, address.low, link, edit pending)
    }
    :merge => merges.merge_near(tree, link, address.level, address.low, edit pending)
  }
}
