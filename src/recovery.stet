// Keeps the chores of a thread that's stopped.
//
// A limit or a panic may stop a thread at any moment, as it does a server's request. Its cleanups
// then run under the same limits on memory, and can only count on one step, which mustn't allocate.
// So that step sets the thread's chores aside, and whoever has the memory catches up with them.

import ./chores { Chore, Duty, Job, finish, finish_next }
import ./link { shelf_count }
import ./reminders { lead_shelf }
import ./tree { Tree }
import ../backlog { Backlog }
import ../shelves { Nodes }

// Sets aside a job that its thread won't do. A background thread passes none for those that are
// waiting, since they stay in the backlog. If it's the last that the thread gives up, they're then
// all done for it, if they can be.
pub fn give_up(job: Job?, is_last: Bool) {
  claim never uses Backlog.end_shift
  claim if job is some(own) { Nodes.mark(_, own.chore.link, own.tree.root) called }

  is_able = is_last and may_stand_in()
  may_retry = atomic Nodes {
    if job is some(own) {
      Nodes.mark(own.chore.link.shelf(), own.chore.link, own.tree.root)
    }

    for shelf in 0..shelf_count { Nodes.remind(shelf) }
    is_able and Nodes.begin_retry(lead_shelf)
  }

  if may_retry {
    catch_up()
    Nodes.end_retry(lead_shelf)
  }
}

// Whether there's anything to catch up with.
pub fn is_needed() -> Bool { Nodes.open_reminder(lead_shelf) is not none }

// Whether the caller should catch up in place of a background thread. A request that took on
// others' chores while memory was short would be stopped for them, even one that came to free some.
pub fn may_stand_in() -> Bool { not Backlog.has_thread() and Backlog.has_memory_to_spare() }

// Does the chores that stopped threads have left.
pub fn catch_up() {
  while Nodes.open_reminder(lead_shelf) is some(reminder) {
    while not Backlog.has_thread() and finish_next() {}
    for shelf in 0..shelf_count { finish_marked(shelf) }
    answer(reminder)
  }
}

// A mark doesn't say which chore it was. But finishing a split again only leads to a merge.
fn finish_marked(shelf: Int) {
  while Nodes.take_marked(shelf) is some(node) {
    tree = Tree { id: node.tree, root: node.root, capacity: node.capacity }
    finish(Duty.new(tree, Chore { link: node.link, task: :finish_split }))
  }
}

// The lead shelf comes last, so that if this is stopped, whoever catches up next answers the rest.
fn answer(reminder: Size) {
  for shelf in reverse 0..shelf_count {
    if shelf != lead_shelf { Nodes.answer_reminder(shelf, reminder) }
  }

  Nodes.answer_reminder(lead_shelf, reminder)
}
