// The work that a change leaves behind. Searches are right without it, only slower.
//
// A limit or a panic may stop a thread at any moment, as it does a server's request. Its cleanups
// then run under the same limits on memory, and can only count on one step, which mustn't allocate.
// So that step sets the thread's chores aside, and whoever has the memory catches up with them.

import tasks
import ./link { Link, shelf_count }
import ./merges
import ./tree { Chore, Tree }
import ../backlog { Backlog }
import ../shelves { Nodes }

// Waking the background thread costs a writer a system call. So it rests this long before it asks
// to be woken, and under load it finds new chores waiting instead.
const nap = 200us

// A chore that a thread has taken on. It may be stopped halfway, so every chore is safe to repeat.
// A first chore is one that a change to a leaf left. It's held until all that it leads to are done.
// allow(may-not-terminate): only a first chore's cleanup does chores, and none of those is a first.
pub unique type Duty { tree: Tree, pub readonly chore: Chore, is_first: Bool }
  cleanup give_up(tree, chore, is_first)

pub fn Duty.new(tree: Tree, chore: Chore, is_first: Bool = false) -> Duty {
  Duty { tree, chore, is_first }
}

// Ends the duty, once its chore is done or has been passed on.
pub fn Duty.release(take self) { @cancel_cleanup() }

// What a change leaves for its thread to see to.
pub data Leftovers { duties: List<Duty> = [], is_reminded: Bool = false }

// The background thread's hold on the backlog, and on the chores that are waiting there. They're
// two values since each cleanup has just the one step.
unique type Shift {} cleanup Backlog.abandon_shift()
unique type Waiting {} cleanup give_up_waiting()

// Leaves the chores to the background thread, or does them now if it's absent or far behind.
pub fn hand_over(take left: Leftovers) {
  for duty in take left.duties {
    if not duty.chore.is_urgent and Backlog.offer(duty.tree, duty.chore) {
      duty.release()
    } else {
      finish(take duty)
    }
  }

  if left.is_reminded and may_stand_in() { catch_up() }
}

// The background thread's loop.
pub fn maintain(workers: Size) {
  // The count only begins again once nothing is left to do, and never after a stop.
  claim never uses Backlog.forget_sign_offs
  claim before Backlog.end_shift() { Backlog.close called and last Backlog.next returned none }

  changed = Backlog.open() else panic("a store has only one background thread")
  waiting = Waiting {}
  shift = Shift {}
  while Backlog.sign_offs() < workers and tasks.yield_now() {
    catch_up()
    if finish_next() { continue }
    _ = tasks.sleep(nap)
    _ = changed.wait_until(
      () => not Backlog.is_empty() or is_reminded() or Backlog.sign_offs() >= workers
    )
  }

  Backlog.close()
  catch_up()
  while finish_next() {}
  Backlog.end_shift()
  shift.cancel_cleanup()
  waiting.cancel_cleanup()
}

// Does the oldest chore that's waiting, or returns false if there's none.
pub fn finish_next() -> Bool {
  job = Backlog.next() else return false
  finish(Duty.new(job.tree, job.chore))
  true
}

// Does this chore, and all that it leads to.
pub fn finish(take first: Duty) {
  var pending = List<Duty>()
  perform(first.tree, first.chore, edit pending)
  while pending.pop() is some(duty) {
    perform(duty.tree, duty.chore, edit pending)
    duty.release()
  }

  first.release()
}

// Does one chore, and adds those that it leads to.
fn perform(tree: Tree, chore: Chore, edit pending: List<Duty>) {
  link = chore.link
  address = Nodes.address_of(link.shelf(), link) else return
  match chore.task {
    :finish_split => {
      // Until now the new node has kept its neighbors from merging, and couldn't merge itself.
      merges.try_later(tree, link, edit pending)
      tree.add_to_parent(address.level, address.low, link, edit pending)
    }
    :merge => merges.merge_near(tree, link, address.level, address.low, edit pending)
  }
}

// Sets aside a chore that its thread won't do. A first chore is the last that a thread gives up, so
// that's when they're all done for it, if they can be.
fn give_up(tree: Tree, chore: Chore, is_first: Bool) {
  claim never uses Backlog.end_shift
  claim Nodes.mark(_, chore.link, tree.root) called

  is_able = is_first and may_stand_in()
  may_retry = atomic Nodes {
    Nodes.mark(chore.link.shelf(), chore.link, tree.root)
    remind_all()
    is_able and Nodes.begin_retry(0)
  }

  if may_retry { retry() }
}

// The same for the chores that a stopped background thread leaves in the backlog.
fn give_up_waiting() {
  claim never uses Backlog.end_shift

  is_able = may_stand_in()
  may_retry = atomic Nodes {
    remind_all()
    is_able and Nodes.begin_retry(0)
  }

  if may_retry { retry() }
}

fn retry() {
  catch_up()
  Nodes.end_retry(0)
}

fn remind_all() {
  for shelf in 0..shelf_count { Nodes.remind(shelf) }
}

fn is_reminded() -> Bool { Nodes.open_reminder(0) is not none }

// A request that took on others' chores while memory was short would be stopped for them, even one
// that had come to free some.
fn may_stand_in() -> Bool { not Backlog.has_thread() and Backlog.has_memory_to_spare() }

// Does the chores that stopped threads have left.
fn catch_up() {
  while Nodes.open_reminder(0) is some(reminder) {
    while not Backlog.has_thread() and finish_next() {}
    for shelf in 0..shelf_count { finish_marked(shelf) }

    // The first shelf comes last, as it's the one that says whether to catch up.
    for shelf in reverse 0..shelf_count { Nodes.answer_reminder(shelf, reminder) }
  }
}

// A mark doesn't say which chore it was. But finishing a split again only leads to a merge.
fn finish_marked(shelf: Int) {
  while Nodes.take_marked(shelf) is some(node) {
    tree = Tree { id: node.tree, root: node.root, capacity: node.capacity }
    finish(Duty.new(tree, Chore { link: node.link, task: :finish_split }))
  }
}
