// The work that a change leaves behind. Searches are right without it, only slower.

import tasks
import ./merges
import ./tree { Chore, Tree }
import ../backlog { Backlog }
import ../shelves { Nodes }

// Waking the background thread costs a writer a system call. So it rests this long before it asks
// to be woken, and under load it finds new chores waiting instead.
const nap = 200us

// A chore that a thread has taken on. A limit or a panic may stop the thread at any moment, as it
// does a server's request, and the chore is then done for it. So every chore is safe to repeat.
// allow(may-not-terminate): `finish` releases each duty, so it never runs this cleanup itself.
pub unique type Duty { tree: Tree, pub readonly chore: Chore } cleanup finish_chore(tree, chore)

pub fn Duty.new(tree: Tree, chore: Chore) -> Duty { Duty { tree, chore } }

// Ends the duty, once its chore is done or has been passed on.
pub fn Duty.release(take self) { @cancel_cleanup() }

// The background thread's hold on the backlog, which ends even if the thread is stopped.
unique type Shift {} cleanup abandon_shift()

// Leaves the chores to the background thread, or does them now if it's absent or far behind.
pub fn hand_over(take duties: List<Duty>) {
  for duty in take duties {
    if not duty.chore.is_urgent and Backlog.offer(duty.tree, duty.chore) {
      duty.release()
    } else {
      finish([take duty])
    }
  }
}

// The background thread's loop.
pub fn maintain(workers: Size) {
  // The count only begins again once nothing is left to do, and never after a stop.
  claim never uses Backlog.forget_sign_offs
  claim before Backlog.end_shift() { Backlog.close called and last finish_next returned false }

  changed = Backlog.open() else panic("a store has only one background thread")
  shift = Shift {}
  while Backlog.sign_offs() < workers and tasks.yield_now() {
    if finish_next() { continue }
    _ = tasks.sleep(nap)
    _ = changed.wait_until(() => not Backlog.is_empty() or Backlog.sign_offs() >= workers)
  }

  Backlog.close()
  while finish_next() {}
  Backlog.end_shift()
  shift.cancel_cleanup()
}

fn abandon_shift() {
  claim never uses Backlog.end_shift

  Backlog.abandon_shift()
  while finish_next() {}
}

// Does the oldest chore that's waiting, or returns false if there's none.
pub fn finish_next() -> Bool {
  job = Backlog.next() else return false
  finish_chore(job.tree, job.chore)
  true
}

pub fn finish_chore(tree: Tree, chore: Chore) { finish([Duty.new(tree, chore)]) }

// Does these chores, and all that they lead to.
pub fn finish(take duties: List<Duty>) {
  var pending = take duties
  while pending.pop() is some(duty) {
    perform(duty.tree, duty.chore, edit pending)
    duty.release()
  }
}

// Does one chore, and adds those that it leads to.
fn perform(tree: Tree, chore: Chore, edit pending: List<Duty>) {
  link = chore.link
  address = Nodes.address_of(link.shelf(), link) else return
  match chore.task {
    :finish_split => {
      // Until now the new node has kept its neighbors from merging, and couldn't merge itself.
      merges.try_later(tree, link, edit pending)
      tree.add_to_parent(address.level, address.low, link, edit pending)
    }
    :merge => merges.merge_near(tree, link, address.level, address.low, edit pending)
  }
}
