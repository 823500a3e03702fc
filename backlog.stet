// The chores that are waiting for the background thread. Its lock is never held with a node's.

import tasks
import ./src/tree { Chore, Tree }

// With this many waiting, a writer does its own chores. Each unfinished split can cost a search a
// side step, so writers mustn't get far ahead of the background thread.
internal const max_waiting = 32

internal data Job { tree: Tree, chore: Chore }

internal port Backlog {
  // Returns false if the caller has to do the chore itself.
  offer(tree: Tree, chore: Chore) -> Bool
  next() -> Job?

  // Starts a background thread's shift, and returns what to wait on. Returns none if there's
  // already such a thread.
  open() -> tasks.Notify?

  // Accepts no more chores, so that the background thread can finish the last ones.
  close()

  // The first ends the shift of a thread that returns, and the second that of one that was stopped.
  end_shift()
  abandon_shift()

  sign_off()
  forget_sign_offs()
  is_empty() readonly -> Bool
  sign_offs() readonly -> Int
}

// What the background thread is doing.
type State = absent | accepting | finishing

internal locked type Queue {
  changed: tasks.Notify,
  state: State = :absent,
  waiting: Deque<Job> = Deque(),
  sign_offs: Int = 0,
} where waiting.size <= max_waiting
  // Only these two take back a sign-off.
  claim every method except [end_shift, forget_sign_offs] { @sign_offs >= old @sign_offs }

internal fn Queue.new() -> Queue { Queue { changed: tasks.Notify.new() } }

pub Queue is Backlog {
  fn offer(edit self, tree: Tree, chore: Chore) -> Bool {
    if @state is not :accepting or @waiting.size == max_waiting { return false }
    if @waiting.is_empty() { @changed.wake_all() }
    @waiting.push_back(Job { tree, chore })
    true
  }

  fn next(edit self) -> Job? { @waiting.pop_front() }

  fn open(edit self) -> tasks.Notify? {
    if @state is not :absent { return none }
    @state = :accepting
    @changed
  }

  fn close(edit self) { @state = :finishing }

  fn end_shift(edit self) { (@state, @sign_offs) = (:absent, 0) }

  fn abandon_shift(edit self) { @state = :absent }

  fn sign_off(edit self) {
    @sign_offs += 1
    @changed.wake_all()
  }

  fn forget_sign_offs(edit self) { @sign_offs = 0 }

  fn is_empty(self) -> Bool { @waiting.is_empty() }

  fn sign_offs(self) -> Int { @sign_offs }
}
