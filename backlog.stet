// The chores that are waiting for the background thread. Its lock is never held with a node's.

import runtime
import serving
import tasks
import ./src/chores { Chore, Job }
import ./src/tree { Tree }

// With this many waiting, a writer does its own chores. Each unfinished split can cost a search a
// side step, so writers mustn't get far ahead of the background thread.
internal const max_waiting = 32

// Memory is short once this much of the process's limit is in use. At about 82 percent, the runtime
// begins to stop a request that makes a shared value grow.
const tight_percent = 80

internal port Backlog {
  // Returns false if the caller has to do the chore itself.
  offer(tree: Tree, chore: Chore) -> Bool
  next() -> Job?

  // Starts a background thread's shift, and returns what to wait on. Returns none if there's
  // already such a thread.
  open() -> tasks.Notify?

  // Accepts no more chores, so that the background thread can finish the last ones.
  close()

  // The first ends the shift of a thread that returns, and the second that of one that was stopped.
  end_shift()
  abandon_shift()

  sign_off()
  forget_sign_offs()
  is_empty() readonly -> Bool
  sign_offs() readonly -> Int
  has_thread() readonly -> Bool

  // Whether the caller can take on more work without being stopped for memory at once. It's asked
  // through this port so that a writer needs no other.
  has_memory_to_spare() readonly -> Bool
}

// What the background thread is doing.
type State = absent | accepting | finishing

internal locked type Queue {
  changed: tasks.Notify,

  // The unit of work that made the store. That's usually main, which no limit stops.
  owner: tasks.UnitId,
  state: State = :absent,
  waiting: Deque<Job> = Deque(),
  sign_offs: Int = 0,
} where waiting.size <= max_waiting
  // Only these two take back a sign-off.
  claim every method except [end_shift, forget_sign_offs] { @sign_offs >= old @sign_offs }

internal fn Queue.new(changed: tasks.Notify) -> Queue {
  Queue { changed, owner: tasks.current_unit() }
}

pub Queue is Backlog {
  fn offer(edit self, tree: Tree, chore: Chore) -> Bool {
    if @state is not :accepting or @waiting.size == max_waiting { return false }
    if @waiting.is_empty() { @changed.wake_all() }
    @waiting.push_back(Job { tree, chore })
    true
  }

  fn next(edit self) -> Job? { @waiting.pop_front() }

  fn open(edit self) -> tasks.Notify? {
    if @state is not :absent { return none }
    @state = :accepting
    @changed
  }

  fn close(edit self) { @state = :finishing }

  fn end_shift(edit self) { (@state, @sign_offs) = (:absent, 0) }

  fn abandon_shift(edit self) { @state = :absent }

  fn sign_off(edit self) {
    @sign_offs += 1
    @changed.wake_all()
  }

  fn forget_sign_offs(edit self) { @sign_offs = 0 }

  fn is_empty(self) -> Bool { @waiting.is_empty() }

  fn sign_offs(self) -> Int { @sign_offs }

  fn has_thread(self) -> Bool { @state is not :absent }

  fn has_memory_to_spare(self) -> Bool {
    if runtime.read(:memory_left) == 0 { return false }
    tasks.current_unit() == @owner or not serving.lasts_past(tight_percent, 0)
  }
}
