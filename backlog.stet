// The chores that are waiting for the background thread. Its lock is never held with a node's.

import tasks
import ./src/tree { Chore, Tree }

// With this many waiting, a writer does its own chores. Each unfinished split can cost a search a
// side step, so writers mustn't get far ahead of the background thread.
internal const max_waiting = 32

internal data Job { tree: Tree, chore: Chore }

internal port Backlog {
  // Returns false if the caller has to do the chore itself.
  offer(tree: Tree, chore: Chore) -> Bool
  next() -> Job?

  // Starts to accept chores, and returns what to wait on. Returns none if it had already started.
  open() -> tasks.Notify?
  close()
  sign_off()
  forget_sign_offs()
  is_empty() readonly -> Bool
  sign_offs() readonly -> Int
}

internal locked type Queue {
  changed: tasks.Notify,
  is_open: Bool = false,
  waiting: Deque<Job> = Deque(),
  sign_offs: Int = 0,
} where waiting.size <= max_waiting

internal fn Queue.new() -> Queue { Queue { changed: tasks.Notify.new() } }

pub Queue is Backlog {
  fn offer(edit self, tree: Tree, chore: Chore) -> Bool {
    if not @is_open or @waiting.size == max_waiting { return false }
    if @waiting.is_empty() { @changed.wake_all() }
    @waiting.push_back(Job { tree, chore })
    true
  }

  fn next(edit self) -> Job? { @waiting.pop_front() }

  fn open(edit self) -> tasks.Notify? {
    if replace(edit @is_open, true) { none } else { @changed }
  }

  fn close(edit self) { @is_open = false }

  fn sign_off(edit self) {
    @sign_offs += 1
    @changed.wake_all()
  }

  fn forget_sign_offs(edit self) { @sign_offs = 0 }

  fn is_empty(self) -> Bool { @waiting.is_empty() }

  fn sign_offs(self) -> Int { @sign_offs }
}
