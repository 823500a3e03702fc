// The work that a change leaves behind. Searches are right without it, only slower.

import tasks
import ./merges
import ./tree { Chore, Tree }
import ../backlog { Backlog }

// Waking the background thread costs a writer a system call. So it rests this long before it asks
// to be woken, and under load it finds new chores waiting instead.
const nap = 200us

// Leaves the chores to the background thread, or does them now if it's absent or far behind.
pub fn hand_over(tree: Tree, chores: [Chore]) {
  for chore in chores {
    if chore.is_urgent or not Backlog.offer(tree, chore) { finish(tree, [chore]) }
  }
}

// The background thread's loop.
pub fn maintain(workers: Size) {
  changed = Backlog.open() else panic("a store has only one background thread")
  while Backlog.sign_offs() < workers and tasks.yield_now() {
    if finish_next() { continue }
    _ = tasks.sleep(nap)
    _ = changed.wait_until(() => not Backlog.is_empty() or Backlog.sign_offs() >= workers)
  }

  Backlog.close()
  Backlog.forget_sign_offs()
  while finish_next() {}
}

// Does the oldest chore that's waiting, or returns false if there's none.
pub fn finish_next() -> Bool {
  job = Backlog.next() else return false
  finish(job.tree, [job.chore])
  true
}

// Does these chores, and all that they lead to.
pub fn finish(tree: Tree, take chores: List<Chore>) {
  var pending = take chores
  while pending.pop() is some(chore) {
    match chore.task {
      :finish_split(link) => {
        // Until now the new node has kept its neighbors from merging, and couldn't merge itself.
        pending.push(Chore { level: chore.level, key: chore.key, task: :merge })
        tree.add_to_parent(chore.level, chore.key, link, edit pending)
      }
      :merge => merges.merge_near(tree, chore.level, chore.key, edit pending)
    }
  }
}
