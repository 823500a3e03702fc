// Who does the chores: the background thread, or else the writer that left them.

import tasks
import ./chores { Duty, finish, finish_next }
import ./recovery
import ../backlog { Backlog }

// Waking the background thread costs a writer a system call. So it rests this long before it asks
// to be woken, and under load it finds new chores waiting instead.
const nap = 200us

// What a change leaves for its thread to see to.
pub data Leftovers { duties: List<Duty> = [], is_reminded: Bool = false }

// The background thread's hold on the backlog, and on the chores that are waiting there. They're
// two values since each cleanup has just the one step.
unique type Shift {} cleanup Backlog.abandon_shift()
unique type Waiting {} cleanup recovery.give_up(none, is_last: true)

// Leaves the chores to the background thread, or does them now if it's absent or far behind.
pub fn hand_over(take left: Leftovers) {
  for duty in take left.duties {
    if not duty.chore.is_urgent and Backlog.offer(duty.tree, duty.chore) {
      duty.release()
    } else {
      finish(take duty)
    }
  }

  if left.is_reminded and recovery.may_stand_in() { recovery.catch_up() }
}

// The background thread's loop.
pub fn maintain(workers: Size) {
  // The count only begins again once nothing is left to do, and never after a stop.
  claim never uses Backlog.forget_sign_offs
  claim before Backlog.end_shift() { Backlog.close called and last Backlog.next returned none }

  changed = Backlog.open() else panic("a store has only one background thread")
  waiting = Waiting {}
  shift = Shift {}
  while Backlog.sign_offs() < workers and tasks.yield_now() {
    recovery.catch_up()
    if finish_next() { continue }
    _ = tasks.sleep(nap)
    _ = changed.wait_until(
      () => not Backlog.is_empty() or recovery.is_needed() or Backlog.sign_offs() >= workers
    )
  }

  Backlog.close()
  recovery.catch_up()
  while finish_next() {}
  Backlog.end_shift()
  shift.cancel_cleanup()
  waiting.cancel_cleanup()
}
