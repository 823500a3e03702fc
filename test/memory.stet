// Has real limits on memory stop requests, and sees that they end promptly and lose no chore.

import blink { Index }
import tasks
import ../harness/rules { insist }

// Runs a request, and returns whether it was stopped.
fn is_stopped(limits: tasks.Limits, request: concurrent fn()) -> Bool {
  start = Clock.monotonic()
  tasks.isolated(limits: limits, request) catch tasks.StopReport(_) {
    insist(Clock.monotonic() - start < 1s, "a request that's stopped for memory ends promptly")
    return true
  }

  false
}

fn insist_bare(index: Index) {
  shape = index.check()
  insist(shape.leaves == 1 and shape.unfinished_splits == 0, "no chore is lost")
}

fn remove_all(index: Index) {
  for entry in index.scan() { index.remove(entry.key) }
}

fn key_of(k: Int) -> Text { (k * 7_919_777 % 1_000_000_007).zero_pad(10) }

// Returns how many keys it may have put.
fn fill_to_the_limit(index: Index) -> Int {
  var first = 0
  while not is_stopped(
    tasks.Limits {},
    () => for k in first..first + 100 { index.put(key_of(k), k) },
  ) {
    first += 100
  }

  first + 100
}

fn fill_the_process(capacity: blink.Capacity, has_background: Bool) {
  with blink.Store = blink.new_store() {
    index = Index.new(capacity)
    _ = fill_to_the_limit(index)
    remove_all(index)
    if has_background { blink.maintain(0) }
    insist_bare(index)
  }
}

// The requests that free memory mustn't be stopped for the chores that are waiting for it.
fn purge_at_the_limit() {
  with blink.Store = blink.new_store() {
    index = Index.new(16)
    for first in 0..fill_to_the_limit(index) by 100 {
      was_stopped =
        is_stopped(tasks.Limits {}, () => for k in first..first + 100 { index.remove(key_of(k)) })

      insist(not was_stopped, "requests can remove keys from a full process")
    }

    blink.maintain(0)
    insist_bare(index)
  }
}

fn use_tiny_requests() {
  with blink.Store = blink.new_store() {
    index = Index.new(4)
    keys = List.filled_by(200, n => n.zero_pad(3))
    limits = tasks.Limits { memory: 4096 }
    start = Clock.monotonic()
    for key in keys { _ = is_stopped(limits, () => _ = index.put(key, 0)) }
    for key in keys { _ = is_stopped(limits, () => _ = index.remove(key)) }
    insist(Clock.monotonic() - start < 2s, "requests with tiny limits end promptly")

    remove_all(index)
    blink.maintain(0)
    insist_bare(index)
  }
}

// Who does the chores that stopped requests have left.
table Heir {
  later_writer
  running_background
  restarted_background
}

data Trial { capacity: blink.Capacity, keys: Int, padding: Int, memory: Int, heir: Heir }

// Has a request of its own change each key, and then leaves the chores to the heir.
fn Trial.change_each(self, index: Index, change: concurrent fn([u8])) {
  limits = tasks.Limits { memory: @memory }
  padding = "x".repeat(@padding)
  keys = List.filled_by(@keys, n => "{padding}{(n * 37 % @keys).zero_pad(4)}")
  match @heir {
    :later_writer => {
      for key in keys { _ = is_stopped(limits, () => change(key)) }

      // This change leaves no chore of its own.
      if index.scan().next() is some(first) { index.put(first.key, 1) } else { index.remove("") }
    }
    :running_background => blink.run_threads(1, _ => {
      for key in keys { _ = is_stopped(limits, () => change(key)) }
      start = Clock.monotonic()
      while index.check().unfinished_splits > 0 and tasks.sleep(1ms) is :woke {
        insist(Clock.monotonic() - start < 10s, "the background thread doesn't wait for a writer")
      }
    })
    :restarted_background => {
      // It's the background thread that has the limit, and it starts with chores waiting.
      _ = tasks.all(
        () => if is_stopped(limits, () => blink.maintain(1)) { blink.maintain(1) },
        () => {
          _ = tasks.sleep(1ms)
          for key in keys { change(key) }
          blink.sign_off()
        },
      )
    }
  }
}

fn Trial.run(self) {
  with blink.Store = blink.new_store() {
    index = Index.new(@capacity)
    @change_each(index, key => _ = index.put(key, 0))
    insist(index.check().unfinished_splits == 0, "each split is finished")

    @change_each(index, key => _ = index.remove(key))
    remove_all(index)
    insist_bare(index)
  }
}

// The limits go up in steps that are small enough to stop a request at each place that allocates.
fn try_many_limits() {
  for (capacity, keys, padding) in [(4, 60, 0), (16, 200, 1000), (500, 1200, 0), (4, 30, 100_000)] {
    var memory = 0
    while memory < 16_000 + 20 * padding {
      for heir in Heir.all { Trial { capacity, keys, padding, memory, heir }.run() }
      memory += max(256, memory / 4)
    }
  }
}

fn main() {
  try_many_limits()
  use_tiny_requests()

  // The process's limit can only be lowered.
  for megabytes in reverse 16..=35 {
    tasks.set_process_memory_limit(megabytes << 20)
    fill_the_process(16, true)
    match megabytes % 3 {
      0 => fill_the_process(64, true)
      1 => fill_the_process(16, false)
      else => purge_at_the_limit()
    }
  }
}
