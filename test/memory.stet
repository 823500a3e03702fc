// Has real limits on memory stop requests, and sees that they end promptly and lose no chore.

import blink { Index }
import tasks

fn insist(holds: Bool, rule: Str) {
  if not holds { panic("broken: {rule}") }
}

// Runs a request, and returns whether it was stopped.
fn is_stopped(limits: tasks.Limits, request: concurrent fn()) -> Bool {
  start = Clock.monotonic()
  tasks.isolated(limits: limits, request) catch tasks.StopReport(_) {
    insist(Clock.monotonic() - start < 1s, "a request that's stopped for memory ends promptly")
    return true
  }

  false
}

fn insist_bare(index: Index) {
  shape = index.check()
  insist(shape.leaves == 1 and shape.unfinished_splits == 0, "no chore is lost")
}

fn remove_all(index: Index) {
  for entry in index.scan() { index.remove(entry.key) }
}

fn fill_to_the_limit(index: Index) {
  var first = 0
  while not is_stopped(
    tasks.Limits {},
    () => for k in first..first + 100 {
      index.put((k * 7_919_777 % 1_000_000_007).zero_pad(10), k)
    },
  ) {
    first += 100
  }
}

fn fill_the_process(capacity: blink.Capacity) {
  with blink.Store = blink.new_store() {
    index = Index.new(capacity)
    fill_to_the_limit(index)
    remove_all(index)
    blink.maintain(0)
    insist_bare(index)
  }
}

fn use_tiny_requests() {
  with blink.Store = blink.new_store() {
    index = Index.new(4)
    keys = List.filled_by(200, n => n.zero_pad(3))
    limits = tasks.Limits { memory: 4096 }
    start = Clock.monotonic()
    for key in keys { _ = is_stopped(limits, () => _ = index.put(key, 0)) }
    for key in keys { _ = is_stopped(limits, () => _ = index.remove(key)) }
    insist(Clock.monotonic() - start < 2s, "requests with tiny limits end promptly")

    remove_all(index)
    blink.maintain(0)
    insist_bare(index)
  }
}

fn main() {
  use_tiny_requests()

  // The process's limit can only be lowered.
  for megabytes in reverse 16..=35 {
    tasks.set_process_memory_limit(megabytes << 20)
    fill_the_process(16)
  }
}
