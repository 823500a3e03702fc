// A server runs each request as a unit of work, which a limit or a panic may stop at any moment.
// Other requests go on using the index.

import sim
import tasks
import ../blink { Index }

with blink.Store = blink.new_store()

fn key_of(n: Int) -> Text { n.zero_pad(2) }

test "a request that's stopped while it splits a leaf leaves no split unfinished" {
  index = Index.new(4)
  for n in 0..4 { index.put(key_of(n), n) }
  simulate(only: [:task_panic], () => {
    tasks.isolated(() => _ = index.put(key_of(4), 4)) catch tasks.StopReport(_) {}
  })

  expect index.check().unfinished_splits == 0
}

test "a background thread that was stopped can be started again" {
  simulate(only: [:task_panic], () => {
    tasks.isolated(() => blink.maintain(0)) catch tasks.StopReport(_) {}
  })

  expect tasks.isolated(() => blink.maintain(0)) succeeds
}
