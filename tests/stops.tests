// A server runs each request as a unit of work, which a limit or a panic may stop at any moment.
// Other requests go on using the index.

import cores
import random
import sim
import tasks
import ../backlog { Backlog }
import ../blink { Index }
import ../shelves { Nodes }
import ../src/link { shelf_count }
import ./helpers { expect_settled, index_of, key_of, up_to, values }

with blink.Store = blink.new_store()

test "a request that's stopped while it splits a leaf leaves no split unfinished" {
  index = Index.new(4)
  for n in 0..4 { index.put(key_of(n), n) }
  simulate(only: [:task_panic], () => {
    tasks.isolated(() => _ = index.put(key_of(4), 4)) catch tasks.StopReport(_) {}
  })

  expect index.check().unfinished_splits == 0
}

test "a put that's stopped partway gives no leaf any other entry than its own" {
  index = Index.new(4)
  count = each(4, 13)  // The put splits a leaf, or a leaf and the root.
  for n in 0..count { index.put(key_of(n), n) }
  earlier = Nodes.store.calls.size
  simulate(only: [:task_panic], () => {
    tasks.isolated(() => _ = index.put(key_of(count), count)) catch tasks.StopReport(_) {}
  })

  for call in Nodes.store.calls[earlier..] {
    expect call.args.level > 0
      or (call.args.key == key_of(count).bytes and call.args.value == count)
  }

  entries = index.scan().list()
  expect count <= entries.size <= count + 1
  for n, entry in entries { expect entry.key == key_of(n).bytes and entry.value == n }
}

test "a background thread that was stopped can be started again" {
  simulate(only: [:task_panic], () => {
    tasks.isolated(() => blink.maintain(0)) catch tasks.StopReport(_) {}
  })

  expect tasks.isolated(() => blink.maintain(0)) succeeds
}

// Runs `work` as a unit, and again if it's stopped.
fn until_done(work: concurrent fn()) {
  loop {
    tasks.isolated(work) catch tasks.StopReport(_) { continue }
    return
  }
}

// The seed picks the order of the keys, and whether there's a background thread.
fn fill_and_empty_beside_stops(seed: Int) {
  index = Index.new(4)
  var numbers = up_to(24), rng = random.new(seed)
  if seed % 4 > 1 { rng.shuffle(edit numbers) }
  kept = each(24, 2)
  simulate(
    only: [:task_panic],
    () => tasks.cancel_when(
      () => if seed % 2 == 0 { until_done(() => blink.maintain(1)) },
      () => for step, n in numbers + numbers[kept..] {
        until_done(
          () => _ = if step < 24 { index.put(key_of(n), n) } else { index.remove(key_of(n)) }
        )
        if step % 6 == 0 { _ = tasks.sleep(1ms) }
      },
    ),
  )

  expect_settled(index)
  expect values(index.scan()) == numbers[..kept].sorted()
}

// A test with no parameters gets every one of its single faults, however long a recovery takes.
test "wherever a writer or the background thread is stopped, no chore is lost" {
  fill_and_empty_beside_stops(each(0..32))
}

// One with parameters only gets a sample of them, which shrinks as each run grows longer.
test "nor is one lost with the keys in other orders" (seed: sim.Seed) {
  fill_and_empty_beside_stops(seed)
}

type Workers = Int where 1 <= it <= 3

test "wherever the background thread is stopped, each sign-off counts until it returns" (
  workers: Workers,
  signs_off_first: Bool,
) {
  index = Index.new(4)
  if signs_off_first { blink.sign_off() }
  simulate(
    only: [:task_panic],
    () => tasks.all(
      () => expect tasks.within(1m, () => until_done(() => blink.maintain(workers))) is :whole(_),
      () => for worker in Int(signs_off_first)..workers {
        // The last worker's chores are still waiting when it signs off.
        _ = tasks.sleep(1s)
        for n in 0..5 { index.put(key_of(5 * worker + n), n) }
        blink.sign_off()
      },
    ),
  )

  expect_settled(index)
  expect tasks.within(1m, () => blink.maintain(1)) is :cut_short(_)
}

// Has a put of the next key be stopped at this call of a port, with no memory for its chores.
fn stop_a_put(index: Index, call: Str) {
  next = index.check().keys
  Backlog.has_memory_to_spare.answer_next(false)
  simulate(replay: "task_panic({call})", () => {
    tasks.isolated(() => _ = index.put(key_of(next), next)) catch tasks.StopReport(_) {}
  })

  expect index.check().unfinished_splits == 1
}

const after_a_leaf_splits = "Backlog.offer, 1"

test "chores that had to wait for memory are done by the next writer, even in another index" {
  (index, other) = (index_of(up_to(13)), Index.new(4))
  stop_a_put(index, after_a_leaf_splits)
  removes = each(false, true)
  if removes { other.remove("a") } else { other.put("a", 0) }
  expect_settled(index)

  // Writers then go back to taking no lock but their leaf's.
  asked = Backlog.has_thread.calls.size
  other.put("a", 0)
  expect Backlog.has_thread.calls.size == asked
}

test "chores that had to wait for memory are done by a background thread" {
  index = index_of(up_to(13))
  stop_a_put(index, after_a_leaf_splits)
  blink.maintain(0)
  expect_settled(index)
}

test "the next writer finishes a stopped split, whichever lock its new leaf or branch has" {
  (level, shelf) = (each(0, 1), each(0..shelf_count))

  // The last node of each level is full, so the put picks a shelf for each level in turn.
  index = index_of(up_to(40))
  if level == 1 { Nodes.pick_shelf.answer_next(shelf_count / 2) }
  Nodes.pick_shelf.answer_next(shelf)
  stop_a_put(index, "Nodes.pick_shelf, {level + 2}")
  newest = Nodes.add.calls.last()?.result else panic("the put has split a node")
  expect newest.shelf() == shelf and Nodes.address_of(shelf, newest)?.level == level

  index.put(key_of(0), 0)
  expect_settled(index)
}

test "the next writer does the chores that were waiting for a stopped background thread" {
  index = Index.new(4)
  Backlog.has_memory_to_spare.answer_next(false)
  simulate(
    replay: "task_panic(Backlog.next, 2)",
    () => tasks.all(
      () => expect tasks.isolated(() => blink.maintain(1)) fails tasks.StopReport { .. },
      () => {
        _ = tasks.sleep(1s)
        for n in reverse 0..20 { index.put(key_of(n), n) }
      },
    ),
  )

  expect not Backlog.is_empty() and index.check().unfinished_splits > 1
  index.put(key_of(19), 19)
  expect_settled(index)
}

test "no chore is lost when writers are stopped beside each other" (seed: sim.Seed) {
  index = Index.new(4)
  simulate(only: [:task_panic], () => cores.each(3, thread => {
    var own = List.filled_by(6, n => 3 * n + thread), rng = random.new(seed)
    rng.shuffle(edit own)
    for n in own { until_done(() => _ = index.put(key_of(n), n)) }
    for n in own[1..] { until_done(() => _ = index.remove(key_of(n))) }
  }))

  expect_settled(index)
  expect index.check().keys == 3
}
