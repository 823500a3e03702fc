// Several threads use one index of tiny nodes, while the simulator switches between them at each
// lock. A thread is also held up for long stretches, so that its links go stale.

import concurrency_check { Call, Timing }
import cores
import random
import sim
import ../blink { Index }
import ../shelves { Nodes }
import ./helpers { expect_settled, up_to, values }

with blink.Store = blink.new_store()

const key_count = 48

fn key_of(n: Int) -> Text { "key{n.zero_pad(2)}" }

// These keys are there from the start, and nobody removes them.
fn is_stable(n: Int) -> Bool { n % 12 == 5 }

fn numbers_where(test: fn(Int) -> Bool) -> List<Int> { up_to(key_count).filter(test) }

// Runs `work` on each of several threads, with or without a background thread beside them.
fn race(threads: Size, has_background: Bool, work: concurrent fn(Int)) {
  simulate(only: [], () => if has_background {
    blink.run_threads(threads, work)
  } else {
    cores.each(threads, work)
  })
}

// Adds one writer's share of the keys that aren't stable, and removes them again.
fn churn(index: Index, writer: Int, seed: sim.Seed) {
  var own = numbers_where(n => n % 2 == writer and not is_stable(n)), rng = random.new(seed)
  rng.shuffle(edit own)
  for n in own {
    expect index.insert(key_of(n), n) and index.get(key_of(n)) == n
  }

  rng.shuffle(edit own)
  for n in own {
    expect index.remove(key_of(n)) == n and index.get(key_of(n)) is none
  }
}

// Runs `observe` beside two writers whose churn splits and merges nodes on every level.
fn beside_churn(seed: sim.Seed, observe: concurrent fn(Index)) {
  index = Index.new(4)
  for n in numbers_where(is_stable) { index.put(key_of(n), n) }
  race(3, seed % 2 == 0, thread => if thread == 2 {
    observe(index)
  } else {
    churn(index, thread, seed)
  })

  expect_settled(index)
  expect values(index.scan()) == numbers_where(is_stable)
}

test "a key that's present throughout a search is found" (seed: sim.Seed) {
  beside_churn(
    seed,
    index => for _ in 0..20 {
      for n in numbers_where(is_stable) { expect index.get(key_of(n)) == n }
    },
  )
}

test "a scan's keys strictly increase, and it misses none that stayed" (seed: sim.Seed) {
  beside_churn(
    seed,
    index => for round in 0..20 {
      var seen = List<Int>(), rows = index.scan(key_of(3), key_of(40))
      while rows.advance() {
        expect rows.key() == key_of(rows.value()).bytes
        expect 3 <= rows.value() < 40 and seen.all(earlier => earlier < rows.value())
        seen.push(rows.value())
        if round % 2 == 1 and seen.size % 3 == 0 {
          rows = index.scan(rows.resume_key(), key_of(40))
        }
      }

      expect seen.filter(is_stable) == [5, 17, 29]
    },
  )
}

test "a backward scan's keys strictly decrease, and it misses none that stayed" (seed: sim.Seed) {
  beside_churn(
    seed,
    index => for round in 0..20 {
      var seen = List<Int>(), rows = index.scan_backward(key_of(3), key_of(45))
      while rows.advance() {
        expect rows.key() == key_of(rows.value()).bytes
        expect 3 <= rows.value() < 45 and seen.all(earlier => earlier > rows.value())
        seen.push(rows.value())
        if round % 2 == 1 and seen.size % 3 == 0 {
          rows = index.scan_backward(key_of(3), rows.resume_point())
        }
      }

      expect seen.filter(is_stable) == [41, 29, 17, 5]
    },
  )
}

test "a scan that keeps turning passes over no key that stayed" (seed: sim.Seed) {
  beside_churn(seed, index => {
    var rows = index.scan(key_of(3), key_of(45)), rng = random.new(seed), at = 2
    for _ in 0..200 {
      // The numbers just outside the range stand for its two ends.
      next = if rows.advance() { rows.value() } else if rows.is_backward { 2 } else { 45 }
      (low, high) = if rows.is_backward { (next, at) } else { (at, next) }
      expect low < high and numbers_where(n => low < n < high and is_stable(n)) == []
      expect rows.is_at_entry() == (3 <= next < 45)
      at = next
      if not rows.is_at_entry() or rng.below(5) == 0 { rows.turn() }
    }
  })
}

test "a skip never stops short, and passes over no key that stayed" (seed: sim.Seed) {
  beside_churn(seed, index => {
    var rows = index.scan(key_of(3), key_of(45)), rng = random.new(seed), at = 2
    for _ in 0..200 {
      // Some of the targets are behind the scan, or outside its range.
      distance = rng.below(20) - 3
      target = max(if rows.is_backward { at - distance } else { at + distance }, 0)
      has_found = rows.skip_to(key_of(target))
      next = if has_found { rows.value() } else if rows.is_backward { 2 } else { 45 }
      (low, high) = if rows.is_backward {
        (next, min(at, target + 1))
      } else {
        (max(at, target - 1), next)
      }

      expect numbers_where(n => low < n < high and is_stable(n)) == []
      if has_found {
        expect low < high and 3 <= next < 45 and rows.key() == key_of(next).bytes
      }

      at = next
      if not has_found or rng.below(8) == 0 { rows.turn() }
    }
  })
}

test "a lookup passes over no key that stayed" (seed: sim.Seed) {
  beside_churn(
    seed,
    index => for _ in 0..3 {
      for n in 0..key_count {
        found = index.at_or_below(key_of(n))
        nearest = found?.value else -1
        expect nearest <= n
          and numbers_where(other => nearest < other <= n and is_stable(other)) == []
        if found is some(entry) { expect entry.key == key_of(nearest).bytes }
      }
    },
  )
}

test "the checker accepts the tree at any moment" (seed: sim.Seed) {
  beside_churn(
    seed,
    index => for _ in 0..60 {
      expect index.check().keys >= 4
      for n in numbers_where(is_stable) { _ = index.get(key_of(n)) }
    },
  )
}

type Number = Int where 0 <= it < 8
type Request = get(Number) | insert(Number, u8) | put(Number, u8) | remove(Number)
type Script = List<Request> where it.size <= 8

// An insert answers 1 if it added the key.
data Answer { value: Int? }

fn perform(index: Index, request: Request) -> Answer {
  Answer {
    value: match request {
      :get(n) => index.get(key_of(n))
      :insert(n, value) => Int(index.insert(key_of(n), value))
      :put(n, value) => index.put(key_of(n), value)
      :remove(n) => index.remove(key_of(n))
    },
  }
}

fn perform_on_model(edit model: Map<Int, Int>, request: Request) -> Answer {
  Answer {
    value: match request {
      :get(n) => model.get(n)
      :insert(n, value) => {
        was_absent = not model.has(n)
        if was_absent { model[n] = value }
        Int(was_absent)
      }
      :put(n, value) => {
        before = copy model.get(n)
        model[n] = value
        before
      }
      :remove(n) => model.swap_remove(n)
    },
  }
}

test "calls on the same keys act as if they came one at a time" (scripts: [Script; 3]) {
  index = Index.new(4)
  start = Map.of_pairs([(1, 0), (3, 0), (4, 0), (6, 0)])
  for n, value in start { index.put(key_of(n), value) }

  calls = concurrency_check.merge(simulate(only: [], () => cores.map(scripts, script => {
    script.map(
      request => concurrency_check.call(request, Timing {}, asked => perform(index, asked))
    )
  })))

  violation = concurrency_check.find_violation(start, calls, (edit model, call) => {
    call.result == perform_on_model(edit model, call.request)
  })

  expect violation is none
  expect index.check() succeeds
}

// Nodes only have buckets from 16 entries on, and a scan only copies a leaf a part at a time if it
// has over 48 entries and 8 KB of tails.
const large_capacity = 80
const large_key_count = 400

fn large_key(n: Int, has_tails: Bool) -> Text {
  "key{n.zero_pad(3)}{if has_tails { "/name".repeat(50 + n % 3) } else { "" }}"
}

// The stable keys are in runs, so that some leaves stay nearly full while others empty.
fn is_large_stable(n: Int) -> Bool { n % 200 < 70 and n % 10 != 0 }

test "searches and scans are right beside splits and merges of large nodes" (
  seed: sim.Seed,
  has_tails: Bool,
) {
  set_time_limit(120s)
  index = Index.new(large_capacity)
  numbers = up_to(large_key_count)
  keys = numbers.map(n => large_key(n, has_tails))
  stable = numbers.filter(is_large_stable)
  for n in stable { index.put(keys[n], n) }

  // The first scan has begun, so with tails it's sure to be partway through a leaf that changes.
  var begun = index.scan()
  expect begun.advance() and (Nodes.copy_rows returned :done(:by_key)) == has_tails

  race(5, seed % 2 == 0, thread => match thread {
    0 | 1 => {
      var own = numbers.filter(n => n % 2 == thread and not is_large_stable(n))
      var rng = random.new(seed)
      rng.shuffle(edit own)
      for n in own { expect index.insert(keys[n], n) }
      for n in own.sorted() { expect index.remove(keys[n]) == n }
    }
    2 => for _ in 0..5 {
      for n in stable { expect index.get(keys[n]) == n }
      expect index.check().keys >= stable.size

      var forward = index.scan(), backward = index.scan_backward()
      for at in 0..stable.size by 11 {
        (low, high) = (stable[at], stable[stable.size - 1 - at])
        expect forward.skip_to(keys[low]) and forward.value() == low
        expect backward.skip_to(keys[high]) and backward.value() == high
      }
    }
    3 => for _ in 0..3 {
      var seen = List<Int>(), rows = index.scan_backward()
      while rows.advance() {
        n = rows.value()
        expect rows.key() == keys[n].bytes and n < (seen.last() else large_key_count)
        seen.push(n)
        if is_large_stable(n) { expect index.at_or_below(keys[n])?.value == n }
      }

      expect seen.filter(is_large_stable) == stable.reversed()
    }
    else => for round in 0..5 {
      var seen = List<Int>(), rows = index.scan()
      if round == 0 { (seen, rows) = ([begun.value()], copy begun) }
      while rows.advance() {
        n = rows.value()
        expect rows.key() == keys[n].bytes and (seen.last() else -1) < n
        seen.push(n)

        // This takes locks, so that the writers get turns in the middle of the scan.
        if is_large_stable(n) { expect index.get(keys[n]) == n }
      }

      expect seen.filter(is_large_stable) == stable
    }
  })

  expect Nodes.split called and Nodes.absorb called
  expect values(index.scan()) == stable
}

test "a merge that races with inserts into its leaves only goes ahead if they still fit" {
  index = Index.new(4)
  for n in [0, 10, 20, 30, 40] { index.put(key_of(n), n) }
  index.remove(key_of(20))
  expect index.check().leaves == 2

  // The removal leaves one key beside two, which would merge, but not beside four.
  head_start = each(0..6)
  race(2, false, thread => if thread == 0 {
    index.remove(key_of(10))
  } else {
    for _ in 0..head_start { _ = index.get("") }
    for n in [31, 32] { index.put(key_of(n), n) }
  })

  // No insert comes between a merge and the two looks at its nodes that it went by.
  for merge in Nodes.absorb.calls {
    looks = Nodes.outline.calls.map(call => call.start_index).filter(at => at < merge.start_index)
    expect not Nodes.store.calls.any(
      call => looks[looks.size - 2] < call.start_index < merge.start_index
    )
  }

  expect index.check().keys == 5
  expect values(index.scan()) == [0, 30, 31, 32, 40]
}
