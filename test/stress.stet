// Runs real threads against one index, to try the real locks. A deadlock would hang it.

import blink { Index }
import random
import tasks
import ../harness/rules { insist }

const writers = 3
const readers = 2

// The writers each own every third key, apart from the stable ones, which nobody removes.
const stable_gap = 50

data Trial {
  capacity: blink.Capacity,
  keys: Int,
  padding: Text = "",
  ending: Text = "",
  rounds: Int,
}

fn Trial.key(self, n: Int) -> List<u8> {
  concat([@padding, n.zero_pad(8), @ending.bytes.first_items(n % 50)])
}

fn Trial.write(self, index: Index, writer: Int) {
  var own = List.filled_by(@keys, n => n).filter(n => n % writers == writer and n % stable_gap != 0)
  var rng = random.new(writer)
  for round in 0..@rounds {
    if round % 2 == 0 { rng.shuffle(edit own) } else { own.sort() }
    for n in own {
      insist(index.insert(@key(n), n), "a key that was removed stays away")
    }

    for n in own {
      insist(index.remove(@key(n)) == n, "a key that was inserted stays")
    }
  }
}

fn Trial.read(self, index: Index) {
  for n in 0..@keys by stable_gap {
    insist(index.get(@key(n)) == n, "a search finds a stable key")
    insist(index.at_or_below(@key(n) + [0])?.value == n, "a lookup finds a stable key")
  }

  var rows = index.scan(), last = -1, stable = 0
  while rows.advance() {
    insist(rows.value() > last and rows.key() == @key(rows.value()), "a scan's keys increase")
    last = rows.value()
    stable += Int(last % stable_gap == 0)
    if last % 97 == 0 { rows = index.scan(rows.resume_key()) }
  }

  insist(stable == @keys.ceil_div(stable_gap), "a scan misses no stable key")

  rows = index.scan()
  rows.turn()
  (last, stable) = (@keys, 0)
  while rows.advance() {
    insist(rows.value() < last and rows.key() == @key(rows.value()), "a turned scan's keys fall")
    last = rows.value()
    stable += Int(last % stable_gap == 0)
    if last % 97 == 0 { rows = index.scan_backward(end: rows.resume_point()) }
  }

  insist(stable == @keys.ceil_div(stable_gap), "a turned scan misses no stable key")

  rows = index.scan()
  for n in 0..@keys by stable_gap {
    insist(rows.skip_to(@key(n)) and rows.value() == n, "a skip finds a stable key")
  }

  rows.turn()
  for n in reverse 1..@keys.ceil_div(stable_gap) {
    lower = (n - 1) * stable_gap
    insist(rows.skip_to(@key(lower)) and rows.value() == lower, "so does a skip backward")
  }
}

fn Trial.run(self) {
  with blink.Store = blink.new_store() {
    index = Index.new(@capacity)
    for n in 0..@keys by stable_gap { index.put(@key(n), n) }

    // Each writer leaves its mark here when it's done, and the readers go on until all have.
    done = Index.new()
    blink.run_threads(writers + readers, thread => {
      if thread < writers {
        @write(index, thread)
        done.put("{thread}", 0)
      } else {
        while done.scan().count() < writers {
          // A server's request runs like this, with memory of its own.
          tasks.isolated(() => @read(index))
          _ = index.check()
        }
      }
    })

    @read(index)
    shape = index.check()
    insist(shape.keys == @keys.ceil_div(stable_gap), "only the stable keys are left")
    insist(shape.unfinished_splits == 0, "the background thread leaves no split unfinished")

    // No two sparse leaves are side by side under one parent.
    most_leaves = 2 * shape.keys / (@capacity / 4 + 1) + shape.branches
    insist(shape.leaves <= most_leaves, "sparse leaves merge")
    Console.print("{shape}")
  }
}

fn run_the_most_workers() {
  with blink.Store = blink.new_store() {
    index = Index.new(4)
    keys = List.filled_by(255, n => n.zero_pad(3))
    blink.run_threads(255, worker => index.put(keys[worker], worker))
    insist(index.scan().map(entry => entry.key.utf8_lossy()) == keys, "every worker runs")
    insist(index.check().unfinished_splits == 0, "the background thread leaves no split unfinished")
  }
}

fn main() {
  run_the_most_workers()
  Trial { capacity: 4, keys: 100, rounds: 2000 }.run()
  Trial { capacity: 5, keys: 5000, rounds: 20 }.run()
  Trial { capacity: 64, keys: 500_000, rounds: 2 }.run()
  Trial { capacity: 500, keys: 500_000, rounds: 2 }.run()
  Trial { capacity: 500, keys: 20_000, ending: "/name".repeat(9), rounds: 4 }.run()
  Trial { capacity: 64, keys: 300, padding: "x".repeat(100_000), rounds: 2 }.run()
}
