// Real threads that add and remove whole runs of keys, for a script's readers to run beside.

import blink { Index }
import cores
import random
import ./rules { insist }

pub const keys = 2000
const writers = 3
const readers = 3
const runs = 4000

// Each key's value is its number.
pub fn key_of(n: Int) -> Text { n.zero_pad(4) }

pub fn stays(n: Int) -> Bool { n % 10 == 0 }

// Has each of three readers call `read` with its number until the writers are done. That's tried
// with the background thread, and then without it.
pub fn beside_writers<E: Copy>(read: concurrent fn(Index, Int) fails E) {
  for has_background in [true, false] {
    (index, done) = (Index.new(4), Index.new())
    for n in 0..keys by 10 { index.put(key_of(n), n) }
    if has_background {
      blink.run_threads(writers + readers, thread => work(index, done, thread, read))
    } else {
      cores.each(writers + readers, thread => work(index, done, thread, read))
    }

    insist(index.check().keys == 200, "only the keys that stay are left")
  }
}

// Each writer leaves its mark in `done`, and the readers go on until all have.
fn work<E>(index: Index, done: Index, thread: Int, read: concurrent fn(Index, Int) fails E) {
  if thread < writers {
    write(index, thread)
    done.put("{thread}", 0)
  } else {
    while done.scan().count() < writers { read(index, thread - writers) }
  }
}

fn write(index: Index, writer: Int) {
  var rng = random.new(writer)
  for _ in 0..runs {
    // Every other run is around the key that test/lookup.stet asks for.
    first = if rng.below(2) == 0 { 1180 + rng.below(60) } else { rng.below(keys) }
    run = List.filled_by(rng.below(100), n => first + n).filter(n => n < keys and not stays(n))
    for n in run { index.put(key_of(n), n) }
    for n in run { index.remove(key_of(n)) }
  }
}
