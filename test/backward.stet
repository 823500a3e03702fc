// Reads backward and skips with real threads, while others add and remove whole runs of keys.

import blink { Index }
import cores
import random
import ../harness/rules { insist }

const keys = 2000
const writers = 3
const readers = 3
const runs = 4000

fn key_of(n: Int) -> Text { n.zero_pad(4) }

fn stays(n: Int) -> Bool { n % 10 == 0 }

fn write(index: Index, writer: Int) {
  var rng = random.new(writer)
  for _ in 0..runs {
    // Every other run is around the key that's looked up.
    first = if rng.below(2) == 0 { 1180 + rng.below(60) } else { rng.below(keys) }
    run = List.filled_by(rng.below(100), n => first + n).filter(n => n < keys and not stays(n))
    for n in run { index.put(key_of(n), n) }
    for n in run { index.remove(key_of(n)) }
  }
}

fn scan_in_pages(index: Index, page_size: Int) {
  var rows = index.scan_backward(), last = keys, count = 0, stayed = 0
  while rows.advance() {
    insist(rows.value() < last and rows.key() == key_of(rows.value()).bytes, "the keys decrease")
    last = rows.value()
    stayed += Int(stays(last))
    count += 1
    if count % page_size == 0 { rows = index.scan_backward(end: rows.resume_point()) }
  }

  insist(stayed == 200, "a backward scan misses no key that stayed")
}

fn skip_both_ways(index: Index) {
  var forward = index.scan(), backward = index.scan_backward()
  for n in 70..=1960 by 70 {
    (low, high) = (key_of(n), key_of(2030 - n))
    insist(forward.skip_to(low) and forward.key() == low.bytes, "a skip finds a key that stayed")
    insist(backward.skip_to(high) and backward.key() == high.bytes, "so does a skip backward")
  }
}

fn read(index: Index, reader: Int) {
  match reader {
    0 => {
      scan_in_pages(index, Int.max_value())
      scan_in_pages(index, 7)
      _ = index.check()
    }
    1 => for _ in 0..20 { skip_both_ways(index) }
    else => for _ in 0..1000 {
      entry = index.at_or_below("1234") else panic("broken: a lookup finds a key that stayed")
      insist(1230 <= entry.value <= 1234, "a lookup passes over no key that stayed")
      insist(entry.key == key_of(entry.value).bytes, "a lookup's key has its own value")
    }
  }
}

// Each writer leaves its mark in `done`, and the readers go on until all have.
fn work(index: Index, done: Index, thread: Int) {
  if thread < writers {
    write(index, thread)
    done.put("{thread}", 0)
  } else {
    while done.scan().count() < writers { read(index, thread - writers) }
  }
}

fn main() {
  for has_background in [true, false] {
    with blink.Store = blink.new_store() {
      (index, done) = (Index.new(4), Index.new())
      for n in 0..keys by 10 { index.put(key_of(n), n) }
      if has_background {
        blink.run_threads(writers + readers, thread => work(index, done, thread))
      } else {
        cores.each(writers + readers, thread => work(index, done, thread))
      }

      insist(index.check().keys == 200, "only the keys that stay are left")
    }
  }
}
