// Scans backward and skips with real threads, while others add and remove whole runs of keys.

import blink { Index }
import ../harness/rules { insist }
import ../harness/writers { beside_writers, key_of, keys, stays }

fn scan_in_pages(index: Index, page_size: Int) {
  var rows = index.scan_backward(), last = keys, count = 0, stayed = 0
  while rows.advance() {
    insist(rows.value() < last and rows.key() == key_of(rows.value()).bytes, "the keys decrease")
    last = rows.value()
    stayed += Int(stays(last))
    count += 1
    if count % page_size == 0 { rows = index.scan_backward(end: rows.resume_point()) }
  }

  insist(stayed == 200, "a backward scan misses no key that stayed")
}

fn skip_both_ways(index: Index) {
  var forward = index.scan(), backward = index.scan_backward()
  for n in 70..=1960 by 70 {
    (low, high) = (key_of(n), key_of(2030 - n))
    insist(forward.skip_to(low) and forward.key() == low.bytes, "a skip finds a key that stayed")
    insist(backward.skip_to(high) and backward.key() == high.bytes, "so does a skip backward")
  }
}

fn read(index: Index, reader: Int) {
  if reader == 0 {
    scan_in_pages(index, Int.max_value())
    scan_in_pages(index, 7)
    _ = index.check()
  } else {
    for _ in 0..20 { skip_both_ways(index) }
  }
}

fn main() {
  with blink.Store = blink.new_store() { beside_writers(read) }
}
