// Times a skip beside stepping to its key and beside a new scan, among the orders of ten tenants.

import blink { Index, Scan }

const tenants = 10
const most_skips = 20_000

data Trial { name: Text, orders: Int, capacity: blink.Capacity = 500, endings: List<Text> = [""] }

fn Trial.key(self, n: Int) -> Text {
  "tenant/{1000 + n / @orders}/orders/{1_000_000_000 + n % @orders}{@endings[n % @endings.size]}"
}

fn open(index: Index, is_backward: Bool) -> Scan {
  if is_backward { index.scan_backward() } else { index.scan() }
}

// These three go to each of the keys in turn, and return the sum of their values.
fn by_skips(index: Index, is_backward: Bool, keys: [Text]) -> Int {
  var rows = open(index, is_backward)
  var sum = 0
  for key in keys {
    if rows.skip_to(key) { sum += rows.value() }
  }

  sum
}

fn by_steps(index: Index, is_backward: Bool, keys: [Text]) -> Int {
  var rows = open(index, is_backward)
  var sum = 0
  for key in keys {
    while rows.advance() {
      if not (if is_backward { key.bytes.less(rows.key()) } else { rows.key().less(key) }) {
        sum += rows.value()
        break
      }
    }
  }

  sum
}

// A backward scan stops one entry further on, which spares it the making of an end.
fn by_new_scans(index: Index, is_backward: Bool, keys: [Text]) -> Int {
  var sum = 0
  for key in keys {
    var rows = if is_backward { index.scan_backward(end: key) } else { index.scan(key) }
    if rows.advance() { sum += rows.value() }
  }

  sum
}

// Returns the nanoseconds that it took to reach each key.
fn time(keys: [Text], reach: fn([Text]) -> Int) -> F64 {
  start = Clock.monotonic()
  if reach(keys) < 0 { panic("no value is negative") }
  (Clock.monotonic() - start).float_seconds() * 1e9 / F64(keys.size)
}

// The three take turns, and the best round of each counts, since a machine's speed drifts.
fn Trial.compare(self, index: Index, is_backward: Bool, distance: Int) {
  total = tenants * @orders
  keys = List.filled_by(min(total / distance, most_skips), n => {
    passed = (n + 1) * distance - 1
    @key(if is_backward { total - 1 - passed } else { passed })
  })

  // The clock is too coarse to time only a few calls.
  if keys.size < 20 { return }
  stepped = keys.first_items(200_000 / distance)
  var best = [F64.infinity(); 3]
  for _ in 0..15 {
    best[0] = min(best[0], time(keys, some_keys => by_skips(index, is_backward, some_keys)))
    best[1] = min(best[1], time(stepped, some_keys => by_steps(index, is_backward, some_keys)))
    best[2] = min(best[2], time(keys, some_keys => by_new_scans(index, is_backward, some_keys)))
  }

  work = "{if is_backward { "backward" } else { "forward" }} by {distance}"
  columns = best.map(took => took.to_fixed(0)) + [(best[0] / min(best[1], best[2])).to_fixed(2)]
  Console.print("  {work.pad_end(28)}{columns.map(text => text.pad_start(12)).join("")}")
}

fn Trial.run(self) {
  Console.print(@name)
  index = Index.new(@capacity)
  for order in 0..@orders {
    for tenant in 0..tenants { index.put(@key(tenant * @orders + order), order) }
  }

  for is_backward in [false, true] {
    for distance in [1, 2, 5, 10, 50, 500, 5000] { @compare(index, is_backward, distance) }
  }
}

fn main() {
  Console.print("{"nanoseconds".pad_end(30)}        skip       steps    new scan   to better")
  for trial in [
    Trial { name: "5,000,000 keys", orders: 500_000 },
    Trial { name: "200,000 keys of uneven size", orders: 20_000, endings: ["", "/a", "/name"] },
    Trial { name: "200,000 keys of 230 bytes", orders: 20_000, endings: ["/name".repeat(40)] },
    Trial { name: "200,000 keys in nodes of 4", orders: 20_000, capacity: 4 },
    Trial { name: "10,000 keys in nodes of 4", orders: 1000, capacity: 4 },
  ] {
    with blink.Store = blink.new_store() { trial.run() }
  }
}
