// Times reading backward beside reading forward, among the orders of ten tenants.

import blink { Index, Scan }
import random
import ../harness/orders { order_key, tenants }
import ../harness/timing { time_each }

const calls = 100_000

data Trial { name: Text, orders: Int, capacity: blink.Capacity = 500, ending: Text = "" }

fn Trial.key(self, tenant: Int, order: Int) -> Text { "{order_key(tenant, order)}{@ending}" }

fn read(take scan: Scan, most: Int) -> Int {
  var rows = take scan, count = 0, sum = 0
  while count < most and rows.advance() {
    count += 1
    sum += rows.value() + rows.key().size
  }

  sum
}

// Returns the nanoseconds that each call took. A call returns a sum of what it read.
fn time_calls(count: Int, call: fn(Int) -> Int) -> F64 {
  time_each(count, () => {
    for n in 0..count {
      if call(n) < 0 { panic("no value is negative") }
    }
  })
}

// The two take turns, and the best round of each counts, since a machine's speed drifts.
fn compare(work: Str, count: Int, forward: fn(Int) -> Int, backward: fn(Int) -> Int) {
  var best = (F64.infinity(), F64.infinity())
  for _ in 0..7 {
    best = (min(best.0, time_calls(count, forward)), min(best.1, time_calls(count, backward)))
  }

  columns = [best.0.to_fixed(0), best.1.to_fixed(0), (best.1 / best.0).to_fixed(2)]
  Console.print("  {work.pad_end(36)}{columns.map(text => text.pad_start(12)).join("")}")
}

fn compare_pages(work: Str, index: Index, ranges: [(Text, Text)]) {
  compare(
    work,
    ranges.size,
    n => read(index.scan(ranges[n].0, ranges[n].1), 20),
    n => read(index.scan_backward(ranges[n].0, ranges[n].1), 20),
  )
}

fn compare_lookups(work: Str, index: Index, keys: [Text]) {
  compare(
    work,
    keys.size,
    n => index.get(keys[n]) else 0,
    n => index.at_or_below(keys[n])?.value else 0,
  )
}

fn Trial.run(self) {
  Console.print(@name)
  index = Index.new(@capacity)
  for order in 0..@orders {
    for tenant in 0..tenants { index.put(@key(tenant, order), order) }
  }

  var rng = random.new(1)
  keys = List.filled_by(calls, _ => @key(rng.below(tenants), rng.below(@orders)))
  compare_pages("20 of one tenant's", index, List.filled(calls, ("tenant/1003/", "tenant/1004/")))
  compare(
    "20 from anywhere",
    calls,
    n => read(index.scan(keys[n]), 20),
    n => read(index.scan_backward(end: keys[n]), 20),
  )
  compare(
    "every entry",
    1,
    _ => read(index.scan(), Int.max_value()),
    _ => read(index.scan_backward(), Int.max_value()),
  )

  compare_lookups("get and at_or_below, anywhere", index, keys)
  compare_lookups("the same, of one key", index, List.filled(calls, keys[0]))
  for order in 1000..3000 { index.remove(@key(3, order)) }
  compare_lookups("the same, in a wide gap", index, List.filled(calls, @key(3, 2999)))
}

fn main() {
  Console.print("{"nanoseconds".pad_end(38)}     forward    backward       ratio")
  for trial in [
    Trial { name: "5,000,000 keys", orders: 500_000 },
    Trial { name: "200,000 keys of 230 bytes", orders: 20_000, ending: "/name".repeat(40) },
    Trial { name: "200,000 keys in nodes of 4", orders: 20_000, capacity: 4 },
  ] {
    with blink.Store = blink.new_store() { trial.run() }
  }
}
