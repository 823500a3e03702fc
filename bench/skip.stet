// Times a skip beside stepping to its key and beside a new scan, among the orders of ten tenants.

import blink { Index }
import ../harness/joins { Join, Target }
import ../harness/orders { order_key, tenants }
import ../harness/timing { time_each }

const most_skips = 20_000

data Trial { name: Text, orders: Int, capacity: blink.Capacity = 500, endings: List<Text> = [""] }

fn Trial.key(self, n: Int) -> Text {
  "{order_key(n / @orders, n % @orders)}{@endings[n % @endings.size]}"
}

// The three take turns, and the best round of each counts, since a machine's speed drifts.
fn Trial.compare(self, index: Index, is_backward: Bool, distance: Int) {
  total = tenants * @orders
  targets = List.filled_by(min(total / distance, most_skips), n => {
    passed = (n + 1) * distance - 1
    at = if is_backward { total - 1 - passed } else { passed }
    Target { key: @key(at), value: at % @orders, next_key: @key(at + 1) }
  })

  // The clock is too coarse to time only a few calls.
  if targets.size < 20 { return }
  stepped = Join { index, is_backward, targets: targets.first_items(200_000 / distance) }
  join = Join { index, is_backward, targets }
  var best = [F64.infinity(); 3]
  for _ in 0..15 {
    best[0] = min(best[0], time_each(join.targets.size, () => join.by_skips()))
    best[1] = min(best[1], time_each(stepped.targets.size, () => stepped.by_steps()))
    best[2] = min(best[2], time_each(join.targets.size, () => join.by_new_scans()))
  }

  work = "{join.direction()} by {distance}"
  columns = best.map(took => took.to_fixed(0)) + [(best[0] / min(best[1], best[2])).to_fixed(2)]
  Console.print("  {work.pad_end(28)}{columns.map(text => text.pad_start(12)).join("")}")
}

fn Trial.run(self) {
  Console.print(@name)
  index = Index.new(@capacity)
  for order in 0..@orders {
    for tenant in 0..tenants { index.put(@key(tenant * @orders + order), order) }
  }

  for is_backward in [false, true] {
    for distance in [1, 2, 5, 10, 50, 500, 5000] { @compare(index, is_backward, distance) }
  }
}

fn main() {
  Console.print("{"nanoseconds".pad_end(30)}        skip       steps    new scan   to better")
  for trial in [
    Trial { name: "5,000,000 keys", orders: 500_000 },
    Trial { name: "200,000 keys of uneven size", orders: 20_000, endings: ["", "/a", "/name"] },
    Trial { name: "200,000 keys of 230 bytes", orders: 20_000, endings: ["/name".repeat(40)] },
    Trial { name: "200,000 keys in nodes of 4", orders: 20_000, capacity: 4 },
    Trial { name: "10,000 keys in nodes of 4", orders: 1000, capacity: 4 },
  ] {
    with blink.Store = blink.new_store() { trial.run() }
  }
}
