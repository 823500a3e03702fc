// Skips through one tenant's orders among five million, and times that beside the other two ways.

import blink { Index }
import ../harness/joins { Join, Target }
import ../harness/orders { order_key, tenants }
import ../harness/rules { insist }
import ../harness/timing { time }

const orders_each = 500_000

fn join_of(index: Index, is_backward: Bool, distance: Int) -> Join {
  targets = List.filled_by(orders_each / distance, n => {
    order = if is_backward { orders_each - 1 - n * distance } else { n * distance }
    Target { key: order_key(3, order), value: order, next_key: order_key(3, order + 1) }
  })

  Join { index, is_backward, targets, start: "tenant/1003/", end: "tenant/1004/" }
}

// The best of many short rounds is one that nothing else on the machine interrupted.
fn race(join: Join, other_way: Str, other: fn()) {
  var skips = 1h, others = 1h
  for _ in 0..200 {
    skips = min(skips, time(() => join.by_skips()))
    others = min(others, time(other))
  }

  count = join.targets.size
  Console.print("{count} skips {join.direction()} take {skips}, and {other_way} {others}")
  insist(skips <= others * 3 / 2, "skips take at most about as long as {other_way}")
}

fn main() {
  with blink.Store = blink.new_store() {
    index = Index.new()
    for order in 0..orders_each {
      for tenant in 0..tenants { index.put(order_key(tenant, order), order) }
    }

    for is_backward in [false, true] {
      far = join_of(index, is_backward, 5000)
      race(far, "new scans", () => far.by_new_scans())
      near = join_of(index, is_backward, 5)
      race(near, "steps", () => near.by_steps())
    }
  }
}
