// Skips through one tenant's orders among five million, and times that beside the other two ways.

import blink { Index, Scan }

const tenants = 10
const orders = 500_000

fn key_of(tenant: Int, order: Int) -> Text {
  "tenant/{1000 + tenant}/orders/{1_000_000_000 + order}"
}

// An order to reach, and the end that gives it first to a backward scan.
data Target { order: Int, key: Text, end: Text }

type Join { index: Index, is_backward: Bool, targets: List<Target> }

fn Join.new(index: Index, is_backward: Bool, distance: Int) -> Join {
  targets = List.filled_by(orders / distance, n => {
    order = if is_backward { orders - 1 - n * distance } else { n * distance }
    Target { order, key: key_of(3, order), end: key_of(3, order + 1) }
  })

  Join { index, is_backward, targets }
}

fn Join.open(self) -> Scan {
  (start, end) = ("tenant/1003/", "tenant/1004/")
  if @is_backward { @index.scan_backward(start, end) } else { @index.scan(start, end) }
}

inline fn insist_at(rows: Scan, target: Target) {
  if not rows.is_at_entry() or rows.value() != target.order {
    panic("broken: the scan is at the order that it was sent to")
  }
}

fn Join.by_skips(self) {
  var rows = @open()
  for target in @targets {
    _ = rows.skip_to(target.key)
    insist_at(rows, target)
  }
}

fn Join.by_steps(self) {
  var rows = @open()
  for target in @targets {
    while rows.advance() and rows.key() != target.key.bytes {}
    insist_at(rows, target)
  }
}

fn Join.by_new_scans(self) {
  for target in @targets {
    var rows = if @is_backward {
      @index.scan_backward("tenant/1003/", target.end)
    } else {
      @index.scan(target.key, "tenant/1004/")
    }

    _ = rows.advance()
    insist_at(rows, target)
  }
}

fn time(work: fn()) -> Duration {
  start = Clock.monotonic()
  work()
  Clock.monotonic() - start
}

// The best of many short rounds is one that nothing else on the machine interrupted.
fn Join.race(self, other_way: Str, other: fn()) {
  var skips = 1h, others = 1h
  for _ in 0..200 {
    skips = min(skips, time(() => @by_skips()))
    others = min(others, time(other))
  }

  direction = if @is_backward { "backward" } else { "forward" }
  Console.print("{@targets.size} skips {direction} take {skips}, and {other_way} {others}")
  if skips > others * 3 / 2 {
    panic("broken: skips take at most about as long as {other_way}")
  }
}

fn main() {
  with blink.Store = blink.new_store() {
    index = Index.new()
    for order in 0..orders {
      for tenant in 0..tenants { index.put(key_of(tenant, order), order) }
    }

    for is_backward in [false, true] {
      far = Join.new(index, is_backward, 5000)
      far.race("new scans", () => far.by_new_scans())
      near = Join.new(index, is_backward, 5)
      near.race("steps", () => near.by_steps())
    }
  }
}
