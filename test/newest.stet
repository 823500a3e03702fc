// Reads one tenant's newest orders among five million, and times that beside its oldest.

import blink { Index, Scan }
import ../harness/orders { order_key, tenants }
import ../harness/rules { insist }
import ../harness/timing { time }

const orders_each = 500_000

fn at_twentieth(take scan: Scan) -> Scan {
  var rows = take scan
  for _ in 0..20 { insist(rows.advance(), "a tenant has twenty orders") }

  rows
}

fn time_pages(open: fn() -> Scan) -> Duration {
  time(() => for _ in 0..200 { _ = at_twentieth(open()) })
}

fn read_newest(index: Index) {
  (start, end) = ("tenant/1003/", "tenant/1004/")
  newest = index.scan_backward(start, end).first()
  insist(newest?.key.utf8() == "tenant/1003/orders/1000499999", "the newest order comes first")
  twentieth = at_twentieth(index.scan_backward(start, end))
  insist(twentieth.key().utf8() == "tenant/1003/orders/1000499980", "the others follow in order")

  // The best of many short rounds is one that nothing else on the machine interrupted.
  var forward = 1h, backward = 1h
  for _ in 0..500 {
    forward = min(forward, time_pages(() => index.scan(start, end)))
    backward = min(backward, time_pages(() => index.scan_backward(start, end)))
  }

  Console.print("200 pages take {forward} forward and {backward} backward")
  insist(backward <= forward * 2, "reading backward takes at most twice as long")
}

fn main() {
  for takes_turns in [true, false] {
    with blink.Store = blink.new_store() {
      index = Index.new()
      for n in 0..tenants * orders_each {
        (tenant, order) = if takes_turns {
          (n % tenants, n / tenants)
        } else {
          (n / orders_each, n % orders_each)
        }

        index.put(order_key(tenant, order), order)
      }

      read_newest(index)
    }
  }
}
