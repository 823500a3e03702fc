// Reads one tenant's newest orders among five million, and times that beside its oldest.

import blink { Index, Scan }

const tenants = 10
const orders = 500_000

fn key_of(tenant: Int, order: Int) -> Text {
  "tenant/{1000 + tenant}/orders/{1_000_000_000 + order}"
}

fn at_twentieth(take scan: Scan) -> Scan {
  var rows = take scan
  for _ in 0..20 {
    if not rows.advance() { panic("broken: a tenant has twenty orders") }
  }

  rows
}

fn time(open: fn() -> Scan) -> Duration {
  start = Clock.monotonic()
  for _ in 0..200 { _ = at_twentieth(open()) }
  Clock.monotonic() - start
}

fn read_newest(index: Index) {
  (start, end) = ("tenant/1003/", "tenant/1004/")
  var rows = index.scan_backward(start, end)
  if not rows.advance() or rows.key().utf8() != "tenant/1003/orders/1000499999" {
    panic("broken: the newest order comes first")
  }

  if at_twentieth(index.scan_backward(start, end)).key().utf8() != "tenant/1003/orders/1000499980" {
    panic("broken: the twentieth newest order comes twentieth")
  }

  // The best of many short rounds is one that nothing else on the machine interrupted.
  var forward = 1h, backward = 1h
  for _ in 0..500 {
    forward = min(forward, time(() => index.scan(start, end)))
    backward = min(backward, time(() => index.scan_backward(start, end)))
  }

  Console.print("200 pages take {forward} forward and {backward} backward")
  if backward > forward * 2 {
    panic("broken: reading backward takes at most twice as long")
  }
}

fn main() {
  for takes_turns in [true, false] {
    with blink.Store = blink.new_store() {
      index = Index.new()
      for n in 0..tenants * orders {
        (tenant, order) = if takes_turns {
          (n % tenants, n / tenants)
        } else {
          (n / orders, n % orders)
        }

        index.put(key_of(tenant, order), order)
      }

      read_newest(index)
    }
  }
}
