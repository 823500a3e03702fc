// Three connections fill one index at once, and then drop most of it. What's left is read back a
// page at a time.

import blink { Index }

const connections = 3
const orders = 30_000

// Keys sort as bytes, so the numbers in them are padded.
fn order_key(order: Int) -> Text { "order/{order.zero_pad(5)}" }

// Calls `work` for each order, on several threads, with the background thread beside them.
fn for_each_order(work: concurrent fn(Int)) {
  blink.run_threads(connections, thread => {
    for order in thread..orders by connections { work(order) }
  })
}

// Prints up to four orders, and returns where the next page starts, unless this was the last.
fn print_page(index: Index, start: [u8]) -> List<u8>? {
  var rows = index.scan(start, "order0"), page = List<Text>()  // "0" is the byte after "/".
  while page.size < 4 and rows.advance() { page.push(rows.key().utf8_lossy()) }
  if not page.is_empty() { Console.print(page.join(" ")) }
  if page.size == 4 { rows.resume_key() } else { none }
}

fn main() {
  with blink.Store = blink.new_store() {
    index = Index.new()
    for_each_order(order => index.put(order_key(order), 10 * order))
    Console.print("{index.check().keys} orders")
    if index.get("order/00042") is some(row) { Console.print("order 42 is in row {row}") }

    for_each_order(order => if order % 3000 != 0 { index.remove(order_key(order)) })
    shape = index.check()
    Console.print("{shape.keys} orders are left, in {shape.leaves.with_noun("leaf", "leaves")}")

    var start = List<u8>()
    loop { start = print_page(index, start) else break }
  }
}
