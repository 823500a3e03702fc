// Times short skips beside stepping and comparing keys, with keys of many shapes.

import blink { Index }
import ../harness/joins { Join, Target }
import ../harness/orders { order_key }
import ../harness/rules { insist }
import ../harness/timing { time }

// Neighbors differ in their heads, in their tails or only in their sizes, in runs of many lengths.
table Shape             | count: Int {
  archived_orders       | 200_000
  few_archived_orders   | 200_000
  three_archived_orders | 20_000
  shops                 | 200_000
  orders                | 20_000
  uneven_orders         | 20_000
  numbers               | 20_000
  hashes                | 20_000
  hashed_folders        | 20_000
  paths                 | 20_000
  long_paths            | 20_000
  zeros                 | 20_000
  prefixes              | 20_000
}

fn Shape.key(self, n: Int) -> Text {
  match self {
    :archived_orders => archived_key(n / 400, n % 400)
    :few_archived_orders => archived_key(n / 40, n % 40)
    :three_archived_orders => archived_key(n / 3, n % 3)
    :shops => "https://shop{100 + n / 300}.example.com/catalog/products/item-{100 + n % 300}"
    :orders => order_key(n / 400, n % 400)
    :uneven_orders => "{order_key(0, n)}{["", "/a", "/name"][n % 3]}"
    :numbers => "{n}"
    :hashes => "{hash(n)}-{hash(n + 1)}"
    :hashed_folders => "{hash(n / 100)}/{n % 100}"
    :paths => "/usr/{n / 5000}/{"lib/".repeat(n / 500 % 7)}pkg{n / 50}/src/{n % 50}.rs"
    :long_paths => "{n / 100}/{"d".repeat(200)}/{n % 100}"
    :zeros => "{n / 20}/{"\0".repeat(n % 20)}"
    :prefixes => "{n / 30}/{"ab".repeat(n % 30)}"
  }
}

fn hash(n: Int) -> Text { (u64(n) *% 0x9e37_79b9_7f4a_7c15).hex(16) }

fn archived_key(tenant: Int, order: Int) -> Text {
  "tenant/{1000 + tenant}/region/eu-west/archived/orders/{1_000_000_000 + order}"
}

// Returns the time of the skips as a multiple of that of the steps. The two take turns, and the
// middle one of many short rounds counts, since other work on the machine slows some of each.
fn ratio_of(join: Join) -> F64 {
  ratios = List.filled_by(101, _ => {
    time(() => join.by_skips()).float_seconds() / time(() => join.by_steps()).float_seconds()
  })

  ratios.sorted_by(ratio => ratio)[ratios.size / 2]
}

// Returns whether the skips were quick enough.
fn Shape.race(self) -> Bool {
  index = Index.new()
  keys = List.filled_by(@count, n => @key(n)).sorted()
  for n, key in keys { index.put(key, n) }

  var is_quick = true, line = @name.pad_end(22)
  for is_backward in [false, true] {
    for distance in [1, 2, 3, 5, 10] {
      targets = List.filled_by(10_000 / distance, n => {
        passed = (n + 1) * distance - 1
        at = if is_backward { @count - 1 - passed } else { passed }
        Target { key: keys[at], value: at, next_key: keys.get(at + 1) }
      })

      // The limits are about a quarter over the promise, to allow for the machine.
      ratio = ratio_of(Join { index, is_backward, targets })
      if ratio > (if distance == 1 { 2.5 } else { 1.85 }) { is_quick = false }
      line.add(" {ratio.to_fixed(2)}")
    }
  }

  Console.print(line)
  is_quick
}

fn main() {
  Console.print("skips over 1, 2, 3, 5 and 10 entries, forward and then backward")
  slow = Shape.all.count(shape => with blink.Store = blink.new_store() { not shape.race() })
  insist(slow == 0, "a short skip costs about what stepping does")
}
