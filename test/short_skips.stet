// Times short skips beside stepping and comparing keys, with keys of many shapes.

import blink { Index, Scan }

// Neighbors differ in their heads, in their tails or only in their sizes, in runs of many lengths.
table Shape             | count: Int {
  archived_orders       | 200_000
  few_archived_orders   | 200_000
  three_archived_orders | 20_000
  shops                 | 200_000
  orders                | 20_000
  uneven_orders         | 20_000
  numbers               | 20_000
  hashes                | 20_000
  hashed_folders        | 20_000
  paths                 | 20_000
  long_paths            | 20_000
  zeros                 | 20_000
  prefixes              | 20_000
}

fn Shape.key(self, n: Int) -> Text {
  match self {
    :archived_orders => order_key(n / 400, n % 400)
    :few_archived_orders => order_key(n / 40, n % 40)
    :three_archived_orders => order_key(n / 3, n % 3)
    :shops => "https://shop{100 + n / 300}.example.com/catalog/products/item-{100 + n % 300}"
    :orders => "tenant/{1000 + n / 400}/orders/{1_000_000_000 + n % 400}"
    :uneven_orders => "tenant/1000/orders/{1_000_000_000 + n}{["", "/a", "/name"][n % 3]}"
    :numbers => "{n}"
    :hashes => "{hash(n)}-{hash(n + 1)}"
    :hashed_folders => "{hash(n / 100)}/{n % 100}"
    :paths => "/usr/{n / 5000}/{"lib/".repeat(n / 500 % 7)}pkg{n / 50}/src/{n % 50}.rs"
    :long_paths => "{n / 100}/{"d".repeat(200)}/{n % 100}"
    :zeros => "{n / 20}/{"\0".repeat(n % 20)}"
    :prefixes => "{n / 30}/{"ab".repeat(n % 30)}"
  }
}

fn hash(n: Int) -> Text { (u64(n) *% 0x9e37_79b9_7f4a_7c15).hex(16) }

fn order_key(tenant: Int, order: Int) -> Text {
  "tenant/{1000 + tenant}/region/eu-west/archived/orders/{1_000_000_000 + order}"
}

// The keys that a scan has to reach in turn.
type Join { index: Index, is_backward: Bool, targets: List<Text> }

fn Join.open(self) -> Scan {
  if @is_backward { @index.scan_backward() } else { @index.scan() }
}

// These two return the sum of the values that they reached.
fn Join.by_skips(self) -> Int {
  var rows = @open(), sum = 0
  for key in @targets {
    if rows.skip_to(key) { sum += rows.value() }
  }

  sum
}

fn Join.by_steps(self) -> Int {
  var rows = @open(), sum = 0
  for key in @targets {
    while rows.advance() {
      if not (if @is_backward { key.bytes.less(rows.key()) } else { rows.key().less(key) }) {
        sum += rows.value()
        break
      }
    }
  }

  sum
}

// Returns the time of the skips as a multiple of that of the steps. The two take turns, and the
// middle one of many short rounds counts, since other work on the machine slows some of each.
fn Join.ratio(self) -> F64 {
  ratios = List.filled_by(101, _ => {
    start = Clock.monotonic()
    skipped = @by_skips()
    middle = Clock.monotonic()
    if @by_steps() != skipped { panic("broken: skips and steps reach the same entries") }
    (middle - start).float_seconds() / (Clock.monotonic() - middle).float_seconds()
  })

  ratios.sorted_by(ratio => ratio)[ratios.size / 2]
}

// Returns whether the skips were quick enough.
fn Shape.race(self) -> Bool {
  index = Index.new()
  keys = List.filled_by(@count, n => @key(n)).sorted()
  for n, key in keys { index.put(key, n) }

  var is_quick = true, line = @name.pad_end(22)
  for is_backward in [false, true] {
    for distance in [1, 2, 3, 5, 10] {
      targets = List.filled_by(10_000 / distance, n => {
        passed = (n + 1) * distance - 1
        keys[if is_backward { @count - 1 - passed } else { passed }]
      })

      // The limits are about a quarter over the promise, to allow for the machine.
      ratio = Join { index, is_backward, targets }.ratio()
      if ratio > (if distance == 1 { 2.5 } else { 1.85 }) { is_quick = false }
      line.add(" {ratio.to_fixed(2)}")
    }
  }

  Console.print(line)
  is_quick
}

fn main() {
  Console.print("skips over 1, 2, 3, 5 and 10 entries, forward and then backward")
  slow = Shape.all.count(shape => with blink.Store = blink.new_store() { not shape.race() })
  if slow > 0 { panic("broken: a short skip costs about what stepping does") }
}
