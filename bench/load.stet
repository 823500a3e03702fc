// Times the work of a busy database's indexes, which are filled, used, scanned and purged.
//
// Usage: load THREADS [KEYS [STYLE…]]

import blink { Index }
import random

// What an index's keys look like. Each is made from a row's number.
table Style | is_in_load: Bool {
  row_id    | true
  hash      | true
  tenant    | true

  // These are only timed on request, to see what unusual keys cost.
  falling   | false
  ragged    | false
  long      | false
}

const tenants = 1000
const padding = "/var/lib/a/long/folder".repeat(10)

fn scatter(row: Int) -> u64 {
  mixed = u64(row) *% 0x9e37_79b9_7f4a_7c15
  (mixed ^ (mixed >> 32)) *% 0xd6e8_feb8_6659_fd93
}

fn write_key(edit key: List<u8>, style: Style, row: Int) {
  key.clear()
  match style {
    :row_id => key.put_be64(u64(row))
    :hash => key.put_be64(scatter(row))
    :tenant => {
      key.extend("tenant/")
      key.extend_number(1000 + row * 617 % tenants, 10)
      key.extend("/orders/")
      key.extend_number(1_000_000_000 + row / tenants, 10)
    }
    :falling => key.put_be64(~u64(row))
    :ragged => {
      key.extend("customers/")
      key.extend_number(Int(scatter(row) >> 16), 10)
      key.extend(padding[..row % 23])
    }
    :long => {
      key.extend(padding[..100 + row % 7 * 20])
      key.put_be64(scatter(row))
      key.extend(padding)
    }
  }
}

data Table { style: Style, index: Index }

type Load { tables: List<Table>, keys: Int, threads: Int }

// The threads take turns through the rows, and make the call for each of a row's keys.
fn Load.each_key(self, thread: Int, rows: Int, call: fn(Index, [u8], Int)) {
  var key = List<u8>()
  for row in thread..rows by @threads {
    for table in @tables {
      write_key(edit key, table.style, row)
      call(table.index, key, row)
    }
  }
}

fn Load.fill(self, thread: Int) {
  @each_key(thread, @keys, (index, key, row) => {
    if not index.insert(key, row) { panic("row {row} was already there") }
  })
}

// Gives each index two calls for each of its keys. Returns a sum of the answers.
fn Load.mix(self, thread: Int) -> Int {
  var rng = random.new(thread), key = List<u8>(), sum = 0
  var next_rows = List.filled(@tables.size, @keys + thread)
  for call in thread..2 * @keys by @threads {
    for number, table in @tables {
      percent = rng.below(100)
      var row = rng.below(@keys)
      if percent < 30 {
        row = row / 1000 * 1000 + min(row / 1000 % 1000, (@keys - 1) % 1000)
      } else if 60 <= percent < 75 {
        row = next_rows[number]
        next_rows[number] += @threads
      }

      write_key(edit key, table.style, row)
      sum += match percent {
        0..=59 => table.index.get(key) else 0
        60..=74 => Int(table.index.insert(key, row))
        75..=84 => table.index.put(key, @keys + call) else 0
        85..=94 => table.index.remove(key) else 0
        else => read_pages(table.index, key, 20 + rng.below(81), rng.below(4) == 0)
      }
    }
  }

  sum
}

fn read_pages(index: Index, start: [u8], page_size: Int, has_second_page: Bool) -> Int {
  var rows = index.scan(start)
  sum = read_rows(edit rows, page_size)
  if not has_second_page { return sum }
  rows = index.scan(rows.resume_key())
  sum + read_rows(edit rows, page_size)
}

fn read_rows(edit rows: blink.Scan, most: Int) -> Int {
  var sum = 0
  for _ in 0..most {
    if not rows.advance() { break }
    sum += rows.value() + (rows.key().last() else 0)
  }

  sum
}

fn Load.scan(self, thread: Int) -> Int {
  var sum = 0
  for number in thread..@tables.size by @threads {
    var rows = @tables[number].index.scan()
    sum += read_rows(edit rows, Int.max_value())
  }

  sum
}

// The mixed calls added about three rows for every ten that there were.
fn Load.purge(self, thread: Int) {
  @each_key(thread, @keys * 13 / 10 * 9 / 10, (index, key, _) => { index.remove(key) })
}

// The answers only repeat from run to run if there's one thread, so only then are they printed.
fn Load.time(self, phase: Str, work: concurrent fn(Int) -> Int) {
  start = Clock.monotonic()
  blink.run_threads(@threads, thread => {
    sum = work(thread)
    if @threads == 1 or sum < 0 { Console.print("{phase} answered {sum}") }
  })

  Log.line("{phase} took {(Clock.monotonic() - start).ms()} ms")
}

fn run(styles: [Style], keys: Int, threads: Int) {
  with blink.Store = blink.new_store() {
    load = Load { tables: styles.map(style => Table { style, index: Index.new() }), keys, threads }
    load.time("fill", thread => {
      load.fill(thread)
      0
    })

    load.time("mix", thread => load.mix(thread))
    load.time("scan", thread => load.scan(thread))
    load.time("purge", thread => {
      load.purge(thread)
      0
    })

    for table in load.tables {
      Console.print("{table.index.check().keys} {table.style.name} keys are left")
    }
  }
}

fn main() -> u8 {
  args = Env.args()
  threads = args.first()?.to_int() else 0
  keys = if args.get(1) is some(arg) { arg.to_int() else 0 } else { 5_000_000 }
  names = args[min(2, args.size)..]
  named = names.filter_map(name => Style.from_name(name))
  if not (1 <= threads <= 255) or keys < 1 or named.size < names.size {
    Log.line("usage: load THREADS [KEYS [STYLE…]]")
    return 2
  }

  run(
    if named.is_empty() { Style.all.filter(style => style.is_in_load) } else { named },
    keys,
    threads,
  )
  0
}
