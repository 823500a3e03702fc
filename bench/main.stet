// Times the index beside the plain alternative, a SortedMap behind one lock.
//
// Usage: bench KEYS THREADS

import blink { Index }
import cores
import sorted { SortedMap }

type Work = insert | search | scan | remove
type Style = random | ascending | text

// The most rows that each scan reads.
const scan_rows = 100

type PlainIndex { map: SortedMap<List<u8>, Int> = SortedMap.new() }

locked port Plain = PlainIndex { insert, get, sum_from, remove }

fn PlainIndex.insert(edit self, key: [u8], value: Int) -> Bool { @map.put(key, value) is none }

fn PlainIndex.get(self, key: [u8]) -> Int? { @map.get(key) }

fn PlainIndex.remove(edit self, key: [u8]) -> Int? { @map.remove(key) }

fn PlainIndex.sum_from(self, key: [u8]) -> Int {
  var rows = @map.iter().at_least(key), sum = 0
  for _ in 0..scan_rows { sum += rows.next()?.value else break }
  sum
}

// Returns whether the answer was the expected one.
fn work_on_plain(work: Work, key: [u8], n: Int) -> Bool {
  match work {
    :insert => Plain.insert(key, n)
    :search => Plain.get(key) == n
    :scan => Plain.sum_from(key) >= n
    :remove => Plain.remove(key) == n
  }
}

fn work_on_index(index: Index, work: Work, key: [u8], n: Int) -> Bool {
  match work {
    :insert => index.insert(key, n)
    :search => index.get(key) == n
    :scan => sum_from(index, key) >= n
    :remove => index.remove(key) == n
  }
}

fn sum_from(index: Index, key: [u8]) -> Int {
  var rows = index.scan(key), sum = 0
  for _ in 0..scan_rows {
    if not rows.advance() { break }
    sum += rows.value()
  }

  sum
}

fn write_key(edit key: List<u8>, style: Style, n: Int) {
  scattered = u64(n) *% 0x9e37_79b9_7f4a_7c15
  key.clear()
  match style {
    :random => key.put_be64(scattered)
    :ascending => key.put_be64(u64(n))
    :text => {
      key.extend("customers/")
      key.extend_number(Int(scattered >> 16), 10)
      key.extend("/name")
    }
  }
}

data Load { work: Work, style: Style, keys: Int, threads: Int }

fn Load.calls(self) -> Int {
  if @work is :scan { @keys.ceil_div(10) } else { @keys }
}

// The threads take turns through the numbers, so ascending keys all go to the same end of the tree.
fn Load.run_share(self, thread: Int, call: fn([u8], Int) -> Bool) {
  var key = List<u8>()
  for n in thread..@calls() by @threads {
    write_key(edit key, @style, n)
    if not call(key, n) { panic("wrong answer for key {n}") }
  }
}

// Returns millions of calls a second, ready to print.
fn Load.time(self, run: fn()) -> Text {
  start = Clock.monotonic()
  run()
  (F64(@calls()) / (Clock.monotonic() - start).float_seconds() / 1e6).to_fixed(2).pad_start(8)
}

fn time_style(style: Style, keys: Int, threads: Int) {
  with blink.Store = blink.new_store(), Plain = PlainIndex {} {
    index = Index.new()
    for work in Work.all {
      load = Load { work, style, keys, threads }
      ours = load.time(() => blink.run_threads(threads, thread => {
        load.run_share(thread, (key, n) => work_on_index(index, work, key, n))
      }))

      plain = load.time(() => cores.each(threads, thread => {
        load.run_share(thread, (key, n) => work_on_plain(work, key, n))
      }))

      Console.print("{style.name.pad_end(10)}{work.name.pad_end(7)}{ours}{plain}")
    }
  }
}

fn main() -> u8 {
  numbers = Env.args().map(arg => arg.to_int())
  if numbers is [some(keys), some(threads)] and keys > 0 and 1 <= threads <= 255 {
    Console.print("million calls/s     blink   plain")
    for style in Style.all { time_style(style, keys, threads) }
    return 0
  }

  Log.line("usage: bench KEYS THREADS")
  2
}
