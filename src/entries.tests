// The plain version of the entries is a sorted list of keys and values.

import random
import sim
import ./node
import ./samples { Family, Style, key_of }

type Plain = List<(List<u8>, Int)>

fn Entries.plain(self) -> Plain { List.filled_by(@count, at => (@key(at), @value(at))) }

fn plain_find(plain: Plain, key: [u8]) -> Spot {
  Spot {
    at: plain.count(entry => entry.0.less(key)),
    is_present: plain.any(entry => entry.0 == key),
  }
}

type Action = put(Int) | remove | split_and_join(u8)

// Does the same to both versions, and expects the same of them.
fn act(edit entries: Entries, edit plain: Plain, key: [u8], action: Action) {
  spot = entries.find(key)
  expect spot == plain_find(plain, key)
  match action {
    :put(value) => if spot.is_present {
      expect entries.replace(spot.at, value) == replace(edit plain[spot.at].1, value)
    } else {
      entries.insert(spot.at, key, value)
      plain.insert(spot.at, (key, value))
    }
    :remove => if spot.is_present { expect entries.remove(spot.at) == plain.remove(spot.at).1 }
    :split_and_join(place) => {
      first = place % (plain.size + 1)
      upper = entries.split_off(first)
      expect entries.plain() == plain[..first] and upper.plain() == plain[first..]
      entries.append(upper)
    }
  }

  expect entries.is_well_formed()

  // This is what a scan would copy if it began at the key.
  var copied = Entries.empty()
  first = min(spot.at, plain.size)
  copied.load(entries, first, plain.size)
  expect copied.count >= min(plain.size - first, most_tails_loaded)
  expect copied.is_well_formed() and copied.find(key) == plain_find(copied.plain(), key)
  var buffer = List<u8>()
  for at in 0..copied.count {
    size = if at == 0 {
      copied.write_key(at, edit buffer)
    } else {
      copied.overwrite_key(at, edit buffer)
    }

    expect buffer[..size] == plain[first + at].0 and copied.value(at) == plain[first + at].1
  }
}

test "packed entries agree with the plain ones" (
  family: Family,
  steps: List<(u8, Action)>,
  fit: Fit,
) {
  keys = family.keys() + [[]]
  var entries = Entries.empty(), plain: Plain = []
  for (choice, action) in steps {
    if fit is :loose { entries.misfits = most_misfits }
    act(edit entries, edit plain, keys[choice % keys.size], action)
    expect entries.plain() == plain
  }

  for key in keys { expect entries.find(key) == plain_find(plain, key) }
}

test "so they do over long runs of realistic keys" (style: Style, seed: sim.Seed) {
  var entries = Entries.empty(), plain: Plain = [], rng = random.new(seed)
  for step in 0..150 {
    n = if seed % 2 == 0 and rng.below(4) > 0 { step } else { rng.below(150) }
    action: Action = match rng.below(40) {
      0 => :split_and_join(u8(rng.below(256)))
      1 => :put(-rng.below(1 << rng.below(63)))
      2..=11 => :remove
      else => :put(3 * step)
    }

    act(edit entries, edit plain, key_of(style, n), action)
  }

  expect entries.plain() == plain
}

// Returns a number that's different for each `n`, and is scattered over so many bytes.
fn scattered(n: Int, width: Int) -> u64 {
  (u64(n) *% 0x9e37_79b9_7f4a_7c15) & column.mask(u8(width))
}

// Sums over a node's records are made of small integers, which are likeliest to overflow at the
// widest records in a full node.
test "a node fills, splits, joins and empties with each width of head, value and key size" {
  set_time_limit(120s)
  (head_width, value_width) = (each(1, 2, 7, 8), each(0..=8))
  long_tail = "x".repeat(each(0, 100, 30_000, 60_000, 70_000))
  arriving: Plain = List.filled_by(
    min(node.max_capacity, 1 << min(8 * head_width, 16)),
    n => (
      concat([scattered(n, head_width).be_bytes(), if n == 1 { long_tail } else { "" }]),
      Int.wrap(scattered(n, value_width)),
    ),
  )

  var entries = Entries.empty()
  for (key, value) in arriving { entries.insert(entries.find(key).at, key, value) }
  var plain = arriving.sorted()
  act(edit entries, edit plain, [], :split_and_join(100))
  expect entries.plain() == plain
  for (key, value) in arriving { expect entries.remove(entries.find(key).at) == value }
  expect entries.count == 0
}

test "a record has only the bytes that its node needs" {
  for (style, stride) in [(Style.row_id, 4), (:hash, 9), (:tenant, 7)] {
    var rows = Rows.new()
    for value, key in List.filled_by(200, n => key_of(style, n)).sorted() { rows.push(key, value) }
    expect Entries.of(rows, 0, 200).stride == stride
  }
}

// Compares every field but `rows`, which only proofs can read.
fn Entries.equals_packed(self, other: Entries) -> Bool {
  (@records, @count, @origin, @stride) == (other.records, other.count, other.origin, other.stride)
    and (@even_size, @buckets, @pattern) == (other.even_size, other.buckets, other.pattern)
    and (@values, @sizes, @tail_starts) == (other.values, other.sizes, other.tail_starts)
    and (@spill, @dead_bytes, @misfits) == (other.spill, other.dead_bytes, other.misfits)
}

test "translated records are the same as those that are packed from rows" {
  style = each(Style.row_id, Style.hash, Style.tenant)
  var rows = Rows.new()
  for value, key in List.filled_by(200, n => key_of(style, n)).sorted() {
    rows.push(key, 7 * value)
  }

  first = each(1, 20, 100, 199)
  var lower = Entries.of(rows, 0, 200)
  upper = lower.split_off(first)
  expect lower.equals_packed(Entries.of(rows, 0, first))
    and upper.equals_packed(Entries.of(rows, first, 200))
  lower.append(upper)
  expect lower.equals_packed(Entries.of(rows, 0, 200))
}

test "a scan's copy has the same entries, even if a long tail came late" {
  var entries = Entries.empty(), plain: Plain = []
  for (first, size) in [("m", 4000), ("z", 4500), ("p", 5000), ("a", 60_000), ("b", 41)] {
    act(edit entries, edit plain, first.repeat(size), :put(size))
  }
}

test "the tails of removed keys don't pile up" {
  var entries = Entries.empty(), plain: Plain = []
  for n in 0..600 {
    act(edit entries, edit plain, key_of(:long, n), :put(n))
    if n >= 5 { act(edit entries, edit plain, key_of(:long, n - 5), :remove) }
    expect entries.spill.size <= 2 * plain.sum(entry => entry.0.size)
  }
}

fn entries_of(keys: [List<u8>]) -> Entries {
  var rows = Rows.new()
  for value, key in keys.sorted() { rows.push(key, value) }
  Entries.of(rows, 0, keys.size)
}

// Counts the changes that lay out the records again, which is what keeps a node locked for long.
type Watched { entries: Entries, layouts: Int = 0 }

// Nothing is stored in the list's first byte, so a mark there lasts until the list is replaced.
fn Watched.change(edit self, key: [u8], action: Action) {
  if not @entries.records.is_empty() { @entries.records[0] = 0xaa }
  spot = @entries.find(key)
  match action {
    :put(value) if spot.is_present => _ = @entries.replace(spot.at, value)
    :put(value) => @entries.insert(spot.at, key, value)
    else => if spot.is_present { _ = @entries.remove(spot.at) }
  }

  @layouts += Int(@entries.records.first() != 0xaa)
}

test "few of the inserts that fill a node lay out its records again, and no removal does" {
  style = each(Style.all)
  var keys = List.filled_by(500, n => key_of(style, n)), rng = random.new(1)
  if each(true, false) { rng.shuffle(edit keys) }
  var watched = Watched { entries: Entries.empty() }
  for value, key in keys { watched.change(key, :put(value)) }
  expect 0 < watched.layouts <= 75
  watched.layouts = 0
  for key in keys { watched.change(key, :remove) }
  expect watched.layouts == 0
}

fn job(n: Int, ending: Str) -> List<u8> { concat(["job/{n.zero_pad(8)}{ending}"]) }

test "a longer key that comes and goes doesn't have its node laid out each time" {
  ending = each("/lock", "/locked-by/worker-0123456789", "/lock".repeat(20))
  held_at_once = each(1, 3)
  jobs = List.filled_by(400, n => job(900 + n, ""))
  var watched = Watched { entries: entries_of(jobs) }
  for round in 0..1000 {
    watched.change(job(900 + round * 7 % 400, ending), :put(0))
    if round + 1 >= held_at_once {
      watched.change(job(900 + (round + 1 - held_at_once) * 7 % 400, ending), :remove)
    }
  }

  expect watched.layouts <= 8 and watched.entries.spill.size <= 1000
  expect watched.entries.plain().filter(entry => entry.0.size == 12) == entries_of(jobs).plain()
}

test "nor do unlike keys that take turns" {
  endings = ["/v2/open", "/v1/lock", "/v1/open/lock", "/v1", "/v1/open".repeat(40)]
  (one, other) = (each(endings), each(endings))
  var watched = Watched { entries: entries_of(List.filled_by(100, n => job(n, "/v1/open"))) }
  for round in 0..200 {
    key = job(round % 100, if round % 2 == 0 { one } else { other })
    watched.change(key, :put(0))
    watched.change(key, :remove)
  }

  expect watched.layouts <= 20
}

test "nor do keys that arrive at each end in turn" {
  var watched = Watched { entries: entries_of(List.filled_by(300, n => job(100 + n, ""))) }
  for round in 0..200 {
    key = job(if round % 2 == 0 { 0 } else { 999 }, "")
    watched.change(key, :put(0))
    watched.change(key, :remove)
  }

  expect watched.layouts <= 2
}

fn is_noticed(damage: fn(edit Entries)) -> Bool {
  var rows = Rows.new()
  for key in List.filled_by(9, n => key_of(:long, n)).sorted() { rows.push(key, 0) }
  var entries = Entries.of(rows, 0, 9)
  damage(edit entries)
  not entries.is_well_formed()
}

test "records that can't be read are noticed" {
  expect not is_noticed((edit _) => {})
  expect is_noticed((edit entries) => { entries.count += 1 })
  expect is_noticed((edit entries) => { entries.stride -= 1 })
  expect is_noticed((edit entries) => { entries.values.offset += 1 })
  expect is_noticed((edit entries) => { entries.sizes.base -%= 100 })
  expect is_noticed((edit entries) => { entries.tail_starts.base += 1 })
  expect is_noticed((edit entries) => entries.spill.truncate(entries.spill.size - 1))
  expect is_noticed((edit entries) => entries.spill.clear())
}

test "records that a search or a scan would misread are noticed" {
  even = entries_of(List.filled_by(100, n => job(n, "")))
  expect even.is_well_formed()
  expect not Entries { ..even, even_size: 11 }.is_well_formed()

  // These buckets are for heads that are all higher, or all lower, or for too many.
  for shift in [-20, 20] {
    buckets = Buckets.of(100, at => even.head((at + shift).clamp(0, 99)), proof_only([]))
    expect not Entries { ..even, buckets }.is_well_formed()
  }

  expect not Entries { ..even, count: 99 }.is_well_formed()

  // A search takes keys of an even size to have no tails and no prefix, and none to be shorter.
  for texts in [
    ["a".repeat(12), "b".repeat(12)],
    ["{"x".repeat(40)}1", "{"x".repeat(40)}2"],
    ["a", "ab"],
  ] {
    uneven = entries_of(texts.map(text => copy text.bytes))
    expect uneven.is_well_formed()
    expect not Entries { ..uneven, even_size: i8(texts[1].size) }.is_well_formed()
  }
}

test "damage to a bucket that has no keys just now is noticed" {
  var entries = entries_of(List.filled_by(64, n => job(n, "")))
  (lost, next) = (entries.head(20), entries.head(24))
  for _ in 20..24 { _ = entries.remove(20) }

  // Each key that's there is still found, but job 20 would be put before job 19.
  entries.buckets.remove(lost)
  entries.buckets.add(next)
  expect entries.find(job(20, "")).at == 19
  expect not entries.is_well_formed()
}

test "if the checker accepts a node's buckets, they lead each key to its place, there or not" {
  keys = List.filled_by(64, n => job(n, ""))
  full = entries_of(keys)
  var entries = copy full
  (first, stop) = each((0, 0), (0, 8), (20, 24), (20, 40), (56, 64), (0, 64))
  for _ in first..stop { _ = entries.remove(first) }

  // This moves the ends of a run of buckets by one, in either direction.
  if each(true, false) { entries.buckets.remove(full.head(4 * each(0..16))) }
  entries.buckets.add(full.head(4 * each(0..16)))
  if entries.is_well_formed() {
    plain = entries.plain()
    for key in keys { expect entries.find(key) == plain_find(plain, key) }
  }
}

test "a short key whose head has a byte that the key lacks is noticed" {
  var entries = entries_of([job(1, ""), job(1, "b")])
  expect entries.is_well_formed()
  entries.write_head(0, entries.head(1))
  expect entries.key(0) == job(1, "") and not entries.is_well_formed()
}

test "a head that's damaged into another key is noticed if that's out of order" {
  var entries = entries_of(List.filled_by(9, n => job(n, "")))
  expect entries.is_sorted()
  entries.write_head(4, entries.head(each(2, 3, 5, 6)))
  expect entries.is_well_formed() and not entries.is_sorted()
}

test "a record's columns have to follow one another" {
  var entries = entries_of([job(1, "")])
  entries.records.grow_by(8, 0)
  expect entries.is_well_formed() and entries.stride == 0

  // Each of these has a gap before one column.
  gap_before_tails = Entries { ..entries, tail_starts: Column { offset: 1 }, stride: 1 }
  gap_before_sizes = Entries { ..gap_before_tails, sizes: Column { ..entries.sizes, offset: 1 } }
  gap_before_values = Entries { ..gap_before_sizes, values: Column { offset: 1 } }
  for damaged in [gap_before_tails, gap_before_sizes, gap_before_values] {
    expect not damaged.is_well_formed()
  }

  expect not Entries { ..entries, origin: 0 }.is_well_formed()
}

test "a copy of any run of the entries can be searched" {
  style = each(Style.all)
  keys = List.filled_by(200, n => key_of(style, n)).sorted()
  var entries = Entries.empty(), copied = Entries.empty()
  for n in 0..200 by 2 { entries.insert(entries.count, keys[n], n) }
  entries = entries.split_off(0)
  for (first, stop) in [(0, 100), (0, 7), (30, 31), (20, 75), (50, 50), (90, 100)] {
    copied.load(entries, first, stop)
    expect copied.is_well_formed()
    plain = copied.plain()
    for key in keys {
      spot = plain_find(plain, key)
      expect copied.find(key) == spot
      expect_counts_near(copied, key, spot)
      expect copied.count_up_to(key) == spot.at + Int(spot.is_present)
      expect_seeks(copied, key, spot)
    }
  }
}

// Expects the right count of the heads up to the key's, and below it, from any row near its spot.
fn expect_counts_near(entries: Entries, key: [u8], spot: Spot) {
  if entries.count == 0 { return }
  :at(own) | :below(own) = entries.place(key) else return
  for head in [own, max(own, 1) - 1] {
    count = List.filled_by(entries.count, at => entries.head(at)).count(other => other <= head)
    for at in max(spot.at - few - 2, 0)..spot.at + few + 2 {
      expect entries.count_heads_near(at, head) == count
    }
  }
}

// Expects that a skip from any row ends where the key's spot says that it should.
fn expect_seeks(entries: Entries, key: [u8], spot: Spot) {
  for from in 0..Int(entries.count) {
    expect entries.seek(key, u16(from), false) == max(spot.at, from + 1)
    expect entries.seek(key, u16(from), true) == min(spot.at + Int(spot.is_present), from) - 1
  }
}

test "a skip from any row finds any key, however alike they are" (family: Family) {
  keys = family.keys()
  var entries = Entries.empty()
  for key in keys[..keys.size / 2] {
    spot = entries.find(key)
    if not spot.is_present { entries.insert(spot.at, key, 0) }
  }

  for key in keys { expect_seeks(entries, key, plain_find(entries.plain(), key)) }
}
