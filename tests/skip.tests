// Skipping to a key, from one thread. races.tests does it beside writers.

import ../blink { Index, Scan }
import ../shelves { Nodes }
import ../src/samples { Style }
import ./helpers { index_of, key_of, stall_the_background, up_to }

with blink.Store = blink.new_store()

fn letters() -> Index {
  index = Index.new(4)
  for at, key in ["a", "c", "e", "g", "i"] { index.put(key, at + 1) }
  index
}

// These two return the key that the scan is then at.
fn skip(edit rows: Scan, key: [u8]) -> Text? {
  if rows.skip_to(key) { rows.key().utf8_lossy() } else { none }
}

fn step(edit rows: Scan) -> Text? {
  if rows.advance() { rows.key().utf8_lossy() } else { none }
}

test "a forward scan skips to the least key that isn't below the given one" {
  var rows = letters().scan()
  expect skip(edit rows, "c") == "c" and rows.value() == 2
  expect skip(edit rows, "d") == "e" and rows.value() == 3
  expect step(edit rows) == "g"
  expect skip(edit rows, "j") is none and step(edit rows) is none
  expect rows.resume_point()?.utf8() == "g\0"
}

test "a backward scan skips to the greatest key that isn't above the given one" {
  var rows = letters().scan_backward()
  expect skip(edit rows, "h") == "g"
  expect skip(edit rows, "c") == "c" and rows.resume_point()?.utf8() == "c"
  expect step(edit rows) == "a"
  expect skip(edit rows, "") is none
}

test "a skip that runs out of range leaves the resume point as it was" {
  index = index_of(up_to(1000))
  var rows = index.scan("100", "900")
  expect skip(edit rows, "500") == "500" and skip(edit rows, "899") == "899"
  rows = index.scan("100", "900")
  expect skip(edit rows, "900") is none and rows.resume_point()?.utf8() == "100"

  rows = index.scan_backward("100", "900")
  expect skip(edit rows, "100") == "100"
  rows = index.scan_backward("100", "900")
  expect skip(edit rows, "099x") is none and rows.resume_point()?.utf8() == "900"
}

test "a turn goes from the entry that was skipped to" {
  var rows = index_of(up_to(1000)).scan()
  expect skip(edit rows, "500") == "500"
  rows.turn()
  expect step(edit rows) == "499" and skip(edit rows, "250x") == "250"
  rows.turn()
  expect skip(edit rows, "400x") == "401"
}

test "a skip crosses a gap, with no help from the background" {
  if each(false, true) { stall_the_background() }
  index = index_of(up_to(1000))
  for n in 300..700 { index.remove(key_of(n)) }
  var rows = index.scan()
  expect step(edit rows) == "000" and skip(edit rows, "300") == "700"
  rows = index.scan_backward()
  expect step(edit rows) == "999" and skip(edit rows, "699") == "299"
}

test "a skip to a key that the scan has reached, or that's before its range, is a step" {
  index = index_of(up_to(100), each(4, 500))
  var rows = index.scan("010", "090")
  expect skip(edit rows, "005") == "010"
  for n in 11..30 {
    expect skip(edit rows, key_of(n - 1 - n % 2 * 7)) == key_of(n)
  }

  rows = index.scan_backward("010", "090")
  expect skip(edit rows, "090") == "089"
  for n in reverse 70..89 {
    expect skip(edit rows, key_of(n + 1 + n % 2 * 7)) == key_of(n)
  }
}

test "a skip always moves on, and only a new scan is sure to see a later change" {
  index = Index.new(4)
  for key in ["a", "c", "e"] { index.put(key, 0) }
  var rows = index.scan()
  expect skip(edit rows, "b") == "c" and skip(edit rows, "c") == "e"

  index.put("z", 0)
  rows = index.scan()
  expect skip(edit rows, "z") == "z"
}

test "a scan that a skip has ended stays so until it's turned" {
  index = index_of(up_to(100), each(4, 500))
  var rows = index.scan("010", "090")
  expect skip(edit rows, "050") == "050" and skip(edit rows, "095") is none
  expect not rows.is_at_entry() and skip(edit rows, "051") is none and step(edit rows) is none
  expect rows.resume_point()?.utf8() == "050\0"

  rows.turn()
  expect step(edit rows) == "089" and skip(edit rows, "005") is none
  expect not rows.is_at_entry() and skip(edit rows, "088") is none and step(edit rows) is none
  expect rows.resume_point()?.utf8() == "089"
}

test "a skip that ends a scan of an empty index leaves it to find a later key once it's turned" {
  index = Index.new()
  var rows = index.scan("b", "d")
  expect skip(edit rows, "c") is none and rows.resume_point()?.utf8() == "b"
  index.put("c", 0)
  expect step(edit rows) is none

  rows.turn()
  expect rows.resume_point()?.utf8() == "d" and skip(edit rows, "z") == "c"
}

test "a skip goes any distance from any entry, within the range" {
  if each(false, true) { stall_the_background() }
  index = index_of(up_to(30))
  for from in 3..27 {
    for to in from + 1..=30 {
      var rows = index.scan("003", "027")
      expect rows.skip_to(key_of(from)) and rows.skip_to(key_of(to)) == (to < 27)
      expect rows.resume_key().utf8() == "{key_of(if to < 27 { to } else { from })}\0"
    }

    for to in 0..from {
      var rows = index.scan_backward("003", "027")
      expect rows.skip_to(key_of(from)) and rows.skip_to(key_of(to)) == (to >= 3)
      expect rows.resume_point()?.utf8() == key_of(if to >= 3 { to } else { from })
    }
  }
}

test "a skip finds keys, and the gaps between them, in every layout of full-size nodes" {
  style = each(Style.all)
  index = Index.new()
  keys = List.filled_by(2400, n => samples.key_of(style, n)).sorted()
  for n in 0..2400 by 2 { index.put(keys[n], n) }
  for distance in [3, 11, 101, 1001] {
    var forward = index.scan(), backward = index.scan_backward()
    for n in 0..2399 by distance {
      expect forward.skip_to(keys[n]) and forward.value() == n + n % 2
      expect backward.skip_to(keys[2398 - n]) and backward.value() == 2398 - n - n % 2
      expect forward.key() == keys[forward.value()] and backward.key() == keys[backward.value()]
    }
  }
}

fn locks_taken() -> Int {
  Nodes.find_child.calls.size
    + Nodes.copy_rows.calls.size
    + Nodes.find_last_child.calls.size
    + Nodes.copy_last_rows.calls.size
    + Nodes.begins_within.calls.size
}

fn open(index: Index, is_backward: Bool) -> Scan {
  if is_backward { index.scan_backward() } else { index.scan() }
}

// Going backward, a skip asks a branch where it begins before it gets a leaf from it.
test "skips over a few entries take about the locks that stepping does" {
  is_backward = each(false, true)
  distance = each(1, 2, 5)
  index = index_of(up_to(300), each(4, 20))
  keys = List.filled_by(300 / distance, n => key_of(n * distance))
  start = locks_taken()
  expect open(index, is_backward).count() == 300
  by_steps = locks_taken() - start

  var rows = open(index, is_backward)
  for key in if is_backward { keys.reversed() } else { keys } { expect skip(edit rows, key) == key }
  by_skips = locks_taken() - start - by_steps
  expect by_skips <= if is_backward { by_steps * 3 / 2 } else { by_steps }
}

test "a long skip takes a new scan's locks, and at most two more if it might have been short" {
  is_backward = each(false, true)
  capacity = each(4, 20)
  index = index_of(up_to(600), capacity)
  levels = index.check().levels
  var extra_locks = List<Int>()
  for from in 290..310 {
    var rows = open(index, is_backward)
    start = locks_taken()
    expect rows.skip_to(key_of(from)) and locks_taken() == start + levels
    expect rows.skip_to(key_of(if is_backward { 10 } else { 590 }))
    extra_locks.push(locks_taken() - start - 2 * levels)
  }

  expect extra_locks.all(extra => extra <= 2)
  if capacity == 20 { expect extra_locks.count(extra => extra > 0) < 10 }
}

test "in full-size nodes, a long skip takes just a new scan's locks, even from the end of a leaf" {
  is_backward = each(false, true)
  index = index_of(up_to(1000), 500)
  for from in 430..445 {
    var rows = open(index, is_backward)
    start = locks_taken()
    expect rows.skip_to(key_of(from)) and rows.skip_to(key_of(if is_backward { 0 } else { 999 }))
    expect locks_taken() - start <= 2 * index.check().levels
  }
}

test "a paused scan skips on, whatever has become of its leaves and branches" {
  if each(false, true) { stall_the_background() }
  is_backward = each(false, true)
  index = Index.new(4)
  for n in 0..=300 by 5 { index.put(key_of(n), n) }
  var paused = open(index, is_backward)
  expect paused.skip_to(key_of(each(145, 150, 155)))
  (removes, adds) = each((true, false), (false, true), (true, true))
  for n in 0..300 {
    if removes and n % 10 != 0 { index.remove(key_of(n)) }
  }

  for n in 0..300 {
    if adds { index.put(key_of(n), n) }
  }

  for distance in 10..=150 by 10 {
    var rows = copy paused
    key = key_of(if is_backward { 150 - distance } else { 150 + distance })
    expect skip(edit rows, key) == key
  }
}
