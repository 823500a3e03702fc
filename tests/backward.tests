// Backward scans and turns, from one thread. races.tests has them beside writers.

import sim
import tasks
import ../blink { Index, Scan }
import ../shelves { Nodes }
import ../src/samples { Style }
import ./helpers { entry_of, index_of, key_of, stall_the_background, up_to, values }

with blink.Store = blink.new_store()

// Advances the scan so many times, or until it ends, and returns the keys.
fn next_keys(edit rows: Scan, most: Int) -> List<Text> {
  var keys = List<Text>()
  while keys.size < most and rows.advance() { keys.push(rows.key().utf8_lossy()) }
  keys
}

fn index_of_keys(keys: [Str]) -> Index {
  index = Index.new(4)
  for value, key in keys { index.put(key, value) }
  index
}

test "a backward scan gives awkward keys from the highest down" {
  index = index_of_keys(["", "a", "a\0", "ab", "b"])
  index.put([255, 255], 5)
  var rows = index.scan_backward(), seen = List<Int>()
  expect rows.resume_point() is none
  while rows.advance() { seen.push(rows.value()) }
  expect seen == [5, 4, 3, 2, 1, 0] and rows.resume_point() is some([])

  expect values(index.scan_backward("a", "b")) == [3, 2, 1]
  expect values(index.scan_backward("b", "b")) == [] and values(index.scan_backward("b", "a")) == []
  expect values(index.scan_backward(end: "")) == []
}

test "a backward scan includes its start and leaves out its end, wherever they fall" {
  if each(false, true) { stall_the_background() }
  index = index_of(each(up_to(20), up_to(20).reversed()))
  for start in 0..=20 {
    for end in 0..=20 {
      expect values(index.scan_backward(key_of(start), key_of(end)))
        == up_to(end).filter(n => n >= start).reversed()
    }
  }
}

test "a backward scan crosses a gap, and resumes below its last key" {
  if each(false, true) { stall_the_background() }
  index = index_of(up_to(1000))
  for n in 100..900 { index.remove(key_of(n)) }
  var rows = index.scan_backward("097", "902")
  expect rows.resume_point()?.utf8() == "902"
  expect next_keys(edit rows, 3) == ["901", "900", "099"] and rows.resume_point()?.utf8() == "099"

  index.put("500", 0)
  index.put("098x", 0)
  rows = index.scan_backward("097", rows.resume_point())
  expect next_keys(edit rows, 9) == ["098x", "098", "097"]
}

test "a backward scan that has ended stays so, but its resume point leads to what's added later" {
  index = index_of_keys(["m", "n"])
  var rows = index.scan_backward()
  expect next_keys(edit rows, 9) == ["n", "m"]
  index.put("c", 0)
  expect not rows.advance() and not rows.is_at_entry() and rows.resume_point()?.utf8() == "m"
  rows = index.scan_backward(end: rows.resume_point())
  expect next_keys(edit rows, 9) == ["c"]
}

test "a backward scan that found nothing resumes from its own end" {
  index = index_of_keys(["a"])
  end: Str? = each(none, "z")
  var rows = index.scan_backward("b", end?.bytes)
  expect not rows.advance() and rows.resume_point()?.utf8() == end
}

test "a backward scan refuses to give a forward scan's resume key, which would repeat an entry" {
  sim.allow_panics(1)
  rows = index_of([1]).scan_backward()
  expect tasks.isolated(() => rows.resume_key()) fails tasks.StopReport { .. }
}

test "a backward scan reads every layout of full-size nodes" {
  style = each(Style.all)
  index = Index.new()
  keys = up_to(1200).map(n => samples.key_of(style, n)).sorted()
  for n, key in keys { index.put(key, n) }
  for (start, end) in [(0, 1199), (100, 149), (400, 900)] {
    expect index.scan_backward(keys[start], keys[end]).list()
      == up_to(end)[start..].reversed().map(n => entry_of(keys[n], n))
  }
}

test "a paused backward scan goes on, whatever has become of its leaves and branches" {
  if each(false, true) { stall_the_background() }
  index = index_of(up_to(60).map(n => 5 * n))
  var rows = index.scan_backward()
  passed = each(1, 2, 10, 28, 45)
  _ = next_keys(edit rows, passed)
  (removes, adds) = each((true, false), (false, true), (true, true))
  for n in 0..300 {
    if removes and n % 50 != 0 { index.remove(key_of(n)) }
  }

  for n in 0..600 {
    if adds { index.put(key_of(n), n) }
  }

  seen = values(rows)
  position = 300 - 5 * passed
  expect seen.filter(n => n % 50 == 0) == up_to(position).filter(n => n % 50 == 0).reversed()
  expect seen.reversed().is_sorted() and Set.of(seen).size == seen.size and seen[0] < position
}

test "a backward scan gets every key while its thread removes each one that it returns" {
  index = index_of(up_to(100))
  var rows = index.scan_backward()
  for n in reverse 0..100 {
    expect rows.advance() and rows.key() == key_of(n).bytes and index.remove(rows.key()) == n
  }

  expect not rows.advance() and rows.resume_point()?.utf8() == "000"
  shape = index.check()
  expect shape.keys == 0 and shape.leaves == 1 and shape.unfinished_splits == 0
}

test "a backward scan locks each leaf once, and a branch once for each of its children" {
  index = index_of(up_to(200))
  shape = index.check()
  var rows = index.scan_backward()
  expect rows.advance() and Nodes.find_last_child.calls.size == shape.levels - 1
  expect values(rows).size == 199
  expect Nodes.copy_last_rows.calls.size == shape.leaves
  expect Nodes.find_last_child.calls.size == shape.leaves + shape.branches - 1
}

test "a scan that's turned stays at its entry, and starts afresh if it's at none" {
  index = index_of_keys(["a", "b", "c", "d", "e"])
  var rows = index.scan("b", "e")
  expect next_keys(edit rows, 3) == ["b", "c", "d"]
  rows.turn()
  expect rows.is_backward and rows.key().utf8() == "d" and rows.value() == 3
  expect rows.resume_point()?.utf8() == "d"
  expect next_keys(edit rows, 9) == ["c", "b"]

  rows.turn()
  expect not rows.is_at_entry() and rows.resume_point()?.utf8() == "b"
  expect next_keys(edit rows, 2) == ["b", "c"]
  rows.turn()
  rows.turn()
  expect next_keys(edit rows, 1) == ["d"]

  rows = index.scan("b", "e")
  rows.turn()
  expect rows.resume_point()?.utf8() == "e" and next_keys(edit rows, 9) == ["d", "c", "b"]
}

test "a scan that's turned sees the changes that came before, even to its own key" {
  index = index_of_keys(["a", "b", "c", "d", "e"])
  var rows = index.scan()
  expect next_keys(edit rows, 3) == ["a", "b", "c"]
  index.remove("c")
  index.put("bb", 0)
  index.put("b", 99)
  rows.turn()
  expect rows.key().utf8() == "c" and rows.value() == 2
  expect next_keys(edit rows, 2) == ["bb", "b"] and rows.value() == 99

  index.remove("d")
  rows.turn()
  expect rows.resume_point()?.utf8() == "b\0" and rows.resume_key().utf8() == "b\0"
  expect next_keys(edit rows, 9) == ["bb", "e"]
}

test "a scan can be turned at each entry of full-size nodes" {
  style = each(Style.all)
  index = Index.new()
  keys = up_to(600).map(n => samples.key_of(style, n)).sorted()
  for n, key in keys { index.put(key, n) }
  var rows = index.scan()
  expect rows.advance()
  for n in 1..600 {
    expect rows.next() == entry_of(keys[n], n)
    rows.turn()
    expect rows.key() == keys[n] and rows.next() == entry_of(keys[n - 1], n - 1)
    rows.turn()
    expect rows.next() == entry_of(keys[n], n)
  }
}
