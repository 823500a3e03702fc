// Reading an index backward, from one thread. races.tests does it beside writers.

import ../backlog { Backlog }
import ../blink { Entry, Index }
import ../shelves { Nodes }
import ../src/samples { Style }

with blink.Store = blink.new_store()

fn entry(key: [u8], value: Int) -> Entry { Entry { key, value } }

fn key_of(n: Int) -> Text { n.zero_pad(3) }

fn up_to(count: Int) -> List<Int> { List.filled_by(count, n => n) }

// Returns an index of small nodes, in which each number is the value of its own key.
fn index_of(numbers: [Int]) -> Index {
  index = Index.new(4)
  for n in numbers { index.put(key_of(n), n) }
  index
}

// From now on chores are accepted, but never done.
fn stall_the_background() { _ = Backlog.open() }

test "the price in force is the entry at or below a time" {
  index = Index.new(4)
  expect index.at_or_below("z") is none and index.at_or_below("") is none
  index.put("price/0100", 7)
  index.put("price/0200", 9)
  expect index.at_or_below("price/0200") == entry("price/0200", 9)
  expect index.at_or_below("z") == entry("price/0200", 9)
  expect index.at_or_below("price/0199") == entry("price/0100", 7)
  expect index.at_or_below("price/0099") is none

  index.put("", 1)
  expect index.at_or_below("price/0099") == entry("", 1) and index.at_or_below("") == entry("", 1)
}

test "a lookup passes empty leaves and unfinished splits, with no help from the background" {
  if each(false, true) { stall_the_background() }
  index = index_of(each(up_to(120), up_to(120).reversed()))
  kept = [17, 18, 60, 61, 62, 63, 110]
  for n in 0..120 {
    if not kept.has(n) { index.remove(key_of(n)) }
  }

  for n in 0..=120 {
    nearest = kept.filter(other => other <= n).max().map(found => entry(key_of(found), found))
    expect index.at_or_below(key_of(n)) == nearest and index.at_or_below("{key_of(n)}x") == nearest
  }
}

test "a lookup in full-size nodes finds the key before each one that's missing" {
  style = each(Style.all)
  index = Index.new()
  keys = up_to(700).map(n => samples.key_of(style, n)).sorted()
  for n, key in keys { index.put(key, n) }
  for n in 1..700 {
    index.remove(keys[n])
    expect index.at_or_below(keys[n]) == entry(keys[n - 1], n - 1)
    index.put(keys[n], n)
    expect index.at_or_below(keys[n]) == entry(keys[n], n)
  }
}

fn locks_taken_backward() -> Int {
  Nodes.find_last_child.calls.size + Nodes.last_entry.calls.size
}

test "a lookup takes a search's locks, or at most twice those if it has to leave its leaf" {
  index = index_of(up_to(200))
  levels = index.check().levels
  for n in 1..200 {
    before = locks_taken_backward()
    expect index.at_or_below(key_of(n))?.value == n and locks_taken_backward() == before + levels

    index.remove(key_of(n))
    expect index.at_or_below(key_of(n))?.value == n - 1
    expect locks_taken_backward() - (before + levels) <= 2 * levels
    index.put(key_of(n), n)
  }
}
