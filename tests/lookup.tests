// The lookup at or below a key. It may read several leaves, but has to act as if it came at one
// moment. races.tests and test/lookup.stet also try it beside splits and merges.

import concurrency_check { Timing }
import cores
import ../blink { Index }
import ../shelves { Nodes }
import ../src/samples { Style }
import ./helpers { entry_of, index_of, key_of, stall_the_background, up_to }

with blink.Store = blink.new_store()

test "the price in force is the entry at or below a time" {
  index = Index.new(4)
  expect index.at_or_below("z") is none and index.at_or_below("") is none
  index.put("price/0100", 7)
  index.put("price/0200", 9)
  expect index.at_or_below("price/0200") == entry_of("price/0200", 9)
  expect index.at_or_below("z") == entry_of("price/0200", 9)
  expect index.at_or_below("price/0199") == entry_of("price/0100", 7)
  expect index.at_or_below("price/0099") is none

  index.put("", 1)
  expect index.at_or_below("price/0099") == entry_of("", 1)
    and index.at_or_below("") == entry_of("", 1)
}

test "a lookup passes empty leaves and unfinished splits, with no help from the background" {
  if each(false, true) { stall_the_background() }
  index = index_of(each(up_to(120), up_to(120).reversed()))
  kept = [17, 18, 60, 61, 62, 63, 110]
  for n in 0..120 {
    if not kept.has(n) { index.remove(key_of(n)) }
  }

  for n in 0..=120 {
    nearest = kept.filter(other => other <= n).max().map(found => entry_of(key_of(found), found))
    expect index.at_or_below(key_of(n)) == nearest and index.at_or_below("{key_of(n)}x") == nearest
  }
}

test "a lookup in full-size nodes finds the key before each one that's missing" {
  style = each(Style.all)
  index = Index.new()
  keys = up_to(700).map(n => samples.key_of(style, n)).sorted()
  for n, key in keys { index.put(key, n) }
  for n in 1..700 {
    index.remove(keys[n])
    expect index.at_or_below(keys[n]) == entry_of(keys[n - 1], n - 1)
    index.put(keys[n], n)
    expect index.at_or_below(keys[n]) == entry_of(keys[n], n)
  }
}

fn locks_taken() -> Int {
  Nodes.find_last_child.calls.size + Nodes.last_entry.calls.size
}

test "a lookup takes a search's locks, or at most twice those if it has to leave its leaf" {
  index = index_of(up_to(200))
  levels = index.check().levels
  for n in 1..200 {
    before = locks_taken()
    expect index.at_or_below(key_of(n))?.value == n and locks_taken() == before + levels

    index.remove(key_of(n))
    expect index.at_or_below(key_of(n))?.value == n - 1
    expect locks_taken() - (before + levels) <= 2 * levels
    index.put(key_of(n), n)
  }
}

test "a lookup only looks again at the leaves that it passed, and once if they haven't changed" {
  index = index_of(up_to(60))
  stall_the_background()
  for n in 10..50 { index.remove(key_of(n)) }
  expect index.at_or_below(key_of(9))?.value == 9 and Nodes.has_no_arrival_since never called

  before = Nodes.last_entry.calls.size
  expect index.at_or_below(key_of(49))?.value == 9
  passed = Nodes.last_entry.calls.size - before - 1
  expect passed > 1 and Nodes.has_no_arrival_since.calls.size == passed
}

const key_count = 12

type Number = Int where 0 <= it < key_count
type Change = put(Number, u8) | remove(Number) | move(Number, Number)
type Script = List<Change> where it.size <= 6
type Request = put(Int, Int) | remove(Int) | at_or_below(Int)

data Answer { entry: (Text, Int)? = none }

fn perform(index: Index, request: Request) -> Answer {
  match request {
    :put(n, value) => index.put(key_of(n), value)
    :remove(n) => index.remove(key_of(n))
    :at_or_below(n) => return Answer {
      entry: index.at_or_below(key_of(n)).map(entry => (entry.key.utf8_lossy(), entry.value)),
    }
  }

  Answer {}
}

fn perform_on_model(edit model: Map<Int, Int>, request: Request) -> Answer {
  match request {
    :put(n, value) => model[n] = value
    :remove(n) => _ = model.swap_remove(n)
    :at_or_below(n) => return Answer {
      entry: model.keys().filter(key => key <= n).max().map(key => (key_of(key), model[key])),
    }
  }

  Answer {}
}

// A move adds its new key before it removes the old, and then moves back in the same way.
fn requests_of(script: Script) -> List<Request> {
  var requests = List<Request>()
  for change in script {
    match change {
      :put(n, value) => requests.push(:put(n, value))
      :remove(n) => requests.push(:remove(n))
      :move(from, to) => requests.extend([:put(to, 1), :remove(from), :put(from, 2), :remove(to)])
    }
  }

  requests
}

test "a lookup's answer is right for some moment during the call" (
  script: Script,
  kept: Number,
  asked: Number,
  defers_chores: Bool,
) {
  index = Index.new(4)
  for n in 0..key_count { index.put(key_of(n), 0) }

  // The emptied leaves then stay, and a lookup has to pass them.
  if defers_chores { stall_the_background() }
  for n in 0..key_count {
    if n != kept { index.remove(key_of(n)) }
  }

  threads = [requests_of(script), List.filled(8, Request.at_or_below(asked))]
  calls = concurrency_check.merge(simulate(only: [], () => cores.map(threads, requests => {
    requests.map(
      request => concurrency_check.call(request, Timing {}, step => perform(index, step))
    )
  })))

  violation = concurrency_check.find_violation(
    Map.of_pairs([(Int(kept), 0)]),
    calls,
    (edit model, call) => { call.result == perform_on_model(edit model, call.request) },
  )

  expect violation is none
}

test "a key that comes and goes just above a lookup's own doesn't make it start over" {
  index = Index.new(4)
  for n in 0..key_count { index.put(key_of(n), 0) }
  stall_the_background()
  for n in 1..key_count { index.remove(key_of(n)) }
  for key in ["za", "zb"] { index.put(key, 0) }  // These keep the last leaf from merging.

  // A leaf only keeps its lowest arrival once it has had many.
  for _ in 0..300 { come_and_go(index) }
  simulate(
    only: [],
    () => cores.each(
      2,
      thread => for _ in 0..10 {
        if thread == 0 {
          come_and_go(index)
        } else {
          expect index.at_or_below("y")?.key.utf8() == "000"
        }
      },
    ),
  )

  expect Nodes.has_no_arrival_since called and Nodes.has_no_arrival_since never returned false
}

fn come_and_go(index: Index) {
  index.put("z", 0)
  index.remove("z")
}
