// A lookup at or below a key may read several leaves, but has to act as if it came at one moment.

import concurrency_check { Timing }
import cores
import ../blink { Index }
import ../shelves { Nodes }
import ./helpers { key_of, stall_the_background }

with blink.Store = blink.new_store()

const key_count = 12

type Number = Int where 0 <= it < key_count
type Change = put(Number, u8) | remove(Number) | move(Number, Number)
type Script = List<Change> where it.size <= 6
type Request = put(Int, Int) | remove(Int) | at_or_below(Int)

data Answer { entry: (Text, Int)? = none }

fn perform(index: Index, request: Request) -> Answer {
  match request {
    :put(n, value) => index.put(key_of(n), value)
    :remove(n) => index.remove(key_of(n))
    :at_or_below(n) => return Answer {
      entry: index.at_or_below(key_of(n)).map(entry => (entry.key.utf8_lossy(), entry.value)),
    }
  }

  Answer {}
}

fn perform_on_model(edit model: Map<Int, Int>, request: Request) -> Answer {
  match request {
    :put(n, value) => model[n] = value
    :remove(n) => _ = model.swap_remove(n)
    :at_or_below(n) => return Answer {
      entry: model.keys().filter(key => key <= n).max().map(key => (key_of(key), model[key])),
    }
  }

  Answer {}
}

// A move adds its new key before it removes the old, and then moves back in the same way.
fn requests_of(script: Script) -> List<Request> {
  var requests = List<Request>()
  for change in script {
    match change {
      :put(n, value) => requests.push(:put(n, value))
      :remove(n) => requests.push(:remove(n))
      :move(from, to) => requests.extend([:put(to, 1), :remove(from), :put(from, 2), :remove(to)])
    }
  }

  requests
}

test "a lookup's answer is right for some moment during the call" (
  script: Script,
  kept: Number,
  asked: Number,
  defers_chores: Bool,
) {
  index = Index.new(4)
  for n in 0..key_count { index.put(key_of(n), 0) }

  // The emptied leaves then stay, and a lookup has to pass them.
  if defers_chores { stall_the_background() }
  for n in 0..key_count {
    if n != kept { index.remove(key_of(n)) }
  }

  threads = [requests_of(script), List.filled(8, Request.at_or_below(asked))]
  calls = concurrency_check.merge(simulate(only: [], () => cores.map(threads, requests => {
    requests.map(
      request => concurrency_check.call(request, Timing {}, step => perform(index, step))
    )
  })))

  violation = concurrency_check.find_violation(
    Map.of_pairs([(Int(kept), 0)]),
    calls,
    (edit model, call) => { call.result == perform_on_model(edit model, call.request) },
  )

  expect violation is none
}

test "a key that comes and goes just above a lookup's own doesn't make it start over" {
  index = Index.new(4)
  for n in 0..key_count { index.put(key_of(n), 0) }
  stall_the_background()
  for n in 1..key_count { index.remove(key_of(n)) }
  for key in ["za", "zb"] { index.put(key, 0) }  // These keep the last leaf from merging.

  // A leaf only keeps its lowest arrival once it has had many.
  for _ in 0..300 { come_and_go(index) }
  simulate(
    only: [],
    () => cores.each(
      2,
      thread => for _ in 0..10 {
        if thread == 0 {
          come_and_go(index)
        } else {
          expect index.at_or_below("y")?.key.utf8() == "000"
        }
      },
    ),
  )

  expect Nodes.has_had_nothing called and Nodes.has_had_nothing never returned false
}

fn come_and_go(index: Index) {
  index.put("z", 0)
  index.remove("z")
}
