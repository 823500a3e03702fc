import random
import sim
import sorted { SortedMap }
import tasks
import ./src/chores
import ./src/samples { Key, Style }
import ./tests/helpers { entry_of, index_of, key_of, stall_the_background, up_to, values }

with Store = new_store()

test "insert keeps a key's value, and put replaces it" {
  index = Index.new()
  expect index.get("ann") is none
  expect index.insert("ann", 1) and not index.insert("ann", 2)
  expect index.put("ann", 3) == 1 and index.get("ann") == 3
  expect index.remove("ann") == 3 and index.remove("ann") is none
}

test "the lowest and the highest Int come back from every call" {
  (lowest, highest) = (Int.min_value(), Int.max_value())
  index = Index.new()
  for (key, value) in [("a", lowest), ("b", 0), ("c", highest)] { index.put(key, value) }
  expect values(index.scan_backward()) == [highest, 0, lowest]
  expect index.at_or_below("aa") == entry_of("a", lowest)
  expect index.put("a", highest) == lowest and index.remove("c") == highest
  expect values(index.scan()) == [highest, 0]
}

test "indexes in one store don't see each other's keys" {
  odd = Index.new(4)
  even = Index.new(4)
  for n in 0..100 {
    (if n % 2 == 1 { odd } else { even }).put("{n}", n)
  }

  for n in 0..100 { expect (odd.get("{n}") is none) == (even.get("{n}") == n) }
}

type Call =
  | get
  | at_or_below
  | insert
  | put
  | remove
  | scan
  | paused_scan
  | backward_scan
  | paused_backward_scan
  | skip
  | backward_skip
  | check

test "an index can't be used with another store, even one that has an index in the same place" {
  sim.allow_panics(1)
  index = index_of(up_to(20))
  var paused = index.scan(), paused_backward = index.scan_backward()
  expect paused.advance() and paused_backward.advance()
  call = each(Call.all)
  expect tasks.isolated(() => with Store = new_store() {
    _ = index_of(up_to(20))
    match call {
      :get => _ = index.get("001")
      :at_or_below => _ = index.at_or_below("001")
      :insert => _ = index.insert("001", 0)
      :put => _ = index.put("001", 0)
      :remove => _ = index.remove("001")
      :scan => _ = index.scan().count()
      :paused_scan => _ = values(paused)
      :backward_scan => _ = index.scan_backward().count()
      :paused_backward_scan => _ = values(paused_backward)
      :skip | :backward_skip => {
        var rows = copy if call is :skip { paused } else { paused_backward }
        _ = rows.skip_to("010")
      }
      :check => _ = index.check()
    }
  }) fails tasks.StopReport { .. }
}

test "a check with another store panics, and doesn't call a sound index broken" {
  sim.allow_panics(1)
  index = Index.new()
  expect tasks.isolated(() => with Store = new_store() { index.check() }) fails tasks.StopReport {
    ..,
  }
}

type Step =
  | insert(Key, Int)
  | put(Key, Int)
  | remove(Key)
  | get(Key)
  | at_or_below(Key)
  | scan(Key, Key?)
  | do_a_chore

test "an index agrees with a Map" (steps: List<Step>, defers_chores: Bool) {
  if defers_chores { stall_the_background() }
  index = Index.new(4)
  var model = Map<List<u8>, Int>()
  for step in steps {
    match step {
      :insert(key, value) => {
        expect index.insert(key.bytes(), value) == not model.has(key.bytes())
        _ = model.get_or_insert(key.bytes(), value)
      }
      :put(key, value) => {
        expect index.put(key.bytes(), value) == model.get(key.bytes())
        model[key.bytes()] = value
      }
      :remove(key) => expect index.remove(key.bytes()) == model.swap_remove(key.bytes())
      :get(key) => expect index.get(key.bytes()) == model.get(key.bytes())
      :at_or_below(asked) => {
        nearest = model.keys().filter(key => key <= asked.bytes()).sorted().last()
        expect index.at_or_below(asked.bytes())
          == nearest.map(key => Entry { key, value: model[key] })
      }
      :do_a_chore => _ = chores.finish_next()
      :scan(start, end) => {
        first = start.bytes()
        stop = end.map(key => key.bytes())
        in_range =
          model.keys().filter(key => first <= key and (stop.map(limit => key < limit) else true))
        expect index.scan(first, stop).list()
          == in_range.sorted().map(key => Entry { key, value: model[key] })
        expect index.scan_backward(first, stop).list()
          == in_range.sorted().reversed().map(key => Entry { key, value: model[key] })
      }
    }

    expect index.check().keys == model.size
  }

  for key, value in model { expect index.get(key) == value }
}

test "a tall tree finds every key and shrinks to one leaf again, whatever their order" {
  index = Index.new(each(4, 5, 64))
  var numbers = List.filled_by(5000, n => n), rng = random.new(1)
  match each(0..3) {
    0 => numbers.reverse()
    1 => rng.shuffle(edit numbers)
    else => {}
  }

  for n in numbers { expect index.insert("row/{n.zero_pad(4)}", n) }
  expect index.check().keys == 5000 and index.check().levels >= 3
  expect index.scan().map(entry => entry.value) == numbers.sorted()
  for n in numbers {
    expect index.get("row/{n.zero_pad(4)}") == n and index.get("row/{n}x") is none
  }

  for n in numbers { expect index.remove("row/{n.zero_pad(4)}") == n }
  shape = index.check()
  expect shape.keys == 0 and shape.leaves == 1 and shape.branches == shape.levels - 1
}

test "an index of full-size nodes agrees with a sorted map through a busy database's work" {
  style = each(Style.row_id, Style.hash, Style.tenant, Style.ragged, Style.same_heads)
  index = Index.new()
  var model = SortedMap<List<u8>, Int>.new(), rng = random.new(1), rows = 0
  for call in 0..5000 {
    percent = if call < 2000 { 0 } else { rng.below(100) }
    key = samples.key_of(style, if percent < 15 { rows } else { rng.below(rows) })
    match percent {
      0..=14 => {
        expect index.insert(key, rows) == (model.put(key, rows) is none)
        rows += 1
      }
      15..=74 => expect index.get(key) == model.get(key)
      75..=84 => expect index.put(key, call * call) == model.put(key, call * call)
      85..=97 => expect index.remove(key) == model.remove(key)
      else => {
        var page = index.scan(key), expected = model.iter().at_least(key)
        for _ in 0..100 {
          entry = expected.next() else break
          expect page.next() == Entry { key: entry.key, value: entry.value }
        }
      }
    }
  }

  for row in 0..rows * 9 / 10 {
    key = samples.key_of(style, row)
    expect index.remove(key) == model.remove(key)
  }

  expect index.check().leaves <= 3
  expect index.scan().list() == model.iter().map((key, value) => Entry { key, value })
}

test "a leaf with a very long key and values far apart takes more keys" {
  index = Index.new()
  long_key = "document/".repeat(8000)
  index.put(long_key, Int.max_value())
  for n in 0..100 { expect index.insert(samples.key_of(:hash, n), n) }
  expect index.get(long_key) == Int.max_value() and index.check().keys == 101
}

test "keys that rise within each tenant leave their leaves well filled" {
  index = Index.new(32)
  for n in 0..3000 { index.put(samples.key_of(:tenant, n), n) }
  expect index.check().leaves <= 3000 / 26
}

test "a scan includes its start and leaves out its end, wherever they fall among the leaves" {
  index = index_of(up_to(20))
  for start in 0..=20 {
    for end in 0..=20 {
      expect values(index.scan(key_of(start), key_of(end))) == up_to(end).filter(n => n >= start)
    }
  }
}

test "pages that each resume from the last one's key make up the whole scan" {
  index = index_of(up_to(30))
  index.put("007\0", 7)
  page_size = each(1, 3, 8, 50)
  var seen = List<Int>(), start = List<u8>()
  for _ in 0..40 {
    var page = index.scan(start)
    for _ in 0..page_size {
      if page.advance() { seen.push(page.value()) }
    }

    start = page.resume_key()
  }

  expect seen == (up_to(30) + [7]).sorted()
}

test "a scan copies long keys a part of a leaf at a time, and goes on if that leaf changes" {
  index = Index.new()
  long_key = List.filled_by(600, n => "{key_of(n)}{"xy".repeat(n % 80)}{n % 7}")
  for n in 0..600 by 2 { index.put(long_key[n], n) }
  var rows = index.scan(long_key[10], long_key[590])
  expect rows.advance() and rows.key() == long_key[10].bytes
  is_filling = each(true, false)
  for n in 0..600 {
    if is_filling { index.put(long_key[n], n) } else if n % 10 != 0 { index.remove(long_key[n]) }
  }

  seen = (take rows).list()
  expect seen.all(entry => entry.key == long_key[entry.value].bytes)
  numbers = seen.map(entry => entry.value)
  expect numbers.filter(n => n % 10 == 0) == up_to(590).filter(n => n > 10 and n % 10 == 0)
  expect numbers.is_sorted() and Set.of(numbers).size == numbers.size and numbers.all(n => n < 590)
}

test "a scan that has ended stays so, but its resume key leads to what's added later" {
  index = index_of([1, 2])
  var rows = index.scan("001")
  expect rows.resume_key().utf8() == "001"
  expect rows.advance() and rows.advance() and not rows.advance()
  index.put(key_of(3), 3)
  expect not rows.advance() and not rows.is_at_entry()
  expect values(index.scan(rows.resume_key())) == [3]
}

test "a paused scan goes on through leaves that have split meanwhile" {
  index = index_of(up_to(10).map(n => 10 * n))
  var rows = index.scan()
  for _ in 0..each(0..10) { _ = rows.advance() }
  rest = values(index.scan(rows.resume_key()))
  for n in 0..100 { index.put(key_of(n), n) }
  seen = values(rows)
  expect seen.filter(n => n % 10 == 0) == rest
  expect seen.is_sorted() and Set.of(seen).size == seen.size
}

test "a sparse leaf only merges once its neighbor has room" {
  index = Index.new(8)
  for n in 0..15 { index.put(key_of(n), n) }  // The leaves have 7 and 8 keys.
  for n in 0..5 { index.remove(key_of(n)) }
  expect index.check().leaves == 2
  for n in 7..13 { index.remove(key_of(n)) }
  expect index.check().leaves == 1
  expect values(index.scan()) == [5, 6, 13, 14]
}

test "a leaf that empties merges, though it had no room to when it became sparse" {
  index = Index.new(8)
  for n in 0..13 { index.put(key_of(n), n) }  // The leaves have 7 and 6 keys.
  for n in 0..7 { index.remove(key_of(n)) }
  expect index.check().leaves == 1
}

test "an emptied leaf only stays if both of its neighbors are over three quarters full" {
  index = Index.new(16)
  for n in 0..44 { index.put(key_of(n), n) }  // The leaves have 14, 14 and 16 keys.
  for key in ["000a", "000b"] { index.put(key, 0) }
  (left, right) = (each(5..=16), each(5..=16))
  for entry in index.scan().list().first_items(16 - left) { index.remove(entry.key) }
  for n in 28 + right..44 { index.remove(key_of(n)) }
  expect index.check().leaves == 3

  for n in 14..28 { index.remove(key_of(n)) }
  expect index.check().leaves == if min(left, right) > 12 { 3 } else { 2 }
}

test "an index that's used as a queue stays small" {
  index = index_of(up_to(10))
  for n in 10..1000 {
    index.put(key_of(n), n)
    index.remove(key_of(n - 10))
  }

  shape = index.check()
  expect shape.keys == 10 and shape.leaves <= 5 and shape.branches <= 5
}

test "a paused scan goes on after its next leaf is merged away and that memory is reused" {
  index = index_of(up_to(60))
  var rows = index.scan()
  expect rows.advance()
  for n in 0..60 {
    if n % 10 != 0 { index.remove(key_of(n)) }
  }

  for n in 100..1000 { index.put(key_of(n), n) }
  expect values(rows).filter(n => 3 <= n < 100) == [10, 20, 30, 40, 50]
}

test "keys are found by side links while their splits are unfinished" {
  stall_the_background()
  index = index_of(up_to(40).reversed())
  shape = index.check()
  expect shape.leaves > 10 and shape.unfinished_splits == shape.leaves - 1
  expect up_to(40).all(n => index.get(key_of(n)) == n) and values(index.scan()) == up_to(40)
}

test "writers do their own chores once the background thread is far behind" {
  stall_the_background()
  index = index_of(up_to(1000).reversed())
  expect index.check().unfinished_splits == backlog.max_waiting
}

test "keys that arrive in order are never more than one side step away" {
  stall_the_background()
  index = index_of(up_to(40))
  before = Nodes.get.calls.size
  expect index.get(key_of(39)) == 39 and values(index.scan()) == up_to(40)
  expect Nodes.get.calls.size - before <= 2
}

test "leaves that were emptied before their splits were finished still merge" {
  stall_the_background()
  numbers = up_to(each(20, 200))
  index = index_of(each(numbers, numbers.reversed()))
  for entry in index.scan() { index.remove(entry.key) }
  expect index.check().leaves > 1
  while chores.finish_next() {}
  expect index.check().leaves == 1
}

test "the background thread finishes splits and merges leaves, and stops after the sign-offs" {
  index = Index.new(4)
  tasks.all(
    () => maintain(2),
    () => {
      _ = tasks.sleep(1s)
      for n in 0..30 { index.put(key_of(n), n) }
      expect index.check().unfinished_splits > 0
      sign_off()

      _ = tasks.sleep(1s)
      expect index.check().unfinished_splits == 0
      for n in 0..30 { index.remove(key_of(n)) }
      expect index.check().leaves > 1
      sign_off()
    },
  )

  expect index.check().leaves == 1
}

test "a canceled background thread leaves nothing undone, and writers then take over" {
  index = Index.new(4)
  tasks.cancel_when(
    () => maintain(1),
    () => {
      _ = tasks.sleep(1s)
      for n in 0..30 { index.put(key_of(n), n) }
    },
  )

  expect index.check().unfinished_splits == 0
  for n in 30..60 { index.put(key_of(n), n) }
  expect index.check().unfinished_splits == 0
}

test "a worker may sign off before the background thread has started" {
  sign_off()
  expect tasks.within(1s, () => maintain(1)) is :whole(_)
  expect tasks.within(1s, () => maintain(1)) is :cut_short(_)
}

test "a run with no workers returns without calling its work" {
  index = Index.new(4)
  run_threads(0, worker => index.put(key_of(worker), worker))
  expect index.check().keys == 0
}

test "a run may have 255 workers" {
  index = Index.new(4)
  run_threads(255, worker => index.put(key_of(worker), worker))
  expect index.scan().list() == up_to(255).map(n => entry_of(key_of(n), n))
  expect index.check().unfinished_splits == 0
}

data Refused {}

test "a worker's failure stops the background thread, and the next run gets a new one" {
  index = Index.new(4)
  expect run_threads(2, worker => {
    if worker == 0 { fail Refused {} }
    _ = tasks.sleep(1s)
  }) fails Refused {}

  run_threads(1, _ => {
    _ = tasks.sleep(1s)
    for n in 0..5 { index.put(key_of(n), n) }
    expect Backlog.offer.calls.last()?.result == true
  })

  expect index.check().unfinished_splits == 0
}

test "the workers of a run that failed don't sign off for a later background thread" {
  expect run_threads(2, worker => {
    if worker == 0 { fail Refused {} }
    _ = as_cleanup(() => tasks.sleep(1s))
  }) fails Refused {}

  expect tasks.within(1s, () => maintain(1)) is :cut_short(_)
}

type Ending = returns | refuses | sleeps | lingers

test "however a run ends, the next background thread waits for just its own sign-offs" {
  endings = [each(Ending.all), each(Ending.all)]
  _ = tasks.within(
    each(1s, 1m),
    () => run_threads(2, worker => match endings[worker] {
      :returns => {}
      :refuses => fail Refused {}
      :sleeps => _ = tasks.sleep(2s)
      :lingers => _ = as_cleanup(() => tasks.sleep(2s))
    }) catch Refused(_) {},
  )

  sign_offs = each(1, 2)
  for _ in 0..sign_offs { sign_off() }
  expect (tasks.within(1s, () => maintain(2)) is :whole(_)) == (sign_offs == 2)
}

test "a second background thread is refused" {
  sim.allow_panics(1)
  stall_the_background()
  expect tasks.isolated(() => maintain(1)) fails tasks.StopReport { .. }
}

test "a search locks one node on each level, and an insert with room locks only its leaf to write" {
  index = index_of(up_to(200))
  levels = index.check().levels
  descents = Nodes.find_child.calls.size
  writes = Nodes.store.calls.size
  splits = Nodes.pick_shelf.calls.size

  expect index.get(key_of(100)) == 100
  expect Nodes.find_child.calls.size - descents == levels - 1 and Nodes.get.calls.size == 1

  expect index.insert("100x", 0)
  expect Nodes.find_child.calls.size - descents == 2 * (levels - 1)
  expect Nodes.store.calls.size - writes == 1 and Nodes.pick_shelf.calls.size == splits
}

test "a scan descends once, and then locks each leaf once" {
  index = index_of(up_to(200))
  shape = index.check()
  descents = Nodes.find_child.calls.size
  expect index.scan().count() == 200
  expect Nodes.find_child.calls.size - descents == shape.levels - 1
  expect Nodes.copy_rows.calls.size == shape.leaves
}

test "leaves are spread over their locks, and share none with a branch" {
  _ = index_of(each(up_to(1000), up_to(1000).reversed()))
  writes = Nodes.store.calls.map(call => (call.args.level, call.args.shelf))
  leaf_locks = Set.of(writes.filter(write => write.0 == 0).map(write => write.1))
  branch_locks = Set.of(writes.filter(write => write.0 > 0).map(write => write.1))
  expect not leaf_locks.has_any(branch_locks)

  new_leaf_locks =
    Nodes.add.calls.map(call => call.args.shelf).filter(shelf => not branch_locks.has(shelf))
  expect Set.of(new_leaf_locks).size >= 90
}
