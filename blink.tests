import random
import sim
import tasks
import ./src/samples { Key }

with Store = new_store()

test "insert keeps a key's value, and put replaces it" {
  index = Index.new()
  expect index.get("ann") is none
  expect index.insert("ann", 1) and not index.insert("ann", 2)
  expect index.put("ann", 3) == 1 and index.get("ann") == 3
  expect index.remove("ann") == 3 and index.remove("ann") is none
}

test "indexes in one store don't see each other's keys" {
  odd = Index.new(4)
  even = Index.new(4)
  for n in 0..100 {
    (if n % 2 == 1 { odd } else { even }).put("{n}", n)
  }

  for n in 0..100 { expect (odd.get("{n}") is none) == (even.get("{n}") == n) }
}

test "an index can't be used with another store, even one that has an index in the same place" {
  sim.allow_panics(1)
  index = Index.new()
  expect tasks.isolated(() => with Store = new_store() {
    Index.new().put("ann", 1)
    index.get("ann")
  }) fails tasks.StopReport { .. }
}

type Step = insert(Key, Int) | put(Key, Int) | remove(Key) | get(Key)

test "an index agrees with a Map" (steps: List<Step>) {
  index = Index.new(4)
  var model = Map<List<u8>, Int>()
  for step in steps {
    match step {
      :insert(key, value) => {
        expect index.insert(key.bytes(), value) == not model.has(key.bytes())
        _ = model.get_or_insert(key.bytes(), value)
      }
      :put(key, value) => {
        expect index.put(key.bytes(), value) == model.get(key.bytes())
        model[key.bytes()] = value
      }
      :remove(key) => expect index.remove(key.bytes()) == model.swap_remove(key.bytes())
      :get(key) => expect index.get(key.bytes()) == model.get(key.bytes())
    }

    expect index.check().keys == model.size
  }

  for key, value in model { expect index.get(key) == value }
}

test "a tall tree finds every key, in whatever order they came" {
  index = Index.new(each(4, 5, 64))
  var numbers = List.filled_by(5000, n => n), rng = random.new(1)
  match each(0..3) {
    0 => numbers.reverse()
    1 => rng.shuffle(edit numbers)
    else => {}
  }

  for n in numbers { expect index.insert("row/{n.zero_pad(4)}", n) }
  expect index.check().keys == 5000 and index.check().levels >= 3
  for n in numbers {
    expect index.get("row/{n.zero_pad(4)}") == n and index.get("row/{n}x") is none
  }
}
