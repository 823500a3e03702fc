import ./samples { Key }

type Step = put(Key, Int) | remove(Key)

fn Node.plain(self) -> List<(List<u8>, Int)> {
  List.filled_by(@count(), at => (@entries.key(at), @value(at)))
}

fn Node.spot_of(self, key: [u8]) -> Spot {
  :here(spot) = @find(key) else panic("the key is in the node's range")
  spot
}

test "a node agrees with a Map" (capacity: Capacity, steps: List<Step>) {
  var node = Node.leaf(capacity), model = Map<List<u8>, Int>()
  for step in steps {
    key = match step {
      :put(sample, _) | :remove(sample) => sample.bytes()
    }

    spot = node.spot_of(key)
    expect spot.is_present == model.has(key)
    expect spot.at == model.count((other, _) => other < key)

    match step {
      :put(_, value) => if spot.is_present {
        expect node.replace(spot.at, value) == model.get(key)
        model[key] = value
      } else if not node.is_full() {
        node.insert(spot.at, key, value)
        model[key] = value
      }
      :remove(_) => if spot.is_present { expect node.remove(spot.at) == model.swap_remove(key) }
    }

    expect node.plain() == model.map((other, value) => (copy other, value)).sorted()
    expect node.problem() is none
  }
}

test "a full node finds each key and each gap, whether or not the heads differ" {
  start = each("", "a long start that they share ")
  var node = Node.leaf(max_capacity)
  for n in reverse 0..max_capacity { node.insert(0, "{start}{(2 * n + 1).zero_pad(4)}", n) }
  expect node.is_full()
  for n in 0..=2 * max_capacity {
    expect node.spot_of("{start}{n.zero_pad(4)}") == Spot { at: n / 2, is_present: n % 2 == 1 }
  }
}

const new_link = Link { slot: 7, generation: 1 }

fn leaf_of(capacity: Capacity, texts: [Str]) -> Node {
  var node = Node.leaf(capacity)
  for value, text in texts { node.insert(node.spot_of(text).at, text, value) }
  node
}

fn Node.finds_its_keys(self) -> Bool {
  List
    .filled_by(@count(), at => at)
    .all(at => @spot_of(@entries.key(at)) == Spot { at, is_present: true })
}

test "a split puts each entry where its key leads, and a merge undoes it" (
  samples: List<Key>,
  key: Key,
) {
  var lower = Node.leaf(5)
  for value, sample in samples {
    spot = lower.spot_of(sample.bytes())
    if not spot.is_present and not lower.is_full() { lower.insert(spot.at, sample.bytes(), value) }
  }

  if not lower.is_full() { return }
  before = lower.plain()
  upper = lower.split(key.bytes(), new_link)

  expect lower.plain() + upper.plain() == before
  expect not lower.is_full() and not upper.is_full()
  expect lower.plain().all(((stored, _)) => lower.side_step(stored) is none)
  expect upper.plain().all(((stored, _)) => lower.find(stored) == :beyond(new_link))
  expect lower.finds_its_keys() and upper.finds_its_keys()
  expect lower.problem() is none and upper.problem() is none

  lower.absorb(upper)
  expect lower.plain() == before and lower.right is none and lower.problem() is none
}

test "a split passes on the old neighbor" {
  var first = leaf_of(4, ["user/1", "user/2", "user/5", "user/7"])
  _ = first.split("user/0", Link { slot: 1, generation: 0 })
  for text in ["user/3", "user/4"] { first.insert(first.spot_of(text).at, text, 0) }
  second = first.split("user/0", new_link)

  expect second.low.utf8() == "user/3"
  expect second.side_step("user/5") == Link { slot: 1, generation: 0 }
  expect second.finds_its_keys()
}

test "a key that's beyond all others leaves the lower node nearly full" {
  var node = leaf_of(8, ["a", "b", "c", "d", "e", "f", "g", "h"])
  (key, kept) = each(("z", 7), ("cc", 4))
  _ = node.split(key, new_link)
  expect node.count() == kept
}

test "a branch sends a key to the last child that doesn't begin above it" {
  var branch = Node.branch(1, 4, Link { slot: 1, generation: 0 })
  branch.insert(0, "m", new_link.to_int())
  expect ["", "lz", "m", "z"].map(key => branch.find_child(key))
    == [0, 0, 1, 1].map(at => Search<Int>.here(at))
  expect branch.child(1) == new_link
}

test "a branch that has split sends the keys that it gave away to its new neighbor" {
  children = List.filled_by(4, n => Link { slot: u32(10 + n), generation: 0 })
  var lower = Node.branch(1, 4, children[0])
  for at, low in ["d", "m", "t"] { lower.insert(at, low, children[at + 1].to_int()) }
  upper = lower.split("a", new_link)

  expect lower.find_child("lz") == :here(1) and lower.child(1) == children[1]
  for (key, child) in [("m", children[2]), ("sz", children[2]), ("t", children[3])] {
    expect lower.find_child(key) == :beyond(new_link)
    expect upper.find_child(key) is :here(number) and upper.child(number) == child
  }
}

fn problem_after(damage: fn(edit Node)) -> Problem? {
  var node = leaf_of(8, ["ka", "kb", "kc", "kd", "ke", "kf", "kg", "kh"])
  _ = node.split("k", new_link)
  damage(edit node)
  node.problem()
}

test "damage to a node is noticed" {
  expect problem_after((edit _) => {}) is none
  expect problem_after((edit node) => for n in 0..5 { node.entries.insert(4 + n, "kd{n}", 0) })
    == :overfull
  expect problem_after((edit node) => { node.first_child = new_link }) == :bad_layout
  expect problem_after((edit node) => node.insert(0, "kb", 0)) == :keys_unsorted
  expect problem_after((edit node) => node.insert(0, "ka", 0)) == :keys_unsorted
  expect problem_after((edit node) => node.insert(4, "ke", 0)) == :key_out_of_range
  expect problem_after((edit node) => node.low.extend("kb")) == :key_out_of_range
  expect problem_after((edit node) => node.low.extend("ke")) == :wrong_range
  expect problem_after((edit node) => { node.level = 1 }) == :no_first_child
}
