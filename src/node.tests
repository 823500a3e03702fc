import ./samples { Key }

type Step = put(Key, Int) | remove(Key)

fn Node.entries(self) -> List<(List<u8>, Int)> {
  List.filled_by(@count, at => (copy @key(at), @value(at)))
}

test "a node agrees with a Map" (capacity: Capacity, steps: List<Step>) {
  var node = Node.new(capacity), model = Map<List<u8>, Int>()
  for step in steps {
    key = match step {
      :put(sample, _) | :remove(sample) => sample.bytes()
    }

    spot = node.find(key)
    expect spot.is_present == model.has(key)
    expect spot.at == model.count((other, _) => other < key)

    match step {
      :put(_, value) => if spot.is_present {
        expect node.replace(spot.at, value) == model.get(key)
        model[key] = value
      } else if not node.is_full() {
        node.insert(spot.at, key, value)
        model[key] = value
      }
      :remove(_) => if spot.is_present { expect node.remove(spot.at) == model.swap_remove(key) }
    }

    expect node.entries() == model.map((other, value) => (copy other, value)).sorted()
  }
}

test "a full node finds each key and each gap, whether or not the heads differ" {
  start = each("", "a long start that they share ")
  var node = Node.new(max_capacity)
  for n in reverse 0..max_capacity { node.insert(0, "{start}{(2 * n + 1).zero_pad(3)}", n) }
  expect node.is_full()
  for n in 0..=2 * max_capacity {
    expect node.find("{start}{n.zero_pad(3)}") == Spot { at: n / 2, is_present: n % 2 == 1 }
  }
}
