// Looks up the entry at or below a key with real threads, while others change the keys around it.

import blink { Index }
import cores
import ../harness/rules { insist }
import ../harness/timing { time }
import ../harness/writers { beside_writers, key_of }

const lookups = 5_000_000

fn numbered(prefix: Str, count: Int) -> List<Text> {
  List.filled_by(count, n => "{prefix}{n.zero_pad(3)}")
}

fn index_of(capacity: blink.Capacity, keys: [Text], removed: [Text]) -> Index {
  index = Index.new(capacity)
  for key in keys { index.put(key, 0) }
  for key in removed { index.remove(key) }
  index
}

// The new price is always added before the old one is removed.
fn replace_price(index: Index) {
  index.put("p/3", 0)
  index.remove("p/1")
  index.put("p/1", 0)
  index.remove("p/3")
}

fn look_up(name: Str, index: Index) {
  var wrong = 0
  took = time(
    () => for _ in 0..lookups {
      entry = index.at_or_below("p/9")
      wrong += Int(entry?.key.utf8() is not (some("p/1") | some("p/3")))
    }
  )

  Console.print("{name}: {lookups} lookups take {took}, and {wrong} are wrong")
  insist(wrong == 0, "a lookup gives the old price or the new one")
  insist(took <= 60s, "a lookup finishes promptly beside a writer")
}

fn race(name: Str, index: Index) {
  done = Index.new()
  cores.each(2, thread => if thread == 0 {
    look_up(name, index)
    done.put("", 0)
  } else {
    while done.get("") is none {
      for _ in 0..100 { replace_price(index) }
    }
  })
}

fn look_among_runs(index: Index) {
  for _ in 0..1000 {
    entry = index.at_or_below("1234") else panic("broken: a lookup finds a key that stayed")
    insist(1230 <= entry.value <= 1234, "a lookup passes over no key that stayed")
    insist(entry.key == key_of(entry.value).bytes, "a lookup's key has its own value")
  }
}

fn main() {
  with blink.Store = blink.new_store() {
    beside_writers((index, _) => look_among_runs(index))

    small: List<Text> = ["p/0", "p/1", "p/2", "p/2a", "q", "r", "s", "t"]
    race("nodes of 4", index_of(4, small, small[2..4]))
    race("with no older price", index_of(4, small, small[2..4] + small[..1]))

    gap = numbered("p/2/", 300)
    race(
      "nodes of 500",
      index_of(500, numbered("a/", 300) + ["p/1"] + gap + numbered("z/", 300), gap),
    )
  }
}
