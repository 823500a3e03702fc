// Looks up the entry at or below a key with real threads, while others change the keys around it.

import blink { Index }
import cores
import random
import ../harness/rules { insist }
import ../harness/timing { time }
import ../harness/writers { beside_writers, key_of }

const lookups = 5_000_000

fn numbered(prefix: Str, count: Int) -> List<Text> {
  List.filled_by(count, n => "{prefix}{n.zero_pad(3)}")
}

fn index_of(capacity: blink.Capacity, keys: [Text], removed: [Text]) -> Index {
  index = Index.new(capacity)
  for key in keys { index.put(key, 0) }
  for key in removed { index.remove(key) }
  index
}

// The new price is always added before the old one is removed.
fn replace_price(index: Index) {
  index.put("p/3", 0)
  index.remove("p/1")
  index.put("p/1", 0)
  index.remove("p/3")
}

fn look_up(name: Str, index: Index) {
  var wrong = 0
  took = time(
    () => for _ in 0..lookups {
      entry = index.at_or_below("p/9")
      wrong += Int(entry?.key.utf8() is not (some("p/1") | some("p/3")))
    }
  )

  Console.print("{name}: {lookups} lookups take {took}, and {wrong} are wrong")
  insist(wrong == 0, "a lookup gives the old price or the new one")
  insist(took <= 60s, "a lookup finishes promptly beside a writer")
}

fn race(name: Str, index: Index) {
  done = Index.new()
  cores.each(2, thread => if thread == 0 {
    look_up(name, index)
    done.put("", 0)
  } else {
    while done.get("") is none {
      for _ in 0..100 { replace_price(index) }
    }
  })
}

fn look_among_runs(index: Index) {
  for _ in 0..1000 {
    entry = index.at_or_below("1234") else panic("broken: a lookup finds a key that stayed")
    insist(1230 <= entry.value <= 1234, "a lookup passes over no key that stayed")
    insist(entry.key == key_of(entry.value).bytes, "a lookup's key has its own value")
  }
}

const places = 200
const last_version = 100_000

// A version's value is its number, which counts up from 0.
const not_a_version = -1

// No version is in the index unless it's between the "oldest" and the "newest" that `news` gives.
type Versions { index: Index, news: Index, place_of: List<Int> }

fn Versions.key(self, version: Int) -> Text { "p/{@place_of[version].zero_pad(6)}" }

fn Versions.bound(self, name: Str) -> Int {
  @news.get(name) else panic("both bounds are there from the start")
}

fn Versions.are_moving(self) -> Bool { @bound("oldest") < last_version }

fn Versions.keep_moving(self) {
  var rng = random.new(2)
  for version in 1..=last_version {
    lower = min(@place_of[version - 1], @place_of[version])
    run_size = if rng.below(8) == 0 { min(lower, rng.below(40)) } else { 0 }
    run = List.filled_by(run_size, n => "p/{(lower - 1 - n).zero_pad(6)}")
    for key in run { @index.put(key, not_a_version) }
    @news.put("newest", version)
    @index.put(@key(version), version)
    @index.remove(@key(version - 1))
    @news.put("oldest", version)
    for key in run { @index.remove(key) }
  }
}

fn Versions.churn_above(self) {
  var rng = random.new(3)
  while @are_moving() {
    run = numbered("q/", rng.below(40))
    for key in run { @index.put(key, not_a_version) }
    for key in run { @index.remove(key) }
  }
}

fn Versions.keep_looking(self) {
  while @are_moving() {
    oldest = @bound("oldest")
    entry = @index.at_or_below("p/~") else panic("broken: a version is always in force")
    insist(oldest <= entry.value <= @bound("newest"), "a lookup's version was there during it")
    insist(entry.key == @key(entry.value).bytes, "a lookup's key has its own value")
  }
}

fn race_moving_versions() {
  var place_of: List<Int> = [0], rng = random.new(1)
  for version in 0..last_version {
    place_of.push((place_of[version] + 1 + rng.below(places - 1)) % places)
  }

  versions = Versions { index: Index.new(4), news: Index.new(), place_of }
  versions.index.put("a", not_a_version)
  versions.index.put(versions.key(0), 0)
  for name in ["oldest", "newest"] { versions.news.put(name, 0) }
  blink.run_threads(3, thread => match thread {
    0 => versions.keep_moving()
    1 => versions.churn_above()
    else => versions.keep_looking()
  })
}

fn main() {
  with blink.Store = blink.new_store() {
    beside_writers((index, _) => look_among_runs(index))
    race_moving_versions()

    small: List<Text> = ["p/0", "p/1", "p/2", "p/2a", "q", "r", "s", "t"]
    race("nodes of 4", index_of(4, small, small[2..4]))
    race("with no older price", index_of(4, small, small[2..4] + small[..1]))

    gap = numbered("p/2/", 300)
    race(
      "nodes of 500",
      index_of(500, numbered("a/", 300) + ["p/1"] + gap + numbered("z/", 300), gap),
    )
  }
}
