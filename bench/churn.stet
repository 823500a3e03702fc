// Times keys that come and go among others that they're unlike, as a job's lock does.

import blink { Index }
import random

const jobs = 100_000
const rounds = 500_000

// Each round puts a random job's key with one of these endings in turn, and removes it again.
fn time(lasting: Str, passing: [Str]) {
  with blink.Store = blink.new_store() {
    index = Index.new()
    names = List.filled_by(jobs, n => "job/{n.zero_pad(8)}")
    for n, name in names { index.put("{name}{lasting}", n) }

    var rng = random.new(1), key = List<u8>()
    start = Clock.monotonic()
    for round in 0..rounds {
      job = rng.below(jobs)
      key.clear()
      key.extend(names[job])
      key.extend(passing[round % passing.size])
      index.put(key, job)
      index.remove(key)
    }

    micros = (Clock.monotonic() - start).float_seconds() * 1e6 / F64(2 * rounds)
    Console.print("{micros.to_fixed(2)} microseconds a call with {passing.join(" and ")}")
  }
}

fn main() {
  time("", ["/lock"])
  time("", ["/locked-by/worker-0123456789"])
  time("/v1/open", ["/v2/open", "/v1/lock"])
  time("/v1/open", ["/v2/open", "/v1/open/lock"])
}
