// What a node remembers of its arrivals, which are the keys that were added below all of its
// others, and those at which its range was cut or joined. A lookup that found no entry up to its
// key can then tell that there has been none since, not even one that came and went.
//
// A count would do for that. But a busy key just above the lookup's would then have it start over
// for as long as its writer ran, so the node also keeps the lowest of its recent arrivals.

// The lowest is forgotten after each round of so many. A lookup that sees a round end starts over.
const round_size = 256

pub type Arrivals {
  pub readonly count: Size = 0,

  // No arrival in this round was below this. It isn't kept in the first round, and it's boxed, so
  // that most nodes spend next to nothing on it.
  lowest: Box<List<u8>>? = none,
}

pub fn Arrivals.new() -> Arrivals { Arrivals {} }

pub fn Arrivals.note(edit self, arrival: [u8]) {
  // It never vouches for a key that this arrival, or an earlier one, wasn't above.
  claim @count == old @count + 1
  claim every key: List<u8> {
    every seen in 0..@count {
      if @are_above(key, seen) { key.less(arrival) and (old self).are_above(key, seen) }
    }
  }

  @count += 1
  if @count % round_size == 0 {
    @lowest = Box.of(copy arrival)
  } else if edit @lowest is some(lowest) and arrival.less(lowest.value) {
    lowest.value.clear()
    lowest.value.extend(arrival)
  }
}

// Whether every arrival after the first `seen` is known to have been above this key.
pub fn Arrivals.are_above(self, key: [u8], seen: Int) -> Bool {
  if @count == seen { return true }
  @count / round_size == seen / round_size and @lowest is some(lowest) and key.less(lowest.value)
}
