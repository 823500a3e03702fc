// What a node remembers of its arrivals, which are the keys that were added below all of its
// others, and those at which its range was cut or joined. A lookup that found no entry up to its
// key can then tell that there has been none since, not even one that came and went.
//
// A count would do for that. But a busy key just above the lookup's would then have it start over
// for as long as its writer ran, so the node also keeps the lowest of its recent arrivals.

// The lowest is forgotten after each round of so many. A lookup that sees a round end starts over.
const round_size = 256

pub type Arrivals {
  pub readonly count: Size = 0,

  // No arrival in this round was below this. In the first round it's the empty key, which spares
  // most nodes the memory.
  lowest: List<u8> = [],
}

pub fn Arrivals.new() -> Arrivals { Arrivals {} }

pub fn Arrivals.note(edit self, arrival: [u8]) {
  // It never vouches for a key that this arrival, or an earlier one, wasn't above.
  claim @count == old @count + 1
  claim every key: List<u8> {
    every seen in 0..@count {
      if @are_above(key, seen) { key.less(arrival) and (old self).are_above(key, seen) }
    }
  }

  @count += 1
  if @count % round_size == 0 {
    @lowest = arrival
  } else if arrival.less(@lowest) {
    @lowest.clear()
    @lowest.extend(arrival)
  }
}

// Whether every arrival after the first `seen` is known to have been above this key.
pub fn Arrivals.are_above(self, key: [u8], seen: Int) -> Bool {
  @count == seen or (@count / round_size == seen / round_size and key.less(@lowest))
}
