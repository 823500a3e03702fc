// The address of a node. A slot is reused once its node has been merged away, and the generation
// tells the new node from the old, so a thread may safely hold a link without holding a lock.
pub data Link { slot: u32, generation: u32 }

// A branch stores its links as Ints.
pub fn Link.to_int(self) -> Int {
  claim Link.from_int(result) == self

  Int(i32.wrap(@generation)) * (1 << 32) + @slot
}

pub fn Link.from_int(packed: Int) -> Link {
  Link { slot: u32.wrap(packed), generation: u32.wrap(packed >> 32) }
}
