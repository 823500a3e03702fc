// Nodes are dealt out over this many shelves, each with its own lock. It's the longest list for
// which Stet promises that no two values share a lock.
pub const shelf_count = 128

// The address of a node. A slot is reused once its node has been merged away, and the generation
// tells the new node from the old, so a thread may safely hold a link without holding a lock.
pub data Link { slot: u32, generation: u32 }

pub fn Link.shelf(self) -> Int { @slot % shelf_count }

pub fn Link.position_on_shelf(self) -> Int { @slot / shelf_count }

// A branch stores its links as Ints.
pub fn Link.to_int(self) -> Int {
  claim Link.from_int(result) == self

  Int(i32.wrap(@generation)) * (1 << 32) + @slot
}

pub fn Link.from_int(packed: Int) -> Link {
  claim Int(i32.wrap(result.generation)) * (1 << 32) + result.slot == packed

  Link { slot: u32.wrap(packed), generation: u32.wrap(packed >> 32) }
}
