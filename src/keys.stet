// Keys are byte strings of any length. They sort byte by byte, and a key comes before the longer
// keys that begin with it.

// The bytes of a key that fit in a head. The head's last byte says how long the key is.
const head_bytes = 7

// Packs the start of a key into a number, so that most comparisons take one instruction. A smaller
// head means a smaller key. Equal heads mean equal keys, unless they're partial.
pub fn head(key: [u8]) -> u64 {
  start = key.load_le64_padded().swap_bytes() & ~u64(0xff)
  start | u64(min(key.size, head_bytes + 1))
}

// Whether the key that this head came from has more bytes than the head could hold.
pub fn is_partial(key_head: u64) -> Bool { (key_head & 0xff) > head_bytes }

// Returns the shortest key that's above `below` and not above `above`. Short separators keep the
// branches small.
pub fn separator(below: [u8], above: [u8]) -> [u8] {
  from above
  require below.less(above)
  claim below.less(result) and not above.less(result)

  shared = below.common_prefix(above).size
  proof less_past(above, above[..shared + 1], shared + 1)
  above[..shared + 1]
}
