// Keys are byte strings of any length. They sort byte by byte, and a key comes before the longer
// keys that begin with it.

import ./pattern { max_window }

// Returns a key that's above `below` and not above `above`. A short key is left whole, since keys
// of one size pack best. A long one is cut as short as it can be, to keep the branches small.
pub fn separator(below: [u8], above: [u8]) -> [u8] {
  from above
  require below.less(above)
  claim below.less(result) and not above.less(result)

  if above.size <= max_window { return above }
  shared = below.common_prefix(above).size
  proof less_past(above, above[..shared + 1], shared + 1)
  above[..shared + 1]
}

// The very next key after any key is that key with a zero after it.
pub proof fn nothing_comes_between(key: [u8], other: [u8]) {
  claim key.less(other) == not other.less(key + [0])
}
