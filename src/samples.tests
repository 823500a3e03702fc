// Keys for generated tests. There are few of them, so that steps often name the same one, and they
// are awkward: empty, prefixes of each other, or alike for longer than a head.

pub table Start | text: Str {
  bare          | ""
  short         | "ab"
  almost_a_head | "abcdef"
  long          | "abcdefghijklmnopqrstuvwxyz"
}

pub type Ending = Int where 0 <= it < 13

pub data Key { start: Start, ending: Ending }

const endings: List<List<u8>> = [
  [],
  [0],
  [0, 0],
  [0, 1],
  [0, 255],
  [1],
  [1, 0],
  [1, 1],
  [1, 255],
  [255],
  [255, 0],
  [255, 1],
  [255, 255, 255, 255, 255, 255, 255, 255, 255],
]

pub fn Key.bytes(self) -> List<u8> { concat([@start.text, endings[@ending]]) }
