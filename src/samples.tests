// Keys for generated tests. There are few of them, so that steps often name the same one, and they
// are awkward: empty, prefixes of each other, or alike for longer than a head.

pub table Start | text: Str {
  bare          | ""
  short         | "ab"
  almost_a_head | "abcdef"
  long          | "abcdefghijklmnopqrstuvwxyz"
}

pub type Ending = Int where 0 <= it < 13

pub data Key { start: Start, ending: Ending }

const endings: List<List<u8>> = [
  [],
  [0],
  [0, 0],
  [0, 1],
  [0, 255],
  [1],
  [1, 0],
  [1, 1],
  [1, 255],
  [255],
  [255, 0],
  [255, 1],
  [255, 255, 255, 255, 255, 255, 255, 255, 255],
]

pub fn Key.bytes(self) -> List<u8> { concat([@start.text, endings[@ending]]) }

// Keys that are made from one stem by small changes, as those in a node are. They differ in any
// bytes and in their sizes, and the stem may be longer than a pattern's window.
pub data Family { stem_size: StemSize, members: List<Member> }

pub type StemSize = Int where 0 <= it <= 50
pub data Member { changes: List<Change> }
pub type Change = set(u8, Byte) | drop_last | add(Byte)

pub table Byte | value: u8 {
  lowest       | 0
  low          | 1
  like_stem    | 'k'
  highest      | 255
}

pub fn Family.keys(self) -> List<List<u8>> {
  @members.map(member => {
    var key = List.filled(@stem_size, Byte.like_stem.value)
    for change in member.changes.first_items(4) {
      match change {
        :set(back, byte) => if not key.is_empty() {
          key[key.size - 1 - back % key.size] = byte.value
        }
        :drop_last => key.pop()
        :add(byte) => key.push(byte.value)
      }
    }

    key
  })
}

// Keys like those of real indexes, and some that pack badly. Each number gives another key.
pub table Style {
  row_id
  hash
  tenant
  ragged
  same_heads
  zeros
  long
}

pub fn key_of(style: Style, n: Int) -> List<u8> {
  hash = (u64(n) *% 0x9e37_79b9_7f4a_7c15).be_bytes()
  match style {
    :row_id => u64(65_500 + n).be_bytes()
    :hash => hash
    :tenant => concat(["tenant/{1048 + n % 3}/orders/{1_000_004_950 + n / 3}"])
    :ragged => concat(["{n}", "/name".repeat(n % 4)])
    :same_heads => concat([List.filled(20, u8(n % 2)), "{n}"])
    :zeros => List.filled(n, 0)
    :long => concat(["x".repeat(60 + n % 3), hash, "y".repeat(n % 300)])
  }
}
