// A range scan copies one leaf at a time, and holds no lock between calls.
//
// Its place is a key: each leaf is read from that key to the leaf's upper limit, which becomes the
// new place. So the pieces cover the range exactly once and in order, however the leaves split or
// merge in between.

pub module

import ./src/entries { Entries }
import ./src/link { Link }
import ./src/tree { Tree }
import ./shelves { Nodes }

pub data Entry { key: List<u8>, value: Int }

pub type Scan {
  tree: Tree,
  end: List<u8>?,

  // The lowest key whose leaf hasn't been read, or none once the last leaf has been.
  unread: List<u8>?,

  // The leaf that began at that key when last seen. It only saves a descent.
  next_leaf: Link? = none,
  rows: Entries = Entries.empty(),
  rows_returned: Size = 0,

  // The last key that was returned is at the start of this buffer. Before that, the scan's start
  // is.
  buffer: List<u8>,
  key_size: Size,
  has_begun: Bool = false,
}

internal fn Scan.new(tree: Tree, start: [u8], end: [u8]?) -> Scan {
  Scan { tree, end, unread: copy start, buffer: start, key_size: start.size }
}

// Moves to the next entry, or returns false if there's none. Unlike `next`, it allocates no key.
pub fn Scan.advance(edit self) -> Bool uses Nodes {
  // Both steps only read, so a scan shares its locks with searches and with other scans.
  claim never uses Nodes except [Nodes.find_child, Nodes.copy_rows]

  if @rows_returned == @rows.count and not @read_more() { return false }
  @key_size = @rows.write_key(@rows_returned, edit @buffer)
  @has_begun = true
  @rows_returned += 1
  true
}

// The key of the entry that `advance` moved to.
pub fn Scan.key(self) -> [u8] {
  require @is_at_entry()

  @buffer[..@key_size]
}

pub fn Scan.value(self) -> Int {
  require @is_at_entry()

  @rows.value(@rows_returned - 1)
}

// Whether `advance` has been called, and returned true the last time.
pub fn Scan.is_at_entry(self) -> Bool { @rows_returned > 0 }

// A scan that starts at this key goes on just after the last entry that this one returned. It's
// only bytes, so it can be kept for any time, or handed to a client.
pub fn Scan.resume_key(self) -> List<u8> {
  concat([@buffer[..@key_size], if @has_begun { "\0" } else { "" }])
}

pub Scan is Iterator {
  fn next(edit self) -> Entry? uses Nodes {
    if @advance() { Entry { key: @key(), value: @value() } } else { none }
  }
}

// Reads leaves until one has entries in the range, and returns whether one did.
fn Scan.read_more(edit self) -> Bool {
  @rows.clear()
  @rows_returned = 0

  while @rows.count == 0 {
    start = @unread.take() else return false
    if @end is some(end) and not start.less(end) { return false }

    first_try = @next_leaf else @tree.descend(0, start)
    right = @tree.visit_from(
      first_try,
      0,
      start,
      leaf => Nodes.copy_rows(leaf.shelf(), @tree.id, leaf, start, @end, edit @rows),
    )

    if take right is some(neighbor) {
      @next_leaf = neighbor.link
      @unread = neighbor.low
    }
  }

  true
}
