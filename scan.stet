// A range scan copies one leaf at a time, and holds no lock between calls.
//
// A leaf's range never loses its lower end, so the neighbor that a leaf named begins just where
// that copy ended, however the two have split since. If the neighbor has been merged away, the scan
// searches for the key after the last one that it returned. Either way it leaves no gap, and never
// goes back.

pub module

import ./src/entries { Entries }
import ./src/link { Link }
import ./src/node { Onward }
import ./src/pattern { max_window }
import ./src/tree { Tree }
import ./shelves { Nodes }

pub data Entry { key: List<u8>, value: Int }

pub type Scan {
  tree: Tree,
  end: List<u8>?,
  onward: Onward = :by_key,
  rows: Entries = Entries.empty(),
  rows_returned: u16 = 0,

  // This begins with the last key that was returned, or until there's one, with the scan's start.
  buffer: List<u8>,
  key_size: Size,
  has_begun: Bool = false,
}

internal fn Scan.new(tree: Tree, start: [u8], end: [u8]?) -> Scan {
  var buffer = List<u8>()
  buffer.reserve(max(start.size, max_window))
  buffer.extend(start)
  Scan { tree, end, buffer, key_size: start.size }
}

// Moves to the next entry, or returns false if there's none. Unlike `next`, it allocates no key.
pub inline fn Scan.advance(edit self) -> Bool uses Nodes {
  // Both steps only read, so a scan shares its locks with searches and with other scans.
  claim never uses Nodes except [Nodes.find_child, Nodes.copy_rows]

  if @rows_returned == @rows.count { return @read_more() }
  @key_size = @rows.overwrite_key(@rows_returned, edit @buffer)
  @rows_returned += 1
  true
}

// The key of the entry that `advance` moved to.
pub fn Scan.key(self) -> [u8] {
  require @is_at_entry()

  @buffer[..@key_size]
}

pub fn Scan.value(self) -> Int {
  require @is_at_entry()

  @rows.value(@rows_returned - 1)
}

// Whether `advance` has been called, and returned true the last time.
pub fn Scan.is_at_entry(self) -> Bool { @rows_returned > 0 }

// A scan that starts at this key goes on just after the last entry that this one returned. It's
// only bytes, so it can be kept for any time, or handed to a client.
pub fn Scan.resume_key(self) -> List<u8> {
  concat([@buffer[..@key_size], if @has_begun { "\0" } else { "" }])
}

pub Scan is Iterator {
  fn next(edit self) -> Entry? uses Nodes {
    if @advance() { Entry { key: @key(), value: @value() } } else { none }
  }
}

// Reads leaves until one has entries in the range, moves to the first, and returns whether one did.
fn Scan.read_more(edit self) -> Bool {
  @rows.clear()
  @rows_returned = 0

  while @rows.count == 0 {
    @onward = match @onward {
      :by_key => @search()
      :next_leaf(leaf) => @read_leaf(leaf)
      :nowhere => return false
    }
  }

  @key_size = @rows.write_key(0, edit @buffer)
  @rows_returned = 1
  @has_begun = true
  true
}

// Copies rows from the beginning of a leaf, if it's still there, and returns where the next ones
// are.
fn Scan.read_leaf(edit self, leaf: Link) -> Onward {
  visit = Nodes.copy_rows(leaf.shelf(), @tree.id, leaf, [], @end, edit @rows)
  if visit is :done(onward) { onward } else { :by_key }
}

// Copies rows from the resume key on, and returns where the next ones are.
fn Scan.search(edit self) -> Onward {
  if @has_begun {
    @buffer.truncate(@key_size)
    @buffer.push(0)
  }

  start = @buffer[..@key_size + Int(@has_begun)]
  if @end is some(end) and not start.less(end) { return :nowhere }
  @tree.visit(
    0,
    start,
    leaf => Nodes.copy_rows(leaf.shelf(), @tree.id, leaf, start, @end, edit @rows),
  )
}
