// A range scan copies one leaf at a time, and holds no lock between calls.
//
// A leaf's range never loses its lower end, so the neighbor that a leaf named begins just where
// that copy ended, however the two have split since. If the neighbor has been merged away, the scan
// searches for the key after the last one that it returned. Either way it leaves no gap, and never
// goes back.

pub module

import ./src/entries { Entries, begins_with }
import ./src/link { Link }
import ./src/keys
import ./src/node { Onward, is_before }
import ./src/pattern { max_window }
import ./src/rows { in_order, sorts_around }
import ./src/tree { Tree }
import ./shelves { Nodes, is_copy }

pub data Entry { key: List<u8>, value: Int }

pub type Scan {
  tree: Tree,
  end: List<u8>?,
  onward: Onward = :by_key,
  rows: Entries = Entries.empty(),
  rows_returned: u16 = 0,

  // This begins with the last key that was returned, or until there's one, with the scan's start.
  buffer: List<u8>,
  key_size: Size,
  has_begun: Bool = false,
}
  claim @rows_returned <= @rows.count and @key_size <= @buffer.size
  claim @rows.count == 0 or (@has_begun and @rows_returned > 0)
  claim @rows.count == 0
    or (@rows.is_readable() and in_order(@rows.rows) and @rows.has_frame(@buffer))
  claim @rows.count == 0 or begins_with(@buffer, @key_size, @rows.rows[@rows_returned - 1].key)
  claim @rows.count == 0 or every row in @rows.rows { is_before(row.key, @end) }

// The key that the scan returned last, or its start if it hasn't returned any.
pub spec fn Scan.position(self) -> [u8] { @buffer[..@key_size] }

// Whether the scan has yet to pass this key.
pub spec fn Scan.is_ahead(self, key: [u8]) -> Bool {
  if @has_begun { @position().less(key) } else { not key.less(@position()) }
}

internal fn Scan.new(tree: Tree, start: [u8], end: [u8]?) -> Scan {
  claim every key: List<u8> { result.is_ahead(key) == not key.less(start) }
  claim result.end == end

  var buffer = List<u8>()
  buffer.reserve(max(start.size, max_window))
  buffer.extend(start)
  Scan { tree, end, buffer, key_size: start.size }
}

pub spec fn Scan.has_moved_on_from(self, before: Scan) -> Bool {
  @has_begun
    and @is_at_entry()
    and before.is_ahead(@position())
    and is_before(@position(), before.end)
    and @end == before.end
}

pub spec fn Scan.is_still_at(self, before: Scan) -> Bool {
  @has_begun == before.has_begun and @position() == before.position() and not @is_at_entry()
}

// Moves to the next entry, or returns false if there's none. Unlike `next`, it allocates no key.
pub inline fn Scan.advance(edit self) -> Bool uses Nodes {
  // Both steps only read, so a scan shares its locks with searches and with other scans.
  claim never uses Nodes except [Nodes.find_child, Nodes.copy_rows]

  // Each key is above the one before and within the range, whatever other threads have done.
  claim if result { @has_moved_on_from(old self) } else { @is_still_at(old self) }

  // It only ends when there's nowhere left to look.
  claim result or (@onward is :nowhere and old @rows_returned == (old @rows).count)

  // No entry that it has copied is skipped.
  claim if old @rows_returned < (old @rows).count {
    result and @rows_returned == old @rows_returned + 1 and @rows.rows == (old @rows).rows
  }

  if @rows_returned == @rows.count { return @read_more() }
  @key_size = @rows.overwrite_key(@rows_returned, edit @buffer)
  @rows_returned += 1
  true
}

// The key of the entry that `advance` moved to.
pub fn Scan.key(self) -> [u8] {
  require @is_at_entry()
  claim result == @position() and result == @rows.rows[@rows_returned - 1].key

  @buffer[..@key_size]
}

pub fn Scan.value(self) -> Int {
  require @is_at_entry()
  claim result == @rows.rows[@rows_returned - 1].value

  @rows.value(@rows_returned - 1)
}

// Whether `advance` has been called, and returned true the last time.
pub fn Scan.is_at_entry(self) -> Bool { @rows_returned > 0 }

// A scan that starts at this key goes on just after the last entry that this one returned. It's
// only bytes, so it can be kept for any time, or handed to a client.
pub fn Scan.resume_key(self) -> List<u8> {
  claim every key: List<u8> { @is_ahead(key) == not key.less(result) }

  prove every key: List<u8> { @position().less(key) == not key.less(@position() + [0]) } by {
    keys.nothing_comes_between(@position(), key)
  }

  concat([@buffer[..@key_size], if @has_begun { "\0" } else { "" }])
}

pub Scan is Iterator {
  fn next(edit self) -> Entry? uses Nodes {
    claim if result is some(entry) {
      entry.key == @position() and entry.value == @value() and @has_moved_on_from(old self)
    } else {
      @onward is :nowhere and not @is_at_entry()
    }

    if @advance() { Entry { key: @key(), value: @value() } } else { none }
  }
}

// Reads leaves until one has entries in the range, moves to the first, and returns whether one did.
fn Scan.read_more(edit self) -> Bool {
  claim if result {
    @has_moved_on_from(old self) and @rows_returned == 1
  } else {
    @is_still_at(old self) and @onward is :nowhere
  }

  // It asks each leaf for just the keys that it has yet to pass.
  claim before Nodes.copy_rows(_, _, _, first, limit, _) {
    first == (old self).position() + (if old @has_begun { [0] } else { [] }) and limit == old @end
  }

  @rows.clear()
  @rows_returned = 0
  if @has_begun {
    @buffer.truncate(@key_size)
    @buffer.push(0)
  }

  start = @buffer[..@key_size + Int(@has_begun)]
  while @rows.count == 0 {
    invariant @rows.count == 0 or is_copy(@rows, start, @end)

    @onward = match @onward {
      :by_key => search(@tree, start, @end, edit @rows)
      :next_leaf(leaf) => read_leaf(@tree, leaf, start, @end, edit @rows)
      :nowhere => return false
    }
  }

  proof keys.nothing_comes_between((old self).position(), @rows.rows[0].key)
  @key_size = @rows.write_key(0, edit @buffer)
  @rows_returned = 1
  @has_begun = true
  true
}

// Copies rows from a leaf, if it's still there, and returns where the next ones are.
fn read_leaf(tree: Tree, leaf: Link, start: [u8], end: [u8]?, edit rows: Entries) -> Onward {
  proved require rows.count == 0
  claim rows.count == 0 or is_copy(rows, start, end)

  // It goes where this leaf sends it, and searches again if the leaf is gone.
  claim last Nodes.copy_rows(_, _, leaf) returned answer
    and result == if answer is :done(onward) { onward } else { :by_key }

  visit = Nodes.copy_rows(leaf.shelf(), tree.id, leaf, start, end, edit rows)
  if visit is :done(onward) { onward } else { :by_key }
}

// Copies rows from the leaf that has `start`, and returns where the next ones are.
fn search(tree: Tree, start: [u8], end: [u8]?, edit rows: Entries) -> Onward {
  proved require rows.count == 0
  claim rows.count == 0 or is_copy(rows, start, end)

  // Unless the range is empty, only a leaf decides where it goes.
  claim if is_before(start, end) {
    last Nodes.copy_rows returned :done(onward) and result == onward
  }

  if end is some(limit) and not start.less(limit) { return :nowhere }
  tree.visit(0, start, leaf => Nodes.copy_rows(leaf.shelf(), tree.id, leaf, start, end, edit rows))
}
