// A range scan copies one leaf at a time, and holds no lock between calls.
//
// A leaf's range never loses its lower end, so the neighbor that a leaf named begins just where
// that copy ended, however the two have split since. If the neighbor has been merged away, the scan
// searches for the key after the last one that it returned. Either way it leaves no gap, and never
// goes back.
//
// Going backward there's no link to follow. The scan notes the key at which its copy began, and
// searches for whichever leaf now has the keys just below that.
//
// A skip searches the rest of the copy. If its key is beyond that, it takes the next copy as a step
// would, but from that key on.

pub module

import ./src/copies { Onward, is_copy }
import ./src/entries { Entries, begins_with }
import ./src/keys
import ./src/limit { Limit, is_before }
import ./src/link { Link }
import ./src/rows { in_order, sorts_around }
import ./src/tree { Tree }
import ./shelves { Nodes }

const small_capacity = 64

pub data Entry { key: List<u8>, value: Int }

pub type Scan {
  tree: Tree,
  start: List<u8>,
  end: List<u8>?,
  pub readonly is_backward: Bool,

  // Going forward, this is where the next copy comes from.
  onward: Onward = :by_key,

  // Going backward, it has the highest keys before this end, and is found by way of these branches.
  uncopied_end: List<u8>? = none,
  path: List<Link> = [],

  // The scan is at the row `at` of its copy, and needs another copy after the row `last`.
  rows: Entries = Entries.empty(),
  at: u16 = 0,
  last: u16 = 0,

  // Once the scan has begun, this begins with the last key that was returned.
  buffer: List<u8> = [],
  key_size: Size = 0,
  has_begun: Bool = false,
}
  claim @key_size <= @buffer.size
  claim if @rows.count == 0 {
    @at == @last
  } else {
    @has_begun
      and (if @is_backward { @last <= @at < @rows.count } else { @at <= @last < @rows.count })
  }
  claim @rows.count == 0 or (is_copy(@rows, @start, @end) and @rows.has_frame(@buffer))
  claim @rows.count == 0 or begins_with(@buffer, @key_size, @rows.rows[@at].key)
  claim not @has_begun or is_in_range(@buffer[..@key_size], @start, @end)

  // Going backward, it never copies a key that it has passed, or has copied and will come to.
  claim not @is_backward
    or if @rows.count > 0 {
      not is_before(@rows.rows[@last].key, @uncopied_end)
    } else if @has_begun {
      not is_before(@buffer[..@key_size], @uncopied_end)
    } else {
      @uncopied_end == @end or not is_before(@start, @uncopied_end)
    }

spec fn is_in_range(key: [u8], start: [u8], end: [u8]?) -> Bool {
  not key.less(start) and is_before(key, end)
}

// The key that the scan returned last, or its start if it's fresh or has found none.
pub spec fn Scan.position(self) -> [u8] {
  if @has_begun { @buffer[..@key_size] } else { @start }
}

// Whether the scan has yet to pass this key.
pub spec fn Scan.is_ahead(self, key: [u8]) -> Bool {
  if @is_backward {
    if @has_begun { key.less(@position()) } else { is_before(key, @end) }
  } else {
    if @has_begun { @position().less(key) } else { not key.less(@position()) }
  }
}

// Whether the scan has returned nothing, and has its whole range still to copy.
pub spec fn Scan.is_fresh(self) -> Bool {
  not @has_begun and (if @is_backward { @uncopied_end == @end } else { @onward is :by_key })
}

internal fn Scan.new(tree: Tree, start: [u8], end: [u8]?) -> Scan {
  claim every key: List<u8> { result.is_ahead(key) == not key.less(start) }
  claim result.start == start and result.end == end and result.is_fresh() and not result.is_backward

  Scan { tree, start, end, is_backward: false }
}

internal fn Scan.backward(tree: Tree, start: [u8], end: [u8]?) -> Scan {
  claim every key: List<u8> { result.is_ahead(key) == is_before(key, end) }
  claim result.start == start and result.end == end and result.is_fresh() and result.is_backward

  Scan { tree, start, end, is_backward: true, uncopied_end: end }
}

spec fn Scan.has_course_of(self, other: Scan) -> Bool {
  @start == other.start and @end == other.end and @is_backward == other.is_backward
}

pub spec fn Scan.has_moved_on_from(self, before: Scan) -> Bool {
  @has_begun
    and @is_at_entry()
    and before.is_ahead(@position())
    and is_in_range(@position(), before.start, before.end)
    and @has_course_of(before)
}

spec fn Scan.is_placed_as(self, other: Scan) -> Bool {
  @has_begun == other.has_begun and @position() == other.position() and @has_course_of(other)
}

pub spec fn Scan.is_still_at(self, before: Scan) -> Bool {
  @is_placed_as(before) and not @is_at_entry()
}

// Whether there's nowhere left to look.
spec fn Scan.has_copied_all(self) -> Bool {
  if @is_backward { not is_before(@start, @uncopied_end) } else { @onward is :nowhere }
}

// Moves to the next entry, or returns false if there's none. Unlike `next`, it allocates no key.
pub inline fn Scan.advance(edit self) -> Bool uses Nodes {
  // These steps only read, so a scan shares its locks with searches and with other scans.
  claim never uses Nodes except [
    Nodes.find_child,
    Nodes.copy_rows,
    Nodes.find_last_child,
    Nodes.copy_last_rows,
  ]

  // Each key is beyond the one before and within the range, whatever other threads have done.
  claim if result { @has_moved_on_from(old self) } else { @is_still_at(old self) }

  // It only ends when there's nowhere left to look.
  claim result or (@has_copied_all() and old @at == old @last)

  // Once it has ended, it stays so.
  claim if (old self).has_copied_all() and old @at == old @last { not result }

  // No entry that it has copied is skipped.
  claim if old @at != old @last {
    result
      and @at == old @at + (if @is_backward { -1 } else { 1 })
      and @last == old @last
      and @rows.rows == (old @rows).rows
      and @uncopied_end == old @uncopied_end
      and @onward == old @onward
  }

  if @at == @last {
    return if @is_backward { @read_more_backward() } else { @read_more() }
  }

  @at = if @is_backward { @at - 1 } else { @at + 1 }
  @key_size = @rows.overwrite_key(@at, edit @buffer)
  true
}

// Whether the scan comes to the first of these keys before the second.
pub spec fn Scan.is_short_of(self, found: [u8], key: [u8]) -> Bool {
  if @is_backward { key.less(found) } else { found.less(key) }
}

pub spec fn Scan.has_skipped_from(self, before: Scan, key: [u8]) -> Bool {
  @has_moved_on_from(before) and not @is_short_of(@position(), key)
}

// Whether this row of the copy is still to come, and isn't short of the key.
spec fn Scan.could_skip_to(self, row: Int, key: [u8]) -> Bool {
  0 <= row < @rows.rows.size
    and (if @is_backward { @last <= row < @at } else { @at < row <= @last })
    and not @is_short_of(@rows.rows[row].key, key)
}

// Whether it has only moved within the copy that it had before, and not past this row.
spec fn Scan.is_no_further_than(self, row: Int, before: Scan) -> Bool {
  (if @is_backward { row <= @at } else { @at <= row })
    and @last == before.last
    and @rows.rows == before.rows.rows
    and @uncopied_end == before.uncopied_end
    and @onward == before.onward
}

// Moves to the first entry ahead that isn't short of this key, or ends the scan and returns false
// if there's none. It never stays or goes back, so if the scan has reached the key, this is a step.
// Like a step, it may miss a change that was made since the scan began or last turned.
pub inline fn Scan.skip_to(edit self, key: [u8]) -> Bool uses Nodes {
  // These steps only read, as those of `advance` do.
  claim never uses Nodes except [
    Nodes.find_child,
    Nodes.copy_rows,
    Nodes.begins_within,
    Nodes.find_last_child,
    Nodes.copy_last_rows,
  ]

  claim if result { @has_skipped_from(old self, key) } else { @is_still_at(old self) }
  claim result or @has_copied_all()
  claim if (old self).has_copied_all() and old @at == old @last { not result }

  // It passes over no entry that it has copied and that would do.
  claim every row in 0..(old @rows).count {
    if (old self).could_skip_to(row, key) { result and @is_no_further_than(row, old self) }
  }

  // Otherwise it reads on from this key, having changed nothing, and stops where that does.
  claim before Scan.skip_past_copy(scan, sought) { identical(scan, old self) and sought == key }
  claim if Scan.skip_past_copy called {
    last Scan.skip_past_copy(scan, _) returned found and result == found and identical(self, scan)
  } else {
    result and @rows.rows == (old @rows).rows
  }

  @skip_in_copy(key) or @skip_past_copy(key)
}

// Skips to a later row of the copy, or returns false and changes nothing if none will do.
inline fn Scan.skip_in_copy(edit self, key: [u8]) -> Bool {
  claim if result {
    @has_skipped_from(old self, key) and old @at != old @last
  } else {
    identical(self, old self)
  }

  claim every other in 0..(old @rows).count {
    if (old self).could_skip_to(other, key) { result and @is_no_further_than(other, old self) }
  }

  if @at == @last { return false }
  row = @rows.seek(key, @at, @is_backward)
  if (if @is_backward { row < @last } else { row > @last }) { return false }
  @at = u16(row)
  @key_size = @rows.overwrite_key(@at, edit @buffer)
  true
}

// Drops the rest of the copy, which is short of the key, and reads on from that key.
fn Scan.skip_past_copy(edit self, key: [u8]) -> Bool {
  claim if result {
    @has_skipped_from(old self, key)
  } else {
    @is_still_at(old self) and @has_copied_all()
  }

  claim if (old self).has_copied_all() { not result }

  // It gives up no more of its range than the key calls for, and at most searches afresh.
  claim before Scan.read_more(scan, lowest) {
    lowest == key
      and scan.is_placed_as(old self)
      and (scan.onward == old @onward or scan.onward is :by_key)
  }

  claim before Scan.read_more_backward(scan, highest) {
    highest == key and scan.is_placed_as(old self) and scan.uncopied_end == old @uncopied_end
  }

  claim if @is_backward {
    last Scan.read_more_backward(scan, _) returned found
      and result == found
      and identical(self, scan)
  } else {
    last Scan.read_more(scan, _) returned found and result == found and identical(self, scan)
  }

  // Short skips often leave a small leaf, so they look nearby first. They seldom leave a large one,
  // and there a look that's wasted would add much to a search, which has few levels.
  looks_nearby = @tree.capacity <= small_capacity and (Int(@last) - @at).abs() < entries.few
  @last = @at
  if @is_backward {
    if looks_nearby { @tree.trim_path(:up_to(key), edit @path) } else { @path.clear() }
    return @read_more_backward(key)
  }

  tries_neighbor = looks_nearby and Limit.before(@end).admits(key)
  if @onward is :next_leaf(_) and not tries_neighbor { @onward = :by_key }
  @read_more(key)
}

// Reverses the scan's direction, within the same range. If it's at an entry it stays there, and
// goes on with the nearest one beyond. If it hasn't begun, or has ended, it starts again from the
// other end. Either way it sees every change that has finished by now.
pub fn Scan.turn(edit self) {
  claim @is_backward != old @is_backward and @start == old @start and @end == old @end
  claim @is_at_entry() == (old self).is_at_entry()
  claim if @is_at_entry() {
    @position() == (old self).position() and @rows.rows[@at] == (old @rows).rows[old @at]
  } else {
    @is_fresh()
  }

  // It returns nothing more from an earlier copy, and searches for all that's now ahead of it.
  claim @at == @last and @onward is :by_key and @path.is_empty()
  claim if @is_backward { @uncopied_end == @resume_point() }

  @has_begun = @is_at_entry()
  @is_backward = not @is_backward
  @last = @at
  @onward = :by_key
  @path.clear()
  if @is_backward {
    @uncopied_end = if @has_begun { copy @buffer[..@key_size] } else { @end }
  }
}

// The key of the entry that `advance` or `skip_to` moved to.
pub fn Scan.key(self) -> [u8] {
  require @is_at_entry()
  claim result == @position() and result == @rows.rows[@at].key

  @buffer[..@key_size]
}

pub fn Scan.value(self) -> Int {
  require @is_at_entry()
  claim result == @rows.rows[@at].value

  @rows.value(@at)
}

// Whether the last call of `advance` or `skip_to` found an entry.
pub fn Scan.is_at_entry(self) -> Bool { @rows.count > 0 }

// A scan that starts at this key goes on just after the last entry that this one returned. It's
// only bytes, so it can be kept for any time, or handed to a client. It panics if this scan is
// going backward, as what that resumes from may be no key at all.
pub fn Scan.resume_key(self) -> List<u8> {
  claim every key: List<u8> { @is_ahead(key) == not key.less(result) }

  prove every key: List<u8> { @position().less(key) == not key.less(@position() + [0]) } by {
    keys.nothing_comes_between(@position(), key)
  }

  if @is_backward {
    panic("a backward scan has a resume_point, and no resume_key")
  }

  if @has_begun { concat([@buffer[..@key_size], "\0"]) } else { @start }
}

// Going backward, this is the end to give a new backward scan, with the same start. None means no
// end, which isn't the empty key. Going forward, it's the `resume_key`.
pub fn Scan.resume_point(self) -> List<u8>? {
  claim every key: List<u8> {
    @is_ahead(key) == if @is_backward { is_before(key, result) } else { not is_before(key, result) }
  }

  if not @is_backward { return @resume_key() }
  if @has_begun { copy @buffer[..@key_size] } else { @end }
}

pub Scan is Iterator {
  fn next(edit self) -> Entry? uses Nodes {
    claim if result is some(entry) {
      entry.key == @position() and entry.value == @value() and @has_moved_on_from(old self)
    } else {
      @has_copied_all() and not @is_at_entry()
    }

    if @advance() { Entry { key: @key(), value: @value() } } else { none }
  }
}

// Reads leaves until one has entries in the range, moves to the first, and returns whether one did.
// It passes over any keys below `lowest`.
fn Scan.read_more(edit self, lowest: [u8]? = none) -> Bool {
  proved require not @is_backward and @at == @last
  claim if result {
    @has_moved_on_from(old self) and @at == 0 and @last == @rows.count - 1
  } else {
    @is_still_at(old self) and @has_copied_all()
  }

  claim if result and lowest is some(key) { not @position().less(key) }
  claim if (old self).has_copied_all() { not result }

  // It asks each leaf for just the keys that it has yet to pass, from the lowest on.
  spec unpassed = (old self).position() + (if old @has_begun { [0] } else { [] })
  claim before Nodes.copy_rows(_, _, _, first, limit, _) {
    first == (if lowest is some(key) and unpassed.less(key) { key } else { unpassed })
      and limit == old @end
  }

  @rows.clear()
  if @has_begun {
    @buffer.truncate(@key_size)
    @buffer.push(0)
  }

  next = if @has_begun { @buffer[..@key_size + 1] } else { @start[..] }
  start = if lowest is some(key) and next.less(key) { key } else { next }
  while @rows.count == 0 {
    invariant @rows.count == 0 or is_copy(@rows, start, @end)
    invariant if old @onward is :nowhere { @onward is :nowhere and @rows.count == 0 }

    @onward = match @onward {
      :by_key => search(@tree, start, @end, edit @rows)
      :next_leaf(leaf) => read_leaf(@tree, leaf, start, @end, edit @rows)
      :nowhere => return false
    }
  }

  proof keys.nothing_comes_between((old self).position(), @rows.rows[0].key)
  (@at, @last) = (0, @rows.count - 1)
  @key_size = @rows.write_key(@at, edit @buffer)
  @has_begun = true
  true
}

// The same going backward, so it moves to the last of the entries, and passes over any keys above
// `highest`.
fn Scan.read_more_backward(edit self, highest: [u8]? = none) -> Bool {
  proved require @is_backward and @at == @last
  claim if result {
    @has_moved_on_from(old self) and @at == @rows.count - 1 and @last == 0
  } else {
    @is_still_at(old self) and @has_copied_all()
  }

  claim if result and highest is some(key) { not key.less(@position()) }
  claim if (old self).has_copied_all() { not result }

  // It asks for all that it has yet to copy, up to the highest, and only goes past a leaf that had
  // none of that.
  claim before Nodes.copy_last_rows(_, _, first, limit, _) {
    first == old @start
      and if Nodes.copy_last_rows called {
        last Nodes.copy_last_rows(_, _, _, left, copied) returned _
          and limit == left
          and copied.count == 0
      } else {
        is_lowered(limit, old @uncopied_end, highest)
      }
  }

  // It keeps the last copy, and the end that it left.
  claim if Nodes.copy_last_rows called {
    last Nodes.copy_last_rows(_, _, _, left, copied) returned _
      and @uncopied_end == left
      and @rows.rows == copied.rows
  } else {
    is_lowered(@uncopied_end, old @uncopied_end, highest)
  }

  @rows.clear()
  if highest is some(key) and Limit.before(@uncopied_end).admits(key) {
    end_just_after(key, edit @uncopied_end)
  }

  spec first_end = @uncopied_end
  prove every key: List<u8> {
    if is_before(key, first_end) {
      is_before(key, old @uncopied_end) and not (highest is some(high) and high.less(key))
    }
  } by {
    if highest is some(high) { keys.nothing_comes_between(high, key) }
  }

  var side_step: Link? = none
  while @rows.count == 0 {
    invariant @uncopied_end == first_end
      or (@uncopied_end is some(cut) and is_before(cut, first_end))
    invariant @rows.count == 0
      or (is_copy(@rows, @start, first_end)
        and is_copy(@rows, @start, old @uncopied_end)
        and not is_before(@rows.rows[0].key, @uncopied_end))

    if not Limit.before(@uncopied_end).admits(@start) { return false }
    leaf = side_step.take() else @tree.descend_backward(Limit.before(@uncopied_end), edit @path)
    visit = Nodes.copy_last_rows(leaf.shelf(), leaf, @start, edit @uncopied_end, edit @rows)
    if visit is :go_to(right) { side_step = right }
  }

  (@at, @last) = (@rows.count - 1, 0)
  @key_size = @rows.write_key(@at, edit @buffer)
  @has_begun = true
  true
}

// Whether the end is as it was, or else just after the highest key, if that's before it.
spec fn is_lowered(end: [u8]?, was: [u8]?, highest: [u8]?) -> Bool {
  if highest is some(key) and is_before(key, was) { end == key + [0] } else { end == was }
}

// Makes this key the last that's before the end, in the memory that the end already has.
fn end_just_after(key: [u8], edit end: List<u8>?) {
  claim end == key + [0]

  var bytes = end.take() else []
  bytes.clear()
  bytes.extend(key)
  bytes.push(0)
  end = bytes
}

// Copies rows from a leaf, if it's still there, and returns where the next ones are. A skip may
// start above that leaf. It then tries one more, since a few entries can fill a small one.
fn read_leaf(tree: Tree, leaf: Link, start: [u8], end: [u8]?, edit rows: Entries) -> Onward {
  proved require rows.count == 0
  claim rows.count == 0 or is_copy(rows, start, end)

  // It goes where this leaf sends it, and searches again if the leaf is gone.
  claim before Nodes.copy_rows(_, _, asked, _, _, _) {
    if Nodes.copy_rows called {
      last Nodes.copy_rows returned :go_to(right) and asked == right
    } else {
      asked == leaf
    }
  }

  claim last Nodes.copy_rows returned answer
    and result == if answer is :done(onward) { onward } else { :by_key }

  var visit = Nodes.copy_rows(leaf.shelf(), tree.id, leaf, start, end, edit rows)
  if visit is :go_to(right) {
    visit = Nodes.copy_rows(right.shelf(), tree.id, right, start, end, edit rows)
  }

  if visit is :done(onward) { onward } else { :by_key }
}

// Copies rows from the leaf that has `start`, and returns where the next ones are.
fn search(tree: Tree, start: [u8], end: [u8]?, edit rows: Entries) -> Onward {
  proved require rows.count == 0
  claim rows.count == 0 or is_copy(rows, start, end)

  // Unless the range is empty, only a leaf decides where it goes.
  claim if is_before(start, end) {
    last Nodes.copy_rows returned :done(onward) and result == onward
  }

  if not Limit.before(end).admits(start) { return :nowhere }
  tree.visit(0, start, leaf => Nodes.copy_rows(leaf.shelf(), tree.id, leaf, start, end, edit rows))
}
