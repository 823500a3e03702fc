// A range scan copies one leaf at a time, and holds no lock between calls. This module keeps its
// place in that copy. src/forward.stet and src/backward.stet find the next one.
//
// A skip searches the rest of the copy. If its key is beyond that, it takes the next copy as a step
// would, but from that key on.

pub module

import ./src/backward { Backward }
import ./src/copies { is_copy }
import ./src/entries { Entries, begins_with }
import ./src/forward { Forward }
import ./src/keys
import ./src/limit { is_before }
import ./src/rows
import ./src/tree { Tree }
import ./shelves { Nodes }

pub data Entry { key: List<u8>, value: Int }

// Where the next copy comes from.
type Source = forward(Forward) | backward(Backward)

pub type Scan {
  tree: Tree,
  start: List<u8>,
  end: List<u8>?,
  pub readonly is_backward: Bool,

  // The scan is at the row `at` of its copy. All of the rows are `usable`, until a turn or a skip
  // beyond them leaves it none to move to.
  rows: Entries = Entries.empty(),
  at: u16 = 0,
  usable: u16 = 0,

  // Once the scan has begun, this begins with the last key that was returned.
  buffer: List<u8> = [],
  key_size: Size = 0,
  has_begun: Bool = false,

  // This has all that only one of the directions needs.
  source: Source,
}
  claim @is_backward == (@source is :backward(_))
  claim @key_size <= @buffer.size
  claim @usable == 0 or @usable == @rows.count
  claim @rows.count == 0 or (@has_begun and @at < @rows.count)
  claim @rows.count == 0 or (is_copy(@rows, @start, @end) and @rows.has_frame(@buffer))
  claim @rows.count == 0 or begins_with(@buffer, @key_size, @rows.rows[@at].key)
  claim not @has_begun or is_in_range(@buffer[..@key_size], @start, @end)

  // Going backward, it never copies a key that it has passed, or has copied and will come to.
  claim if @source is :backward(source) {
    if @usable > 0 {
      not is_before(@rows.rows[0].key, source.uncopied_end)
    } else if @has_begun {
      not is_before(@buffer[..@key_size], source.uncopied_end)
    } else {
      source.uncopied_end == @end or source.has_copied_all(@start)
    }
  }

spec fn is_in_range(key: [u8], start: [u8], end: [u8]?) -> Bool {
  not key.less(start) and is_before(key, end)
}

// The key that the scan returned last, or its start if it's fresh or has found none.
pub spec fn Scan.position(self) -> [u8] {
  if @has_begun { @buffer[..@key_size] } else { @start }
}

// Whether the scan has yet to pass this key.
pub spec fn Scan.is_ahead(self, key: [u8]) -> Bool {
  if @is_backward {
    if @has_begun { key.less(@position()) } else { is_before(key, @end) }
  } else {
    if @has_begun { @position().less(key) } else { not key.less(@position()) }
  }
}

// Whether the scan has returned nothing, and has its whole range still to copy.
pub spec fn Scan.is_fresh(self) -> Bool {
  not @has_begun and match @source {
    :forward(source) => source.onward is :by_key
    :backward(source) => source.uncopied_end == @end
  }
}

internal fn Scan.new(tree: Tree, start: [u8], end: [u8]?) -> Scan {
  claim every key: List<u8> { result.is_ahead(key) == not key.less(start) }
  claim result.start == start and result.end == end and result.is_fresh() and not result.is_backward

  Scan { tree, start, end, is_backward: false, source: :forward(Forward.new()) }
}

internal fn Scan.backward(tree: Tree, start: [u8], end: [u8]?) -> Scan {
  claim every key: List<u8> { result.is_ahead(key) == is_before(key, end) }
  claim result.start == start and result.end == end and result.is_fresh() and result.is_backward

  Scan { tree, start, end, is_backward: true, source: :backward(Backward.new(end)) }
}

spec fn Scan.has_course_of(self, other: Scan) -> Bool {
  @start == other.start and @end == other.end and @is_backward == other.is_backward
}

pub spec fn Scan.has_moved_on_from(self, before: Scan) -> Bool {
  @has_begun
    and @is_at_entry()
    and before.is_ahead(@position())
    and is_in_range(@position(), before.start, before.end)
    and @has_course_of(before)
}

spec fn Scan.is_placed_as(self, other: Scan) -> Bool {
  @has_begun == other.has_begun and @position() == other.position() and @has_course_of(other)
}

pub spec fn Scan.is_still_at(self, before: Scan) -> Bool {
  @is_placed_as(before) and not @is_at_entry()
}

// Whether there's nowhere left to look.
spec fn Scan.has_copied_all(self) -> Bool {
  match @source {
    :forward(source) => source.has_copied_all()
    :backward(source) => source.has_copied_all(@start)
  }
}

spec fn Scan.steps_to(self, row: Int) -> Int {
  if @is_backward { @at - row } else { row - @at }
}

// Whether any row of the copy is still to come.
spec fn Scan.has_rows_left(self) -> Bool {
  @usable > 0 and (@steps_to(0) > 0 or @steps_to(@usable - 1) > 0)
}

// Whether it has only moved within the copy that it had before.
spec fn Scan.has_copy_of(self, before: Scan) -> Bool {
  @usable == before.usable and @rows.rows == before.rows.rows and identical(@source, before.source)
}

// Moves to the next entry, or returns false if there's none. Unlike `next`, it allocates no key.
pub inline fn Scan.advance(edit self) -> Bool uses Nodes {
  // These steps only read, so a scan shares its locks with searches and with other scans.
  claim never uses Nodes except [
    Nodes.find_child,
    Nodes.copy_rows,
    Nodes.find_last_child,
    Nodes.copy_last_rows,
  ]

  // Each key is beyond the one before and within the range, whatever other threads have done.
  claim if result { @has_moved_on_from(old self) } else { @is_still_at(old self) }

  // It only ends when there's nowhere left to look.
  claim result or (@has_copied_all() and not (old self).has_rows_left())

  // Once it has ended, it stays so.
  claim if (old self).has_copied_all() and not (old self).has_rows_left() { not result }

  // No entry that it has copied is skipped.
  claim if (old self).has_rows_left() {
    result and @has_copy_of(old self) and (old self).steps_to(@at) == 1
  }

  row = @next_row()
  if row >= @usable { return @read_more() }
  @move_to(row)
  true
}

// The row before the first wraps around, so that one test against `usable` does for both ends.
inline fn Scan.next_row(self) -> u16 {
  if @is_backward { @at -% 1 } else { @at +% 1 }
}

inline fn Scan.move_to(edit self, row: u16) {
  proved require row < @usable

  @at = row
  @key_size = @rows.overwrite_key(row, edit @buffer)
}

// Whether the scan comes to the first of these keys before the second.
pub spec fn Scan.is_short_of(self, found: [u8], key: [u8]) -> Bool {
  rows.is_short_of(found, key, @is_backward)
}

pub spec fn Scan.has_skipped_from(self, before: Scan, key: [u8]) -> Bool {
  @has_moved_on_from(before) and not @is_short_of(@position(), key)
}

// Whether this row of the copy is still to come, and isn't short of the key.
spec fn Scan.could_skip_to(self, row: Int, key: [u8]) -> Bool {
  0 <= row < min(@usable, @rows.rows.size)
    and @steps_to(row) > 0
    and not @is_short_of(@rows.rows[row].key, key)
}

// Whether it has only moved within the copy that it had before, and not past this row.
spec fn Scan.is_no_further_than(self, row: Int, before: Scan) -> Bool {
  @has_copy_of(before) and @steps_to(row) >= 0
}

// Moves to the first entry ahead that isn't short of this key, or ends the scan and returns false
// if there's none. It never stays or goes back, so if the scan has reached the key, this is a step.
// Like a step, it may miss a change that was made since the scan began or last turned.
pub inline fn Scan.skip_to(edit self, key: [u8]) -> Bool uses Nodes {
  // These steps only read, as those of `advance` do.
  claim never uses Nodes except [
    Nodes.find_child,
    Nodes.copy_rows,
    Nodes.begins_within,
    Nodes.find_last_child,
    Nodes.copy_last_rows,
  ]

  claim if result { @has_skipped_from(old self, key) } else { @is_still_at(old self) }
  claim result or @has_copied_all()
  claim if (old self).has_copied_all() and not (old self).has_rows_left() { not result }

  // It passes over no entry that it has copied and that would do.
  claim every row in 0..(old @rows).count {
    if (old self).could_skip_to(row, key) { result and @is_no_further_than(row, old self) }
  }

  // Otherwise it reads on from this key, having changed nothing, and stops where that does.
  claim before Scan.skip_past_copy(scan, sought) { identical(scan, old self) and sought == key }
  claim if Scan.skip_past_copy called {
    last Scan.skip_past_copy(scan, _) returned found and result == found and identical(self, scan)
  } else {
    result and @rows.rows == (old @rows).rows
  }

  @skip_in_copy(key) or @skip_past_copy(key)
}

// Skips to a later row of the copy, or returns false and changes nothing if none will do.
inline fn Scan.skip_in_copy(edit self, key: [u8]) -> Bool {
  claim if result {
    @has_skipped_from(old self, key) and (old self).has_rows_left()
  } else {
    identical(self, old self)
  }

  claim every other in 0..(old @rows).count {
    if (old self).could_skip_to(other, key) { result and @is_no_further_than(other, old self) }
  }

  if @next_row() >= @usable { return false }
  row = @rows.seek(key, @at, @is_backward)
  if not (0 <= row < @usable) { return false }
  @move_to(u16(row))
  true
}

// Drops the rest of the copy, which is short of the key, and reads on from that key.
fn Scan.skip_past_copy(edit self, key: [u8]) -> Bool {
  claim if result {
    @has_skipped_from(old self, key)
  } else {
    @is_still_at(old self) and @has_copied_all()
  }

  claim if (old self).has_copied_all() { not result }

  // It gives up no more of its range than the key calls for, and at most searches afresh.
  claim before Scan.read_more(scan, sought) {
    sought == key and scan.is_placed_as(old self) and scan.source.has_rest_of(old @source)
  }

  claim last Scan.read_more(scan, _) returned found and result == found and identical(self, scan)

  @choose_route(key)
  @usable = 0
  @read_more(key)
}

// Whether it still has to copy all that the other had to.
spec fn Source.has_rest_of(self, other: Source) -> Bool {
  match self {
    :forward(now) => other is :forward(was) and (now.onward == was.onward or now.onward is :by_key)
    :backward(now) => other is :backward(was) and now.uncopied_end == was.uncopied_end
  }
}

const small_capacity = 64
const few_rows_dropped = 6

// Guesses whether a skip that's leaving its copy should look nearby before it searches from the
// root. That only affects its speed.
//
// Short skips often leave a small leaf. They seldom leave a large one, and there a look that's
// wasted would add much to a search, which has few levels.
inline fn Scan.choose_route(edit self, key: [u8]) {
  rows_dropped = if @usable == 0 { 0 } else if @is_backward { @at } else { @usable - 1 - @at }
  looks_nearby = @tree.capacity <= small_capacity and rows_dropped < few_rows_dropped
  match edit @source {
    :forward(source) => source.prepare_skip(key, @end, looks_nearby)
    :backward(source) => source.prepare_skip(@tree, key, looks_nearby)
  }
}

// Reverses the scan's direction, within the same range. If it's at an entry it stays there, and
// goes on with the nearest one beyond. If it hasn't begun, or has ended, it starts again from the
// other end. Either way it sees every change that has finished by now.
pub fn Scan.turn(edit self) {
  claim @is_backward != old @is_backward and @start == old @start and @end == old @end
  claim @is_at_entry() == (old self).is_at_entry()
  claim if @is_at_entry() {
    @position() == (old self).position() and @rows.rows[@at] == (old @rows).rows[old @at]
  } else {
    @is_fresh()
  }

  // It returns nothing more from an earlier copy, and searches for all that's now ahead of it.
  claim @usable == 0
  claim match @source {
    :forward(source) => source.onward is :by_key
    :backward(source) => source.uncopied_end == @resume_point() and source.path.is_empty()
  }

  @has_begun = @is_at_entry()
  @usable = 0
  @is_backward = not @is_backward
  @source = if @is_backward {
    :backward(Backward.new(if @has_begun { @buffer[..@key_size] } else { @end }))
  } else {
    :forward(Forward.new())
  }
}

// The key of the entry that `advance` or `skip_to` moved to.
pub fn Scan.key(self) -> [u8] {
  require @is_at_entry()
  claim result == @position() and result == @rows.rows[@at].key

  @buffer[..@key_size]
}

pub fn Scan.value(self) -> Int {
  require @is_at_entry()
  claim result == @rows.rows[@at].value

  @rows.value(@at)
}

// Whether the last call of `advance` or `skip_to` found an entry.
pub fn Scan.is_at_entry(self) -> Bool { @rows.count > 0 }

// A scan that starts at this key goes on just after the last entry that this one returned. It's
// only bytes, so it can be kept for any time, or handed to a client. It panics if this scan is
// going backward, as what that resumes from may be no key at all.
pub fn Scan.resume_key(self) -> List<u8> {
  claim every key: List<u8> { @is_ahead(key) == not key.less(result) }

  prove every key: List<u8> { @position().less(key) == not key.less(@position() + [0]) } by {
    keys.nothing_comes_between(@position(), key)
  }

  if @is_backward {
    panic("a backward scan has a resume_point, and no resume_key")
  }

  if @has_begun { concat([@buffer[..@key_size], "\0"]) } else { @start }
}

// Going backward, this is the end to give a new backward scan, with the same start. None means no
// end, which isn't the empty key. Going forward, it's the `resume_key`.
pub fn Scan.resume_point(self) -> List<u8>? {
  claim every key: List<u8> {
    @is_ahead(key) == if @is_backward { is_before(key, result) } else { not is_before(key, result) }
  }

  if not @is_backward { return @resume_key() }
  if @has_begun { copy @buffer[..@key_size] } else { @end }
}

pub Scan is Iterator {
  fn next(edit self) -> Entry? uses Nodes {
    claim if result is some(entry) {
      entry.key == @position() and entry.value == @value() and @has_moved_on_from(old self)
    } else {
      @has_copied_all() and not @is_at_entry()
    }

    if @advance() { Entry { key: @key(), value: @value() } } else { none }
  }
}

// Takes the next copy that has entries in the range, moves to its first in the scan's direction,
// and returns whether there was one. It passes over any keys that are short of `sought`.
fn Scan.read_more(edit self, sought: [u8]? = none) -> Bool {
  proved require not @has_rows_left()
  claim if result {
    @has_moved_on_from(old self)
      and @usable == @rows.count
      and @at == (if @is_backward { @rows.count - 1 } else { 0 })
  } else {
    @is_still_at(old self) and @has_copied_all()
  }

  claim if result and sought is some(key) { not @is_short_of(@position(), key) }
  claim if (old self).has_copied_all() { not result }

  // Going forward, it asks each leaf for just the keys that it has yet to pass, from `sought` on.
  spec unpassed = (old self).position() + (if old @has_begun { [0] } else { [] })
  claim before Nodes.copy_rows(_, _, _, first, limit, _) {
    first == (if sought is some(key) and unpassed.less(key) { key } else { unpassed })
      and limit == old @end
  }

  // Going backward, it asks its source once, and keeps the copy and the end that this left.
  claim before Backward.copy_next(source, _, start, highest, _) {
    identical(Source.backward(source), old @source) and start == old @start and highest == sought
  }

  claim Backward.copy_next.calls.size <= 1
  claim never uses Nodes.copy_last_rows except [Backward.copy_next]
  claim if @source is :backward(kept) {
    last Backward.copy_next(source, _, _, _, copied) returned _
      and identical(kept, source)
      and @rows.rows == copied.rows
  }

  @rows.clear()
  @usable = 0
  match edit @source {
    :forward(source) => {
      if @has_begun {
        @buffer.truncate(@key_size)
        @buffer.push(0)
      }

      next = if @has_begun { @buffer[..@key_size + 1] } else { @start[..] }
      start = if sought is some(key) and next.less(key) { key } else { next }
      source.copy_next(@tree, start, @end, edit @rows)
      if @rows.count == 0 { return false }
      proof keys.nothing_comes_between((old self).position(), @rows.rows[0].key)
      @at = 0
    }
    :backward(source) => {
      source.copy_next(@tree, @start, sought, edit @rows)
      if @rows.count == 0 { return false }
      @at = @rows.count - 1
    }
  }

  @usable = @rows.count
  @key_size = @rows.write_key(@at, edit @buffer)
  @has_begun = true
  true
}
