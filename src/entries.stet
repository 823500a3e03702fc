// A node's entries: sorted keys, each with an Int, packed into records of one size.
//
// A record has a key's head, its value, its size and where its tail begins. Each of those takes
// only as many bytes as this node needs, so a search reads few cache lines. An entry that doesn't
// fit the layout has the records packed again, in one that it does fit.

part packing, seeking, proofs/records, proofs/entries, proofs/changes, proofs/packing

import ./buckets { Buckets }
import ./column { Column, Width, overhang, same_outside }
import ./pattern { Pattern, Place, max_window, top_bytes }
import ./rows {
  Row, Rows, has_key_at, in_order, is_gap_for, is_landing, is_short_of, is_spot_of, share_prefix,
  sorts_around,
}

// A head is read together with the bytes before it, so the first record comes after this many.
const lead = 8

const cache_line = 64

// A scan copies a leaf's tails in one piece if they take at most so many bytes. If they take more,
// it copies only so many of them, one by one.
const small_spill = 8192
const most_tails_loaded = 48

type Position = Int where 0 <= it <= u16.max_value()

// Where a key is among the entries, or else where it would go.
pub data Spot { at: Position, is_present: Bool }

// What a search is for, which decides the records that it starts to load.
pub type Purpose = look_up | change | scan

// The fields that a search reads come first, so that they share cache lines.
pub type Entries {
  records: List<u8> = [],
  pub readonly count: u16 = 0,

  // Where the first record begins. There's room at both ends, so a change moves the fewer records.
  origin: u16 = lead,
  stride: u8 = 0,

  // The size of every key, if each one exactly fills the pattern's window. A head is then all that
  // there is to compare. Otherwise it's -1.
  even_size: i8 = -1,
  values: Column = Column {},
  buckets: Buckets = Buckets.empty(),
  pattern: Pattern = Pattern.empty(),
  sizes: Column = Column {},
  tail_starts: Column = Column {},

  // The bytes before the pattern's window, and then the tails in any order. A removed key's tail
  // stays until there are enough of those to pay for a pass over the records.
  spill: List<u8> = [],
  dead_bytes: Size = 0,

  // How many keys haven't fitted the layout since the node last split or merged.
  misfits: u8 = 0,

  // What the records stand for. The claims are in terms of this, and it takes no memory.
  pub readonly rows: ProofOnly<List<Row>> = proof_only([]),
}

// Whether the records hold just these rows.
pub spec fn Entries.is_readable(self) -> Bool {
  @is_laid_out() and @rows.size == @count and every at in 0..@count { @stores(at, @rows[at]) }
}

// Whether they can be searched and changed too.
pub spec fn Entries.is_valid(self) -> Bool {
  @is_readable() and in_order(@rows) and @buckets.is_exact(@heads())
}

pub spec fn Spot.is_right(self, rows: [Row], key: [u8]) -> Bool {
  is_spot_of(rows, key, @at) and @is_present == has_key_at(rows, key, @at)
}

pub fn Entries.empty() -> Entries {
  claim result.is_valid() and result.count == 0

  Entries {}
}

pub inline fn Entries.value(self, at: Int) -> Int {
  require 0 <= at < @count
  claim result == @record_at(at).value
  claim if @is_readable() { result == @rows[at].value }

  @values.read(@records, @record(at))
}

pub fn Entries.key(self, at: Int) -> List<u8> {
  claim if @is_readable() { 0 <= at < @count and result == @rows[at].key }

  var key = List<u8>()
  key.truncate(@write_key(at, edit key))
  key
}

// Puts a key at the start of the buffer, which it may lengthen, and returns the key's size.
pub fn Entries.write_key(self, at: Int, edit buffer: List<u8>) -> Size {
  require 0 <= at < @count
  claim if @is_readable() {
    begins_with(buffer, result, @rows[at].key) and @has_frame(buffer)
  }

  size = @size_of(at)
  needed = max(size, @pattern.start + max_window)
  if buffer.size < needed { buffer.grow_to(needed, 0) }
  if @pattern.start > 0 { buffer[..@pattern.start].copy_from(@prefix()) }
  @pattern.write_window(@head(at), edit buffer[@pattern.start..])
  if size > @pattern.end { buffer[@pattern.end..size].copy_from(@tail(at)) }
  proof if @is_readable() { key_is_written(self, at, @record_at(at).head, buffer) }
  size
}

// The same, for a buffer that has another of these keys, so that only some bytes need to change.
pub inline fn Entries.overwrite_key(self, at: Int, edit buffer: List<u8>) -> Size {
  proved require @is_readable() and 0 <= at < @count and @has_frame(buffer)
  claim begins_with(buffer, result, @rows[at].key) and @has_frame(buffer)

  if @even_size < 0 { return @overwrite_uneven_key(at, edit buffer) }
  @pattern.overwrite_window(@rough_head(at), edit buffer[..max_window])
  proof key_is_written(self, at, @rough_head(at), buffer)
  Int(@even_size)
}

inline fn Entries.overwrite_uneven_key(self, at: Int, edit buffer: List<u8>) -> Size {
  proved require @is_readable() and 0 <= at < @count and @has_frame(buffer)
  claim begins_with(buffer, result, @rows[at].key) and @has_frame(buffer)

  size = @size_of(at)
  @pattern.overwrite_window(@rough_head(at), edit buffer[@pattern.start..][..max_window])
  if size > @pattern.end {
    if buffer.size < size { buffer.grow_to(size, 0) }
    buffer[@pattern.end..size].copy_from(@tail(at))
  }

  proof key_is_written(self, at, @rough_head(at), buffer)
  size
}

pub inline fn Entries.find(self, key: [u8], purpose: Purpose = :look_up) -> Spot {
  proved require @is_valid()
  claim result.is_right(@rows, key)

  head = @even_head(key) else return @find_uneven(key, purpose)
  proof even_keys_sort_by_head(self, key)
  at = @count_heads_up_to(head, purpose)
  if at > 0 and @head(at - 1) == head { return Spot { at: at - 1, is_present: true } }
  Spot { at, is_present: false }
}

// Returns how many of the keys aren't above this one.
pub inline fn Entries.count_up_to(self, key: [u8]) -> Int {
  proved require @is_valid()
  claim 0 <= result <= @count
  claim every i in 0..@count { key.less(@rows[i].key) == (i >= result) }

  if @even_head(key) is some(head) {
    proof even_keys_sort_by_head(self, key)
    return @count_heads_up_to(head, :look_up)
  }

  spot = @find_uneven(key, :look_up)
  spot.at + Int(spot.is_present)
}

// This handles any key, including those that `even_head` turns down.
fn Entries.find_uneven(self, key: [u8], purpose: Purpose) -> Spot {
  proved require @is_valid()
  claim result.is_right(@rows, key)

  if @count == 0 { return Spot { at: 0, is_present: false } }
  proof rows_fit(self)
  (head, fits) = match @place(key) {
    :at(own) => (own, true)
    :below(next) => (next, false)
    :above_all => return Spot { at: @count, is_present: false }
  }

  at = if head == 0 { 0 } else { @count_heads_up_to(head - 1, purpose) }
  proof if fits { keys_sort_by_head(self, key) }
  if not fits or at == @count or @head(at) != head { return Spot { at, is_present: false } }
  if key.size <= @pattern.end and key.size == @size_of(at) { return Spot { at, is_present: true } }

  found = @search_equal_heads(head, key, at - 1, is_backward: false, seeks_match: true)
  Spot { at: found.row, is_present: found.is_match }
}

// Where a key stands among the heads, even if it lacks the bytes that come before them.
inline fn Entries.place(self, key: [u8]) -> Place {
  proved require @is_valid() and @count > 0
  claim match result {
    :at(head) => @has_room_in_head(key) and head == @pattern.head_of(key)
    :below(next) => every i in 0..@count {
      @rows[i].key != key and @rows[i].key.less(key) == (@heads()[i] < next)
    }
    :above_all => every i in 0..@count { @rows[i].key.less(key) }
  }

  proof rows_fit(self)
  if not @has_prefix(key) {
    // A key that lacks the prefix is on the same side of every row.
    proof prefix_decides(self, key)
    return if key.less(@prefix()) { :below(0) } else { :above_all }
  }

  @pattern.place(key)
}

// Only a search that seeks a match reports one, as that takes another comparison for each row.
data Landing { row: Int, is_match: Bool }

// Finds the first row after `from`, in that direction, that isn't short of the key. The caller has
// already passed the rows whose heads are short of it.
//
// Any number of keys may share a head. But usually few do, and a skip usually ends near where it
// began. So this looks close by, and further each time, before it halves the rest.
inline fn Entries.search_equal_heads(
  self,
  head: u64,
  key: [u8],
  from: Int,
  is_backward: Bool,
  seeks_match: Bool,
) -> Landing {
  proved require @is_valid() and @has_room_in_head(key) and head == @pattern.head_of(key)
  proved require if is_backward {
    0 <= from <= @count and every i in 0..from { @heads()[i] <= head }
  } else {
    -1 <= from < @count and every i in from + 1..@count { @heads()[i] >= head }
  }

  claim is_landing(@rows, key, from, is_backward, result.row)
  claim if seeks_match { result.is_match == has_key_at(@rows, key, result.row) }

  proof rows_fit(self)
  proof keys_sort_by_head(self, key)
  (first, stop) = if is_backward { (0, from) } else { (from + 1, Int(@count)) }
  var low = first, high = stop
  while low < high {
    invariant first <= low <= high <= stop
    invariant every i in first..low { is_short_of(@rows[i].key, key, is_backward) != is_backward }
    invariant every i in high..stop { is_short_of(@rows[i].key, key, is_backward) == is_backward }
    invariant every i in first..stop { not seeks_match or low <= i < high or @rows[i].key != key }

    middle = if is_backward {
      high - 1 - min(high - low, stop - high) / 2
    } else {
      low + min(high - low, low - first) / 2
    }

    proof sorts_around(@rows, middle)
    var is_short = false
    if @head(middle) == head {
      is_short = @ends_short_of(middle, key, is_backward, seeks_match)
        else return Landing { row: middle, is_match: true }
    }

    if is_short == is_backward { high = middle } else { low = middle + 1 }
  }

  Landing { row: low - Int(is_backward), is_match: false }
}

// Whether a row is short of a key that has the same head, or none if it's the match that's sought.
// Only their tails can tell them apart, or else their sizes if they end in zeros.
inline fn Entries.ends_short_of(
  self,
  at: Int,
  key: [u8],
  is_backward: Bool,
  seeks_match: Bool,
) -> Bool? {
  proved require @is_readable() and 0 <= at < @count
  proved require @has_room_in_head(key) and @heads()[at] == @pattern.head_of(key)
  claim (result is none) == (seeks_match and @rows[at].key == key)
  claim result is none or result == is_short_of(@rows[at].key, key, is_backward)

  proof row_fits(self, at)
  proof pattern.heads_sort_as_keys(@pattern, key, @rows[at].key)
  proof pattern.heads_sort_as_keys(@pattern, @rows[at].key, key)
  if key.size <= @pattern.end {
    size = @size_of(at)
    if seeks_match and size == key.size { return none }
    return if is_backward { key.size < size } else { size < key.size }
  }

  (own, sought) = (@tail(at), key[@pattern.end..])
  if seeks_match and own == sought { return none }
  if is_backward { sought.less(own) } else { own.less(sought) }
}

// Adds an entry at the spot that `find` gave for its key.
pub inline fn Entries.insert(edit self, at: Int, key: [u8], value: Int) {
  require 0 <= at <= @count
  proved require @is_valid() and is_gap_for(@rows, key, at)
  claim @is_valid() and @rows == (old @rows)[..at] + [Row { key, value }] + (old @rows)[at..]

  head = @head_if_it_fits(key) else return @repack_with(at, key, value)
  if not @values.fits(value) { @widen_values(value) }
  spec before = self
  @open_gap(at)
  spec dealt = @buckets
  @buckets.add(head)
  prove every i in at..before.count { @stores(i + 1, @rows[i]) }
  @write(at, head, key, value)
  prove every i in 0..at { @stores(i, @rows[i]) }
  @rows = proof_only(@rows[..at] + [Row { key, value }] + @rows[at..])
  proof row_is_added(before, self, dealt, at, Row { key, value })
}

// Moves the records on one side of `at` away from it, to make room for one more.
inline fn Entries.open_gap(edit self, at: Int) {
  proved require @is_valid() and 0 <= at <= @count
  claim @is_laid_out() and @count == old @count + 1 and @buckets.is_exact(@heads())
  claim @has_all_but(old self, at)

  if 2 * at < @count {
    if @origin < lead + @stride { @make_room(at) }
    spec before = self
    @records.copy_items(@origin, @origin - @stride, at * @stride)
    @origin -= @stride
    proof records_move(before, self, 0, at, 0)
    proof records_move(before, self, at, @count, 1)
  } else {
    if @record(Int(@count) + 1) + overhang > @records.size { @make_room(at) }
    spec before = self
    @records.copy_items(@record(at), @record(at + 1), (@count - at) * @stride)
    proof records_move(before, self, 0, at, 0)
    proof records_move(before, self, at, @count, 1)
  }

  @count += 1
}

// Changes an entry's value, and returns the one that it had.
pub inline fn Entries.replace(edit self, at: Int, value: Int) -> Int {
  proved require @is_valid()
  claim 0 <= at < @count and @is_valid() and result == (old @rows)[at].value
  claim @rows == (old @rows).with_item_at(at, Row { key: (old @rows)[at].key, value })

  before = @value(at)
  if not @values.fits(value) { @widen_values(value) }
  spec unwritten = self
  @values.write(edit @records, @record(at), value)
  @rows = proof_only(@rows.with_item_at(at, Row { key: @rows[at].key, value }))
  proof column_is_written(unwritten, self, at, @values)
  proof value_is_replaced(unwritten, self, at, value)
  before
}

// Removes an entry, and returns its value.
pub inline fn Entries.remove(edit self, at: Int) -> Int {
  proved require @is_valid()
  claim 0 <= at < old @count and result == (old @rows)[at].value
  claim @is_valid() and @rows == (old @rows)[..at] + (old @rows)[at + 1..]
  claim @count == old @count - 1

  // It never lays out the records again, which would keep the node locked for long.
  claim never uses Entries.of
  claim never uses Entries.deal_buckets

  value = @value(at)
  tail_size = if @even_size < 0 { @tail(at).size } else { 0 }
  @buckets.remove(@head(at))
  @close_gap(at)
  @rows = proof_only(@rows[..at] + @rows[at + 1..])
  proof row_is_removed(old self, self, at)
  if tail_size > 0 {
    @dead_bytes += tail_size
    if @dead_bytes > max(@spill.size / 2, @count) { @drop_dead_tails() }
  }

  value
}

// Moves the records on one side of `at` over it.
inline fn Entries.close_gap(edit self, at: Int) {
  proved require @is_laid_out() and 0 <= at < @count
  claim @is_laid_out() and @count == old @count - 1 and (old self).has_all_but(self, at)

  @count -= 1
  if 2 * at < @count {
    @records.copy_items(@origin, @origin + @stride, at * @stride)
    @origin += @stride
  } else {
    @records.copy_items(@record(at + 1), @record(at), (@count - at) * @stride)
  }

  proof records_move(self, old self, 0, at, 0)
  proof records_move(self, old self, at, @count, 1)
}

pub fn Entries.clear(edit self) {
  claim @count == 0 and @rows.size == 0

  @count = 0
  @rows = proof_only([])
}

// Makes these a copy of the other entries from `first` on, in the memory that they already have.
// It ends before `stop`, or sooner if the keys have long tails.
pub fn Entries.load(edit self, other: Entries, first: Int, stop: Int) {
  require 0 <= first <= stop <= other.count
  proved require other.is_valid()
  claim first + @count <= stop and (@count > 0 or first == stop)
  claim first + @count == stop or (other.has_long_tails() and stop - first > most_tails_loaded)
  claim @is_valid() and @rows == other.rows[first..first + @count]

  has_long_tails = other.has_long_tails()
  count = if has_long_tails { min(stop - first, most_tails_loaded) } else { stop - first }
  var records = @records.take(), spill = @spill.take()
  records.clear()
  spill.clear()
  if count > 0 {
    records.extend(
      other.records[other.record(first) - lead..other.record(first + count) + overhang]
    )
    spill.extend(if has_long_tails { other.prefix() } else { other.spill })
  }

  self = Entries {
    ..other,
    records,
    spill,
    count: u16(count),
    origin: lead,
    buckets: other.buckets.of_run(u16(first), u16(first + count)),
    rows: proof_only(other.rows[first..first + count]),
  }

  proof if count > 0 { records_move(self, other, 0, count, first) }
  if has_long_tails { @gather_tails(other, first) }
}

// The same, but the copy always ends just before `stop`, and may begin after `first`.
pub fn Entries.load_last(edit self, other: Entries, first: Int, stop: Int) {
  require 0 <= first <= stop <= other.count
  proved require other.is_valid()
  claim first <= stop - @count and (@count > 0 or first == stop)
  claim @is_valid() and @rows == other.rows[stop - @count..stop]

  @load(
    other,
    if other.has_long_tails() { max(first, stop - most_tails_loaded) } else { first },
    stop,
  )
}

inline fn Entries.has_long_tails(self) -> Bool { @spill.size - @pattern.start > small_spill }

// Adds the tails that these records had in the other entries, from `first` on, to the spill.
fn Entries.gather_tails(edit self, other: Entries, first: Int) {
  proved require other.is_readable() and 0 <= first and first + @count <= other.count
  proved require @is_laid_out() and @pattern == other.pattern
  proved require @rows == other.rows[first..first + @count]
  proved require @count == 0 or has_prefix_in(other.spill, @pattern.start, @spill)
  proved require every at in 0..@count { @record_at(at) == other.record_at(first + at) }
  claim @is_readable()

  for at in 0..@count {
    invariant every i in 0..at { @stores(i, @rows[i]) }
    invariant every i in at..@count { @record_at(i) == other.record_at(first + i) }

    spec before = self
    tail = other.tail(first + at)
    start = if tail.is_empty() { 0 } else { @spill.size - @pattern.start }
    @tail_starts.write(edit @records, @record(at), start)
    @spill.extend(tail)
    proof column_is_written(before, self, at, @tail_starts)
    proof spill_grows(before, self)
    proof tail_is_moved(
      @pattern,
      other.spill,
      before.spill,
      before.record_at(at),
      @record_at(at),
      @rows[at],
    )
  }
}

// Whether the keys strictly increase. The records have to be well formed.
pub fn Entries.is_sorted(self) -> Bool {
  for at in 1..@count {
    if @head(at - 1) < @head(at) { continue }
    if not @key(at - 1).less(@key(at)) { return false }
  }

  true
}

// Whether every record stands for a key. That says nothing of their order.
pub fn Entries.is_well_formed(self) -> Bool {
  if not @buckets.are_in_order(@count) { return false }
  if @count == 0 { return true }
  if @values.offset != @pattern.head_width
      or @sizes.offset != @values.end()
      or @tail_starts.offset != @sizes.end()
      or @stride != @tail_starts.end()
      or @origin < lead
      or @record(@count) + overhang > @records.size
      or @pattern.start > @spill.size {
    return false
  }

  for at in 0..@count {
    size = @sizes.read(@records, @record(at))
    start = @tail_starts.read(@records, @record(at))
    if size < @pattern.start or start < 0 { return false }
    if @even_size >= 0 and (size != @even_size or size != @pattern.end or @pattern.start > 0) {
      return false
    }

    if max(size - @pattern.end, 0) > @spill.size - @pattern.start - start { return false }

    (first, stop) = @buckets.range_of(@head(at))
    if not (first <= at < stop <= @count) { return false }

    // A short key's head has to have zeros for the bytes that the key lacks.
    if size < @pattern.end and @pattern.place(@key(at)) != :at(@head(at)) { return false }
  }

  true
}

inline fn Entries.record(self, at: Int) -> Int { @origin + at * @stride }

// A head is stored with its lowest byte first. So this is the head in the top bytes of a number,
// above some bytes that don't matter.
inline fn Entries.rough_head(self, at: Int) -> u64 {
  claim result & top_bytes(@pattern.head_width) == @record_at(at).head

  proof load_gives_head(@records, @record(at), @pattern.head_width)
  @records.load_le64(@head_offset(at))
}

inline fn Entries.head_offset(self, at: Int) -> Int { @record(at) + @pattern.head_width - 8 }

inline fn Entries.head(self, at: Int) -> u64 {
  claim result == @record_at(at).head

  @rough_head(at) & top_bytes(@pattern.head_width)
}

inline fn Entries.size_of(self, at: Int) -> Size {
  claim result == @record_at(at).size

  @sizes.read(@records, @record(at))
}

inline fn Entries.prefix(self) -> [u8] { @spill[..@pattern.start] }

inline fn Entries.has_prefix(self, key: [u8]) -> Bool {
  @pattern.start == 0 or key.starts_with(@prefix())
}

inline fn Entries.tail(self, at: Int) -> [u8] {
  claim if @is_readable() and 0 <= at < @count { result == @pattern.rest_of(@rows[at].key) }

  start = @pattern.start + @tail_starts.read(@records, @record(at))
  @spill[start..start + max(@size_of(at) - @pattern.end, 0)]
}

inline fn Entries.even_head(self, key: [u8]) -> u64? {
  proved require @is_laid_out()
  claim if result is some(head) {
    key.size == @even_size and @pattern.fits(key) and head == @pattern.head_of(key)
  }

  if key.size == @even_size { @pattern.head_of_window(key) } else { none }
}

inline fn Entries.count_heads_up_to(self, head: u64, purpose: Purpose) -> Position {
  proved require @is_valid()
  claim result <= @count and every i in 0..@count { (@heads()[i] <= head) == (i < result) }

  (first, stop) = @buckets.range_of(head)
  if stop == 0 { return 0 }
  @prefetch(first, stop, purpose)

  heads = @records[@head_offset(0)..]
  limit = head | column.mask(8 - @pattern.head_width)
  spec answer = count_up_to(@heads(), head)
  proof loads_compare_as_heads(self, head)

  // `last` is the last record that's known not to be above the head.
  var last = Int(first) - 1, high = Int(stop) - 1
  while high - last > 15 {
    invariant -1 <= last < answer <= high + 1 and 0 <= high < @count

    middle = (last + high + 1) >> 1
    if heads.load_le64(middle * @stride) <= limit { last = middle } else { high = middle - 1 }
  }

  // These steps have no branch, since nothing could predict one.
  for step in [8, 4, 2, 1] {
    next = min(last + step, high)
    last = if heads.load_le64(next * @stride) <= limit { next } else { last }

    // Each step halves the records that are in doubt.
    prove -1 <= last < answer <= last + step
  }

  last + 1
}

// Starts to load a bucket's records, and those that will be moved or copied, so that their cache
// misses overlap instead of queuing up.
inline fn Entries.prefetch(self, first: Position, stop: Position, purpose: Purpose) {
  var low = @record(first) - lead, high = @record(stop)
  match purpose {
    :look_up => {}
    :change => if first + stop < @count { low = @origin } else { high = @record(@count) }
    :scan => high = @record(@count)
  }

  while low < high {
    @records.prefetch(low)
    low += cache_line
  }

  @records.prefetch(high)
}

// Returns the key's head, unless the layout has no room for the key.
inline fn Entries.head_if_it_fits(self, key: [u8]) -> u64? {
  proved require @is_laid_out()
  claim if result is some(head) { @has_room_for(key) and head == @pattern.head_of(key) }

  if key.size == @even_size { return @pattern.head_of_window(key) }
  if @count == 0 or not @has_prefix(key) or not @sizes.fits(key.size) { return none }

  // The tail's end has to fit too, since a copy for a scan puts the tails in another order.
  if not @tail_starts.fits(@spill.size - @pattern.start + @pattern.tail_of(key).size) {
    return none
  }

  if @pattern.place(key) is :at(head) { head } else { none }
}

// Fills in a record, and stores the key's tail.
inline fn Entries.write(edit self, at: Int, head: u64, key: [u8], value: Int) {
  proved require @is_laid_out() and 0 <= at < @count
  proved require @has_room_for(key) and head == @pattern.head_of(key)
  claim @stores(at, Row { key, value }) and @spill == old @spill + @pattern.rest_of(key)
  claim @records.size == (old @records).size
  claim every i in 0..@count {
    every row: Row {
      if i != at and (old self).stores(i, row) { @stores(i, row) }
    }
  }

  start = if key.size > @pattern.end { @spill.size - @pattern.start } else { 0 }
  proof pattern.head_has_its_width(@pattern, key)
  @write_record(at, head, value, key.size, start)
  if @even_size < 0 and key.size > @pattern.end { @spill.extend(key[@pattern.end..]) }
  proof spill_grows(old self, self)
}

inline fn Entries.write_record(
  edit self,
  at: Int,
  head: u64,
  value: Int,
  size: Int,
  tail_start: Int,
) {
  proved require @is_laid_out() and 0 <= at < @count and head & ~top_bytes(@pattern.head_width) == 0
  proved require @sizes.width + @tail_starts.width > 0 or (@sizes.fits(size) and tail_start == 0)
  claim @record_at(at) == Record { head, value, size, tail_start }
  claim @records.size == (old @records).size and @has_other_records(old self, at)

  @write_head(at, head)
  spec with_head = self
  @values.write(edit @records, @record(at), value)
  proof column_is_written(with_head, self, at, @values)
  if @stride > @values.end() {
    spec with_value = self
    @sizes.write(edit @records, @record(at), size)
    proof column_is_written(with_value, self, at, @sizes)
    spec with_size = self
    @tail_starts.write(edit @records, @record(at), tail_start)
    proof column_is_written(with_size, self, at, @tail_starts)
  }
}

inline fn Entries.write_head(edit self, at: Int, head: u64) {
  proved require @is_laid_out() and 0 <= at < @count and head & ~top_bytes(@pattern.head_width) == 0
  claim @record_at(at).head == head
  claim @records.size == (old @records).size and @has_other_records(old self, at)

  before = @rough_head(at) & ~top_bytes(@pattern.head_width)
  @records.store_le64(@head_offset(at), head | before)
  proof load_gives_head(@records, @record(at), @pattern.head_width)
  proof high_bytes_changed(old @records, @records, @head_offset(at), @pattern.head_width)
  proof one_record_changes(old self, self, at)
}
