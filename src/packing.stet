// Lays out a node's records anew, when it splits or merges, or an entry doesn't fit the old layout.
//
// Any entries can be written out as rows and packed again. Where the keys have one size and no
// tails, it's several times quicker to translate their heads, which keeps the node's lock brief.

part of entries

// How many more records a list has room for, at least, when it has just grown.
const least_room = 12

// A tight layout only suits the keys that are there, so two kinds of key that took turns would have
// it changed every time. After this many changes, a node gets a loose one, which takes more memory
// but suits any key with the same prefix and a size of up to `loose_size`.
const most_misfits = 16
const loose_size = 0xffff

pub type Fit = tight | loose

// Packs the rows from `first` to just before `stop`, which have to be in order.
pub fn Entries.of(rows: Rows, first: Int, stop: Int, fit: Fit = :tight) -> Entries {
  proved require 0 <= first <= stop <= rows.list.size and in_order(rows.list[first..stop])
  claim result.is_valid() and result.rows == rows.list[first..stop]

  count = stop - first
  if count == 0 { return Entries {} }
  pattern = match fit {
    :tight => Pattern.of(count, at => rows.key(first + at))
    :loose => Pattern.loose(rows.key(first).common_prefix(rows.key(stop - 1)).size)
  }

  proof share_prefix(rows.list[first..stop], pattern.start)
  var lowest = Int.max_value(), highest = Int.min_value()
  var shortest = Int.max_value(), longest = 0, tail_bytes = 0
  for at in first..stop {
    invariant tail_bytes >= 0
    invariant every i in first..at { shortest <= rows.list[i].key.size <= longest }
    invariant every i in first..at { tail_bytes > 0 or rows.list[i].key.size <= pattern.end }

    (lowest, highest) = (min(lowest, rows.value(at)), max(highest, rows.value(at)))
    (shortest, longest) = (min(shortest, rows.key(at).size), max(longest, rows.key(at).size))
    tail_bytes += pattern.tail_of(rows.key(at)).size
  }

  // There's room for as many dead tails as `remove` leaves in the spill.
  var most_spill = if tail_bytes == 0 { 0 } else { 2 * tail_bytes + count }
  if fit is :loose {
    (shortest, longest, most_spill) = (0, max(longest, loose_size), max(most_spill, loose_size))
  }

  values = Column.covering(lowest, highest, pattern.head_width)
  sizes = Column.covering(shortest, longest, values.end())
  tail_starts = Column.covering(0, most_spill, sizes.end())
  stride = tail_starts.end()
  var entries = Entries { count: u16(count), stride, pattern, values, sizes, tail_starts }
  if pattern.start == 0 and shortest == longest and longest == pattern.end {
    entries.even_size = i8(longest)
  }

  entries.records = List.filled(entries.record(count) + overhang, 0)
  entries.spill.reserve_exact(pattern.start + tail_bytes)
  entries.spill.extend(rows.key(first)[..pattern.start])
  entries.rows = proof_only(rows.list[first..stop])
  for at in 0..count {
    invariant entries.is_laid_out()
    invariant has_prefix_in(rows.list[first].key, pattern.start, entries.spill)
    invariant every i in 0..at { entries.stores(i, entries.rows[i]) }

    key = rows.key(first + at)
    prove key == entries.rows[at].key
    :at(head) = pattern.place(key) else panic("the pattern was made for these keys")
    entries.write(at, head, key, rows.value(first + at))
  }

  entries.deal_buckets()
  entries
}

// Removes the entries from `first` on, and returns them.
pub fn Entries.split_off(edit self, first: Int) -> Entries {
  require 0 <= first <= @count
  proved require @is_valid()
  claim @count == first and result.count == old @count - first
  claim @is_valid() and @rows == (old @rows)[..first]
  claim result.is_valid() and result.rows == (old @rows)[first..]

  upper = @part(first, @count)
  self = @part(0, first)
  upper
}

// Adds entries whose keys are all above these.
pub fn Entries.append(edit self, upper: Entries) {
  proved require @is_valid() and upper.is_valid() and in_order(@rows + upper.rows)
  claim @is_valid() and @rows == old @rows + upper.rows

  if upper.count > 0 { self = @spliced(@count, upper, :tight) }
}

fn Entries.repack_with(edit self, at: Int, key: [u8], value: Int) {
  proved require @is_valid() and is_gap_for(@rows, key, at)
  claim @is_valid() and @rows == (old @rows)[..at] + [Row { key, value }] + (old @rows)[at..]

  var row = Rows.new()
  row.push(key, value)
  misfits = min(@misfits, most_misfits) + 1
  self = @spliced(at, Entries.of(row, 0, 1), if misfits > most_misfits { :loose } else { :tight })
  @misfits = misfits
}

// The layout stays as it is, since a key like those that were removed may well come again.
fn Entries.drop_dead_tails(edit self) {
  proved require @is_valid()
  claim @is_valid()

  before = Entries { ..self, spill: @spill.take() }
  @spill.reserve_exact(before.spill.size - @dead_bytes)
  @spill.extend(before.prefix())
  @dead_bytes = 0
  @gather_tails(before, 0)
}

// Returns the entries from `first` to just before `stop`, packed as tightly as they can be.
fn Entries.part(self, first: Int, stop: Int) -> Entries {
  require 0 <= first <= stop <= @count
  proved require @is_valid()
  claim result.count == stop - first
  claim result.is_valid() and result.rows == @rows[first..stop]

  if @survey(first, stop) is some(survey) {
    var part = survey.layout(stop - first)
    part.translate(self, first, stop)
    part.deal_buckets()
    return part
  }

  var rows = Rows.new()
  @unpack(first, stop, edit rows)
  Entries.of(rows, 0, rows.size())
}

// Returns these entries with the others among them, from position `at`.
fn Entries.spliced(self, at: Int, others: Entries, fit: Fit) -> Entries {
  spec all = @rows[..at] + others.rows + @rows[at..]
  proved require @is_valid() and others.is_valid() and 0 <= at <= @count and in_order(all)
  claim result.is_valid() and result.rows == all

  if @count == 0 { return others }
  if fit is :tight
      and @survey(0, @count) is some(own)
      and others.survey(0, others.count) is some(theirs)
      and own.joined(theirs) is some(survey) {
    var both = survey.layout(Int(@count) + others.count)
    both.translate(self, 0, at)
    both.translate(others, 0, others.count)
    both.translate(self, at, @count)
    both.deal_buckets()
    return both
  }

  var rows = Rows.new()
  @unpack(0, at, edit rows)
  others.unpack(0, others.count, edit rows)
  @unpack(at, @count, edit rows)
  Entries.of(rows, 0, rows.size(), fit)
}

// What a layout has to hold, for keys of one size that have no tails.
data Survey { pattern: Pattern, lowest: Int, highest: Int }

spec fn Survey.saw(self, row: Row) -> Bool {
  @pattern.fits(row.key) and row.key.size == @pattern.end and @lowest <= row.value <= @highest
}

// Returns none unless there are entries, and their keys are of that kind.
fn Entries.survey(self, first: Int, stop: Int) -> Survey? {
  proved require @is_readable() and 0 <= first <= stop <= @count
  claim if result is some(survey) {
    @even_size >= 0
      and survey.pattern.is_valid()
      and survey.pattern.has_window_of(@pattern)
      and every i in first..stop { survey.saw(@rows[i]) }
  }

  if @even_size < 0 or first == stop { return none }
  sample = @head(first)
  spec top = top_bytes(@pattern.head_width)
  prove sample & ~top == 0
  var differences: u64 = 0, lowest = Int.max_value(), highest = Int.min_value()
  for at in first..stop {
    invariant every i in first..at {
      differs_within(@record_at(i).head, sample, differences & top)
    }

    spec before = differences
    differences |= @rough_head(at) ^ sample
    prove every i in first..=at {
      differs_within(@record_at(i).head, sample, differences & top)
    } by {
      differences_add_up(@record_at(i).head, @rough_head(at), sample, before, top)
    }

    (lowest, highest) = (min(lowest, @value(at)), max(highest, @value(at)))
  }

  pattern = @pattern.narrowed(sample, differences & top_bytes(@pattern.head_width))
  prove every i in first..stop {
    pattern.fits(@rows[i].key) and @rows[i].key.size == pattern.end
  }

  Survey { pattern, lowest, highest }
}

fn Survey.joined(self, other: Survey) -> Survey? {
  proved require @pattern.is_valid() and other.pattern.is_valid()
  claim if result is some(both) {
    both.pattern.is_valid()
      and both.pattern.has_window_of(@pattern)
      and both.pattern.has_window_of(other.pattern)
      and every row: Row {
        if @saw(row) or other.saw(row) { both.saw(row) }
      }
  }

  Survey {
    pattern: try @pattern.joined(other.pattern),
    lowest: min(@lowest, other.lowest),
    highest: max(@highest, other.highest),
  }
}

// Returns no entries, but room for so many.
fn Survey.layout(self, count: Int) -> Entries {
  proved require @pattern.is_valid() and @pattern.start == 0
  claim result.is_readable() and result.rows.size == 0 and result.pattern == @pattern
  claim result.has_even_records()
  claim every row: Row {
    if @saw(row) { result.takes_evenly(row) }
  }

  values = Column.covering(@lowest, @highest, @pattern.head_width)
  Entries {
    records: List.filled(lead + count * values.end() + overhang, 0),
    stride: values.end(),
    even_size: i8(@pattern.end),
    values,
    pattern: @pattern,
    sizes: Column.covering(@pattern.end, @pattern.end, values.end()),
    tail_starts: Column { offset: values.end() },
  }
}

// Adds some of the other entries at the end. The layout has to be from a survey that saw them.
fn Entries.translate(edit self, other: Entries, first: Int, stop: Int) {
  proved require @is_readable() and @has_even_records() and @pattern.has_window_of(other.pattern)
  proved require other.is_readable() and 0 <= first <= stop <= other.count
  proved require every i in first..stop { @takes_evenly(other.rows[i]) }
  claim @is_readable() and @rows == old @rows + other.rows[first..stop]

  shift = @count - first
  @rows = proof_only(@rows + other.rows[first..stop])
  for at in first..stop {
    invariant at + shift == 0 or @start_of(at + shift) <= @records.size
    invariant every i in 0..at + shift { @stores(i, @rows[i]) }

    proof row_fits(other, at)
    proof pattern.head_has_its_width(@pattern, other.rows[at].key)
    @write_last(at + shift, other.pattern.translate(other.head(at), @pattern), other.value(at))
  }

  @count = u16(stop + shift)
}

// Each number is stored with zeros after it, so this spoils any records that follow.
inline fn Entries.write_last(edit self, at: Int, head: u64, value: Int) {
  proved require @has_columns() and @has_even_records() and 0 <= at and @values.fits(value)
  proved require head & ~top_bytes(@pattern.head_width) == 0
  claim @record_at(at).head == head and @record_at(at).value == value
  claim every i in 0..at { @record_at(i) == (old self).record_at(i) }
  claim @start_of(at + 1) <= @records.size

  record = @record(at)
  @records.store_le64(record, head.rotate_left(8 * @pattern.head_width))
  proof turned_head_is_stored(@records, record, head, @pattern.head_width)
  spec with_head = @records
  @records.store_le64(record + @values.offset, @values.distance_of(value))
  proof head_alike(with_head, record, @records, record, @pattern.head_width)
  proof column.load_gives_stored(@records, record + @values.offset, @values.width)
  proof records_move(old self, self, 0, at, 0)
}

// Adds the entries from `first` to just before `stop` to the rows.
fn Entries.unpack(self, first: Int, stop: Int, edit rows: Rows) {
  proved require @is_readable() and 0 <= first <= stop <= @count
  claim rows.list == (old rows).list + @rows[first..stop]

  var key = List<u8>()
  for at in first..stop { rows.push(key[..@write_key(at, edit key)], @value(at)) }
}

fn Entries.deal_buckets(edit self) {
  proved require @is_readable() and in_order(@rows)
  claim @is_valid()

  proof rows_fit(self)
  proof heads_rise(self)

  @buckets = Buckets.of(@count, at => @head(at), proof_only(@heads()))
}

// Moves the records to a list with room for more, on the side where they're arriving. A list that
// doubled as it grew would leave a quarter of an index's memory unused. This one grows in four
// steps to each doubling, since smaller steps were found to take no less memory from the allocator.
fn Entries.make_room(edit self, arriving_at: Int) {
  proved require @is_valid()
  claim @is_valid() and @start_of(@count + 1) <= @records.size
  claim arriving_at == @count or @origin >= lead + @stride
  claim every at in 0..@count { @record_at(at) == (old self).record_at(at) }

  size = @record(@count) - @origin
  least = lead + size + least_room * Int(@stride) + overhang
  room = least.round_up(1 << (least.bit_width() - 3)) - lead - size - overhang

  // The other end keeps some too, or keys that arrived at each in turn would move it every time.
  front = room * (if arriving_at == @count { 1 } else if arriving_at == 0 { 7 } else { 4 }) / 8
  var records = List<u8>()
  records.reserve_exact(lead + size + room + overhang)
  records.grow_by(lead + front, 0)
  records.extend(@records[@origin..@origin + size])
  records.grow_by(room - front + overhang, 0)
  @records = records
  @origin = u16(lead + front)
  proof records_move(old self, self, 0, @count, 0)
  @deal_buckets()
}

// Makes room for this value in every record. The keys stay as they're packed.
fn Entries.widen_values(edit self, value: Int) {
  proved require @is_valid()
  claim @is_valid() and @values.fits(value)
  claim @sizes.base == (old @sizes).base and @sizes.width == (old @sizes).width
  claim @tail_starts.width == (old @tail_starts).width

  narrow = Entries { ..self, spill: [], records: @records.take() }
  @values = @values.widened(value)
  @sizes.offset = @values.end()
  @tail_starts.offset = @sizes.end()
  @stride = @tail_starts.end()
  @origin = lead
  @records = List.filled(@record(@count) + overhang, 0)
  for at in 0..@count {
    invariant @is_laid_out() and every i in 0..at { @record_at(i) == narrow.record_at(i) }

    proof stored_head_has_its_width(narrow.records, narrow.record(at), @pattern.head_width)
    start = narrow.tail_starts.read(narrow.records, narrow.record(at))
    @write_record(at, narrow.head(at), narrow.value(at), narrow.size_of(at), start)
  }
}
