// Lays out a node's records anew, when it splits or merges, or an entry doesn't fit the old layout.
//
// Any entries can be written out as rows and packed again. Where the keys have one size and no
// tails, it's several times quicker to translate their heads, which keeps the node's lock brief.

part of entries

// How many more records a list has room for, at least, when it has just grown.
const least_room = 12

// A tight layout only suits the keys that are there, so two kinds of key that took turns would have
// it changed every time. After this many changes, a node gets a loose one, which takes more memory
// but suits any key with the same prefix and a size of up to `loose_size`.
const most_misfits = 16
const loose_size = 0xffff

pub type Fit = tight | loose

// Packs the rows from `first` to just before `stop`, which have to be in order.
pub fn Entries.of(rows: Rows, first: Int, stop: Int, fit: Fit = :tight) -> Entries {
  count = stop - first
  if count == 0 { return Entries {} }
  pattern = match fit {
    :tight => Pattern.of(count, at => rows.key(first + at))
    :loose => Pattern.loose(rows.key(first).common_prefix(rows.key(stop - 1)).size)
  }

  var lowest = Int.max_value(), highest = Int.min_value()
  var shortest = Int.max_value(), longest = 0, tail_bytes = 0
  for at in first..stop {
    (lowest, highest) = (min(lowest, rows.value(at)), max(highest, rows.value(at)))
    (shortest, longest) = (min(shortest, rows.key(at).size), max(longest, rows.key(at).size))
    tail_bytes += pattern.tail_of(rows.key(at)).size
  }

  // There's room for as many dead tails as `remove` leaves in the spill.
  var most_spill = if tail_bytes == 0 { 0 } else { 2 * tail_bytes + count }
  if fit is :loose {
    (shortest, longest, most_spill) = (0, max(longest, loose_size), max(most_spill, loose_size))
  }

  values = Column.covering(lowest, highest, pattern.head_width)
  sizes = Column.covering(shortest, longest, values.end())
  tail_starts = Column.covering(0, most_spill, sizes.end())
  stride = tail_starts.end()
  var entries = Entries { count: u16(count), stride, pattern, values, sizes, tail_starts }
  if pattern.start == 0 and shortest == longest and longest == pattern.end {
    entries.even_size = i8(longest)
  }

  entries.records = List.filled(entries.record(count) + overhang, 0)
  entries.spill.reserve_exact(pattern.start + tail_bytes)
  entries.spill.extend(rows.key(first)[..pattern.start])
  for at in 0..count {
    key = rows.key(first + at)
    :at(head) = pattern.place(key) else panic("the pattern was made for these keys")
    entries.write(at, head, key, rows.value(first + at))
  }

  entries.deal_buckets()
  entries
}

// Removes the entries from `first` on, and returns them.
pub fn Entries.split_off(edit self, first: Int) -> Entries {
  require 0 <= first <= @count
  claim @count == first and result.count == old @count - first

  upper = @part(first, @count)
  self = @part(0, first)
  upper
}

// Adds entries whose keys are all above these.
pub fn Entries.append(edit self, upper: Entries) {
  if upper.count > 0 { self = @spliced(@count, upper, :tight) }
}

fn Entries.repack_with(edit self, at: Int, key: [u8], value: Int) {
  var row = Rows.new()
  row.push(key, value)
  misfits = min(@misfits, most_misfits) + 1
  self = @spliced(at, Entries.of(row, 0, 1), if misfits > most_misfits { :loose } else { :tight })
  @misfits = misfits
}

// The layout stays as it is, since a key like those that were removed may well come again.
fn Entries.drop_dead_tails(edit self) {
  proved require @is_valid()
  claim @is_valid()

  before = Entries { ..self, spill: @spill.take() }
  @spill.reserve_exact(before.spill.size - @dead_bytes)
  @spill.extend(before.prefix())
  @dead_bytes = 0
  @gather_tails(before, 0)
}

// Returns the entries from `first` to just before `stop`, packed as tightly as they can be.
fn Entries.part(self, first: Int, stop: Int) -> Entries {
  require 0 <= first <= stop <= @count
  claim result.count == stop - first

  if @survey(first, stop) is some(survey) {
    var part = survey.layout(stop - first)
    part.translate(self, first, stop)
    part.deal_buckets()
    return part
  }

  var rows = Rows.new()
  @unpack(first, stop, edit rows)
  Entries.of(rows, 0, rows.size())
}

// Returns these entries with the others among them, from position `at`.
fn Entries.spliced(self, at: Int, others: Entries, fit: Fit) -> Entries {
  if @count == 0 { return others }
  if fit is :tight
      and @survey(0, @count) is some(own)
      and others.survey(0, others.count) is some(theirs)
      and own.joined(theirs) is some(survey) {
    var both = survey.layout(Int(@count) + others.count)
    both.translate(self, 0, at)
    both.translate(others, 0, others.count)
    both.translate(self, at, @count)
    both.deal_buckets()
    return both
  }

  var rows = Rows.new()
  @unpack(0, at, edit rows)
  others.unpack(0, others.count, edit rows)
  @unpack(at, @count, edit rows)
  Entries.of(rows, 0, rows.size(), fit)
}

// What a layout has to hold, for keys of one size that have no tails.
data Survey { pattern: Pattern, lowest: Int, highest: Int }

// Returns none unless there are entries, and their keys are of that kind.
fn Entries.survey(self, first: Int, stop: Int) -> Survey? {
  if @even_size < 0 or first == stop { return none }
  sample = @head(first)
  var differences: u64 = 0, lowest = Int.max_value(), highest = Int.min_value()
  for at in first..stop {
    differences |= @rough_head(at) ^ sample
    (lowest, highest) = (min(lowest, @value(at)), max(highest, @value(at)))
  }

  pattern = @pattern.narrowed(sample, differences & top_bytes(@pattern.head_width))
  Survey { pattern, lowest, highest }
}

fn Survey.joined(self, other: Survey) -> Survey? {
  Survey {
    pattern: try @pattern.joined(other.pattern),
    lowest: min(@lowest, other.lowest),
    highest: max(@highest, other.highest),
  }
}

// Returns no entries, but room for so many.
fn Survey.layout(self, count: Int) -> Entries {
  values = Column.covering(@lowest, @highest, @pattern.head_width)
  Entries {
    records: List.filled(lead + count * values.end() + overhang, 0),
    stride: values.end(),
    even_size: i8(@pattern.end),
    values,
    pattern: @pattern,
    sizes: Column.covering(@pattern.end, @pattern.end, values.end()),
    tail_starts: Column { offset: values.end() },
  }
}

// Adds some of the other entries at the end. The layout has to be from a survey that saw them.
fn Entries.translate(edit self, other: Entries, first: Int, stop: Int) {
  shift = @count - first
  for at in first..stop {
    // Each number is stored with zeros after it, which the next one overwrites.
    record = @record(at + shift)
    head = other.pattern.translate(other.head(at), @pattern)
    @records.store_le64(record, head.rotate_left(8 * @pattern.head_width))
    @records.store_le64(record + @values.offset, @values.distance_of(other.value(at)))
  }

  @count = u16(stop + shift)
}

// Adds the entries from `first` to just before `stop` to the rows.
fn Entries.unpack(self, first: Int, stop: Int, edit rows: Rows) {
  var key = List<u8>()
  for at in first..stop { rows.push(key[..@write_key(at, edit key)], @value(at)) }
}

fn Entries.deal_buckets(edit self) {
  proved require @is_readable() and in_order(@rows)
  claim @is_valid()

  proof rows_fit(self)
  proof heads_rise(self)
  @buckets = Buckets.of(@count, at => @head(at))
}

// Moves the records to a list with room for more, on the side where they're arriving. A list that
// doubled as it grew would leave a quarter of an index's memory unused. This one grows in four
// steps to each doubling, since smaller steps were found to take no less memory from the allocator.
fn Entries.make_room(edit self, arriving_at: Int) {
  proved require @is_valid()
  claim @is_valid() and @start_of(@count + 1) <= @records.size
  claim every at in 0..@count { @record_at(at) == (old self).record_at(at) }

  size = @record(@count) - @origin
  least = lead + size + least_room * @stride + overhang
  room = least.round_up(1 << (least.bit_width() - 3)) - lead - size - overhang

  // The other end keeps some too, or keys that arrived at each in turn would move it every time.
  front = room * (if arriving_at == @count { 1 } else if arriving_at == 0 { 7 } else { 4 }) / 8
  var records = List<u8>()
  records.reserve_exact(lead + size + room + overhang)
  records.grow_by(lead + front, 0)
  records.extend(@records[@origin..@origin + size])
  records.grow_by(room - front + overhang, 0)
  @records = records
  @origin = u16(lead + front)
  proof records_move(old self, self, 0, @count, 0)
  @deal_buckets()
}

// Makes room for this value in every record. The keys stay as they're packed.
fn Entries.widen_values(edit self, value: Int) {
  proved require @is_valid()
  claim @is_valid() and @values.fits(value)
  claim @sizes.base == (old @sizes).base and @sizes.width == (old @sizes).width
  claim @tail_starts.width == (old @tail_starts).width

  narrow = Entries { ..self, spill: [], records: @records.take() }
  @values = @values.widened(value)
  @sizes.offset = @values.end()
  @tail_starts.offset = @sizes.end()
  @stride = @tail_starts.end()
  @origin = lead
  @records = List.filled(@record(@count) + overhang, 0)
  for at in 0..@count {
    invariant @is_laid_out() and every i in 0..at { @record_at(i) == narrow.record_at(i) }

    proof stored_head_has_its_width(narrow.records, narrow.record(at), @pattern.head_width)
    start = narrow.tail_starts.read(narrow.records, narrow.record(at))
    @write_record(at, narrow.head(at), narrow.value(at), narrow.size_of(at), start)
  }
}
