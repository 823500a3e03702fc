// A column is a number that each record of a node has, stored in as few bytes as that node's
// numbers need. Row ids that lie close together take a byte or two, and equal numbers take none.

part proofs/column

// How many bytes a number takes.
pub type Width = u8 where it <= 8

// A record is read eight bytes at a time, so this many have to follow the last one.
pub const overhang = 8

const masks: [u64; 9] = [
  0,
  0xff,
  0xffff,
  0xff_ffff,
  0xffff_ffff,
  0xff_ffff_ffff,
  0xffff_ffff_ffff,
  0xff_ffff_ffff_ffff,
  0xffff_ffff_ffff_ffff,
]

// Returns the largest number that fits in so many bytes.
pub inline fn mask(width: Width) -> u64 { masks[width] }

// What's stored is a number's distance above `base`. The distances go round from the largest Int to
// the smallest, so eight bytes hold any number, whatever the base.
pub data Column { base: u64 = 0, offset: u8 = 0, width: Width = 0 }

// Returns the narrowest column for the numbers from `low` to `high`, with its spare room on both
// sides of them. None of that is spent below 0 unless `low` is, as few indexes would use it.
pub fn Column.covering(low: Int, high: Int, offset: u8) -> Column {
  require low <= high
  claim every number: Int {
    if low <= number <= high { result.fits(number) }
  }

  claim result.offset == offset and (result.width == 0) == (low == high)
  claim if low == 0 { result.base == 0 }

  spread = u64.wrap(high) -% u64.wrap(low)
  width: Width = u8(spread.bit_width().ceil_div(8))
  half = (mask(width) - spread) / 2
  below = if low >= 0 { min(half, u64(low)) } else { half }
  Column { base: u64.wrap(low) -% below, offset, width }
}

// Returns a wider column, for all that this one holds and the number too. Numbers that swing back
// and forth therefore can't make a node change its layout again and again.
pub fn Column.widened(self, number: Int) -> Column {
  claim result.fits(number) and result.offset == @offset
  claim every other: Int {
    if @fits(other) { result.fits(other) }
  }

  lowest = Int.wrap(@base)
  highest = Int.wrap(@base +% mask(@width))
  if highest < lowest { return Column { offset: @offset, width: 8 } }
  Column.covering(min(lowest, number), max(highest, number), @offset)
}

// Where the next column begins.
pub fn Column.end(self) -> u8 { @offset + @width }

pub inline fn Column.fits(self, number: Int) -> Bool { @distance_of(number) <= mask(@width) }

pub inline fn Column.distance_of(self, number: Int) -> u64 { u64.wrap(number) -% @base }

// The number that the bytes in this column stand for, in the record that begins at `record`.
pub spec fn Column.number_at(self, records: [u8], record: Int) -> Int {
  Int.wrap(@base +% stored(records, record + @offset, @width))
}

// The number in these bytes, with the lowest first.
pub spec fn stored(bytes: [u8], at: Int, width: Int) -> u64 {
  opaque

  stored_byte(bytes, at, width, 0)
    | stored_byte(bytes, at, width, 1)
    | stored_byte(bytes, at, width, 2)
    | stored_byte(bytes, at, width, 3)
    | stored_byte(bytes, at, width, 4)
    | stored_byte(bytes, at, width, 5)
    | stored_byte(bytes, at, width, 6)
    | stored_byte(bytes, at, width, 7)
}

spec fn stored_byte(bytes: [u8], at: Int, width: Int, k: Int) -> u64 {
  require 0 <= k < 8

  if k < width and 0 <= at + k < bytes.size { u64(bytes[at + k]) <<% (8 * k) } else { 0 }
}

// Whether the bytes are the same, apart from those from `first` to just before `stop`.
pub spec fn same_outside(a: [u8], b: [u8], first: Int, stop: Int) -> Bool {
  a.size == b.size and every i in 0..a.size { first <= i < stop or a[i] == b[i] }
}

// Returns the number of the record that begins at `record`.
pub inline fn Column.read(self, records: [u8], record: Int) -> Int {
  claim result == @number_at(records, record)

  proof load_gives_stored(records, record + @offset, @width)
  Int.wrap(@base +% (records.load_le64(record + @offset) & mask(@width)))
}

// Stores a number that fits, and leaves the bytes around it as they were.
pub inline fn Column.write(self, edit records: [u8], record: Int, number: Int) {
  require @fits(number)
  claim @number_at(records, record) == number
  claim same_outside(records, old records, record + @offset, record + @offset + @width)

  others = records.load_le64(record + @offset) & ~mask(@width)
  records.store_le64(record + @offset, others | @distance_of(number))
  proof load_gives_stored(records, record + @offset, @width)
  proof low_bytes_changed(old records, records, record + @offset, @width)
}
