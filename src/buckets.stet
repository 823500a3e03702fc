// A small table that narrows a search to about a sixteenth of a node's records, before any of those
// has been read. Most nodes aren't in the processor's cache, so that saves loading the rest.
//
// The table is always exact. Inserts may make its buckets uneven, which only makes a search slower.

import masks

const bucket_count = 16

// Ranks are signed, since every processor can compare a row of those at once.
const highest_rank = i16.max_value()

pub type Buckets {
  // A head's rank is the top 15 bits of its distance from `base`.
  base: u64 = 0,
  shift: u8 = 0,

  // The highest rank in each bucket, and the position after its last record.
  limits: [i16; bucket_count] = [highest_rank; bucket_count],
  ends: [u16; bucket_count] = [0; bucket_count],
} where shift < 64

pub fn Buckets.empty() -> Buckets { Buckets {} }

// Deals out sorted heads as evenly as their ranks allow.
pub inline fn Buckets.of(count: u16, head_at: fn(Int) -> u64) -> Buckets {
  if count < bucket_count { return Buckets { ends: [count; bucket_count] } }
  base = head_at(0)
  spread = head_at(count - 1).checked_sub(base) else panic("each key was put where `find` said")
  shift = u8(max(spread.bit_width() - 15, 0))
  var buckets = Buckets { base, shift, ends: [count; bucket_count] }, end = 0
  for number in 0..bucket_count - 1 {
    end = max(end, Int(count) * (number + 1) / bucket_count)
    limit = buckets.rank(head_at(end - 1))
    while end < count and buckets.rank(head_at(end)) == limit { end += 1 }
    buckets.limits[number] = limit
    buckets.ends[number] = u16(end)
  }

  buckets
}

// Returns the positions from which and up to which a head can be. All the records before those have
// smaller heads, and all after them have larger ones.
pub inline fn Buckets.range_of(self, head: u64) -> (u16, u16) {
  rank = @rank(head)
  number = masks.bitmask_x16(k => rank > @limits[k]).count_ones()
  (if number == 0 { 0 } else { @ends[number - 1] }, @ends[number])
}

// Neither of these can wrap, since an end is at most the count. Without a guard, they're
// vectorized.
pub inline fn Buckets.add(edit self, head: u64) {
  rank = @rank(head)
  for k in 0..bucket_count { @ends[k] = @ends[k] +% u16(@limits[k] >= rank) }
}

pub inline fn Buckets.remove(edit self, head: u64) {
  rank = @rank(head)
  for k in 0..bucket_count { @ends[k] = @ends[k] -% u16(@limits[k] >= rank) }
}

// A head that's outside the range of those that the table was made for goes in the nearest bucket.
inline fn Buckets.rank(self, head: u64) -> i16 {
  i16(min(head.saturating_sub(@base) >> @shift, u64(highest_rank)))
}
