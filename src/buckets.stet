// A small table that narrows a search to about a sixteenth of a node's records, before any of those
// has been read. Most nodes aren't in the processor's cache, so that saves loading the rest.
//
// The table is always exact. Inserts may make its buckets uneven, which only makes a search slower.

part proofs/buckets

import masks

const bucket_count = 16

// Ranks are signed, since every processor can compare a row of those at once.
const highest_rank = i16.max_value()

pub type Buckets {
  // A head's rank is the top 15 bits of its distance from `base`.
  base: u64 = 0,
  shift: u8 = 0,

  // The highest rank in each bucket, and the position after its last record.
  limits: [i16; bucket_count] = [highest_rank; bucket_count],
  ends: [u16; bucket_count] = [0; bucket_count],
} where shift < 64

pub fn Buckets.empty() -> Buckets { Buckets {} }

// Whether each bucket ends just after the last of these heads that's within its limit.
pub spec fn Buckets.is_exact(self, heads: [u64]) -> Bool {
  opaque

  @has_rising_limits() and every k in 0..bucket_count { @ends_rightly(k, heads) }
}

spec fn Buckets.has_rising_limits(self) -> Bool {
  @limits[bucket_count - 1] == highest_rank
    and every k in 1..bucket_count { @limits[k - 1] <= @limits[k] }
}

spec fn Buckets.ends_rightly(self, k: Int, heads: [u64]) -> Bool {
  require 0 <= k < bucket_count

  @ends[k] <= heads.size
    and every at in 0..heads.size { (at < @ends[k]) == (@rank(heads[at]) <= @limits[k]) }
}

// Whether the buckets follow one another and hold so many records. For the checker, which can't
// tell that from the heads, since some buckets have none.
pub fn Buckets.are_in_order(self, count: u16) -> Bool {
  @limits.is_sorted()
    and @limits[bucket_count - 1] == highest_rank
    and @ends.is_sorted()
    and @ends[bucket_count - 1] == count
}

pub spec fn is_rising(heads: [u64]) -> Bool {
  every j in 0..heads.size {
    every i in 0..j { heads[i] <= heads[j] }
  }
}

// Deals out sorted heads as evenly as their ranks allow. `heads` lists them, for the proof.
pub inline fn Buckets.of(
  count: u16,
  head_at: fn(Int) -> u64,
  heads: ProofOnly<List<u64>>,
) -> Buckets {
  proved require heads.size == count and is_rising(heads)
  proved require every at in 0..count { head_at(at) == heads[at] }
  claim result.is_exact(heads)

  if count < bucket_count { return Buckets { ends: [count; bucket_count] } }
  base = head_at(0)
  spread = head_at(count - 1).checked_sub(base) else panic("each key was put where `find` said")
  shift = u8(max(spread.bit_width() - 15, 0))
  var buckets = Buckets { base, shift, ends: [count; bucket_count] }, end = 0
  for number in 0..bucket_count - 1 {
    invariant buckets.base == base and buckets.shift == shift and 0 <= end <= count
    invariant buckets.is_dealt_up_to(number, end, heads)

    proof ranks_rise(buckets, heads)
    end = max(end, Int(count) * (number + 1) / bucket_count)
    limit = buckets.rank(head_at(end - 1))
    while end < count and buckets.rank(head_at(end)) == limit {
      invariant 0 < end <= count and buckets.rank(heads[end - 1]) == limit

      end += 1
    }

    buckets.limits[number] = limit
    buckets.ends[number] = u16(end)
  }

  buckets
}

pub spec fn is_range_of(heads: [u64], head: u64, first: Int, stop: Int) -> Bool {
  0 <= first <= stop <= heads.size
    and (every at in 0..first { heads[at] < head })
    and (every at in stop..heads.size { heads[at] > head })
}

// Whether these are the other buckets, but with one more head.
pub spec fn Buckets.has_one_more(self, other: Buckets, head: u64) -> Bool {
  @base == other.base
    and @shift == other.shift
    and @limits == other.limits
    and every k in 0..bucket_count { @ends[k] == other.ends[k] +% u16(@limits[k] >= @rank(head)) }
}

// Returns the positions from which and up to which a head can be. All the records before those have
// smaller heads, and all after them have larger ones.
pub inline fn Buckets.range_of(self, head: u64) -> (u16, u16) {
  claim every heads: List<u64> {
    if @is_exact(heads) { is_range_of(heads, head, result.0, result.1) }
  }

  rank = @rank(head)
  number = masks.bitmask_x16(k => rank > @limits[k]).count_ones()
  prove every heads: List<u64> {
    if @is_exact(heads) {
      is_range_of(heads, head, if number == 0 { 0 } else { @ends[number - 1] }, @ends[number])
    }
  } by {
    bucket_has_head(self, heads, number, head)
  }

  (if number == 0 { 0 } else { @ends[number - 1] }, @ends[number])
}

// Returns the buckets of just the records from `first` to before `stop`.
pub inline fn Buckets.of_run(self, first: u16, stop: u16) -> Buckets {
  require first <= stop
  claim every heads: List<u64> {
    if @is_exact(heads) and stop <= heads.size { result.is_exact(heads[first..stop]) }
  }

  var run = self
  for k in 0..bucket_count { run.ends[k] = @ends[k].clamp(first, stop) - first }
  run
}

// Neither of these can wrap, since an end is at most the count. Without a guard, they're
// vectorized.
pub inline fn Buckets.add(edit self, head: u64) {
  claim @has_one_more(old self, head)

  rank = @rank(head)
  for k in 0..bucket_count { @ends[k] = @ends[k] +% u16(@limits[k] >= rank) }
}

pub inline fn Buckets.remove(edit self, head: u64) {
  claim (old self).has_one_more(self, head)

  rank = @rank(head)
  for k in 0..bucket_count { @ends[k] = @ends[k] -% u16(@limits[k] >= rank) }
}

// A head that's outside the range of those that the table was made for goes in the nearest bucket.
inline fn Buckets.rank(self, head: u64) -> i16 {
  i16(min(head.saturating_sub(@base) >> @shift, u64(highest_rank)))
}
