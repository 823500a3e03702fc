// Why the buckets stay exact, and why an exact bucket has every head that it should.

part of buckets

proof fn ranks_rise(buckets: Buckets, heads: [u64]) {
  require is_rising(heads)
  claim every j in 0..heads.size {
    every i in 0..j { buckets.rank(heads[i]) <= buckets.rank(heads[j]) }
  }
}

// The buckets before `number` have been dealt the heads before `end`.
spec fn Buckets.is_dealt_up_to(self, number: Int, end: Int, heads: [u64]) -> Bool {
  0 <= number < bucket_count
    and (every k in 0..bucket_count { @ends_rightly(k, heads) })
    and (every k in number..bucket_count { @limits[k] == highest_rank })
    and (every k in 1..number { @limits[k - 1] <= @limits[k] })
    and (number == 0 or (0 < end <= heads.size and @limits[number - 1] == @rank(heads[end - 1])))
}

spec fn Buckets.is_bucket_of(self, number: Int, head: u64) -> Bool {
  0 <= number < bucket_count
    and @rank(head) <= @limits[number]
    and (number == 0 or @limits[number - 1] < @rank(head))
}

proof fn bucket_has_head(buckets: Buckets, heads: [u64], number: Int, head: u64) {
  require buckets.is_exact(heads), buckets.is_bucket_of(number, head)
  claim is_range_of(
    heads,
    head,
    if number == 0 { 0 } else { buckets.ends[number - 1] },
    buckets.ends[number],
  )
}

// Whether `more` is `fewer` with one more head, at this position.
pub spec fn has_one_more_at(more: [u64], fewer: [u64], at: Int) -> Bool {
  0 <= at <= fewer.size
    and more.size == fewer.size + 1
    and (every i in 0..at { more[i] == fewer[i] })
    and (every i in at + 1..more.size { more[i] == fewer[i - 1] })
}

// Adding or removing a head keeps the buckets exact.
pub proof fn stays_exact(with_it: Buckets, without: Buckets, more: [u64], fewer: [u64], at: Int) {
  require has_one_more_at(more, fewer, at), is_rising(more), more.size <= u16.max_value()
  require with_it.has_one_more(without, more[at])
  claim with_it.is_exact(more) == without.is_exact(fewer)

  ranks_rise(with_it, more)
  prove every k in 0..bucket_count {
    with_it.ends_rightly(k, more) == without.ends_rightly(k, fewer)
  } by {
    prove every i in 0..fewer.size {
      fewer[i] == more[if i < at { i } else { i + 1 }]
    }

    cases with_it.rank(more[at]) <= with_it.limits[k]
  }
}
