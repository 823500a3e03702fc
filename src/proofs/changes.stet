// Why each change leaves the records standing for the right rows.

part of entries

proof fn spill_grows(a: Entries, b: Entries) {
  require a.spill.is_prefix_of(b.spill), a.pattern == b.pattern
  claim every i in 0..b.count {
    every row: Row {
      if a.stores(i, row) and a.record_at(i) == b.record_at(i) { b.stores(i, row) }
    }
  }
}

proof fn tail_is_moved(pattern: Pattern, from: [u8], to: [u8], was: Record, now: Record, row: Row) {
  require stands_for(pattern, from, was, row), has_prefix_in(from, pattern.start, to)
  require now.head == was.head, now.value == was.value, now.size == was.size
  require row.key.size <= pattern.end or now.tail_start == to.size - pattern.start
  claim stands_for(pattern, to + pattern.rest_of(row.key), now, row)
}

proof fn row_is_added(before: Entries, after: Entries, dealt: Buckets, at: Int, row: Row) {
  require before.is_valid(), is_gap_for(before.rows, row.key, at), dealt.is_exact(before.heads())
  require after.is_laid_out(), after.pattern == before.pattern, after.count == before.count + 1
  require after.rows == before.rows[..at] + [row] + before.rows[at..], after.stores(at, row)
  require every i in 0..at { after.stores(i, before.rows[i]) }
  require every i in at..before.count { after.stores(i + 1, before.rows[i]) }
  require after.buckets.has_one_more(dealt, before.pattern.head_of(row.key))
  claim after.is_valid()

  heads_rise(after)
  buckets.stays_exact(after.buckets, dealt, after.heads(), before.heads(), at)
}

proof fn row_is_removed(before: Entries, after: Entries, at: Int) {
  require before.is_valid(), 0 <= at < before.count, before.has_all_but(after, at)
  require after.is_laid_out(), after.pattern == before.pattern, after.spill == before.spill
  require after.count == before.count - 1, after.rows == before.rows[..at] + before.rows[at + 1..]
  require before.buckets.has_one_more(after.buckets, before.record_at(at).head)
  claim after.is_valid()

  prove every i in at..after.count { after.stores(i, after.rows[i]) }

  heads_rise(before)
  buckets.stays_exact(before.buckets, after.buckets, before.heads(), after.heads(), at)
}

proof fn value_is_replaced(before: Entries, after: Entries, at: Int, value: Int) {
  spec row = Row { key: before.rows[at].key, value }

  require before.is_valid(), 0 <= at < before.count, after.has_other_records(before, at)
  require after.is_laid_out(), after.pattern == before.pattern, after.spill == before.spill
  require after.count == before.count, after.buckets == before.buckets
  require after.rows == before.rows.with_item_at(at, row)
  require after.record_at(at) == Record { ..before.record_at(at), value }

  claim after.is_valid()

  prove after.stores(at, row)

  prove after.heads() == before.heads()
}
