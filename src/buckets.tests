fn buckets_of(heads: [u64]) -> Buckets {
  Buckets.of(u16(heads.size), at => heads[at], proof_only(heads))
}

fn expect_exact(buckets: Buckets, heads: [u64], head: u64) {
  (first, stop) = buckets.range_of(head)
  expect first <= stop <= heads.size
  expect heads[..first].all(other => other < head) and heads[stop..].all(other => other > head)
}

test "a bucket has every head that it should, also after changes" (
  seeds: List<u64>,
  shift: u8,
  added: List<u64>,
) {
  var heads = seeds.first_items(40).flat_map(seed => [seed, seed / 3, seed / 3, seed / 2])
  for edit head in heads { head >>= shift % 64 }
  heads.sort()
  var buckets = buckets_of(heads)
  for step, head in added.first_items(20) {
    buckets.add(head)
    heads.insert(heads.partition_point(other => other < head), head)
    if step % 2 == 1 { buckets.remove(heads.remove(step * 7 % heads.size)) }
  }

  for head in heads + added + [0, u64.max_value()] { expect_exact(buckets, heads, head) }
  expect buckets.are_in_order(u16(heads.size))
}

test "limits that are out of order, or that leave out the highest heads, are noticed" {
  var buckets = buckets_of(List.filled_by(64, n => u64(n)))
  if each(true, false) { buckets.limits.swap(3, 4) } else { buckets.limits[bucket_count - 1] -= 1 }
  expect not buckets.are_in_order(64)
}

test "buckets are even, although decimal digits aren't spread evenly" {
  heads = List.filled_by(255, n => "{4700 + n}".bytes.load_le64_padded().swap_bytes())
  buckets = buckets_of(heads)
  for head in heads {
    (first, stop) = buckets.range_of(head)
    expect stop - first <= 20
  }
}
