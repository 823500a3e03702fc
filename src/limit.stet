// The upper limit of a range, whether it's a node's or a scan's, is its end: the first key that's
// beyond it, or none if it has no limit. Claims compare a key with an end by `is_before`.

import ./keys

pub spec fn is_before(key: [u8], end: [u8]?) -> Bool {
  if end is some(first_beyond) { key.less(first_beyond) } else { true }
}

// An end as a search takes it. That borrows its key, so `up_to` stands for the end just after a
// key, which would take a copy to spell out.
pub type Limit = below([u8]) | up_to([u8]) | unlimited

pub spec fn Limit.end(self) -> List<u8>? {
  match self {
    :below(end) => end
    :up_to(last) => last + [0]
    :unlimited => none
  }
}

pub inline fn Limit.before(end: [u8]?) -> Limit {
  claim every key: List<u8> { result.admits(key) == is_before(key, end) }

  if end is some(key) { :below(key) } else { :unlimited }
}

pub inline fn Limit.admits(self, key: [u8]) -> Bool {
  claim result == is_before(key, @end())

  proof if self is :up_to(last) { keys.nothing_comes_between(last, key) }
  match self {
    :below(end) => key.less(end)
    :up_to(last) => not last.less(key)
    :unlimited => true
  }
}
