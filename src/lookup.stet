// The lookup at or below a key. It may read several leaves, one lock at a time, but acts as if it
// came at one moment.

import ./limit { Limit }
import ./link { Link }
import ./rows { Row }
import ./tree { Tree }
import ../shelves { Nodes }

// A leaf in which a lookup found no entry, and its count of arrivals at the time.
data Gap { leaf: Link, arrivals: Int }

// Returns the entry with the greatest key that isn't above this one.
//
// The answer is right for the moment at which its leaf was read, provided that the leaves which
// were passed on the way still had nothing then. So it asks each of them afterward, or else starts
// again.
pub fn at_or_below(tree: Tree, key: [u8]) -> Row? {
  claim if result is some(row) { not key.less(row.key) }

  // The answer is that of its last search, all of whose gaps were then found to be still empty.
  claim before look_below(_, asked, _) { asked == key }
  claim last look_below(_, _, gaps) returned found
    and result == found
    and last are_still_empty(gaps, key) returned true
  claim after look_below(_, _, _) returned _ { are_still_empty called }

  loop {
    var gaps = List<Gap>()
    found = look_below(tree, key, edit gaps)
    if are_still_empty(gaps, key) { return found }
  }
}

fn are_still_empty(gaps: [Gap], key: [u8]) -> Bool {
  claim if result {
    every gap in gaps {
      Nodes.has_no_arrival_since(_, gap.leaf, key, gap.arrivals) returned true
    }
  }

  for gap in gaps {
    if not Nodes.has_no_arrival_since(gap.leaf.shelf(), gap.leaf, key, gap.arrivals) {
      return false
    }
  }

  true
}

// Reads leaves from the key down until one has an entry for it, and adds those before that to
// `gaps`.
fn look_below(tree: Tree, key: [u8], edit gaps: List<Gap>) -> Row? {
  claim if result is some(row) { not key.less(row.key) }

  // The answer is a leaf's, and is only none once the very first leaf has had no entry for it.
  claim last Nodes.last_entry returned :done(answer) and match answer {
    :entry(row) => result == row
    :no_entry(miss) => result is none and miss.low.is_empty()
  }

  // It never goes past an entry, and only lowers its limit to the start of a leaf that had none.
  claim before Nodes.last_entry(_, _, limit) {
    not Nodes.last_entry returned :done(:entry(_)) and match limit {
      :up_to(asked) => asked == key
      :below(end) => any Nodes.last_entry returned :done(:no_entry(miss)) { miss.low == end }
      :unlimited => false
    }
  }

  // It leaves out no leaf that it passed.
  claim every Nodes.last_entry(_, leaf, _) returned visit {
    if visit is :done(:no_entry(miss)) {
      miss.low.is_empty() or gaps.has(Gap { leaf, arrivals: miss.arrivals })
    }
  }

  // Once a leaf has had no such entry, this is where it began. The search goes on below that.
  var passed: List<u8>? = none
  var path = List<Link>(), side_step: Link? = none
  loop {
    invariant if passed is some(low) { not key.less(low) }

    limit: Limit = if passed is some(low) { :below(low) } else { :up_to(key) }
    leaf = side_step.take() else tree.descend_backward(limit, edit path)
    match take Nodes.last_entry(leaf.shelf(), leaf, limit) {
      :done(:entry(row)) => return row
      :done(:no_entry(miss)) => {
        if miss.low.is_empty() { return none }
        gaps.push(Gap { leaf, arrivals: miss.arrivals })
        passed = take miss.low
      }
      :go_to(right) => side_step = right
      :start_over => {}
    }
  }
}
