// Finds the leaves that a backward scan copies.
//
// There's no link to follow. The scan notes the key at which its copy began, and searches for
// whichever leaf now has the keys just below that.

import ./copies { is_copy }
import ./entries { Entries }
import ./keys
import ./limit { Limit, is_before }
import ./link { Link }
import ./tree { Tree }
import ../shelves { Nodes }

// The next copy has the highest keys before this end, and is found by way of these branches.
pub type Backward { pub readonly uncopied_end: List<u8>?, pub readonly path: List<Link> = [] }

pub inline fn Backward.new(end: [u8]?) -> Backward { Backward { uncopied_end: end } }

pub spec fn Backward.has_copied_all(self, start: [u8]) -> Bool {
  not is_before(start, @uncopied_end)
}

// Has a skip to this key search from the root, unless it should try the nearest branches first.
pub inline fn Backward.prepare_skip(edit self, tree: Tree, key: [u8], looks_nearby: Bool) {
  if looks_nearby { tree.trim_path(:up_to(key), edit @path) } else { @path.clear() }
}

// Reads leaves until one has entries that aren't below the start, and copies the last of those. It
// passes over any keys above `highest`.
pub inline fn Backward.copy_next(
  edit self,
  tree: Tree,
  start: [u8],
  highest: [u8]?,
  edit rows: Entries,
) {
  proved require rows.count == 0
  claim if rows.count == 0 {
    @has_copied_all(start)
  } else {
    is_copy(rows, start, old @uncopied_end) and not is_before(rows.rows[0].key, @uncopied_end)
  }

  claim if rows.count > 0 and highest is some(key) { not key.less(rows.rows[rows.count - 1].key) }
  claim if (old self).has_copied_all(start) { rows.count == 0 }

  // It asks for all that it has yet to copy, up to the highest, and only goes past a leaf that had
  // none of that.
  claim before Nodes.copy_last_rows(_, _, first, limit, _) {
    first == start
      and if Nodes.copy_last_rows called {
        last Nodes.copy_last_rows(_, _, _, left, copied) returned _
          and limit == left
          and copied.count == 0
      } else {
        is_lowered(limit, old @uncopied_end, highest)
      }
  }

  // It keeps the last copy, and the end that it left.
  claim if Nodes.copy_last_rows called {
    last Nodes.copy_last_rows(_, _, _, left, copied) returned _
      and @uncopied_end == left
      and rows.rows == copied.rows
  } else {
    is_lowered(@uncopied_end, old @uncopied_end, highest)
  }

  if highest is some(key) and Limit.before(@uncopied_end).admits(key) {
    end_just_after(key, edit @uncopied_end)
  }

  spec first_end = @uncopied_end
  prove every key: List<u8> {
    if is_before(key, first_end) {
      is_before(key, old @uncopied_end) and not (highest is some(high) and high.less(key))
    }
  } by {
    if highest is some(high) { keys.nothing_comes_between(high, key) }
  }

  var side_step: Link? = none
  while rows.count == 0 {
    invariant @uncopied_end == first_end
      or (@uncopied_end is some(cut) and is_before(cut, first_end))

    if not Limit.before(@uncopied_end).admits(start) { return }
    leaf = side_step.take() else tree.descend_backward(Limit.before(@uncopied_end), edit @path)
    visit = Nodes.copy_last_rows(leaf.shelf(), leaf, start, edit @uncopied_end, edit rows)
    if visit is :go_to(right) { side_step = right }
  }
}

// Whether the end is as it was, or else just after the highest key, if that's before it.
spec fn is_lowered(end: [u8]?, was: [u8]?, highest: [u8]?) -> Bool {
  if highest is some(key) and is_before(key, was) { end == key + [0] } else { end == was }
}

// Makes this key the last that's before the end, in the memory that the end already has.
fn end_just_after(key: [u8], edit end: List<u8>?) {
  claim end == key + [0]

  var bytes = end.take() else []
  bytes.clear()
  bytes.extend(key)
  bytes.push(0)
  end = bytes
}
