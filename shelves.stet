// The steps that a thread can take on a node while it holds its lock. src/shelf.stet carries them
// out, under the same headings.
//
// Each operation of `Nodes` holds the lock of the shelf that its first argument names, and those
// that only read share it. None of them can wait or take a second lock. A step that changes several
// nodes takes all of its locks at once in an `atomic` block, and the runtime acquires those in its
// one fixed order. The compiler refuses any other way of holding two locks.

part src/shelf

import tasks
import ./src/copies { Onward, is_copy }
import ./src/entries { Entries }
import ./src/limit { Limit, is_before }
import ./src/link { Link, shelf_count }
import ./src/node { Capacity, Count, Node, sparse_limit }
import ./src/reminders { Reminders, lead_shelf }
import ./src/retries { Retries }
import ./src/rows { Row, is_spot_of }
import ./src/slots { Marked, Slots, TreeId }

// What a thread finds when it follows a link in search of a key.
internal type Visit<T> =
  | done(T)
  | go_to(Link)  // Usually the right neighbor, to which a split has moved the key.
  | start_over   // The node was merged away, or the root has grown to another level.

internal data Child { link: Link, level: Size }

// A branch's last child that begins within a limit, and whether the branch has none to its left.
internal data LastChild { link: Link, level: Size, is_leftmost: Bool }

// A leaf's last entry within a limit.
internal type Last = entry(Row) | no_entry(Miss)

// The key at which a leaf begins, and its count of arrivals when it was found to have no entry.
internal data Miss { low: List<u8>, arrivals: Int }

// What to do about an entry that already has the key.
internal type IfPresent = keep | replace

internal type Stored = added | was_present(Int) | no_room

internal data Removed { value: Int, leaf: Link, may_merge: Bool }

// A writer learns of its shelf's reminders along with its own step, so that it needs no other lock.
internal data Write<T> { visit: Visit<T>, is_reminded: Bool }

// A node's level, and the key at which its range begins.
internal data Address { level: Size, low: List<u8> }

// A child of a branch, and the children that the branch lists on either side of it.
internal data Family { parent: Link, left: Link?, child: Link, right: Link? }

// All that a merge needs to know before it starts.
internal data Outline { count: Count, capacity: Capacity, right: Link? }

internal port Nodes {
  // --- Reading forward ---

  find_child(shelf: Int, tree: TreeId, link: Link, key: [u8]) readonly -> Visit<Child>
  get(shelf: Int, link: Link, key: [u8]) readonly -> Visit<Int?>

  // The start may be below the leaf's range, but has to be below the end.
  copy_rows(
    shelf: Int,
    tree: TreeId,
    link: Link,
    start: [u8],
    end: [u8]?,
    edit rows: Entries,
  ) readonly -> Visit<Onward>
    claim if result is :done(_) {
      is_copy(rows, start, end)
    } else {
      rows.count == (old rows).count
    }

  // --- Changing an entry ---

  store(
    shelf: Int,
    link: Link,
    level: Size,
    key: [u8],
    value: Int,
    if_present: IfPresent,
  ) -> Write<Stored>

  remove(shelf: Int, link: Link, key: [u8]) -> Write<Removed?>

  // --- Reading backward ---

  // The three with "last" in their names read the node whose range has the highest keys asked for.
  find_last_child(shelf: Int, tree: TreeId, link: Link, limit: Limit) readonly -> Visit<LastChild>

  last_entry(shelf: Int, link: Link, limit: Limit) readonly -> Visit<Last>
    claim if result is :done(:entry(row)) { limit.admits(row.key) }
    claim if result is :done(:no_entry(miss)) { limit.admits(miss.low) }

  // Whether the leaf is still there, and nothing up to the key has arrived since it had this count.
  has_no_arrival_since(shelf: Int, link: Link, key: [u8], arrivals: Int) readonly -> Bool

  // Copies a leaf's last entries in the range, and lowers the end to leave out what that covered.
  // The start has to be below the end.
  copy_last_rows(
    shelf: Int,
    link: Link,
    start: [u8],
    edit end: List<u8>?,
    edit rows: Entries,
  ) readonly -> Visit<()>
    claim if result is :done(_) {
      is_copy(rows, start, old end)
        and end is some(cut)
        and is_before(cut, old end)
        and every row in rows.rows { not row.key.less(cut) }
    } else {
      rows.count == (old rows).count and end == old end
    }

  // Whether the node is still there, and the limit admits the start of its range.
  begins_within(shelf: Int, tree: TreeId, link: Link, limit: Limit) readonly -> Bool

  // --- Adding and splitting nodes ---

  // Picks the shelf for a new node on this level.
  pick_shelf(shelf: Int, level: Size) -> Int

  // The link that `add` will return next.
  next_link(shelf: Int) readonly -> Link
  add(shelf: Int, tree: TreeId, take node: Node) -> Link

  // Whether the node is still there, on that level, with no room for a key that belongs in it.
  needs_split(shelf: Int, link: Link, level: Size, key: [u8]) readonly -> Bool
  split(shelf: Int, link: Link, key: [u8], upper: Link) -> Node

  // Puts a new branch in the root's slot, and returns the old root, which has to become `child`.
  raise_root(shelf: Int, root: Link, child: Link) -> Node

  // --- Finding a chore's nodes ---

  address_of(shelf: Int, link: Link) readonly -> Address?
  find_family(shelf: Int, parent: Link, child_level: Size, key: [u8]) readonly -> Visit<Family>
  outline(shelf: Int, link: Link) readonly -> Outline?

  // --- Merging ---

  // Removes the parent's entry for `right`, and returns whether the parent is then sparse. Returns
  // none, and changes nothing, unless that entry still follows the one for `left`.
  unlink(shelf: Int, parent: Link, left: Link, right: Link) -> Bool?
  take_out(shelf: Int, link: Link) -> Node
  absorb(shelf: Int, link: Link, upper: Node)

  // --- Recovering from a stop ---

  // These never allocate, since near its limit the runtime refuses an operation that has made a
  // shared value grow.
  mark(shelf: Int, link: Link, root: Link)
  take_marked(shelf: Int) -> Marked?
  remind(shelf: Int)
  open_reminder(shelf: Int) readonly -> Size?
  answer_reminder(shelf: Int, number: Size)

  // These two are only for the lead shelf.
  begin_retry(shelf: Int) -> Bool
  end_retry(shelf: Int)

  // --- Checking ---

  copy_of(shelf: Int, tree: TreeId, link: Link) readonly -> Node?
  count(shelf: Int, tree: TreeId) readonly -> Int
}
