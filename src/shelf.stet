// One lock's share of the nodes, which answers the operations of `Nodes`.

part of shelves

// Branches have the first shelves to themselves, so writing to a leaf never holds up a descent.
const branch_shelves = 32

internal locked type Shelf {
  nodes: Slots,

  // Which of the other shelves gets the next node that's split off from one here.
  turn: Size,

  reminders: Reminders = Reminders.new(),

  // Only the lead shelf has this.
  lead: Lead?,
}

// What recovery needs just one of. It's on a shelf so that a cleanup's one step can reach it.
type Lead {
  retries: Retries = Retries.new(),

  // What the background thread waits on.
  changed: tasks.Notify,
}

internal fn new_shelves(changed: tasks.Notify) -> List<Shelf> {
  List.filled_by(shelf_count, number => Shelf {
    nodes: Slots.new(number),
    turn: number,
    lead: if number == lead_shelf { Lead { changed } } else { none },
  })
}

// A thread is only sent to another node if that's the neighbor, and its limit reaches that far.
spec fn Shelf.is_rightly_sent_on<T>(self, link: Link, limit: Limit, visit: Visit<T>) -> Bool {
  if visit is :go_to(right) {
    @nodes.get(link) is some(node) and node.sends_on(limit, right)
  } else {
    true
  }
}

// Whether the node covers the key, and gives it this value or none.
spec fn Shelf.has(self, link: Link, key: [u8], value: Int?) -> Bool {
  @nodes.get(link) is some(node) and node.covers(key) and node.lookup(key) == value
}

// Whether all that differs from the other shelf is the value of one key in one node.
spec fn Shelf.only_sets(self, other: Shelf, link: Link, key: [u8], value: Int?) -> Bool {
  @nodes.get(link) is some(now)
    and other.nodes.get(link) is some(was)
    and now.only_sets(was, key, value)
    and @nodes.has_others_of(other.nodes, link)
}

pub Shelf is Nodes {
  // --- Reading forward ---

  fn find_child(self, _shelf: Int, tree: TreeId, link: Link, key: [u8]) -> Visit<Child> {
    claim if result is :done(child) {
      @nodes.get(link) is some(branch)
        and child.level == branch.level - 1
        and any number in 0..=branch.rows().size {
          branch.is_child_for(key, number) and branch.has_child(number, child.link)
        }
    }

    claim @is_rightly_sent_on(link, :up_to(key), result)
    claim (result is :start_over) == (@nodes.get_in_tree(tree, link) is none)

    branch = @nodes.get_in_tree(tree, link) else return :start_over
    match branch.find_child(key) {
      :here(number) => :done(Child { link: branch.child(number), level: branch.level - 1 })
      :beyond(right) => :go_to(right)
    }
  }

  fn get(self, _shelf: Int, link: Link, key: [u8]) -> Visit<Int?> {
    claim if result is :done(value) { @has(link, key, value) }
    claim @is_rightly_sent_on(link, :up_to(key), result)
    claim (result is :start_over) == (@nodes.get(link) is none)

    leaf = @nodes.get(link) else return :start_over
    match leaf.find(key) {
      :here(spot) => :done(if spot.is_present { leaf.value(spot.at) } else { none })
      :beyond(right) => :go_to(right)
    }
  }

  fn copy_rows(
    self,
    _shelf: Int,
    tree: TreeId,
    link: Link,
    start: [u8],
    end: [u8]?,
    edit rows: Entries,
  ) -> Visit<Onward> {
    // The copy is a run of the leaf's entries, which leaves out none from the start on.
    claim if result is :done(onward) {
      @nodes.get(link) is some(leaf) and any first in 0..=leaf.rows().size {
        is_spot_of(leaf.rows(), start, first)
          and first + rows.count <= leaf.rows().size
          and rows.rows == leaf.rows()[first..first + rows.count]
          and copies.leads_on(leaf, onward, first + rows.count, end)
      }
    }

    claim @is_rightly_sent_on(link, :up_to(start), result)
    claim (result is :start_over) == (@nodes.get_in_tree(tree, link) is none)

    leaf = @nodes.get_in_tree(tree, link) else return :start_over
    spot = match leaf.find(start, :scan) {
      :here(found) => found
      :beyond(right) => return :go_to(right)
    }

    :done(copies.copy_entries(leaf, spot.at, end, edit rows))
  }

  // --- Changing an entry ---

  fn store(
    edit self,
    _shelf: Int,
    link: Link,
    level: Size,
    key: [u8],
    value: Int,
    if_present: IfPresent,
  ) -> Write<Stored> {
    claim match result.visit {
      :done(:added) => (old self).has(link, key, none) and @only_sets(old self, link, key, value)
      :done(:was_present(before)) => (old self).has(link, key, before)
        and @only_sets(old self, link, key, if if_present is :keep { before } else { value })
      :done(:no_room) =>
        identical(self, old self) and @nodes.get(link) is some(node) and node.is_full()
      else => identical(self, old self) and @is_rightly_sent_on(link, :up_to(key), result.visit)
    }

    claim (result.visit is :start_over) == ((old self).nodes.get(link)?.level != level)

    visit = @store_entry(link, level, key, value, if_present)
    Write { visit, is_reminded: @reminders.open() is not none }
  }

  fn remove(edit self, _shelf: Int, link: Link, key: [u8]) -> Write<Removed?> {
    claim match result.visit {
      :done(removed) =>
        (old self).has(link, key, removed?.value) and @only_sets(old self, link, key, none)
      else => identical(self, old self) and @is_rightly_sent_on(link, :up_to(key), result.visit)
    }

    claim (result.visit is :start_over) == ((old self).nodes.get(link) is none)

    visit = @remove_entry(link, key)
    Write { visit, is_reminded: @reminders.open() is not none }
  }

  // --- Reading backward ---

  fn find_last_child(
    self,
    _shelf: Int,
    tree: TreeId,
    link: Link,
    limit: Limit,
  ) -> Visit<LastChild> {
    claim if result is :done(child) {
      @nodes.get(link) is some(branch)
        and branch.is_last_within(limit)
        and child.level == branch.level - 1
        and any number in 0..=branch.rows().size {
          branch.has_within(limit, number)
            and branch.has_child(number, child.link)
            and child.is_leftmost == (number == 0)
        }
    }

    claim @is_rightly_sent_on(link, limit, result)
    claim (result is :start_over) == (@nodes.get_in_tree(tree, link) is none)

    branch = @nodes.get_in_tree(tree, link) else return :start_over
    match branch.find_last(limit) {
      :here(number) => :done(LastChild {
        link: branch.child(number),
        level: branch.level - 1,
        is_leftmost: number == 0,
      })
      :beyond(right) => :go_to(right)
    }
  }

  fn last_entry(self, _shelf: Int, link: Link, limit: Limit) -> Visit<Last> {
    claim if result is :done(last) {
      @nodes.get(link) is some(leaf) and leaf.is_last_within(limit) and match last {
        :entry(row) => any at in 0..leaf.rows().size {
          leaf.has_within(limit, at + 1) and row == leaf.rows()[at]
        }
        :no_entry(miss) => leaf.has_within(limit, 0)
          and miss.low == leaf.low
          and miss.arrivals == leaf.arrivals.count
      }
    }

    claim @is_rightly_sent_on(link, limit, result)
    claim (result is :start_over) == (@nodes.get(link) is none)

    leaf = @nodes.get(link) else return :start_over
    match leaf.find_last(limit) {
      :here(0) => :done(:no_entry(Miss { low: leaf.low, arrivals: leaf.arrivals.count }))
      :here(count) => :done(:entry(leaf.row(count - 1)))
      :beyond(right) => :go_to(right)
    }
  }

  fn has_no_arrival_since(self, _shelf: Int, link: Link, key: [u8], arrivals: Int) -> Bool {
    claim result == (@nodes.get(link) is some(leaf) and leaf.arrivals.are_above(key, arrivals))

    @nodes.get(link) is some(leaf) and leaf.arrivals.are_above(key, arrivals)
  }

  fn copy_last_rows(
    self,
    _shelf: Int,
    link: Link,
    start: [u8],
    edit end: List<u8>?,
    edit rows: Entries,
  ) -> Visit<()> {
    // The keys that the range loses are all in this leaf's range, and each that it has is copied.
    claim if result is :done(_) {
      @nodes.get(link) is some(leaf)
        and end is some(cut)
        and leaf.is_last_within(Limit.before(old end))
        and not cut.less(leaf.low)
        and any stop in 0..=leaf.rows().size {
          leaf.has_within(Limit.before(old end), stop)
            and copies.has_last_rows(leaf, rows.rows, stop, start, cut)
        }
    }

    claim @is_rightly_sent_on(link, Limit.before(old end), result)
    claim (result is :start_over) == (@nodes.get(link) is none)

    leaf = @nodes.get(link) else return :start_over
    stop = match leaf.find_last(Limit.before(end)) {
      :here(count) => count
      :beyond(right) => return :go_to(right)
    }

    var cut = end.take() else []
    copies.copy_last_entries(leaf, start, stop, edit cut, edit rows)
    end = cut
    :done(())
  }

  fn begins_within(self, _shelf: Int, tree: TreeId, link: Link, limit: Limit) -> Bool {
    claim result == (@nodes.get_in_tree(tree, link) is some(node) and limit.admits(node.low))

    @nodes.get_in_tree(tree, link) is some(node) and limit.admits(node.low)
  }

  // --- Adding and splitting nodes ---

  fn pick_shelf(edit self, _shelf: Int, level: Size) -> Int {
    leaf_shelves = shelf_count - branch_shelves
    @turn = (@turn + 1) % (branch_shelves * leaf_shelves)
    if level == 0 { branch_shelves + @turn % leaf_shelves } else { @turn % branch_shelves }
  }

  fn next_link(self, _shelf: Int) -> Link {
    claim result == @nodes.next_link()

    @nodes.next_link()
  }

  fn add(edit self, _shelf: Int, tree: TreeId, take node: Node) -> Link {
    claim result == (old self).nodes.next_link()
    claim @nodes.get(result) is some(added) and identical(added, node)

    @nodes.add(tree, node)
  }

  fn needs_split(self, _shelf: Int, link: Link, level: Size, key: [u8]) -> Bool {
    node = @nodes.get(link) else return false
    node.level == level and node.is_full() and node.side_step(key) is none
  }

  fn split(edit self, _shelf: Int, link: Link, key: [u8], upper: Link) -> Node {
    claim @nodes.has_others_of((old self).nodes, link)
    claim (old self).nodes.get(link) is some(whole)
      and @nodes.get(link) is some(lower)
      and lower.right?.link == upper
      and lower.rows() + result.all_rows() == whole.rows()
      and (whole.level > 0 or whole.is_shared_out(lower, result))

    @nodes.at(link).split(key, upper)
  }

  fn raise_root(edit self, _shelf: Int, root: Link, child: Link) -> Node {
    edit node = @nodes.at(root)
    replace(edit node, Node.branch(node.level + 1, node.capacity, child))
  }

  // --- Finding a chore's nodes ---

  fn address_of(self, _shelf: Int, link: Link) -> Address? {
    node = try @nodes.get(link)
    Address { level: node.level, low: node.low }
  }

  fn find_family(self, _shelf: Int, parent: Link, child_level: Size, key: [u8]) -> Visit<Family> {
    branch = @nodes.get(parent) else return :start_over
    if branch.level != child_level + 1 { return :start_over }
    at = match branch.find_child(key) {
      :here(number) => number
      :beyond(right) => return :go_to(right)
    }

    :done(Family {
      parent,
      left: if at > 0 { branch.child(at - 1) } else { none },
      child: branch.child(at),
      right: if at + 1 < branch.count() { branch.child(at + 1) } else { none },
    })
  }

  fn outline(self, _shelf: Int, link: Link) -> Outline? {
    claim (result is none) == (@nodes.get(link) is none)
    claim if result is some(seen) {
      @nodes.get(link) is some(found)
        and seen.count == found.rows().size + Int(found.level > 0)
        and seen.capacity == found.capacity
        and seen.right == found.right?.link
    }

    node = try @nodes.get(link)
    Outline { count: node.count(), capacity: node.capacity, right: node.right?.link }
  }

  // --- Merging ---

  fn unlink(edit self, _shelf: Int, parent: Link, left: Link, right: Link) -> Bool? {
    claim if result is none { identical(self, old self) }
    claim if result is not none {
      @nodes.has_others_of((old self).nodes, parent)
        and (old self).nodes.get(parent) is some(was)
        and @nodes.get(parent) is some(now)
        and any number in 1..=was.rows().size {
          was.has_child(number - 1, left)
            and was.has_child(number, right)
            and now.rows() == was.rows()[..number - 1] + was.rows()[number..]
        }
    }

    edit branch = try @nodes.get(parent)
    at = try branch.number_of_child(right)
    if at == 0 or branch.child(at - 1) != left { return none }
    _ = branch.remove(at - 1)
    branch.count() <= sparse_limit(branch.capacity)
  }

  fn take_out(edit self, _shelf: Int, link: Link) -> Node {
    claim (old self).nodes.get(link) is some(was) and identical(result, was)
    claim @nodes.get(link) is none and @nodes.has_others_of((old self).nodes, link)

    @nodes.take_out(link)
  }

  fn absorb(edit self, _shelf: Int, link: Link, upper: Node) {
    claim @nodes.has_others_of((old self).nodes, link)
    claim (old self).nodes.get(link) is some(lower)
      and @nodes.get(link) is some(whole)
      and whole.rows() == lower.rows() + upper.all_rows()
      and (whole.level > 0 or whole.is_shared_out(lower, upper))

    @nodes.at(link).absorb(upper)
  }

  // --- Recovering from a stop ---

  fn mark(edit self, _shelf: Int, link: Link, root: Link) { @nodes.mark(link, root) }

  fn take_marked(edit self, _shelf: Int) -> Marked? { @nodes.take_marked() }

  fn remind(edit self, _shelf: Int) {
    @reminders.add()
    if @lead is some(lead) { lead.changed.wake_all() }
  }

  fn open_reminder(self, _shelf: Int) -> Size? { @reminders.open() }

  fn answer_reminder(edit self, _shelf: Int, number: Size) {
    @reminders.answer(number)
    if edit @lead is some(lead) { lead.retries.note_caught_up() }
  }

  fn begin_retry(edit self, _shelf: Int) -> Bool {
    edit lead = @lead else panic("only the lead shelf is asked about retries")
    lead.retries.begin()
  }

  fn end_retry(edit self, _shelf: Int) {
    edit lead = @lead else panic("only the lead shelf is asked about retries")
    lead.retries.end()
  }

  // --- Checking ---

  fn copy_of(self, _shelf: Int, tree: TreeId, link: Link) -> Node? {
    copy try @nodes.get_in_tree(tree, link)
  }

  fn count(self, _shelf: Int, tree: TreeId) -> Int { @nodes.count(tree) }
}

inline fn Shelf.store_entry(
  edit self,
  link: Link,
  level: Size,
  key: [u8],
  value: Int,
  if_present: IfPresent,
) -> Visit<Stored> {
  edit node = @nodes.get(link) else return :start_over
  if node.level != level { return :start_over }
  spot = match node.find(key, :change) {
    :here(found) => found
    :beyond(right) => return :go_to(right)
  }

  if spot.is_present {
    return :done(:was_present(match if_present {
      :keep => node.value(spot.at)
      :replace => node.replace(spot.at, value)
    }))
  }

  if node.is_full() { return :done(:no_room) }
  node.insert(spot.at, key, value)
  :done(:added)
}

inline fn Shelf.remove_entry(edit self, link: Link, key: [u8]) -> Visit<Removed?> {
  edit leaf = @nodes.get(link) else return :start_over
  spot = match leaf.find(key, :change) {
    :here(found) => found
    :beyond(right) => return :go_to(right)
  }

  if not spot.is_present { return :done(none) }
  value = leaf.remove(spot.at)
  :done(Removed { value, leaf: link, may_merge: leaf.is_due_for_merge() })
}
