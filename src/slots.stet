// The nodes on one shelf, by their links.

import tasks
import ./link { Link, shelf_count }
import ./node { Capacity, Node }

// Tells apart the trees that share a store. Nobody waits on it, but no two are ever the same.
pub type TreeId = tasks.Notify

// A slot's generation is even while it has a node. One that reaches this is retired, since starting
// over would revive its old links.
const last_generation = u32.max_value() - 1

// Slots come in blocks. Then a shelf grows without moving its nodes or keeping much spare room, and
// the runtime puts values of this size in huge pages.
const block_size = 16

type Slot {
  generation: u32,
  tree: TreeId,
  node: Node,

  // If a stopped thread has set aside a chore for this node, this is the root of its tree.
  marked_for: Link? = none,
}

// A node that has a chore set aside, and its tree.
pub data Marked { link: Link, tree: TreeId, root: Link, capacity: Capacity }

pub type Slots {
  shelf: Size,
  blocks: List<Box<[Slot; block_size]>> = [],

  // The links that the empty slots will have next.
  vacant: List<Link> = [],

  // No slot before this position is marked.
  first_marked: Size = 0,
}
  claim @shelf < shelf_count
  claim every link in @vacant {
    link.generation % 2 == 0 and is_vacant(@blocks, link.position_on_shelf())
  }
  claim every j in 0..@vacant.size {
    every i in 0..j {
      @vacant[i].position_on_shelf() != @vacant[j].position_on_shelf()
    }
  }
  claim every position in 0..min(@first_marked, @blocks.size * block_size) {
    @blocks[position / block_size][position % block_size].marked_for is none
  }

  // A node keeps its mark until that's taken, or the node is merged away.
  claim every method except [take_marked, get, get_in_tree, at, slot] {
    every kept: Link {
      if (old self).is_marked(kept) and @get(kept) is not none { @is_marked(kept) }
    }
  }

spec fn is_vacant(blocks: [Box<[Slot; block_size]>], position: Int) -> Bool {
  0 <= position < blocks.size * block_size
    and blocks[position / block_size][position % block_size].generation % 2 == 1
}

pub fn Slots.new(shelf: Size) -> Slots {
  require shelf < shelf_count

  Slots { shelf }
}

// Returns none if the node has been merged away since the link was read.
pub inline fn Slots.get(self, link: Link) -> edit Node? { (try @slot(link)).node }

// This is for a link that the user has kept, and so may have brought to the wrong store.
pub inline fn Slots.get_in_tree(self, tree: TreeId, link: Link) -> edit Node? {
  edit slot = try @slot(link)
  if slot.tree == tree { slot.node } else { none }
}

pub fn Slots.at(self, link: Link) -> edit Node {
  @get(link) else panic("a node that was found under this lock is still there")
}

// Whether the nodes in all slots but the link's are as they are in the other.
pub spec fn Slots.has_others_of(self, other: Slots, link: Link) -> Bool {
  every kept: Link {
    kept.position_on_shelf() == link.position_on_shelf() or identical(@get(kept), other.get(kept))
  }
}

spec fn Slots.is_marked(self, link: Link) -> Bool {
  link.generation % 2 == 0 and @slot(link) is some(slot) and slot.marked_for is not none
}

pub fn Slots.count(self, tree: TreeId) -> Int {
  @blocks.sum(block => block.value.count(slot => slot.tree == tree and slot.generation % 2 == 0))
}

// The link that `add` will return next.
pub fn Slots.next_link(self) -> Link {
  @vacant.last() else first_link(@shelf, @blocks.size * block_size)
}

pub fn Slots.add(edit self, tree: TreeId, take node: Node) -> Link {
  claim result == (old self).next_link() and @get(result) is some(added) and identical(added, node)

  // It never takes the slot of a node that's still there.
  claim every kept: Link {
    if kept.generation % 2 == 0 and (old self).get(kept) is some(was) {
      @get(kept) is some(now) and identical(now, was)
    }
  }

  link = @next_link()
  if @vacant.pop() is none {
    first = @blocks.size * block_size
    @blocks.push(Box.of([Slot { generation: 1, node: Node.leaf(4), tree }; block_size]))
    for position in reverse first + 1..first + block_size {
      @vacant.push(first_link(@shelf, position))
    }
  }

  position = link.position_on_shelf()
  @blocks[position / block_size][position % block_size] = Slot {
    generation: link.generation,
    node,
    tree,
  }

  link
}

// Removes a node. No link to it finds anything afterward, even once its slot is in use again.
pub fn Slots.take_out(edit self, link: Link) -> Node {
  require @get(link) is not none and link.generation % 2 == 0
  claim @get(link) is none and @has_others_of(old self, link)
  claim (old self).get(link) is some(was) and identical(result, was)

  edit slot = @slot(link) else panic("the node was just found")
  slot.generation += 1
  node = replace(edit slot.node, Node.leaf(4))
  if link.generation < last_generation {
    @vacant.push(Link { ..link, generation: link.generation + 2 })
  }

  node
}

// Marks a node as having a chore, if it's still there. That takes no memory, of which there may be
// none.
pub fn Slots.mark(edit self, link: Link, root: Link) {
  claim never allocates
  claim if link.generation % 2 == 0 and (old self).get(link) is not none { @is_marked(link) }

  edit slot = @slot(link) else return
  slot.marked_for = root
  @first_marked = min(@first_marked, link.position_on_shelf())
}

// Removes one node's mark and returns that node, or returns none if no node has one.
pub fn Slots.take_marked(edit self) -> Marked? {
  claim never allocates
  claim every kept: Link {
    if (old self).is_marked(kept) {
      result is some(taken)
        and (@is_marked(kept)
          or (taken.link.position_on_shelf() == kept.position_on_shelf()
            and taken.link.generation == kept.generation))
    }
  }

  while @first_marked < @blocks.size * block_size {
    position = @first_marked
    @first_marked += 1
    edit slot = @blocks[position / block_size][position % block_size]
    if slot.marked_for.take() is some(root) and slot.generation % 2 == 0 {
      link = Link { ..first_link(@shelf, position), generation: slot.generation }
      return Marked { link, tree: slot.tree, root, capacity: slot.node.capacity }
    }
  }

  none
}

inline fn Slots.slot(self, link: Link) -> edit Slot? {
  position = link.position_on_shelf()
  edit slot = (try @blocks.get(position / block_size))[position % block_size]
  if slot.generation == link.generation { slot } else { none }
}

fn first_link(shelf: Size, position: Int) -> Link {
  Link { slot: u32(position * shelf_count + shelf), generation: 0 }
}
