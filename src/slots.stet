// The nodes on one shelf, by their links.

import tasks
import ./link { Link, shelf_count }
import ./node { Node }

// Tells apart the trees that share a store. Nobody waits on it, but no two are ever the same.
pub type TreeId = tasks.Notify

// A slot's generation is even while it has a node. One that reaches this is retired, since starting
// over would revive its old links.
const last_generation = u32.max_value() - 1

// Slots come in blocks. Then a shelf grows without moving its nodes or keeping much spare room, and
// the runtime puts values of this size in huge pages.
const block_size = 16

type Slot { generation: u32, tree: TreeId, node: Node }

pub type Slots {
  shelf: Size,
  blocks: List<Box<[Slot; block_size]>> = [],

  // The links that the empty slots will have next.
  vacant: List<Link> = [],
}

pub fn Slots.new(shelf: Size) -> Slots { Slots { shelf } }

// Returns none if the node has been merged away since the link was read.
pub inline fn Slots.get(self, link: Link) -> edit Node? { (try @slot(link)).node }

// This is for a link that the user has kept, and so may have brought to the wrong store.
pub inline fn Slots.get_in_tree(self, tree: TreeId, link: Link) -> edit Node? {
  edit slot = try @slot(link)
  if slot.tree == tree { slot.node } else { none }
}

pub fn Slots.at(self, link: Link) -> edit Node {
  @get(link) else panic("a node that was found under this lock is still there")
}

// Whether the nodes in all slots but the link's are as they are in the other.
pub spec fn Slots.has_others_of(self, other: Slots, link: Link) -> Bool {
  every kept: Link {
    kept.position_on_shelf() == link.position_on_shelf() or identical(@get(kept), other.get(kept))
  }
}

pub fn Slots.count(self, tree: TreeId) -> Int {
  @blocks.sum(block => block.value.count(slot => slot.tree == tree and slot.generation % 2 == 0))
}

// The link that `add` will return next.
pub fn Slots.next_link(self) -> Link { @vacant.last() else @first_link(@blocks.size * block_size) }

pub fn Slots.add(edit self, tree: TreeId, take node: Node) -> Link {
  link = @next_link()
  if @vacant.pop() is none {
    first = @blocks.size * block_size
    @blocks.push(Box.of([Slot { generation: 1, node: Node.leaf(4), tree }; block_size]))
    for position in reverse first + 1..first + block_size { @vacant.push(@first_link(position)) }
  }

  position = link.position_on_shelf()
  @blocks[position / block_size][position % block_size] = Slot {
    generation: link.generation,
    node,
    tree,
  }

  link
}

// Removes a node. No link to it finds anything afterward, even once its slot is in use again.
pub fn Slots.take_out(edit self, link: Link) -> Node {
  require @get(link) is not none
  claim @get(link) is none

  edit slot = @slot(link) else panic("the node was just found")
  slot.generation += 1
  node = replace(edit slot.node, Node.leaf(4))
  if link.generation < last_generation {
    @vacant.push(Link { ..link, generation: link.generation + 2 })
  }

  node
}

inline fn Slots.slot(self, link: Link) -> edit Slot? {
  position = link.position_on_shelf()
  edit slot = (try @blocks.get(position / block_size))[position % block_size]
  if slot.generation == link.generation { slot } else { none }
}

fn Slots.first_link(self, position: Int) -> Link {
  Link { slot: u32(position * shelf_count + @shelf), generation: 0 }
}
