// The nodes on one shelf, by their links.

import tasks
import ./link { Link, shelf_count }
import ./node { Node }

// Tells apart the trees that share a store. Nobody waits on it, but no two are ever the same.
pub type TreeId = tasks.Notify

// A slot that reaches this generation is retired, since starting over would revive its old links.
const last_generation = u32.max_value()

// The node isn't boxed, since that would cost each visit another cache miss.
type Slot { generation: u32, tree: TreeId, node: Node? }

pub type Slots {
  shelf: Size,
  slots: List<Slot> = [],

  // The links that the empty slots will have next.
  vacant: List<Link> = [],
}

pub fn Slots.new(shelf: Size) -> Slots { Slots { shelf } }

// Returns none if the node has been merged away since the link was read.
pub inline fn Slots.get(self, link: Link) -> edit Node? {
  edit slot = try @slots.get(link.position_on_shelf())
  if slot.generation == link.generation { try slot.node } else { none }
}

// This is for a link that the user has kept, and so may have brought to the wrong store.
pub inline fn Slots.get_in_tree(self, tree: TreeId, link: Link) -> edit Node? {
  if @slots.get(link.position_on_shelf())?.tree == tree { try @get(link) } else { none }
}

pub fn Slots.at(self, link: Link) -> edit Node {
  @get(link) else panic("a node that was found under this lock is still there")
}

pub fn Slots.count(self, tree: TreeId) -> Int {
  @slots.count(slot => slot.tree == tree and slot.node is not none)
}

// The link that `add` will return next.
pub fn Slots.next_link(self) -> Link {
  @vacant.last() else Link { slot: u32(@slots.size * shelf_count + @shelf), generation: 0 }
}

pub fn Slots.add(edit self, tree: TreeId, take node: Node) -> Link {
  link = @next_link()
  slot = Slot { generation: link.generation, tree, node }
  if @vacant.pop() is none { @slots.push(slot) } else { @slots[link.position_on_shelf()] = slot }
  link
}

// Removes a node. No link to it finds anything afterward, even once its slot is in use again.
pub fn Slots.take_out(edit self, link: Link) -> Node {
  require @get(link) is not none
  claim @get(link) is none

  edit slot = @slots[link.position_on_shelf()]
  node = slot.node.take() else panic("the node was just found")
  if link.generation < last_generation {
    @vacant.push(Link { ..link, generation: link.generation + 1 })
  }

  node
}
