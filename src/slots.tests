fn new_leaf() -> Node { Node.leaf(4) }

test "a link to a node that's gone doesn't find the node that takes its slot" {
  var slots = Slots.new(5)
  tree = TreeId.new()
  old_link = slots.add(tree, new_leaf())
  _ = slots.take_out(old_link)
  expect slots.get(old_link) is none and slots.count(tree) == 0

  new_link = slots.add(tree, new_leaf())
  expect new_link.slot == old_link.slot and new_link.shelf() == 5
  expect slots.get(old_link) is none and slots.get(new_link) is not none
}

test "a slot is retired before its generation can wrap around" {
  tree = TreeId.new()
  var slots = Slots.new(0)
  _ = slots.add(tree, new_leaf())
  slots.blocks[0][0].generation = last_generation
  _ = slots.take_out(Link { slot: 0, generation: last_generation })
  expect slots.add(tree, new_leaf()).position_on_shelf() == 1
}

test "a shelf keeps its nodes apart as it grows" {
  tree = TreeId.new()
  var slots = Slots.new(0)
  links = List.filled_by(3 * block_size, n => slots.add(tree, Node.leaf(4 + n)))
  expect slots.count(tree) == links.size
  for n, link in links { expect slots.at(link).capacity == 4 + n }
}
