// The work that a change leaves behind. Searches are right without it, only slower.

import ./merges
import ./tree { Chore, Tree }

// Does these chores, and all that they lead to.
pub fn finish(tree: Tree, take chores: List<Chore>) {
  var pending = take chores
  while pending.pop() is some(chore) {
    match chore.task {
      :finish_split(link) => {
        // Until now the new node has kept its neighbors from merging, and couldn't merge itself.
        pending.push(Chore { level: chore.level, key: chore.key, task: :merge })
        tree.add_to_parent(chore.level, chore.key, link, edit pending)
      }
      :merge => merges.merge_near(tree, chore.level, chore.key, edit pending)
    }
  }
}
