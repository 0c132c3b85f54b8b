// Fills and deletes any number of a tree's nodes in one walk.
//
// Mending has two shapes. It's decided and carried out as a `Fate` for each node, which takes time
// in proportion to the tree. The caller is told of it as `Edit`s, which `apply` can replay. Each of
// those has its whole path, so in a deep tree they can be far larger than the tree, and they're
// only listed for a candidate that's kept.
part proofs/fates

import ./editing { after_all, replaced, with_run }
import ./edits { Edit }
import ./fillers { Filler }
import ./grammar { Rules }
import ./outline { Outline, knows_child }
import ./paths { child_at, node_at }
import ./slots { is_shaped }
import ./tree { Node, Step, add_counts }

// What's to become of a node. A node that goes takes its descendants with it, whatever their fates.
pub type Fate = stays | deleted | filled(read Filler)

// A tree as it was before any mending, and the fate of each of its nodes.
pub data Fates { outline: Outline, by_node: List<Fate> }

// What's left of node `number` once it and its descendants have met their fates. That's one node,
// or none.
pub spec fn Fates.after(self, number: Size) -> [Node] { @after_each([number], number - 1) }

// The same for a list of nodes. Children come after their parent, which is why this ends.
spec fn Fates.after_each(self, children: [Size], parent: Int) -> [Node] {
  claim result.size <= children.size
  decreases (@outline.entries.size - parent, children.size)

  last = children.last() else return []
  if parent >= @outline.entries.size { return [] }
  earlier = @after_each(children[..children.size - 1], parent)
  if not parent < last < min(@outline.entries.size, @by_node.size) { return earlier }
  entry = @outline.entries[last]
  earlier + match @by_node[last] {
    :deleted => []
    :filled(filler) => [filler.node]
    :stays => [Node { ..entry.node, slots: entry.slots.map(inner => @after_each(inner, last)) }]
  }
}

// Gives node `number` and its descendants their fates, and returns what's left of it.
pub fn Fates.mend(self, take node: Node, number: Size, rules: ProofOnly<Rules>) -> Node? {
  spec start = old node
  proved require number < @outline.entries.size and @outline.entries[number].node == node
  proved require is_shaped(node, rules) and @are_safe(rules)
  claim as_run(result) == @after(number)
  claim if result is some(mended) { is_shaped(mended, rules) }
  claim terminates
  decreases @outline.entries.size - number

  match @by_node[number] {
    :deleted => return none
    :filled(filler) => return filler.node
    :stays => {}
  }

  proof staying_keeps_slots(self, number)
  for slot, numbers in @outline.entries[number].slots {
    invariant is_shaped(node, rules) and is_like(node, start)
    invariant every at in 0..slot {
      node.slots[at] == @after_each(@outline.entries[number].slots[at], number)
    }

    invariant every at in slot..node.slots.size { node.slots[at] == start.slots[at] }

    children = replace(edit node.slots[slot], [])
    var kept = List<Node>()
    for index, child in take children {
      invariant kept == @after_each(numbers[..index], number)
      invariant every each in kept { is_shaped(each, rules) }

      proof {
        knows_child(@outline, number, Step { slot, index })
        one_more_child(self, numbers, index, number)
      }

      // allow(deep-input): it goes as deep as the tree, like every other walk.
      if @mend(child, numbers[index], rules) is some(mended) { kept.push(mended) }
    }

    node.slots[slot] = kept
  }

  node
}

// Adds the edits that do what `mend` does to node `number`, which is at `path` in the tree that
// `changes` make of `root`. They go from right to left, so that none moves a node that's yet to
// come.
pub fn Fates.add_edits(
  self,
  edit changes: List<Edit>,
  number: Size,
  edit path: List<Step>,
  root: ProofOnly<Node>,
) {
  proved require number < @outline.entries.size == @by_node.size
  proved require after_all(root, changes) is some(start)
    and node_at(start, path) == @outline.entries[number].node
  claim after_all(root, old changes) is some(start)
    and after_all(root, changes) == replaced(start, path, 1, @after(number))
  claim path == old path
  claim terminates
  decreases @outline.entries.size - number

  match @by_node[number] {
    :deleted => return changes.push(:delete(path, 1))
    :filled(filler) => return changes.push(:fill(path, filler.node))
    :stays => {}
  }

  spec start = after_all(root, changes) else root
  spec entry = @outline.entries[number]
  spec var now = entry.node
  proof putting_back_changes_nothing(start, path)
  proof staying_keeps_slots(self, number)
  for slot, numbers in reverse @outline.entries[number].slots {
    invariant path == old path
    invariant after_all(root, changes) is some(whole) and replaced(start, path, 1, [now]) == whole
    invariant is_like(now, entry.node)
    invariant every at in 0..slot { now.slots[at] == entry.node.slots[at] }
    invariant every at in slot..now.slots.size {
      now.slots[at] == @after_each(entry.slots[at], number)
    }

    spec before = now
    for index, child in reverse numbers {
      invariant path == old path
      invariant after_all(root, changes) is some(whole) and replaced(start, path, 1, [now]) == whole
      invariant has_children(
        now,
        before,
        slot,
        entry.node.slots[slot][..index] + @after_each(numbers[index..], number),
      )

      step = Step { slot, index }
      proof {
        knows_child(@outline, number, step)
        replacing_inside(start, path, now, step, @after(child))
        one_more_child(self, numbers, index, number)
      }

      path.push(step)

      // allow(deep-input): it goes as deep as the tree, like every other walk.
      @add_edits(edit changes, child, edit path, root)
      _ = path.pop()
      spec now = with_run(now, step, 1, @after(child)) else now
    }
  }
}

// Counts the nodes that will come before node number `site` once each has met its fate.
pub fn Fates.count_before(self, site: Size) -> Size {
  proved require @by_node.size == @outline.entries.size

  // The nodes before `skip_to` are in a subtree that goes.
  var before: Size = 0, skip_to = 0
  for number, fate in @by_node.first_items(site) {
    if number < skip_to { continue }
    if fate is :stays {
      before = add_counts(before, 1)
      continue
    }

    skip_to = number + @outline.entries[number].size
    if fate is :filled(filler) and skip_to <= site { before = add_counts(before, filler.size) }
  }

  before
}
