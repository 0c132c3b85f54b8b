// Why repairs and their edits give the same tree.
part of repairs

// Whether each node has a fate, which brings in no node that a walk couldn't handle.
pub spec fn are_safe(fates: [Fate], outline: Outline, rules: Rules) -> Bool {
  fates.size == outline.entries.size and every fate in fates {
    if fate is :filled(filler) { is_shaped(filler, rules) }
  }
}

// Whether a node is like another, except that one slot has these children.
spec fn has_children(node: Node, like: Node, slot: Int, children: [Node]) -> Bool {
  0 <= slot < like.slots.size
    and node.slots.size == like.slots.size
    and node == Node { ..like, slots: like.slots.with_item_at(slot, node.slots[slot]) }
    and node.slots[slot] == children
}

// The tree after some repairs of the node at a path.
pub spec fn after_at(root: Node, path: [Step], repairs: [Repair]) -> Node? {
  replaced(root, path, 1, [try after(try node_at(root, path), repairs)])
}

proof fn earlier_repairs_fit(node: Node, repairs: [Repair], count: Int) {
  require 0 <= count <= repairs.size, after(node, repairs) is not none
  claim after(node, repairs[..count]) is not none

  if count < repairs.size {
    earlier_repairs_fit(node, repairs[..repairs.size - 1], count)
  }
}

proof fn putting_back_changes_nothing(root: Node, path: [Step]) {
  claim if node_at(root, path) is some(node) { replaced(root, path, 1, [node]) == root }

  if path.first() is some(step) and child_at(root, step) is some(child) {
    putting_back_changes_nothing(child, path[1..])
  }
}

// Once a node has been put at a path, replacing one of its children there is the same as putting it
// there with that child replaced.
proof fn replacing_inside(root: Node, path: [Step], node: Node, step: Step, new: [Node]) {
  claim if replaced(root, path, 1, [node]) is some(whole)
      and with_run(node, step, 1, new) is some(changed) {
    node_at(whole, path + [step]) == child_at(node, step)
      and replaced(root, path, 1, [changed]) is some(end)
      and replaced(whole, path + [step], 1, new) == end
  }

  if path.first() is some(first) and child_at(root, first) is some(child) {
    replacing_inside(child, path[1..], node, step, new)
  }
}

// Making one more repair at its whole path gives the same tree as making it along with the others.
proof fn one_more_repair(start: Node, path: [Step], node: Node, repairs: [Repair], at: Int) {
  require 0 <= at < repairs.size, after(node, repairs) is not none
  claim after(node, repairs[..at + 1]) is not none
  claim if after(node, repairs[..at]) is some(now)
      and replaced(start, path, 1, [now]) is some(whole) {
    after(node, repairs[..at + 1]) is some(next)
      and replaced(start, path, 1, [next]) is some(end)
      and match repairs[at] {
        :delete(step) => replaced(whole, path + [step], 1, []) == end
        :fill(step, filler) => replaced(whole, path + [step], 1, [filler]) == end
        :within(step, inner) => after_at(whole, path + [step], inner) == end
      }
  }

  earlier_repairs_fit(node, repairs, at + 1)
  if after(node, repairs[..at]) is some(now)
      and repairs[at] is :within(step, inner)
      and child_at(now, step) is some(child)
      and after(child, inner) is some(mended) {
    replacing_inside(start, path, now, step, [mended])
  }
}
