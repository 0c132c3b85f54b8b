// Why mending a tree and making its edits give the same tree.
part of fates

// Whether each node has a fate, which brings in no node that a walk couldn't handle.
pub spec fn Fates.are_safe(self, rules: Rules) -> Bool {
  @by_node.size == @outline.entries.size and every fate in @by_node {
    if fate is :filled(filler) { is_shaped(filler.node, rules) }
  }
}

spec fn as_run(left: Node?) -> [Node] {
  if left is some(node) { [node] } else { [] }
}

// Whether two nodes only differ in their children.
spec fn is_like(node: Node, other: Node) -> Bool {
  node.slots.size == other.slots.size and node == Node { ..other, slots: node.slots }
}

// Whether a node is like another, except that one slot has these children.
spec fn has_children(node: Node, like: Node, slot: Int, children: [Node]) -> Bool {
  0 <= slot < like.slots.size
    and node.slots.size == like.slots.size
    and node == Node { ..like, slots: like.slots.with_item_at(slot, node.slots[slot]) }
    and node.slots[slot] == children
}

proof fn putting_back_changes_nothing(root: Node, path: [Step]) {
  claim if node_at(root, path) is some(node) { replaced(root, path, 1, [node]) == root }

  if path.first() is some(step) and child_at(root, step) is some(child) {
    putting_back_changes_nothing(child, path[1..])
  }
}

// Once a node has been put at a path, replacing one of its children there is the same as putting it
// there with that child replaced.
proof fn replacing_inside(root: Node, path: [Step], node: Node, step: Step, new: [Node]) {
  claim if replaced(root, path, 1, [node]) is some(whole)
      and with_run(node, step, 1, new) is some(changed) {
    node_at(whole, path + [step]) == child_at(node, step)
      and replaced(root, path, 1, [changed]) is some(end)
      and replaced(whole, path + [step], 1, new) == end
  }

  if path.first() is some(first) and child_at(root, first) is some(child) {
    replacing_inside(child, path[1..], node, step, new)
  }
}

proof fn staying_keeps_slots(fates: Fates, number: Size) {
  require number < fates.outline.entries.size == fates.by_node.size, fates.by_node[number] is :stays

  spec entry = fates.outline.entries[number]
  claim fates.after(number) is [node]
    and is_like(node, entry.node)
    and every at, children in entry.slots { node.slots[at] == fates.after_each(children, number) }
}

// What's left of a child joins what's left of the siblings on either side of it.
proof fn one_more_child(fates: Fates, children: [Size], index: Int, parent: Size) {
  require 0 <= index < children.size, parent < children[index] < fates.outline.entries.size

  spec left = fates.after(children[index])
  claim fates.after_each(children[..index + 1], parent)
    == fates.after_each(children[..index], parent) + left
  claim fates.after_each(children[index..], parent)
    == left + fates.after_each(children[index + 1..], parent)

  if index < children.size - 1 {
    one_more_child(fates, children[..children.size - 1], index, parent)
  }
}
