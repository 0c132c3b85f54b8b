// What a path leads to, and how paths relate to the numbers that nodes have in preorder. This is
// all for proofs.
import ./tree { Node, Step, node_count }

pub spec fn child_at(node: Node, step: Step) -> Node? {
  (try node.slots.get(step.slot)).get(step.index)
}

pub spec fn node_at(node: Node, path: [Step]) -> Node? {
  step = path.first() else return node
  node_at(try child_at(node, step), path[1..])
}

// How many nodes come before the one at a path, in preorder.
pub spec fn number_at(node: Node, path: [Step]) -> Int {
  step = path.first() else return 0
  child = child_at(node, step) else return 0
  offset(node, step.slot, step.index) + number_at(child, path[1..])
}

// The number of a node's child, if that node is number 0.
pub spec fn offset(node: Node, slot: Int, index: Int) -> Int {
  children = node.slots.get(slot) else return 0
  if not 0 <= index <= children.size { return 0 }
  1
    + node.slots[..slot].sum(earlier => earlier.sum(child => node_count(child)))
    + children[..index].sum(child => node_count(child))
}

spec fn precedes(a: Step, b: Step) -> Bool {
  a.slot < b.slot or (a.slot == b.slot and a.index < b.index)
}

pub proof fn step_down(root: Node, path: [Step], step: Step) {
  claim if node_at(root, path) is some(node) {
    node_at(root, path + [step]) == child_at(node, step)
  } else {
    node_at(root, path + [step]) is none
  }

  claim if node_at(root, path) is some(node) and child_at(node, step) is not none {
    number_at(root, path + [step]) == number_at(root, path) + offset(node, step.slot, step.index)
  }

  if path.first() is some(first) and child_at(root, first) is some(child) {
    step_down(child, path[1..], step)
  }
}

pub proof fn walk_on(root: Node, path: [Step], rest: [Step]) {
  claim if node_at(root, path) is some(node) {
    node_at(root, path + rest) == node_at(node, rest)
      and number_at(root, path + rest) == number_at(root, path) + number_at(node, rest)
  }

  if path.first() is some(first) and child_at(root, first) is some(child) {
    walk_on(child, path[1..], rest)
  }
}

pub proof fn child_is_inside(node: Node, step: Step) {
  claim if child_at(node, step) is some(child) {
    start = offset(node, step.slot, step.index)
    start >= 1 and start + node_count(child) <= node_count(node)
  }
}

pub proof fn node_is_inside(root: Node, path: [Step]) {
  claim if node_at(root, path) is some(node) {
    number = number_at(root, path)
    number >= 0 and number + node_count(node) <= node_count(root)
  }

  if path.first() is some(step) and child_at(root, step) is some(child) {
    node_is_inside(child, path[1..])
  }
}

proof fn children_are_in_order(node: Node, a: Step, b: Step) {
  claim if child_at(node, a) is some(child) and child_at(node, b) is not none and precedes(a, b) {
    offset(node, a.slot, a.index) + node_count(child) <= offset(node, b.slot, b.index)
  }

  if child_at(node, a) is not none and child_at(node, b) is not none and precedes(a, b) {
    children = node.slots[a.slot]
    if a.slot == b.slot { siblings_add_up(children, a.index, b.index) }
  }
}

proof fn siblings_add_up(siblings: [Node], at: Int, end: Int) {
  require 0 <= at < end <= siblings.size
  claim siblings[..at].sum(node => node_count(node)) + node_count(siblings[at])
    <= siblings[..end].sum(node => node_count(node))
}

// A node's number says where it is. No two have the same, and one whose number is within the range
// of another's subtree is in that subtree.
pub proof fn numbers_order_paths(root: Node, a: [Step], b: [Step]) {
  require node_at(root, a) is not none, node_at(root, b) is not none
  claim if number_at(root, a) == number_at(root, b) { a == b }
  claim if node_at(root, a) is some(node)
      and number_at(root, a) <= number_at(root, b) < number_at(root, a) + node_count(node) {
    a.size <= b.size and b[..a.size] == a
  }

  node_is_inside(root, a)
  if a.size > 0
      and b.size > 0
      and child_at(root, a[0]) is some(left)
      and child_at(root, b[0]) is some(right) {
    if a[0] == b[0] {
      numbers_order_paths(left, a[1..], b[1..])
    } else {
      children_are_in_order(root, a[0], b[0])
      children_are_in_order(root, b[0], a[0])
    }
  }
}
