// Checks a tree against the slot rules.
import ./flaws { Trail }
import ./grammar { Rules, Slot }
import ./paths
import ./tree { Node, Step }

// What it means for a node in `slot`, and everything below it, to obey the slot rules.
pub spec fn obeys(node: Node, slot: Slot, rules: Rules) -> Bool {
  kind = rules.kinds.get(node.kind) else return false
  slot.accepts.has(node.kind)
    and node.slots.size == kind.slots.size
    and every at, children in node.slots {
      children.size >= kind.slots[at].min
        and (if kind.slots[at].max is some(most) { children.size <= most })
        and every child in children { obeys(child, kind.slots[at], rules) }
    }
}

// Returns the first flaw in a node that's in `slot`, or below it.
pub fn find_flaw(node: Node, slot: Slot, rules: Rules) -> Trail? {
  claim (result is none) == obeys(node, slot, rules)

  if not (slot.accepts.has(node.kind) and rules.kinds.has(node.kind)) {
    return Trail { reason: :kind_not_accepted(node.kind, slot.name) }
  }

  expected = rules.kinds[node.kind].slots
  if node.slots.size != expected.size {
    return Trail { reason: :wrong_slot_count(node.kind, expected.size, node.slots.size) }
  }

  for at, children in node.slots {
    inner = expected[at]
    if not inner.allows_count(children.size) {
      return Trail { reason: :wrong_child_count(inner.name, children.size) }
    }

    for index, child in children {
      found = find_flaw(child, inner, rules) else continue
      return found.up(Step { slot: at, index })
    }
  }

  none
}

// The part of the slot rules that a walk relies on: each node's kind is known, and has its slots.
pub spec fn is_shaped(node: Node, rules: Rules) -> Bool {
  kind = rules.kinds.get(node.kind) else return false
  node.slots.size == kind.slots.size and every children in node.slots {
    every child in children { is_shaped(child, rules) }
  }
}

pub proof fn obeying_is_shaped(node: Node, slot: Slot, rules: Rules) {
  require obeys(node, slot, rules)
  claim is_shaped(node, rules)

  prove every at, children in node.slots {
    every child in children { is_shaped(child, rules) }
  } by {
    obeying_is_shaped(child, rules.kinds[node.kind].slots[at], rules)
  }
}

pub proof fn descendant_is_shaped(root: Node, path: [Step], rules: Rules) {
  require is_shaped(root, rules)
  claim if paths.node_at(root, path) is some(node) { is_shaped(node, rules) }

  if path.first() is some(step) and paths.child_at(root, step) is some(child) {
    descendant_is_shaped(child, path[1..], rules)
  }
}
