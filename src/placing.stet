// What it means for a tree to have no misplaced nodes. surroundings.stet is proved against this.
import ./grammar { Kind, Rules, Slot }
import ./slots { is_shaped }
import ./tree { Node }

// Whether a subtree has no misplaced node, if its top is `inside` just these surroundings.
pub spec fn fits(node: Node, inside: [Text], rules: Rules) -> Bool {
  every name: Text { respects(node, name, inside.has(name), rules) }
}

// Whether a node and its descendants are all on the right side of one surrounding.
pub spec fn respects(node: Node, name: Text, is_inside: Bool, rules: Rules) -> Bool {
  kind = rules.kinds.get(node.kind) else return false
  (if is_inside { not kind.bans.has(name) } else { not kind.needs.has(name) })
    and node.slots.size == kind.slots.size
    and every at, children in node.slots {
      every child in children {
        respects(child, name, holds_inside(kind.slots[at], name, is_inside), rules)
      }
    }
}

// Whether the nodes in a slot are inside a surrounding, given whether their parent is.
pub spec fn holds_inside(slot: Slot, name: Text, is_parent_inside: Bool) -> Bool {
  if slot.opens.has(name) or slot.closes.has(name) {
    slot.opens.has(name)
  } else {
    is_parent_inside
  }
}

// Whether a subtree fits in a slot, whose own node is `inside` just these surroundings.
pub spec fn fits_slot(node: Node, slot: Slot, inside: [Text], rules: Rules) -> Bool {
  every name: Text {
    respects(node, name, holds_inside(slot, name, inside.has(name)), rules)
  }
}

// Whether a node of some kind, leaving aside its children, can be inside just these surroundings.
pub spec fn allows(kind: Kind, inside: [Text]) -> Bool {
  (every name in kind.needs { inside.has(name) })
    and every name in kind.bans { not inside.has(name) }
}

// A subtree fits if its top does, and each child fits in its slot.
pub proof fn fits_by_parts(node: Node, inside: [Text], rules: Rules) {
  require rules.kinds.has(node.kind), node.slots.size == rules.kinds[node.kind].slots.size

  spec kind = rules.kinds[node.kind]
  claim fits(node, inside, rules)
    == (allows(kind, inside) and every at, children in node.slots {
      every child in children { fits_slot(child, kind.slots[at], inside, rules) }
    })
}

// If no kind needs or bans a surrounding, it doesn't matter where a node is.
pub proof fn is_indifferent(node: Node, name: Text, is_inside: Bool, rules: Rules) {
  require is_shaped(node, rules)
  require every _, kind in rules.kinds { not kind.needs.has(name) and not kind.bans.has(name) }
  claim respects(node, name, is_inside, rules)

  kind = rules.kinds[node.kind]
  prove every at, children in node.slots {
    every child in children {
      respects(child, name, holds_inside(kind.slots[at], name, is_inside), rules)
    }
  } by {
    is_indifferent(child, name, holds_inside(kind.slots[at], name, is_inside), rules)
  }
}
