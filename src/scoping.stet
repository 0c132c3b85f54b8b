// What it means for a tree to have no dangling names. names.stet is proved against this.
import ./grammar { Reach, Rules }
import ./tree { Node }

// The root is in a scope of its own.
pub spec fn all_defined(root: Node, rules: Rules) -> Bool {
  every name: Text {
    if needs(root, name, rules) { offers(root, name, :whole_scope, rules) }
  }
}

// Whether this node, or one below it, defines a name in the scope that's around this node.
pub spec fn offers(node: Node, name: Text, reach: Reach, rules: Rules) -> Bool {
  kind = rules.kinds.get(node.kind) else return false
  (kind.reach == reach and node.defines.has(name))
    or (not kind.is_scope and slots_offer(node.slots, name, reach, rules))
}

pub spec fn slots_offer(slots: [List<Node>], name: Text, reach: Reach, rules: Rules) -> Bool {
  any children in slots { siblings_offer(children, name, reach, rules) }
}

pub spec fn siblings_offer(siblings: [Node], name: Text, reach: Reach, rules: Rules) -> Bool {
  any node in siblings { offers(node, name, reach, rules) }
}

// Whether this node, or one below it, uses a name that has to come from outside this node, or from
// a definition that reaches the whole of the scope around it.
pub spec fn needs(node: Node, name: Text, rules: Rules) -> Bool {
  kind = rules.kinds.get(node.kind) else return false
  is_local = kind.is_scope and slots_offer(node.slots, name, :whole_scope, rules)
  node.uses.has(name) or (not is_local and slots_need(node.slots, name, rules))
}

pub spec fn slots_need(slots: [List<Node>], name: Text, rules: Rules) -> Bool {
  any at, children in slots {
    siblings_need(children, name, rules) and not slots_offer(slots[..at], name, :after_node, rules)
  }
}

pub spec fn siblings_need(siblings: [Node], name: Text, rules: Rules) -> Bool {
  any at, node in siblings {
    needs(node, name, rules) and not siblings_offer(siblings[..at], name, :after_node, rules)
  }
}
