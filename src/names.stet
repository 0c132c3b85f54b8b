// Finds a name that a tree uses without a definition.
import ./flaws { Trail }
import ./grammar { Rules }
import ./scoping { needs, offers, siblings_need, siblings_offer, slots_need, slots_offer }
import ./slots { is_shaped }
import ./tree { Node, Step }

// The names that can be used at one point in a walk, and those of them that will go out of sight
// when the innermost scope ends.
type Scope { visible: Set<Text> = Set(), own: Set<Text> = Set() }

// Returns the first use that has no definition.
pub fn find_flaw(root: Node, rules: Rules) -> Trail? {
  proved require is_shaped(root, rules)
  claim (result is none) == scoping.all_defined(root, rules)

  var scope = Scope {}
  declare(root, rules, edit scope)
  visit(root, rules, edit scope)
}

// Adds the names that a node and its descendants define for the whole of the scope around it.
fn declare(node: Node, rules: Rules, edit scope: Scope) {
  proved require is_shaped(node, rules)
  claim every name: Text {
    has_met(scope, old scope, name, offers(node, name, :whole_scope, rules))
  }

  kind = rules.kinds[node.kind]
  if kind.reach == :whole_scope { scope.define(node.defines) }
  if not kind.is_scope { declare_slots(node.slots, rules, edit scope) }
}

fn declare_slots(slots: [List<Node>], rules: Rules, edit scope: Scope) {
  proved require every children in slots { are_shaped(children, rules) }
  claim every name: Text {
    has_met(scope, old scope, name, slots_offer(slots, name, :whole_scope, rules))
  }

  for children in slots { declare_siblings(children, rules, edit scope) }
}

fn declare_siblings(siblings: [Node], rules: Rules, edit scope: Scope) {
  proved require are_shaped(siblings, rules)
  claim every name: Text {
    has_met(scope, old scope, name, siblings_offer(siblings, name, :whole_scope, rules))
  }

  for node in siblings { declare(node, rules, edit scope) }
}

// Checks the uses in a node and its descendants, and adds the names that they define for what
// comes after it.
fn visit(node: Node, rules: Rules, edit scope: Scope) -> Trail? {
  proved require is_shaped(node, rules)
  claim (result is none) == every name: Text {
    if needs(node, name, rules) { (old scope).visible.has(name) }
  }

  claim if result is none {
    every name: Text {
      has_met(scope, old scope, name, offers(node, name, :after_node, rules))
    }
  }

  for name in node.uses {
    if not scope.visible.has(name) { return Trail { reason: :undefined_name(name) } }
  }

  kind = rules.kinds[node.kind]
  found = if kind.is_scope {
    visit_scope(node.slots, rules, edit scope)
  } else {
    visit_slots(node.slots, rules, edit scope)
  }

  if kind.reach == :after_node { scope.define(node.defines) }
  found
}

// Visits the slots of a node that's a scope, and then forgets the names that they defined.
fn visit_scope(slots: [List<Node>], rules: Rules, edit scope: Scope) -> Trail? {
  proved require every children in slots { are_shaped(children, rules) }
  claim (result is none) == every name: Text {
    if slots_need(slots, name, rules) and not slots_offer(slots, name, :whole_scope, rules) {
      (old scope).visible.has(name)
    }
  }

  claim if result is none {
    every name: Text { has_met(scope, old scope, name, false) }
  }

  outer = replace(edit scope.own, Set())
  declare_slots(slots, rules, edit scope)
  found = visit_slots(slots, rules, edit scope)
  inner = replace(edit scope.own, outer)
  for name in inner { _ = scope.visible.swap_remove(name) }

  found
}

fn visit_slots(slots: [List<Node>], rules: Rules, edit scope: Scope) -> Trail? {
  proved require every children in slots { are_shaped(children, rules) }
  claim (result is none) == every name: Text {
    if slots_need(slots, name, rules) { (old scope).visible.has(name) }
  }

  claim if result is none {
    every name: Text {
      has_met(scope, old scope, name, slots_offer(slots, name, :after_node, rules))
    }
  }

  for slot, children in slots {
    found = visit_siblings(children, slot, rules, edit scope) else continue
    return found
  }

  none
}

fn visit_siblings(siblings: [Node], slot: Size, rules: Rules, edit scope: Scope) -> Trail? {
  proved require are_shaped(siblings, rules)
  claim (result is none) == every name: Text {
    if siblings_need(siblings, name, rules) { (old scope).visible.has(name) }
  }

  claim if result is none {
    every name: Text {
      has_met(scope, old scope, name, siblings_offer(siblings, name, :after_node, rules))
    }
  }

  for index, node in siblings {
    found = visit(node, rules, edit scope) else continue
    return found.up(Step { slot, index })
  }

  none
}

fn Scope.define(edit self, names: [Text]) {
  claim every name: Text { has_met(self, old self, name, names.has(name)) }

  for name in names {
    if @visible.add(name) { @own.add(name) }
  }
}

spec fn are_shaped(nodes: [Node], rules: Rules) -> Bool {
  every node in nodes { is_shaped(node, rules) }
}

// Says what a walk over some nodes does to one name, given whether they define it.
spec fn has_met(now: Scope, before: Scope, name: Text, is_offered: Bool) -> Bool {
  now.visible.has(name) == (before.visible.has(name) or is_offered)
    and now.own.has(name) == (before.own.has(name) or (is_offered and not before.visible.has(name)))
}
