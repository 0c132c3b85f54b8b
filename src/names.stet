// Finds the names that a tree uses without a definition.
import ./grammar { Rules }
import ./paths { preorder }
import ./scoping { needs, offers, siblings_need, siblings_offer, slots_need, slots_offer }
import ./slots { is_shaped }
import ./tree { Node }

// The nodes that use each name. A node's number is how many come before it in preorder.
pub type Users = Map<Text, List<Size>>

// What has been met so far in one scope. A name that's unresolved may still be defined further on
// in this scope, or in one around it.
type Scope {
  whole_scope: Set<Text> = Set(),
  after_node: Set<Text> = Set(),
  unresolved: Users = Map(),
}

// How many nodes have been visited, and for proofs, which ones.
type Walk { count: Size = 0, nodes: ProofOnly<List<Node>> = proof_only([]) }
  claim @count == @nodes.size

// Returns each use that has no definition.
pub fn dangling(root: Node, rules: Rules) -> Users {
  proved require is_shaped(root, rules)
  claim result.is_empty() == scoping.all_defined(root, rules)
  claim are_users(result, preorder(root))

  var scope = Scope {}, walk = Walk {}
  visit(root, rules, edit scope, edit walk)
  scope.close()
}

fn visit(node: Node, rules: Rules, edit scope: Scope, edit walk: Walk) {
  proved require is_shaped(node, rules) and are_users(scope.unresolved, walk.nodes)
  claim has_met_node(scope, old scope, node, rules)
  claim walk.nodes == old walk.nodes + preorder(node) and are_users(scope.unresolved, walk.nodes)

  kind = rules.kinds[node.kind]
  number = walk.count
  walk = Walk { count: tree.add_counts(number, 1), nodes: proof_only(walk.nodes + [node]) }
  scope.add_uses(node.uses, number, walk.nodes)

  if kind.is_scope {
    var inner = Scope {}
    visit_slots(node.slots, rules, edit inner, edit walk)
    scope.add_inner_uses(inner.close(), walk.nodes)
  } else {
    visit_slots(node.slots, rules, edit scope, edit walk)
  }

  match kind.reach {
    :whole_scope => scope.whole_scope.extend(node.defines)
    :after_node => scope.after_node.extend(node.defines)
  }
}

fn visit_slots(slots: [List<Node>], rules: Rules, edit scope: Scope, edit walk: Walk) {
  proved require every children in slots {
    every node in children { is_shaped(node, rules) }
  }

  proved require are_users(scope.unresolved, walk.nodes)
  claim has_met_slots(scope, old scope, slots, rules)
  claim are_users(scope.unresolved, walk.nodes)
  claim walk.nodes
    == old walk.nodes + slots.flat_map(children => children.flat_map(node => preorder(node)))

  for children in slots { visit_siblings(children, rules, edit scope, edit walk) }
}

fn visit_siblings(siblings: [Node], rules: Rules, edit scope: Scope, edit walk: Walk) {
  proved require every node in siblings { is_shaped(node, rules) }
  proved require are_users(scope.unresolved, walk.nodes)
  claim has_met_siblings(scope, old scope, siblings, rules)
  claim are_users(scope.unresolved, walk.nodes)
  claim walk.nodes == old walk.nodes + siblings.flat_map(node => preorder(node))

  for node in siblings { visit(node, rules, edit scope, edit walk) }
}

fn Scope.add_uses(edit self, names: [Text], user: Size, nodes: ProofOnly<List<Node>>) {
  proved require are_users(@unresolved, nodes) and user < nodes.size and nodes[user].uses == names
  claim are_users(@unresolved, nodes)
  claim every name: Text { has_met(self, old self, name, false, false, names.has(name)) }

  for used in names {
    if not @after_node.has(used) { @unresolved.get_or_insert(used, []).push(user) }
  }
}

fn Scope.add_inner_uses(edit self, uses: Users, nodes: ProofOnly<List<Node>>) {
  proved require are_users(@unresolved, nodes) and are_users(uses, nodes)
  claim are_users(@unresolved, nodes)
  claim every name: Text { has_met(self, old self, name, false, false, uses.has(name)) }

  for used, users in uses {
    if not @after_node.has(used) { @unresolved.get_or_insert(used, []).extend(users) }
  }
}

// Returns the uses that this scope has no definition for.
fn Scope.close(take self) -> Users {
  claim every name, found in result { (old self).unresolved.get(name) == found }
  claim every name: Text {
    result.has(name) == ((old self).unresolved.has(name) and not (old self).whole_scope.has(name))
  }

  Scope { whole_scope, unresolved, .. } = take self
  var left = unresolved
  left.retain((name, _) => not whole_scope.has(name))
  left
}

// Whether each name has some numbers, and those are of nodes that use it.
pub spec fn are_users(users: Users, nodes: [Node]) -> Bool {
  every name, found in users {
    found.size > 0
      and every number in found { number < nodes.size and nodes[number].uses.has(name) }
  }
}

// These say what a visit to some nodes does to the scope that they're in.

spec fn has_met_node(now: Scope, before: Scope, node: Node, rules: Rules) -> Bool {
  every name: Text {
    has_met(
      now,
      before,
      name,
      offers(node, name, :whole_scope, rules),
      offers(node, name, :after_node, rules),
      needs(node, name, rules),
    )
  }
}

spec fn has_met_slots(now: Scope, before: Scope, slots: [List<Node>], rules: Rules) -> Bool {
  every name: Text {
    has_met(
      now,
      before,
      name,
      slots_offer(slots, name, :whole_scope, rules),
      slots_offer(slots, name, :after_node, rules),
      slots_need(slots, name, rules),
    )
  }
}

spec fn has_met_siblings(now: Scope, before: Scope, siblings: [Node], rules: Rules) -> Bool {
  every name: Text {
    has_met(
      now,
      before,
      name,
      siblings_offer(siblings, name, :whole_scope, rules),
      siblings_offer(siblings, name, :after_node, rules),
      siblings_need(siblings, name, rules),
    )
  }
}

spec fn has_met(
  now: Scope,
  before: Scope,
  name: Text,
  is_offered_to_all: Bool,
  is_offered_after: Bool,
  is_needed: Bool,
) -> Bool {
  now.whole_scope.has(name) == (before.whole_scope.has(name) or is_offered_to_all)
    and now.after_node.has(name) == (before.after_node.has(name) or is_offered_after)
    and now.unresolved.has(name)
      == (before.unresolved.has(name) or (is_needed and not before.after_node.has(name)))
}
