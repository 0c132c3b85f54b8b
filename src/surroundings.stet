// Works out which surroundings a node is inside, and finds the nodes that are misplaced.
import ./flaws { Reason, Trail }
import ./grammar { Kind, Rules, Slot }
import ./placing { fits, holds_inside }
import ./slots { is_shaped }
import ./tree { Node, Step }

// Returns the surroundings of the nodes in a slot, given those of their parent.
pub fn within(slot: Slot, inside: [Text]) -> List<Text> {
  claim every name: Text {
    result.has(name) == holds_inside(slot, name, inside.has(name))
  }

  kept = inside.filter(name => not slot.opens.has(name) and not slot.closes.has(name))
  kept + slot.opens
}

// Returns why a node of some kind can't be inside just these surroundings, or none if it can.
pub fn misfit(kind: Kind, inside: [Text]) -> Reason? {
  for name in kind.needs {
    if not inside.has(name) { return :outside_needed(kind.name, name) }
  }

  for name in kind.bans {
    if inside.has(name) { return :inside_banned(kind.name, name) }
  }

  none
}

// Returns the first node that's misplaced.
pub fn find_flaw(root: Node, rules: Rules) -> Trail? {
  proved require is_shaped(root, rules)
  claim (result is none) == fits(root, [], rules)

  // Rules that don't use surroundings shouldn't pay for a walk of each candidate.
  if rules.kinds.all((_, kind) => kind.needs.is_empty() and kind.bans.is_empty()) { return none }
  visit(root, [], rules)
}

fn visit(node: Node, inside: [Text], rules: Rules) -> Trail? {
  proved require is_shaped(node, rules)
  claim (result is none) == fits(node, inside, rules)

  kind = rules.kinds[node.kind]
  if misfit(kind, inside) is some(reason) { return Trail { reason } }
  for slot, children in node.slots {
    inner = within(kind.slots[slot], inside)
    for index, child in children {
      found = visit(child, inner, rules) else continue
      return found.up(Step { slot, index })
    }
  }

  none
}
