// Works out which surroundings a node is inside, and finds the nodes that are misplaced.
import ./flaws { Reason, Trail }
import ./grammar { Kind, Rules, Slot }
import ./outline { Outline, knows_parent }
import ./placing { fits, holds_inside }
import ./slots { is_shaped }
import ./tree { Node, Step }

// Returns the surroundings of the nodes in a slot, given those of their parent. They're sorted, so
// that it doesn't matter in what order they were opened.
pub fn within(slot: Slot, inside: [Text]) -> List<Text> {
  claim result == listed_within(slot, inside)
  claim every name: Text {
    result.has(name) == holds_inside(slot, name, inside.has(name))
  }

  kept = inside.filter(name => not slot.opens.has(name) and not slot.closes.has(name))
  (kept + slot.opens).sorted()
}

// What `within` returns, for claims to use. If they called it, each proof that relies on them would
// have to assume that it returns.
pub spec fn listed_within(slot: Slot, inside: [Text]) -> [Text]? {
  opaque

  claim if result is some(inner) {
    inner.size <= Size.max_items() and every name: Text {
      inner.has(name) == holds_inside(slot, name, inside.has(name))
    }
  }

  all = inside.filter(name => not slot.opens.has(name) and not slot.closes.has(name)) + slot.opens

  // No list can be this long, so the code would have run out of memory.
  if all.size > Size.max_items() { return none }
  all.sorted()
}

// Returns the surroundings of each node in an outline.
pub fn of_each(outline: Outline, rules: Rules) -> List<List<Text>> {
  proved require is_shaped(outline.root, rules)
  claim result.size == outline.entries.size

  var found = List<List<Text>>()
  for number, entry in outline.entries {
    proof knows_parent(outline, number)
    if entry.place is some(place) {
      found.push(within(outline.slot_of(number, rules), found[place.parent]))
    } else {
      found.push([])
    }
  }

  found
}

// Returns the combination of surroundings that each slot leads to from one of them.
pub fn one_slot_below(inside: [Text], rules: Rules) -> List<List<Text>> {
  claim leads_into(inside, result, rules)

  rules.kinds.values().flat_map(kind => kind.slots.map(slot => within(slot, inside)))
}

// Whether every slot leads from one combination of surroundings to another that's `known`.
pub spec fn leads_into(inside: [Text], known: [List<Text>], rules: Rules) -> Bool {
  every _, kind in rules.kinds {
    every slot in kind.slots {
      listed_within(slot, inside) is some(inner) and known.has(inner)
    }
  }
}

// Returns why a node of some kind can't be inside just these surroundings, or none if it can.
pub fn misfit(kind: Kind, inside: [Text]) -> Reason? {
  claim (result is none) == placing.allows(kind, inside)

  for name in kind.needs {
    if not inside.has(name) { return :outside_needed(kind.name, name) }
  }

  for name in kind.bans {
    if inside.has(name) { return :inside_banned(kind.name, name) }
  }

  none
}

// Returns the first node that's misplaced.
pub fn find_flaw(root: Node, rules: Rules) -> Trail? {
  proved require is_shaped(root, rules)
  claim (result is none) == fits(root, [], rules)

  // Rules that don't use surroundings shouldn't pay for a walk of each candidate.
  if rules.kinds.all((_, kind) => kind.needs.is_empty() and kind.bans.is_empty()) {
    prove every name: Text { placing.respects(root, name, false, rules) } by {
      placing.is_indifferent(root, name, false, rules)
    }

    return none
  }

  visit(root, [], rules)
}

fn visit(node: Node, inside: [Text], rules: Rules) -> Trail? {
  proved require is_shaped(node, rules)
  claim (result is none) == fits(node, inside, rules)

  kind = rules.kinds[node.kind]
  if misfit(kind, inside) is some(reason) { return Trail { reason } }
  for slot, children in node.slots {
    inner = within(kind.slots[slot], inside)
    for index, child in children {
      found = visit(child, inner, rules) else continue
      return found.up(Step { slot, index })
    }
  }

  none
}
