// Shrinks a failing document or syntax tree to a small one that fails in the same way.

pub module

import ./src/edits
import ./src/flaws
import ./src/grammar
import ./src/names
import ./src/outline { Outline }
import ./src/scoping
import ./src/slots
import ./src/tree

pub type Node = tree.Node
pub type Step = tree.Step
pub type Slot = grammar.Slot
pub type Kind = grammar.Kind
pub type Reach = grammar.Reach
pub type Rules = grammar.Rules
pub type RulesError = grammar.RulesError
pub type Edit = edits.Edit
pub type Flaw = flaws.Flaw
pub type Reason = flaws.Reason

// A tree is well formed if it obeys the slot rules and has no dangling names.
pub spec fn is_well_formed(root: Node, rules: Rules) -> Bool {
  slots.obeys(root, rules.root, rules) and scoping.all_defined(root, rules)
}

// Returns a way in which a tree breaks the rules, or none if it's well formed.
pub fn find_flaw(root: Node, rules: Rules) -> Flaw? {
  claim (result is none) == is_well_formed(root, rules)

  if slots.find_flaw(root, rules.root, rules) is some(flaw) { return flaw }
  for name, users in names.dangling(root, rules) {
    return Flaw { path: Outline(root).path(users[0]), reason: :undefined_name(name) }
  }

  none
}

// Makes some edits in order, without checking the rules. Returns none if one of them refers to a
// node that isn't there, or wouldn't leave exactly one root.
pub fn apply(take root: Node, changes: [Edit]) -> Node? {
  for change in changes { root = try edits.edited(root, change) }

  root
}
