// Shrinks a failing document or syntax tree to a small one that fails in the same way.

pub module

import ./src/flaws
import ./src/grammar
import ./src/slots
import ./src/tree

pub type Node = tree.Node
pub type Step = tree.Step
pub type Slot = grammar.Slot
pub type Kind = grammar.Kind
pub type Rules = grammar.Rules
pub type RulesError = grammar.RulesError
pub type Flaw = flaws.Flaw
pub type Reason = flaws.Reason

// Returns a way in which a tree breaks the rules, or none if it's well formed.
pub fn find_flaw(root: Node, rules: Rules) -> Flaw? {
  claim (result is none) == slots.obeys(root, rules.root, rules)

  slots.find_flaw(root, rules.root, rules)
}
