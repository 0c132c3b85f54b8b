// What it means to be a filler. fillers.stet is proved against this.
import ./grammar { Kind, OwnFiller, Rules, Slot }
import ./slots { is_shaped }
import ./tree { Node }

// Whether a subtree has no names, obeys the slot rules from its top down, and only has kinds that
// there's a text for, apart from own fillers in the slots that they belong to.
pub spec fn could_fill(node: Node, original: Node, rules: Rules) -> Bool {
  kind = rules.kinds.get(node.kind) else return false
  node.defines.is_empty()
    and node.uses.is_empty()
    and (kind.filler_text is not none or lends_text(original, node.kind))
    and node.slots.size == kind.slots.size
    and every at, children in node.slots {
      children.size >= kind.slots[at].min
        and (if kind.slots[at].max is some(most) { children.size <= most })
        and every child in children {
          kind.slots[at].accepts.has(child.kind)
            and (is_own(child, kind.slots[at], rules) or could_fill(child, original, rules))
        }
    }
}

// Whether each text in a subtree was given by the rules, or else has at most 100 bytes.
pub spec fn borrows_only_short_texts(node: Node, rules: Rules) -> Bool {
  kind = rules.kinds.get(node.kind) else return false
  is_given_or_short(node.text, kind)
    and node.slots.size == kind.slots.size
    and every at, children in node.slots {
      every child in children {
        is_own(child, kind.slots[at], rules) or borrows_only_short_texts(child, rules)
      }
    }
}

pub spec fn is_given_or_short(text: Str, kind: Kind) -> Bool {
  if kind.filler_text is some(given) { text == given } else { text.size <= 100 }
}

// Whether a node is a slot's own filler.
pub spec fn is_own(node: Node, slot: Slot, rules: Rules) -> Bool {
  slot.filler is some(given) and is_just(node, given, rules)
}

// Whether a node has the given kind and text and nothing more, and its slots allow that.
pub spec fn is_just(node: Node, given: OwnFiller, rules: Rules) -> Bool {
  kind = rules.kinds.get(node.kind) else return false
  node.kind == given.kind
    and node.text == given.text
    and node.defines.is_empty()
    and node.uses.is_empty()
    and node.slots.size == kind.slots.size
    and every at, children in node.slots { children.is_empty() and kind.slots[at].min == 0 }
}

// Whether this node, or one below it, is of a kind, and has no names and a text that's short
// enough.
pub spec fn lends_text(node: Node, kind: Text) -> Bool {
  (node.kind == kind and node.defines.is_empty() and node.uses.is_empty() and node.text.size <= 100)
    or any children in node.slots {
      any child in children { lends_text(child, kind) }
    }
}

pub proof fn filler_is_shaped(node: Node, original: Node, rules: Rules) {
  about could_fill(node, original, rules)
  claim if could_fill(node, original, rules) { is_shaped(node, rules) }

  if could_fill(node, original, rules) {
    prove every children in node.slots {
      every child in children { is_shaped(child, rules) }
    } by {
      filler_is_shaped(child, original, rules)
    }
  }
}
