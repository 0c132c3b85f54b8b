// The smallest well-formed subtree of each kind, to stand in for parts that are required but don't
// matter. A filler defines and uses no names, so it can go in any scope. But it has to fit the
// surroundings of its place, so each combination of those has its own table. A slot may also have
// been given a filler of its own, which is its first choice.
//
// This file only looks fillers up. workshop.stet works them out.
part workshop, proofs/fillers

import ./filling {
  borrows_only_short_texts, could_fill, is_given_or_short, is_just, is_own, lends_text,
}
import ./fingerprint { Fingerprint }
import ./grammar { Kind, OwnFiller, Rules, Slot }
import ./placing { fits, fits_slot }
import ./surroundings { listed_within, within }
import ./tree { Node, node_count }

pub type Filler { pub readonly node: Node, pub readonly size: Size }
  claim @size == node_count(@node)

// A slot's own filler, with the kind that says where it fits.
data Own { filler: Filler, kind: Kind }

pub type Fillers {
  // The fillers that fit inside each combination of surroundings, by their kinds.
  tables: Map<List<Text>, Map<Text, Frozen<Filler>>> = Map(),

  // These are kept out of the tables, since no other slot may take one.
  owned: Map<OwnFiller, Own>,
  pub readonly original: ProofOnly<Node>,
  pub readonly rules: Rules,
}
  // Each filler is of its kind, has no names, obeys the slot rules and fits its surroundings.
  claim every inside, by_kind in @tables {
    every kind, filler in by_kind {
      filler.node.kind == kind
        and could_fill(filler.node, @original, @rules)
        and fits(filler.node, inside, @rules)
    }
  }

  // None has borrowed a long text, which could then be copied all over the tree.
  claim every _, by_kind in @tables {
    every _, filler in by_kind { borrows_only_short_texts(filler.node, @rules) }
  }
  claim are_built(@owned, @rules) and covers_owned(@owned, @rules)

// Returns a kind's filler for a place that's inside just these surroundings.
pub fn Fillers.get(self, kind: Str, inside: [Text]) -> read Filler? {
  from self
  claim if result is some(filler) {
    could_fill(filler.node, @original, @rules) and fits(filler.node, inside, @rules)
  }

  (try (try @tables.get(inside)).get(kind)).value
}

// Returns the filler that a slot takes when there's only one try. No other that fits is smaller.
pub fn Fillers.first_choice(self, slot: Slot, inside: [Text]) -> read Filler? {
  from self
  claim if result is some(filler) {
    fits(filler.node, inside, @rules)
      and (is_own(filler.node, slot, @rules) or could_fill(filler.node, @original, @rules))
  }

  claim if result is some(filler) {
    is_own(filler.node, slot, @rules) or borrows_only_short_texts(filler.node, @rules)
  }

  // It's the slot's own filler wherever that fits.
  claim every node: Node {
    if is_own(node, slot, @rules)
        and fits(node, inside, @rules)
        and any _, kind in @rules.kinds { kind.slots.has(slot) } {
      result is some(filler) and is_own(filler.node, slot, @rules)
    }
  }

  @own(slot, inside) else @smallest(slot, inside)
}

// Returns a slot's own filler, unless it would be misplaced inside just these surroundings.
pub fn Fillers.own(self, slot: Slot, inside: [Text]) -> read Filler? {
  from self
  claim if result is some(filler) {
    is_own(filler.node, slot, @rules) and fits(filler.node, inside, @rules) and filler.size == 1
  }

  own = try @owned.get(try slot.filler)
  if surroundings.misfit(own.kind, inside) is none { own.filler } else { none }
}

// Returns the smallest filler among the kinds that a slot accepts, where its children are inside
// just these surroundings. A tie goes to the kind that the slot lists first.
pub fn Fillers.smallest(self, slot: Slot, inside: [Text]) -> read Filler? {
  from self
  claim if result is some(filler) {
    could_fill(filler.node, @original, @rules) and fits(filler.node, inside, @rules)
  }

  claim if result is some(filler) {
    any kind in slot.accepts { @get(kind, inside) == filler }
  }

  claim every kind in slot.accepts {
    if @get(kind, inside) is some(other) { result is some(filler) and filler.size <= other.size }
  }

  by_kind = try @tables.get(inside)
  kind = try slot.accepts.min_by(name => by_kind.get(name)?.size else Int.max_value())
  (try by_kind.get(kind)).value
}

// Whether a node's kind has a filler for some surroundings, which is no larger than that node.
spec fn Fillers.matches_or_beats(self, other: Node, inside: [Text]) -> Bool {
  @get(other.kind, inside) is some(filler) and filler.size <= node_count(other)
}

// Whether nothing that fits a table's surroundings, and is no larger than the original, is smaller
// than that table's filler of its kind.
spec fn Fillers.are_smallest(self) -> Bool {
  every inside, _ in @tables {
    every other: Node {
      if could_fill(other, @original, @rules)
          and fits(other, inside, @rules)
          and node_count(other) <= node_count(@original) {
        @matches_or_beats(other, inside)
      }
    }
  }
}

// Whether every slot leads from surroundings that have a table to others that have one.
spec fn Fillers.covers_slots(self) -> Bool {
  every inside, _ in @tables {
    every _, kind in @rules.kinds {
      every slot in kind.slots {
        listed_within(slot, inside) is some(inner) and @tables.has(inner)
      }
    }
  }
}
