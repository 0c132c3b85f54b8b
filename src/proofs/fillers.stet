// Why the table of fillers stops improving, and why its fillers are then the smallest.
part of fillers

spec fn has_texts(texts: Map<Text, Text>, original: Node, rules: Rules) -> Bool {
  (every name: Text {
    texts.has(name)
      == (rules.kinds.get(name) is some(kind)
        and (kind.filler_text is not none or lends_text(original, name)))
  })
    and every name, text in texts {
      rules.kinds.get(name) is some(kind) and is_given_or_short(text, kind)
    }
}

// Whether each own filler is what was given, and is kept with its kind.
spec fn are_built(owned: Map<OwnFiller, Own>, rules: Rules) -> Bool {
  every given, own in owned {
    is_just(own.filler.node, given, rules)
      and own.filler.size == 1
      and rules.kinds.get(given.kind) == own.kind
  }
}

// Whether no slot's own filler is missing.
spec fn covers_owned(owned: Map<OwnFiller, Own>, rules: Rules) -> Bool {
  every _, kind in rules.kinds {
    every slot in kind.slots {
      if slot.filler is some(given) { owned.has(given) }
    }
  }
}

// A round adds a kind to the table, which has limited room, or else makes a filler smaller.
spec fn has_improved(before: Fillers, now: Fillers) -> Bool {
  now.room() < before.room()
    or (now.room() == before.room() and now.total_size() < before.total_size())
}

// Whether there are tables for the same places, in which no filler has gone or grown.
spec fn is_no_worse(now: Fillers, before: Fillers) -> Bool {
  every place: List<Text> {
    now.tables.has(place) == before.tables.has(place) and every kind: Text {
      if before.get(kind, place) is some(was) {
        now.get(kind, place) is some(filler) and filler.size <= was.size
      }
    }
  }
}

spec fn Fillers.has_places(self, places: [List<Text>]) -> Bool {
  every inside: List<Text> { @tables.has(inside) == places.has(inside) }
}

spec fn Fillers.room(self) -> Int {
  claim result >= 0

  @tables.values().sum(by_kind => Size.max_items() - by_kind.size)
}

spec fn Fillers.total_size(self) -> Int {
  claim result >= 0

  @tables.values().sum(by_kind => by_kind.values().sum(filler => filler.size))
}

// The first choice for a slot, if the node that it belongs to is `inside` these surroundings.
spec fn Fillers.child_for(self, slot: Slot, inside: [Text]) -> Filler? {
  if within(slot, inside) returns _ { @first_choice(slot, within(slot, inside)) } else { none }
}

spec fn Fillers.can_fill(self, slot: Slot, inside: [Text]) -> Bool {
  slot.min == 0 or @child_for(slot, inside) is not none
}

// How many nodes it takes to fill a slot from the table.
spec fn Fillers.cost(self, slot: Slot, inside: [Text]) -> Int {
  claim result >= 0

  if @child_for(slot, inside) is some(filler) { slot.min * filler.size } else { 0 }
}

spec fn Fillers.can_build(self, kind: Kind, inside: [Text], limit: Int) -> Bool {
  placing.allows(kind, inside)
    and (every slot in kind.slots { @can_fill(slot, inside) })
    and 1 + kind.slots.sum(slot => @cost(slot, inside)) <= limit
}

spec fn Fillers.cannot_improve(self, name: Text, inside: [Text], most: Size, rules: Rules) -> Bool {
  rules.kinds.get(name) is some(kind) and not @can_build(kind, inside, @limit(name, inside, most))
}

spec fn Fillers.is_settled(
  self,
  inside: [Text],
  texts: Map<Text, Text>,
  most: Size,
  rules: Rules,
) -> Bool {
  every name, _ in texts { @cannot_improve(name, inside, most, rules) }
}

proof fn settled_are_smallest(fillers: Fillers, texts: Map<Text, Text>, most: Size, rules: Rules) {
  require identical(fillers.rules, rules), has_texts(texts, fillers.original, rules)
  require most == node_count(fillers.original), fillers.covers_slots(rules)
  require every place, _ in fillers.tables { fillers.is_settled(place, texts, most, rules) }
  claim fillers.are_smallest()

  prove every inside, _ in fillers.tables {
    every other: Node {
      if could_fill(other, fillers.original, rules)
          and fits(other, inside, rules)
          and node_count(other) <= most {
        fillers.matches_or_beats(other, inside)
      }
    }
  } by {
    settled_is_minimal(fillers, other, inside, texts, most, fillers.original, rules)
  }
}

// The table is at least as good as each child of `other`, so it could build a node that's as small
// as `other`. That didn't improve it.
proof fn settled_is_minimal(
  fillers: Fillers,
  other: Node,
  inside: [Text],
  texts: Map<Text, Text>,
  most: Size,
  original: Node,
  rules: Rules,
) {
  require identical(fillers.rules, rules)
  require has_texts(texts, original, rules), fillers.tables.has(inside), fillers.covers_slots(rules)
  require every place, _ in fillers.tables { fillers.is_settled(place, texts, most, rules) }
  require could_fill(other, original, rules), fits(other, inside, rules), node_count(other) <= most
  claim fillers.matches_or_beats(other, inside)

  kind = rules.kinds[other.kind]
  placing.fits_by_parts(other, inside, rules)
  prove every at, children in other.slots {
    fillers.can_fill(kind.slots[at], inside)
      and fillers.cost(kind.slots[at], inside) <= children.sum(child => node_count(child))
  } by {
    prove within(kind.slots[at], inside) returns _
    if within(kind.slots[at], inside) returns inner {
      prove fillers.tables.has(inner)
      prove every child in children { fits(child, inner, rules) }
      prove every child in children {
        fillers.own(kind.slots[at], inner) is not none or fillers.matches_or_beats(child, inner)
      } by {
        if is_own(child, kind.slots[at], rules) {
          placing.fits_by_parts(child, inner, rules)
        } else {
          settled_is_minimal(fillers, child, inner, texts, most, original, rules)
        }
      }

      slot_costs_no_more(fillers, kind.slots[at], inner, children)
    }
  }

  prove kind.slots.sum(slot => fillers.cost(slot, inside))
    <= other.slots.sum(children => children.sum(child => node_count(child)))
  prove fillers.can_build(kind, inside, node_count(other))
  prove fillers.cannot_improve(other.kind, inside, most, rules)
}

proof fn slot_costs_no_more(fillers: Fillers, slot: Slot, inner: [Text], children: [Node]) {
  require children.size >= slot.min
  require every child in children {
    slot.accepts.has(child.kind)
      and (fillers.own(slot, inner) is not none or fillers.matches_or_beats(child, inner))
  }

  claim if fillers.first_choice(slot, inner) is some(least) {
    slot.min * least.size <= children.sum(child => node_count(child))
  } else {
    slot.min == 0
  }

  if fillers.first_choice(slot, inner) is some(least) {
    prove every child in children { least.size <= node_count(child) }
  }
}
