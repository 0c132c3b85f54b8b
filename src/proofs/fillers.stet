// Why the tables stop improving, and why their fillers are then the smallest.
part of fillers

spec fn has_texts(texts: Map<Text, Text>, original: Node, rules: Rules) -> Bool {
  (every name: Text {
    texts.has(name)
      == (rules.kinds.get(name) is some(kind)
        and (kind.filler_text is not none or lends_text(original, name)))
  })
    and every name, text in texts {
      rules.kinds.get(name) is some(kind) and is_given_or_short(text, kind)
    }
}

// Whether each own filler is what was given, and is kept with its kind.
spec fn are_built(owned: Map<OwnFiller, Own>, rules: Rules) -> Bool {
  every given, own in owned {
    is_just(own.filler.node, given, rules)
      and own.filler.size == 1
      and rules.kinds.get(given.kind) == own.kind
  }
}

// Whether no slot's own filler is missing.
spec fn covers_owned(owned: Map<OwnFiller, Own>, rules: Rules) -> Bool {
  every _, kind in rules.kinds {
    every slot in kind.slots {
      if slot.filler is some(given) { owned.has(given) }
    }
  }
}

// Whether the tables have gained a kind, for which their room is limited, or else a smaller filler.
spec fn has_improved(before: Fillers, now: Fillers) -> Bool {
  now.room() < before.room()
    or (now.room() == before.room() and now.total_size() < before.total_size())
}

spec fn has_same_tables(now: Fillers, before: Fillers) -> Bool {
  every inside: List<Text> { now.tables.has(inside) == before.tables.has(inside) }
}

// Whether the tables are for the same surroundings, and no filler in them has gone or grown.
spec fn is_no_worse(now: Fillers, before: Fillers) -> Bool {
  every inside: List<Text> {
    now.tables.has(inside) == before.tables.has(inside) and every kind: Text {
      if before.get(kind, inside) is some(was) {
        now.get(kind, inside) is some(filler) and filler.size <= was.size
      }
    }
  }
}

spec fn Fillers.has_tables(self, combinations: [List<Text>]) -> Bool {
  every inside: List<Text> { @tables.has(inside) == combinations.has(inside) }
}

spec fn Fillers.room(self) -> Int {
  claim result >= 0

  @tables.values().sum(by_kind => Size.max_items() - by_kind.size)
}

spec fn Fillers.total_size(self) -> Int {
  claim result >= 0

  @tables.values().sum(by_kind => by_kind.values().sum(filler => filler.size))
}

// The first choice for a slot, if the node that it belongs to is `inside` these surroundings.
spec fn Fillers.child_for(self, slot: Slot, inside: [Text]) -> Filler? {
  @first_choice(slot, try listed_within(slot, inside))
}

spec fn Fillers.can_fill(self, slot: Slot, inside: [Text]) -> Bool {
  slot.min == 0 or @child_for(slot, inside) is not none
}

// How many nodes it takes to fill a slot from the tables.
spec fn Fillers.cost(self, slot: Slot, inside: [Text]) -> Int {
  claim result >= 0

  if @child_for(slot, inside) is some(filler) { slot.min * filler.size } else { 0 }
}

spec fn Fillers.can_build(self, kind: Kind, inside: [Text], limit: Int) -> Bool {
  placing.allows(kind, inside)
    and (every slot in kind.slots { @can_fill(slot, inside) })
    and 1 + kind.slots.sum(slot => @cost(slot, inside)) <= limit
}

spec fn Workshop.cannot_improve(self, name: Text, inside: [Text]) -> Bool {
  @fillers.rules.kinds.get(name) is some(kind)
    and not @fillers.can_build(kind, inside, @limit(name, inside))
}

spec fn Workshop.is_settled(self, inside: [Text]) -> Bool {
  every name, _ in @texts { @cannot_improve(name, inside) }
}

spec fn Workshop.is_for(self, original: Node, rules: Rules) -> Bool {
  @fillers.original == original and identical(@fillers.rules, rules)
}

// What the passes so far have achieved. It holds between steps.
spec fn Workshop.is_on_course(self) -> Bool {
  opaque

  explored = if @stage is :exploring { @at } else { @combinations.size }
  @combinations.has([])
    and (every at in 0..explored {
      surroundings.leads_into(@combinations[at], @combinations, @fillers.rules)
    })
    and match @stage {
      :exploring => true
      :improving(has_changed) => has_changed
        or every at in 0..@at { @is_settled(@combinations[at]) }
      :rebuilding(size, next_size) => @fillers.are_smallest()
        and if next_size is some(next) { next > size }
      :done => @fillers.are_smallest()
    }
}

// The work that's left goes down with each step.
spec fn Workshop.is_ahead_of(self, earlier: Workshop) -> Bool {
  (@stages_left(), @room_left(), @passes_left(), @steps_left())
    < (earlier.stages_left(), earlier.room_left(), earlier.passes_left(), earlier.steps_left())
}

spec fn Workshop.stages_left(self) -> Int {
  match @stage {
    :exploring => 3
    :improving(_) => 2
    :rebuilding(..) => 1
    :done => 0
  }
}

spec fn Workshop.room_left(self) -> Int {
  if @stage is :improving(_) { @fillers.room() } else { 0 }
}

spec fn Workshop.passes_left(self) -> Int {
  match @stage {
    :improving(has_changed) => 2 * @fillers.total_size() + Int(has_changed)
    :rebuilding(size, _) => Size.largest() - size
    :exploring | :done => 0
  }
}

spec fn Workshop.steps_left(self) -> Int { Size.max_items() - @at }

spec fn Workshop.has_settled(self) -> Bool {
  every inside, _ in @fillers.tables { @is_settled(inside) }
}

proof fn settled_are_smallest(workshop: Workshop) {
  spec fillers = workshop.fillers

  require fillers.covers_slots(), workshop.has_settled()

  claim fillers.are_smallest()

  prove every inside, _ in fillers.tables {
    every other: Node {
      if could_fill(other, fillers.original, fillers.rules)
          and fits(other, inside, fillers.rules)
          and node_count(other) <= workshop.most {
        fillers.matches_or_beats(other, inside)
      }
    }
  } by {
    settled_is_minimal(workshop, other, inside)
  }
}

// The tables are at least as good as each child of `other`, so they could build a node that's as
// small as `other`. That didn't improve them.
proof fn settled_is_minimal(workshop: Workshop, other: Node, inside: [Text]) {
  spec fillers = workshop.fillers
  spec rules = fillers.rules

  require fillers.tables.has(inside), fillers.covers_slots(), workshop.has_settled()
  require could_fill(other, fillers.original, rules), fits(other, inside, rules)
  require node_count(other) <= workshop.most

  claim fillers.matches_or_beats(other, inside)

  kind = rules.kinds[other.kind]
  placing.fits_by_parts(other, inside, rules)
  prove every at, children in other.slots {
    fillers.can_fill(kind.slots[at], inside)
      and fillers.cost(kind.slots[at], inside) <= children.sum(child => node_count(child))
  } by {
    prove every child in children { fillers.has_match_for(child) } by {
      prove every inner, _ in fillers.tables {
        if could_fill(child, fillers.original, rules) and fits(child, inner, rules) {
          fillers.matches_or_beats(child, inner)
        }
      } by {
        if could_fill(child, fillers.original, rules) and fits(child, inner, rules) {
          settled_is_minimal(workshop, child, inner)
        }
      }
    }

    slot_can_be_filled(fillers, kind, kind.slots[at], inside, children)
  }

  prove kind.slots.sum(slot => fillers.cost(slot, inside))
    <= other.slots.sum(children => children.sum(child => node_count(child)))

  // These can only both be true if the kind already has a filler that's as small.
  prove fillers.can_build(kind, inside, node_count(other))
  prove workshop.cannot_improve(other.kind, inside)
}

// Whether each table in which a subtree could be a filler has one of its kind that's no larger.
spec fn Fillers.has_match_for(self, node: Node) -> Bool {
  every inside, _ in @tables {
    if could_fill(node, @original, @rules) and fits(node, inside, @rules) {
      @matches_or_beats(node, inside)
    }
  }
}

proof fn slot_can_be_filled(
  fillers: Fillers,
  kind: Kind,
  slot: Slot,
  inside: [Text],
  children: [Node],
) {
  spec rules = fillers.rules

  require fillers.covers_slots(), fillers.tables.has(inside), children.size >= slot.min
  require rules.kinds.get(kind.name) == kind, kind.slots.has(slot)
  require every child in children {
    slot.accepts.has(child.kind)
      and fits_slot(child, slot, inside, rules)
      and (is_own(child, slot, rules) or could_fill(child, fillers.original, rules))
      and fillers.has_match_for(child)
  }

  claim fillers.can_fill(slot, inside)
  claim fillers.cost(slot, inside) <= children.sum(child => node_count(child))

  if listed_within(slot, inside) is some(inner) {
    prove fillers.tables.has(inner)
    prove every child in children { fits(child, inner, rules) }
    prove every child in children {
      fillers.own(slot, inner) is not none or fillers.matches_or_beats(child, inner)
    }

    slot_costs_no_more(fillers, slot, inner, children)
  }
}

proof fn slot_costs_no_more(fillers: Fillers, slot: Slot, inner: [Text], children: [Node]) {
  require children.size >= slot.min
  require every child in children {
    slot.accepts.has(child.kind)
      and (fillers.own(slot, inner) is not none or fillers.matches_or_beats(child, inner))
  }

  claim if fillers.first_choice(slot, inner) is some(least) {
    slot.min * least.size <= children.sum(child => node_count(child))
  } else {
    slot.min == 0
  }

  if fillers.first_choice(slot, inner) is some(least) {
    prove every child in children { least.size <= node_count(child) }
  }
}
