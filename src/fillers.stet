// Works out the smallest well-formed subtree of each kind, to stand in for parts that are required
// but don't matter. A filler defines and uses no names, so it can go in any scope. But it has to
// fit the surroundings of its place, so each combination of those has its own. A slot may also have
// been given a filler of its own, which is its first choice.
part workshop, proofs/fillers

import ./filling {
  borrows_only_short_texts, could_fill, is_given_or_short, is_just, is_own, lends_text,
}
import ./fingerprint { Fingerprint }
import ./grammar { Kind, OwnFiller, Rules, Slot }
import ./placing { fits, fits_slot }
import ./surroundings { within }
import ./tree { Node, node_count }

// A longer text is likely to be data, such as a picture, which mustn't be copied all over the tree.
const max_borrowed_bytes = 100

pub type Filler { pub readonly node: Node, pub readonly size: Size }
  claim @size == node_count(@node)

// A slot's own filler, with the kind that says where it fits.
data Own { filler: Filler, kind: Kind }

pub type Fillers {
  // The fillers that fit inside each combination of surroundings, by their kinds.
  tables: Map<List<Text>, Map<Text, Frozen<Filler>>> = Map(),

  // The tables share equal fillers. Millions of copies would take too long to free after a stop.
  distinct: Map<Fingerprint, Frozen<Filler>> = Map(),

  // These are kept out of the tables, since no other slot may take one.
  owned: Map<OwnFiller, Own>,
  pub readonly original: ProofOnly<Node>,
  pub readonly rules: ProofOnly<Rules>,
}
  // Each filler is of its kind, has no names, obeys the slot rules and fits its surroundings.
  claim every inside, by_kind in @tables {
    every kind, filler in by_kind {
      filler.node.kind == kind
        and could_fill(filler.node, @original, @rules)
        and fits(filler.node, inside, @rules)
    }
  }

  // None has borrowed a long text, which could then be copied all over the tree.
  claim every _, by_kind in @tables {
    every _, filler in by_kind { borrows_only_short_texts(filler.node, @rules) }
  }
  claim are_built(@owned, @rules) and covers_owned(@owned, @rules)
  claim every method {
    identical(@original, old @original) and identical(@rules, old @rules)
  }

// Builds each filler that a slot has been given.
fn build_owned(rules: Rules) -> Map<OwnFiller, Own> {
  claim are_built(result, rules) and covers_owned(result, rules)

  var owned = Map<OwnFiller, Own>()
  for _, owner in rules.kinds {
    for slot in owner.slots {
      given = slot.filler else continue
      kind = rules.kinds[given.kind]
      node = Node { kind: given.kind, text: given.text, slots: List.filled(kind.slots.size, []) }
      owned[given] = Own { filler: Filler { node, size: 1 }, kind }
    }
  }

  owned
}

// Returns the text for each kind that has one.
fn find_texts(original: Node, rules: Rules) -> Map<Text, Text> {
  claim has_texts(result, original, rules)

  var borrowed = Map<Text, Text>(), texts = Map<Text, Text>()
  collect_texts(original, edit borrowed)
  for name, kind in rules.kinds {
    if kind.filler_text is some(text) {
      texts[name] = text
    } else if borrowed.get(name) is some(text) {
      texts[name] = text
    }
  }

  texts
}

// Finds the shortest text of each kind, if that's short enough. A node that has names is no guide,
// since its kind may make no sense without them.
fn collect_texts(node: Node, edit texts: Map<Text, Text>) {
  claim every kind: Text {
    texts.has(kind) == ((old texts).has(kind) or lends_text(node, kind))
  }

  claim every kind, text in texts { (old texts).get(kind) == text or text.size <= 100 }

  if node.defines.is_empty() and node.uses.is_empty() and node.text.size <= max_borrowed_bytes {
    edit shortest = texts.get_or_insert(node.kind, node.text)
    if node.text.size < shortest.size { shortest = node.text }
  }

  for children in node.slots {
    for child in children { collect_texts(child, edit texts) }
  }
}

// Makes an empty table for a place. Returns false if it already has one.
fn Fillers.add_place(edit self, inside: [Text]) -> Bool {
  claim result == not (old @tables).has(inside)
  claim every place: List<Text> {
    @tables.has(place) == ((old @tables).has(place) or place == inside)
  }

  if @tables.has(inside) { return false }
  @tables[inside] = Map()
  true
}

// Tries to build a smaller filler of each kind for a place. Returns false if none could be.
fn Fillers.improve(
  edit self,
  inside: [Text],
  texts: Map<Text, Text>,
  most: Size,
  rules: Rules,
) -> Bool {
  proved require identical(@rules, rules) and has_texts(texts, @original, rules)
  proved require @tables.has(inside)
  claim every place: List<Text> { @tables.has(place) == (old @tables).has(place) }
  claim result or identical(self, old self)
  claim if result { has_improved(old self, self) } else { @is_settled(inside, texts, most, rules) }

  var has_changed = false
  for name, text in texts {
    invariant every place: List<Text> { @tables.has(place) == (old @tables).has(place) }
    invariant if has_changed { has_improved(old self, self) } else { identical(self, old self) }
    invariant has_changed or every done, _ in texts {
      _rest.has(done) or @cannot_improve(done, inside, most, rules)
    }

    filler = @build(rules.kinds[name], inside, text, @limit(name, inside, most)) else continue
    @put(inside, filler)
    has_changed = true
  }

  has_changed
}

// Builds a place's fillers of one size again, and returns the next larger size that it has.
fn Fillers.rebuild(
  edit self,
  inside: [Text],
  size: Size,
  texts: Map<Text, Text>,
  rules: Rules,
) -> Size? {
  proved require identical(@rules, rules) and has_texts(texts, @original, rules)
  proved require @tables.has(inside)
  claim is_no_worse(self, old self)
  claim if result is some(larger) { larger > size }

  var larger = List<Size>()
  for name, text in texts {
    known = @get(name, inside)?.size else continue
    if known > size { larger.push(known) }
    if known == size and @build(rules.kinds[name], inside, text, size) is some(filler) {
      @put(inside, filler)
    }
  }

  larger.min()
}

fn Fillers.put(edit self, inside: [Text], take filler: Filler) {
  spec new = old filler
  proved require @tables.has(inside)
  proved require could_fill(filler.node, @original, @rules) and fits(filler.node, inside, @rules)
  proved require borrows_only_short_texts(filler.node, @rules)
  claim every place: List<Text> { @tables.has(place) == (old @tables).has(place) }
  claim every place: List<Text> {
    every kind: Text {
      if place == inside and kind == new.node.kind {
        @get(kind, place) == new
      } else {
        @get(kind, place) == (old self).get(kind, place)
      }
    }
  }

  claim if not ((old self).get(new.node.kind, inside) is some(was) and was.size <= new.size) {
    has_improved(old self, self)
  }

  stored = share(filler, edit @distinct)
  edit by_kind = @tables[inside]
  by_kind[stored.node.kind] = stored
}

// Returns the copy of a filler that's shared, which is this one if it's the first.
fn share(take filler: Filler, edit distinct: Map<Fingerprint, Frozen<Filler>>) -> Frozen<Filler> {
  claim result.value == old filler

  key = fingerprint.of(filler.node)
  if distinct.get(key) is some(known) and tree.are_equal(known.node, filler.node) { return known }
  distinct[key] = Frozen.of(filler)
  distinct[key]
}

// The most nodes that a better filler of a kind could have.
fn Fillers.limit(self, kind: Str, inside: [Text], most: Size) -> Size {
  if @get(kind, inside) is some(known) { known.size - 1 } else { most }
}

// Builds a node from the fillers that are known so far, if that takes at most `limit` nodes.
fn Fillers.build(self, kind: Kind, inside: [Text], text: Str, limit: Size) -> Filler? {
  proved require @rules.kinds.get(kind.name) == kind
  proved require kind.filler_text is not none or lends_text(@original, kind.name)
  proved require is_given_or_short(text, kind)
  claim (result is not none) == @can_build(kind, inside, limit)
  claim if result is some(filler) {
    filler.size <= limit
      and filler.node.kind == kind.name
      and could_fill(filler.node, @original, @rules)
      and fits(filler.node, inside, @rules)
      and borrows_only_short_texts(filler.node, @rules)
  }

  if limit == 0 or surroundings.misfit(kind, inside) is not none { return none }
  var size: Size = 1, slots = List<List<Node>>()
  for at, slot in kind.slots {
    invariant size <= limit and slots.size == at
    invariant size == 1 + kind.slots[..at].sum(each => @cost(each, inside))
    invariant size == 1 + slots.sum(children => children.sum(child => node_count(child)))
    invariant every each in kind.slots[..at] { @can_fill(each, inside) }
    invariant every done, children in slots {
      children.size == kind.slots[done].min and every child in children {
        kind.slots[done].accepts.has(child.kind)
          and (is_own(child, kind.slots[done], @rules) or could_fill(child, @original, @rules))
          and (is_own(child, kind.slots[done], @rules) or borrows_only_short_texts(child, @rules))
          and fits_slot(child, kind.slots[done], inside, @rules)
      }
    }

    if slot.min == 0 {
      slots.push([])
      continue
    }

    child = try @first_choice(slot, within(slot, inside))
    if slot.min > (limit - size) / child.size { return none }
    size += slot.min * child.size
    slots.push(List.filled(slot.min, child.node))
  }

  node = Node { kind: kind.name, text, slots }
  proof placing.fits_by_parts(node, inside, @rules)
  Filler { node, size }
}

// Returns a kind's filler for a place that's inside just these surroundings.
pub fn Fillers.get(self, kind: Str, inside: [Text]) -> read Filler? {
  from self
  claim if result is some(filler) {
    could_fill(filler.node, @original, @rules) and fits(filler.node, inside, @rules)
  }

  (try (try @tables.get(inside)).get(kind)).value
}

// Returns the filler that a slot takes when there's only one try. No other that fits is smaller.
pub fn Fillers.first_choice(self, slot: Slot, inside: [Text]) -> read Filler? {
  from self
  claim if result is some(filler) {
    fits(filler.node, inside, @rules)
      and (is_own(filler.node, slot, @rules) or could_fill(filler.node, @original, @rules))
  }

  claim if result is some(filler) {
    is_own(filler.node, slot, @rules) or borrows_only_short_texts(filler.node, @rules)
  }

  // It's the slot's own filler wherever that fits.
  claim every node: Node {
    if is_own(node, slot, @rules)
        and fits(node, inside, @rules)
        and any _, kind in @rules.kinds { kind.slots.has(slot) } {
      result is some(filler) and is_own(filler.node, slot, @rules)
    }
  }

  @own(slot, inside) else @smallest(slot, inside)
}

// Returns a slot's own filler, unless it would be misplaced inside just these surroundings.
pub fn Fillers.own(self, slot: Slot, inside: [Text]) -> read Filler? {
  from self
  claim if result is some(filler) {
    is_own(filler.node, slot, @rules) and fits(filler.node, inside, @rules) and filler.size == 1
  }

  own = try @owned.get(try slot.filler)
  if surroundings.misfit(own.kind, inside) is none { own.filler } else { none }
}

// Returns the smallest filler among the kinds that a slot accepts, where its children are inside
// just these surroundings. A tie goes to the kind that the slot lists first.
pub fn Fillers.smallest(self, slot: Slot, inside: [Text]) -> read Filler? {
  from self
  claim if result is some(filler) {
    could_fill(filler.node, @original, @rules) and fits(filler.node, inside, @rules)
  }

  claim if result is some(filler) {
    any kind in slot.accepts { @get(kind, inside) == filler }
  }

  claim every kind in slot.accepts {
    if @get(kind, inside) is some(other) { result is some(filler) and filler.size <= other.size }
  }

  by_kind = try @tables.get(inside)
  kind = try slot.accepts.min_by(name => by_kind.get(name)?.size else Int.max_value())
  (try by_kind.get(kind)).value
}

// Whether a node's kind has a filler for some surroundings, which is no larger than that node.
spec fn Fillers.matches_or_beats(self, other: Node, inside: [Text]) -> Bool {
  @get(other.kind, inside) is some(filler) and filler.size <= node_count(other)
}

// Whether nothing that could fill a place, and is no larger than the original, is smaller than the
// filler of its kind there.
spec fn Fillers.are_smallest(self) -> Bool {
  every inside, _ in @tables {
    every other: Node {
      if could_fill(other, @original, @rules)
          and fits(other, inside, @rules)
          and node_count(other) <= node_count(@original) {
        @matches_or_beats(other, inside)
      }
    }
  }
}

// Whether there's a table for each place that's one slot below a place that has one.
spec fn Fillers.covers_slots(self, rules: Rules) -> Bool {
  every inside, _ in @tables {
    every _, kind in rules.kinds {
      every slot in kind.slots {
        within(slot, inside) returns _ and @tables.has(within(slot, inside))
      }
    }
  }
}
