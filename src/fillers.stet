// Works out the smallest well-formed subtree of each kind, to stand in for parts that are required
// but don't matter. A filler defines and uses no names, so it can go in any scope.
part proofs/fillers

import ./filling { could_fill, lends_text }
import ./grammar { Kind, Rules, Slot }
import ./tree { Node, node_count }

pub type Filler { pub readonly node: Node, pub readonly size: Size }
  claim @size == node_count(@node)

pub type Fillers {
  by_kind: Map<Text, Filler> = Map(),
  pub readonly original: ProofOnly<Node>,
  pub readonly rules: ProofOnly<Rules>,
}
  // Each filler is of its kind, has no names and obeys the slot rules.
  claim every kind, filler in @by_kind {
    filler.node.kind == kind and could_fill(filler.node, @original, @rules)
  }
  claim every method {
    identical(@original, old @original) and identical(@rules, old @rules)
  }

// A kind has no filler if nothing gives it a text, or a slot that it requires can't be filled.
// Those that would be larger than the original are of no use, and could be huge, so they aren't
// built.
pub fn Fillers.new(original: Node, rules: Rules) -> Fillers {
  claim terminates
  claim never panics except [tree.add_counts, "deep recursion"]
  claim result.original == original and identical(result.rules, rules)

  // Nothing that could fill a place is smaller than the filler of its kind.
  claim every other: Node {
    if could_fill(other, original, rules) and node_count(other) <= node_count(original) {
      result.matches_or_beats(other)
    }
  }

  texts = find_texts(original, rules)
  most = Size(original.size())

  // A kind's filler is made of other kinds' fillers, so this repeats until none gets smaller.
  var fillers = Fillers { original: proof_only(original), rules: proof_only(rules) }
  loop {
    decreases (fillers.room(), fillers.total_size())

    if not fillers.improve(texts, most, rules) { break }
  }

  spec settled = fillers
  prove every other: Node {
    if could_fill(other, original, rules) and node_count(other) <= most {
      settled.matches_or_beats(other)
    }
  } by {
    settled_is_minimal(settled, other, texts, most, original, rules)
  }

  // A filler may have been built before a child that ties with the one that it took. So each is
  // built again, after all that are smaller.
  for entry in fillers.by_kind.entry_list().sorted_by(entry => entry.value.size) {
    // No filler grows, so they stay minimal.
    invariant every name, was in settled.by_kind {
      fillers.by_kind.get(name) is some(now) and now.size <= was.size
    }

    name = entry.key
    kind = rules.kinds[name]
    filler = fillers.build(kind, texts[name], entry.value.size) else continue
    fillers.by_kind[name] = filler
  }

  fillers
}

// Returns the text for each kind that has one.
fn find_texts(original: Node, rules: Rules) -> Map<Text, Text> {
  claim has_texts(result, original, rules)

  var borrowed = Map<Text, Text>(), texts = Map<Text, Text>()
  collect_texts(original, edit borrowed)
  for name, kind in rules.kinds {
    if kind.filler_text is some(text) {
      texts[name] = text
    } else if borrowed.get(name) is some(text) {
      texts[name] = text
    }
  }

  texts
}

// Finds the shortest text of each kind. A node that has names is no guide, since its kind may make
// no sense without them.
fn collect_texts(node: Node, edit texts: Map<Text, Text>) {
  claim every kind: Text {
    texts.has(kind) == ((old texts).has(kind) or lends_text(node, kind))
  }

  if node.defines.is_empty() and node.uses.is_empty() {
    edit shortest = texts.get_or_insert(node.kind, node.text)
    if node.text.size < shortest.size { shortest = node.text }
  }

  for children in node.slots {
    for child in children { collect_texts(child, edit texts) }
  }
}

// Tries to build a smaller filler of each kind. Returns false if none could be.
fn Fillers.improve(edit self, texts: Map<Text, Text>, most: Size, rules: Rules) -> Bool {
  proved require identical(@rules, rules) and has_texts(texts, @original, rules)
  claim if result { has_improved(old self, self) } else { @is_settled(texts, most, rules) }

  var has_changed = false
  for name, text in texts {
    invariant if has_changed { has_improved(old self, self) } else { identical(self, old self) }
    invariant has_changed
      or every done, _ in texts { _rest.has(done) or @cannot_improve(done, most, rules) }

    filler = @build(rules.kinds[name], text, @limit(name, most)) else continue
    @by_kind[name] = filler
    has_changed = true
  }

  has_changed
}

// The most nodes that a better filler of a kind could have.
fn Fillers.limit(self, kind: Str, most: Size) -> Size {
  if @by_kind.get(kind) is some(known) { known.size - 1 } else { most }
}

// Builds a node from the fillers that are known so far, if that takes at most `limit` nodes.
fn Fillers.build(self, kind: Kind, text: Str, limit: Size) -> Filler? {
  proved require @rules.kinds.get(kind.name) == kind
  proved require kind.filler_text is not none or lends_text(@original, kind.name)
  claim (result is not none) == @can_build(kind, limit)
  claim if result is some(filler) {
    filler.size <= limit
      and filler.node.kind == kind.name
      and could_fill(filler.node, @original, @rules)
  }

  if limit == 0 { return none }
  var size: Size = 1, slots = List<List<Node>>()
  for at, slot in kind.slots {
    invariant size <= limit and slots.size == at
    invariant size == 1 + kind.slots[..at].sum(each => @cost(each))
    invariant size == 1 + slots.sum(children => children.sum(child => node_count(child)))
    invariant every each in kind.slots[..at] { @can_fill(each) }
    invariant every done, children in slots {
      children.size == kind.slots[done].min and every child in children {
        kind.slots[done].accepts.has(child.kind) and could_fill(child, @original, @rules)
      }
    }

    if slot.min == 0 {
      slots.push([])
      continue
    }

    child = try @smallest(slot)
    if slot.min > (limit - size) / child.size { return none }
    size += slot.min * child.size
    slots.push(List.filled(slot.min, child.node))
  }

  Filler { node: Node { kind: kind.name, text, slots }, size }
}

pub fn Fillers.get(self, kind: Str) -> read Filler? {
  claim if result is some(filler) { could_fill(filler.node, @original, @rules) }

  @by_kind.get(kind)
}

// Returns the smallest filler that a slot accepts. A tie goes to the kind that the slot lists
// first.
pub fn Fillers.smallest(self, slot: Slot) -> read Filler? {
  claim if result is some(filler) { could_fill(filler.node, @original, @rules) }
  claim if result is some(filler) {
    any kind in slot.accepts { @get(kind) == filler }
  }

  claim every kind in slot.accepts {
    if @get(kind) is some(other) { result is some(filler) and filler.size <= other.size }
  }

  kind = try slot.accepts.min_by(name => @by_kind.get(name)?.size else Int.max_value())
  @by_kind.get(kind)
}

// Whether a node's kind has a filler, which is no larger than that node.
spec fn Fillers.matches_or_beats(self, other: Node) -> Bool {
  @by_kind.get(other.kind) is some(filler) and filler.size <= node_count(other)
}
