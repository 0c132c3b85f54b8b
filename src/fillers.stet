// Works out the smallest well-formed subtree of each kind, to stand in for parts that are required
// but don't matter. A filler defines and uses no names, so it can go in any scope.
import ./grammar { Kind, Rules, Slot }
import ./tree { Node }

pub data Filler { node: Node, size: Size }

pub type Fillers { by_kind: Map<Text, Filler> = Map() }

// A kind has no filler if nothing gives it a text, or a slot that it requires can't be filled.
// Those that would be larger than the original are of no use, and could be huge, so they aren't
// built.
pub fn Fillers.new(original: Node, rules: Rules) -> Fillers {
  var texts = Map<Text, Text>()
  collect_texts(original, edit texts)
  for name, kind in rules.kinds {
    if kind.filler_text is some(text) { texts[name] = text }
  }

  // A kind's filler is made of other kinds' fillers, so this repeats until none gets smaller.
  too_large = original.size() + 1
  var fillers = Fillers {}
  loop {
    var has_improved = false
    for name, text in texts {
      limit = fillers.by_kind.get(name)?.size else too_large
      filler = fillers.build(rules.kinds[name], text, limit) else continue
      fillers.by_kind[name] = filler
      has_improved = true
    }

    if not has_improved { break }
  }

  // A filler may have been built before a child that ties with the one that it took. So each is
  // built again, after all that are smaller.
  for name in fillers.by_kind.keys().sorted_by(name => fillers.by_kind[name].size) {
    limit = fillers.by_kind[name].size + 1
    if fillers.build(rules.kinds[name], texts[name], limit) is some(filler) {
      fillers.by_kind[name] = filler
    }
  }

  fillers
}

// Finds the shortest text of each kind. A node that has names is no guide, since its kind may make
// no sense without them.
fn collect_texts(node: Node, edit texts: Map<Text, Text>) {
  if node.defines.is_empty() and node.uses.is_empty() {
    edit shortest = texts.get_or_insert(node.kind, node.text)
    if node.text.size < shortest.size { shortest = node.text }
  }

  for children in node.slots {
    for child in children { collect_texts(child, edit texts) }
  }
}

// Builds a node from the fillers that are known so far, if that takes fewer than `limit` nodes.
fn Fillers.build(self, kind: Kind, text: Str, limit: Int) -> Filler? {
  var size = 1, slots = List<List<Node>>()
  for slot in kind.slots {
    if slot.min == 0 {
      slots.push([])
      continue
    }

    child = try @smallest(slot)
    if slot.min > (limit - size) / child.size { return none }
    size += slot.min * child.size
    slots.push(List.filled(slot.min, child.node))
  }

  if size < limit { Filler { node: Node { kind: kind.name, text, slots }, size } } else { none }
}

pub fn Fillers.get(self, kind: Str) -> read Filler? { @by_kind.get(kind) }

// Returns the smallest filler that a slot accepts. A tie goes to the kind that the slot lists
// first.
pub fn Fillers.smallest(self, slot: Slot) -> read Filler? {
  kind = try slot.accepts.min_by(name => @by_kind.get(name)?.size else Int.max_value())
  @by_kind.get(kind)
}
