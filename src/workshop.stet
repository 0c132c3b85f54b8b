// Works out the fillers, for each combination of surroundings. The work doubles with each
// surrounding that nests freely, so the caller gets chances to stop it.
//
// A kind has no filler if nothing gives it a text, it would be misplaced, or a slot that it
// requires can't be filled. Those that would be larger than the original are of no use, and could
// be huge, so they aren't built.
part of fillers

// A longer text is likely to be data, such as a picture, which mustn't be copied all over the tree.
const max_borrowed_bytes = 100

// A turn ends once about this many kinds have been looked at, counting each once for each
// combination. Most rules need just one turn.
const kinds_per_turn = 500

// Returns none if `should_stop` said yes. It's asked between turns.
pub fn work_out(original: Node, rules: Rules, should_stop: fn() -> Bool) -> Fillers? {
  claim if result is some(made) { made.original == original and identical(made.rules, rules) }

  // There's a table for the root's surroundings, and for all that slots lead to from there.
  claim if result is some(made) { made.tables.has([]) and made.covers_slots() }
  claim if result is some(made) { made.are_smallest() }

  var workshop = Workshop(original, rules)
  while workshop.take_turn() {
    decreases (
      workshop.stages_left(),
      workshop.room_left(),
      workshop.passes_left(),
      workshop.steps_left(),
    )

    if should_stop() { return none }
  }

  workshop.finish()
}

// Each stage passes over the combinations once or more.
type Stage =
  // Finds each combination that slots can lead to from the root. A hoist or a filler can make one
  // that the original doesn't have.
  | exploring

  // A kind's filler is made of other kinds' fillers, so this repeats until none gets smaller.
  | improving(has_changed: Bool)

  // A filler may have been built before a child that ties with the one that it took. So each is
  // built again, in one pass for each size from the smallest up.
  | rebuilding(size: Size, next_size: Size?)
  | done

// Fillers that aren't finished yet, and what it takes to build more.
type Workshop {
  fillers: Fillers,

  // The text for each kind that has one, and the most nodes that a filler may have.
  texts: Map<Text, Text>,
  most: Size,

  // The tables share equal fillers. Millions of copies would take too long to free after a stop.
  distinct: Map<Fingerprint, Frozen<Filler>> = Map(),

  // The combinations that have tables. The current pass has been to `at` of them.
  combinations: List<List<Text>> = [],
  at: Size = 0,
  stage: Stage = :exploring,
}
  claim has_texts(@texts, @fillers.original, @fillers.rules)
  claim @most == node_count(@fillers.original)
  claim @fillers.has_tables(@combinations) and @at <= @combinations.size
  claim every method { @is_for(old @fillers.original, old @fillers.rules) }

fn Workshop.new(original: Node, rules: Rules) -> Workshop {
  claim terminates
  claim never panics except [tree.add_counts, "deep recursion"]
  claim result.is_for(original, rules) and result.is_on_course()

  var workshop = Workshop {
    fillers: Fillers { owned: build_owned(rules), original: proof_only(original), rules },
    texts: find_texts(original, rules),
    most: Size(original.size()),
  }

  workshop.add_tables([[]])
  workshop
}

// Returns whether there's more to do.
fn Workshop.take_turn(edit self) -> Bool {
  proved require @is_on_course()
  claim terminates
  claim never panics except ["deep recursion"]
  claim @is_on_course()
  claim if result { @is_ahead_of(old self) } else { @stage is :done }

  for step in 0..=kinds_per_turn / (@fillers.rules.kinds.size + 1) {
    invariant if step == 0 { identical(self, old self) } else { @is_ahead_of(old self) }

    if @stage is :done { return false }
    if @at < @combinations.size { @visit_next() } else { @end_pass() }
  }

  true
}

fn Workshop.finish(take self) -> Fillers {
  proved require @is_on_course() and @stage is :done
  claim result.original == old @fillers.original and identical(result.rules, old @fillers.rules)
  claim result.tables.has([]) and result.covers_slots() and result.are_smallest()

  take @fillers
}

// Takes the current pass to one more combination.
fn Workshop.visit_next(edit self) {
  proved require @is_on_course() and @stage is not :done and @at < @combinations.size
  claim @is_on_course() and @is_ahead_of(old self)

  match @stage {
    :exploring => @add_tables(surroundings.one_slot_below(@combinations[@at], @fillers.rules))
    :improving(_) => if @improve() { @stage = :improving(true) }
    :rebuilding(size, next_size) => if @rebuild(size) is some(larger) {
      @stage = :rebuilding(size, min(larger, next_size else larger))
    }
    :done => {}
  }

  @at += 1
}

fn Workshop.end_pass(edit self) {
  proved require @is_on_course() and @stage is not :done and @at == @combinations.size
  claim @is_on_course() and @is_ahead_of(old self)

  proof if @stage is :improving(false) { settled_are_smallest(self) }
  @at = 0
  @stage = match @stage {
    :exploring | :improving(true) => :improving(false)
    :improving(false) => :rebuilding(1, none)
    :rebuilding(_, some(next_size)) => :rebuilding(next_size, none)
    :rebuilding(_, none) | :done => :done
  }
}

// Makes an empty table for each of these combinations that has none.
fn Workshop.add_tables(edit self, found: [List<Text>]) {
  spec known = old @combinations
  claim every inside in found { @combinations.has(inside) }
  claim @combinations.size >= known.size and @combinations[..known.size] == known

  for inside in found {
    if @fillers.tables.has(inside) { continue }
    @fillers.tables[inside] = Map()
    @combinations.push(inside)
  }
}

// Tries to build a smaller filler of each kind for the current table. Returns false if none could
// be.
fn Workshop.improve(edit self) -> Bool {
  proved require @at < @combinations.size
  claim has_same_tables(@fillers, old @fillers)
  claim result or identical(self, old self)
  claim if result { has_improved(old @fillers, @fillers) } else { @is_settled(@combinations[@at]) }

  inside = @combinations[@at]
  var has_changed = false
  for name, text in @texts {
    invariant has_same_tables(@fillers, old @fillers)
    invariant if has_changed {
      has_improved(old @fillers, @fillers)
    } else {
      identical(self, old self)
    }

    invariant has_changed
      or every done, _ in @texts { _rest.has(done) or @cannot_improve(done, inside) }

    kind = @fillers.rules.kinds[name]
    filler = build(@fillers, kind, inside, text, @limit(name, inside)) else continue
    put(edit @fillers, inside, share(filler, edit @distinct))
    has_changed = true
  }

  has_changed
}

// The most nodes that a better filler of a kind could have.
fn Workshop.limit(self, kind: Str, inside: [Text]) -> Size {
  if @fillers.get(kind, inside) is some(known) { known.size - 1 } else { @most }
}

// Builds the current table's fillers of one size again, and returns the next larger size that it
// has.
fn Workshop.rebuild(edit self, size: Size) -> Size? {
  proved require @at < @combinations.size
  claim is_no_worse(@fillers, old @fillers)
  claim if result is some(larger) { larger > size }

  inside = @combinations[@at]
  var larger = List<Size>()
  for name, text in @texts {
    known = @fillers.get(name, inside)?.size else continue
    if known > size { larger.push(known) }
    if known != size { continue }
    filler = build(@fillers, @fillers.rules.kinds[name], inside, text, size) else continue
    put(edit @fillers, inside, share(filler, edit @distinct))
  }

  larger.min()
}

fn put(edit fillers: Fillers, inside: [Text], take filler: Frozen<Filler>) {
  spec new = old filler.value
  proved require fillers.tables.has(inside)
  proved require could_fill(filler.node, fillers.original, fillers.rules)
  proved require fits(filler.node, inside, fillers.rules)
  proved require borrows_only_short_texts(filler.node, fillers.rules)
  claim identical(fillers.rules, old fillers.rules) and fillers.original == old fillers.original
  claim has_same_tables(fillers, old fillers)
  claim every other: List<Text> {
    every kind: Text {
      if other == inside and kind == new.node.kind {
        fillers.get(kind, other) == new
      } else {
        fillers.get(kind, other) == (old fillers).get(kind, other)
      }
    }
  }

  claim if not ((old fillers).get(new.node.kind, inside) is some(was) and was.size <= new.size) {
    has_improved(old fillers, fillers)
  }

  edit by_kind = fillers.tables[inside]
  by_kind[filler.node.kind] = filler
}

// Returns the copy of a filler that's shared, which is this one if it's the first.
fn share(take filler: Filler, edit distinct: Map<Fingerprint, Frozen<Filler>>) -> Frozen<Filler> {
  claim result.value == old filler

  key = fingerprint.of(filler.node)
  if distinct.get(key) is some(known) and tree.are_equal(known.node, filler.node) { return known }
  distinct[key] = Frozen.of(filler)
  distinct[key]
}

// Builds a node from the fillers that are `known` so far, if that takes at most `limit` nodes.
fn build(known: Fillers, kind: Kind, inside: [Text], text: Str, limit: Size) -> Filler? {
  proved require known.rules.kinds.get(kind.name) == kind
  proved require kind.filler_text is not none or lends_text(known.original, kind.name)
  proved require is_given_or_short(text, kind)
  claim (result is not none) == known.can_build(kind, inside, limit)
  claim if result is some(filler) {
    filler.size <= limit
      and filler.node.kind == kind.name
      and could_fill(filler.node, known.original, known.rules)
      and fits(filler.node, inside, known.rules)
      and borrows_only_short_texts(filler.node, known.rules)
  }

  if limit == 0 or surroundings.misfit(kind, inside) is not none { return none }
  var size: Size = 1, slots = List<List<Node>>()
  for at, slot in kind.slots {
    invariant size <= limit and slots.size == at
    invariant size == 1 + kind.slots[..at].sum(each => known.cost(each, inside))
    invariant size == 1 + slots.sum(children => children.sum(child => node_count(child)))
    invariant every each in kind.slots[..at] { known.can_fill(each, inside) }
    invariant every done, children in slots {
      children.size == kind.slots[done].min and every child in children {
        kind.slots[done].accepts.has(child.kind)
          and (is_own(child, kind.slots[done], known.rules)
            or could_fill(child, known.original, known.rules))
          and (is_own(child, kind.slots[done], known.rules)
            or borrows_only_short_texts(child, known.rules))
          and fits_slot(child, kind.slots[done], inside, known.rules)
      }
    }

    if slot.min == 0 {
      slots.push([])
      continue
    }

    child = try known.first_choice(slot, within(slot, inside))
    if slot.min > (limit - size) / child.size { return none }
    size += slot.min * child.size
    slots.push(List.filled(slot.min, child.node))
  }

  node = Node { kind: kind.name, text, slots }
  proof placing.fits_by_parts(node, inside, known.rules)
  Filler { node, size }
}

// Builds each filler that a slot has been given.
fn build_owned(rules: Rules) -> Map<OwnFiller, Own> {
  claim are_built(result, rules) and covers_owned(result, rules)

  var owned = Map<OwnFiller, Own>()
  for _, owner in rules.kinds {
    for slot in owner.slots {
      given = slot.filler else continue
      kind = rules.kinds[given.kind]
      node = Node { kind: given.kind, text: given.text, slots: List.filled(kind.slots.size, []) }
      owned[given] = Own { filler: Filler { node, size: 1 }, kind }
    }
  }

  owned
}

// Returns the text for each kind that has one.
fn find_texts(original: Node, rules: Rules) -> Map<Text, Text> {
  claim has_texts(result, original, rules)

  var borrowed = Map<Text, Text>(), texts = Map<Text, Text>()
  collect_texts(original, edit borrowed)
  for name, kind in rules.kinds {
    if kind.filler_text is some(text) {
      texts[name] = text
    } else if borrowed.get(name) is some(text) {
      texts[name] = text
    }
  }

  texts
}

// Finds the shortest text of each kind, if that's short enough. A node that has names is no guide,
// since its kind may make no sense without them.
fn collect_texts(node: Node, edit texts: Map<Text, Text>) {
  claim every kind: Text {
    texts.has(kind) == ((old texts).has(kind) or lends_text(node, kind))
  }

  claim every kind, text in texts { (old texts).get(kind) == text or text.size <= 100 }

  if node.defines.is_empty() and node.uses.is_empty() and node.text.size <= max_borrowed_bytes {
    edit shortest = texts.get_or_insert(node.kind, node.text)
    if node.text.size < shortest.size { shortest = node.text }
  }

  for children in node.slots {
    for child in children { collect_texts(child, edit texts) }
  }
}
