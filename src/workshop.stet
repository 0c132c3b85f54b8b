// Works out the fillers a little at a time. The work doubles with each surrounding that nests
// freely, so the caller needs chances to stop.
//
// A kind has no filler if nothing gives it a text, it would be misplaced, or a slot that it
// requires can't be filled. Those that would be larger than the original are of no use, and could
// be huge, so they aren't built.
part of fillers

// A turn ends once about this many kinds have been looked at, counting each once for each place.
// Most rules need just one turn.
const kinds_per_turn = 500

// Each stage passes over the places, which are combinations of surroundings, once or more.
type Stage =
  // Finds each place that slots can lead to from the root. A hoist or a filler can make one that
  // the original doesn't have.
  | exploring

  // A kind's filler is made of other kinds' fillers, so this repeats until none gets smaller.
  | improving(has_changed: Bool)

  // A filler may have been built before a child that ties with the one that it took. So each is
  // built again, in one pass for each size from the smallest up.
  | rebuilding(size: Size, next_size: Size?)
  | done

pub type Workshop {
  pub readonly rules: Rules,
  pub readonly original: ProofOnly<Node>,
  texts: Map<Text, Text>,
  most: Size,
  fillers: Fillers,
  places: List<List<Text>>,
  stage: Stage = :exploring,

  // How many places the current pass has been to.
  at: Size = 0,
}
  claim identical(@fillers.rules, @rules) and @fillers.original == @original
  claim has_texts(@texts, @original, @rules) and @most == node_count(@original)
  claim @fillers.has_places(@places) and @places.has([]) and @at <= @places.size
  claim match @stage {
    :exploring => every at in 0..@at { surroundings.leads_into(@places[at], @places, @rules) }
    :improving(has_changed) => @fillers.covers_slots(@rules)
      and (has_changed
        or every at in 0..@at { @fillers.is_settled(@places[at], @texts, @most, @rules) })
    :rebuilding(size, next_size) => @fillers.covers_slots(@rules)
      and @fillers.are_smallest()
      and if next_size is some(next) { next > size }
    :done => @fillers.covers_slots(@rules) and @fillers.are_smallest()
  }
  claim every method {
    identical(@rules, old @rules) and identical(@original, old @original)
  }

pub fn Workshop.new(original: Node, rules: Rules) -> Workshop {
  claim terminates
  claim never panics except [tree.add_counts, "deep recursion"]
  claim result.original == original and identical(result.rules, rules)

  owned = build_owned(rules)
  var fillers = Fillers { owned, original: proof_only(original), rules: proof_only(rules) }
  _ = fillers.add_place([])
  Workshop {
    rules,
    original: proof_only(original),
    texts: find_texts(original, rules),
    most: Size(original.size()),
    fillers,
    places: [[]],
  }
}

// Takes a turn, and returns whether there's more to do.
pub fn Workshop.work(edit self) -> Bool {
  claim terminates
  claim never panics except ["deep recursion"]
  claim if result { @is_ahead_of(old self) } else { @is_done() }

  for turn in 0..=kinds_per_turn / (@rules.kinds.size + 1) {
    invariant if turn == 0 { identical(self, old self) } else { @is_ahead_of(old self) }

    match @stage {
      :exploring => @explore()
      :improving(has_changed) => @improve(has_changed)
      :rebuilding(size, next_size) => @rebuild(size, next_size)
      :done => return false
    }
  }

  true
}

pub fn Workshop.finish(take self) -> Fillers {
  proved require @is_done()
  claim result.original == old @original and identical(result.rules, old @rules)

  // There's a table for the root's place, and for every place that slots lead to from there.
  claim result.tables.has([]) and result.covers_slots(old @rules)
  claim result.are_smallest()

  take @fillers
}

fn Workshop.explore(edit self) {
  proved require @stage is :exploring
  claim @is_ahead_of(old self)

  if @at < @places.size {
    below = surroundings.one_slot_below(@places[@at], @rules)
    add_places(below, edit @places, edit @fillers)
    @at += 1
  } else {
    (@stage, @at) = (:improving(false), 0)
  }
}

fn add_places(new: [List<Text>], edit places: List<List<Text>>, edit fillers: Fillers) {
  proved require fillers.has_places(places)
  claim fillers.has_places(places) and every inside in new { places.has(inside) }
  claim places.size >= old places.size and places[..old places.size] == old places
  claim identical(fillers.rules, old fillers.rules) and fillers.original == old fillers.original

  for inside in new {
    if fillers.add_place(inside) { places.push(inside) }
  }
}

fn Workshop.improve(edit self, has_changed: Bool) {
  proved require @stage == :improving(has_changed)
  claim @is_ahead_of(old self)

  if @at < @places.size {
    if @fillers.improve(@places[@at], @texts, @most, @rules) { @stage = :improving(true) }
    @at += 1
  } else if has_changed {
    (@stage, @at) = (:improving(false), 0)
  } else {
    proof settled_are_smallest(@fillers, @texts, @most, @rules)
    (@stage, @at) = (:rebuilding(1, none), 0)
  }
}

fn Workshop.rebuild(edit self, size: Size, next_size: Size?) {
  proved require @stage == :rebuilding(size, next_size)
  claim @is_ahead_of(old self)

  if @at < @places.size {
    larger = @fillers.rebuild(@places[@at], size, @texts, @rules)
    if larger is some(found) { @stage = :rebuilding(size, min(found, next_size else found)) }
    @at += 1
  } else if next_size is some(next) {
    (@stage, @at) = (:rebuilding(next, none), 0)
  } else {
    @stage = :done
  }
}

pub spec fn Workshop.is_done(self) -> Bool { @stage is :done }

// The work that's left goes down with each step.
pub spec fn Workshop.is_ahead_of(self, earlier: Workshop) -> Bool {
  (@stages_left(), @room_left(), @passes_left(), @places_left())
    < (earlier.stages_left(), earlier.room_left(), earlier.passes_left(), earlier.places_left())
}

pub spec fn Workshop.stages_left(self) -> Int {
  match @stage {
    :exploring => 3
    :improving(_) => 2
    :rebuilding(..) => 1
    :done => 0
  }
}

pub spec fn Workshop.room_left(self) -> Int {
  if @stage is :improving(_) { @fillers.room() } else { 0 }
}

pub spec fn Workshop.passes_left(self) -> Int {
  match @stage {
    :improving(has_changed) => 2 * @fillers.total_size() + Int(has_changed)
    :rebuilding(size, _) => Size.largest() - size
    :exploring | :done => 0
  }
}

pub spec fn Workshop.places_left(self) -> Int { Size.max_items() - @at }
