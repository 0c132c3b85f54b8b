// The maintainer's rules: which kinds of node there are, and which children each of them takes.

// A list of children, which holds from `min` to `max` of them. If max is none, there's no limit.
pub data Slot {
  name: Text,
  accepts: List<Text>,
  min: Size,
  max: Size?,

  // A surrounding is any name, such as "loop". A node is inside one if the nearest slot above it
  // that opens or closes it opens it.
  opens: List<Text> = [],
  closes: List<Text> = [],

  // The slot's first choice of filler, wherever it wouldn't be misplaced.
  filler: OwnFiller? = none,
}

// A filler that belongs to one slot. It's a single node, with no names and nothing in its slots.
pub data OwnFiller { kind: Text, text: Text }

pub fn Slot.one(
  name: Str,
  accepts: [Text],
  opens: [Text] = [],
  closes: [Text] = [],
  filler: OwnFiller? = none,
) -> Slot {
  Slot { name, accepts, min: 1, max: 1, opens, closes, filler }
}

pub fn Slot.optional(
  name: Str,
  accepts: [Text],
  opens: [Text] = [],
  closes: [Text] = [],
  filler: OwnFiller? = none,
) -> Slot {
  Slot { name, accepts, min: 0, max: 1, opens, closes, filler }
}

pub fn Slot.many(
  name: Str,
  accepts: [Text],
  min: Size = 0,
  opens: [Text] = [],
  closes: [Text] = [],
  filler: OwnFiller? = none,
) -> Slot {
  Slot { name, accepts, min, max: none, opens, closes, filler }
}

pub fn Slot.allows_count(self, count: Int) -> Bool {
  count >= @min and not (@max is some(most) and count > most)
}

// Where a definition can be used. Either way, that's inside the nearest scope around its node.
pub type Reach =
  | whole_scope  // Before the node, inside it and after it, as with an id or a recursive function.
  | after_node   // Only once the node has ended, as with a local variable.

pub data Kind {
  name: Text,
  slots: List<Slot> = [],

  // Whether the names that are defined below such a node are hidden from everything outside it. The
  // node's own `defines` and `uses` count as outside.
  is_scope: Bool = false,

  // How far the names that such a node defines reach.
  reach: Reach = :whole_scope,

  // The text for a filler of this kind. By default that's the shortest one that the original tree
  // has on such a node, among those that have no names, unless that's more than 100 bytes.
  filler_text: Text? = none,

  // The surroundings that such a node has to be inside, and those that it can't be. Its own slots
  // don't count.
  needs: List<Text> = [],
  bans: List<Text> = [],
}

// `root` is the slot that holds the whole tree.
pub type Rules { pub readonly root: Slot, pub readonly kinds: Map<Text, Kind> }
  claim every name, kind in @kinds {
    kind.name == name and every slot in kind.slots { slot.allows_count(slot.min) }
  }
  claim has_sound_fillers(@kinds)

// Whether each own filler is of a kind that its slot accepts, and that needs no children.
spec fn has_sound_fillers(kinds: Map<Text, Kind>) -> Bool {
  every _, owner in kinds {
    every slot in owner.slots {
      if slot.filler is some(own) {
        slot.accepts.has(own.kind)
          and kinds.get(own.kind) is some(kind)
          and every inner in kind.slots { inner.min == 0 }
      }
    }
  }
}

pub type RulesError =
  | repeated_kind(Text)
  | unknown_kind(Text)
  | min_above_max(kind: Text, slot: Text)
  | opened_and_closed(surrounding: Text, kind: Text, slot: Text)
  | needed_and_banned(surrounding: Text, kind: Text)
  | never_opened(surrounding: Text)
  | filler_not_accepted(filler_kind: Text, kind: Text, slot: Text)
  | filler_needs_children(filler_kind: Text, kind: Text, slot: Text)

RulesError is Shown {
  fn text(self) -> Text {
    match self {
      :repeated_kind(name) => "the rules have two kinds named {name}"
      :unknown_kind(name) => "the rules accept {name}, but have no kind with that name"
      :min_above_max(kind, slot) => "the slot {slot} of {kind} has a min that's above its max"
      :opened_and_closed(surrounding, kind, slot) => {
        "the slot {slot} of {kind} both opens and closes the surrounding {surrounding}"
      }
      :needed_and_banned(surrounding, kind) => {
        "the kind {kind} both needs and bans the surrounding {surrounding}"
      }
      :never_opened(surrounding) => "no slot opens the surrounding {surrounding}"
      :filler_not_accepted(filler_kind, kind, slot) => {
        "the slot {slot} of {kind} doesn't accept its own filler's kind, {filler_kind}"
      }
      :filler_needs_children(filler_kind, kind, slot) => {
        "the slot {slot} of {kind} has its own filler, but the kind {filler_kind} needs children"
      }
    }
  }
}

// `roots` names the kinds that a whole tree can have.
pub fn Rules.new(roots: [Text], kinds: [Kind]) -> Rules fails RulesError {
  // Trees are judged by just the rules that were given.
  claim if succeeds {
    result.root.accepts == roots
      and (every kind in kinds { result.kinds.get(kind.name) == kind })
      and every _, kind in result.kinds { kinds.has(kind) }
  }

  var by_name = Map<Text, Kind>()
  for at, kind in kinds {
    invariant every name, known in by_name { known.name == name and kinds.has(known) }
    invariant every done in kinds[..at] { by_name.get(done.name) == done }

    if by_name.has(kind.name) { fail :repeated_kind(kind.name) }
    by_name[kind.name] = kind
  }

  refuse_unknown(roots, by_name)
  for at, kind in kinds {
    invariant every done in kinds[..at] {
      every slot in done.slots { slot.allows_count(slot.min) }
    }

    for slot in kind.slots {
      refuse_unknown(slot.accepts, by_name)
      if not slot.allows_count(slot.min) { fail :min_above_max(kind.name, slot.name) }
    }
  }

  refuse_bad_surroundings(kinds)
  refuse_bad_fillers(by_name)
  Rules { root: Slot.one("root", roots), kinds: by_name }
}

// A misspelled kind would silently rule out reductions.
fn refuse_unknown(names: [Text], kinds: Map<Text, Kind>) fails RulesError {
  for name in names {
    if not kinds.has(name) { fail :unknown_kind(name) }
  }
}

fn refuse_bad_surroundings(kinds: [Kind]) fails RulesError {
  opened = Set.of(kinds.flat_map(kind => kind.slots.flat_map(slot => slot.opens)))
  for kind in kinds {
    for name in kind.needs + kind.bans + kind.slots.flat_map(slot => slot.closes) {
      if not opened.has(name) { fail :never_opened(name) }
    }

    for name in kind.needs {
      if kind.bans.has(name) { fail :needed_and_banned(name, kind.name) }
    }

    for slot in kind.slots {
      for name in slot.opens {
        if slot.closes.has(name) { fail :opened_and_closed(name, kind.name, slot.name) }
      }
    }
  }
}

fn refuse_bad_fillers(kinds: Map<Text, Kind>) fails RulesError {
  claim succeeds == has_sound_fillers(kinds)

  for name, kind in kinds {
    for slot in kind.slots {
      own = slot.filler else continue
      if not (slot.accepts.has(own.kind) and kinds.has(own.kind)) {
        fail :filler_not_accepted(own.kind, name, slot.name)
      }

      if kinds[own.kind].slots.any(inner => inner.min > 0) {
        fail :filler_needs_children(own.kind, name, slot.name)
      }
    }
  }
}
