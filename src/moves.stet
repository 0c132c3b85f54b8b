// The edits that are worth trying on one target.
import ./edits { Edit }
import ./fillers { Filler, Fillers }
import ./grammar { Rules, Slot }
import ./outline { Outline }
import ./targets { Target }

// An edit of a target, without its paths. In a deep tree those are long, so they're only worked out
// when the move's turn comes.
pub type Move = delete | hoist(Target) | fill(Filler)

// A node has as many hoists as descendants, so trying them all has to wait until the tree is small.
pub type Effort = quick | thorough

// Returns the moves that keep to the slot rules and leave fewer nodes, those that leave fewest
// first.
pub fn list(
  target: Target,
  effort: Effort,
  outline: Outline,
  rules: Rules,
  fillers: Fillers,
) -> List<Move> {
  var moves = List<Move>()
  if outline.has_room(target.first, -target.count, rules) { moves.push(:delete) }
  if target.count > 1 { return moves }

  slot = outline.slot_of(target.first, rules)
  for filler in fillers_for(slot, effort, fillers) {
    if filler.size < target.size { moves.push(:fill(filler)) }
  }

  lifted = match effort {
    :quick => likely_hoists(target.first, outline, rules)
    :thorough => all_hoists(target.first, outline, rules)
  }

  for source in lifted { moves.push(:hoist(source)) }

  moves.sort_by_int(move => move.nodes_left())
  moves
}

// How many nodes the move puts in its target's place.
fn Move.nodes_left(self) -> Size {
  match self {
    :delete => 0
    :hoist(source) => source.size
    :fill(filler) => filler.size
  }
}

fn fillers_for(slot: Slot, effort: Effort, fillers: Fillers) -> List<Filler> {
  match effort {
    :quick => if fillers.smallest(slot) is some(filler) { [filler] } else { [] }
    :thorough => slot.accepts.filter_map(kind => copy fillers.get(kind))
  }
}

// Follows the largest child down from a node, and picks the 1st, 2nd, 4th, 8th and so on of the
// descendants that fit. A chain of n nodes then takes about (log n)^2 tests to shorten.
fn likely_hoists(number: Size, outline: Outline, rules: Rules) -> List<Target> {
  slot = outline.slot_of(number, rules)
  var found = List<Target>(), at = number, fitting = 0
  while outline.largest_child(at) is some(child) {
    at = child
    if not fits([child], slot, outline) { continue }
    fitting += 1
    if fitting.is_power_of_two() { found.push(targets.of([child], outline)) }
  }

  found
}

// Returns each descendant that fits in a node's place, and each slot's whole contents that do.
fn all_hoists(number: Size, outline: Outline, rules: Rules) -> List<Target> {
  slot = outline.slot_of(number, rules)
  var found = List<Target>()
  for at in number..number + outline.entries[number].size {
    if at != number and fits([at], slot, outline) { found.push(targets.of([at], outline)) }
    for siblings in outline.entries[at].slots {
      if siblings.size < 2 or not outline.has_room(number, siblings.size - 1, rules) { continue }
      if fits(siblings, slot, outline) { found.push(targets.of(siblings, outline)) }
    }
  }

  found
}

fn fits(numbers: [Size], slot: Slot, outline: Outline) -> Bool {
  numbers.all(number => slot.accepts.has(outline.entries[number].kind))
}

pub fn Move.to_edit(self, target: Target, outline: Outline) -> Edit {
  at = outline.path(target.first)
  match self {
    :delete => :delete(at, target.count)
    :hoist(source) => :hoist(at, outline.path(source.first), source.count)
    :fill(filler) => :fill(at, filler.node)
  }
}
