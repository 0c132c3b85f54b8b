// The edits that are worth trying on one target.
import ./editing
import ./edits { Edit }
import ./fillers { Filler, Fillers }
import ./grammar { Rules, Slot }
import ./outline {
  Outline, knows_children, knows_descendant, knows_extent, knows_node, knows_siblings,
}
import ./shapes { Shapes }
import ./slots { is_shaped }
import ./survey { Survey }
import ./targets { Effort, Target }

// An edit of a target, without its paths. In a deep tree those are long, so they're only worked out
// when the move's turn comes.
pub type Move = delete | hoist(Target) | fill(Filler)

// Returns the moves that keep to the slot rules and leave fewer nodes, those that leave fewest
// first. `visited` has the targets that have had their turn on this tree.
pub fn list(
  target: Target,
  effort: Effort,
  visited: Set<Target>,
  survey: Survey,
  rules: Rules,
  fillers: Fillers,
) -> List<Move> {
  proved require target.is_in(survey.outline)
    and is_shaped(survey.outline.root, rules)
    and identical(fillers.rules, rules)
  claim every move in result { move.is_safe(target, survey.outline, rules) }

  Survey { outline, shapes, inside } = survey
  proof knows_extent(outline, target.first)
  var moves = List<Move>()
  if outline.has_room(target.first, -target.count, rules)
      and not repeats_deletion(target, visited, survey) {
    moves.push(:delete)
  }

  if target.count > 1 { return moves }

  slot = outline.slot_of(target.first, rules)
  for filler in fillers_for(slot, inside[target.first], effort, fillers) {
    if filler.size < target.size { moves.push(:fill(filler)) }
  }

  lifted = match effort {
    :quick => likely_hoists(target.first, outline, shapes, rules)
    :thorough => all_hoists(target.first, outline, shapes, rules)
  }

  for source in lifted { moves.push(:hoist(source)) }

  moves.sort_by_int(move => move.nodes_left())
  moves
}

// Whether deleting a target would give the same tree as a deletion that has been tried. In a long
// list of equal items nearly all would, and building each to find that out takes quadratic time.
fn repeats_deletion(target: Target, visited: Set<Target>, survey: Survey) -> Bool {
  Target { first, size, .. } = target
  visited.has(target) or [first - size, first + size].any(start => {
    Size.of(start) is some(other)
      and visited.has(Target { ..target, first: other })
      and survey.shapes.is_repeated(min(first, other), size, survey.outline)
  })
}

// How many nodes the move puts in its target's place.
fn Move.nodes_left(self) -> Size {
  match self {
    :delete => 0
    :hoist(source) => source.size
    :fill(filler) => filler.size
  }
}

// The slot's own filler comes first, and the others are tried no later for it.
fn fillers_for(slot: Slot, inside: [Text], effort: Effort, fillers: Fillers) -> List<Filler> {
  claim every filler in result { is_shaped(filler.node, fillers.rules) }

  var found: List<Filler> = match effort {
    :quick => if fillers.smallest(slot, inside) is some(filler) { [filler] } else { [] }
    :thorough => slot.accepts.filter_map(kind => copy fillers.get(kind, inside))
  }

  if fillers.own(slot, inside) is some(filler) { found.insert(0, filler) }
  found
}

// Follows the largest child down from a node, and picks the 1st, 2nd, 4th, 8th and so on of the
// descendants that its slot accepts. A chain of n nodes then takes about (log n)^2 tests to
// shorten.
fn likely_hoists(number: Size, outline: Outline, shapes: Shapes, rules: Rules) -> List<Target> {
  proved require number < outline.entries.size == shapes.size() and is_shaped(outline.root, rules)
  claim every source in result { can_lift(source, number, outline) }

  slot = outline.slot_of(number, rules)
  var found = List<Target>(), at = number, accepted = 0
  while outline.largest_child(at) is some(child) {
    invariant (at == number or outline.is_under(at, number)) and 0 <= accepted <= at
    decreases outline.entries.size - at

    at = child
    proof knows_node(outline, child)
    if not all_accepted([child], slot, outline) { continue }
    accepted += 1
    if accepted.is_power_of_two() and not is_likely_above(child, number, outline, shapes, rules) {
      found.push(targets.of([child], outline))
    }
  }

  found
}

// Whether an ancestor has a likely hoist that gives the same tree as lifting `source` to `number`.
// Only one whose slot accepts the same kinds is sure to have picked it.
fn is_likely_above(
  source: Size,
  number: Size,
  outline: Outline,
  shapes: Shapes,
  rules: Rules,
) -> Bool {
  proved require outline.is_under(source, number) and shapes.size() == outline.entries.size
  proved require is_shaped(outline.root, rules)

  accepts = outline.slot_of(number, rules).accepts
  var hoist = (source, number)
  while shapes.like_parents(hoist.0, hoist.1, outline) is some(above) {
    decreases hoist.1

    hoist = above
    if outline.slot_of(hoist.1, rules).accepts == accepts { return true }
  }

  false
}

// Returns each descendant that a node's slot accepts, and each slot's whole contents that it has
// room for too. It leaves out any that's equal to an earlier one, or gives the same tree as a hoist
// to the node's parent, which a sweep comes to first.
fn all_hoists(number: Size, outline: Outline, shapes: Shapes, rules: Rules) -> List<Target> {
  proved require number < outline.entries.size == shapes.size() and is_shaped(outline.root, rules)
  claim every source in result { can_lift(source, number, outline) }

  proof knows_extent(outline, number)
  slot = outline.slot_of(number, rules)
  var found = List<Target>(), lifted = Set<List<Size>>()
  for at in number..number + outline.entries[number].size {
    invariant every source in found { can_lift(source, number, outline) }

    proof {
      knows_node(outline, at)
      knows_children(outline, at)
      knows_siblings(outline, at)
    }

    proof if at > number { knows_descendant(outline, number, at) }
    if at != number
        and shapes.like_parents(at, number, outline) is none
        and all_accepted([at], slot, outline)
        and lifted.add(shapes.of([at])) {
      found.push(targets.of([at], outline))
    }

    for siblings in outline.entries[at].slots {
      if siblings.size < 2 or not outline.has_room(number, siblings.size - 1, rules) { continue }
      if all_accepted(siblings, slot, outline) and lifted.add(shapes.of(siblings)) {
        found.push(targets.of(siblings, outline))
      }
    }
  }

  found
}

fn all_accepted(numbers: [Size], slot: Slot, outline: Outline) -> Bool {
  numbers.all(number => slot.accepts.has(outline.entries[number].kind))
}

pub fn Move.to_edit(self, target: Target, outline: Outline, rules: ProofOnly<Rules>) -> Edit {
  proved require target.is_in(outline) and @is_safe(target, outline, rules)
  claim editing.is_safe(outline.root, result, rules)

  proof knows_node(outline, target.first)

  proof if self is :hoist(source) { knows_descendant(outline, target.first, source.first) }

  at = outline.path(target.first)
  match self {
    :delete => :delete(at, target.count)
    :hoist(source) => :hoist(at, outline.path(source.first), source.count)
    :fill(filler) => :fill(at, filler.node)
  }
}

// Whether a move stands for an edit that's safe to make in the outline's tree.
pub spec fn Move.is_safe(self, target: Target, outline: Outline, rules: Rules) -> Bool {
  match self {
    :delete => target.first != 0
    :hoist(source) => can_lift(source, target.first, outline)
    :fill(filler) => is_shaped(filler.node, rules)
  }
}

spec fn can_lift(source: Target, to: Size, outline: Outline) -> Bool {
  source.is_in(outline) and outline.is_under(source.first, to) and (to != 0 or source.count == 1)
}
