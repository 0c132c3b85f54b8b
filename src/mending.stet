// Turns a planned edit into a candidate, by also getting rid of the uses that it leaves dangling
// and the nodes that it leaves misplaced.
//
// Without this, a definition would stay for as long as any of its uses did. A use that's a single
// required node would stay for good, since filling it alone doesn't lower the node count. And one
// stray `break` would keep a whole loop.
import ./bindings { Bindings, are_below }
import ./editing
import ./edits { Edit }
import ./fates { Fate, Fates }
import ./fillers { Filler, Fillers }
import ./grammar { Rules }
import ./names
import ./outline { Outline, Place, knows_children, knows_extent, knows_parent }
import ./slots { is_shaped }
import ./surroundings
import ./tree { Node, Step, add_counts }

// A tree that was made from the one before by a planned edit, and then mended if it had to be.
// `site` is how many of its nodes come before the edit's position, in preorder.
pub data Candidate { tree: Node, site: Size, planned: Edit, fates: Fates? = none }

// Makes an edit at node number `site` that keeps to the slot rules, and mends what it breaks.
// Returns none if a dangling use or a misplaced node can't be removed.
pub fn candidate(
  root: Node,
  change: Edit,
  site: Size,
  rules: Rules,
  fillers: Fillers,
) -> Candidate? {
  from fillers
  proved require is_shaped(root, rules) and editing.is_safe(root, change, rules)
  proved require identical(fillers.rules, rules)
  claim if result is some(made) { made.comes_from(root) }
  claim if result is some(made) { is_shaped(made.tree, rules) }
  claim terminates
  claim never panics except [add_counts, "deep recursion"]

  // An outline costs a walk of the whole tree, so each node that's mended can't have its own.
  claim Outline.new.calls.size <= 1

  draft = edits.edited(root, change) else panic("a planned edit can't be made")
  proof editing.edit_keeps_shape(root, change, rules)
  if names.find_flaw(draft, rules) is none and surroundings.find_flaw(draft, rules) is none {
    return Candidate { tree: draft, site, planned: change }
  }

  fates = decide_fates(draft, rules, fillers)
  proof knows_extent(fates.outline, 0)
  mended = try fates.mend(draft, 0, proof_only(rules))
  Candidate { tree: mended, site: fates.count_before(site), planned: change, fates }
}

// Returns the edits that made this from `root`, the tree before. In a deep tree that can take far
// longer than making the candidate did.
pub fn Candidate.edits(self, root: ProofOnly<Node>) -> List<Edit> {
  proved require @comes_from(root)
  claim editing.after_all(root, result) == @tree

  var changes: List<Edit> = [@planned], path = List<Step>()
  if @fates is some(fates) {
    proof knows_extent(fates.outline, 0)
    fates.add_edits(edit changes, 0, edit path, root)
  }

  changes
}

pub spec fn Candidate.comes_from(self, root: Node) -> Bool {
  draft = editing.after(root, @planned) else return false
  fates = @fates else return draft == @tree
  fates.outline.root == draft
    and fates.by_node.size == fates.outline.entries.size
    and fates.after(0) == [@tree]
}

// The nodes that must go are those that are misplaced or have a dangling use, and then each that's
// below one that goes, uses a name that only such nodes give it, or has a slot that they'd leave
// too empty.
fn decide_fates(root: Node, rules: Rules, fillers: Fillers) -> Fates {
  from fillers
  proved require is_shaped(root, rules) and identical(fillers.rules, rules)
  claim result.outline.root == root and result.are_safe(rules)

  outline = Outline(root)
  inside = surroundings.of_each(outline, rules)
  var bound = Bindings(root, outline, rules), waiting = bound.dangling()
  waiting.extend(misplaced(outline, inside, rules))
  var by_node = List.filled(outline.entries.size, Fate.stays)
  var deleted_from = Map<(Size, Size), Size>()
  while waiting.pop() is some(number) {
    invariant by_node.size == outline.entries.size and bound.node_count() == by_node.size
    invariant are_below(waiting, by_node.size)
    invariant every fate in by_node {
      if fate is :filled(filler) { is_shaped(filler.node, rules) }
    }

    decreases (by_node.count(fate => fate is :stays), waiting.size)

    if by_node[number] is not :stays { continue }
    by_node[number] = :deleted
    proof {
      knows_children(outline, number)
      knows_parent(outline, number)
    }

    waiting.extend(bound.remove(number))
    for children in outline.entries[number].slots { waiting.extend(children) }

    place = outline.entries[number].place
    if place is some(known) and by_node[known.parent] is not :stays { continue }
    if stand_in(number, inside[number], outline, rules, fillers) is some(filler) {
      by_node[number] = :filled(filler)
    } else if place is some(Place { parent, step }) {
      edit deleted = deleted_from.get_or_insert((parent, step.slot), 0)
      deleted = add_counts(deleted, 1)
      if not outline.has_room(number, -deleted, rules) { waiting.push(parent) }
    }
  }

  Fates { outline, by_node }
}

// Returns the nodes that are misplaced. Mending can't add to them, since its fillers fit and the
// nodes that stay keep their ancestors.
fn misplaced(outline: Outline, inside: [List<Text>], rules: Rules) -> List<Size> {
  proved require is_shaped(outline.root, rules) and inside.size == outline.entries.size
  claim are_below(result, outline.entries.size)

  var found = List<Size>()
  for number, entry in outline.entries {
    proof slots.descendant_is_shaped(outline.root, entry.path, rules)
    if surroundings.misfit(rules.kinds[entry.kind], inside[number]) is not none {
      found.push(number)
    }
  }

  found
}

// Returns the filler that would replace a node that must go, or none if it would be deleted. A
// filler comes first because it disturbs less, such as how many arguments a call has.
fn stand_in(
  number: Size,
  inside: [Text],
  outline: Outline,
  rules: Rules,
  fillers: Fillers,
) -> read Filler? {
  from fillers
  proved require number < outline.entries.size and is_shaped(outline.root, rules)
  claim if result is some(filler) { is_shaped(filler.node, fillers.rules) }

  filler = try fillers.first_choice(outline.slot_of(number, rules), inside)
  if filler.size <= outline.entries[number].size { filler } else { none }
}
