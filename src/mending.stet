// Turns a planned edit into a candidate, by also getting rid of the uses that it leaves dangling
// and the nodes that it leaves misplaced.
//
// Without this, a definition would stay for as long as any of its uses did. A use that's a single
// required node would stay for good, since filling it alone doesn't lower the node count. And one
// stray `break` would keep a whole loop.
part proofs/mending

import ./bindings { Bindings, are_below }
import ./editing
import ./edits { Edit }
import ./fillers { Filler, Fillers }
import ./grammar { Rules }
import ./names
import ./outline { Outline, knows_children, knows_extent, knows_order, knows_parent }
import ./paths { child_at, is_left_of, node_at }
import ./slots { is_shaped }
import ./surroundings
import ./tree { Node, Step, add_counts }

// A tree, and the edits that made it from the one before. `site` is how many of its nodes come
// before the place of the first edit, in preorder.
pub data Candidate { tree: Node, edits: List<Edit>, site: Size }

// Makes an edit at node number `site` that keeps to the slot rules, and mends what it breaks.
// Returns none if a dangling use or a misplaced node can't be removed.
pub fn candidate(
  root: Node,
  change: Edit,
  site: Size,
  rules: Rules,
  fillers: Fillers,
) -> Candidate? {
  proved require is_shaped(root, rules) and editing.is_safe(root, change, rules)
  proved require identical(fillers.rules, rules)
  claim if result is some(made) { editing.after_all(root, made.edits) == made.tree }
  claim if result is some(made) { is_shaped(made.tree, rules) }
  claim terminates
  claim never panics except [add_counts, "deep recursion"]

  // An outline costs a walk of the whole tree, so the repairs can't each have their own.
  claim Outline.new.calls.size <= 1

  var draft = Candidate { tree: root, edits: [], site }.after(change)
  proof editing.edit_keeps_shape(root, change, rules)
  if names.find_flaw(draft.tree, rules) is none
      and surroundings.find_flaw(draft.tree, rules) is none {
    return draft
  }

  outline = Outline(draft.tree)
  inside = surroundings.of_each(outline, rules)
  must_go = stranded(draft.tree, outline, inside, rules, fillers)
  made = try repairs(outline, inside, must_go, rules, fillers)
  draft.site = site_after(made, site, must_go, outline)

  // They're made from right to left, so that none moves a node that's yet to come.
  proof ordered_repairs_fit(made, outline, rules)
  draft.after_repairs(made.map(((_, repair)) => repair).reversed(), proof_only(rules))
}

// Makes some repairs, each of which leaves the later ones' nodes alone.
fn Candidate.after_repairs(take self, changes: [Edit], rules: ProofOnly<Rules>) -> Candidate {
  spec start = old @tree
  proved require is_shaped(start, rules) and are_repairs(start, changes, rules)
  claim is_shaped(result.tree, rules)
  claim every root: Node {
    if editing.after_all(root, old @edits) == start {
      editing.after_all(root, result.edits) == result.tree
    }
  }

  for at, repair in changes {
    invariant every later in at..changes.size {
      aimed_at(@tree, changes[later]) == aimed_at(start, changes[later])
    }

    spec before = @tree
    proof editing.node_is_a_run(before, path_of(repair))
    proof editing.edit_keeps_shape(before, repair, rules)
    self = @after(repair)
    prove every later in at + 1..changes.size {
      aimed_at(@tree, changes[later]) == aimed_at(before, changes[later])
    } by {
      repair_spares_the_left(before, repair, path_of(changes[later]), rules)
    }
  }

  self
}

fn Candidate.after(take self, change: Edit) -> Candidate {
  proved require editing.fits(@tree, change)
  claim editing.after(old @tree, change) == result.tree and result.edits == old @edits + [change]

  @tree = edits.edited(take @tree, change) else panic("a planned edit doesn't fit the tree")
  @edits.push(change)
  self
}

// Marks the nodes that must go. Those are the ones that are misplaced or have a dangling use, and
// then each that's below a marked node, uses a name that only marked nodes give it, or has a slot
// that they'd leave too empty. `inside` has the surroundings of each node.
fn stranded(
  root: Node,
  outline: Outline,
  inside: [List<Text>],
  rules: Rules,
  fillers: Fillers,
) -> List<Bool> {
  proved require outline.root == root and is_shaped(root, rules)
  proved require inside.size == outline.entries.size
  claim result.size == outline.entries.size

  var bound = Bindings(root, outline, rules), waiting = bound.dangling()
  waiting.extend(misplaced(outline, inside, rules))
  var must_go = List.filled(outline.entries.size, false), deleted_from = Map<(Size, Size), Size>()
  while waiting.pop() is some(number) {
    invariant must_go.size == outline.entries.size and bound.node_count() == must_go.size
    invariant are_below(waiting, must_go.size)
    decreases (must_go.count(is_marked => not is_marked), waiting.size)

    if must_go[number] { continue }
    must_go[number] = true
    proof {
      knows_children(outline, number)
      knows_parent(outline, number)
    }

    waiting.extend(bound.remove(number))
    for children in outline.entries[number].slots { waiting.extend(children) }

    place = outline.entries[number].place else continue
    if must_go[place.parent]
        or stand_in(number, inside[number], outline, rules, fillers) is not none {
      continue
    }

    edit deleted = deleted_from.get_or_insert((place.parent, place.step.slot), 0)
    deleted = add_counts(deleted, 1)
    if not outline.has_room(number, -deleted, rules) { waiting.push(place.parent) }
  }

  must_go
}

// Returns the nodes that are misplaced. Mending can't add to them, since its fillers fit and the
// nodes that stay keep their ancestors.
fn misplaced(outline: Outline, inside: [List<Text>], rules: Rules) -> List<Size> {
  proved require is_shaped(outline.root, rules) and inside.size == outline.entries.size
  claim are_below(result, outline.entries.size)

  var found = List<Size>()
  for number, entry in outline.entries {
    proof slots.descendant_is_shaped(outline.root, entry.path, rules)
    if surroundings.misfit(rules.kinds[entry.kind], inside[number]) is not none {
      found.push(number)
    }
  }

  found
}

// Returns the filler that would replace a node that must go, or none if it would be deleted. A
// filler comes first because it disturbs less, such as how many arguments a call has.
fn stand_in(
  number: Size,
  inside: [Text],
  outline: Outline,
  rules: Rules,
  fillers: Fillers,
) -> read Filler? {
  from outline, fillers, rules
  proved require number < outline.entries.size and is_shaped(outline.root, rules)
  claim if result is some(filler) { is_shaped(filler.node, fillers.rules) }

  filler = try fillers.first_choice(outline.slot_of(number, rules), inside)
  if filler.size <= outline.entries[number].size { filler } else { none }
}

// Returns each of the outermost nodes that must go, with the edit that fills or deletes it. Returns
// none if that's the root, and it has no filler.
fn repairs(
  outline: Outline,
  inside: [List<Text>],
  must_go: [Bool],
  rules: Rules,
  fillers: Fillers,
) -> List<(Size, Edit)>? {
  proved require is_shaped(outline.root, rules) and identical(fillers.rules, rules)
  proved require must_go.size == outline.entries.size and inside.size == outline.entries.size
  claim if result is some(made) { are_in_order(made, outline, rules) }

  var made = List<(Size, Edit)>(), done: Size = 0
  for number, entry in outline.entries {
    invariant every (earlier, _) in made { earlier + outline.entries[earlier].size <= done }

    if number < done or not must_go[number] { continue }
    proof knows_extent(outline, number)
    if stand_in(number, inside[number], outline, rules, fillers) is some(filler) {
      made.push((number, :fill(outline.path(number), filler.node)))
    } else if entry.place is not none {
      made.push((number, :delete(outline.path(number), 1)))
    } else {
      return none
    }

    done = number + entry.size
  }

  made
}

// Counts the nodes that will come before `site` once the repairs are made.
fn site_after(made: [(Size, Edit)], site: Size, must_go: [Bool], outline: Outline) -> Size {
  proved require every (number, _) in made { number < outline.entries.size }

  var before: Size = must_go.first_items(site).count(goes => not goes)
  for (number, repair) in made {
    if repair is :fill(_, filler) and number + outline.entries[number].size <= site {
      before = add_counts(before, Size(filler.size()))
    }
  }

  before
}
