// Turns a planned edit into a candidate, by also getting rid of the uses that it leaves dangling
// and the nodes that it leaves misplaced.
//
// Without this, a definition would stay for as long as any of its uses did. A use that's a single
// required node would stay for good, since filling it alone doesn't lower the node count. And one
// stray `break` would keep a whole loop.
import ./bindings { Bindings, are_below }
import ./editing
import ./edits { Edit }
import ./fillers { Filler, Fillers }
import ./grammar { Rules }
import ./names
import ./outline { Outline, knows_children, knows_extent, knows_parent }
import ./repairs { Fate, Repair }
import ./slots { is_shaped }
import ./surroundings
import ./tree { Node, Step, add_counts }

// A tree, which was made from the one before by some edits and then some repairs. `site` is how
// many of its nodes come before the place of the first edit, in preorder.
pub data Candidate { tree: Node, edits: List<Edit>, repairs: List<Repair> = [], site: Size }

// Makes an edit at node number `site` that keeps to the slot rules, and mends what it breaks.
// Returns none if a dangling use or a misplaced node can't be removed.
pub fn candidate(
  root: Node,
  change: Edit,
  site: Size,
  rules: Rules,
  fillers: Fillers,
) -> Candidate? {
  proved require is_shaped(root, rules) and editing.is_safe(root, change, rules)
  proved require identical(fillers.rules, rules)
  claim if result is some(made) { made.comes_from(root) }
  claim if result is some(made) { is_shaped(made.tree, rules) }
  claim terminates
  claim never panics except [add_counts, "deep recursion"]

  // An outline costs a walk of the whole tree, so the repairs can't each have their own.
  claim Outline.new.calls.size <= 1

  var draft = Candidate { tree: root, edits: [], site }.after(change)
  proof editing.edit_keeps_shape(root, change, rules)
  if names.find_flaw(draft.tree, rules) is none
      and surroundings.find_flaw(draft.tree, rules) is none {
    return draft
  }

  outline = Outline(draft.tree)
  inside = surroundings.of_each(outline, rules)
  must_go = stranded(draft.tree, outline, inside, rules, fillers)
  fates = decide_fates(outline, inside, must_go, rules, fillers)
  draft.site = site_after(fates, site, outline)
  match fates[0] {
    :deleted => none
    :filled(filler) => draft.after(:fill([], filler))
    :stays => {
      proof knows_extent(outline, 0)
      draft.repairs = repairs.make(edit draft.tree, 0, outline, fates, proof_only(rules))
      draft
    }
  }
}

// Returns every edit that made this from the tree before. In a deep tree that can take far longer
// than making the candidate did.
pub fn Candidate.all_edits(self, root: ProofOnly<Node>) -> List<Edit> {
  proved require @comes_from(root)
  claim editing.after_all(root, result) == @tree

  var changes = copy @edits, path = List<Step>()
  repairs.add_edits(edit changes, @repairs, edit path, root)
  changes
}

pub spec fn Candidate.comes_from(self, root: Node) -> Bool {
  editing.after_all(root, @edits) is some(draft) and repairs.after(draft, @repairs) == @tree
}

fn Candidate.after(take self, change: Edit) -> Candidate {
  proved require editing.fits(@tree, change)
  claim editing.after(old @tree, change) == result.tree and result.edits == old @edits + [change]
  claim result.repairs == old @repairs

  @tree = edits.edited(take @tree, change) else panic("a planned edit doesn't fit the tree")
  @edits.push(change)
  self
}

// Marks the nodes that must go. Those are the ones that are misplaced or have a dangling use, and
// then each that's below a marked node, uses a name that only marked nodes give it, or has a slot
// that they'd leave too empty. `inside` has the surroundings of each node.
fn stranded(
  root: Node,
  outline: Outline,
  inside: [List<Text>],
  rules: Rules,
  fillers: Fillers,
) -> List<Bool> {
  proved require outline.root == root and is_shaped(root, rules)
  proved require inside.size == outline.entries.size
  claim result.size == outline.entries.size

  var bound = Bindings(root, outline, rules), waiting = bound.dangling()
  waiting.extend(misplaced(outline, inside, rules))
  var must_go = List.filled(outline.entries.size, false), deleted_from = Map<(Size, Size), Size>()
  while waiting.pop() is some(number) {
    invariant must_go.size == outline.entries.size and bound.node_count() == must_go.size
    invariant are_below(waiting, must_go.size)
    decreases (must_go.count(is_marked => not is_marked), waiting.size)

    if must_go[number] { continue }
    must_go[number] = true
    proof {
      knows_children(outline, number)
      knows_parent(outline, number)
    }

    waiting.extend(bound.remove(number))
    for children in outline.entries[number].slots { waiting.extend(children) }

    place = outline.entries[number].place else continue
    if must_go[place.parent]
        or stand_in(number, inside[number], outline, rules, fillers) is not none {
      continue
    }

    edit deleted = deleted_from.get_or_insert((place.parent, place.step.slot), 0)
    deleted = add_counts(deleted, 1)
    if not outline.has_room(number, -deleted, rules) { waiting.push(place.parent) }
  }

  must_go
}

// Returns the nodes that are misplaced. Mending can't add to them, since its fillers fit and the
// nodes that stay keep their ancestors.
fn misplaced(outline: Outline, inside: [List<Text>], rules: Rules) -> List<Size> {
  proved require is_shaped(outline.root, rules) and inside.size == outline.entries.size
  claim are_below(result, outline.entries.size)

  var found = List<Size>()
  for number, entry in outline.entries {
    proof slots.descendant_is_shaped(outline.root, entry.path, rules)
    if surroundings.misfit(rules.kinds[entry.kind], inside[number]) is not none {
      found.push(number)
    }
  }

  found
}

// Returns the filler that would replace a node that must go, or none if it would be deleted. A
// filler comes first because it disturbs less, such as how many arguments a call has.
fn stand_in(
  number: Size,
  inside: [Text],
  outline: Outline,
  rules: Rules,
  fillers: Fillers,
) -> read Filler? {
  from outline, fillers, rules
  proved require number < outline.entries.size and is_shaped(outline.root, rules)
  claim if result is some(filler) { is_shaped(filler.node, fillers.rules) }

  filler = try fillers.first_choice(outline.slot_of(number, rules), inside)
  if filler.size <= outline.entries[number].size { filler } else { none }
}

// The outermost nodes that must go are filled or deleted, and those below them are deleted.
fn decide_fates(
  outline: Outline,
  inside: [List<Text>],
  must_go: [Bool],
  rules: Rules,
  fillers: Fillers,
) -> List<Fate> {
  proved require is_shaped(outline.root, rules) and identical(fillers.rules, rules)
  proved require must_go.size == outline.entries.size and inside.size == outline.entries.size
  claim repairs.are_safe(result, outline, rules)

  var fates = List<Fate>()
  for number, entry in outline.entries {
    proof knows_parent(outline, number)
    if not must_go[number] {
      fates.push(:stays)
    } else if not (entry.place is some(place) and must_go[place.parent])
        and stand_in(number, inside[number], outline, rules, fillers) is some(filler) {
      fates.push(:filled(filler.node))
    } else {
      fates.push(:deleted)
    }
  }

  fates
}

// Counts the nodes that will come before `site` once each has met its fate.
fn site_after(fates: [Fate], site: Size, outline: Outline) -> Size {
  proved require fates.size == outline.entries.size

  var before: Size = 0
  for number, fate in fates.first_items(site) {
    match fate {
      :stays => before = add_counts(before, 1)
      :filled(filler) if number + outline.entries[number].size <= site => {
        before = add_counts(before, Size(filler.size()))
      }
      :filled(_) | :deleted => {}
    }
  }

  before
}
