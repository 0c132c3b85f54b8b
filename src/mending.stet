// Turns a planned edit into a candidate, by also getting rid of the uses that it leaves dangling.
//
// Without this, a definition would stay for as long as any of its uses did. A use that's a single
// required node would stay for good, since filling it alone doesn't lower the node count.
part proofs/mending

import ./editing
import ./edits { Edit }
import ./fillers { Fillers }
import ./filling
import ./grammar { Rules }
import ./names { Users }
import ./outline { Outline, knows_children, knows_extent, knows_order, knows_parent }
import ./paths { child_at, is_left_of, node_at }
import ./slots { is_shaped }
import ./tree { Node, Step, add_counts, node_count }

// A tree, and the edits that made it from the one before.
pub data Candidate { tree: Node, edits: List<Edit> }

// Makes an edit that keeps to the slot rules, and mends what it breaks. Returns none if a dangling
// use can't be removed.
pub fn candidate(root: Node, change: Edit, rules: Rules, fillers: Fillers) -> Candidate? {
  proved require is_shaped(root, rules) and editing.is_safe(root, change, rules)
  proved require identical(fillers.rules, rules)
  claim if result is some(made) { editing.after_all(root, made.edits) == made.tree }
  claim if result is some(made) { is_shaped(made.tree, rules) }
  claim terminates
  claim never panics except [add_counts, "deep recursion"]

  // An outline costs a walk of the whole tree, so the dangling uses can't each have their own.
  claim Outline.new.calls.size <= 1

  var draft = Candidate { tree: root, edits: [] }.after(change)
  proof editing.edit_keeps_shape(root, change, rules)

  // A repair may take more definitions with it. But it never adds a use, so this ends.
  loop {
    invariant editing.after_all(root, draft.edits) == draft.tree and is_shaped(draft.tree, rules)
    decreases use_count(draft.tree)

    dangling = names.dangling(draft.tree, rules)
    if dangling.is_empty() { return draft }
    outline = Outline(draft.tree)
    proof paths.preorder_size(draft.tree)
    must_go = stranded(draft.tree, outline, dangling)
    spec first = dangling.entry_list()[0]
    proof user_has_uses(outline, first.value[0], first.key)
    draft = draft.after_round(try repairs(outline, must_go, rules, fillers), proof_only(rules))
  }
}

// Makes a round of repairs. Each leaves the later ones' nodes alone, and at least one removes a
// use.
fn Candidate.after_round(take self, round: [Edit], rules: ProofOnly<Rules>) -> Candidate {
  spec start = old @tree
  proved require is_shaped(start, rules) and is_round(start, round, rules)
  claim is_shaped(result.tree, rules) and use_count(result.tree) < use_count(start)
  claim every root: Node {
    if editing.after_all(root, old @edits) == start {
      editing.after_all(root, result.edits) == result.tree
    }
  }

  for at, repair in round {
    invariant every root: Node {
      if editing.after_all(root, old @edits) == start { editing.after_all(root, @edits) == @tree }
    }

    invariant is_shaped(@tree, rules) and use_count(@tree) <= use_count(start)
    invariant every later in at..round.size {
      aimed_at(@tree, round[later]) == aimed_at(start, round[later])
    }

    invariant every done in 0..at {
      if removes_a_use(start, round[done]) { use_count(@tree) < use_count(start) }
    }

    spec before = @tree
    proof repair_removes_uses(before, repair, rules)
    proof editing.edit_keeps_shape(before, repair, rules)
    self = @after(repair)
    prove every later in at + 1..round.size {
      aimed_at(@tree, round[later]) == aimed_at(before, round[later])
    } by {
      repair_spares_the_left(before, repair, path_of(round[later]), rules)
    }
  }

  self
}

fn Candidate.after(take self, change: Edit) -> Candidate {
  proved require editing.fits(@tree, change)
  claim editing.after(old @tree, change) == result.tree and result.edits == old @edits + [change]

  @tree = edits.edited(take @tree, change) else panic("a planned edit doesn't fit the tree")
  @edits.push(change)
  self
}

// How many times a name is defined, how many of those are in nodes that must go, and what uses it.
type Name { definitions: Size = 0, lost: Size = 0, users: List<Size> = [] }

// Marks the nodes that have a dangling use, and then those whose name loses its last definition
// when the marked ones go. Later rounds would find those too, but a chain would take a round for
// each link.
fn stranded(root: Node, outline: Outline, dangling: Users) -> List<Bool> {
  proved require outline.root == root
  proved require every _, found in dangling {
    every number in found { number < outline.entries.size }
  }

  claim result.size == outline.entries.size
  claim every _, found in dangling {
    every number in found { result[number] }
  }

  var nodes = List<read Node>(), by_name = Map<Str, Name>()
  list_nodes(root, edit nodes)
  for number, node in nodes {
    invariant every _, known in by_name {
      every user in known.users { user < nodes.size }
    }

    for name in node.defines {
      edit known = by_name.get_or_insert(name, Name {})
      known.definitions = add_counts(known.definitions, 1)
    }

    for name in node.uses { by_name.get_or_insert(name, Name {}).users.push(number) }
  }

  var must_go = List.filled(nodes.size, false), waiting = dangling.values().flat_map(found => found)
  spec seeds = waiting
  while waiting.pop() is some(number) {
    invariant must_go.size == nodes.size and every user in waiting { user < nodes.size }
    invariant every _, known in by_name {
      every user in known.users { user < nodes.size }
    }

    invariant every seed in seeds { must_go[seed] or waiting.has(seed) }
    decreases (must_go.count(is_marked => not is_marked), waiting.size)

    if must_go[number] { continue }
    must_go[number] = true
    proof knows_children(outline, number)
    for children in outline.entries[number].slots { waiting.extend(children) }
    for name in nodes[number].defines {
      edit known = by_name.get_or_insert(name, Name {})
      known.lost = add_counts(known.lost, 1)
      if known.lost == known.definitions { waiting.extend(known.users) }
    }
  }

  must_go
}

fn list_nodes(node: Node, edit nodes: List<read Node>) {
  from node
  claim nodes.size == old nodes.size + node_count(node)

  nodes.push(node)
  for children in node.slots {
    for child in children { list_nodes(child, edit nodes) }
  }
}

// Replaces each node that must go with a filler that's no larger, or else deletes it, or
// else does one of those to its nearest ancestor that allows it. A filler comes first because it
// disturbs less, such as how many arguments a call has.
fn repairs(
  outline: Outline,
  take must_go: List<Bool>,
  rules: Rules,
  fillers: Fillers,
) -> List<Edit>? {
  proved require is_shaped(outline.root, rules) and identical(fillers.rules, rules)
  proved require must_go.size == outline.entries.size
  proved require any number in 0..must_go.size { must_go[number] and has_uses(outline, number) }
  claim if result is some(round) { is_round(outline.root, round, rules) }

  // Going backward, each node comes before its parent, and no edit moves a node that's yet to come.
  var made = List<(Size, Edit)>(), deleted_from = Map<(Size, Size), Size>()
  for number, entry in reverse outline.entries {
    invariant must_go.size == outline.entries.size
    invariant are_in_order(made, number, outline, rules)
    invariant (any left in 0..number { must_go[left] and has_uses(outline, left) })
      or any (done, _) in made { has_uses(outline, done) }

    if not must_go[number] { continue }

    // Repairs below this node are about to go with it.
    spec had_uses = any (done, _) in made { has_uses(outline, done) }
    while made.last() is some((below, _)) and below < number + entry.size {
      invariant are_in_order(made, number + 1, outline, rules)
      invariant not had_uses
        or has_uses(outline, number)
        or any (done, _) in made { has_uses(outline, done) }

      proof ancestor_has_uses(outline, number, below)
      _ = made.pop()
    }

    proof knows_extent(outline, number)
    if fillers.smallest(outline.slot_of(number, rules)) is some(filler)
        and filler.size <= entry.size {
      proof filler_has_no_uses(filler.node, fillers.original, rules)
      made.push((number, :fill(outline.path(number), filler.node)))
      continue
    }

    place = try entry.place
    edit deleted = deleted_from.get_or_insert((place.parent, place.step.slot), 0)
    proof {
      knows_parent(outline, number)
      ancestor_has_uses(outline, place.parent, number)
    }

    if outline.has_room(number, -deleted - 1, rules) {
      deleted = add_counts(deleted, 1)
      made.push((number, :delete(outline.path(number), 1)))
    } else {
      must_go[place.parent] = true
    }
  }

  proof ordered_repairs_are_a_round(made, outline, rules)
  made.map(((_, repair)) => repair)
}
