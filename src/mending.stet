// Turns a planned edit into a candidate, by also getting rid of the uses that it leaves dangling.
//
// Without this, a definition would stay for as long as any of its uses did. A use that's a single
// required node would stay for good, since filling it alone doesn't lower the node count.
import ./editing
import ./edits { Edit }
import ./fillers { Fillers }
import ./grammar { Rules }
import ./names { Users }
import ./outline { Outline }
import ./tree { Node }

// A tree, and the edits that made it from the one before.
pub data Candidate { tree: Node, edits: List<Edit> }

// Makes an edit that keeps to the slot rules, and mends what it breaks. Returns none if a dangling
// use can't be removed.
pub fn candidate(root: Node, change: Edit, rules: Rules, fillers: Fillers) -> Candidate? {
  claim if result is some(made) { editing.after_all(root, made.edits) == made.tree }

  var draft = Candidate { tree: root, edits: [] }.after(change)

  // A repair may take more definitions with it. But it never adds a use, so this ends.
  loop {
    invariant editing.after_all(root, draft.edits) == draft.tree

    dangling = names.dangling(draft.tree, rules)
    if dangling.is_empty() { return draft }
    outline = Outline(draft.tree)
    must_go = stranded(draft.tree, outline, dangling)
    for repair in try repairs(outline, must_go, rules, fillers) { draft = draft.after(repair) }
  }
}

fn Candidate.after(take self, change: Edit) -> Candidate {
  @tree = edits.edited(take @tree, change) else panic("a planned edit doesn't fit the tree")
  @edits.push(change)
  self
}

// Marks the nodes that have a dangling use, and then those whose name loses its last definition
// when the marked ones go. Later rounds would find those too, but a chain would take a round for
// each link.
fn stranded(root: Node, outline: Outline, dangling: Users) -> List<Bool> {
  var nodes = List<read Node>(), definitions = Map<Str, Int>(), users = Map<Str, List<Size>>()
  list_nodes(root, edit nodes)
  for number, node in nodes {
    for name in node.defines { definitions.increment(name) }
    for name in node.uses { users.get_or_insert(name, []).push(number) }
  }

  var must_go = List.filled(nodes.size, false), waiting = dangling.values().flat_map(found => found)
  while waiting.pop() is some(number) {
    if must_go[number] { continue }
    must_go[number] = true
    for children in outline.entries[number].slots { waiting.extend(children) }
    for name in nodes[number].defines {
      definitions[name] -= 1
      if definitions[name] == 0 and users.get(name) is some(found) { waiting.extend(found) }
    }
  }

  must_go
}

fn list_nodes(node: Node, edit nodes: List<read Node>) {
  from node

  nodes.push(node)
  for children in node.slots {
    for child in children { list_nodes(child, edit nodes) }
  }
}

// Replaces each node that must go with a filler that's no larger, or else deletes it, or
// else does one of those to its nearest ancestor that allows it. A filler comes first because it
// disturbs less, such as how many arguments a call has.
fn repairs(
  outline: Outline,
  take must_go: List<Bool>,
  rules: Rules,
  fillers: Fillers,
) -> List<Edit>? {
  // Going backward, each node comes before its parent, and no edit moves a node that's yet to come.
  var made = List<(Size, Edit)>(), deleted_from = Map<(Size, Size), Int>()
  for number, entry in reverse outline.entries {
    if not must_go[number] { continue }

    // Repairs below this node are about to go with it.
    while made.last() is some((below, _)) and below < number + entry.size { _ = made.pop() }

    if fillers.smallest(outline.slot_of(number, rules)) is some(filler)
        and filler.size <= entry.size {
      made.push((number, :fill(outline.path(number), filler.node)))
      continue
    }

    place = try entry.place
    edit deleted = deleted_from.get_or_insert((place.parent, place.step.slot), 0)
    if outline.has_room(number, -deleted - 1, rules) {
      deleted += 1
      made.push((number, :delete(outline.path(number), 1)))
    } else {
      must_go[place.parent] = true
    }
  }

  made.map(((_, repair)) => repair)
}
