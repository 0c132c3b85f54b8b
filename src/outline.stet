// A tree's nodes as a flat list in preorder, so that each one has a number and knows its parent.
part proofs/outline

import ./editing
import ./grammar { Rules, Slot }
import ./paths { child_at, node_at, number_at, offset }
import ./slots { is_shaped }
import ./tree { Node, Step, node_count }

// The root is number 0. A node's descendants are the `size - 1` entries that follow its own.
pub data Entry {
  kind: Text,
  size: Size,
  place: Place?,
  slots: List<List<Size>>,
  node: ProofOnly<Node>,
  path: ProofOnly<List<Step>>,
}

// Where a node other than the root is.
pub data Place { parent: Size, step: Step }

pub type Outline { pub readonly entries: List<Entry>, pub readonly root: ProofOnly<Node> }
  claim @entries.size == node_count(@root)
  claim every number, entry in @entries { entry.describes(number, @root) }

pub fn Outline.new(root: Node) -> Outline {
  claim result.root == root

  var entries = List<Entry>()
  add(edit entries, root, none, proof_only(root), proof_only([]))
  Outline { entries, root: proof_only(root) }
}

fn add(
  edit entries: List<Entry>,
  node: Node,
  place: Place?,
  root: ProofOnly<Node>,
  path: ProofOnly<List<Step>>,
) {
  proved require is_at(node, place, entries.size, root, path)
  claim entries.size == old entries.size + node_count(node)
  claim every at in 0..old entries.size { entries[at] == (old entries)[at] }
  claim every at in old entries.size..entries.size { entries[at].describes(at, root) }

  number = entries.size
  entries.push(Entry { kind: node.kind, size: 1, place, slots: [], node: proof_only(node), path })
  var numbers = List<List<Size>>()
  for slot, children in node.slots {
    invariant entries.size
      == number + 1 + node.slots[..slot].sum(done => done.sum(child => node_count(child)))
    invariant numbers.size == slot
    invariant every done, listed in numbers {
      lists_children(listed, node, done, number) and listed.size == node.slots[done].size
    }

    var siblings = List<Size>()
    for index, child in children {
      invariant entries.size == number + offset(node, slot, index) and entries.size > number
      invariant every at in number + 1..entries.size { entries[at].describes(at, root) }
      invariant siblings.size == index and lists_children(siblings, node, slot, number)

      step = Step { slot, index }
      proof paths.step_down(root, path, step)
      siblings.push(entries.size)
      add(edit entries, child, Place { parent: number, step }, root, proof_only(path + [step]))
    }

    numbers.push(siblings)
  }

  entries[number].slots = numbers
  entries[number].size = entries.size - number
}

// Returns the path to a node from the root.
pub fn Outline.path(self, number: Size) -> List<Step> {
  proved require number < @entries.size
  claim result == @entries[number].path

  var path = List<Step>(), at = number
  while @entries[at].place is some(place) {
    invariant at < @entries.size and @entries[at].path + path.reversed() == @entries[number].path
    decreases at

    proof knows_parent(self, at)
    path.push(place.step)
    at = place.parent
  }

  path.reverse()
  path
}

pub fn Outline.largest_child(self, number: Size) -> Size? {
  proved require number < @entries.size
  claim if result is some(child) { @is_under(child, number) }

  proof knows_children(self, number)
  var largest: Size? = none
  for children in @entries[number].slots {
    for child in children {
      if largest is some(best) and @entries[best].size >= @entries[child].size { continue }
      largest = child
    }
  }

  largest
}

// Returns the rule for the slot that a node is in.
pub fn Outline.slot_of(self, number: Size, rules: Rules) -> read Slot {
  proved require number < @entries.size and is_shaped(@root, rules)
  claim never panics

  place = @entries[number].place else return rules.root
  proof knows_parent(self, number)
  proof slots.descendant_is_shaped(@root, @entries[place.parent].path, rules)
  rules.kinds[@entries[place.parent].kind].slots[place.step.slot]
}

// Whether a node's slot would still have an allowed number of children after gaining `change`.
pub fn Outline.has_room(self, number: Size, change: Int, rules: Rules) -> Bool {
  proved require number < @entries.size and is_shaped(@root, rules) and change <= Size.largest()
  claim never panics

  place = @entries[number].place else return change == 0
  proof knows_parent(self, number)
  siblings = @entries[place.parent].slots[place.step.slot]
  @slot_of(number, rules).allows_count(siblings.size + change)
}
