// Fills and deletes any number of a tree's nodes in one walk.
//
// An edit has its whole path, so those for a deep tree can be far larger than the tree. Repairs
// share their paths, and are only turned into edits for a candidate that's kept.
part proofs/repairs

import ./editing { after_all, replaced, with_run }
import ./edits { Edit }
import ./grammar { Rules }
import ./outline { Outline, knows_child }
import ./paths { child_at, node_at }
import ./slots { is_shaped }
import ./tree { Node, Step }

// What's to become of a node.
pub type Fate = stays | deleted | filled(Node)

// What was done to one child of a node.
pub type Repair = delete(Step) | fill(Step, Node) | within(Step, List<Repair>)

// The node after some repairs are made in order, or none if one of them doesn't fit.
pub spec fn after(node: Node, repairs: [Repair]) -> Node? {
  final = repairs.last() else return node
  before = try after(node, repairs[..repairs.size - 1])
  match final {
    :delete(step) => with_run(before, step, 1, [])
    :fill(step, filler) => with_run(before, step, 1, [filler])
    :within(step, inner) =>
      with_run(before, step, 1, [try after(try child_at(before, step), inner)])
  }
}

// Gives each descendant of node `number` its fate, and returns the repairs that this took. They're
// from right to left, so that none moves a node that's yet to come.
pub fn make(
  edit node: Node,
  number: Size,
  outline: Outline,
  fates: [Fate],
  rules: ProofOnly<Rules>,
) -> List<Repair> {
  spec start = old node
  proved require number < outline.entries.size and outline.entries[number].node == node
  proved require is_shaped(node, rules) and are_safe(fates, outline, rules)
  claim after(start, result) == node and is_shaped(node, rules)
  claim terminates
  decreases outline.entries.size - number

  var made = List<Repair>()
  for slot in reverse 0..outline.entries[number].slots.size {
    invariant after(start, made) == node and is_shaped(node, rules)
    invariant node.slots.size == start.slots.size
    invariant every at in 0..slot { node.slots[at] == start.slots[at] }

    // Children move from one list to the other, so that deleting one doesn't shift the rest.
    spec whole = node
    var waiting = replace(edit node.slots[slot], []), kept = List<Node>()
    while waiting.pop() is some(child) {
      invariant waiting.size <= start.slots[slot].size
        and waiting == start.slots[slot][..waiting.size]
      invariant after(start, made) is some(now)
        and has_children(now, whole, slot, waiting + kept.reversed())
      invariant every each in kept { is_shaped(each, rules) }
      decreases waiting.size

      step = Step { slot, index: waiting.size }
      proof knows_child(outline, number, step)
      below = outline.entries[number].slots[slot][step.index]
      match fates[below] {
        :deleted => made.push(:delete(step))
        :filled(filler) => {
          kept.push(filler)
          made.push(:fill(step, filler))
        }
        :stays => {
          var mended = child

          // allow(deep-input): it goes as deep as the tree, like every other walk.
          inner = make(edit mended, below, outline, fates, rules)
          kept.push(mended)
          if not inner.is_empty() { made.push(:within(step, inner)) }
        }
      }
    }

    kept.reverse()
    node.slots[slot] = kept
  }

  made
}

// Adds an edit for each repair of the node at `path`, in the tree that `changes` make of `root`.
pub fn add_edits(
  edit changes: List<Edit>,
  repairs: [Repair],
  edit path: List<Step>,
  root: ProofOnly<Node>,
) {
  proved require after_all(root, changes) is some(start)
    and after_at(start, path, repairs) is not none
  claim after_all(root, old changes) is some(start)
    and after_all(root, changes) == after_at(start, path, repairs)
  claim path == old path

  spec start = after_all(root, changes) else root
  spec node = node_at(start, path) else root
  proof putting_back_changes_nothing(start, path)
  for at, repair in repairs {
    invariant path == old path
    invariant after_all(root, changes) is some(whole)
      and after_at(start, path, repairs[..at]) == whole

    proof one_more_repair(start, path, node, repairs, at)
    match repair {
      :delete(step) => changes.push(:delete(path + [step], 1))
      :fill(step, filler) => changes.push(:fill(path + [step], filler))
      :within(step, inner) => {
        path.push(step)
        add_edits(edit changes, inner, edit path, root)
        _ = path.pop()
      }
    }
  }
}
