// What each edit means. edits.stet is proved against this, and the claims on `shrink` replay its
// reductions by it.
part proofs/editing

import ./edits { Edit }
import ./grammar { Rules }
import ./paths { child_at, node_at }
import ./slots { is_shaped }
import ./tree { Node, Step }

// The tree after an edit, or none if that isn't an edit of this tree.
pub spec fn after(root: Node, change: Edit) -> Node? {
  match change {
    :delete(at, count) => replaced(root, at, count, [])
    :fill(at, filler) => replaced(root, at, 1, [filler])
    :hoist(at, from, count) => {
      if not is_below(from, at) { return none }
      replaced(root, at, 1, try run_at(root, from, count))
    }
  }
}

pub spec fn after_all(root: Node, changes: [Edit]) -> Node? {
  final = changes.last() else return root
  after(try after_all(root, changes[..changes.size - 1]), final)
}

// Whether the nodes that an edit names are there, and it would leave one root.
pub spec fn can_make(root: Node, change: Edit) -> Bool {
  match change {
    :delete(at, count) => run_at(root, at, count) is not none
    :fill(at, _) => at.is_empty() or run_at(root, at, 1) is not none
    :hoist(at, from, count) => {
      is_below(from, at)
        and run_at(root, from, count) is not none
        and if at.is_empty() { count == 1 } else { run_at(root, at, 1) is not none }
    }
  }
}

// Whether a path leads to a descendant of the node that another one leads to.
pub spec fn is_below(path: [Step], ancestor: [Step]) -> Bool {
  ancestor.size < path.size and path[..ancestor.size] == ancestor
}

// The `count` siblings that start at a path below a node.
pub spec fn run_at(node: Node, path: [Step], count: Int) -> [Node]? {
  claim if result is some(run) { run.size == count }

  step = try path.first()
  children = try node.slots.get(step.slot)
  if path.size > 1 {
    return run_at(try children.get(step.index), path[1..], count)
  }

  if count < 1 or step.index + count > children.size { return none }
  children[step.index..step.index + count]
}

// The node with `new` in place of the `count` siblings that start at a path, and all else the same.
pub spec fn replaced(node: Node, path: [Step], count: Int, new: [Node]) -> Node? {
  step = path.first() else return if count == 1 and new.size == 1 { new[0] } else { none }
  if path.size == 1 { return with_run(node, step, count, new) }
  child = try (try node.slots.get(step.slot)).get(step.index)
  with_run(node, step, 1, [try replaced(child, path[1..], count, new)])
}

pub spec fn with_run(node: Node, step: Step, count: Int, new: [Node]) -> Node? {
  children = try node.slots.get(step.slot)
  if count < 1 or step.index + count > children.size { return none }
  changed = children[..step.index] + new + children[step.index + count..]

  // No list can be this long, so the code would have run out of memory.
  if changed.size > Size.max_items() { return none }
  Node { ..node, slots: node.slots.with_item_at(step.slot, changed) }
}
