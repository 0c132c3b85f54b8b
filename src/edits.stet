// The three ways to change a tree. None of them knows about the rules.
import ./editing
import ./tree { Node, Step, path_text }

// Each path starts at the root of the tree as it is just before the edit. A count takes in the node
// at the path and the siblings that follow it in its slot, so it's at least 1. A hoist lifts
// descendants of the node at `at`.
pub type Edit =
  | delete(at: List<Step>, count: Size)
  | hoist(at: List<Step>, from: List<Step>, count: Size)
  | fill(at: List<Step>, filler: Node)

Edit is Shown {
  fn text(self) -> Text {
    match self {
      :delete(at, count) => "delete {run_text(at, count)}"
      :hoist(at, from, count) => "hoist {run_text(from, count)} to {path_text(at)}"
      :fill(at, filler) => "fill {path_text(at)} with {filler.kind}"
    }
  }
}

fn run_text(path: [Step], count: Size) -> Text {
  if count == 1 { path_text(path) } else { "{count} siblings from {path_text(path)}" }
}

// Returns the tree after an edit, or none if the edit refers to a node that isn't there, has a
// count of 0, hoists from outside the node that it replaces, or wouldn't leave exactly one root.
pub fn edited(take root: Node, change: Edit) -> Node? {
  claim result == editing.after(old root, change)
  claim (result is not none) == editing.can_make(old root, change)

  match change {
    :delete(at, count) => spliced(root, at, count, [])
    :fill(at, filler) => spliced(root, at, 1, [filler])
    :hoist(at, from, count) => {
      if from.size <= at.size or from[..at.size] != at { return none }
      lifted = try copy_siblings(root, from, count)
      spliced(root, at, 1, lifted)
    }
  }
}

fn copy_siblings(node: Node, path: [Step], count: Size) -> List<Node>? {
  claim result == editing.run_at(node, path, count)

  step = try path.first()
  children = try node.slots.get(step.slot)
  if path.size > 1 {
    return copy_siblings(try children.get(step.index), path[1..], count)
  }

  if count == 0 or count > children.size - step.index { return none }
  copy children[step.index..step.index + count]
}

fn spliced(take root: Node, path: [Step], count: Size, take new: List<Node>) -> Node? {
  claim result == editing.replaced(old root, path, count, old new)

  if path.is_empty() {
    return if count == 1 and new.size == 1 { new.pop() } else { none }
  }

  if splice(edit root, path, count, new) { root } else { none }
}

// Puts `new` in place of `count` siblings below a node. Returns false if they aren't there.
fn splice(edit node: Node, path: [Step], count: Size, take new: List<Node>) -> Bool {
  require path.size > 0
  claim editing.replaced(old node, path, count, old new) == if result { some(node) } else { none }
  claim result == (editing.run_at(old node, path, count) is not none)

  step = path[0]
  edit children = node.slots.get(step.slot) else return false
  if path.size > 1 {
    edit child = children.get(step.index) else return false
    return splice(edit child, path[1..], count, new)
  }

  if count == 0 or count > children.size - step.index { return false }
  if count == 1 and new.size == 1 {
    swap(edit children[step.index], edit new[0])
  } else {
    rest = children.split_off(step.index + count)
    children.truncate(step.index)
    children.append(new)
    children.append(rest)
  }

  true
}
