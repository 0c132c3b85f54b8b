// Builds and judges trees of any language. The scripts in test/ and slow/ can't import a .tests
// file, so what they share with the tests is in this folder.
import treeshrink { Node, Outcome, Shrunk }

// A node with one slot.
pub fn holding(kind: Str, take children: List<Node>) -> Node { Node { kind, slots: [children] } }

// Whether a node or any of its descendants matches.
pub fn has_node(root: Node, matches: fn(Node) -> Bool) -> Bool {
  matches(root) or root.slots.any(children => children.any(child => has_node(child, matches)))
}

// How many match, of a node and its descendants.
pub fn count_nodes(root: Node, matches: fn(Node) -> Bool) -> Int {
  var total = Int(matches(root))
  for children in root.slots {
    for child in children { total += count_nodes(child, matches) }
  }

  total
}

pub fn crashes_if(condition: Bool) -> Outcome {
  if condition { :failed("crash") } else { :passed }
}

// The edits of each reduction, as they're printed.
pub fn edit_texts(shrunk: Shrunk) -> List<List<Text>> {
  shrunk.reductions.map(step => step.edits.map(change => "{change}"))
}
