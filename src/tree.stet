// The trees that are shrunk, and the paths that point into them.

pub data Node {
  kind: Text,

  // Whatever else the node holds, such as a literal or an operator. It's never shortened or
  // interpreted, but it's compared, and a filler may borrow the shortest of its kind.
  text: Text = "",

  defines: List<Text> = [],
  uses: List<Text> = [],

  // A list of children for each of the kind's slots, in the order that the rules give them.
  slots: List<List<Node>> = [],
}

// One level of a path, which leads from a node to its child `slots[slot][index]`. The root's path
// is empty.
pub data Step { slot: Size, index: Size }

// Counts this node and all of its descendants.
pub fn Node.size(self) -> Int {
  claim result == node_count(self) and result <= Size.largest()

  var total: Size = 1
  for children in @slots {
    for child in children { total = add_counts(total, Size(child.size())) }
  }

  total
}

// This is `==` as an ordinary walk, whose depth the claims about panics already allow for.
pub fn are_equal(node: Node, other: Node) -> Bool {
  claim result == (node == other)

  if node.kind != other.kind or node.text != other.text { return false }
  if node.defines != other.defines
      or node.uses != other.uses
      or node.slots.size != other.slots.size {
    return false
  }

  for slot, children in node.slots {
    invariant node.slots[..slot] == other.slots[..slot]

    if children.size != other.slots[slot].size { return false }
    for index, child in children {
      if not are_equal(child, other.slots[slot][index]) { return false }
    }
  }

  true
}

// Adds two counts, of nodes or of refused candidates. The prover doesn't know that memory or time
// runs out long before these overflow, so this is the one panic that the claims allow.
pub inline fn add_counts(a: Size, b: Size) -> Size {
  Size.of(a + b) else panic("a count has passed 2^56")
}

pub spec fn node_count(node: Node) -> Int {
  claim result >= 1

  1 + node.slots.sum(children => children.sum(child => node_count(child)))
}

// Writes a path as "/0.2/1.0", with a slot and an index for each level. The root's is "/".
pub fn path_text(path: [Step]) -> Text {
  "/" + path.map(step => "{step.slot}.{step.index}").join("/")
}
