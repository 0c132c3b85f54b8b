// A short way for the tests to write a tree by hand. A typo in one panics.
import treeshrink { Node }

// Reads a tree such as `module[while[pass | break]]`, where brackets hold a node's slots and a bar
// separates them. A `while` has an empty `else` by default, and `bug` is a call with that text.
pub fn parse(text: Str) -> Node {
  spaced = text.replace("[", " [ ").replace("]", " ] ")
  var words = spaced.words().map(word => "{word}").reversed()
  parse_node(edit words)
}

fn parse_node(edit words: List<Text>) -> Node {
  kind = words.pop() else panic("a bracket isn't closed")
  if kind == "bug" { return Node { kind: "call", text: "bug" } }
  var node = Node { kind }
  if words.last() != "[" { return node }
  while words.pop() != "]" {
    var children = List<Node>()
    while words.last() != "]" and words.last() != "|" { children.push(parse_node(edit words)) }

    node.slots.push(children)
  }

  if node.kind == "while" { node.slots.grow_to(2, []) }
  node
}
