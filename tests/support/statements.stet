// A language of statements, for the tests of surroundings.
import treeshrink { Kind, Node, Rules, Slot }

pub const names: List<Text> = ["break", "return", "pass", "import", "call", "if", "while", "def"]

// `statements` has the kinds that each slot accepts.
pub fn kinds(statements: [Text] = names) -> List<Kind> {
  loop_body = Slot.many("body", statements, min: 1, opens: ["loop"])
  function_body = Slot.many("body", statements, min: 1, opens: ["function"], closes: ["loop"])
  [
    Kind { name: "module", slots: [Slot.many("body", statements)] },
    Kind { name: "break", needs: ["loop"] },
    Kind { name: "return", needs: ["function"] },
    Kind { name: "pass" },
    Kind { name: "import", bans: ["function"] },
    Kind { name: "call" },
    Kind { name: "if", slots: [Slot.many("body", statements, min: 1)] },
    Kind { name: "while", slots: [loop_body, Slot.many("else", statements)] },
    Kind { name: "def", slots: [function_body] },
  ].map(kind => Kind { ..kind, filler_text: "" })
}

pub fn rules() -> Rules {
  Rules.new(["module"], kinds()) catch e { panic("{e}") }
}

// Returns those rules, after a change to one kind.
pub fn rules_with(name: Str, change: fn(edit Kind)) -> Rules {
  var changed = kinds()
  for edit kind in changed {
    if kind.name == name { change(edit kind) }
  }

  Rules.new(["module"], changed)
}

// Reads a tree such as `module[while[pass | break]]`, where brackets hold a node's slots and a bar
// separates them. A `while` has an empty `else` by default, and `bug` is a call with that text.
pub fn parse(text: Str) -> Node {
  spaced = text.replace("[", " [ ").replace("]", " ] ")
  var words = spaced.words().map(word => "{word}").reversed()
  parse_node(edit words)
}

fn parse_node(edit words: List<Text>) -> Node {
  kind = words.pop() else panic("a bracket isn't closed")
  if kind == "bug" { return Node { kind: "call", text: "bug" } }
  var node = Node { kind }
  if words.last() != "[" { return node }
  while words.pop() != "]" {
    var children = List<Node>()

    // allow(may-not-terminate): each call takes a word.
    while words.last() != "]" and words.last() != "|" { children.push(parse_node(edit words)) }

    node.slots.push(children)
  }

  if node.kind == "while" { node.slots.grow_to(2, []) }
  node
}
