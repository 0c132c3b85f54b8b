// A small programming language for the tests, with a function that builds each kind of node.
import treeshrink { Kind, Node, Outcome, Rules, Slot }
import ./support/trees { crashes_if, has_node }

const expressions: List<Text> = ["number", "variable", "negate", "add"]
const statements: List<Text> = ["print", "if", "let", "function"]

pub fn kinds() -> List<Kind> {
  [
    Kind { name: "program", slots: [Slot.many("body", statements)] },
    Kind { name: "print", slots: [Slot.one("value", expressions)] },
    Kind { name: "let", slots: [Slot.one("value", expressions)], reach: :after_node },
    Kind {
      name: "if",
      slots: [Slot.one("condition", expressions), Slot.many("then", statements, min: 1)],
      is_scope: true,
    },
    Kind {
      name: "function",
      slots: [Slot.optional("parameter", ["parameter"]), Slot.many("body", statements)],
      is_scope: true,
    },
    Kind { name: "parameter" },
    Kind { name: "number", filler_text: "0" },
    Kind { name: "variable" },
    Kind { name: "negate", slots: [Slot.one("operand", expressions)] },
    Kind { name: "add", slots: [Slot.one("left", expressions), Slot.one("right", expressions)] },
  ]
}

pub fn rules() -> Rules {
  Rules.new(["program"], kinds()) catch e { panic("{e}") }
}

pub fn program(body: [Node]) -> Node { Node { kind: "program", slots: [copy body] } }
pub fn print(value: Node) -> Node { Node { kind: "print", slots: [[value]] } }
pub fn number(n: Int) -> Node { Node { kind: "number", text: "{n}" } }
pub fn say(n: Int) -> Node { print(number(n)) }
pub fn variable(name: Str) -> Node { Node { kind: "variable", uses: [name] } }
pub fn negate(operand: Node) -> Node { Node { kind: "negate", slots: [[operand]] } }
pub fn add(left: Node, right: Node) -> Node { Node { kind: "add", slots: [[left], [right]] } }

pub fn define(name: Str, value: Node) -> Node {
  Node { kind: "let", defines: [name], slots: [[value]] }
}

pub fn when(condition: Node, then: [Node]) -> Node {
  Node { kind: "if", slots: [[condition], copy then] }
}

pub fn function(name: Str, parameters: [Text], body: [Node]) -> Node {
  declared = parameters.map(parameter => Node { kind: "parameter", defines: [parameter] })
  Node { kind: "function", defines: [name], slots: [declared, copy body] }
}

// A test that fails while a tree has all of these numbers.
pub fn crashes_on(root: Node, numbers: [Int]) -> Outcome {
  has_all = numbers.all(n => {
    text = "{n}"
    has_node(root, node => node.text == text)
  })

  crashes_if(has_all)
}
