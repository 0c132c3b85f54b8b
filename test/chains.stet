// Shrinks long chains that can only go from one end, and allows eight tests for each item.
import treeshrink { Kind, Node, Outcome, Rules, Slot }
import /tests/support/timing { Limits, exit_code, timed }
import /tests/support/trees { crashes_if, holding }

const op_count = 2_496
const item_count = 998

fn block(take body: List<Node>) -> Node { holding("block", body) }

fn code_rules() -> Rules {
  Rules.new(
    ["block"],
    [
      Kind { name: "block", slots: [Slot.many("body", ["input", "op"])] },
      Kind { name: "input", reach: :after_node },
      Kind { name: "op", slots: [Slot.one("operand", ["number", "var"])], reach: :after_node },
      Kind { name: "number", filler_text: "0" },
      Kind { name: "var" },
    ],
  )
}

fn extra_inputs() -> List<Node> {
  List.filled_by(12, at => Node { kind: "input", defines: ["extra{at}"] })
}

// `v0 = input; v1 = op v0; v2 = op v1; ...`, with the extra inputs spread through it.
fn straight_line_code() -> Node {
  extras = extra_inputs()
  var body: List<Node> = [Node { kind: "input", defines: ["v0"] }]
  for at in 1..=op_count {
    operand = Node { kind: "var", uses: ["v{at - 1}"] }
    body.push(Node { kind: "op", defines: ["v{at}"], slots: [[operand]] })
    if at % 208 == 0 { body.push(extras[at / 208 - 1]) }
  }

  block(body)
}

fn compile(root: Node) -> Outcome {
  body = root.slots[0]
  if body.any(each => each.kind == "op" and each.slots[0][0].kind == "number") {
    return :failed("type error")
  }

  has_extras = body.count(each => each.defines[0].starts_with("extra")) == 12
  crashes_if(has_extras)
}

fn item_rules() -> Rules {
  body = Slot.many("body", ["item", "bug"])
  Rules.new(
    ["block"],
    [Kind { name: "block", slots: [body] }, Kind { name: "item" }, Kind { name: "bug" }],
  )
}

// The items have to count up from 0.
fn count_items(leaves: [Node]) -> Outcome {
  var next = 0
  for leaf in leaves {
    if leaf.kind != "item" { continue }
    if leaf.text.to_int() != next { return :failed("gap") }
    next += 1
  }

  crashes_if(leaves.any(leaf => leaf.kind == "bug"))
}

fn main() -> u8 {
  for_ops = Limits { tests: 8 * op_count }
  code = timed("code", straight_line_code(), code_rules(), for_ops, compile)

  bug = Node { kind: "bug" }
  leaves = List.filled_by(item_count, at => Node { kind: "item", text: "{at}" }) + [bug]
  for_items = Limits { tests: 8 * item_count }
  up = timed("counting up", block(leaves), item_rules(), for_items, root => {
    count_items(root.slots[0])
  })

  down = timed("counting down", block(leaves.reversed()), item_rules(), for_items, root => {
    count_items(root.slots[0].reversed())
  })

  exit_code([
    code.leaves(block(extra_inputs())),
    up.leaves(block([bug])),
    down.leaves(block([bug])),
  ])
}
