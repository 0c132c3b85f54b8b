// Shrinks large trees in which a slot has its own filler, and checks the results and their cost.
import treeshrink { Kind, Node, OwnFiller, Rules, Slot }
import /tests/support/timing { Limits, exit_code, timed }
import /tests/support/trees { crashes_if }

const terms: List<Text> = ["number", "name", "pair"]

fn rules() -> Rules {
  target = Slot.one("target", terms, filler: OwnFiller { kind: "name", text: "_" })
  Rules.new(
    ["module"],
    [
      Kind { name: "module", slots: [Slot.many("body", ["assign"])] },
      Kind { name: "assign", slots: [target, Slot.one("value", terms)] },
      Kind { name: "pair", slots: [Slot.one("left", terms), Slot.one("right", terms)] },
      Kind { name: "number", filler_text: "0" },
      Kind { name: "name" },
    ],
  )
}

fn module(take body: List<Node>) -> Node { Node { kind: "module", slots: [body] } }
fn number(n: Int) -> Node { Node { kind: "number", text: "{n}" } }
fn blank() -> Node { Node { kind: "name", text: "_" } }
fn x() -> Node { Node { kind: "name", text: "x", uses: ["x"] } }

fn assign(take target: Node, take value: Node) -> Node {
  Node { kind: "assign", slots: [[target], [value]] }
}

fn nested_pairs(depth: Size) -> Node {
  var node = number(1)
  for _ in 0..depth { node = Node { kind: "pair", slots: [[node], [number(2)]] } }

  node
}

// A dozen assignments matter, spread out among 5,000.
fn wanted() -> List<Node> { List.filled_by(12, at => number(at * 397 + 11)) }

fn assigns_all(root: Node, values: [Node]) -> Bool {
  values.all(value => root.slots[0].any(each => each.slots[1][0] == value))
}

fn main() -> u8 {
  unpacked = module(List.filled_by(5_000, at => assign(nested_pairs(1), number(at))))

  // Deleting the first assignment leaves every other target to be mended.
  var reassigned = module(List.filled_by(5_000, at => assign(x(), number(at))))
  reassigned.slots[0][0].slots[0][0] = Node { kind: "name", text: "x", defines: ["x"] }

  deep = module([assign(nested_pairs(50_000), number(7))])
  cases: List<(Str, Node, List<Node>, Limits)> = [
    ("unpacked", unpacked, wanted(), Limits { tests: 500 }),
    ("reassigned", reassigned, wanted(), Limits { tests: 500 }),
    ("deep", deep, [number(7)], Limits { tests: 20 }),
  ]

  exit_code(cases.map(((name, original, values, limits)) => {
    run = timed(name, original, rules(), limits, root => crashes_if(assigns_all(root, values)))
    run.leaves(module(values.map(value => assign(blank(), value))))
  }))
}
