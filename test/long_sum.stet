// Shrinks `let x = 1 in 1 + x + ... + x`, where a candidate without the `let` has a use to mend at
// each of 10,000 levels.
import treeshrink { Kind, Node, Rules, Slot }
import /tests/support/timing { Limits, exit_code, timed }
import /tests/support/trees { count_nodes, crashes_if }

const depth = 10_000
const terms: List<Text> = ["num", "var", "add", "let"]
const wanted: List<Text> = List.filled_by(12, at => "{at * depth / 12 + 7}")

fn rules() -> Rules {
  let_slots = [Slot.one("binding", ["bind"]), Slot.one("body", terms)]
  Rules.new(terms, [
    Kind { name: "num", filler_text: "0" },
    Kind { name: "var" },
    Kind { name: "add", slots: [Slot.one("left", terms), Slot.one("right", terms)] },
    Kind { name: "let", slots: let_slots, is_scope: true },
    Kind { name: "bind", slots: [Slot.one("value", terms)], reach: :after_node },
  ])
}

fn long_sum() -> Node {
  one = Node { kind: "num", text: "1" }
  var sum = copy one
  for at in 0..depth {
    sum = Node { kind: "add", slots: [[sum], [Node { kind: "var", text: "{at}", uses: ["x"] }]] }
  }

  Node { kind: "let", slots: [[Node { kind: "bind", defines: ["x"], slots: [[one]] }], [sum]] }
}

fn main() -> u8 {
  run = timed("long sum", long_sum(), rules(), Limits { time: 10s }, root => {
    found = count_nodes(root, node => node.kind == "var" and wanted.has(node.text))
    crashes_if(found == wanted.size)
  })

  exit_code([run.leaves_nodes(26)])
}
