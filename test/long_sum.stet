// Shrinks `let x = 1 in 1 + x + ... + x`, where a candidate without the `let` has a use to mend at
// each of 10,000 levels.
import treeshrink { Kind, Node, Rules, Slot }
import /tests/support/trees { count_nodes, crashes_if }

const depth = 10_000
const terms: List<Text> = ["num", "var", "add", "let"]
const wanted: List<Text> = List.filled_by(12, at => "{at * depth / 12 + 7}")

fn rules() -> Rules {
  let_slots = [Slot.one("binding", ["bind"]), Slot.one("body", terms)]
  Rules.new(terms, [
    Kind { name: "num", filler_text: "0" },
    Kind { name: "var" },
    Kind { name: "add", slots: [Slot.one("left", terms), Slot.one("right", terms)] },
    Kind { name: "let", slots: let_slots, is_scope: true },
    Kind { name: "bind", slots: [Slot.one("value", terms)], reach: :after_node },
  ])
}

fn long_sum() -> Node {
  one = Node { kind: "num", text: "1" }
  var sum = copy one
  for at in 0..depth {
    sum = Node { kind: "add", slots: [[sum], [Node { kind: "var", text: "{at}", uses: ["x"] }]] }
  }

  Node { kind: "let", slots: [[Node { kind: "bind", defines: ["x"], slots: [[one]] }], [sum]] }
}

fn has_all_wanted(root: Node) -> Bool {
  count_nodes(root, node => node.kind == "var" and wanted.has(node.text)) == wanted.size
}

fn main() -> u8 {
  original = long_sum()
  start = Clock.monotonic()
  shrunk = treeshrink.shrink(
    original,
    rules(),
    root => crashes_if(has_all_wanted(root)),
    should_stop: () => Clock.monotonic() - start >= 10s,
  )

  sizes = "{original.size()} -> {shrunk.tree.size()} nodes"
  Console.print("{sizes}, {shrunk.test_count} tests, {Clock.monotonic() - start}")
  if shrunk.tree.size() == 26 and not shrunk.was_stopped { 0 } else { 1 }
}
