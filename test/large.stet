// Shrinks trees of 5,000 nodes or more in the shapes that are hardest for the search, and checks
// both the result and how many tests it took.
import random
import treeshrink { Kind, Node, Outcome, Rules, Slot }
import /tests/support/stack_code { block, block_rules, code_with_two_bugs, run_code }
import /tests/support/timing { Limits, exit_code, timed }
import /tests/support/trees { count_nodes, crashes_if, holding }

const size = 5_000

// The numbers that matter: a dozen, spread out.
const wanted: List<Text> = List.filled_by(12, at => "{at * 397 + 11}")

const terms: List<Text> = ["list", "pair", "leaf"]

fn rules() -> Rules {
  Rules.new(terms, [
    Kind { name: "list", slots: [Slot.many("items", terms)] },
    Kind { name: "pair", slots: [Slot.one("left", terms), Slot.one("right", terms)] },
    Kind { name: "leaf", filler_text: "x" },
  ])
}

fn leaf(number: Int) -> Node { Node { kind: "leaf", text: "{number}" } }
fn list(take items: List<Node>) -> Node { holding("list", items) }

fn balanced(from: Int, to: Int) -> Node {
  decreases to - from

  if to - from <= 1 { return leaf(from) }
  middle = (from + to) / 2
  Node { kind: "pair", slots: [[balanced(from, middle)], [balanced(middle, to)]] }
}

fn nested() -> Node {
  var root = leaf(0)
  for number in 1..size {
    root = Node { kind: "list", text: "{number}", slots: [[root]] }
  }

  root
}

// Each leaf after the wanted ones uses the name that the one before it defines.
fn linked() -> Node {
  list(List.filled_by(size, at => {
    if at < wanted.size { return Node { kind: "leaf", text: wanted[at] } }
    uses: List<Text> = if at == wanted.size { [] } else { ["n{at - 1}"] }
    Node { kind: "leaf", defines: ["n{at}"], uses }
  }))
}

// Fails while a tree has the 500th link of that chain, which needs all the ones before it.
fn needs_middle_link(root: Node) -> Outcome {
  crashes_if(root.slots.any(items => items.any(item => item.defines.has("n{wanted.size + 499}"))))
}

fn needs_wanted(root: Node) -> Outcome {
  crashes_if(count_nodes(root, node => wanted.has(node.text)) == wanted.size)
}

fn main() -> u8 {
  wide = list(List.filled_by(size, at => leaf(at)))
  var rng = random.new(1)
  code = block(code_with_two_bugs(edit rng, size / 3))
  exit_code([
    timed("wide", wide, rules(), Limits { tests: 500 }, needs_wanted).leaves_nodes(13),
    timed("balanced", balanced(0, size), rules(), Limits { tests: 1_000 }, needs_wanted)
      .leaves_nodes(23),
    timed("nested", nested(), rules(), Limits { tests: 1_000 }, needs_wanted).leaves_nodes(12),
    timed("linked", linked(), rules(), Limits { tests: 500 }, needs_wanted).leaves_nodes(13),
    timed("long dependency", linked(), rules(), Limits { tests: 3_000 }, needs_middle_link)
      .leaves_nodes(501),
    timed("stack code", code, block_rules(), Limits { tests: 3_000 }, run_code)
      .leaves(block("bug bug")),
  ])
}
