// Shrinks trees of 5,000 nodes or more in the shapes that are hardest for the search, and checks
// both the result and how many tests it took.
import random
import treeshrink { Kind, Node, Outcome, Rules, Slot }
import /tests/support/trees { count_nodes, crashes_if }

const size = 5_000

// The numbers that matter: a dozen, spread out.
const wanted: List<Text> = List.filled_by(12, at => "{at * 397 + 11}")

const terms: List<Text> = ["list", "pair", "leaf"]

fn rules() -> Rules {
  Rules.new(terms, [
    Kind { name: "list", slots: [Slot.many("items", terms)] },
    Kind { name: "pair", slots: [Slot.one("left", terms), Slot.one("right", terms)] },
    Kind { name: "leaf", filler_text: "x" },
  ])
}

fn leaf(number: Int) -> Node { Node { kind: "leaf", text: "{number}" } }
fn list(take items: List<Node>) -> Node { Node { kind: "list", slots: [items] } }

fn balanced(from: Int, to: Int) -> Node {
  decreases to - from

  if to - from <= 1 { return leaf(from) }
  middle = (from + to) / 2
  Node { kind: "pair", slots: [[balanced(from, middle)], [balanced(middle, to)]] }
}

fn nested() -> Node {
  var root = leaf(0)
  for number in 1..size {
    root = Node { kind: "list", text: "{number}", slots: [[root]] }
  }

  root
}

// Each leaf after the wanted ones uses the name that the one before it defines.
fn linked() -> Node {
  list(List.filled_by(size, at => {
    if at < wanted.size { return Node { kind: "leaf", text: wanted[at] } }
    uses: List<Text> = if at == wanted.size { [] } else { ["n{at - 1}"] }
    Node { kind: "leaf", defines: ["n{at}"], uses }
  }))
}

// Whether a tree still has the 500th link of that chain, which needs all the ones before it.
fn has_middle_link(root: Node) -> Bool {
  root.slots.any(items => items.any(item => item.defines.has("n{wanted.size + 499}")))
}

// Two bugs in stack code, whose other instructions can only go in runs that are balanced.
fn stack_code() -> Node {
  var rng = random.new(1), code = List<Text>()
  for stretch in 0..3 {
    if stretch > 0 { code.push("bug") }
    var depth = 0
    for left in reverse 0..size / 3 {
      pushes = depth == 0 or (depth < left and rng.below(2) == 0)
      code.push(if pushes { "push" } else { "pop" })
      depth += if pushes { 1 } else { -1 }
    }
  }

  list(code.map(text => Node { kind: "leaf", text }))
}

fn is_balanced_with_two_bugs(root: Node) -> Bool {
  [code] = root.slots else return false
  var depth = 0
  for instruction in code {
    depth += Int(instruction.text == "push") - Int(instruction.text == "pop")
    if depth < 0 { return false }
  }

  depth == 0 and code.count(instruction => instruction.text == "bug") == 2
}

// Returns whether the tree shrank to `expected_size` nodes within `most_tests`.
fn check(
  name: Str,
  original: Node,
  expected_size: Int,
  most_tests: Int,
  fails_on: fn(Node) -> Bool,
) -> Bool {
  start = Clock.monotonic()
  shrunk = treeshrink.shrink(original, rules(), root => crashes_if(fails_on(root)))
  sizes = "{original.size()} -> {shrunk.tree.size()} nodes"
  Console.print("{name}: {sizes}, {shrunk.test_count} tests, {Clock.monotonic() - start}")
  shrunk.tree.size() == expected_size and shrunk.test_count <= most_tests
}

fn has_all_wanted(root: Node) -> Bool {
  count_nodes(root, node => wanted.has(node.text)) == wanted.size
}

fn main() -> u8 {
  wide = list(List.filled_by(size, at => leaf(at)))
  results = [
    check("wide", wide, 13, 500, has_all_wanted),
    check("balanced", balanced(0, size), 23, 1_000, has_all_wanted),
    check("nested", nested(), 12, 1_000, has_all_wanted),
    check("linked", linked(), 13, 500, has_all_wanted),
    check("long dependency", linked(), 501, 3_000, has_middle_link),
    check("stack code", stack_code(), 3, 3_000, is_balanced_with_two_bugs),
  ]

  if results.has(false) { 1 } else { 0 }
}
