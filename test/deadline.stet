// Checks by the real clock that a deadline holds, on trees that keep the search busy for a long
// time without a call of the test.
import treeshrink { Kind, Node, Rules, Slot }
import /tests/support/trees { crashes_if }

fn rules() -> Rules {
  terms: List<Text> = ["let", "name"]
  Rules.new(terms, [Kind { name: "let", slots: [Slot.one("body", terms)] }, Kind { name: "name" }])
}

// Every node but the root uses its parent's name, so no candidate can be mended.
fn nested_lets(depth: Size) -> Node {
  var root = Node { kind: "name", uses: ["x{depth - 1}"] }
  for level in reverse 0..depth {
    uses: List<Text> = if level == 0 { [] } else { ["x{level - 1}"] }
    root = Node { kind: "let", defines: ["x{level}"], uses, slots: [[root]] }
  }

  root
}

// Each hoist below the root would repeat one at the root, and nothing has a filler, so the search
// passes over every other node without building a candidate.
fn equal_lets(depth: Size) -> Node {
  var root = Node { kind: "name", defines: ["x"] }
  for _ in 0..depth { root = Node { kind: "let", slots: [[root]] } }

  root
}

// Returns whether a search with a deadline of a second came back within two, with the original.
fn keeps_deadline(name: Str, original: Node, most_tests: Size) -> Bool {
  start = Clock.monotonic()
  shrunk = treeshrink.shrink(
    original,
    rules(),
    root => crashes_if(root == original),
    should_stop: () => Clock.monotonic() - start >= 1s,
  )

  taken = Clock.monotonic() - start
  Console.print("{name}: {taken}")
  taken < 2s
    and shrunk.was_stopped
    and shrunk.tree == original
    and shrunk.reductions.is_empty()
    and shrunk.test_count <= most_tests
}

fn main() -> u8 {
  results = [
    keeps_deadline("nested lets", nested_lets(500), most_tests: 1),
    keeps_deadline("equal lets", equal_lets(20_000), most_tests: 100),
  ]

  if results.has(false) { 1 } else { 0 }
}
