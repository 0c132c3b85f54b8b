// Checks by the real clock that a deadline holds, on trees that keep the search busy for a long
// time without a call of the test.
import treeshrink { Kind, Node, Rules, Shrunk, Slot }

fn rules() -> Rules {
  terms: List<Text> = ["let", "name"]
  Rules.new(terms, [Kind { name: "let", slots: [Slot.one("body", terms)] }, Kind { name: "name" }])
}

// Every node but the root uses its parent's name, so no candidate can be mended.
fn nested_lets(depth: Size) -> Node {
  var root = Node { kind: "name", uses: ["x{depth - 1}"] }
  for level in reverse 0..depth {
    uses: List<Text> = if level == 0 { [] } else { ["x{level - 1}"] }
    root = Node { kind: "let", defines: ["x{level}"], uses, slots: [[root]] }
  }

  root
}

// Returns whether a search with a deadline of a second came back within two, with the original.
fn keeps_deadline(name: Str, original: Node) -> Bool {
  start = Clock.monotonic()
  shrunk = treeshrink.shrink(
    original,
    rules(),
    _ => :failed("crash"),
    should_stop: () => Clock.monotonic() - start >= 1s,
  )

  taken = Clock.monotonic() - start
  Console.print("{name}: {taken}")
  taken < 2s
    and shrunk == Shrunk { tree: original, failure: "crash", test_count: 1, was_stopped: true }
}

fn main() -> u8 {
  if keeps_deadline("nested lets", nested_lets(500)) { 0 } else { 1 }
}
