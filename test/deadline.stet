// Checks by the real clock that a deadline holds, on trees that keep the search busy for a long
// time without a call of the test.
import treeshrink { Kind, Node, Rules, Slot }
import /tests/support/timing { Limits, exit_code, timed }
import /tests/support/trees { crashes_if }

fn rules() -> Rules {
  terms: List<Text> = ["let", "name"]
  Rules.new(terms, [Kind { name: "let", slots: [Slot.one("body", terms)] }, Kind { name: "name" }])
}

// Every node but the root uses its parent's name, so no candidate can be mended.
fn nested_lets(depth: Size) -> Node {
  var root = Node { kind: "name", uses: ["x{depth - 1}"] }
  for level in reverse 0..depth {
    uses: List<Text> = if level == 0 { [] } else { ["x{level - 1}"] }
    root = Node { kind: "let", defines: ["x{level}"], uses, slots: [[root]] }
  }

  root
}

// Each hoist below the root would repeat one at the root, and nothing has a filler, so the search
// passes over every other node without building a candidate.
fn equal_lets(depth: Size) -> Node {
  var root = Node { kind: "name", defines: ["x"] }
  for _ in 0..depth { root = Node { kind: "let", slots: [[root]] } }

  root
}

fn main() -> u8 {
  cases = [
    ("nested lets", nested_lets(500), Limits { tests: 1, time: 1s }),
    ("equal lets", equal_lets(20_000), Limits { tests: 100, time: 1s }),
  ]

  exit_code(cases.map(((name, original, limits)) => {
    run = timed(name, original, rules(), limits, root => crashes_if(root == original))
    run.keeps_limits(grace: 1s)
      and run.shrunk.was_stopped
      and run.shrunk.tree == original
      and run.shrunk.reductions.is_empty()
  }))
}
