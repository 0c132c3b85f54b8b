// Shrinks large trees in which a slot has its own filler, and checks the results and their cost.
import treeshrink { Node }
import /tests/support/assignments {
  Assignments, assign, assigns, defining, module, named, number, pair, using,
}
import /tests/support/timing { Limits, exit_code, timed }
import /tests/support/trees { crashes_if }

fn nested_pairs(depth: Size) -> Node {
  var node = number(1)
  for _ in 0..depth { node = pair(node, number(2)) }

  node
}

// A dozen assignments matter, spread out among 5,000.
fn wanted() -> List<Node> { List.filled_by(12, at => number(at * 397 + 11)) }

fn main() -> u8 {
  unpacked = module(List.filled_by(5_000, at => assign(nested_pairs(1), number(at))))

  // Deleting the first assignment leaves every other target to be mended.
  var reassigned = module(List.filled_by(5_000, at => assign(using("x"), number(at))))
  reassigned.slots[0][0].slots[0][0] = defining("x")

  deep = module([assign(nested_pairs(50_000), number(7))])
  cases: List<(Str, Node, List<Node>, Limits)> = [
    ("unpacked", unpacked, wanted(), Limits { tests: 500 }),
    ("reassigned", reassigned, wanted(), Limits { tests: 500 }),
    ("deep", deep, [number(7)], Limits { tests: 20 }),
  ]

  exit_code(cases.map(((name, original, values, limits)) => {
    run = timed(name, original, Assignments {}.rules(), limits, root => {
      crashes_if(values.all(value => assigns(root, value)))
    })

    run.leaves(module(values.map(value => assign(named("_"), value))))
  }))
}
