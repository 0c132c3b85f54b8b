// Shrinks large trees whose rules have surroundings, and checks the results and the time taken.
import random { Rng }
import treeshrink { Kind, Node, Outcome, Rules, Slot }
import /tests/support/statements
import /tests/support/timing { Limits, exit_code, timed }
import /tests/support/trees { count_nodes, crashes_if, holding }

// Each of the `extra` surroundings has a kind that opens it, one that needs it and one that bans
// it. They can be nested in any way, so each one doubles the combinations that need fillers.
fn rules(extra: Size = 0) -> Rules {
  var names = copy statements.names
  for at in 0..extra { names.extend(["with{at}", "only{at}", "never{at}"]) }

  var kinds = statements.kinds(names)
  for at in 0..extra {
    surrounding: List<Text> = ["s{at}"]
    body = Slot.many("body", names, min: 1, opens: surrounding)
    kinds.push(Kind { name: "with{at}", slots: [body], filler_text: "" })
    kinds.push(Kind { name: "only{at}", needs: surrounding, filler_text: "" })
    kinds.push(Kind { name: "never{at}", bans: surrounding, filler_text: "" })
  }

  Rules.new(["module"], kinds)
}

fn block(kind: Str, take body: List<Node>) -> Node {
  var node = holding(kind, body)
  if kind == "while" { node.slots.push([]) }
  node
}

fn looped(take body: Node) -> Node { block("module", [block("while", [body])]) }

fn nested_ifs(depth: Size, take innermost: Node) -> Node {
  for _ in 0..depth { innermost = block("if", [innermost]) }

  innermost
}

// Draws a statement of `size` nodes, with a `break` or a `return` wherever one is allowed.
fn statement(edit rng: Rng, size: Int, in_loop: Bool, in_function: Bool) -> Node {
  decreases size

  if size <= 1 {
    return Node { kind: if in_loop { "break" } else if in_function { "return" } else { "import" } }
  }

  kind = ["if", "while", "def"][rng.below(3)]
  loops = kind == "while" or (in_loop and kind != "def")
  var body = List<Node>(), left = size - 1
  while left > 0 {
    part = 1 + rng.below(left)

    // allow(deep-input): it's at most `size` deep, which is 500.
    body.push(statement(edit rng, part, loops, in_function or kind == "def"))
    left -= part
  }

  block(kind, body)
}

fn needs_break(root: Node) -> Outcome {
  crashes_if(count_nodes(root, node => node.kind == "break") > 0)
}

fn main() -> u8 {
  var rng = random.new(1)
  source = block("module", List.filled_by(15, _ => statement(edit rng, 500, false, false)))
  stray = Node { kind: "break" }
  least = looped(stray)
  deep = looped(nested_ifs(50_000, stray))
  limits = Limits { tests: 100, time: 10s }
  runs = [
    timed("deep", deep, rules(), Limits { ..limits, tests: 50 }, needs_break),
    timed("source", source, rules(), limits, needs_break),
    timed("eight surroundings", source, rules(extra: 6), limits, needs_break),
  ]

  exit_code(runs.map(run => run.leaves(least)))
}
