// Checks by the real clock that a deadline holds while fillers are being worked out.
import treeshrink { Kind, Node, Outcome, Rules, Slot }
import /tests/support/timing { Limits, exit_code, timed }
import /tests/support/trees { crashes_if, has_node }

// Fifty kinds each hold one node. The first `count` open a surrounding each, and as many more need
// one each.
fn web_rules(count: Size, filler_text: Text?) -> Rules {
  names: List<Text> = ["image", "text"] + List.filled_by(50, at => "k{at}")
  holders = List.filled_by(50, at => {
    opens: List<Text> = if at < count { ["s{at}"] } else { [] }
    needs: List<Text> = if count <= at < 2 * count { ["s{at - count}"] } else { [] }
    Kind { name: "k{at}", slots: [Slot.one("child", names, opens: opens)], needs, filler_text }
  })

  Rules.new(names, [Kind { name: "image" }, Kind { name: "text", filler_text: "x" }] + holders)
}

fn page() -> Node {
  Node { kind: "k0", slots: [[Node { kind: "k1", slots: [[Node { kind: "image" }]] }]] }
}

fn has_image(root: Node) -> Bool { has_node(root, node => node.kind == "image") }

fn needs_image(root: Node) -> Outcome { crashes_if(has_image(root)) }

fn main() -> u8 {
  cut_short =
    timed("18 surroundings", page(), web_rules(18, none), Limits { time: 1s }, needs_image)

  // A deadline would have been kept whenever it came, if the check never had long to wait.
  whole = [
    timed("many combinations", page(), web_rules(15, none), Limits {}, needs_image),
    timed("many fillers", page(), web_rules(14, ""), Limits {}, needs_image),
    timed("long filler texts", page(), web_rules(8, "#".repeat(10_000)), Limits {}, needs_image),
  ]

  exit_code([
    cut_short.keeps_limits(grace: 500ms) and has_image(cut_short.shrunk.tree),
    whole.all(run => run.longest_wait < 500ms and run.leaves(Node { kind: "image" })),
  ])
}
