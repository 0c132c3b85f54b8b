// Checks by the real clock that a deadline holds while fillers are being worked out.
import treeshrink { Kind, Node, Rules, Slot }

// Fifty kinds each hold one node. The first `count` open a surrounding each, and as many more need
// one each.
fn web_rules(count: Size, filler_text: Text?) -> Rules {
  names: List<Text> = ["image", "text"] + List.filled_by(50, at => "k{at}")
  holders = List.filled_by(50, at => {
    opens: List<Text> = if at < count { ["s{at}"] } else { [] }
    needs: List<Text> = if count <= at < 2 * count { ["s{at - count}"] } else { [] }
    Kind { name: "k{at}", slots: [Slot.one("child", names, opens: opens)], needs, filler_text }
  })

  Rules.new(names, [Kind { name: "image" }, Kind { name: "text", filler_text: "x" }] + holders)
}

fn page() -> Node {
  Node { kind: "k0", slots: [[Node { kind: "k1", slots: [[Node { kind: "image" }]] }]] }
}

fn has_image(node: Node) -> Bool {
  node.kind == "image" or node.slots.any(children => children.any(child => has_image(child)))
}

// Returns whether a deadline of a second was kept to within half a second, with a failing tree.
fn keeps_deadline(name: Str, rules: Rules) -> Bool {
  start = Clock.monotonic()
  shrunk = treeshrink.shrink(
    page(),
    rules,
    root => if has_image(root) { :failed("crash") } else { :passed },
    should_stop: () => Clock.monotonic() - start >= 1s,
  )

  taken = Clock.monotonic() - start
  Console.print("{name}: {taken}")
  taken < 1.5s and has_image(shrunk.tree)
}

fn main() -> u8 {
  results = [keeps_deadline("18 surroundings", web_rules(18, none))]
  if results.has(false) { 1 } else { 0 }
}
