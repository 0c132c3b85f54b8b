// Checks by the real clock that a deadline holds while fillers are being worked out.
import treeshrink { Kind, Node, Rules, Slot }
import /tests/support/trees { crashes_if, has_node }

// Fifty kinds each hold one node. The first `count` open a surrounding each, and as many more need
// one each.
fn web_rules(count: Size, filler_text: Text?) -> Rules {
  names: List<Text> = ["image", "text"] + List.filled_by(50, at => "k{at}")
  holders = List.filled_by(50, at => {
    opens: List<Text> = if at < count { ["s{at}"] } else { [] }
    needs: List<Text> = if count <= at < 2 * count { ["s{at - count}"] } else { [] }
    Kind { name: "k{at}", slots: [Slot.one("child", names, opens: opens)], needs, filler_text }
  })

  Rules.new(names, [Kind { name: "image" }, Kind { name: "text", filler_text: "x" }] + holders)
}

fn page() -> Node {
  Node { kind: "k0", slots: [[Node { kind: "k1", slots: [[Node { kind: "image" }]] }]] }
}

fn has_image(root: Node) -> Bool { has_node(root, node => node.kind == "image") }

// Returns whether a deadline of a second was kept to within half a second, with a failing tree.
fn keeps_deadline(name: Str, rules: Rules) -> Bool {
  start = Clock.monotonic()
  shrunk = treeshrink.shrink(
    page(),
    rules,
    root => crashes_if(has_image(root)),
    should_stop: () => Clock.monotonic() - start >= 1s,
  )

  taken = Clock.monotonic() - start
  Console.print("{name}: {taken}")
  taken < 1.5s and has_image(shrunk.tree)
}

// Returns whether a deadline would have been kept whenever it came. That's if the check was never
// left unasked for half a second, from the call to its return.
fn keeps_any_deadline(name: Str, rules: Rules) -> Bool {
  var asked_at = Clock.monotonic(), longest = 0s
  shrunk = treeshrink.shrink(
    page(),
    rules,
    root => crashes_if(has_image(root)),
    should_stop: () => {
      before = replace(edit asked_at, Clock.monotonic())
      longest = max(longest, asked_at - before)
      false
    },
  )

  longest = max(longest, Clock.monotonic() - asked_at)
  Console.print("{name}: the longest wait was {longest}")
  longest < 500ms and shrunk.tree.kind == "image"
}

fn main() -> u8 {
  results = [
    keeps_deadline("18 surroundings", web_rules(18, none)),
    keeps_any_deadline("many places", web_rules(15, none)),
    keeps_any_deadline("many fillers", web_rules(14, "")),
    keeps_any_deadline("long filler texts", web_rules(8, "#".repeat(10_000))),
  ]

  if results.has(false) { 1 } else { 0 }
}
