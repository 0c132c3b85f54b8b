// Tries everything on a list of 5,000 leaves that all have to stay, and limits how many tests that
// takes. It needs half a minute, so run it by hand: `stet run slow/nothing_can_go.stet`.
import treeshrink { Kind, Node, Rules, Slot }
import /tests/support/trees { crashes_if }

const size = 5_000
const terms: List<Text> = ["list", "pair", "leaf"]

fn main() -> u8 {
  rules = Rules.new(terms, [
    Kind { name: "list", slots: [Slot.many("items", terms)] },
    Kind { name: "pair", slots: [Slot.one("left", terms), Slot.one("right", terms)] },
    Kind { name: "leaf", filler_text: "x" },
  ])

  leaves = List.filled_by(size, at => Node { kind: "leaf", text: "{at}" })
  wide = Node { kind: "list", slots: [leaves] }
  start = Clock.monotonic()
  shrunk = treeshrink.shrink(wide, rules, root => crashes_if(root == wide))
  Console.print(
    "{shrunk.tree.size()} nodes, {shrunk.test_count} tests, {Clock.monotonic() - start}"
  )
  if shrunk.tree.size() == size + 1 and shrunk.test_count <= 6 * size { 0 } else { 1 }
}
