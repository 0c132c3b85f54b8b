// Tries everything on a list of 5,000 leaves that all have to stay, and limits how many tests that
// takes. It needs half a minute, so run it by hand: `stet run slow/nothing_can_go.stet`.
import treeshrink { Kind, Node, Rules, Slot }
import /tests/support/timing { Limits, exit_code, timed }
import /tests/support/trees { crashes_if }

const size = 5_000
const terms: List<Text> = ["list", "pair", "leaf"]

fn main() -> u8 {
  rules = Rules.new(terms, [
    Kind { name: "list", slots: [Slot.many("items", terms)] },
    Kind { name: "pair", slots: [Slot.one("left", terms), Slot.one("right", terms)] },
    Kind { name: "leaf", filler_text: "x" },
  ])

  leaves = List.filled_by(size, at => Node { kind: "leaf", text: "{at}" })
  wide = Node { kind: "list", slots: [leaves] }
  limits = Limits { tests: 6 * size }
  run = timed("nothing can go", wide, rules, limits, root => crashes_if(root == wide))
  exit_code([run.leaves(wide)])
}
