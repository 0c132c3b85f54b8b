// Shrinks a long list of equal leaves, of which an overflow needs most.
import treeshrink { Kind, Node, Rules, Slot }
import /tests/support/timing { Limits, exit_code, timed }
import /tests/support/trees { crashes_if }

fn list_of(count: Size) -> Node {
  Node { kind: "list", slots: [List.filled(count, Node { kind: "leaf" })] }
}

fn main() -> u8 {
  kinds = [Kind { name: "list", slots: [Slot.many("items", ["leaf"])] }, Kind { name: "leaf" }]
  rules = Rules.new(["list"], kinds)
  run = timed("equal items", list_of(10_000), rules, Limits { time: 5s }, root => {
    crashes_if(root.slots[0].size > 8_192)
  })

  exit_code([run.leaves(list_of(8_193))])
}
