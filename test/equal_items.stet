// Shrinks a long list of equal leaves, of which an overflow needs most.
import treeshrink { Kind, Node, Rules, Slot }
import /tests/support/trees { crashes_if }

fn list_of(count: Size) -> Node {
  Node { kind: "list", slots: [List.filled(count, Node { kind: "leaf" })] }
}

fn main() -> u8 {
  kinds = [Kind { name: "list", slots: [Slot.many("items", ["leaf"])] }, Kind { name: "leaf" }]
  start = Clock.monotonic()
  shrunk = treeshrink.shrink(
    list_of(10_000),
    Rules.new(["list"], kinds),
    root => crashes_if(root.slots[0].size > 8_192),
    should_stop: () => Clock.monotonic() - start >= 5s,
  )

  taken = Clock.monotonic() - start
  Console.print("{shrunk.tree.size()} nodes, {shrunk.test_count} tests, {taken}")
  if shrunk.tree == list_of(8_193) and not shrunk.was_stopped { 0 } else { 1 }
}
