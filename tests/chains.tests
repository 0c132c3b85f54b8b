// Draws chains whose items don't matter but can only go from one end, and limits what they cost.
import random { Rng }
import treeshrink { Kind, Node, Outcome, Rules, Slot, shrink }
import ./support/trees { crashes_if, holding }

fn chain_rules() -> Rules {
  entries: List<Text> = ["item", "bug", "group"]
  Rules.new(
    ["list"],
    [
      Kind { name: "list", slots: [Slot.many("entries", entries)] },
      Kind { name: "group", slots: [Slot.many("entries", ["item", "bug"])] },
      Kind { name: "item", slots: [Slot.many("parts", ["part"])] },
      Kind { name: "bug" },
      Kind { name: "part" },
    ],
  )
}

// The items and the bugs, in order, whichever groups they're in.
fn entries_of(node: Node) -> List<Node> {
  node.slots[0].flat_map(child => if child.kind == "group" { child.slots[0] } else { [child] })
}

// `items` starts with the one that has to go last.
data Chain { items: List<Node>, bug_count: Int, is_mirrored: Bool }

fn Chain.judge(self, root: Node) -> Outcome {
  var entries = entries_of(root)
  if @is_mirrored { entries.reverse() }
  left = entries.filter(entry => entry.kind == "item")
  if left != @items.first_items(left.size) { return :failed("gap") }
  crashes_if(entries.size - left.size == @bug_count)
}

// Puts the chain's bugs among its items. They may all be in groups, of any length.
fn Chain.tree(self, edit rng: Rng, has_groups: Bool) -> Node {
  var entries = copy @items
  for _ in 0..@bug_count {
    at = if rng.below(2) == 0 { entries.size } else { rng.below(entries.size + 1) }
    entries.insert(at, Node { kind: "bug" })
  }

  if @is_mirrored { entries.reverse() }
  if not has_groups { return holding("list", entries) }
  holding("list", entries.chunks(5 + rng.below(30)).map(chunk => holding("group", chunk)))
}

// An item has from `fewest` to `most` parts, none of which can go without it.
fn random_items(edit rng: Rng, length: Size, fewest: Size, most: Size) -> List<Node> {
  List.filled_by(length, at => {
    parts = List.filled_by(fewest + rng.below(most - fewest + 1), number => {
      Node { kind: "part", text: "{number}" }
    })

    Node { ..holding("item", parts), text: "{at}" }
  })
}

test "a chain takes at most eight tests for each item, however it's laid out" (seed: u64) {
  var rng = random.new(seed)
  length = Size(60 + rng.below(30))
  sizes: List<(Size, Size)> = [(0, 0), (4, 4), (0, 1), (0, 2)]
  (fewest, most) = sizes[rng.below(sizes.size)]
  chain = Chain {
    items: random_items(edit rng, length, fewest, most),
    bug_count: 1 + rng.below(3),
    is_mirrored: rng.below(2) == 0,
  }

  var calls = 0
  shrunk = shrink(chain.tree(edit rng, rng.below(2) == 0), chain_rules(), root => {
    calls += 1
    expect calls <= 8 * length
    chain.judge(root)
  })

  expect entries_of(shrunk.tree) == List.filled(chain.bug_count, Node { kind: "bug" })
}
