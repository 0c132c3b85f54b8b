// Shrinks documents that have one large picture, which mustn't be copied to other places.
import treeshrink { Kind, Node, Rules, Slot }
import /tests/support/trees { crashes_if, holding }

const size = 1_000

fn rules() -> Rules {
  content = Slot.many("content", ["image", "ref", "text"])
  Rules.new(
    ["document"],
    [
      Kind { name: "document", slots: [Slot.many("blocks", ["paragraph", "note"])] },
      Kind { name: "paragraph", slots: [content] },
      Kind { name: "note", slots: [content] },
      Kind { name: "image" },
      Kind { name: "ref" },
      Kind { name: "text", filler_text: "x" },
    ],
  )
}

fn words(text: Str) -> Node { Node { kind: "text", text } }

// Each paragraph refers to a note of its own, and the first also has the picture.
fn document(picture_bytes: Size) -> Node {
  var paragraphs = List.filled_by(size, at => {
    holding("paragraph", [words("p{at}"), Node { kind: "ref", uses: ["n{at}"] }])
  })

  paragraphs[0].slots[0].push(Node { kind: "image", text: "#".repeat(picture_bytes) })
  notes =
    List.filled_by(size, at => Node { ..holding("note", [words("note")]), defines: ["n{at}"] })
  holding("document", paragraphs + notes)
}

fn count_images(root: Node) -> Int {
  root.slots[0].sum(block => block.slots[0].count(leaf => leaf.kind == "image"))
}

// Returns whether the document shrank within two seconds to a dozen paragraphs, each with its text
// and then `extra`, and the test never saw two pictures. It needs that many children in each.
fn check(name: Str, picture_bytes: Size, extra: [Node]) -> Bool {
  original = document(picture_bytes)
  wanted = List.filled_by(12, at => words("p{at * size / 12 + 7}"))
  start = Clock.monotonic()
  shrunk = treeshrink.shrink(original, rules(), root => {
    if count_images(root) > 1 { return :stop }
    has_all = wanted.all(text => {
      root.slots[0].any(block => block.slots[0].has(text) and block.slots[0].size > extra.size)
    })

    crashes_if(has_all)
  })

  taken = Clock.monotonic() - start
  sizes = "{original.size()} -> {shrunk.tree.size()} nodes"
  Console.print("{name}: {sizes}, {shrunk.test_count} tests, {taken}")
  expected = holding("document", wanted.map(text => holding("paragraph", [text] + extra)))
  shrunk.tree == expected and not shrunk.was_stopped and taken < 2s
}

fn main() -> u8 {
  results = [check("texts", 1_000_000, []), check("second children", 100_000, [words("x")])]
  if results.has(false) { 1 } else { 0 }
}
