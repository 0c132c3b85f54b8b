// Shrinks documents that have one large picture, which mustn't be copied to other places.
import treeshrink { Kind, Node, Outcome, Rules, Slot }
import /tests/support/timing { Limits, exit_code, timed }
import /tests/support/trees { crashes_if, holding }

const size = 1_000

fn rules() -> Rules {
  content = Slot.many("content", ["image", "ref", "text"])
  Rules.new(
    ["document"],
    [
      Kind { name: "document", slots: [Slot.many("blocks", ["paragraph", "note"])] },
      Kind { name: "paragraph", slots: [content] },
      Kind { name: "note", slots: [content] },
      Kind { name: "image" },
      Kind { name: "ref" },
      Kind { name: "text", filler_text: "x" },
    ],
  )
}

fn words(text: Str) -> Node { Node { kind: "text", text } }

// Each paragraph refers to a note of its own, and the first also has the picture.
fn document(picture_bytes: Size) -> Node {
  var paragraphs = List.filled_by(size, at => {
    holding("paragraph", [words("p{at}"), Node { kind: "ref", uses: ["n{at}"] }])
  })

  paragraphs[0].slots[0].push(Node { kind: "image", text: "#".repeat(picture_bytes) })
  notes =
    List.filled_by(size, at => Node { ..holding("note", [words("note")]), defines: ["n{at}"] })
  holding("document", paragraphs + notes)
}

fn count_images(root: Node) -> Int {
  root.slots[0].sum(block => block.slots[0].count(leaf => leaf.kind == "image"))
}

// Fails while each wanted text is in a block that has at least `least` children. It gives up on a
// tree with two pictures.
fn render(root: Node, wanted: [Node], least: Size) -> Outcome {
  if count_images(root) > 1 { return :stop }
  crashes_if(wanted.all(text => {
    root.slots[0].any(block => block.slots[0].has(text) and block.slots[0].size >= least)
  }))
}

fn main() -> u8 {
  wanted = List.filled_by(12, at => words("p{at * size / 12 + 7}"))

  // Each paragraph that's left should have its text, and then the `extra` children.
  cases: List<(Str, Size, List<Node>)> = [
    ("texts", 1_000_000, []),
    ("second children", 100_000, [words("x")]),
  ]
  exit_code(cases.map(((name, picture_bytes, extra)) => {
    run = timed(name, document(picture_bytes), rules(), Limits { time: 2s }, root => {
      render(root, wanted, 1 + extra.size)
    })

    run.leaves(holding("document", wanted.map(text => holding("paragraph", [text] + extra))))
  }))
}
