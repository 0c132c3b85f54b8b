// Shrinks a 5,000-node document that crashes a renderer.
//
// The renderer here is a stand-in. It has one bug with a link in a table that's inside another
// table, and a second with an empty table, which the shrinking must not slip into.
import random { Rng }
import treeshrink { Kind, Node, Outcome, Rules, Slot }

const blocks: List<Text> = ["paragraph", "section", "table"]

fn document_rules() -> Rules {
  Rules.new(
    ["document"],
    [
      Kind { name: "document", slots: [Slot.many("body", blocks)] },
      Kind { name: "section", slots: [Slot.one("title", ["text"]), Slot.many("body", blocks)] },
      Kind { name: "table", slots: [Slot.many("rows", ["row"])] },
      Kind { name: "row", slots: [Slot.many("cells", blocks, min: 1)] },
      Kind { name: "paragraph", slots: [Slot.many("content", ["text", "link"])] },
      Kind { name: "link", slots: [Slot.one("label", ["text"])] },
      Kind { name: "text", filler_text: "x" },
    ],
  )
}

// Returns the first crash, if there is one. `tables` counts the tables around the node.
fn render(node: Node, tables: Int = 0) -> Outcome {
  is_table = node.kind == "table"
  if is_table and node.slots[0].is_empty() { return :failed("division by zero") }
  if node.kind == "link" and tables >= 2 { return :failed("link box has no page") }
  for children in node.slots {
    for child in children {
      if render(child, tables + Int(is_table)) is :failed(how) { return :failed(how) }
    }
  }

  :passed
}

fn text(words: Str) -> Node { Node { kind: "text", text: words } }

fn table_of(cells: [Node]) -> Node {
  Node { kind: "table", slots: [cells.map(cell => Node { kind: "row", slots: [[cell]] })] }
}

// Each section defines an id, and each link uses one.
fn paragraph(edit rng: Rng, section_count: Size) -> Node {
  link = Node { kind: "link", uses: ["s{rng.below(section_count)}"], slots: [[text("see also")]] }
  Node { kind: "paragraph", slots: [[text("Some words."), link]] }
}

fn bug_report() -> Node {
  section_count = 132
  var rng = random.new(1), sections = List<Node>()
  for at in 0..section_count {
    var body = List.filled_by(5, _ => paragraph(edit rng, section_count))
    body.push(table_of(List.filled_by(3, _ => paragraph(edit rng, section_count))))
    if at == 70 { body.insert(2, table_of([body[0], body[5]])) }
    sections.push(Node { kind: "section", defines: ["s{at}"], slots: [[text("Part {at}")], body] })
  }

  Node { kind: "document", slots: [sections] }
}

fn print_tree(node: Node, depth: Size = 0) {
  var words = [node.kind] + node.defines.map(id => "id={id}") + node.uses.map(id => "to={id}")
  if not node.text.is_empty() { words.push("'{node.text}'") }
  Console.print("  ".repeat(depth) + words.join(" "))
  for children in node.slots {
    for child in children { print_tree(child, depth + 1) }
  }
}

fn main() {
  shrunk = treeshrink.shrink(bug_report(), document_rules(), document => render(document))
  for step in shrunk.reductions {
    repairs = step.edits.size - 1
    note = if repairs > 0 { ", and mend {repairs.with_noun("use", "uses")}" } else { "" }
    Console.print("{step.size_before} -> {step.size_after}: {step.edits[0]}{note}")
  }

  Console.print("\nAfter {shrunk.test_count} tests, this still fails with '{shrunk.failure}':")
  print_tree(shrunk.tree)
}
