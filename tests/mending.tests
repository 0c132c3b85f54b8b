import treeshrink { Kind, Node, Rules, Slot, shrink }
import ./language { add, crashes_on, define, function, number, print, program, rules, variable }
import ./support/trees { crashes_if, edit_texts, has_node }

test "a definition goes in the same step as a use that can't go alone" {
  original = program([define("x", number(1)), print(add(variable("x"), number(7)))])
  shrunk = shrink(original, rules(), root => {
    if has_node(root, node => node.kind == "add") { crashes_on(root, [7]) } else { :passed }
  })

  expect shrunk.tree == program([print(add(number(0), number(7)))])
  expect edit_texts(shrunk) == [["delete /0.0", "fill /0.0/0.0/0.0 with number"]]
}

test "hoisting a use out of its scope mends it, though the name is defined elsewhere" {
  body = [print(add(variable("x"), number(7)))]
  original = program([function("f", ["x"], body), function("g", ["x"], [])])
  var shown = List<Node>()
  shrunk = shrink(original, rules(), root => {
    shown.push(root)
    crashes_on(root, [7])
  })

  expect shrunk.tree == program([print(number(7))])
  expect not shown.any(root => root.slots[0].has(body[0]))
}

// In these rules nothing has a filler, since every node has a name.
fn link_rules() -> Rules {
  Rules.new(
    ["page"],
    [
      Kind { name: "page", slots: [Slot.many("items", ["link", "group"])] },
      Kind { name: "group", slots: [Slot.many("links", ["link"], min: 1)] },
      Kind { name: "link" },
    ],
  )
}

fn link(name: Str, to: [Text]) -> Node { Node { kind: "link", defines: [name], uses: copy to } }
fn page(items: [Node]) -> Node { Node { kind: "page", defines: ["top"], slots: [copy items] } }

test "a cycle of definitions goes in one step" {
  kept = [link("x", []), link("y", [])]
  original = page([link("a", ["c"]), kept[0], link("b", ["a"]), kept[1], link("c", ["b"])])
  shrunk = shrink(original, link_rules(), root => {
    crashes_if(kept.all(node => root.slots[0].has(node)))
  })

  expect shrunk.tree == page(kept) and shrunk.reductions.size == 1
}

test "when a slot would be left too empty, its owner goes instead" {
  group = Node { kind: "group", defines: ["g"], slots: [[link("b", ["a"]), link("c", ["a"])]] }
  original = page([link("a", []), link("x", []), group])
  wanted = page([link("x", [])])
  shrunk = shrink(original, link_rules(), root => crashes_if(root == original or root == wanted))
  expect edit_texts(shrunk) == [["delete /0.0", "delete /0.1"]]
}

test "a definition that the root uses is kept" {
  original = Node { ..page([link("a", []), link("b", [])]), uses: ["b"] }
  shrunk = shrink(original, link_rules(), _ => :failed("crash"))
  expect shrunk.tree.slots == [[link("b", [])]]
}

test "a filler is compared with a node as it was before any mending" {
  kinds = [
    Kind { name: "page", slots: [Slot.many("items", ["link", "group", "list", "box"])] },
    Kind { name: "link" },
    Kind { name: "group", slots: [Slot.many("links", ["link"], min: 1)] },
    Kind { name: "list", slots: [Slot.many("links", ["link"])] },
    Kind { name: "box", slots: [Slot.many("dots", ["dot"], min: 2)], filler_text: "" },
    Kind { name: "dot", filler_text: "" },
  ]

  // Without a, the group goes, and then so does the list. That's only as large as a box while it
  // still has its links.
  group = Node { kind: "group", defines: ["g"], slots: [[link("b", ["a"])]] }
  list = Node { kind: "list", uses: ["g"], slots: [[link("c", ["a"]), link("d", ["a"])]] }
  original = page([link("a", []), link("x", []), group, list])
  box = Node { kind: "box", slots: [[Node { kind: "dot" }, Node { kind: "dot" }]] }
  wanted = page([link("x", []), box])
  shrunk = shrink(
    original,
    Rules.new(["page"], kinds),
    root => crashes_if(root == original or root == wanted),
  )
  expect edit_texts(shrunk) == [["delete /0.0", "fill /0.2 with box", "delete /0.1"]]
}
