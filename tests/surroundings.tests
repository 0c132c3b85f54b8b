import treeshrink {
  Flaw, Kind, Node, Rules, RulesError, Shrunk, Slot, Step, apply, find_flaw, shrink,
}
import ./notation { parse }
import ./support/statements { rules, rules_with }
import ./support/trees { crashes_if, edit_texts, has_node, holding }

fn flaw_text(root: Node, given: Rules) -> Text {
  if find_flaw(root, given) is some(flaw) { "{flaw}" } else { "well formed" }
}

test "a surrounding that no slot opens is refused, wherever it's named" {
  expect rules_with("break", kind => { kind.needs = ["lop"] }) fails :never_opened("lop")
  expect rules_with("break", kind => kind.bans.push("lop")) fails :never_opened("lop")
  expect rules_with("if", kind => kind.slots[0].closes.push("lop")) fails :never_opened("lop")
}

test "rules that contradict themselves about a surrounding are refused" {
  expect rules_with("break", kind => kind.bans.push("loop")) fails :needed_and_banned(
    "loop",
    "break",
  )
  expect rules_with("while", kind => kind.slots[0].closes.push("loop")) fails :opened_and_closed(
    "loop",
    "while",
    "body",
  )
}

test "one slot may close what another opens, and nothing has to need a surrounding" {
  _ = rules_with("while", kind => kind.slots[1].closes.push("loop"))
  _ = rules_with("if", kind => kind.slots[0].opens.push("branch"))
}

test "a refusal of the rules names the surrounding" {
  expect "{RulesError.never_opened("lop")}" == "no slot opens the surrounding lop"
  expect "{RulesError.needed_and_banned("loop", "break")}"
    == "the kind break both needs and bans the surrounding loop"
  expect "{RulesError.opened_and_closed("loop", "while", "body")}"
    == "the slot body of while both opens and closes the surrounding loop"
}

test "a misplaced node is a flaw, and an original that has one is refused untested" {
  (text, expected) = each(
    ("module[break]", "at /0.0, the kind break needs the surrounding loop"),
    ("module[while[def[break]]]", "at /0.0/0.0/0.0, the kind break needs the surrounding loop"),
    (
      "module[def[if[import]] break]",
      "at /0.0/0.0/0.0, the kind import bans the surrounding function",
    ),
    ("module[while[pass | break]]", "at /0.0/1.0, the kind break needs the surrounding loop"),
  )

  expect flaw_text(parse(text), rules()) == expected
  expect shrink(parse(text), rules(), _ => panic("it was tested")) fails :malformed(_)
}

test "the flaw gives the path, the kind, the surrounding and which rule was broken" {
  first = Step { slot: 0, index: 0 }
  expect find_flaw(parse("module[break]"), rules())
    == Flaw { path: [first], reason: :outside_needed("break", "loop") }
  expect find_flaw(parse("module[def[import]]"), rules())
    == Flaw { path: [first, first], reason: :inside_banned("import", "function") }
}

test "the nearest slot that opens or closes a surrounding decides" {
  text = each("module[while[while[pass | break]]]", "module[while[def[while[break return]]]]")
  expect flaw_text(parse(text), rules()) == "well formed"
}

test "a node's own slots don't count, and the root is inside nothing" {
  no_nesting = rules_with("def", kind => kind.bans.push("function"))
  expect flaw_text(parse("module[def[pass]]"), no_nesting) == "well formed"
  expect flaw_text(parse("module[def[def[import]]]"), no_nesting)
    == "at /0.0/0.0, the kind def bans the surrounding function"

  rootless = rules_with("module", kind => {
    kind.needs.push("loop")
    kind.slots[0].opens.push("loop")
  })

  expect flaw_text(parse("module[]"), rootless)
    == "at /, the kind module needs the surrounding loop"
}

test "a broken slot rule comes first, and then a dangling name, wherever they are" {
  var root = parse("module[break pass if[]]")
  root.slots[0][1].uses.push("x")
  expect flaw_text(root, rules()) == "at /0.2, the slot body can't hold 0 children"
  _ = root.slots[0].pop()
  expect flaw_text(root, rules()) == "at /0.1, the name x isn't defined"
}

test "within a node, needs come before bans, each in the order that they were listed" {
  (first, second) = each(("loop", "function"), ("function", "loop"))
  needy = rules_with("call", kind => { kind.needs = [first, second] })
  expect find_flaw(parse("module[call]"), needy)?.reason == :outside_needed("call", first)

  shy = rules_with("call", kind => { kind.bans = [first, second] })
  expect find_flaw(parse("module[def[while[call]]]"), shy)?.reason == :inside_banned("call", first)

  both = rules_with("import", kind => kind.needs.push("loop"))
  expect find_flaw(parse("module[def[import]]"), both)?.reason == :outside_needed("import", "loop")
}

test "the test never sees a misplaced node, and the result has none" {
  shrunk = shrink(parse("module[def[pass while[if[bug break]] return]]"), rules(), root => {
    expect find_flaw(root, rules()) is none
    crashes_if(has_node(root, node => {
      node.kind == "if" and node.slots[0].any(child => child.kind == "break")
    }))
  })

  expect shrunk.tree == parse("module[while[if[break]]]")
}

test "a slot's smallest filler is chosen among those that fit the place" {
  shrunk = shrink(parse("module[def[if[bug]] while[if[bug]] if[bug]]"), rules(), root => {
    has_loose_bug = has_node(root, node => {
      node.kind != "if" and node.slots.any(children => children.has(parse("bug")))
    })

    crashes_if(root.slots[0].map(node => node.kind) is ["def", "while", _] and not has_loose_bug)
  })

  expect shrunk.tree == parse("module[def[return] while[break] pass]")
}

test "what a filler's own slots open counts" {
  (original, wanted) = (parse("module[if[bug bug]]"), parse("module[while[break]]"))
  shrunk = shrink(original, rules(), root => crashes_if(root == original or root == wanted))
  expect shrunk.tree == wanted and edit_texts(shrunk) == [["fill /0.0 with while"]]
}

test "what a filler's own slots close counts" {
  (original, wanted) = (parse("module[while[if[bug bug]]]"), parse("module[while[def[return]]]"))
  shrunk = shrink(original, rules(), root => crashes_if(root == original or root == wanted))
  expect shrunk.tree == wanted and edit_texts(shrunk) == [["fill /0.0/0.0 with def"]]
}

test "a filler with a misplaced node is never tried" {
  original = parse("module[if[bug bug]]")
  shrunk = shrink(original, rules(), root => {
    expect root != parse("module[if[break]]")
    crashes_if(root == original)
  })

  expect shrunk.tree == original and shrunk.reductions.is_empty()
}

test "a filler can have its own kind inside it, if that's the only way to fit" {
  // A dot has to be in a ring, and a ring can only hold a box.
  kinds = [
    Kind { name: "box", slots: [Slot.one("item", ["dot", "ring"])] },
    Kind { name: "ring", slots: [Slot.one("item", ["box"], opens: ["ring"])] },
    Kind { name: "dot", needs: ["ring"] },
  ]

  original = parse("box[ring[box[ring[box[dot]]]]]")
  shrunk = shrink(original, Rules.new(["box"], kinds), _ => :failed("crash"))
  expect shrunk.tree == parse("box[ring[box[dot]]]") and edit_texts(shrunk) == [["fill / with box"]]
}

// Whether a node is of some kind and has exactly two children, of which the first is the bug.
fn starts_pair_with_bug(node: Node, kind: Str) -> Bool {
  node.kind == kind and node.slots[0] is [first, _] and first.text == "bug"
}

test "a node that a hoist misplaces is filled in the same reduction" {
  original = parse("module[while[if[bug break]]]")
  shrunk = shrink(original, rules(), root => {
    crashes_if(has_node(root, node => starts_pair_with_bug(node, "if")))
  })

  expect shrunk.tree == parse("module[if[bug pass]]")
  expect shrunk.reductions.map(step => (step.size_before, step.size_after)) == [(5, 4)]
  expect edit_texts(shrunk) == [["hoist /0.0/0.0 to /0.0", "fill /0.0/0.1 with pass"]]
  expect apply(original, shrunk.reductions[0].edits) == shrunk.tree
}

test "the uses of a name that a misplaced node defined are mended too" {
  items: List<Text> = ["text", "ref", "link", "frame", "box"]
  kinds = [
    Kind { name: "page", slots: [Slot.many("items", items)] },
    Kind { name: "text", filler_text: "t" },
    Kind { name: "ref" },
    Kind { name: "link", slots: [Slot.many("items", items, opens: ["link"])], bans: ["link"] },
    Kind { name: "frame", slots: [Slot.many("items", items, closes: ["link"])] },
    Kind { name: "box", slots: [Slot.many("items", items)] },
  ]

  (bug, t) = (Node { kind: "text", text: "bug" }, Node { kind: "text", text: "t" })
  box = holding("box", [bug, Node { ..holding("link", []), defines: ["x"] }])
  link = holding("link", [holding("frame", [box])])
  original = holding("page", [link, Node { kind: "ref", uses: ["x"] }])
  shrunk = shrink(original, Rules.new(["page"], kinds), root => {
    crashes_if(
      root.slots[0].size == 2 and has_node(root, node => {
        node.kind == "link" and has_node(node, below => starts_pair_with_bug(below, "box"))
      })
    )
  })

  expect shrunk.tree == holding("page", [holding("link", [holding("box", [bug, t])]), t])
  expect shrunk.reductions.map(step => (step.size_before, step.size_after)) == [(7, 6)]
  expect edit_texts(shrunk)
    == [["hoist /0.0/0.0/0.0 to /0.0/0.0", "fill /0.1 with text", "fill /0.0/0.0/0.1 with text"]]
}

// In these rules the only filler is a `break`, since every other node of the trees has a name.
fn bare_rules() -> Rules {
  Rules.new(["if", "while"], statements.kinds().map(kind => Kind { ..kind, filler_text: none }))
}

fn named(take node: Node) -> Node {
  if node.kind != "break" { node.defines.push("name") }
  Node { ..node, slots: node.slots.map(children => children.map(child => named(child))) }
}

test "a misplaced node with no filler is deleted, or else its parent is" {
  original = named(parse("while[if[bug break if[break break]]]"))
  shrunk = shrink(original, bare_rules(), root => crashes_if(root == original or root.kind == "if"))
  expect shrunk.tree == named(parse("if[bug]"))
  expect edit_texts(shrunk) == [["hoist /0.0 to /", "delete /0.2", "delete /0.1"]]
}

test "a hoist is dropped untested if its mending reaches a root with no filler" {
  shrunk = shrink(named(parse("while[if[break]]")), bare_rules(), root => {
    expect root.kind == "while"
    :failed("crash")
  })

  expect shrunk.tree == named(parse("while[break]")) and shrunk.test_count == 2
}

test "a dangling use is mended by a filler that fits its place" {
  var original = parse("module[call while[call bug] call]")
  original.slots[0][0].defines.push("x")
  original.slots[0][1].slots[0][0].uses.push("x")
  original.slots[0][2].uses.push("x")
  wanted = parse("module[while[break bug] pass]")
  shrunk = shrink(original, rules(), root => crashes_if(root == original or root == wanted))
  expect shrunk.tree == wanted
}
