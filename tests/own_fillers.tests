import treeshrink { Kind, Node, OwnFiller, Rules, RulesError, Shrunk, Slot, apply, shrink }
import ./notation { parse }
import ./support/assignments {
  Assignments, assign, assigns, blank, defining, module, named, number, pair, terms, using,
}
import ./support/statements
import ./support/trees { crashes_if, has_node, holding }

fn target_with(kind: Str) -> Slot {
  Slot.one("target", terms, filler: OwnFiller { kind, text: "" })
}

test "each way to make a slot can give it a filler" {
  expect Slot.one("slot", terms, filler: blank).filler == blank
  expect Slot.optional("slot", terms, filler: blank).filler == blank
  expect Slot.many("slot", terms, filler: blank).filler == blank
  expect Slot { name: "slot", accepts: terms, min: 2, max: 3 }.filler is none
}

test "an own filler is refused if its slot doesn't accept its kind" {
  // An `assign` also has slots that can't be empty, and there's no kind `nmae`.
  kind = each("module", "assign", "nmae")
  given = Assignments { target: target_with(kind) }
  expect given.rules() fails :filler_not_accepted(kind, "assign", "target")
}

test "an own filler is refused if its kind has a slot that can't be empty" {
  given = Assignments { target: target_with("pair") }
  expect given.rules() fails :filler_needs_children("pair", "assign", "target")

  slots = [Slot.optional("type", terms), Slot.many("indexes", terms, min: 1)]
  indexed = Assignments { name: Kind { name: "name", slots } }
  expect indexed.rules() fails :filler_needs_children("name", "assign", "target")
}

test "a refusal of an own filler names the slot, and the kind that has it" {
  expect "{RulesError.filler_not_accepted("module", "assign", "target")}"
    == "the slot target of assign doesn't accept its own filler's kind, module"
  expect "{RulesError.filler_needs_children("pair", "assign", "target")}"
    == "the slot target of assign has its own filler, but the kind pair needs children"
}

test "every other mistake in the rules is reported before a bad own filler" {
  // Each of these is in the last kind, after the one with the bad filler.
  name = Kind { name: "name" }
  crossed = Slot { name: "items", accepts: terms, min: 3, max: 2 }
  torn = Slot.many("items", terms, opens: ["s"], closes: ["s"])
  opener = Slot.many("items", terms, opens: ["s"])
  (last, expected) = each(
    (Kind { name: "number" }, RulesError.repeated_kind("number")),
    (Kind { ..name, slots: [Slot.many("items", ["laef"])] }, RulesError.unknown_kind("laef")),
    (Kind { ..name, slots: [crossed] }, RulesError.min_above_max("name", "items")),
    (Kind { ..name, needs: ["s"] }, RulesError.never_opened("s")),
    (Kind { ..name, slots: [torn] }, RulesError.opened_and_closed("s", "name", "items")),
    (
      Kind { ..name, slots: [opener], needs: ["s"], bans: ["s"] },
      RulesError.needed_and_banned("s", "name"),
    ),
  )

  given = Assignments { target: target_with(each("module", "pair")), name: last }
  _ = given.rules() catch e {
    expect e == expected
    return
  }

  panic("the rules weren't refused")
}

// A module of one assignment.
fn only(target: Node, value: Node) -> Node { module([assign(target, value)]) }
fn one_two() -> Node { pair(number(1), number(2)) }

fn has_text(root: Node, text: Str) -> Bool { has_node(root, node => node.text == text) }
fn assigns_seven(root: Node) -> Bool { assigns(root, number(7)) }

fn needs_both_or_neither(root: Node) -> Bool {
  assigns_seven(root) and has_text(root, "1") == has_text(root, "2")
}

// A search's result, and each tree that its test saw.
data Search { shrunk: Shrunk, shown: List<Node> }

// Shrinks a tree, and checks that the reductions replay.
fn Assignments.search(self, original: Node, fails_on: fn(Node) -> Bool) -> Search {
  var shown = List<Node>()
  shrunk = shrink(original, @rules(), root => {
    shown.push(root)
    crashes_if(fails_on(root))
  })

  expect apply(original, shrunk.reductions.flat_map(step => step.edits)) == shrunk.tree
  Search { shrunk, shown }
}

fn steps(shrunk: Shrunk) -> List<Text> {
  shrunk.reductions.map(step => {
    "{step.size_before} -> {step.size_after}: {step.edits.map(change => "{change}").join(", ")}"
  })
}

test "a slot's own filler is its first choice, whatever the order of its kinds" {
  var given = Assignments {}
  if each(false, true) { given.target.accepts.reverse() }
  if each(false, true) { given.name.filler_text = "n" }
  found = given.search(only(one_two(), number(7)), needs_both_or_neither)
  expect found.shrunk.tree == only(named("_"), number(7))
  expect steps(found.shrunk) == ["6 -> 4: fill /0.0/0.0 with name"]
}

test "without its own filler, a slot takes the usual one" {
  given = Assignments { target: Slot.one("target", terms) }
  found = given.search(only(one_two(), number(7)), needs_both_or_neither)
  expect found.shrunk.tree == only(number(0), number(7))
}

test "if an own filler loses the failure, the slot's smallest is tried next" {
  found = Assignments {}.search(only(one_two(), number(7)), root => {
    needs_both_or_neither(root) and not has_text(root, "_")
  })

  expect found.shrunk.tree == only(number(0), number(7))
  at = found.shown.find(only(named("_"), number(7))) else panic("the own filler wasn't tried")
  expect found.shown[at + 1] == found.shrunk.tree
}

test "the usual filler of the own filler's kind is still tried" {
  given = Assignments { name: Kind { name: "name", filler_text: "n" } }
  found = given.search(only(one_two(), number(7)), root => {
    needs_both_or_neither(root) and not has_text(root, "_") and not has_text(root, "0")
  })

  expect found.shrunk.tree == only(named("n"), number(7))
}

test "an own filler isn't put in another slot" {
  (original, wanted) = (only(number(1), pair(number(2), number(3))), only(number(1), named("_")))
  found = Assignments {}.search(original, root => root == original or root == wanted)
  expect found.shrunk.tree == original and not found.shown.has(wanted)
}

test "an own filler lends its text to no other, even once it's in the tree" {
  original = only(one_two(), pair(number(3), number(4)))
  found = Assignments {}.search(original, root => {
    root.slots[0] is [one] and (one.slots[1][0].kind == "name" or one.slots[1][0].size() == 3)
  })

  expect found.shrunk.tree == only(named("_"), pair(number(3), number(4)))
}

test "two slots can have their own fillers of the same kind" {
  value = Slot.one("value", terms, filler: OwnFiller { kind: "name", text: "None" })
  original = module([Node { ..assign(one_two(), one_two()), text: "bug" }])
  found = Assignments { value }.search(original, root => has_text(root, "bug"))
  expect found.shrunk.tree == module([Node { ..assign(named("_"), named("None")), text: "bug" }])
}

test "an own filler doesn't replace a leaf" {
  original = only(number(1), number(7))
  found = Assignments {}.search(original, assigns_seven)
  expect found.shrunk.tree == original and found.shrunk.reductions.is_empty()
}

test "an own filler has each of its kind's slots, with nothing in them" {
  slots = [Slot.optional("type", terms), Slot.many("indexes", terms, filler: blank)]
  given = Assignments { name: Kind { name: "name", slots } }
  found = given.search(only(one_two(), number(7)), needs_both_or_neither)
  expect found.shrunk.tree == only(Node { ..named("_"), slots: [[], []] }, number(7))
}

// Rules in which a name has to be in a target, or else can't be.
fn storing(is_needed: Bool) -> Assignments {
  var given = Assignments { target: Slot.one("target", terms, opens: ["store"], filler: blank) }
  if is_needed { given.name.needs.push("store") } else { given.name.bans.push("store") }
  given
}

test "an own filler is only used where it fits, and what its slot opens counts" {
  (fits, expected) = each((true, named("_")), (false, number(0)))
  found = storing(fits).search(only(one_two(), number(7)), needs_both_or_neither)
  expect found.shrunk.tree == only(expected, number(7))
  expect found.shown.any(root => has_text(root, "_")) == fits
}

// `x = 1` and then `x = 7`, where the second `x` is a use of the first.
fn reassigned() -> Node {
  module([assign(defining("x"), number(1)), assign(using("x"), number(7))])
}

test "a dangling use is mended with its slot's own filler" {
  found = Assignments {}.search(reassigned(), assigns_seven)
  expect found.shrunk.tree == only(named("_"), number(7))
  expect steps(found.shrunk) == ["7 -> 4: delete /0.0, fill /0.0/0.0 with name"]
}

test "mending has one try, even if the own filler loses the failure" {
  found =
    Assignments {}.search(reassigned(), root => assigns_seven(root) and not has_text(root, "_"))
  expect found.shrunk.tree == reassigned()
}

test "mending takes the slot's smallest filler where its own doesn't fit" {
  use = Node { ..number(2), uses: ["x"] }
  original = module([assign(number(1), defining("x")), assign(use, number(7))])
  found = storing(false).search(original, assigns_seven)
  expect found.shrunk.tree == only(number(0), number(7))
  expect steps(found.shrunk) == ["7 -> 4: delete /0.0, fill /0.0/0.0 with number"]
}

test "a node that a hoist misplaces is mended with its slot's own filler" {
  given = statements.rules_with("if", kind => {
    kind.slots[0].filler = OwnFiller { kind: "call", text: "skip" }
  })

  original = parse("module[while[if[bug break]]]")
  var wanted = parse("module[if[bug call]]")
  wanted.slots[0][0].slots[0][1].text = "skip"
  shrunk = shrink(original, given, root => crashes_if(root == original or root == wanted))
  expect shrunk.tree == wanted and shrunk.reductions.size == 1
}

test "a larger filler takes a slot's own, even if the slot has no other" {
  var given = Assignments {}
  if each(false, true) { given.target.accepts = ["name"] }
  (original, wanted) =
    (only(defining("x"), pair(number(3), number(4))), only(named("_"), number(0)))
  found = given.search(original, root => root == original or root == wanted)
  expect found.shrunk.tree == wanted
  expect steps(found.shrunk) == ["6 -> 4: fill /0.0 with assign"]
}

test "a larger filler has an own filler for each child that a slot requires, and no more" {
  least = each(0, 1, 2)
  given = Assignments { target: Slot.many("target", terms, min: least, filler: blank) }
  original = module([Node { kind: "assign", slots: [[one_two(), one_two()], [number(7)]] }])
  wanted = module([Node { kind: "assign", slots: [List.filled(least, named("_")), [number(0)]] }])
  found = given.search(original, root => root == original or root == wanted)
  expect found.shrunk.tree == wanted
}

test "a larger filler only takes an own filler that fits there" {
  (fits, target) = each((true, named("_")), (false, number(0)))
  (original, wanted) = (only(number(1), one_two()), only(target, number(0)))
  found = storing(fits).search(original, root => root == original or root == wanted)
  expect found.shrunk.tree == wanted
}

test "a hoist can move an own filler to another slot, once it's in the tree" {
  inner: List<Text> = ["name", "wrap"]
  kinds = [
    Kind { name: "box", slots: [Slot.one("item", inner)] },
    Kind { name: "wrap", slots: [Slot.one("item", inner, filler: blank)] },
    Kind { name: "name" },
  ]

  original = holding("box", [holding("wrap", [holding("wrap", [defining("x")])])])
  shrunk = shrink(original, Rules.new(["box"], kinds), root => {
    crashes_if(root == original or has_text(root, "_"))
  })

  expect shrunk.tree == holding("box", [named("_")])
  expect steps(shrunk) == ["4 -> 3: fill / with box", "3 -> 2: hoist /0.0/0.0 to /0.0"]
}
