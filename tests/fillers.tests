import treeshrink { Kind, Node, Outcome, Rules, Slot, shrink }
import ./language { add, crashes_on, define, negate, number, print, program, rules, say }
import ./language { variable, when }
import ./notation { parse }
import ./support/trees { crashes_if, has_node }

fn crashes_on_kind(root: Node, kind: Str) -> Outcome {
  crashes_if(has_node(root, node => node.kind == kind))
}

test "a required part that doesn't matter gives way to a filler" {
  original = program([when(add(number(1), number(2)), [print(negate(number(3)))])])
  shrunk = shrink(original, rules(), root => crashes_on_kind(root, "if"))

  // The shortest statement is a print of the number kind's own filler.
  expect shrunk.tree == program([when(number(0), [say(0)])])
}

test "a kind with no filler text borrows the shortest from a node that has no names" {
  borrowing =
    Rules.new(["program"], language.kinds().map(kind => Kind { ..kind, filler_text: none }))
  named = Node { kind: "number", text: "1", defines: ["one"] }
  original = program([say(777), say(42), print(named), when(negate(number(555)), [say(666)])])
  shrunk = shrink(original, borrowing, root => crashes_on_kind(root, "if"))
  expect shrunk.tree == program([when(number(42), [say(666)])])
}

test "each kind's filler is tried, and not just the smallest" {
  original = program([print(add(add(number(1), number(2)), negate(add(number(3), number(4)))))])
  wanted = program([print(negate(number(0)))])
  shrunk = shrink(original, rules(), root => crashes_if(root == original or root == wanted))
  expect shrunk.tree == wanted
}

test "a filler that's no smaller than the part that it would replace isn't used" {
  expect shrink(program([say(7)]), rules(), root => crashes_on_kind(root, "number")).tree
    == program([say(7)])
}

test "a filler has as many children as its slots require, unless that's endless or huge" {
  kinds = [
    Kind { name: "leaf" },
    Kind { name: "list", slots: [Slot.many("items", ["list", "leaf"], min: 2)] },
    Kind { name: "endless", slots: [Slot.one("next", ["endless"])], filler_text: "" },
    Kind { name: "huge", slots: [Slot.many("items", ["list"], min: 1 << 56)], filler_text: "" },
  ]

  named = Node { kind: "leaf", defines: ["a"] }
  leaf = Node { kind: "leaf" }
  original = Node { kind: "list", slots: [[named, named, leaf]] }
  shrunk = shrink(original, Rules.new(["endless", "huge", "list"], kinds), _ => :failed("crash"))
  expect shrunk.tree == Node { kind: "list", slots: [[leaf, leaf]] }
}

test "inside a filler too, a tie goes to the kind that the slot lists first" {
  kinds = [
    Kind { name: "box", slots: [Slot.one("item", ["first", "second", "box"])], filler_text: "" },
    Kind { name: "first", filler_text: "" },
    Kind { name: "second", filler_text: "" },
  ]

  // The kind that's listed second is the only one that the original has.
  inner = Node { kind: "box", slots: [[Node { kind: "second" }]] }
  original = Node { kind: "box", defines: ["a"], slots: [[Node { ..inner, defines: ["b"] }]] }
  shrunk = shrink(original, Rules.new(["box"], kinds), _ => :failed("crash"))
  expect shrunk.tree == Node { kind: "box", slots: [[Node { kind: "first" }]] }
}

test "a tie goes the same way deep inside a filler, in a surrounding that the filler opens" {
  kinds = [
    Kind { name: "second" },
    Kind { name: "box", slots: [Slot.one("item", ["first", "second", "box"])] },
    Kind { name: "first", filler_text: "", needs: ["ring"] },
    Kind { name: "ring", slots: [Slot.one("box", ["box"], opens: ["ring"])] },
  ]

  original = parse("ring[box[box[second]]]")
  shrunk = shrink(original, Rules.new(["ring"], kinds), _ => :failed("crash"))
  expect shrunk.tree == parse("ring[box[first]]")
}

fn row_rules(image_text: Text?) -> Rules {
  cells = Slot { name: "cells", accepts: ["image", "group"], min: 2, max: 2 }
  Rules.new(
    ["row"],
    [
      Kind { name: "row", slots: [cells] },
      Kind { name: "group", slots: [Slot.one("mark", ["mark"])] },
      Kind { name: "image", filler_text: image_text },
      Kind { name: "mark" },
    ],
  )
}

test "a text of more than 100 bytes isn't borrowed, but it can be given" {
  (text, is_given, is_copied) = each(
    ("x".repeat(100), false, true),
    ("x".repeat(101), false, false),
    ("é".repeat(51), false, false),
    ("x".repeat(101), true, true),
  )

  image = Node { kind: "image", text }
  original = Node { kind: "row", slots: [[image, parse("group[mark]")]] }
  shrunk = shrink(original, row_rules(if is_given { text } else { none }), _ => :failed("crash"))
  expect shrunk.tree
    == if is_copied { Node { kind: "row", slots: [[image, image]] } } else { original }
}
