import treeshrink { Kind, Node, Rules, Slot, find_flaw }
import ./language { add, define, function, number, print, program, variable, when }

fn flaw_text(root: Node) -> Text {
  if find_flaw(root, language.rules()) is some(flaw) { "{flaw}" } else { "well formed" }
}

test "rules with a mistake in them are refused" {
  leaf = Kind { name: "leaf" }
  expect Rules.new(["leaf"], [leaf, leaf]) fails :repeated_kind("leaf")
  expect Rules.new(["laef"], [leaf]) fails :unknown_kind("laef")

  misspelled = Kind { name: "list", slots: [Slot.many("items", ["laef"])] }
  expect Rules.new(["list"], [leaf, misspelled]) fails :unknown_kind("laef")

  crossed = Kind {
    name: "list",
    slots: [Slot { name: "items", accepts: ["leaf"], min: 3, max: 2 }],
  }

  expect Rules.new(["list"], [leaf, crossed]) fails :min_above_max("list", "items")
}

test "a tree that obeys the slot rules has no flaw" {
  root = program([when(number(1), [print(add(number(2), number(3)))]), function("f", [], [])])
  expect flaw_text(root) == "well formed"
  expect root.size() == 8
}

test "a slot takes only the kinds that it accepts" {
  expect flaw_text(number(1)) == "at /, the slot root doesn't accept the kind number"
  expect flaw_text(program([print(number(1)), print(add(number(2), Node { kind: "new" }))]))
    == "at /0.1/0.0/1.0, the slot right doesn't accept the kind new"
}

test "a node has each of its kind's slots, with neither too few children nor too many" {
  expect flaw_text(Node { kind: "program" })
    == "at /, the kind program has 1 slot, but this node has 0"
  expect flaw_text(program([when(number(1), [])])) == "at /0.0, the slot then can't hold 0 children"
  expect flaw_text(program([function("f", ["a", "b"], [])]))
    == "at /0.0, the slot parameter can't hold 2 children"
}

test "a name that nothing defines is reported where it's used" {
  root = program([define("x", number(1)), print(add(variable("x"), variable("y")))])
  expect flaw_text(root) == "at /0.1/0.0/1.0, the name y isn't defined"
}

test "a function can be used before it's defined, and inside itself" {
  use = print(variable("f"))
  expect flaw_text(program([use, function("f", [], [use]), use])) == "well formed"
}

test "a variable can only be used after its definition has ended" {
  use = print(variable("x"))
  definition = define("x", number(1))
  expect flaw_text(program([definition, when(variable("x"), [use])])) == "well formed"
  expect flaw_text(program([use, definition])) == "at /0.0/0.0, the name x isn't defined"
  expect flaw_text(program([define("x", variable("x"))])) == "at /0.0/0.0, the name x isn't defined"
  expect flaw_text(program([when(variable("x"), [definition])]))
    == "at /0.0/0.0, the name x isn't defined"
}

test "a name can't be used outside its scope" {
  use = print(variable("x"))
  expect flaw_text(program([function("f", ["x"], [use])])) == "well formed"
  expect flaw_text(program([function("f", ["x"], []), use]))
    == "at /0.1/0.0, the name x isn't defined"
  expect flaw_text(program([when(number(1), [define("x", number(2))]), use]))
    == "at /0.1/0.0, the name x isn't defined"
}
