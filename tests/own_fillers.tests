import treeshrink { Kind, OwnFiller, Rules, RulesError, Slot }

const terms: List<Text> = ["number", "name", "pair"]
const blank = OwnFiller { kind: "name", text: "_" }

// A language of assignments, whose `target` has its own filler.
data Assignments {
  target: Slot = Slot.one("target", terms, filler: blank),
  value: Slot = Slot.one("value", terms),
  name: Kind = Kind { name: "name" },
}

fn Assignments.rules(self) -> Rules {
  pair_slots = [Slot.one("left", terms), Slot.one("right", terms)]
  Rules.new(
    ["module"],
    [
      Kind { name: "module", slots: [Slot.many("body", ["assign"])], filler_text: "" },
      Kind { name: "assign", slots: [@target, @value], filler_text: "" },
      Kind { name: "pair", slots: pair_slots, filler_text: "" },
      Kind { name: "number", filler_text: "0" },
      @name,
    ],
  )
}

fn target_with(kind: Str) -> Slot {
  Slot.one("target", terms, filler: OwnFiller { kind, text: "" })
}

test "each way to make a slot can give it a filler" {
  expect Slot.one("slot", terms, filler: blank).filler == blank
  expect Slot.optional("slot", terms, filler: blank).filler == blank
  expect Slot.many("slot", terms, filler: blank).filler == blank
  expect Slot { name: "slot", accepts: terms, min: 2, max: 3 }.filler is none
}

test "an own filler is refused if its slot doesn't accept its kind" {
  // An `assign` also has slots that can't be empty, and there's no kind `nmae`.
  kind = each("module", "assign", "nmae")
  given = Assignments { target: target_with(kind) }
  expect given.rules() fails :filler_not_accepted(kind, "assign", "target")
}

test "an own filler is refused if its kind has a slot that can't be empty" {
  given = Assignments { target: target_with("pair") }
  expect given.rules() fails :filler_needs_children("pair", "assign", "target")

  slots = [Slot.optional("type", terms), Slot.many("indexes", terms, min: 1)]
  indexed = Assignments { name: Kind { name: "name", slots } }
  expect indexed.rules() fails :filler_needs_children("name", "assign", "target")
}

test "a refusal of an own filler names the slot, and the kind that has it" {
  expect "{RulesError.filler_not_accepted("module", "assign", "target")}"
    == "the slot target of assign doesn't accept its own filler's kind, module"
  expect "{RulesError.filler_needs_children("pair", "assign", "target")}"
    == "the slot target of assign has its own filler, but the kind pair needs children"
}

test "every other mistake in the rules is reported before a bad own filler" {
  // Each of these is in the last kind, after the one with the bad filler.
  name = Kind { name: "name" }
  crossed = Slot { name: "items", accepts: terms, min: 3, max: 2 }
  torn = Slot.many("items", terms, opens: ["s"], closes: ["s"])
  opener = Slot.many("items", terms, opens: ["s"])
  (last, expected) = each(
    (Kind { name: "number" }, RulesError.repeated_kind("number")),
    (Kind { ..name, slots: [Slot.many("items", ["laef"])] }, RulesError.unknown_kind("laef")),
    (Kind { ..name, slots: [crossed] }, RulesError.min_above_max("name", "items")),
    (Kind { ..name, needs: ["s"] }, RulesError.never_opened("s")),
    (Kind { ..name, slots: [torn] }, RulesError.opened_and_closed("s", "name", "items")),
    (
      Kind { ..name, slots: [opener], needs: ["s"], bans: ["s"] },
      RulesError.needed_and_banned("s", "name"),
    ),
  )

  given = Assignments { target: target_with(each("module", "pair")), name: last }
  _ = given.rules() catch e {
    expect e == expected
    return
  }

  panic("the rules weren't refused")
}
