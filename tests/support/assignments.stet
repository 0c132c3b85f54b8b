// A language of assignments, for the tests of own fillers.
import treeshrink { Kind, Node, OwnFiller, Rules, Slot }
import ./trees { holding }

pub const terms: List<Text> = ["number", "name", "pair"]
pub const blank = OwnFiller { kind: "name", text: "_" }

// The parts of the rules that tests vary. By default, only `target` has its own filler.
pub data Assignments {
  target: Slot = Slot.one("target", terms, filler: blank),
  value: Slot = Slot.one("value", terms),
  name: Kind = Kind { name: "name" },
}

pub fn Assignments.rules(self) -> Rules {
  pair_slots = [Slot.one("left", terms), Slot.one("right", terms)]
  Rules.new(
    ["module"],
    [
      Kind { name: "module", slots: [Slot.many("body", ["assign"])], filler_text: "" },
      Kind { name: "assign", slots: [@target, @value], filler_text: "" },
      Kind { name: "pair", slots: pair_slots, filler_text: "" },
      Kind { name: "number", filler_text: "0" },
      @name,
    ],
  )
}

pub fn module(take body: List<Node>) -> Node { holding("module", body) }
pub fn number(n: Int) -> Node { Node { kind: "number", text: "{n}" } }
pub fn named(text: Str) -> Node { Node { kind: "name", text } }
pub fn defining(name: Str) -> Node { Node { ..named(name), defines: [name] } }
pub fn using(name: Str) -> Node { Node { ..named(name), uses: [name] } }

pub fn assign(take target: Node, take value: Node) -> Node {
  Node { kind: "assign", slots: [[target], [value]] }
}

pub fn pair(take left: Node, take right: Node) -> Node {
  Node { kind: "pair", slots: [[left], [right]] }
}

// Whether a module assigns a value to anything.
pub fn assigns(root: Node, value: Node) -> Bool {
  root.slots[0].any(each => each.slots[1] is [only] and only == value)
}
