// A language of statements, for the tests of surroundings.
import treeshrink { Kind, Rules, Slot }

pub const names: List<Text> = ["break", "return", "pass", "import", "call", "if", "while", "def"]

// `statements` has the kinds that each slot accepts.
pub fn kinds(statements: [Text] = names) -> List<Kind> {
  loop_body = Slot.many("body", statements, min: 1, opens: ["loop"])
  function_body = Slot.many("body", statements, min: 1, opens: ["function"], closes: ["loop"])
  [
    Kind { name: "module", slots: [Slot.many("body", statements)] },
    Kind { name: "break", needs: ["loop"] },
    Kind { name: "return", needs: ["function"] },
    Kind { name: "pass" },
    Kind { name: "import", bans: ["function"] },
    Kind { name: "call" },
    Kind { name: "if", slots: [Slot.many("body", statements, min: 1)] },
    Kind { name: "while", slots: [loop_body, Slot.many("else", statements)] },
    Kind { name: "def", slots: [function_body] },
  ].map(kind => Kind { ..kind, filler_text: "" })
}

pub fn rules() -> Rules {
  Rules.new(["module"], kinds()) catch e { panic("{e}") }
}

// Returns those rules, after a change to one kind.
pub fn rules_with(name: Str, change: fn(edit Kind)) -> Rules {
  var changed = kinds()
  for edit kind in changed {
    if kind.name == name { change(edit kind) }
  }

  Rules.new(["module"], changed)
}
