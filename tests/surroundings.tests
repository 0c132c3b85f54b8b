import treeshrink { RulesError }
import ./statements { rules_with }

test "a surrounding that no slot opens is refused, wherever it's named" {
  expect rules_with("break", kind => { kind.needs = ["lop"] }) fails :never_opened("lop")
  expect rules_with("break", kind => kind.bans.push("lop")) fails :never_opened("lop")
  expect rules_with("if", kind => kind.slots[0].closes.push("lop")) fails :never_opened("lop")
}

test "rules that contradict themselves about a surrounding are refused" {
  expect rules_with("break", kind => kind.bans.push("loop")) fails :needed_and_banned(
    "loop",
    "break",
  )
  expect rules_with("while", kind => kind.slots[0].closes.push("loop")) fails :opened_and_closed(
    "loop",
    "while",
    "body",
  )
}

test "one slot may close what another opens, and nothing has to need a surrounding" {
  _ = rules_with("while", kind => kind.slots[1].closes.push("loop"))
  _ = rules_with("if", kind => kind.slots[0].opens.push("branch"))
}

test "a refusal of the rules names the surrounding" {
  expect "{RulesError.never_opened("lop")}" == "no slot opens the surrounding lop"
  expect "{RulesError.needed_and_banned("loop", "break")}"
    == "the kind break both needs and bans the surrounding loop"
  expect "{RulesError.opened_and_closed("loop", "while", "body")}"
    == "the slot body of while both opens and closes the surrounding loop"
}
