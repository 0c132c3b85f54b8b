// A language of stack code, whose pushes and pops can only go in runs that are balanced.
import random { Rng }
import treeshrink { Kind, Node, Outcome, Rules, Slot }
import ./trees { crashes_if, holding }

pub fn block_rules(least: Size = 0) -> Rules {
  Rules.new(
    ["block"],
    [
      Kind { name: "block", slots: [Slot.many("code", ["instruction"], min: least)] },
      Kind { name: "instruction" },
    ],
  )
}

// A block with an instruction for each word.
pub fn block(code: Str) -> Node {
  holding("block", code.words().map(text => Node { kind: "instruction", text }))
}

pub fn code_of(root: Node) -> Text { root.slots[0].map(each => each.text).join(" ") }

// Crashes on balanced code that has two bugs.
pub fn run_code(root: Node) -> Outcome {
  var depth = 0
  for instruction in root.slots[0] {
    depth += Int(instruction.text == "push") - Int(instruction.text == "pop")
    if depth < 0 { break }
  }

  if depth != 0 { return :failed("unbalanced") }
  crashes_if(root.slots[0].count(each => each.text == "bug") == 2)
}

// Draws three balanced stretches of an even `length`, with a bug between each and the next.
pub fn code_with_two_bugs(edit rng: Rng, length: Size) -> Text {
  List.filled_by(3, _ => balanced_code(edit rng, length)).join("bug ")
}

fn balanced_code(edit rng: Rng, length: Size) -> Text {
  var code = "", depth = 0
  for done in 0..length {
    pushes = depth == 0 or (depth < length - done and rng.below(2) == 0)
    code.add(if pushes { "push " } else { "pop " })
    depth += if pushes { 1 } else { -1 }
  }

  code
}
