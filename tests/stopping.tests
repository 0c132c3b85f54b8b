// Ending the search with a stop check.
import treeshrink { Kind, Node, Outcome, Rules, Shrunk, Slot, shrink }

fn term_rules() -> Rules {
  terms: List<Text> = ["number", "binary"]
  Rules.new(terms, [
    Kind { name: "number", filler_text: "1" },
    Kind { name: "binary", slots: [Slot.one("left", terms), Slot.one("right", terms)] },
  ])
}

fn number(text: Str) -> Node { Node { kind: "number", text } }
fn binary(text: Str, a: Node, b: Node) -> Node { Node { kind: "binary", text, slots: [[a], [b]] } }

fn evaluate(node: Node) -> Outcome {
  if node.text == "/" and node.slots[1][0].text == "0" { return :failed("division by zero") }
  for children in node.slots {
    if evaluate(children[0]) is :failed(how) { return :failed(how) }
  }

  :passed
}

test "a check that always says yes leaves the original, once that has been tested" {
  product = binary("*", number("2"), number("3"))
  original = binary("+", number("7"), binary("/", product, number("0")))
  expect shrink(original, term_rules(), evaluate, should_stop: () => true)
    == Shrunk { tree: original, failure: "division by zero", test_count: 1, was_stopped: true }
}

test "a bad original is refused, whatever the check would say" {
  expect shrink(number("7"), term_rules(), evaluate, should_stop: () => true) fails :original_passes
  expect shrink(
    Node { kind: "binary" },
    term_rules(),
    evaluate,
    should_stop: () => true,
  ) fails :malformed(_)
}
