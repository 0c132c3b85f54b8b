// Ending the search with a stop check.
import treeshrink { Kind, Node, Outcome, Rules, Shrunk, Slot, shrink }

fn term_rules() -> Rules {
  terms: List<Text> = ["number", "binary"]
  Rules.new(terms, [
    Kind { name: "number", filler_text: "1" },
    Kind { name: "binary", slots: [Slot.one("left", terms), Slot.one("right", terms)] },
  ])
}

fn number(text: Str) -> Node { Node { kind: "number", text } }
fn binary(text: Str, a: Node, b: Node) -> Node { Node { kind: "binary", text, slots: [[a], [b]] } }

fn evaluate(node: Node) -> Outcome {
  if node.text == "/" and node.slots[1][0].text == "0" { return :failed("division by zero") }
  for children in node.slots {
    if evaluate(children[0]) is :failed(how) { return :failed(how) }
  }

  :passed
}

test "a check that always says yes leaves the original, once that has been tested" {
  product = binary("*", number("2"), number("3"))
  original = binary("+", number("7"), binary("/", product, number("0")))
  expect shrink(original, term_rules(), evaluate, should_stop: () => true)
    == Shrunk { tree: original, failure: "division by zero", test_count: 1, was_stopped: true }
}

test "a bad original is refused, whatever the check would say" {
  expect shrink(number("7"), term_rules(), evaluate, should_stop: () => true) fails :original_passes
  expect shrink(
    Node { kind: "binary" },
    term_rules(),
    evaluate,
    should_stop: () => true,
  ) fails :malformed(_)
}

// Each kind opens a surrounding of its own, so there are 2^count combinations of them.
fn nesting_rules(count: Size) -> Rules {
  names: List<Text> = List.filled_by(count, at => "k{at}") + ["number"]
  holders = List.filled_by(count, at => {
    Kind { name: names[at], slots: [Slot.one("child", names, opens: ["s{at}"])], filler_text: "" }
  })

  Rules.new(names, holders + [Kind { name: "number" }])
}

test "a yes while fillers are worked out leaves the original, and nothing is called again" {
  original = Node { kind: "k0", slots: [[number("7")]] }
  yes_at = each(1..=12)
  var asked = 0, tested = 0
  shrunk = shrink(
    original,
    nesting_rules(8),
    _ => {
      tested += 1
      :failed("crash")
    },
    should_stop: () => {
      asked += 1
      asked == yes_at
    },
  )

  expect shrunk == Shrunk { tree: original, failure: "crash", test_count: 1, was_stopped: true }
  expect asked == yes_at and tested == 1
}
