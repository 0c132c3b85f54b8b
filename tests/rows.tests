// Ties, limits and odd inputs, in a language of rows of words.
import treeshrink { Kind, Node, OwnFiller, Rules, Shrunk, Slot, shrink }
import ./support/trees { crashes_if, edit_texts, holding }

// No kind has a filler text.
fn row_rules(filler: OwnFiller? = none) -> Rules {
  Rules.new(
    ["row"],
    [
      Kind { name: "row", slots: [Slot.many("items", ["word", "group"], filler: filler)] },
      Kind { name: "group", slots: [Slot.one("mark", ["mark"])] },
      Kind { name: "word" },
      Kind { name: "mark" },
    ],
  )
}

fn row(take items: List<Node>) -> Node { holding("row", items) }
fn word(text: Str) -> Node { Node { kind: "word", text } }
fn words(texts: Str) -> List<Node> { texts.words().map(text => word(text)) }

// Shrinks a row of three words and a group, which has to keep four children. Returns the fourth.
fn filler_after(three: [Node], rules: Rules) -> Node {
  original = row(three + [holding("group", [Node { kind: "mark" }])])
  items = shrink(original, rules, root => crashes_if(root.slots[0].size == 4)).tree.slots[0]
  expect items.size == 4 and items[..3] == three
  items[3]
}

test "the shortest text is the one with the fewest bytes, and a tie goes to the first" {
  expect filler_after(words("abc de é"), row_rules()) == word("de")
}

test "a text of 100 bytes is borrowed if the others are longer or are on nodes with names" {
  three = [word("x".repeat(101)), word("y".repeat(100)), Node { ..word("z"), defines: ["z"] }]
  expect filler_after(three, row_rules()) == word("y".repeat(100))
}

test "an own filler's text can be longer than any that's borrowed" {
  text = "x".repeat(101)
  expect filler_after(words("abc de é"), row_rules(OwnFiller { kind: "word", text })) == word(text)
}

test "an empty text is a failure like any other, and isn't the same as a space" {
  shrunk = shrink(row(words("a b c")), row_rules(), root => {
    if not root.slots[0].has(word("b")) { return :passed }
    :failed(if root.slots[0].has(word("a")) { "" } else { " " })
  })

  expect shrunk.tree == row(words("a b")) and shrunk.failure == ""
}

test "a use isn't mended while another definition of its name is left" {
  (first, second) = (Node { ..word("1"), defines: ["x"] }, Node { ..word("2"), defines: ["x"] })
  use = Node { ..word("3"), uses: ["x"] }
  shrunk = shrink(row([first, second, use]), row_rules(), root => {
    crashes_if(["1", "3"].all(text => root.slots[0].any(item => item.text == text)))
  })

  expect shrunk.tree == row([first, use]) and edit_texts(shrunk) == [["delete /0.1"]]
}

test "a tree of one node comes back after one test" {
  expect shrink(row([]), row_rules(), _ => :failed("crash"))
    == Shrunk { tree: row([]), failure: "crash", reductions: [], test_count: 1, was_stopped: false }
}
