import treeshrink { Kind, Node, Rules, Slot, shrink }
import ./language { add, crashes_on, function, negate, number, print, program, rules, say, when }
import ./support/trees { crashes_if }

test "a descendant takes its ancestor's place" {
  original = program([when(number(1), [print(add(negate(number(2)), number(3)))])])
  expect shrink(original, rules(), root => crashes_on(root, [3])).tree == program([say(3)])
}

test "a descendant is only lifted into a slot that accepts it" {
  original = program([when(add(number(1), number(2)), [say(3)])])
  shrunk = shrink(original, rules(), root => crashes_on(root, [2, 3]))
  expect shrunk.tree == program([when(number(2), [say(3)])])
}

test "siblings that all matter are lifted together" {
  original = program([function("f", [], [say(1), say(2), say(3)])])
  shrunk = shrink(original, rules(), root => crashes_on(root, [1, 3]))
  expect shrunk.tree == program([say(1), say(3)])
}

fn negated(times: Size, take operand: Node) -> Node {
  for _ in 0..times { operand = Node { kind: "negate", slots: [[operand]] } }

  operand
}

test "a hoist can skip levels that wouldn't fail" {
  original = program([print(negated(3, number(1)))])
  wanted = program([say(1)])
  shrunk = shrink(original, rules(), root => crashes_if(root == original or root == wanted))
  expect shrunk.tree == wanted
}

test "a chain of 1,000 takes no more than (log n)^2 tests" {
  original = program([print(negated(500, add(number(1), negated(500, number(2)))))])
  shrunk = shrink(original, rules(), root => crashes_on(root, [1, 2]))
  expect shrunk.tree == program([print(add(number(1), number(2)))])
  expect shrunk.test_count <= 10 * 10
}

test "the root is replaced too, but only by one node" {
  box = Kind { name: "box", slots: [Slot.many("items", ["box"])] }
  first = Node { kind: "box", text: "1", slots: [[]] }
  inner = Node { kind: "box", slots: [[first, Node { ..first, text: "2" }]] }
  original = Node { kind: "box", slots: [[inner]] }
  expect shrink(original, Rules.new(["box"], [box]), root => crashes_on(root, [1, 2])).tree == inner
  expect shrink(original, Rules.new(["box"], [box]), root => crashes_on(root, [1])).tree == first
}

test "a large part is tried again after a small change has freed it" {
  large = function("f", [], [say(1), say(2)])
  stages = [
    program([large, print(add(negate(number(3)), number(4)))]),
    program([large, say(4)]),
    program([say(4)]),
  ]

  shrunk = shrink(stages[0], rules(), root => crashes_if(stages.has(root)))
  expect shrunk.tree == stages[2] and shrunk.reductions.size == 2
}

// Nests `-!f(...)` some number of times.
fn nested_calls(times: Size) -> Node {
  var root = Node { kind: "number" }
  for _ in 0..times {
    for kind in ["arguments", "call", "not", "minus"] { root = Node { kind, slots: [[root]] } }
  }

  root
}

test "a repeating chain shrinks within 200 tests, though only one slot skips whole repeats" {
  terms: List<Text> = ["minus", "not", "call", "number"]
  kinds = [
    Kind { name: "minus", slots: [Slot.one("operand", terms)] },
    Kind { name: "not", slots: [Slot.one("operand", terms)] },
    Kind { name: "call", slots: [Slot.one("arguments", ["arguments"])] },
    Kind { name: "arguments", slots: [Slot.one("only", terms)] },
    Kind { name: "number" },
  ]

  var calls = 0
  shrunk = shrink(nested_calls(100), Rules.new(terms, kinds), root => {
    calls += 1
    if calls > 200 { return :stop }
    times = root.size() / 4
    crashes_if(times >= 20 and root == nested_calls(times))
  })

  expect shrunk.tree == nested_calls(20)
}
