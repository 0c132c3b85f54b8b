import treeshrink { Node, RulesError, StartError, find_flaw, shrink }
import ./language { crashes_on, define, number, print, program, rules, say, variable }
import ./support/trees { crashes_if, has_node }

fn says(count: Size) -> Node { program(List.filled_by(count, n => say(n))) }

test "what doesn't matter is deleted, the largest part first" {
  shrunk = shrink(says(8), rules(), root => crashes_on(root, [5]))
  expect shrunk.tree == program([say(5)])
  expect shrunk.failure == "crash" and not shrunk.was_stopped
  expect shrunk.reductions.map(step => (step.size_before, step.size_after))
    == [(17, 9), (9, 5), (5, 3)]
}

test "a tree that fails in a different way is rejected" {
  shrunk = shrink(says(4), rules(), root => {
    if crashes_on(root, [2]) is :failed(_) { :failed("overflow") } else { :failed("no output") }
  })

  expect shrunk.tree == program([say(2)]) and shrunk.failure == "overflow"
}

test "a definition stays while a use of it matters" {
  needed = [define("x", number(1)), print(variable("x"))]
  shrunk = shrink(program([needed[0], say(2), needed[1]]), rules(), root => {
    crashes_if(has_node(root, node => node.kind == "variable"))
  })

  expect shrunk.tree == program(needed)
}

test "edits that lead to the same tree only cost one test" {
  original = program(List.filled(8, say(1)))
  var shown = List<Node>()
  shrunk = shrink(original, rules(), root => {
    shown.push(root)
    crashes_if(root == original)
  })

  expect shown.map(root => root.slots[0].size) == [8, 0, 4, 6, 7, 1, 2, 3, 5]
  expect shrunk.tree == original and shrunk.reductions.is_empty() and shrunk.test_count == 9
}

test "the original has to be well formed, and to fail" {
  expect shrink(number(1), rules(), _ => panic("it was tested")) fails :malformed(_)
  expect shrink(
    program([print(variable("x"))]),
    rules(),
    _ => panic("it was tested"),
  ) fails :malformed(_)
  expect shrink(says(2), rules(), _ => :passed) fails :original_passes
  expect shrink(says(2), rules(), _ => :stop) fails :stopped_on_original
}

test "a refusal says what's wrong" {
  flaw = find_flaw(program([print(variable("x"))]), rules()) else panic("x is defined")
  expect "{StartError.malformed(flaw)}"
    == "the tree breaks the rules: at /0.0/0.0, the name x isn't defined"
  expect "{RulesError.unknown_kind("laef")}"
    == "the rules accept laef, but have no kind with that name"
}

test "stopping keeps the progress so far" {
  var calls = 0
  shrunk = shrink(says(8), rules(), root => {
    calls += 1
    if calls > 3 { :stop } else { crashes_on(root, [5]) }
  })

  expect shrunk.tree == program([say(4), say(5), say(6), say(7)])
  expect shrunk.was_stopped and shrunk.test_count == 4 and calls == 4
}

data DiskFull {}

test "the test's own failure reaches the caller" {
  expect shrink(says(2), rules(), root => {
    if root.size() < 5 { fail DiskFull {} }
    :failed("crash")
  }) fails DiskFull {}
}
