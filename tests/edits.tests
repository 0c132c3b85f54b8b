import treeshrink { Edit, Node, Step, apply }
import ./language { add, number, program, say, when }

fn path(steps: [(Size, Size)]) -> List<Step> { steps.map(((slot, index)) => Step { slot, index }) }

fn sample() -> Node {
  program([say(1), when(add(number(2), number(3)), [say(4), say(5)]), say(6)])
}

test "a deletion removes a run of siblings" {
  expect apply(sample(), [:delete(path([(0, 0)]), 2)]) == program([say(6)])
}

test "a hoist puts one descendant or several in their ancestor's place" {
  branch = path([(0, 1)])
  expect apply(sample(), [:hoist(branch, path([(0, 1), (1, 1)]), 1)])
    == program([say(1), say(5), say(6)])
  expect apply(sample(), [:hoist(branch, path([(0, 1), (1, 0)]), 2)])
    == program([say(1), say(4), say(5), say(6)])
  expect apply(sample(), [:hoist([], path([(0, 2)]), 1)]) == say(6)
}

test "each edit's paths are into the tree that the one before it left" {
  changes: List<Edit> = [:delete(path([(0, 0)]), 1), :fill(path([(0, 0), (0, 0)]), number(0))]
  expect apply(sample(), changes) == program([when(number(0), [say(4), say(5)]), say(6)])
}

test "an edit that doesn't fit the tree gives none" {
  expect apply(sample(), [:delete([], 1)]) is none
  expect apply(sample(), [:delete(path([(0, 2)]), 2)]) is none
  expect apply(sample(), [:delete(path([(1, 0)]), 1)]) is none
  expect apply(sample(), [:fill(path([(0, 3), (0, 0)]), number(0))]) is none
  expect apply(sample(), [:hoist([], path([(0, 0)]), 2)]) is none
  expect apply(sample(), [:hoist(path([(0, 1)]), path([(0, 1), (1, 1)]), 2)]) is none
}

test "no edit makes apply panic" (changes: List<Edit>) { _ = apply(sample(), changes) }

test "an edit says what it does" {
  expect "{Edit.delete(path([(0, 1)]), 2)}" == "delete 2 siblings from /0.1"
  expect "{Edit.hoist([], path([(0, 1), (1, 0)]), 1)}" == "hoist /0.1/1.0 to /"
  expect "{Edit.fill(path([(0, 1)]), number(0))}" == "fill /0.1 with number"
}
