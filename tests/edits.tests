import random { Rng }
import treeshrink { Edit, Node, Step, apply }
import ./drawing
import ./language { add, number, program, say, when }
import ./model { Flat }

fn path(steps: [(Size, Size)]) -> List<Step> { steps.map(((slot, index)) => Step { slot, index }) }

fn sample() -> Node {
  program([say(1), when(add(number(2), number(3)), [say(4), say(5)]), say(6)])
}

test "a deletion removes a run of siblings" {
  expect apply(sample(), [:delete(path([(0, 0)]), 2)]) == program([say(6)])
}

test "a hoist puts one descendant or several in their ancestor's place" {
  branch = path([(0, 1)])
  expect apply(sample(), [:hoist(branch, path([(0, 1), (1, 1)]), 1)])
    == program([say(1), say(5), say(6)])
  expect apply(sample(), [:hoist(branch, path([(0, 1), (1, 0)]), 2)])
    == program([say(1), say(4), say(5), say(6)])
  expect apply(sample(), [:hoist([], path([(0, 2)]), 1)]) == say(6)
}

test "each edit's paths are into the tree that the one before it left" {
  changes: List<Edit> = [:delete(path([(0, 0)]), 1), :fill(path([(0, 0), (0, 0)]), number(0))]
  expect apply(sample(), changes) == program([when(number(0), [say(4), say(5)]), say(6)])
}

test "an edit that doesn't fit the tree gives none" {
  expect apply(sample(), [:delete([], 1)]) is none
  expect apply(sample(), [:delete(path([(0, 2)]), 2)]) is none
  expect apply(sample(), [:delete(path([(1, 0)]), 1)]) is none
  expect apply(sample(), [:fill(path([(0, 3), (0, 0)]), number(0))]) is none
  expect apply(sample(), [:hoist([], path([(0, 0)]), 2)]) is none
  expect apply(sample(), [:hoist(path([(0, 1)]), path([(0, 1), (1, 1)]), 2)]) is none
}

test "a hoist has to lift a descendant of the node that it replaces" {
  expect apply(sample(), [:hoist(path([(0, 0)]), path([(0, 2)]), 1)]) is none
  expect apply(sample(), [:hoist(path([(0, 0)]), path([(0, 1), (1, 0)]), 1)]) is none
  expect apply(sample(), [:hoist(path([(0, 1)]), path([(0, 1)]), 1)]) is none
  expect apply(sample(), [:hoist(path([(0, 1), (1, 0)]), path([(0, 1)]), 1)]) is none
}

test "an edit of no nodes gives none" {
  pair = program([say(1), say(2)])
  expect apply(pair, [:delete(path([(0, each(0..=3))]), 0)]) is none
  expect apply(pair, [:hoist(path([(0, 0)]), path([(0, 0), (0, each(0..=2))]), 0)]) is none
}

// Returns the path of one of the nodes, which may be moved along its slot or to the next one.
fn random_path(edit rng: Rng, flat: [Flat]) -> List<Step> {
  var steps = copy flat[rng.below(flat.size)].path
  if edit steps.last() is some(step) and rng.below(3) == 0 {
    if rng.below(3) == 0 { step.slot += 1 } else { step.index += 1 }
  }

  steps
}

test "apply agrees with the model on any edit of any tree" (seed: u64) {
  var rng = random.new(seed)
  plain = drawing.random_model(edit rng)
  root = drawing.tree_with_uses(edit rng, plain)
  flat = model.flat_list(root)
  for _ in 0..10 {
    at = random_path(edit rng, flat)
    from = random_path(edit rng, flat)
    count = rng.below(4)
    changes: List<Edit> = [
      :delete(at, count),
      :fill(at, number(0)),
      :hoist(at, from, count),
      :hoist(copy from[..rng.below(from.size + 1)], from, count),
    ]

    for change in changes { expect apply(root, [change]) == model.edited(root, change) }
  }
}

test "no edit makes apply panic" (changes: List<Edit>) { _ = apply(sample(), changes) }

test "an edit says what it does" {
  expect "{Edit.delete(path([(0, 1)]), 2)}" == "delete 2 siblings from /0.1"
  expect "{Edit.hoist([], path([(0, 1), (1, 0)]), 1)}" == "hoist /0.1/1.0 to /"
  expect "{Edit.fill(path([(0, 1)]), number(0))}" == "fill /0.1 with number"
}
