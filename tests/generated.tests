// Runs the package on random rules, trees and tests, and judges it by the model.
import random
import treeshrink { Node, Outcome, Rules, apply, shrink }
import xxh
import ./drawing { Drawn, random_text, rules_and_tree }
import ./model { count }
import ./support/trees { crashes_if, has_node }

// Needs some of the original's texts in order to fail, and then fails erratically, as real bugs do.
// One such tree in `odds` has the bug. At long odds, it takes several thorough sweeps to finish.
fn erratic_test(root: Node, original: Node, needed: [Text], odds: Int) -> Outcome {
  if root == original { return :failed("the bug") }
  if not needed.all(text => has_node(root, node => node.text == text)) { return :passed }
  match xxh.xxh64("{root}") % u64(odds) {
    0 => :failed("the bug")
    1 => :failed("another bug")
    else => :passed
  }
}

test "every rule holds, for any rules, tree and test" (seed: u64) {
  var rng = random.new(seed)
  Drawn { plain, rules, original } = rules_and_tree(edit rng, :some_uses)
  needed = List
    .filled_by(rng.below(4), _ => random_text(edit rng))
    .filter(text => has_node(original, node => node.text == text))

  odds = 1 + rng.below(12)
  var shown = Set<Text>()
  shrunk = shrink(original, rules, root => {
    expect plain.is_well_formed(root)
    expect shown.add("{root}")
    erratic_test(root, original, needed, odds)
  })

  expect shrunk.test_count == shown.size and shrunk.failure == "the bug"

  fillers = plain.fillers(original)
  var replayed = copy original
  for reduction in shrunk.reductions {
    expect reduction.size_before == count(replayed)

    // The edits after the first do the mending, and nothing else.
    unmended = model.edited(replayed, reduction.edits[0]) else panic("the first edit doesn't fit")
    applied = apply(replayed, reduction.edits)
    for change in reduction.edits {
      if change is :fill(at, filler) {
        flat = model.flat_list(replayed)
        place = flat.first_where(each => each.path == at) else panic("'{change}' has no place")
        expect plain.fillers_at(place, flat, fillers).has(filler)
      }

      replayed = model.edited(replayed, change) else panic("'{change}' isn't an edit of this tree")
    }

    expect applied == replayed and plain.mended(unmended, fillers) == replayed
    expect reduction.size_after == count(replayed) and reduction.size_after < reduction.size_before
    expect erratic_test(replayed, original, needed, odds) == :failed("the bug")
  }

  expect replayed == shrunk.tree

  // Nothing that's one step smaller still has the bug once it's mended. That isn't luck, since each
  // was tested.
  for neighbor in plain.neighbors(shrunk.tree, fillers) {
    if count(neighbor) >= count(shrunk.tree) { continue }
    candidate = plain.mended(neighbor, fillers) else continue
    expect erratic_test(candidate, original, needed, odds) != :failed("the bug")
    expect shown.has("{candidate}")
  }
}

test "a stop check only cuts a search short, and changes nothing if it never says yes" (seed: u64) {
  var rng = random.new(seed)
  Drawn { rules, original, .. } = rules_and_tree(edit rng, :some_uses)
  odds = 1 + rng.below(12)
  var all_shown = List<Node>()
  whole = shrink(original, rules, root => {
    all_shown.push(root)
    erratic_test(root, original, [], odds)
  })

  // The check says yes when it's asked for this time, which may never come.
  yes_at = 1 + rng.below(4 * all_shown.size)
  var shown = List<Node>(), asked = 0
  shrunk = shrink(
    original,
    rules,
    root => {
      shown.push(root)
      erratic_test(root, original, [], odds)
    },
    should_stop: () => {
      asked += 1
      asked == yes_at
    },
  )

  expect shrunk.test_count == shown.size and shrunk.was_stopped == (asked == yes_at)
  if asked < yes_at {
    expect shown == all_shown and shrunk == whole and asked >= shown.size - 1
    return
  }

  expect asked == yes_at and shown.size <= asked and shown == all_shown.first_items(shown.size)

  // No progress is lost.
  failing = shown.filter(root => erratic_test(root, original, [], odds) == :failed("the bug"))
  expect shrunk.tree == failing.last() and shrunk.reductions == whole.reductions[..failing.size - 1]
}

// Returns each tree that's tested in a search where only the original fails.
fn all_candidates(original: Node, rules: Rules) -> List<Node> {
  var shown = List<Node>()
  _ = shrink(original, rules, root => {
    shown.push(root)
    crashes_if(root == original)
  })

  shown
}

test "each deletion is mended as the model says, in trees that are full of uses" (seed: u64) {
  // A deletion misplaces nothing, and surroundings would double the time that this takes.
  var rng = random.new(seed)
  Drawn { plain, rules, original } = rules_and_tree(edit rng, :many_uses, tries_surroundings: false)
  shown = all_candidates(original, rules)
  fillers = plain.fillers(original)
  for each in model.flat_list(original) {
    // No slot that's drawn is too large for all of its runs to be tried.
    for length in 1..=32 {
      changed = model.edited(original, :delete(each.path, length)) else break
      if plain.mended(changed, fillers) is some(candidate) { expect shown.has(candidate) }
    }
  }
}

test "no candidate is mistaken for another, in trees that repeat themselves" (seed: u64) {
  var rng = random.new(seed)
  Drawn { plain, rules, original } = rules_and_tree(edit rng, :repeating)
  shown = all_candidates(original, rules)
  fillers = plain.fillers(original)
  for neighbor in plain.neighbors(original, fillers) {
    if neighbor.size() >= original.size() { continue }
    if plain.mended(neighbor, fillers) is some(candidate) { expect shown.has(candidate) }
  }
}
