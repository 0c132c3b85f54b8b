// Neighboring siblings that can only be deleted together.
import random { Rng }
import treeshrink { Node, Reduction, Shrunk, Step, shrink }
import ./model
import ./support/stack_code { block, block_rules, code_of, code_with_two_bugs, run_code }
import ./support/trees { crashes_if }

fn shrunk_code(code: Str) -> Text { code_of(shrink(block(code), block_rules(), run_code).tree) }

test "a push and a pop go together if they're neighbors" {
  expect shrunk_code("push pop bug bug") == "bug bug"
  expect shrunk_code("bug push pop bug") == "bug bug"
  expect shrunk_code("bug push push pop pop bug") == "bug bug"
  expect shrunk_code("push bug pop bug") == "push bug pop bug"
}

test "a run isn't deleted if that would leave its slot too empty" {
  original = block("bug push pop bug")
  shrunk = shrink(original, block_rules(least: 3), root => {
    expect root.slots[0].size >= 3
    run_code(root)
  })

  expect shrunk.tree == original
}

test "nothing is left of the balanced code around two bugs" (seed: u64) {
  var rng = random.new(seed)
  expect shrunk_code(code_with_two_bugs(edit rng, 200)) == "bug bug"
}

// Shrinks the first of some blocks, with a test that fails on just those.
fn shrink_among(failing: [Node]) -> Shrunk {
  shrink(failing[0], block_rules(), root => crashes_if(failing.has(root)))
}

fn numbers(first: Size, last: Size) -> Text {
  List.filled_by(last - first + 1, at => "{first + at} ").join("")
}

test "a long run in a small slot goes as one deletion" {
  shrunk = shrink_among([block("bug a b c d e f g bug"), block("bug bug")])
  expect shrunk.tree == block("bug bug")
  expect shrunk.reductions == [
    Reduction { edits: [:delete([Step { slot: 0, index: 1 }], 7)], size_before: 10, size_after: 3 },
  ]
}

test "a run of four goes from the middle of a large slot" {
  without = block(numbers(1, 49) + numbers(54, 100))
  expect shrink_among([block(numbers(1, 100)), without]).tree == without
}

test "a slot of 1,000 from which nothing can go takes 5,000 tests at most" {
  original = block(numbers(1, 1_000))
  shrunk = shrink_among([original])
  expect shrunk.tree == original and not shrunk.was_stopped and shrunk.test_count <= 5_000
}

test "every run within the limits is tried, whatever size a slot has come down to" {
  size = each(0..=37)
  needed = block(numbers(1, size))
  var shown = Set<Text>()
  shrunk = shrink(block(numbers(1, size + each(0, 40))), block_rules(), root => {
    shown.add(code_of(root))
    crashes_if(root.slots[0].first_items(size) == needed.slots[0])
  })

  expect shrunk.tree == needed
  for neighbor in model.cut_down(needed) {
    if neighbor.kind == "block" { expect shown.has(code_of(neighbor)) }
  }
}

// Draws a few long stretches, each of which repeats one to three instructions.
fn repeating_code(edit rng: Rng) -> Text {
  stretches = List.filled_by(1 + rng.below(3), _ => {
    unit = List.filled_by(1 + rng.below(3), _ => ["a ", "b "][rng.below(2)]).join("")
    unit.repeat(40 + rng.below(20))
  })

  stretches.join("c ")
}

// The stop check is asked before each candidate is built, so it counts those that are repeats.
test "few candidates are built only to turn out to be repeats, however a slot repeats" (seed: u64) {
  var rng = random.new(seed), built = 0
  original = block(repeating_code(edit rng))
  least = original.size() - rng.below(7)
  shrunk = shrink(
    original,
    block_rules(),
    root => crashes_if(root.size() >= least),
    should_stop: () => {
      built += 1
      false
    },
  )

  expect shrunk.tree.size() == least and built <= 3 * shrunk.test_count
}

test "no run is mistaken for its neighbor, however a large slot repeats" (seed: u64) {
  var rng = random.new(seed), shown = Set<Text>()
  original = block(repeating_code(edit rng).first_bytes(80))
  _ = shrink(original, block_rules(), root => {
    shown.add(code_of(root))
    crashes_if(root == original)
  })

  for neighbor in model.cut_down(original) {
    if neighbor.kind == "block" { expect shown.has(code_of(neighbor)) }
  }
}
