// Checks on random rules and trees that the search tackles large subtrees first.
import random { Rng }
import treeshrink { Edit, Kind, Node, Rules, Slot, Step, shrink }
import ./drawing { Drawn, rules_and_tree }
import ./model { Filler, Flat, Model, count, flat_list }
import ./support/trees { count_nodes, crashes_if, edit_texts }

// How many nodes there are in the part of a tree that an edit is aimed at.
fn target_size(root: Node, change: Edit) -> Int {
  match change {
    :delete(..) => count(root) - count(model.edited(root, change) else panic("it doesn't fit"))
    :fill(at, _) | :hoist(at, _, _) => {
      target = flat_list(root).first_where(each => each.path == at) else panic("it doesn't fit")
      count(target.node)
    }
  }
}

// A node's deletion, and its slot's own filler and its smallest if they're smaller than the node.
fn first_tries(plain: Model, flat: [Flat], each: Flat, fillers: [Filler]) -> List<Edit> {
  var tries: List<Edit> = [:delete(each.path, 1)]
  for filler in plain.first_choices(each, flat, fillers) {
    if count(filler) < count(each.node) { tries.push(:fill(each.path, filler)) }
  }

  tries
}

test "a part isn't tried until each larger one has been deleted and filled" (seed: u64) {
  var rng = random.new(seed)
  Drawn { plain, rules, original } = rules_and_tree(edit rng, :some_uses)

  // Only one candidate has the bug, so the reduction says what that candidate was aimed at.
  passing = rng.below(2 * count(original))
  var shown = List<Node>()
  shrunk = shrink(original, rules, root => {
    if shown.size > passing + 1 { return :stop }
    shown.push(root)
    crashes_if(shown.size == 1 or shown.size == passing + 2)
  })

  reached = if shrunk.reductions is [only] { target_size(original, only.edits[0]) } else { 0 }
  flat = flat_list(original)
  fillers = plain.fillers(original)
  for each in flat {
    if count(each.node) <= reached { continue }
    for change in first_tries(plain, flat, each, fillers) {
      changed = model.edited(original, change) else continue
      if plain.mended(changed, fillers) is some(candidate) { expect shown.has(candidate) }
    }
  }
}

fn needed_count(root: Node) -> Int { count_nodes(root, node => node.defines.has("a")) }

test "no step settles for a small part while a larger one could just be deleted" (seed: u64) {
  var rng = random.new(seed)
  Drawn { plain, rules, original } = rules_and_tree(edit rng, :no_uses)
  needed = needed_count(original)
  shrunk = shrink(original, rules, root => crashes_if(needed_count(root) == needed))
  var current = copy original
  for reduction in shrunk.reductions {
    change = reduction.edits[0]
    reached = target_size(current, change)
    for each in flat_list(current) {
      if count(each.node) <= reached or needed_count(each.node) > 0 { continue }
      without = model.edited(current, :delete(each.path, 1)) else continue
      expect not plain.obeys_slots(without)
    }

    // This leaves more nodes in a slot, which can free a large one that the sweep has passed.
    if change is :hoist(_, _, lifted) and lifted > 1 { break }
    current = model.edited(current, change) else panic("it doesn't fit")
  }
}

// In these rules any node can be deleted. Nothing has a filler, since every node has a name.
fn part_rules() -> Rules {
  Rules.new(["part"], [Kind { name: "part", slots: [Slot.many("parts", ["part"])] }])
}

fn part(name: Str, parts: [Node] = []) -> Node {
  Node { kind: "part", defines: [name], slots: [copy parts] }
}

test "a large part is still tried first after mending has moved it" {
  cites = Node { ..part("cites"), uses: ["note1"] }
  notes = ["note1", "note2"].map(name => part(name, [part("text"), part("text")]))
  original = part("a", [part("a", [cites]), notes[0], notes[1], part("a")])
  shrunk = shrink(original, part_rules(), root => crashes_if(needed_count(root) == 3))
  expect edit_texts(shrunk) == [["delete /0.1", "delete /0.0/0.0"], ["delete /0.1"]]
}

// Draws a tree in which some leaves are needed, and each other part has a name of its own.
fn random_part(edit rng: Rng, depth: Int, edit name_count: Size) -> Node {
  if depth >= 2 and rng.below(6) == 0 { return part("a") }
  name = "n{name_count}"
  name_count += 1
  var parts = List<Node>()
  for _ in 0..if depth == 0 { 6 } else if depth < 3 { rng.below(4) } else { 0 } {
    parts.push(random_part(edit rng, depth + 1, edit name_count))
  }

  part(name, parts)
}

// Only parts with nothing that's needed get uses, so any such part can be deleted at any time.
fn add_citations(edit rng: Rng, edit node: Node, name_count: Size) {
  if needed_count(node) == 0 and rng.below(2) == 0 { node.uses.push("n{rng.below(name_count)}") }
  for edit child in node.slots[0] { add_citations(edit rng, edit child, name_count) }
}

test "no step settles for a small part, wherever mending has moved the large ones" (seed: u64) {
  var rng = random.new(seed), name_count: Size = 0
  var original = random_part(edit rng, 0, edit name_count)
  for edit child in original.slots[0] { add_citations(edit rng, edit child, name_count) }

  // The root is needed too, so that its name stays.
  original.defines.push("a")
  needed = needed_count(original)
  shrunk = shrink(original, part_rules(), root => crashes_if(needed_count(root) == needed))
  var current = copy original
  for reduction in shrunk.reductions {
    reached = target_size(current, reduction.edits[0])
    for each in flat_list(current) {
      if needed_count(each.node) == 0 { expect count(each.node) <= reached }
    }

    for change in reduction.edits {
      current = model.edited(current, change) else panic("it doesn't fit")
    }
  }
}
